// What a thread remembers of each class: its number, and the policy that it last heard of. That
// spares it the directory's lock.

part of biaslock

fn Thread.number_of(edit self, class: Class) -> ClassNumber {
  claim identical(self, Thread { ..old self, numbers: @numbers })
  claim (old @numbers).get(class) == result
    or any Directory.number(asked) returned given { asked == class and given == result }
  claim @numbers.get(class) == result

  @numbers.get_or_insert_by(class, () => Directory.number(class))
}

fn Thread.known_policy(edit self, class_number: ClassNumber) -> Policy {
  @policies.grow_to(Int(class_number.index) + 1, none)
  policy = @policies[class_number.index] else Directory.numbered_policy(class_number)
  @policies[class_number.index] = policy
  policy
}

// Gives up the thread's biases in a class whose policy has changed.
fn Thread.adopt(edit self, class_number: ClassNumber, policy: Policy) {
  spec is_news =
    old @policies.get(class_number.index) is some(some(heard)) and Int(policy) > Int(heard)

  claim only_revoked(old @holdings, @holdings)
  claim if is_news {
    @policies[class_number.index] == policy and every object: Object {
      if (old @holdings).class_number_of(object) == class_number {
        not @has_bias(object)
      } else {
        holdings.is_same(old @holdings, @holdings, object)
      }
    }
  } else {
    identical(self, old self)
  }

  claim Headers<T>.release.calls.size == shelves.hand_over.calls.size

  // A thread that hasn't used the class will look its policy up. Two changes may be announced by
  // different threads, and so arrive out of order.
  known = (@policies.get(class_number.index) else none) else return
  if Int(policy) <= Int(known) { return }

  @policies[class_number.index] = policy
  @holdings.revoke_class(class_number, (object, take value) => release(object, value))
}
