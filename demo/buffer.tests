import system { FakeLog, FakeStdout }

const readme: Str = embed "../README.md"
const program: Str = embed "buffer.stet"

test "every item gets through the buffer" {
  var stdout = FakeStdout.new()
  code = with Console = edit stdout, Log = FakeLog.new() { main() }
  expect code == 0 and stdout.out.utf8_lossy() == "500500\n"
}

test "README.md shows this program" {
  expect readme.contains(program.replace("import biaslock", "import acme/biaslock"))
}
