import system { FakeLog, FakeStdout }

const readme: Str = embed "../README.md"
const program: Str = embed "counters.stet"

test "README.md shows this program, and what it prints" {
  var stdout = FakeStdout.new()
  code = with Console = edit stdout, Log = FakeLog.new() { main() }
  expect code == 0 and readme.contains("```text\n{stdout.out.utf8_lossy()}```")
  expect readme.contains(program.replace("import biaslock", "import acme/biaslock"))
}
