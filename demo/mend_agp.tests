import system { FakeLog, FakeStdout }

const readme: [u8] = embed "../README.md"
const program: [u8] = embed "mend_agp.stet"

test "the README's first example is this program, and prints what the README shows" {
  var stdout = FakeStdout.new()
  code = with Console = edit stdout, Log = FakeLog.new() { main() }
  expect code == 0

  // A user imports the package by the name that they added it under.
  shown = program.utf8_lossy().replace("import scaffolds", "import local/scaffolds")
  expect readme.contains("```stet\n{shown}```\n```text\n{stdout.out.utf8_lossy()}```\n")
}
