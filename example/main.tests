import system { FakeStdout }

const readme: [u8] = embed "../README.md"
const source: [u8] = embed "main.stet"

test "the README shows this program, and what it prints" {
  var stdout = FakeStdout.new()
  expect (with Console = edit stdout { main() }) == 0

  // A user imports the package by the name that they gave it.
  program = source.utf8_lossy().replace("import sequencer", "import lab/sequencer")
  expect readme.contains("```stet\n{program}```")
  expect readme.contains("```\n{stdout.out.utf8_lossy()}```")
}
