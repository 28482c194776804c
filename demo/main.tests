import system { FakeStdout }

test "the demo shows a refusal and a correction, and harms nothing" {
  var stdout = FakeStdout.new()
  code = with Console = edit stdout { main() }
  expect code == 0
  printed = stdout.out.utf8_lossy()
  expect printed.contains("is 300 ns more than the flash spacing (500 ns)")
  expect printed.contains("2060 ns apart, frames [[first], [second]]: a corrected table is loaded")
  expect printed.ends_with(
    "2000 ns apart, frames [[first], [second]]: steady\n\nStopped, with 0 faults on the bench.\n"
  )
}
