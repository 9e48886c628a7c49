import system { FakeLog, FakeStdout }

test "the press seeks among separate files, and never in a bundle" {
  var stdout = FakeStdout.new()
  code = with Console = edit stdout, Log = FakeLog.new() { main() }
  expect code == 0
  seeks =
    stdout.out.utf8_lossy().lines().filter(line => line.contains("seeks")).map(line => line.trim())
  expect seeks == [
    "18 seeks",
    "0 seeks for 20600 bytes, with buffers of [2096, 1884, 2408, 1696]",
    "0 seeks for 21300 bytes, with buffers of [3120, 1884, 2408, 2020]",
  ]
}
