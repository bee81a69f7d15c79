import system { FakeLog, FakeStdout }

test "the demo mends its draft and carries both genes over" {
  var stdout = FakeStdout.new()
  code = with Console = edit stdout, Log = FakeLog.new() { main() }
  expect code == 0
  expect stdout.out.utf8_lossy() == """
    draft: CATTAGNNATGGCCAAATNNNGGTAACCC, length about 29
      from c:0 to b:0 is about 28
    mended: GGGTTACCCATTAGNNATGGCCAAAT, length 26
      from c:0 to b:0 is 8
    gene chr:22..28 is now chr:1..7, reversed
    gene chr:14..24 is broken
      chr:14..18 is now chr:22..26, forward
      chr:21..24 is now chr:5..8, reversed
      chr:18..21 has no counterpart: in an estimated gap

    """
}
