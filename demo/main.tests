import system { FakeLog, FakeStdout }

test "the concert folder says what became of each part" {
  var stdout = FakeStdout.new()
  code = with Console = edit stdout, Log = FakeLog.new() { main() }
  expect code == 0
  expect stdout.out.utf8_lossy().lines() == [
    "flute: /Brahms/flute 1.pdf",
    "horn: /Unsorted/horn.pdf~",
    "  but /Unsorted/horn.pdf seems to be newer",
    "oboe: perhaps /Brahms/oboe 1.pdf, since it was swapped in for the original, as editors do when they save",
    "tuba: missing",
    "viola: perhaps /Unsorted/viola.pdf, since it has a name that the original had lately",
  ]
}
