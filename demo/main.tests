import system { FakeLog, FakeStdout }

test "the demo finds the three flashes and the three faults, and nothing else" {
  set_time_limit(120s)

  var stdout = FakeStdout.new()
  code = with Console = edit stdout, Log = FakeLog.new() { main() }
  expect code == 0
  expect stdout.out.utf8_lossy().trim() == """
    13000: event of 97 hits, height 16777, 1 overlapping
    20000: channel 7 masked, with 120 hits, 0 cut short
    48000: event of 78 hits, height 13950, 0 overlapping
    60000: channel 7 unmasked, with 2 hits, 0 cut short
    60000: channel 211 masked, with 46 hits, 0 cut short
    91000: event of 94 hits, height 17349, 0 overlapping
    the channels were live for 97.3% of 100000 samples
    channel 42 is silent: 0 hits, 97952 live, 2048 dead
    channel 211 is noisy: 141 hits, 91316 live, 8684 dead
    """
}
