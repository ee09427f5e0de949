import system { FakeLog, FakeStdout }

test "the demo finds the three flashes and the three faults, and nothing else" {
  set_time_limit(120s)

  var stdout = FakeStdout.new()
  code = with Console = edit stdout, Log = FakeLog.new() { main() }
  expect code == 0
  expect stdout.out.utf8_lossy().trim() == """
    13000: event of 100 hits, light 245.79 photons, 0 overlapping
    20000: channel 7 masked, with 102 hits, 0 cut short
    48000: event of 86 hits, light 231.00 photons, 0 overlapping
    60000: channel 7 unmasked, with 1 hit, 0 cut short
    60000: channel 211 masked, with 37 hits, 0 cut short
    91000: event of 88 hits, light 225.07 photons (uncertain), 1 overlapping
    the channels were live for 97.3% of 100000 samples
    channel 42 is silent: 0 hits, 97952 live, 2048 dead
    channel 211 is noisy: 115 hits, 92472 live, 7528 dead
    """
}
