// Which hits form an event. calibration.tests has those whose cables and gains differ.
import random
import ./helpers/playing { play, play_whole }
import ./helpers/runs { Run, watch }
import ./helpers/signals { add_pulse, pulses_at, quiet_stream }

// Every 250 samples, light reaches some of the channels. One more chatters all the time, and has a
// pulse with each flash. Another is unplugged.
test "each flash is one event of just the healthy channels that saw it" (seed: u64) {
  var rng = random.new(seed)
  var channels = List.filled_by(rng.between(8, 36), channel => channel)
  var streams = channels.map(_ => quiet_stream(edit rng, 3000))
  rng.shuffle(edit channels)
  (chattering, unplugged) = (channels[0], channels[1])
  for time in 125..2990 by 125 { add_pulse(edit streams[chattering], 200, time) }

  var healthy = copy channels[2..], flashes = List<(Int, List<Int>)>(), lit_ever = Set<Int>()
  for time in 250..3000 by 250 {
    rng.shuffle(edit healthy)
    lit = healthy[..rng.between(0, healthy.size)].sorted()
    for channel in lit {
      start = time + rng.below(3)
      add_pulse(edit streams[channel], rng.between(100, 60_000), start)
    }

    lit_ever.extend(lit)
    if lit.size >= watch.coincidence { flashes.push((time, lit)) }
  }

  run = Run.of(streams, watch)
  outcome = play(run, run.any_blocks(edit rng))
  expect outcome.events.size == flashes.size
  for index, (time, lit) in flashes {
    expect time <= outcome.events[index].time <= time + 4
    expect outcome.events[index].hits.map(hit => Int(hit.channel)).sorted() == lit
  }

  expect outcome.mask_log.map(entry => (entry.time, entry.channel)) == [(0, chattering)]
  expect outcome.reports[unplugged].condition == :silent
  for report in outcome.reports {
    expect (report.condition == :noisy) == (report.channel == chattering)
    expect (report.condition == :healthy) == lit_ever.has(report.channel)
  }
}

test "a flash that comes as an event's tail ends is divided, and the rest needs its own channels" {
  times = [3000, 3000, 3000, 3000, 3031, 3031, 3032, 3032, 3032, 3032]
  (channels, events): (Size, List<(Int, Int)>) =
    each((10, [(3002, 6), (3034, 4)]), (9, [(3002, 6)]))
  found = play_whole(Run.of(times[..channels].map(time => pulses_at([time]))))
  expect found.events.map(event => (event.time, Int(event.hits.size))) == events
}
