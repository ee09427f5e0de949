import random
import ./plain
import ./tests/helpers/runs

const triple = Settings { coincidence: 3, window: 4, event_tail: 4 }

fn hit_at(time: Size, channel: Size, is_masked: Bool = false) -> Hit {
  Hit { time, channel, height: 9, length: 1, is_masked }
}

// The times of each event's hits.
fn grouped(hits: [Hit]) -> List<List<Size>> {
  var builder = Builder(8, 0)
  builder.build(hits, none, triple).map(event => event.hits.map(hit => hit.time))
}

test "an event needs enough different channels within the window" {
  expect grouped([hit_at(10, 0), hit_at(10, 1), hit_at(13, 2)]) == [[10, 10, 13]]
  expect grouped([hit_at(10, 0), hit_at(10, 1), hit_at(14, 2)]) == []
  expect grouped([hit_at(10, 0), hit_at(11, 1), hit_at(13, 0)]) == []
  expect grouped([]) == []
}

test "a masked hit neither completes an event nor joins one" {
  hits = [hit_at(10, 0), hit_at(11, 1, is_masked: true), hit_at(12, 2), hit_at(13, 3)]
  expect grouped(hits[..3]) == []
  expect grouped(hits) == [[10, 12, 13]]
}

test "an event takes hits until its tail ends" {
  hits = [hit_at(10, 0), hit_at(10, 1), hit_at(10, 2), hit_at(17, 0), hit_at(18, 4)]
  expect grouped(hits) == [[10, 10, 10, 17]]
}

test "a stray hit before a flash neither hides it nor splits it" {
  flash = List.filled_by(6, channel => hit_at(if channel < 3 { 10 } else { 13 }, channel))
  [times] = grouped([hit_at(each(0..=10), 7)] + flash) else panic("not one event")
  expect times.last_items(6) == [10, 10, 10, 13, 13, 13]
}

test "events match the plain version, however the hits are handed over" (seed: u64) {
  var rng = random.new(seed)
  settings = Settings {
    coincidence: rng.between(1, 4),
    least_light: [0, rng.below(60)][rng.below(2)],
    window: rng.between(1, 9),
    event_tail: rng.below(9),
  }

  var builder = Builder(5, 0), hits = List<Hit>(), events = List<Event>(), handed = 0
  for time in 0..120 {
    for channel in 0..5 {
      if rng.chance(0.1) { hits.push(hit_at(time, channel, rng.chance(0.2))) }
    }

    if rng.chance(0.3) {
      events.append(builder.build(hits[handed..], time + 1, settings))
      handed = hits.size
    }
  }

  events.append(builder.build(hits[handed..], none, settings))
  expect events.map(event => event.hits) == plain.group(hits, settings)
  expect events.all(event => event.time == event.hits[0].time)
}

test "events match the plain version when many hits are built at once" (seed: u64) {
  var rng = random.new(seed)
  settings = Settings {
    coincidence: rng.between(1, 4),
    least_light: [0, rng.below(60)][rng.below(2)],
    window: [1, 3, 9, 100][rng.below(4)],
    event_tail: rng.below(9),
  }

  calibration = runs.any_calibration(edit rng, 5)
  hits = List
    .filled_by(1000, index => hit_at(index / 5, index % 5, rng.chance(0.2)))
    .filter(_ => rng.chance(0.3))
    .map(hit => Hit { ..hit, calibration: calibration[hit.channel] })

  var builder = Builder(5, calibration.map(entry => entry.delay).max() else panic("no channels"))
  cut = rng.below(hits.size)
  events = builder.build(hits[..cut], hits[cut].time, settings)
    + builder.build(hits[cut..], none, settings)

  expect events.map(event => event.hits) == plain.group(hits, settings)
}
