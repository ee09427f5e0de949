import random

test "hits come out in order, over several batches, however late each is added" (seed: u64) {
  var rng = random.new(seed)
  channels = rng.between(1, 7)
  in_order = List.filled_by(rng.below(3 * batch_size), index => {
    Hit { time: index / channels, channel: index % channels, height: index, length: 1 }
  })

  var arrivals = copy in_order
  reach = [1, 40, 5000][rng.below(3)]
  for at in 0..arrivals.size by reach {
    rng.shuffle(edit arrivals[at..min(at + reach, arrivals.size)])
  }

  var backlog = Backlog(channels)
  for hits in arrivals.chunks(rng.between(1, 1500)) {
    backlog.add(hits)
    backlog.tidy()
  }

  cut = rng.below(in_order.size + 1)
  expect backlog.take_before(cut) == in_order.filter(hit => hit.time < cut)
  expect backlog.take_before(in_order.size) == in_order.filter(hit => hit.time >= cut)
}
