import random
import ./tests/helpers/runs

test "unmasked hits come out by arrival, as soon as no other can come before them" (seed: u64) {
  var rng = random.new(seed)
  calibration = runs.any_calibration(edit rng, 5)
  hits = List
    .filled_by(1000, index => Hit {
      time: index / 5,
      channel: index % 5,
      height: 9,
      length: 1,
      is_masked: rng.chance(0.2),
      calibration: calibration[index % 5],
    })
    .filter(_ => rng.chance(0.3))

  expected = hits.filter(hit => not hit.is_masked).sorted_by(hit => (hit.arrival(), hit.channel))
  largest_delay = calibration.map(entry => Int(entry.delay)).max() else panic("no channels")
  var lineup = Lineup(largest_delay), passed = List<Hit>(), start = 0
  while start < 200 {
    end = start + rng.below(40)
    passed.append(lineup.pass(hits.filter(hit => start <= hit.time < end), end))
    expect passed == expected.filter(hit => hit.arrival() + largest_delay < end)
    start = end
  }

  expect passed + lineup.pass([], none) == expected
}
