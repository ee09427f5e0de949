// Watches 300 made-up sensors, which differ in delay and gain, through three flashes and three
// faults.
import pulses { Detector, Findings, Settings, Threshold }
import ./tank { Tank }

const channels = 300

fn print_findings(found: Findings) {
  for entry in found.mask_log {
    change = if entry.is_masked { "masked" } else { "unmasked" }
    reason = "{entry.hits.with_noun("hit", "hits")}, {entry.cut_short} cut short"
    Console.print("{entry.time}: channel {entry.channel} {change}, with {reason}")
  }

  for event in found.events {
    photons = (F64(event.light()) / 100.0).to_fixed(2)
    light = if event.is_light_uncertain() {
      "{photons} photons (uncertain)"
    } else {
      "{photons} photons"
    }

    overlaps = event.hits.count(hit => hit.has_overlap)
    Console.print(
      "{event.time}: event of {event.hits.size} hits, light {light}, {overlaps} overlapping"
    )
  }
}

fn main() {
  settings = Settings {
    review_period: 20_000,
    most_hits: 12,
    silent_after: 90_000,
    coincidence: 10,
  }

  var sensors = Tank(channels, 0.000_12)
  calibration = sensors.vary(longest_delay: 40)
  var detector = Detector(List.filled(channels, Threshold(20)), settings, calibration)
  sensors.unplug(42)

  for block in 0..100 {
    match block {
      13 | 48 | 91 => sensors.flash(0.3)
      25 => sensors.set_dark_rate(7, 0.01)
      55 => sensors.set_dark_rate(7, 0.000_12)
      70 => sensors.set_dark_rate(211, 0.005)
      else => {}
    }

    print_findings(detector.push(sensors.read(1000)))
  }

  print_findings(detector.finish())

  live = detector.channels().sum(report => report.live)
  percent = 100.0 * F64(live) / F64(channels * detector.samples())
  Console.print("the channels were live for {percent.to_fixed(1)}% of {detector.samples()} samples")
  for report in detector.misbehaving() {
    Console.print(
      "channel {report.channel} is {report.condition.name}: {report.hits} hits, {report.live} live, {report.dead} dead"
    )
  }
}
