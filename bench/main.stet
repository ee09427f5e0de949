// Times a detector on each of the loads below, or on those that are named as arguments. The digest
// covers all that the detector returned, so two builds can be checked against each other.
import pulses { Calibration, Detector, Findings, Hit, Settings, Threshold }
import random
import /demo/tank { Tank }

// `usual` is a working detector, with dark pulses, flashes and a few faults. `hissing` has noise
// that passes the threshold until it's shaped, `busy` has a pulse in every 100 samples, and `flat`
// has no signal at all.
type Signal = usual | hissing | busy | flat

// A load with a `longest_delay` has sensors that differ in delay and gain, and is calibrated.
table Load | signal: Signal | channels: Size | block_frames: Size | frames: Size
    | shaping: pulses.Shift | longest_delay: pulses.Delay? {
  usual        | :usual   | 500 | 4096 | 20_000_000 | 2 | none
  calibrated   | :usual   | 500 | 4096 | 20_000_000 | 2 | 40
  long_cables  | :usual   | 500 | 4096 | 20_000_000 | 2 | 65_535
  hissing      | :hissing | 500 | 4096 | 4_000_000  | 2 | none
  busy         | :busy    | 500 | 4096 | 1_000_000  | 2 | none
  flat         | :flat    | 500 | 4096 | 4_000_000  | 2 | none
  slow_shaper  | :usual   | 500 | 4096 | 4_000_000  | 6 | none
  short_blocks | :usual   | 500 | 16   | 4_000_000  | 2 | none
  one_frame    | :usual   | 500 | 1    | 1_000_000  | 2 | none
  few_channels | :usual   | 4   | 4096 | 40_000_000 | 2 | none
  tiny         | :usual   | 4   | 1    | 10_000_000 | 2 | none
}

// A recording is played over and over. With 500 channels it's 131 MB.
const recorded_frames = 131_072
const flash_every = 44_000

fn record(load: Load) -> (List<u16>, List<Calibration>?) {
  if load.signal == :flat {
    return (List.filled(recorded_frames * load.channels, u16(1000)), none)
  }

  var rng = random.new(2), sensors = Tank(load.channels, 0.01)
  calibration = load.longest_delay.map(longest => sensors.vary(longest))
  if load.signal != :busy {
    for channel in 0..load.channels {
      sensors.set_dark_rate(channel, 1.0 / F64(rng.between(5000, 50_000)))
    }
  }

  has_faults = load.channels == 500
  if has_faults {
    sensors.set_dark_rate(7, 0.01)
    sensors.set_dark_rate(211, 0.002)
    sensors.unplug(42)
  }

  var recording = List<u16>()
  recording.reserve(recorded_frames * load.channels)
  for time in 0..recorded_frames {
    if time % flash_every == flash_every / 2 { sensors.flash(0.3) }
    var frame = sensors.read(1)
    if load.signal == :hissing {
      for edit sample in frame { sample = u16(sample + rng.between(-20, 20)) }
    }

    // One channel's amplifier howls, and two digitizers are stuck.
    if has_faults {
      (frame[333], frame[150], frame[420]) = (u16(rng.between(940, 1060)), 0, 1000)
    }

    recording.append(frame)
  }

  (recording, calibration)
}

type Totals { hits: Int = 0, events: Int = 0, digest: Int = 0 }

fn Totals.mix(edit self, value: Int) { @digest = @digest *% 1_000_003 +% value }

fn fingerprint(hit: Hit) -> Int {
  flags = Int(hit.has_overlap) + 2 * Int(hit.is_cut_short) + 4 * Int(hit.is_masked)
  hit.time + 31 * hit.channel + 1009 * hit.height + 65_537 * hit.length + 7 * flags
}

fn Totals.add(edit self, found: Findings) {
  @hits += found.hits.size
  @events += found.events.size
  for hit in found.hits { @mix(fingerprint(hit)) }
  for event in found.events { @mix(event.hits.sum(hit => fingerprint(hit))) }
  for entry in found.mask_log {
    @mix(entry.time + entry.channel + entry.hits + entry.cut_short)
  }
}

fn time_run(load: Load) {
  (recording, calibration) = record(load)
  block_size = load.block_frames * load.channels
  settings = Settings { shaping_shift: load.shaping }

  start = Clock.monotonic()
  var detector = Detector(List.filled(load.channels, Threshold(20)), settings, calibration)
  var totals = Totals {}, at: Size = 0
  while detector.samples() < load.frames {
    totals.add(detector.push(recording[at..at + block_size]))
    at = if at + block_size < recording.size { at + block_size } else { 0 }
  }

  totals.add(detector.finish())
  for report in detector.channels() { totals.mix(report.dead + Int(report.condition)) }
  seconds = (Clock.monotonic() - start).float_seconds()

  speed = F64(load.channels * detector.samples()) / seconds / 1e9
  timing = "{seconds.to_fixed(3)} s, {speed.to_fixed(2)} billion samples a second"
  found = "{totals.hits} hits, {totals.events} events, digest {u32.wrap(totals.digest).hex(8)}"
  Console.print("{load.name}: {timing}, {found}")
}

fn main() {
  loads = Env.args().map(name => Load.from_name(name) else panic("no such load"))
  for load in Load.all {
    if loads.is_empty() or loads.has(load) { time_run(load) }
  }
}
