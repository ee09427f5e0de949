// Plays a run through a detector's public calls, and gathers what they return.
import /pulses { ChannelReport, Detector, Event, Findings, Hit, MaskChange }
import ./runs { Run }

// All that a run returned, and what its detector said once it was over.
pub data Outcome {
  hits: List<Hit>,
  events: List<Event>,
  mask_log: List<MaskChange>,
  samples: Size,
  reports: List<ChannelReport>,
  misbehaving: List<ChannelReport>,
}

pub fn detector_for(run: Run) -> Detector {
  Detector(run.thresholds, run.settings, run.calibration)
}

// Pushes each block and then finishes, with the run's calls of `unmask` in between. Returns what
// each push found, and then what `finish` did.
pub fn play_in_parts(edit detector: Detector, run: Run, blocks: [List<u16>]) -> List<Findings> {
  var parts = List<Findings>()
  for block in blocks {
    for channel in run.calls_at(detector.samples()) { detector.unmask(channel) }
    parts.push(detector.push(block))
  }

  for channel in run.calls_at(detector.samples()) { detector.unmask(channel) }
  parts.push(detector.finish())
  parts
}

// Plays the rest of a run, on a detector that may have had some of it already.
pub fn play_on(take detector: Detector, run: Run, blocks: [List<u16>]) -> Outcome {
  parts = play_in_parts(edit detector, run, blocks)
  Outcome {
    hits: parts.flat_map(part => part.hits),
    events: parts.flat_map(part => part.events),
    mask_log: parts.flat_map(part => part.mask_log),
    samples: detector.samples(),
    reports: detector.channels(),
    misbehaving: detector.misbehaving(),
  }
}

pub fn play(run: Run, blocks: [List<u16>]) -> Outcome { play_on(detector_for(run), run, blocks) }

// Plays a run as one block.
pub fn play_whole(run: Run) -> Outcome { play(run, run.cut_at([])) }

pub fn Outcome.event_times(self) -> List<Int> { @events.map(event => event.time) }

// Every channel had just these hits, which are given as channel 0's.
pub fn Outcome.has_on_each(self, expected: [Hit]) -> Bool {
  @hits
    == expected.flat_map(hit => List.filled_by(@reports.size, channel => Hit { ..hit, channel }))
}

// Every channel was live and dead for just this many samples.
pub fn Outcome.has_listened(self, live: Int, dead: Int) -> Bool {
  @reports.all(report => (report.live, report.dead) == (live, dead))
}
