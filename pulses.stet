// Finds the pulses in a detector's sample streams, groups simultaneous hits into events, and says
// which channels are noisy or silent. Give a Detector each block with `push`, and then `finish` it.
//
// Times are in samples from the start of the run, and heights are in the digitizer's counts.

pub module

import ./backlog { Backlog }
import ./events
import ./health
import ./hits
import ./lineup
import ./model { found_on }
import ./settings
import ./triggers { Triggers }

part rules, proofs/pulses

pub type Settings = settings.Settings
pub type Polarity = settings.Polarity
pub type Threshold = settings.Threshold
pub type Shift = settings.Shift
pub type Span = settings.Span
pub type Period = settings.Period
pub type ChannelCount = settings.ChannelCount
pub type Calibration = settings.Calibration
pub type Delay = settings.Delay
pub type Gain = settings.Gain

pub type Hit = hits.Hit
pub type Event = events.Event
pub type MaskChange = health.MaskChange
pub type Condition = health.Condition

pub type Problem = no_channels | partial_frame | finished | mismatched_calibration | no_such_channel

Problem is Shown {
  fn text(self) -> Text {
    match self {
      :no_channels => "a detector needs at least one channel"
      :partial_frame => "a block needs the same number of samples for every channel"
      :finished => "the run has already finished"
      :mismatched_calibration => "a calibration needs exactly one entry for each channel"
      :no_such_channel => "the detector has no such channel"
    }
  }
}

// What has become final since the last call. Each list is in order of time, and then of channel,
// and carries on from the last call's. An event waits for the run's largest delay, so it may come
// in a later call than its hits. The detector keeps no copy.
pub data Findings {
  hits: List<Hit> = [],
  events: List<Event> = [],
  mask_log: List<MaskChange> = [],
}

pub data ChannelReport {
  channel: Size,

  // The samples that the channel listened to, and those it spent settling, in a hit, or deaf
  // because its signal was low, as in a dip, or because its digitizer had no room for a pulse.
  live: Int,
  dead: Int,

  // These three cover the periods that have been judged, which is all of a finished run. `masked`
  // counts samples, whether they were live or dead.
  hits: Int,
  masked: Int,
  condition: Condition,
}

pub type Detector {
  settings: Settings,
  calibration: List<Calibration>,
  triggers: Triggers,

  // Hits wait here until their review period has been judged.
  unjudged: Backlog,
  monitor: health.Monitor,
  builder: events.Builder,
  is_finished: Bool = false,
}
  // rules.stet says what follows from these, for the whole of any run.
  claim @has_matching_parts() and @has_plain_hits() and @has_judged_in_turn() and @is_calibrated()

// Starts a run, with a channel for each threshold. A calibration has an entry for each channel, in
// the same order. Without one, every delay is 0 and every gain is 100.
pub fn Detector.new(
  thresholds: [Threshold],
  settings: Settings = Settings {},
  calibration: [Calibration]? = none,
) -> Detector fails Problem {
  claim if thresholds.is_empty() {
    fails Problem.no_channels
  } else if calibration is some(given) and given.size != thresholds.size {
    fails Problem.mismatched_calibration
  } else {
    succeeds
  }

  claim if succeeds {
    result.given() == Given { thresholds, settings, samples: [] }
      and result.calibration
        == (calibration else List.filled(thresholds.size, Calibration { delay: 0, gain: 100 }))
      and result.calls().is_empty()
      and result.returned() == Returned {}
      and not result.is_finished
  }

  if thresholds.is_empty() { fail Problem.no_channels }
  entries: List<Calibration> = calibration else List.filled(thresholds.size, Calibration {})
  if entries.size != thresholds.size { fail Problem.mismatched_calibration }

  largest_delay = entries.map(entry => entry.delay).max() else panic("there's a channel")
  Detector {
    settings,
    calibration: entries,
    triggers: Triggers(thresholds, settings),
    unjudged: Backlog(thresholds.size),
    monitor: health.Monitor(thresholds.size),
    builder: events.Builder(thresholds.size, largest_delay),
  }
}

// How many samples each channel has been given.
pub fn Detector.samples(self) -> Size {
  claim result * @given().thresholds.size == @given().samples.size

  @triggers.time
}

// Takes the next block, which is any number of frames. A frame has one sample from each channel, in
// the channels' order. A review period's findings are returned as soon as its last hit has ended.
pub fn Detector.push(edit self, block: [u16]) -> Findings fails Problem {
  claim fails == (old @is_finished or block.size % old @triggers.channels != 0)
  claim if fails { identical(self, old self) }
  claim if succeeds { @has_taken(old self, block, result) and not @is_finished }

  // A period is only held back while one of its hits may still be going on.
  claim if succeeds { @is_waiting() }

  if @is_finished { fail Problem.finished }
  if block.size % @triggers.channels != 0 { fail Problem.partial_frame }

  @triggers.scan(block, edit @unjudged)
  proof new_hits_are_unjudged(old self, @triggers, @unjudged, block)
  if @samples() - @monitor.reviewed < @settings.review_period { return Findings {} }

  open = @triggers.open_hits()
  complete = open.map(hit => hit.time).min() else @samples()
  until = complete - complete % @settings.review_period
  proof earliest_is_complete(@triggers, open, complete)
  if until > @monitor.reviewed { @release(until) } else { Findings {} }
}

// Unmasks a channel from the start of the review period in which the next sample falls, even if it
// hasn't calmed down. The log and the reports show that once the period has been judged. It does
// nothing if the channel passes a limit in that period, or wasn't masked in the one before.
pub fn Detector.unmask(edit self, channel: Int) fails Problem {
  claim if old @is_finished {
    fails Problem.finished
  } else if 0 <= channel < old @given().thresholds.size {
    succeeds
  } else {
    fails Problem.no_such_channel
  }

  claim if fails { identical(self, old self) }

  // The call is only noted. rules.stet says what comes of it.
  claim if succeeds {
    @calls() == (old self).calls() + [health.Call { time: @samples(), channel }]
  }

  claim identical(self, Detector { ..old self, monitor: @monitor })
  claim @returned() == (old self).returned() and @channels() == (old self).channels()
  claim @monitor.reviewed == old @monitor.reviewed

  if @is_finished { fail Problem.finished }
  if not (0 <= channel < @triggers.channels) { fail Problem.no_such_channel }

  @monitor.unmask(channel, @samples(), @settings)
}

// Ends the run, and returns all that was still held back. Hits that are going on are cut short.
pub fn Detector.finish(edit self) -> Findings fails Problem {
  claim fails == old @is_finished
  claim if fails { identical(self, old self) }
  claim if succeeds { @has_taken(old self, [], result) and @is_over() }

  if @is_finished { fail Problem.finished }

  open = @triggers.open_hits()
  @is_finished = true
  @unjudged.add(open)
  proof open_hits_are_unjudged(old self, @unjudged, open)
  @release(@samples())
}

// Judges the periods up to `until`. Only then do their hits go on to form events, so that a mask
// covers all of the period that caused it.
fn Detector.release(edit self, until: Size) -> Findings {
  proved require @can_release(until)
  claim @has_taken(old self, [], result) and @monitor.reviewed == until
  claim @is_finished == old @is_finished and @is_over() == @is_finished

  proof hits_are_on_its_channels(self)
  proof heights_are_sound(self)
  var found = Findings { hits: @unjudged.take_before(until) }, judged: Size = 0
  hits.calibrate(edit found.hits, @calibration)
  spec release = Release { monitor: @monitor, hits: found.hits, until, settings: @settings }
  while @monitor.reviewed < until {
    // The reviews so far have had just the hits of their own periods.
    invariant release.is_at(@monitor, found, judged)
    decreases until - @monitor.reviewed

    end = min(@monitor.reviewed + @settings.review_period, until)
    next = judged + found.hits[judged..].partition_point(hit => hit.time < end)
    found.mask_log.append(@monitor.review(edit found.hits[judged..next], end, @settings))
    judged = next
  }

  proof release_ends(release, @monitor, found, judged)
  found.events = @builder.build(found.hits, if @is_finished { none } else { until }, @settings)
  found
}

// A report on each channel, in order. It can be asked for during a run or after it.
pub fn Detector.channels(self) -> List<ChannelReport> {
  claim result.size == @triggers.channels
  claim every report in result { report.live + report.dead == @samples() }
  claim every report in result { report.live >= 0 and report.dead >= 0 }

  // The plain version counts each of them for itself.
  claim every channel, report in result {
    plain = @given().plain(channel)
    report.channel == channel and report.live == plain.live and report.dead == plain.dead
  }

  // The rest agrees with the hits and the log that have been returned.
  claim every report in result { @is_borne_out(report) }

  proof reports_are_right(self)

  List.filled_by(@triggers.channels, channel => {
    dead = @triggers.dead(channel)
    history = @monitor.channels[channel]
    ChannelReport {
      channel,
      live: @samples() - dead,
      dead,
      hits: history.hits,
      masked: history.masked,
      condition: @monitor.condition(channel, @settings),
    }
  })
}

// The reports on just the channels that are noisy or silent.
pub fn Detector.misbehaving(self) -> List<ChannelReport> {
  claim result == @channels().filter(report => report.condition is :noisy | :silent)

  @channels().filter(report => report.condition != :healthy)
}
