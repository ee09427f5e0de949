// Follows each hit from the triggers through the backlog and its review to the event builder.
part of pulses

spec fn Detector.has_matching_parts(self) -> Bool {
  channels = @triggers.channels
  @triggers.settings == @settings
    and @unjudged.channels == channels
    and @monitor.channels.size == channels
    and @builder.channels == channels
    and @monitor.is_sound(@settings)
    and @builder.is_settled(@settings)
}

// What the plain version finds on a channel, in all of the samples that have been pushed.
spec fn plain_hits(triggers: Triggers, is_finished: Bool, channel: Int) -> List<model.Found> {
  plain = triggers.plain(channel)
  if is_finished { plain.hits + plain.open_hits() } else { plain.hits }
}

spec fn Detector.has_plain_hits(self) -> Bool {
  every channel: Int {
    found_on(@unjudged.added, channel) == plain_hits(@triggers, @is_finished, channel)
  }
}

// No hit that's still to end can have triggered before `time`.
spec fn is_complete(triggers: Triggers, time: Int) -> Bool {
  every channel in 0..triggers.channels { time <= triggers.plain(channel).earliest() }
}

// The two lists differ at most in their masks and calibrations.
spec fn are_as_triggered(taken: [Hit], judged: [Hit]) -> Bool {
  judged.size == taken.size and every i, hit in judged {
    hit == Hit { ..taken[i], is_masked: hit.is_masked, calibration: hit.calibration }
  }
}

spec fn Detector.is_calibrated(self) -> Bool {
  @calibration.size == @triggers.channels
    and (every entry in @calibration { entry.delay <= @largest_delay() })
    and (any entry in @calibration { entry.delay == @largest_delay() })
    and every hit in @monitor.judged { @calibration.get(hit.channel) == hit.calibration }
}

// Just the hits from before `reviewed` have been judged, and the builder has had the unmasked ones.
spec fn Detector.has_judged_in_turn(self) -> Bool {
  reviewed = @monitor.reviewed
  are_as_triggered(@unjudged.taken, @monitor.judged)
    and @builder.lineup.usable == hits.unmasked(@monitor.judged)
    and (every hit in @unjudged.held() { hit.time >= reviewed })
    and if @is_over() {
      reviewed == @triggers.time
    } else {
      @builder.horizon == reviewed - @largest_delay()
        and reviewed <= @triggers.time
        and health.is_period_start(reviewed, @settings)
        and is_complete(@triggers, reviewed)
    }
}

spec fn Detector.can_release(self, until: Int) -> Bool {
  not @is_over()
    and @monitor.reviewed <= until <= @triggers.time
    and if @is_finished {
      until == @triggers.time
    } else {
      health.is_period_start(until, @settings) and is_complete(@triggers, until)
    }
}

proof fn plain_is_sound(triggers: Triggers) {
  claim every channel in 0..triggers.channels {
    plain = triggers.plain(channel)
    plain.time == triggers.time
      and plain.earliest() <= plain.time
      and plain.live >= 0
      and plain.dead >= 0
      and plain.live + plain.dead == plain.time
  } by {
    model.run_is_sound(triggers.heard, triggers.thresholds, channel, triggers.settings)
  }
}

proof fn hits_are_on_its_channels(detector: Detector) {
  claim every hit in detector.unjudged.added { hit.channel < detector.triggers.channels } by {
    model.hit_is_found(detector.unjudged.added, hit)
  }

  claim every hit in detector.unjudged.held() { detector.unjudged.added.has(hit) }
}

proof fn heights_are_sound(detector: Detector) {
  spec triggers = detector.triggers
  claim every hit in detector.unjudged.added { hit.height >= 0 } by {
    model.hit_is_found(detector.unjudged.added, hit)
    model.no_height_is_negative(triggers.heard, triggers.thresholds, hit.channel, triggers.settings)
  }
}

// A hit that has just ended can't belong to a period that has been judged.
proof fn new_hits_are_unjudged(
  before: Detector,
  triggers: Triggers,
  unjudged: Backlog,
  block: [u16],
) {
  spec (was, new) = (before.triggers, unjudged.added[before.unjudged.added.size..])

  require not before.is_finished, triggers.has_ended(unjudged.added)
  require triggers.heard == was.heard + block,
    triggers.thresholds == was.thresholds,
    triggers.settings == was.settings
  require before.unjudged.added.size <= unjudged.added.size,
    unjudged.has_added(before.unjudged, new)

  claim every hit in unjudged.held() { hit.time >= before.monitor.reviewed }
  claim is_complete(triggers, before.monitor.reviewed) and before.monitor.reviewed <= triggers.time
  claim triggers.plain(0).earliest() <= triggers.time

  prove is_complete(was, before.monitor.reviewed)
  prove every channel in 0..triggers.channels {
    before.monitor.reviewed <= triggers.plain(channel).earliest()
  } by {
    model.run_goes_on(was.heard, block, was.thresholds, channel, was.settings)
  }

  prove every hit in new { hit.time >= before.monitor.reviewed } by {
    model.hit_is_found(new, hit)
    model.found_joins(before.unjudged.added, new, hit.channel)
    prove triggers.plain(hit.channel).hits
      == was.plain(hit.channel).hits + found_on(new, hit.channel)
    prove hit.channel < was.channels
    model.run_goes_on(was.heard, block, was.thresholds, hit.channel, was.settings)
  }

  backlog.holds_what_was_added(before.unjudged, unjudged, new)
  plain_is_sound(triggers)
}

proof fn open_hits_are_earliest(triggers: Triggers, open: [Hit]) {
  require triggers.has_open(open)
  claim every hit in open {
    hit.channel < triggers.channels and hit.time == triggers.plain(hit.channel).earliest()
  } by {
    model.hit_is_found(open, hit)
  }
}

proof fn earliest_is_complete(triggers: Triggers, open: [Hit], complete: Int) {
  require triggers.has_open(open), every hit in open { complete <= hit.time }
  require if open.is_empty() {
    complete == triggers.time
  } else {
    open.any(hit => hit.time == complete)
  }

  claim is_complete(triggers, complete) and complete <= triggers.time
  claim any channel in 0..triggers.channels { triggers.plain(channel).earliest() == complete }

  open_hits_are_earliest(triggers, open)
  plain_is_sound(triggers)
}

proof fn open_hits_are_unjudged(before: Detector, unjudged: Backlog, open: [Hit]) {
  require not before.is_finished,
    before.triggers.has_open(open),
    unjudged.has_added(before.unjudged, open)
  claim every hit in unjudged.held() { hit.time >= before.monitor.reviewed }
  claim every channel: Int {
    found_on(unjudged.added, channel) == plain_hits(before.triggers, true, channel)
  }

  open_hits_are_earliest(before.triggers, open)
  backlog.holds_what_was_added(before.unjudged, unjudged, open)
}

// A call of `release`, with the monitor as it found it and the hits that it took from the backlog.
spec data Release { monitor: health.Monitor, hits: List<Hit>, until: Int, settings: Settings }

// The first `judged` hits are those of the periods that have been reviewed.
spec fn Release.is_at(self, monitor: health.Monitor, found: Findings, judged: Int) -> Bool {
  reviewed = monitor.reviewed
  hits.are_in_order(@hits)
    and health.are_same_but_for_marks(@hits, found.hits)
    and 0 <= judged <= @hits.size
    and (every i, hit in @hits { hit.time < @until and (i < judged) == (hit.time < reviewed) })
    and reviewed <= @until
    and (health.is_period_start(reviewed, @settings) or reviewed == @until)
    and monitor.is_sound(@settings)
    and monitor.channels.size == @monitor.channels.size
    and monitor.judged == @monitor.judged + found.hits[..judged]
    and monitor.log == @monitor.log + found.mask_log
    and monitor.calls == @monitor.calls
}

proof fn release_ends(release: Release, monitor: health.Monitor, found: Findings, judged: Int) {
  require release.is_at(monitor, found, judged), monitor.reviewed >= release.until
  claim monitor.judged == release.monitor.judged + found.hits and hits.are_in_order(found.hits)
  claim hits.unmasked(monitor.judged)
    == hits.unmasked(release.monitor.judged) + hits.unmasked(found.hits)
}

proof fn reports_are_right(detector: Detector) {
  spec (triggers, monitor) = (detector.triggers, detector.monitor)
  claim every channel in 0..triggers.channels {
    plain = triggers.plain(channel)
    plain.live >= 0 and plain.dead >= 0 and plain.live + plain.dead == triggers.time
  } by {
    plain_is_sound(triggers)
  }

  claim every channel, history in monitor.channels {
    history.hits == monitor.judged.count(hit => hit.channel == channel)
      and history.masked == health.masked_samples(monitor.log, channel, monitor.reviewed)
  }
}

proof fn marks_change_nothing_found(taken: [Hit], marked: [Hit], channel: Int) {
  require are_as_triggered(taken, marked)
  claim found_on(marked, channel) == found_on(taken, channel)

  if taken.size > 0 {
    last = taken.size - 1
    marks_change_nothing_found(taken[..last], marked[..last], channel)
  }
}

proof fn judged_hits_are_plain(detector: Detector, channel: Int) {
  spec (triggers, monitor, unjudged) = (detector.triggers, detector.monitor, detector.unjudged)
  spec plain = triggers.plain(channel)
  claim found_on(monitor.judged, channel)
    == if detector.is_over() {
      plain.hits + plain.open_hits()
    } else {
      plain.hits.filter(hit => hit.time < monitor.reviewed)
    }

  all = plain_hits(triggers, detector.is_finished, channel)
  model.run_has_rising_hits(triggers.heard, triggers.thresholds, channel, triggers.settings)
  backlog.keeps_every_hit(unjudged)
  prove hits.are_in_order(monitor.judged) and monitor.has_right_marks()
  prove found_on(unjudged.added, channel) == all and model.are_rising(all)
  model.sorting_keeps_channels(
    unjudged.added,
    unjudged.taken,
    unjudged.held(),
    channel,
    monitor.reviewed,
  )
  marks_change_nothing_found(unjudged.taken, monitor.judged, channel)
  if detector.is_over() {
    prove triggers.heard.size / triggers.channels == triggers.time
    filter_all(all, hit => hit.time < monitor.reviewed)
  } else {
    filter_none(plain.open_hits(), hit => hit.time < monitor.reviewed)
  }
}

proof fn found_hits_give_the_counts(all: [Hit], channel: Int, start: Int, end: Int) {
  spec found = found_on(all, channel)
  claim all.count(hit => hit.channel == channel) == found.size
  claim health.hits_between(all, channel, start, end) == found.count(hit => start <= hit.time < end)
  claim health.cut_short_between(all, channel, start, end)
    == found.count(hit => hit.is_cut_short and start <= hit.time < end)

  if all.size > 0 {
    found_hits_give_the_counts(all[..all.size - 1], channel, start, end)
  }
}

proof fn same_hits_have_same_counts(first: [Hit], second: [Hit]) {
  require every channel: Int { found_on(first, channel) == found_on(second, channel) }
  claim health.have_same_counts(first, second)
  claim every channel: Int {
    first.count(hit => hit.channel == channel) == second.count(hit => hit.channel == channel)
  }

  prove every channel: Int, start: Int, end: Int {
    health.hits_between(first, channel, start, end)
        == health.hits_between(second, channel, start, end)
      and health.cut_short_between(first, channel, start, end)
        == health.cut_short_between(second, channel, start, end)
  } by {
    found_hits_give_the_counts(first, channel, start, end)
    found_hits_give_the_counts(second, channel, start, end)
  }
}
