// The rules that hold for the whole of any run, in terms of what a caller has given a detector and
// what it has returned. The claims on `new`, `push`, `unmask` and `finish` tie those two to the
// real calls.
//
// The terms come first, and then the rules in the order of their numbers in NOTES.md. Rule 3 is
// claimed by `Detector.channels`, and 7 to 10 are in channel_rules.stet.
part of pulses

// What a detector was started with, apart from its calibration, and all of its blocks joined
// together.
spec data Given { thresholds: List<Threshold>, settings: Settings, samples: List<u16> }

// All of its findings joined together.
spec data Returned {
  hits: List<Hit> = [],
  events: List<Event> = [],
  mask_log: List<MaskChange> = [],
}

spec fn Detector.given(self) -> Given {
  Given { thresholds: @triggers.thresholds, settings: @settings, samples: @triggers.heard }
}

// Each call of `unmask` that wasn't refused.
spec fn Detector.calls(self) -> List<health.Call> { @monitor.calls }

spec fn Detector.returned(self) -> Returned {
  Returned { hits: @monitor.judged, events: @builder.built, mask_log: @monitor.log }
}

// A call has added `block` to what was given, and `found` to what was returned.
spec fn Detector.has_taken(self, before: Detector, block: [u16], found: Findings) -> Bool {
  (given, returned) = (before.given(), before.returned())
  @given() == Given { ..given, samples: given.samples + block }
    and @calibration == before.calibration
    and @calls() == before.calls()
    and @returned() == Returned {
      hits: returned.hits + found.hits,
      events: returned.events + found.events,
      mask_log: returned.mask_log + found.mask_log,
    }
}

spec fn Detector.largest_delay(self) -> Int { @builder.lineup.largest_delay }

// `finish` has returned, so nothing is held back.
spec fn Detector.is_over(self) -> Bool {
  @is_finished and @builder.horizon == lineup.horizon_of(none)
}

spec fn Given.plain(self, channel: Int) -> model.Channel {
  model.run(@samples, @thresholds, channel, @settings)
}

// The next period is unfinished, or has a hit that's still going on.
spec fn Detector.is_waiting(self) -> Bool {
  any channel in 0..@triggers.channels {
    @given().plain(channel).earliest() < @monitor.reviewed + @settings.review_period
  }
}

// A channel is noisy while the log has it masked, and else silent if it has had no hit lately.
spec fn Detector.is_borne_out(self, report: ChannelReport) -> Bool {
  (returned, channel, now) = (@returned(), report.channel, @monitor.reviewed)
  lately = now - @settings.silent_after
  is_masked = health.is_masked_at(returned.mask_log, channel, now)
  is_silent = lately >= 0 and health.hits_between(returned.hits, channel, lately, now) == 0
  report.hits == returned.hits.count(hit => hit.channel == channel)
    and report.masked == health.masked_samples(returned.mask_log, channel, now)
    and report.condition == if is_masked { :noisy } else if is_silent { :silent } else { :healthy }
}

// Rule 1. A channel's hits are the plain version's, up to the end of the last period that has been
// judged. After `finish` that's all of them, with any that was still going on as cut short.
pub proof fn hits_are_the_plain_versions(detector: Detector, channel: Int) {
  spec (returned, plain) = (detector.returned(), detector.given().plain(channel))
  claim hits.are_in_order(returned.hits)
  claim found_on(returned.hits, channel)
    == if detector.is_over() {
      plain.hits + plain.open_hits()
    } else {
      plain.hits.filter(hit => hit.time < detector.monitor.reviewed)
    }

  judged_hits_are_plain(detector, channel)
}

// Rule 2. Where the blocks were cut changes no hit. Nor does it change the live and dead samples,
// by the claim on `channels`.
pub proof fn cuts_change_no_hit(first: Detector, second: Detector, channel: Int) {
  require first.is_over(), second.is_over(), first.given() == second.given()
  claim found_on(first.returned().hits, channel) == found_on(second.returned().hits, channel)

  hits_are_the_plain_versions(first, channel)
  hits_are_the_plain_versions(second, channel)
}

// Rule 4. Each hit of an event was returned, and the log doesn't have its channel masked at its
// time. The event's own hits have enough different channels and enough light within its window.
pub proof fn no_masked_channel_forms_an_event(detector: Detector, event: Event) {
  spec (given, returned) = (detector.given(), detector.returned())

  require returned.events.has(event)

  claim every hit in event.hits {
    returned.hits.has(hit) and not health.is_masked_at(returned.mask_log, hit.channel, hit.time)
  }

  claim events.is_flash(event.hits, given.thresholds.size, event.time, given.settings)

  events.events_are_right(detector.builder, given.settings)
  events.event_is_its_own_flash(
    event, detector.builder.lineup.usable, detector.builder.channels, given.settings,
  )
}

// Rule 4, without the log or the marks. No event has a hit from a period in which that hit's
// channel had too many, or too many that were cut short.
pub proof fn no_burst_forms_an_event(detector: Detector, event: Event, hit: Hit) {
  spec (settings, returned) = (detector.settings, detector.returned())
  spec start = hit.time - hit.time % settings.review_period

  require returned.events.has(event), event.hits.has(hit)

  claim health.hits_between(returned.hits, hit.channel, start, start + settings.review_period)
    <= settings.most_hits
  claim health.cut_short_between(returned.hits, hit.channel, start, start + settings.review_period)
    <= health.cut_short_limit(settings)

  no_masked_channel_forms_an_event(detector, event)
  prove detector.monitor.has_right_mask(hit.channel, start, settings)
}

// Rule 4, without the limits. No event has a hit from a period in which its channel kept being cut
// short, if those hits and the settling after them would take up over a sixteenth of the period.
pub proof fn no_stuck_trigger_forms_an_event(detector: Detector, event: Event, hit: Hit) {
  spec (settings, returned) = (detector.settings, detector.returned())
  spec start = hit.time - hit.time % settings.review_period

  require returned.events.has(event), event.hits.has(hit)

  spec times =
    health.cut_short_between(returned.hits, hit.channel, start, start + settings.review_period)
  claim times <= 1
    or 16 * times * (settings.longest_hit + settings.settling) <= settings.review_period

  no_burst_forms_an_event(detector, event, hit)
}

// Rule 5, and the rest of rule 4. The log alone says which hits are masked, and it has each channel
// masked for just the periods in which it was noisy, going by its hits and the crew's calls. It has
// no other entries.
pub proof fn the_log_is_complete(detector: Detector) {
  spec (monitor, settings) = (detector.monitor, detector.settings)
  claim monitor.has_right_marks() and monitor.has_right_entries(settings)
  claim every channel in 0..detector.given().thresholds.size {
    every start in 0..monitor.reviewed {
      start % settings.review_period != 0 or monitor.has_right_mask(channel, start, settings)
    }
  }
}

// Rule 6. If enough unmasked channels and enough light arrive within any window, an event overlaps
// that window. It has been returned once the periods are judged up to where it could end, plus the
// largest delay.
pub proof fn no_flash_goes_unseen(detector: Detector, start: Int) {
  spec (given, returned) = (detector.given(), detector.returned())
  spec (settings, end) = (given.settings, start + given.settings.window)

  require events.is_flash(hits.unmasked(returned.hits), given.thresholds.size, start, settings)
  require detector.is_over()
    or end + settings.window + settings.event_tail + detector.largest_delay()
      <= detector.monitor.reviewed

  claim any event in returned.events { event.time < end and start < event.end(settings) }

  events.flash_is_in_an_event(detector.builder, start, settings)
}

// Rule 6, for an event's hits. It has every unmasked hit that arrives from its time to the end of
// its tail, and no other. They're in order of arrival and then of channel, and its time is the
// first one's arrival.
pub proof fn event_has_its_hits(detector: Detector, event: Event) {
  spec returned = detector.returned()

  require returned.events.has(event)

  claim event.is_right(
    hits.unmasked(returned.hits),
    detector.given().thresholds.size,
    detector.settings,
  )

  events.events_are_right(detector.builder, detector.settings)
}

// The rest of rule 6. Events come in order, and no hit is in two.
pub proof fn no_hit_is_in_two_events(detector: Detector, first: Int, second: Int) {
  spec all = detector.returned().events

  require 0 <= first < second < all.size

  claim all[first].time < all[second].time
  claim every hit in all[first].hits { not all[second].hits.has(hit) }

  events.events_are_right(detector.builder, detector.settings)
}

// Rule 11. Two runs that differ only in their calibrations and in where their blocks were cut have
// the same hits, log and reports. The log says which hits are masked, by `the_log_is_complete`.
pub proof fn calibration_changes_only_events(first: Detector, second: Detector) {
  spec (one, other) = (first.returned(), second.returned())

  require first.is_over(), second.is_over(), first.given() == second.given()
  require first.calls() == second.calls()

  claim every channel: Int { found_on(one.hits, channel) == found_on(other.hits, channel) }
  claim one.mask_log == other.mask_log
  claim first.channels() == second.channels()

  only_the_period_of_a_call_matters(first, second)
}

// Rule 12. Whatever calls two runs of the same samples had, they have the same hits and the same
// live and dead samples. A channel's mask can only differ from the first period in which its own
// calls do.
pub proof fn calls_change_only_their_own_masks(
  first: Detector,
  second: Detector,
  channel: Int,
  time: Int,
) {
  spec (one, other) = (first.returned(), second.returned())

  require first.is_over(), second.is_over(), first.given() == second.given()
  require 0 <= channel < first.given().thresholds.size

  claim found_on(one.hits, channel) == found_on(other.hits, channel)
  claim first.channels()[channel].live == second.channels()[channel].live
    and first.channels()[channel].dead == second.channels()[channel].dead
  claim if health.have_same_calls(first.calls(), second.calls(), channel, time, first.settings) {
    health.is_masked_at(one.mask_log, channel, time)
      == health.is_masked_at(other.mask_log, channel, time)
  }

  prove every index: Int { found_on(one.hits, index) == found_on(other.hits, index) } by {
    cuts_change_no_hit(first, second, index)
  }

  same_hits_have_same_counts(one.hits, other.hits)
  if health.have_same_calls(first.calls(), second.calls(), channel, time, first.settings) {
    health.counts_decide_masks(first.monitor, second.monitor, channel, time, first.settings)
  }
}

// The rest have no number, and are in README.md.

// An event isn't returned until the periods are judged up to its end plus the largest delay. By
// then, each hit that could open one is in an event that has been returned.
pub proof fn events_come_on_time(detector: Detector) {
  spec (given, returned) = (detector.given(), detector.returned())
  spec (settings, usable) = (given.settings, hits.unmasked(returned.hits))
  spec wait = settings.window + settings.event_tail + detector.largest_delay()

  claim detector.is_over()
    or every event in returned.events { event.time + wait <= detector.monitor.reviewed }
  claim every hit in usable {
    is_due = detector.is_over() or hit.arrival() + wait <= detector.monitor.reviewed
    if is_due and events.is_flash(usable, given.thresholds.size, hit.arrival(), settings) {
      any event in returned.events { event.time <= hit.arrival() < event.end(settings) }
    }
  }

  claim (every entry in detector.calibration { entry.delay <= detector.largest_delay() })
    and any entry in detector.calibration { entry.delay == detector.largest_delay() }

  events.events_are_right(detector.builder, settings)
}

// A hit's arrival and light go by its own channel's entry, whether it's masked or not.
pub proof fn hits_are_calibrated(detector: Detector, hit: Hit) {
  require detector.returned().hits.has(hit)
  claim detector.calibration.get(hit.channel) is some(entry)
    and hit.arrival() + entry.delay == hit.time
    and -entry.gain < 2 * (hit.light() * entry.gain - 100 * hit.height) <= entry.gain
}

// Once a call's period has been judged, whole or short, its channel is unmasked for all of it,
// unless rule 4 forbids that.
pub proof fn a_call_unmasks_its_channel(
  detector: Detector,
  channel: Size,
  called_at: Size,
  time: Int,
) {
  spec (settings, returned) = (detector.settings, detector.returned())
  spec start = called_at - called_at % settings.review_period
  spec end = start + settings.review_period

  require detector.calls().has(health.Call { time: called_at, channel })
  require channel < detector.given().thresholds.size,
    start < detector.monitor.reviewed,
    start <= time < end

  claim health.is_masked_at(returned.mask_log, channel, time)
    == (health.hits_between(returned.hits, channel, start, end) > settings.most_hits
      or health.cut_short_between(returned.hits, channel, start, end)
        > health.cut_short_limit(settings))

  prove detector.monitor.has_right_mask(channel, start, settings)
}

// It doesn't matter when in a period a channel is unmasked, or how often, and nor does a call for a
// period that gets no sample. The two runs may have any calibrations and blocks.
pub proof fn only_the_period_of_a_call_matters(first: Detector, second: Detector) {
  spec (one, other) = (first.returned(), second.returned())

  require first.is_over(), second.is_over(), first.given() == second.given()
  require every channel in 0..first.given().thresholds.size {
    health.have_same_calls(
      first.calls(),
      second.calls(),
      channel,
      first.samples() - 1,
      first.settings,
    )
  }

  claim every channel: Int { found_on(one.hits, channel) == found_on(other.hits, channel) }
  claim one.mask_log == other.mask_log
  claim first.channels() == second.channels()

  prove every channel: Int { found_on(one.hits, channel) == found_on(other.hits, channel) } by {
    cuts_change_no_hit(first, second, channel)
  }

  same_hits_have_same_counts(one.hits, other.hits)
  health.counts_decide_the_log(first.monitor, second.monitor, first.settings)
}
