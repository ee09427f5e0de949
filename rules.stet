// The rules that hold for the whole of any run, in terms of what a caller has given a detector and
// what it has returned. The claims on `new`, `push` and `finish` tie those two to the real calls.
part of pulses

// What a detector was started with, and all of its blocks joined together.
spec data Given { thresholds: List<Threshold>, settings: Settings, samples: List<u16> }

// All of its findings joined together.
spec data Returned {
  hits: List<Hit> = [],
  events: List<Event> = [],
  mask_log: List<MaskChange> = [],
}

spec fn Detector.given(self) -> Given {
  Given { thresholds: @triggers.thresholds, settings: @settings, samples: @triggers.heard }
}

spec fn Detector.returned(self) -> Returned {
  Returned { hits: @monitor.judged, events: @builder.built, mask_log: @monitor.log }
}

// A call has added `block` to what was given, and `found` to what was returned.
spec fn Detector.has_taken(self, before: Detector, block: [u16], found: Findings) -> Bool {
  (given, returned) = (before.given(), before.returned())
  @given() == Given { ..given, samples: given.samples + block }
    and @returned() == Returned {
      hits: returned.hits + found.hits,
      events: returned.events + found.events,
      mask_log: returned.mask_log + found.mask_log,
    }
}

// `finish` has returned, so nothing is held back.
spec fn Detector.is_over(self) -> Bool {
  @is_finished and @builder.horizon == events.horizon_of(none)
}

spec fn Given.plain(self, channel: Int) -> model.Channel {
  model.run(@samples, @thresholds, channel, @settings)
}

// The next period is unfinished, or has a hit that's still going on.
spec fn Detector.is_waiting(self) -> Bool {
  any channel in 0..@triggers.channels {
    @given().plain(channel).earliest() < @monitor.reviewed + @settings.review_period
  }
}

// A channel is noisy while the log has it masked, and else silent if it has had no hit lately.
spec fn Detector.is_borne_out(self, report: ChannelReport) -> Bool {
  (returned, channel, now) = (@returned(), report.channel, @monitor.reviewed)
  lately = now - @settings.silent_after
  is_masked = health.is_masked_at(returned.mask_log, channel, now)
  is_silent = lately >= 0 and health.hits_between(returned.hits, channel, lately, now) == 0
  report.hits == returned.hits.count(hit => hit.channel == channel)
    and report.masked == health.masked_samples(returned.mask_log, channel, now)
    and report.condition == if is_masked { :noisy } else if is_silent { :silent } else { :healthy }
}
