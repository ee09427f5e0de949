// Facts about the plain version that the other proofs use.
part of model

pub proof fn found_joins(first: [Hit], second: [Hit], channel: Int) {
  claim found_on(first + second, channel) == found_on(first, channel) + found_on(second, channel)
}

pub proof fn found_pushed(hits: [Hit], hit: Hit) {
  claim every channel: Int {
    found_on(hits + [hit], channel)
      == if channel == hit.channel {
        found_on(hits, channel) + [Found.of(hit)]
      } else {
        found_on(hits, channel)
      }
  }
}

pub proof fn channel_joins(channel: Channel, first: [Int], second: [Int], settings: Settings) {
  claim channel.after(first + second, settings)
    == channel.after(first, settings).after(second, settings)
}

// An armed channel whose signal stays within its threshold is live, and only its filters change.
pub proof fn quiet_changes_only_filters(channel: Channel, levels: [Int], settings: Settings) {
  spec trigger = channel.trigger

  require trigger.state is :armed, trigger.filters.stay_within(trigger.threshold, levels, settings)

  claim channel.after(levels, settings) == Channel {
    ..channel,
    trigger: Trigger { ..trigger, filters: trigger.filters.after(levels, settings) },
    time: channel.time + levels.size,
    live: channel.live + levels.size,
  }

  if levels.size > 0 {
    quiet_changes_only_filters(channel, levels[..levels.size - 1], settings)
  }
}

// The two lists have the same hits on every channel but those from `first` up to `end`.
pub spec fn differ_only_on(before: [Hit], after: [Hit], first: Int, end: Int) -> Bool {
  every channel: Int {
    first <= channel < end or found_on(after, channel) == found_on(before, channel)
  }
}

pub proof fn hearing_joins(channel: Channel, first: [Int], second: [Int], settings: Settings) {
  require channel.time >= 0
  claim channel.hear(first + second, settings)
    == channel.hear(first, settings).hear(second, settings)

  if first.size > 0 {
    channel_joins(channel, first, second, settings)
    channel_joins(channel.with_baseline(first[0]), first, second, settings)
  } else {
    prove first + second == second
  }
}

// The channel has only ever been given levels of 0, as a spare lane is.
pub spec fn Channel.is_idle(self) -> Bool {
  @trigger.filters == Filters { baseline: 0, smoothed: 0, shaped: 0 }
    and @trigger.threshold > 0
    and @trigger.state.pulse() is none
    and @hits.is_empty()
}

proof fn idle_after(channel: Channel, levels: [Int], settings: Settings) {
  require channel.is_idle(), every level in levels { level == 0 }
  claim channel.after(levels, settings).is_idle()

  if levels.size > 0 { idle_after(channel, levels[..levels.size - 1], settings) }
}

pub proof fn idle_stays_idle(channel: Channel, levels: [Int], settings: Settings) {
  require channel.is_idle(), every level in levels { level == 0 }
  claim channel.hear(levels, settings).is_idle()

  idle_after(channel, levels, settings)
  idle_after(channel.with_baseline(0), levels, settings)
}
