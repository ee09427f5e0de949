// Facts about the plain version that the other proofs use.
part of model

pub proof fn found_joins(first: [Hit], second: [Hit], channel: Int) {
  claim found_on(first + second, channel) == found_on(first, channel) + found_on(second, channel)
}

pub proof fn found_pushed(hits: [Hit], hit: Hit) {
  claim every channel: Int {
    found_on(hits + [hit], channel)
      == if channel == hit.channel {
        found_on(hits, channel) + [Found.of(hit)]
      } else {
        found_on(hits, channel)
      }
  }
}

pub proof fn channel_joins(channel: Channel, first: [Int], second: [Int], settings: Settings) {
  claim channel.after(first + second, settings)
    == channel.after(first, settings).after(second, settings)
}

// An armed channel whose signal stays within its threshold is live, and only its filters change.
pub proof fn quiet_changes_only_filters(channel: Channel, levels: [Int], settings: Settings) {
  spec trigger = channel.trigger

  require trigger.state is :armed, trigger.filters.stay_within(trigger.threshold, levels, settings)

  claim channel.after(levels, settings) == Channel {
    ..channel,
    trigger: Trigger { ..trigger, filters: trigger.filters.after(levels, settings) },
    time: channel.time + levels.size,
    live: channel.live + levels.size,
  }

  if levels.size > 0 {
    quiet_changes_only_filters(channel, levels[..levels.size - 1], settings)
  }
}
