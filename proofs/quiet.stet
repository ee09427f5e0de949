// When the plain version needs only its filters. The two quick ways through a tile, coasting and
// just filtering, both rest on this.
part of model

// Takes the filters through samples that the baseline follows.
pub spec fn Filters.after(self, levels: [Int], settings: Settings) -> Filters {
  last = levels.last() else return self
  @after(levels[..levels.size - 1], settings).step(last, settings)
}

// The shaped signal never gets as far as `threshold` from the baseline, in either direction, and no
// level is a sharp dip.
pub spec fn Filters.are_never_high_or_low(
  self,
  threshold: Int,
  levels: [Int],
  settings: Settings,
) -> Bool {
  last = levels.last() else return true
  earlier = levels[..levels.size - 1]
  @are_never_high_or_low(threshold, earlier, settings)
    and -threshold < @after(levels, settings).shaped < threshold
    and not @after(earlier, settings).is_sharp_dip(last, threshold)
}

// No level is measured from a baseline that's above `ceiling`.
pub spec fn Filters.keep_baseline_below(
  self,
  ceiling: Int,
  levels: [Int],
  settings: Settings,
) -> Bool {
  if levels.is_empty() { return true }
  earlier = levels[..levels.size - 1]
  @keep_baseline_below(ceiling, earlier, settings) and @after(earlier, settings).baseline <= ceiling
}

// An armed channel with no floor that keeps its room, and whose signal is never high or low, is
// live. Only its filters change, and its allowance comes back.
pub proof fn quiet_needs_no_trigger(channel: Channel, levels: [Int], settings: Settings) {
  spec trigger = channel.trigger

  require trigger.state is :armed,
    trigger.filters.are_never_high_or_low(trigger.threshold, levels, settings)
  require trigger.filters.keep_baseline_below(trigger.ceiling(), levels, settings)
  require trigger.allowance <= settings.longest_hit,
    trigger.floor == 0,
    not trigger.has_just_settled

  claim channel.after(levels, settings) == Channel {
    ..channel,
    trigger: Trigger {
      ..trigger,
      filters: trigger.filters.after(levels, settings),
      allowance: min(trigger.allowance + levels.size, settings.longest_hit),
    },
    time: channel.time + levels.size,
    live: channel.live + levels.size,
  }

  if levels.size > 0 {
    quiet_needs_no_trigger(channel, levels[..levels.size - 1], settings)
  }
}
