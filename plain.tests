// The plain version, which says what the package has to find. It takes a whole run at once, one
// channel and one sample at a time, in numbers too wide to wrap. It calls none of the package's
// code.
import ./health { Condition, MaskChange }
import ./hits { Hit }
import ./settings { Settings }

// The filters work in fractions of a count.
const count = 16_384

type State = settling(Int) | armed | triggered | recovering(Int)

// `valley` is the lowest point since the pulse fell a threshold below its peak.
type Pulse { time: Size, peak: Int, valley: Int? = none, has_overlap: Bool = false }

pub data Trace { hits: List<Hit> = [], live: Int = 0, dead: Int = 0 }

fn follow(value: Int, target: Int, shift: Int) -> Int {
  value + (target - value).floor_div(1 << shift)
}

fn whole_counts(shaped: Int) -> Int { max(shaped.floor_div(count), 0) }

fn Pulse.observe(edit self, shaped: Int, threshold: Int) {
  @peak = max(@peak, shaped)
  if @peak - shaped >= threshold { @valley = min(@valley else shaped, shaped) }
  if @valley is some(valley) and shaped - valley >= threshold { @has_overlap = true }
}

fn Pulse.to_hit(self, channel: Size, end: Int, is_cut_short: Bool) -> Hit {
  height = (@peak + count / 2) / count
  Hit { time: @time, channel, height, length: end - @time, has_overlap: @has_overlap, is_cut_short }
}

// Runs the filter and the trigger over all of one channel's samples.
pub fn trace_channel(samples: [u16], channel: Size, counts: u16, settings: Settings) -> Trace {
  threshold = Int(counts) * count
  top = count
    * if settings.polarity == :negative {
      65_535 - Int(settings.lowest_sample)
    } else {
      Int(settings.highest_sample)
    }

  var found = Trace {}, state = State.settling(settings.settling)
  var baseline = 0, smoothed = 0, shaped = 0, allowance = 0, floor = 0
  var pulse = Pulse { time: 0, peak: 0 }, settled_at = 0
  for time, sample in samples {
    level = count * if settings.polarity == :negative { 65_535 - Int(sample) } else { Int(sample) }
    if time == 0 { baseline = level }
    smoothed = follow(smoothed, level - baseline, settings.shaping_shift)
    shaped = follow(shaped, smoothed, settings.shaping_shift)
    has_room = baseline + 2 * threshold <= top
    triggers = state is :armed and shaped - floor * count >= threshold
    is_in_hit = triggers or state is :triggered | :recovering(_)
    is_down = floor * count - shaped >= threshold or baseline - level >= 16 * threshold
    is_low = state is :armed and not triggers and is_down
    if is_low and allowance > 0 {
      allowance -= 1
    } else if not is_in_hit {
      baseline = follow(baseline, level, settings.baseline_shift)
    }

    is_live = state is :armed and has_room and not triggers and not is_low
    if is_live { found.live += 1 } else { found.dead += 1 }
    match state {
      :settling(1) => {
        (state, allowance, floor) = (:armed, settings.longest_hit, 0)
        settled_at = time + 1
      }
      :settling(left) => state = :settling(left - 1)
      :armed => if triggers {
        pulse = Pulse { time, peak: shaped, has_overlap: time == settled_at }
        state = :triggered
      } else {
        if not is_low and allowance < settings.longest_hit { allowance += 1 }
        floor = min(floor, whole_counts(shaped))
      }
      :triggered => {
        pulse.observe(shaped, threshold)
        if shaped < threshold / 2 { state = :recovering(settings.recovery) }
      }
      :recovering(left) => {
        pulse.observe(shaped, threshold)
        if shaped >= threshold {
          pulse.has_overlap = true
          state = :triggered
        } else if left == 1 {
          found.hits.push(pulse.to_hit(channel, time + 1, false))
          (state, floor) = (:armed, whole_counts(shaped))
        } else {
          state = :recovering(left - 1)
        }
      }
    }

    if state is :triggered | :recovering(_) and time + 1 - pulse.time == settings.longest_hit {
      found.hits.push(pulse.to_hit(channel, time + 1, true))
      (baseline, smoothed, shaped) = (level, 0, 0)
      state = :settling(settings.settling)
    }
  }

  if state is :triggered | :recovering(_) {
    found.hits.push(pulse.to_hit(channel, samples.size, true))
  }

  found
}

pub data Verdict { hits: List<Hit>, log: List<MaskChange>, masked: Int, condition: Condition }

// Judges a channel by all of its hits in a run of `total` samples. The crew unmasked it after each
// number of samples in `calls`.
pub fn judge(
  hits: [Hit],
  calls: [Size],
  channel: Size,
  total: Size,
  settings: Settings,
) -> Verdict {
  var verdict = Verdict { hits: [], log: [], masked: 0, condition: :healthy }, is_masked = false
  limit = max(settings.review_period / 16 / (Int(settings.longest_hit) + settings.settling), 1)
  for index in 0..total.ceil_div(settings.review_period) {
    start = index * settings.review_period
    end = start + settings.review_period
    inside = hits.filter(hit => start <= hit.time < end)
    cut_short = inside.count(hit => hit.is_cut_short)
    changes = if is_masked and calls.any(time => start <= time < end) {
      inside.size <= settings.most_hits and cut_short <= limit
    } else if is_masked {
      end <= total and 2 * inside.size <= settings.most_hits and 2 * cut_short <= limit
    } else {
      inside.size > settings.most_hits or cut_short > limit
    }

    if changes {
      is_masked = not is_masked
      verdict.log.push(MaskChange { time: start, channel, is_masked, hits: inside.size, cut_short })
    }

    for hit in inside { verdict.hits.push(Hit { ..hit, is_masked }) }
    if is_masked { verdict.masked += min(end, total) - start }
  }

  lately = total - settings.silent_after
  if lately >= 0 and not hits.any(hit => hit.time >= lately) { verdict.condition = :silent }
  if is_masked { verdict.condition = :noisy }
  verdict
}

pub fn arrival(hit: Hit) -> Int { hit.time - Int(hit.calibration.delay) }

pub fn light(hit: Hit) -> Int {
  (hundredths, gain) = (100 * hit.height, Int(hit.calibration.gain))
  hundredths / gain + Int(2 * (hundredths % gain) >= gain)
}

// Returns the hits of each event, given all of a run's hits.
pub fn group(hits: [Hit], settings: Settings) -> List<List<Hit>> {
  var events = List<List<Hit>>(), left = hits.filter(hit => not hit.is_masked)
  left.sort_by(hit => (arrival(hit), hit.channel))
  while not left.is_empty() {
    window_end = arrival(left[0]) + settings.window
    inside = left.filter(hit => arrival(hit) < window_end)
    channels = Set.of(inside.map(hit => hit.channel))
    if channels.size >= settings.coincidence and inside.sum(light) >= settings.least_light {
      events.push(left.filter(hit => arrival(hit) < window_end + settings.event_tail))
      left.retain(hit => arrival(hit) >= window_end + settings.event_tail)
    } else {
      _ = left.remove(0)
    }
  }

  events
}

// With no shaping and a baseline that hardly moves, the answers can be worked out by hand.
const bare = Settings {
  baseline_shift: 12,
  shaping_shift: 0,
  recovery: 2,
  longest_hit: 8,
  settling: 1,
}

fn hits_in(samples: [u16], settings: Settings = bare) -> List<Hit> {
  trace_channel(samples, 0, 10, settings).hits
}

test "a pulse keeps its channel dead until it has fallen and the channel has recovered" {
  expect trace_channel([100, 100, 120, 150, 108, 102, 100, 100, 100], 0, 10, bare)
    == Trace { hits: [Hit { time: 2, channel: 0, height: 50, length: 6 }], live: 2, dead: 7 }
}

test "a pulse has to reach the threshold, in the direction of the polarity" {
  expect hits_in([100, 109, 100, 100, 100]).is_empty()
  expect hits_in([100, 110, 100, 100, 100]).map(hit => hit.height) == [10]
  expect hits_in([100, 70, 100, 100, 100]).is_empty()

  negative = Settings { ..bare, polarity: :negative }
  expect hits_in([100, 70, 100, 100, 100], negative).map(hit => hit.height) == [30]
}

test "a second pulse on the tail or during recovery is an overlap, and a wiggle isn't" {
  expect hits_in([0, 0, 50, 30, 45, 0, 0, 0]).map(hit => hit.has_overlap) == [true]
  expect hits_in([0, 0, 12, 4, 12, 0, 0, 0]).map(hit => hit.has_overlap) == [true]
  expect hits_in([0, 0, 50, 30, 39, 0, 0, 0]).map(hit => hit.has_overlap) == [false]
  expect hits_in([0, 0, 50, 0, 0, 0, 50, 0, 0, 0]).map(hit => hit.has_overlap) == [false, false]
}

test "a hit on the first sample after any settling has an overlap" {
  expect hits_in([0, 50, 0, 0, 0, 50]).map(hit => hit.has_overlap) == [true, false]
  expect hits_in([0, 0] + List.filled(9, u16(50)) + [99]).map(hit => hit.has_overlap)
    == [false, true]
}

test "the shaper smooths away a spike of one sample, and keeps a wider pulse" {
  shaping = Settings { ..bare, shaping_shift: 1, longest_hit: 99 }
  expect hits_in([0, 32, 0, 0, 0, 0], shaping).is_empty()

  // The stages go 16, 24, 28, 14 and 8, 16, 22, 18.
  expect hits_in([0, 32, 32, 32, 0], shaping).map(hit => (hit.time, hit.height)) == [(2, 22)]
}

test "a slow drift doesn't trigger, and heights are measured from where it got to" {
  drift = List.filled_by(400, i => u16(min(i / 2, 150))) + [190, 150, 150, 150]
  expect hits_in(drift, Settings { ..bare, baseline_shift: 3 }).map(hit => hit.height) == [40]
}

test "after a step in the baseline, a channel hears pulses again" {
  expect hits_in(List.filled(2, u16(0)) + List.filled(12, u16(500)) + [530, 500, 500, 500]) == [
    Hit { time: 2, channel: 0, height: 500, length: 8, is_cut_short: true },
    Hit { time: 14, channel: 0, height: 30, length: 4 },
  ]
}

// The first hit ends at sample 5, with its signal 8 above the baseline.
fn after_a_hit(samples: [u16]) -> Trace {
  trace_channel([100, 100, 150, 104, 108, 108] + samples, 0, 10, bare)
}

test "after a hit, a channel triggers a threshold above the lowest that its signal has been" {
  expect after_a_hit([117]).hits.size == 1
  expect after_a_hit([118]).hits.map(hit => hit.height) == [50, 18]
  expect after_a_hit([104, 108, 113]).hits.size == 1
  expect after_a_hit([104, 108, 115]).hits.size == 2
  expect after_a_hit([99, 109]).hits.size == 1
}

test "after a hit, a sample is low a threshold below that" {
  expect after_a_hit([99, 98]).live == 3
  expect after_a_hit([98, 98]).live == 2
}

// The baseline takes each sample that it follows whole, so the first that isn't covered shows.
const eager = Settings { ..bare, baseline_shift: 0, recovery: 1, longest_hit: 4 }

fn hit_times(samples: [u16]) -> List<Size> { hits_in(samples, eager).map(hit => hit.time) }

test "the baseline is held for `longest_hit` low samples, and each other one gives one back" {
  expect hit_times([50, 40, 40, 40, 40, 50]) == []
  expect hit_times([50, 40, 40, 40, 40, 40, 50]) == [6]
  expect hit_times([50, 40, 40, 40, 50, 40, 40, 50]) == []
  expect hit_times([50, 40, 40, 40, 50, 40, 40, 40, 50]) == [8]
  expect hit_times([50, 50, 50, 40, 40, 40, 40, 40, 50]) == [8]
}

test "a hit neither uses the allowance nor gives any back, but settling fills it" {
  expect hit_times([50, 40, 40, 70, 40, 40, 40, 40, 50]) == [3]
  expect hit_times([50, 40, 40, 70, 50, 50, 40, 40, 40, 50]) == [3, 9]
  expect hit_times([50, 40, 40, 70, 70, 70, 70, 70, 60, 60, 60, 60, 70]) == [3]
}

// The last pulse is shaped to 6 in its own sample, and to 12 in the next.
test "a sample that's 16 thresholds down is low, unless it triggers" {
  slow = Settings { ..bare, shaping_shift: 6 }
  expect trace_channel([500, 341, 500], 0, 10, slow).dead == 1
  expect trace_channel([500, 340, 500], 0, 10, slow).dead == 2
  expect hits_in([500, 25_500, 340], slow).map(hit => hit.time) == [2]
}
