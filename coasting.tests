// An error in a shaper's lowest bits would hardly ever show in a hit, so these compare the filters
// themselves.
import random
import ./filters { fraction_bits, read_width }
import ./tests/helpers/runs

const weights = filters.weights_for(false, width, :positive)

// Frames in which the first lanes have these streams, and the others have 0.
fn frames_of(streams: [List<u16>]) -> List<u16> {
  var samples = List.filled(streams[0].size * read_width, u16(0))
  for lane, stream in streams {
    for time, sample in stream { samples[time * read_width + 2 * lane] = sample }
  }

  samples
}

fn levels_at(block: Frames, frame: Size) -> Row {
  levels_of(block.read(frame * block.stride), weights)
}

fn Coast.take_tile(
  edit self,
  block: Frames,
  start: Size,
  thresholds: Row,
  settings: Settings,
) -> Bool {
  var drift = @drift.row_by_row()
  for frame in start..start + tile_frames { drift.step(levels_at(block, frame), settings) }
  @accept(drift, thresholds, settings)
}

test "a coast passes over no trigger, and ends with just the filters that stepping gives" (
  seed: u64,
) {
  var rng = random.new(seed)
  settings = Settings { ..runs.calm_settings(edit rng), shaping_shift: rng.below(5) }
  (counts, count) = ([3, 20, 500, 65_535][rng.below(4)], tile_frames * rng.between(1, 60))
  rests = [0, 1000, 32_768, 65_535]
  samples = frames_of(
    List.filled_by(rng.between(1, 3), _ => runs.calm_stream(edit rng, count, counts, rests))
  )
  block = Frames { samples, stride: read_width, count, time: 0 }
  thresholds: Row = [i32(counts) << fraction_bits; width]

  var stepped = Filters { baseline: levels_at(block, 0) }, coasted = copy stepped, coast = Coast()
  for start in 0..count by tile_frames {
    if not coast.is_on and rng.chance(0.5) {
      coasted = copy stepped
      coast.begin(coasted, thresholds, start)
    }

    if coast.is_on and not coast.take_tile(block, start, thresholds, settings) {
      coast.end(edit coasted, block, start, weights, settings)
      expect coasted == stepped
    }

    for frame in start..start + tile_frames {
      stepped.step(levels_at(block, frame), settings)
      expect not coast.is_on or stepped.shaped.all(shaped => shaped.abs() < thresholds[0])
    }
  }

  if coast.is_on {
    coast.end(edit coasted, block, count, weights, settings)
    expect coasted == stepped
  }
}

// Coasts through all of a stream at the default settings. Checks the filters that it ends with, and
// returns whether its last few tiles were enough to find them.
fn skips_ahead(stream: List<u16>) -> Bool {
  (settings, count, samples) = (Settings {}, stream.size, frames_of([stream]))
  block = Frames { samples, stride: read_width, count, time: 0 }
  thresholds: Row = [20 << fraction_bits; width]

  var stepped = Filters { baseline: levels_at(block, 0) }, coast = Coast()
  var skipped = copy stepped, ended = copy stepped
  coast.begin(stepped, thresholds, 0)
  for start in 0..count by tile_frames {
    expect coast.take_tile(block, start, thresholds, settings)
  }

  for frame in 0..count { stepped.step(levels_at(block, frame), settings) }

  recent = block.between(count - memory_tiles(settings) * tile_frames, count)
  has_skipped = coast.skip_ahead(edit skipped, recent, weights, settings)
  coast.end(edit ended, block, count, weights, settings)
  expect ended == stepped
  has_skipped
}

test "noise or a stuck channel is skipped, and one that falls still is filtered after all" {
  var rng = random.new(1)
  noise = List.filled_by(320, _ => u16(rng.between(996, 1004)))
  expect skips_ahead(noise)
  expect skips_ahead(List.filled(320, u16(1000)))
  expect not skips_ahead(noise + List.filled(3200, u16(1000)))
}
