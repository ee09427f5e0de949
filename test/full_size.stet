// Runs 500 channels at the default settings for 2.5 review periods, which is 1.25 billion samples.
// One block is played again and again. It has a flash that straddles its two ends, which is put in
// only now and then, and channels that are stuck, chatter or ring without ever falling quiet.
// Pickup pulls all the others down once in every block.
import pulses { Detector, Threshold }
import ./checks { check }

const channels = 500
const frames = 4000
const blocks = 625

const stuck = 3
const chattering = 250
const ringing = 499

fn sample(channel: Int, frame: Int, is_lit: Bool) -> u16 {
  is_high = match channel {
    full_size.stuck => false
    full_size.chattering => frame % 200 < 8
    full_size.ringing => frame % 24 < 12
    _ if 3000 <= frame < 3500 => return 0
    else => is_lit
  }

  if is_high { 1200 } else { 1000 }
}

fn block_with(is_lit: fn(Int) -> Bool) -> List<u16> {
  List.filled_by(frames * channels, i => sample(i % channels, i / channels, is_lit(i / channels)))
}

fn main() {
  dark = block_with(_ => false)
  flash_start = block_with(frame => frame >= frames - 4)
  flash_end = block_with(frame => frame < 4)

  var detector = Detector(List.filled(channels, Threshold(20))), found = List<pulses.Findings>()
  for index in 0..blocks {
    found.push(match index % 50 {
      49 => detector.push(flash_start)
      0 if index > 0 => detector.push(flash_end)
      else => detector.push(dark)
    })
  }

  found.push(detector.finish())

  events = found.flat_map(each => each.events)
  check(events.size == 12, "an event for each flash")
  for index, event in events {
    check(event.time == (index + 1) * 50 * frames - 3, "each event on its flash's second sample")
    check(event.hits.size == channels - 3, "a hit from each healthy channel")
  }

  log = found.flat_map(each => each.mask_log).map(entry => (entry.time, entry.channel))
  check(log == [(0, chattering), (0, ringing)], "two maskings")

  faults = detector.misbehaving().map(report => (report.channel, report.condition))
  check(faults == [(stuck, :silent), (chattering, :noisy), (ringing, :noisy)], "three faults")
  check(detector.channels()[stuck].live == blocks * frames - 2048, "no dead time but settling")
  check(detector.channels()[0].hits == events.size, "no hit from a dip")
}
