// Times keys in the built program, where long fields lie over millions of short ones.
import random
import ./driver

const time_for_a_key = 100ms
const file_size = 4 + (20 << 20)

// Keys to type, and where they leave the cursor.
data Step { keys: Text, at: Int }

// Ten presses of one key, each of which moves this far.
fn repeated(keys: Str, from: Int, distance: Int) -> List<Step> {
  List.filled_by(10, done => Step { keys, at: from + distance * (done + 1) })
}

// Each run starts where the one before it ended. The last goes to the map and back.
fn runs(seed: u64) -> List<List<Step>> {
  var rng = random.new(seed)
  last = file_size - 1
  places = List.filled_by(10, _ => rng.between(file_size / 2, last))
  [
    [Step { keys: "\x1b[F", at: last }] + repeated("h", last, -1),
    repeated("k", last - 10, -16),
    places.map(at => Step { keys: "g{at.hex(1)}\r", at }),
    places[..9].reversed().map(at => Step { keys: "b", at }),
    places.reversed().map(at => Step { keys: "g{at.hex(1)}\rm", at }),
  ]
}

// A run's time is shared among its steps, so that one hiccup on a busy machine doesn't fail it.
fn time_keys(bytes: [u8], layout: Str, seed: u64) {
  driver.drive(bytes, layout, press => {
    for run in runs(seed) {
      started = Clock.monotonic()
      for step in run { press(step.keys, "at 0x{step.at.hex(1)} in") }
      (keys, each_took) = (run[1].keys, (Clock.monotonic() - started) / run.size)
      if each_took > time_for_a_key { panic("{keys} took {each_took} with {layout}") }
    }
  })
}

// The file is zeros, after offsets to this many places in its first half.
fn offsets_and_zeros(count: Int, seed: u64) -> List<u8> {
  var rng = random.new(seed), bytes = List<u8>()
  for _ in 0..count { bytes.put_le32(u32(rng.below(file_size / 2))) }
  bytes.grow_to(file_size, 0)
  bytes
}

fn main() {
  one_offset = concat([u32(4).le_bytes(), List.filled(file_size - 4, u8(0))])
  time_keys(one_offset, "all: offset u32 -> bytes[*], xs: u16[*]", 0)
  for (count, long) in [(3, "text[*]"), (7, "bytes[10000000]"), (1000, "bytes[80000]")] {
    seed = u64(count)
    time_keys(
      offsets_and_zeros(count, seed),
      "all: (offset u32 -> {long})[{count}], xs: u32[*]",
      seed,
    )
  }
}
