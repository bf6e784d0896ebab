// Times keys in the built program, where a long field lies over millions of short ones.
import ./driver

const time_for_a_key = 100ms

// Presses each key in turn, once the screen shows what the one before it should.
fn time_keys(bytes: [u8], layout: Str, steps: [(Text, Text)]) {
  driver.drive(bytes, layout, press => {
    started = Clock.monotonic()
    for (key, shown) in steps { press(key, shown) }
    each_took = (Clock.monotonic() - started) / steps.size
    if each_took > time_for_a_key { panic("each key took {each_took} with {layout}") }
  })
}

fn cursor_at(address: Int) -> Text { "at 0x{address.hex(1)} in" }

fn moving_back_from_the_end() {
  bytes = concat([u32(4).le_bytes(), List.filled(20 << 20, u8(0))])
  steps = List.filled_by(20, back => {
    key: Text = if back == 0 { "\x1b[F" } else { "h" }
    (key, cursor_at(bytes.size - 1 - back))
  })

  time_keys(bytes, "all: offset u32 -> bytes[*], xs: u16[*]", steps)
}

fn main() { moving_back_from_the_end() }
