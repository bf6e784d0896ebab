// Views long lists in the built program, with counts that are wild and counts that aren't.
import random
import ./driver

fn save_with_a_wild_count() {
  bytes = concat(["SAVE", u32(0xffff_fff0).le_bytes(), List.filled(32 << 20, u8(0))])
  layout = `
    magic: text[4], n: u32, items: Item[n], rest: bytes[*]
    record Item { id: u16, qty: u8, flags: u8 }
    `
  driver.view(bytes, layout, [
    ("", "Field n "),
    ("", " 1 problem"),
    ("", "only the first 250000 items are shown"),
    ("gf4247\r", "Field items[249999].flags"),
    ("l", "nothing explains this byte"),
    ("m", "█ 1,000,008 explained   · 32,554,432 unexplained"),
  ])
}

fn count_and_zeros(zeros: Size) -> List<u8> {
  concat([u32(1_500_000).le_bytes(), List.filled(zeros, u8(0))])
}

fn one_byte_makes_a_count_wild() {
  driver.view(count_and_zeros(1_500_000), "n: u32, items: u8[n]", [
    ("", " 0 problems"),
    ("\x1b[F", "Field items[1499999]"),
  ])
  driver.view(count_and_zeros(1_499_999), "n: u32, items: u8[n]", [
    ("", " 1 problem"),
    ("", "only the first 1000000 items are shown"),
    ("m", "· 499,999 unexplained"),
  ])
  driver.view(count_and_zeros(1_499_999), "n: u32, items: u8[*]", [
    ("", " 0 problems"),
    ("u", "No bytes are unexplained."),
  ])
}

fn truncated_list_whose_count_is_not_wild() {
  driver.view(count_and_zeros(2_400_000), "n: u32, items: u16[n]", [
    ("", "1200000 of 1500000 items fit"),
    ("u", "No bytes are unexplained."),
  ])
}

// The song has one track. The wild count reads its audio as a million more offsets, the last
// of which is made to point into the file.
fn song_with_a_wild_count() {
  var rng = random.new(1), bytes = List<u8>()
  for number in [18, 0x4000_0001, 12] { bytes.put_le32(u32(number)) }
  bytes.extend([1, 0, 3, 0, 4, 0])
  for _ in 0..(4 << 20) { bytes.put_le64(rng.next()) }
  for index, byte in u32(12).le_bytes() { bytes[0x3d0904 + index] = byte }
  layout = `
    audio: offset u32 -> bytes[*], n: u32, tracks: (offset u32 -> Track)[n]
    record Track { len: u16, points: Point[len] }
    record Point { x: i16, y: i16 }
    `
  driver.view(bytes, layout, [
    ("", "Field n "),
    ("", "Flag  count runs past the end of the file"),
    ("g8\r\r", "Field tracks[0]→len  u16le, 2 bytes at 0xc"),
    ("", "Value 1 "),
    ("g3d0904\r", "Field tracks[999999] "),
    ("", "Flag  not followed: reached the limit for the wild count of tracks"),
  ])
}

fn main() {
  song_with_a_wild_count()
  save_with_a_wild_count()
  one_byte_makes_a_count_wild()
  truncated_list_whose_count_is_not_wild()
}
