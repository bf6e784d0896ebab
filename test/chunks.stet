// Views large files of chunks in the built program.
import ./driver

fn window_with_a_wild_size() {
  bytes = concat([u32(0xffff_fff0).le_bytes(), List.filled(32 << 20, u8(0))])
  driver.view(bytes, "len: u32, xs: sized[len] u8[*]", [
    ("", "Field len "),
    ("", " 1 problem"),
    ("", "only the first 1000000 items are shown"),
    ("m", "█ 1,000,004 explained"),
  ])
  driver.view(bytes, "len: u32, xs: sized[len] bytes[*]", [
    ("", " 1 problem"),
    ("m", "█ 4 explained"),
  ])
}

// The last chunk's tag asks for more than its window holds.
fn index_of_a_million_chunks() {
  count = 1_000_000
  var bytes = List<u8>()
  for index in 0..count { bytes.put_le32(u32(4 * count + 4 * index)) }
  for index in 0..count {
    bytes.extend([2, if index == count - 1 { 2 } else { u8(index % 2) }, 0, 0])
  }

  layout = `
    index: (offset u32 -> Chunk)[1000000], chunks: Chunk[*]
    record Chunk { len: u8, tag: u8, body: sized[len] match tag { 1: u16, 2: u32, else: bytes[*] } }
    `
  driver.view(bytes, layout, [
    ("", "Field chunks[999999].len "),
    ("", " 2 problems"),
    ("d", "No bytes are doubly claimed."),
    ("m", "█ 8,000,000 explained"),
  ])
}

fn main() {
  window_with_a_wild_size()
  index_of_a_million_chunks()
}
