// Views large and hostile files in the built program.
import random
import ./driver

fn circle_of_a_million_nodes() {
  var bytes = List<u8>()
  bytes.put_le32(4)
  for id in 0..1_000_000 {
    bytes.put_le32(u32(100_000_000 + id))
    bytes.put_le32(u32(4 + 8 * ((id + 1) % 1_000_000)))
  }

  driver.view(
    bytes,
    `first: offset u32 -> Node  record Node { id: u32, next: offset u32 -> Node }`,
    [
      ("", "circular offset"),
      ("\r", "Value 100000000"),
      ("/100777777\r", "Value 100777777"),
      ("m", "8,000,004 explained"),
      ("r", "Reloaded."),
      ("b", "Value 100000000"),
    ],
  )
}

fn largest_count_in_a_large_file() {
  var bytes = List.filled(8, u8(255))
  bytes.grow_by(64 << 20, 0)
  bytes.extend("needle")
  driver.view(bytes, "count: u64  pages: bytes[64][count]", [
    ("", "only the first 1000000 items are shown"),
    ("/needle\r", "nothing explains this byte"),
    ("m", "64,000,008 explained"),
  ])
  driver.view(bytes, "count: u64  pages: bytes[128][count]", [
    ("", "524288 of 18446744073709551615 items fit"),
    ("/needle\r", "cut off by the end of the file"),
    ("u", "No bytes are unexplained."),
    ("m", "67,108,878 explained"),
    ("r", "Reloaded."),
    ("", "67,108,878 explained"),
  ])
}

// Each node is a long list of offsets to others, which all overlap.
fn wild_offsets() {
  var rng = random.new(1), bytes = List<u8>()
  for _ in 0..250_000 { bytes.put_le32(u32(4 * rng.below(250_000))) }
  driver.view(bytes, `root: Node  record Node { n: u32, next: (offset u32 -> Node)[n] }`, [
    ("d", "(o switches)"),
    ("m", "to a cell"),
    ("p\x1b[F", "not followed"),
    ("\r", "Flag  not followed"),
  ])
}

// Every record shares one long table, whose strings are all too long for the file. Each record's
// count has to be flagged without walking the table again.
fn one_table_shared_by_many() {
  count = 200_000
  var bytes = List<u8>()
  for _ in 0..count {
    bytes.put_le32(u32(count))
    bytes.put_le32(u32(8 * count))
  }

  for _ in 0..count { bytes.put_le32(u32(12 * count - 2)) }
  layout = `rs: R[200000]  record R { n: u32, at: offset u32 -> (offset u32 -> text[n])[n] }`
  driver.view(bytes, layout, [
    ("g1869f8\r", "Field rs[199999].n"),
    ("", "Flag  count runs past the end of the file: 2 of 200000 bytes fit"),
  ])
}

// The layout has `Node` where it meant an offset to one, so each target is a thousand fields deep.
fn index_of_records_that_hold_themselves() {
  var bytes = List<u8>()
  for at in 0..1_000_000 { bytes.put_le32(u32(at)) }
  layout = `index: (offset u32 -> Node)[*]  record Node { parent: Node, id: u32 }`
  driver.view(bytes, layout, [("p\x1b[F", "nested too deeply"), ("\r", "Flag  nested too deeply")])
}

fn main() {
  circle_of_a_million_nodes()
  largest_count_in_a_large_file()
  wild_offsets()
  one_table_shared_by_many()
  index_of_records_that_hold_themselves()
}
