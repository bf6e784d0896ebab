// The budget bounds the work that offsets can cause, and never stops a sound file's. The small
// files are given no spare budget, so that they can reach it.
import random
import ./atlas { Atlas }
import ./browser { Browser }
import ./helpers { decoded, index_of_size, problems }
import ./sketch { sketches }

test "a record that holds itself isn't unfolded for every offset in an index" {
  source = `index: (offset u16 -> Node)[*]  record Node { parent: Node, id: u16 }`
  file = decoded(source, index_of_size(200), spare_bytes: 0)
  expect file.problems.any(problem => problem.fault is :too_deep)
  expect file.fields.size < 5000
}

fn opening_fault(source: Str) -> Fault? {
  browser = Browser.new(decoded(source, index_of_size(200), spare_bytes: 0))
  browser.atlas.file.problems_at(try browser.spot.field).first()?.fault
}

test "the viewer opens at what used up the budget, if that's flagged" {
  expect opening_fault(`index: (offset u16 -> Node)[*]  record Node { parent: Node }`) == :too_deep
  expect opening_fault("index: (offset u16 -> bytes[*])[*]") == :over_budget
}

// Each of these may take no bytes before it comes round to a Node again.
const members: List<Text> = [
  "Node",
  "Node[2]",
  "Node[k]",
  "Node[*]",
  "Node[k][k]",
  "Pair",
  "Pair[k]",
  "text[0]",
  "u8[k - 1]",
  "u8",
  "offset u8 -> Node",
  "offset u8 -> Pair[k]",
]

test "the fields stay in proportion to the file, however its records hold one another" (seed: u64) {
  var rng = random.new(seed)
  picked = List.filled_by(4, _ => members[rng.below(members.size)])
  source = """
    k: u8  index: (offset u16 -> Node)[*]
    record Node \{ a: {picked[0]}  b: {picked[1]} }
    record Pair \{ a: {picked[2]}  b: {picked[3]} }
    """
  bytes = concat([[u8(1)], index_of_size(100)])

  // The budget has the file read about six times in all, and a byte may lead to a few fields. One
  // more target may be as deep as the limit.
  expect decoded(source, bytes, spare_bytes: 0).fields.size <= 6 * 8 * bytes.size + 2 * 1000
}

const boxes = `
  n: u32, index: (offset u32 -> Box)[n], names: (offset u32 -> cstring)[3]
  record Box { len: u32, kind: u8, body: sized[len] match kind { 1: Box[*], else: bytes[*] } }
  `

// Each box but the last holds only the next. The index lists them in this order.
fn nested_boxes(order: [Int], innermost_size: Size) -> List<u8> {
  first = 16 + 4 * order.size
  names = first + 5 * order.size + innermost_size
  var bytes = List<u8>()
  for number in [order.size]
      + order.map(depth => first + 5 * depth)
      + [names, names + 2, names + 4] {
    bytes.put_le32(u32(number))
  }

  for inside in reverse 0..order.size {
    bytes.put_le32(u32(innermost_size + 5 * inside))
    bytes.push(if inside > 0 { 1 } else { 0 })
  }

  bytes.grow_by(innermost_size, 0)
  bytes.extend("a\0b\0c\0")
  bytes
}

test "nested boxes are sound, whichever way round they're indexed" {
  file = decoded(boxes, nested_boxes(each([5, 4, 3, 2, 1, 0], [0, 1, 2, 3, 4, 5]), 2 << 20))
  expect problems(file) == [] and Atlas.new(file).coverage.total(:explained) == 2_097_228
}

// The columns of a table, each of which steps over all the others. The index has them in this
// order.
fn interleaved(order: [Int], rows: Int) -> (Text, List<u8>) {
  column = "(sized[{order.size}] u8)[{rows}]"
  bytes = order.map(place => u8(order.size + place)) + List.filled((rows + 1) * order.size, u8(0))
  ("index: (offset u8 -> {column})[{order.size}]", bytes)
}

test "a sound file with no doubly claimed byte has every offset followed, in any order" (
  seed: u64,
) {
  var rng = random.new(seed), order = List.filled_by(rng.between(1, 40), index => index)
  rng.shuffle(edit order)
  size = rng.below(200)
  var files: List<(Text, List<u8>)> = [(boxes, nested_boxes(order, size)), interleaved(order, size)]
  for sketch in sketches(seed, 50) {
    atlas = Atlas.new(decoded(sketch.source(), sketch.bytes))
    if atlas.file.problems.is_empty() and atlas.coverage.total(:doubled) == 0 {
      files.push((sketch.source(), sketch.bytes))
    }
  }

  for (source, bytes) in files {
    expect problems(decoded(source, bytes, spare_bytes: 0)) == []
  }
}

test "lists of windows that lie over one another can't make fields without limit" {
  (list, fields_per_byte) =
    each(("(sized[1] text[0])[*]", 6), ("(sized[1] u8)[*]", 6), ("(sized[8] u8)[9999]", 1))
  bytes = index_of_size(500)
  file = decoded("index: (offset u16 -> {list})[*]", bytes, spare_bytes: 0)
  expect file.fields.size <= (1 + fields_per_byte) * bytes.size
}

test "offsets that claim the file over and over are given up, and flagged" {
  var bytes = List<u8>()
  for index in 0..1000 { bytes.put_le16(u16(2000 + index)) }
  bytes.grow_by(10_000, 0)
  file = decoded("all: (offset u16 -> bytes[*])[1000]", bytes)
  expect file.problems.all(each => each.fault is :over_budget)
  expect file.problems.size > 800 and file.problems.size + file.targets.size == 1000
}
