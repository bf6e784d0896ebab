// What the budget for following offsets may cost the user. These tests allow no spare reads, so
// that a small file reaches it.
import random { Rng }
import ./atlas { Atlas }
import ./browser { Browser }
import ./describe
import ./document { Document, Fault, FieldId }
import ./helpers { decoded, problems }
import ./sketch { sketches }

// Each count is the last thing that its record needs, so raising one moves no other field.
const album = `
  width: u16  title: offset u16 -> cstring  count: u16  pages: (offset u16 -> Page)[count]
  record Page {
    title: offset u16 -> cstring  picture: offset u16 -> bytes[2][width]
    count: u16  pages: (offset u16 -> Page)[count]
  }
  `

// A sound file, and where its counts of pages are.
type Album { rng: Rng, bytes: List<u8> = [], count_places: List<Size> = [] }

fn Album.new(seed: u64) -> Album {
  var drawn = Album { rng: random.new(seed) }
  drawn.bytes.put_le16(1)
  drawn.add_page(depth: 0)

  // Nothing explains these. A wild count reads them as offsets, which lead to more wild counts.
  for _ in 0..200 { drawn.bytes.put_le16(u16(drawn.rng.below(drawn.bytes.size))) }
  drawn
}

// The top level is a page with no picture.
fn Album.add_page(edit self, depth: Int) {
  (start, has_picture) = (@bytes.size, depth > 0)
  count = if depth == 4 { 0 } else { @rng.between(1, 3) }
  @bytes.grow_by(if has_picture { 4 } else { 2 }, 0)
  @count_places.push(@bytes.size)
  @bytes.put_le16(u16(count))
  pages = @bytes.size
  @bytes.grow_by(2 * count, 0)
  @point_here(start)
  @bytes.extend("a\0")
  if has_picture {
    @point_here(start + 2)
    @bytes.extend("pp")
  }

  for index in 0..count {
    @point_here(pages + 2 * index)
    @add_page(depth + 1)
  }
}

fn Album.point_here(edit self, offset: Int) {
  (@bytes[offset], @bytes[offset + 1]) = (u8(@bytes.size % 256), u8(@bytes.size / 256))
}

// The numbers, offsets and strings that were read in full.
fn whole_leaves(file: Document) -> Set<Text> {
  Set.of(file.fields.filter_map(field => {
    if not field.is_complete() or file.layout.types[field.type_id] is :record(_) | :list(_, _) {
      return none
    }

    "{file.layout.type_name(field.type_id)} at {field.start}"
  }))
}

test "a count that's raised past the end hides nothing that the sound file showed" (seed: u64) {
  var drawn = Album.new(seed)
  sound = decoded(album, drawn.bytes, spare_reads: 0)
  expect sound.problems.is_empty()

  is_width = drawn.rng.chance(0.3)
  place = if is_width { 0 } else { drawn.count_places[drawn.rng.below(drawn.count_places.size)] }
  drawn.bytes[place + 1] = 0xff
  shown = whole_leaves(decoded(album, drawn.bytes, spare_reads: 0))

  // With a wild width, the pictures are the damage.
  lost = whole_leaves(sound).filter(leaf => not shown.has(leaf))
  expect lost.filter(leaf => not (is_width and leaf.starts_with("bytes"))).is_empty()
}

// An index of this many offsets, each to a different place.
fn index_of_size(count: Int) -> List<u8> {
  var bytes = List<u8>()
  for at in 0..count { bytes.put_le16(u16(at)) }
  bytes
}

test "a record that holds itself isn't unfolded for every offset in an index" {
  source = `index: (offset u16 -> Node)[*]  record Node { parent: Node, id: u16 }`
  file = decoded(source, index_of_size(200), spare_reads: 0)
  expect file.problems.any(problem => problem.fault is :too_deep)
  expect file.fields.size < 5000
}

fn opening_fault(source: Str) -> Fault? {
  browser = Browser.new(decoded(source, index_of_size(200), spare_reads: 0))
  browser.atlas.file.problems_at(try browser.spot.field).first()?.fault
}

test "the viewer opens at what used up the budget, if that's flagged" {
  expect opening_fault(`index: (offset u16 -> Node)[*]  record Node { parent: Node }`) == :too_deep
  expect opening_fault("index: (offset u16 -> bytes[*])[*]") == :not_followed
}

// Each of these may take no bytes before it comes round to a Node again.
const members: List<Text> = [
  "Node",
  "Node[2]",
  "Node[k]",
  "Node[*]",
  "Node[k][k]",
  "Pair",
  "Pair[k]",
  "text[0]",
  "u8[k - 1]",
  "u8",
  "offset u8 -> Node",
  "offset u8 -> Pair[k]",
]

test "the fields stay in proportion to the file, however its records hold one another" (seed: u64) {
  var rng = random.new(seed)
  picked = List.filled_by(4, _ => members[rng.below(members.size)])
  source = """
    k: u8  index: (offset u16 -> Node)[*]
    record Node \{ a: {picked[0]}  b: {picked[1]} }
    record Pair \{ a: {picked[2]}  b: {picked[3]} }
    """
  bytes = concat([[u8(1)], index_of_size(100)])

  // The budget has the file read about six times in all, and a byte may lead to a few fields. One
  // more target may be as deep as the limit.
  expect decoded(source, bytes, spare_reads: 0).fields.size <= 6 * 8 * bytes.size + 2 * 1000
}

test "the offsets in a damaged window wait for the sound ones after it" {
  source = `
    bad: sized[402] Table, name: offset u16 -> cstring
    record Table { count: u16, rows: (offset u16 -> bytes[*])[count] }
    `
  bytes = concat([u16(999).le_bytes(), index_of_size(200), u16(404).le_bytes(), "a\0"])
  file = decoded(source, bytes, spare_reads: 0)
  expect file.problems.any(problem => problem.fault is :not_followed)
  expect whole_leaves(file).has("cstring at 404")
}

// The path and the value of the field under the cursor.
fn Browser.shown(self) -> Text {
  id = @spot.field else return "nothing"
  "{describe.path(@atlas.file, id)}={describe.value(@atlas.file, id)}"
}

test "each row that's shown has its name, though its width is wild" {
  var bytes = List<u8>()
  bytes.put_le32(0x4000_0190)
  for row in 0..100 { bytes.put_le32(u32(404 + 404 * row)) }
  for row in 0..100 {
    bytes.put_le32(u32(40_804 + 7 * row))
    bytes.grow_by(400, 0)
  }

  for row in 0..100 { bytes.extend("row {row.zero_pad(2)}\0") }
  source = `
    width: u32, rows: (offset u32 -> Row)[100]
    record Row { name: offset u32 -> cstring, pixels: u8[width] }
    `
  var browser = Browser.new(decoded(source, bytes))
  expect browser.shown() == "width=1073742224"
  browser.move_to(0x194)
  browser.follow()
  expect browser.shown() == `rows[0]→name→="row 00"` and browser.spot.at == 0x9f64

  file = browser.atlas.file
  for id: FieldId, _ in file.fields {
    if file.member_of(id)?.name == "name" { expect file.targets.has(id) }
  }
}

test "the one real title is followed, though its table shares a wild count with another" {
  var rng = random.new(1), bytes = List<u8>()
  for number in [0x4000_0001, 16, 20, 36, 24, 30] { bytes.put_le32(u32(number)) }
  bytes.extend(concat([[u8(1), 0, 3, 0, 4, 0], "Intro\0"]))
  for _ in 0..(1 << 17) { bytes.put_le64(rng.next()) }
  source = """
    n: u32, tracks: offset u32 -> (offset u32 -> Track)[n]
    titles: offset u32 -> (offset u32 -> cstring)[n], audio: offset u32 -> bytes[*]
    record Track \{ len: u16, points: {each("Point[len]", "bytes[4 * len]")} }
    record Point \{ x: i16, y: i16 }
    """
  var browser = Browser.new(decoded(source, bytes))
  expect browser.shown() == "n=1073741825"
  browser.move_to(0x14)
  browser.next_claimant()
  expect browser.shown() == "titles→[0]=30"
  browser.follow()
  expect browser.shown() == `titles→[0]→="Intro"` and browser.spot.at == 0x1e
}

const boxes = `
  n: u32, index: (offset u32 -> Box)[n], names: (offset u32 -> cstring)[3]
  record Box { len: u32, kind: u8, body: sized[len] match kind { 1: Box[*], else: bytes[*] } }
  `

// Each box but the last holds only the next. The index lists them in this order.
fn nested_boxes(order: [Int], innermost_size: Size) -> List<u8> {
  first = 16 + 4 * order.size
  names = first + 5 * order.size + innermost_size
  var bytes = List<u8>()
  for number in [order.size]
      + order.map(depth => first + 5 * depth)
      + [names, names + 2, names + 4] {
    bytes.put_le32(u32(number))
  }

  for inside in reverse 0..order.size {
    bytes.put_le32(u32(innermost_size + 5 * inside))
    bytes.push(if inside > 0 { 1 } else { 0 })
  }

  bytes.grow_by(innermost_size, 0)
  bytes.extend("a\0b\0c\0")
  bytes
}

test "nested boxes are sound, whichever way round they're indexed" {
  file = decoded(boxes, nested_boxes(each([5, 4, 3, 2, 1, 0], [0, 1, 2, 3, 4, 5]), 2 << 20))
  expect problems(file) == [] and Atlas.new(file).coverage.total(:explained) == 2_097_228
}

// The columns of a table, each of which steps over all the others. The index has them in this
// order.
fn interleaved(order: [Int], rows: Int) -> (Text, List<u8>) {
  column = "(sized[{order.size}] u8)[{rows}]"
  bytes = order.map(place => u8(order.size + place)) + List.filled((rows + 1) * order.size, u8(0))
  ("index: (offset u8 -> {column})[{order.size}]", bytes)
}

test "a sound file with no doubly claimed byte has every offset followed, in any order" (
  seed: u64,
) {
  var rng = random.new(seed), order = List.filled_by(rng.between(1, 40), index => index)
  rng.shuffle(edit order)
  size = rng.below(200)
  var files: List<(Text, List<u8>)> = [(boxes, nested_boxes(order, size)), interleaved(order, size)]
  for sketch in sketches(seed, 50) {
    atlas = Atlas.new(decoded(sketch.source(), sketch.bytes))
    if atlas.file.problems.is_empty() and atlas.coverage.total(:doubled) == 0 {
      files.push((sketch.source(), sketch.bytes))
    }
  }

  for (source, bytes) in files {
    expect problems(decoded(source, bytes, spare_reads: 0)) == []
  }
}

test "lists of windows that lie over one another can't make fields without limit" {
  (list, fields_per_byte) =
    each(("(sized[1] text[0])[*]", 6), ("(sized[1] u8)[*]", 6), ("(sized[8] u8)[9999]", 1))
  bytes = index_of_size(500)
  file = decoded("index: (offset u16 -> {list})[*]", bytes, spare_reads: 0)
  expect file.fields.size <= (1 + fields_per_byte) * bytes.size
}
