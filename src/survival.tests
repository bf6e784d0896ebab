// What can still be read when one count is raised past the end. The small files are given no spare
// budget, so that misread offsets can spend it.
import random { Rng }
import ./browser { Browser }
import ./describe
import ./document { Document, FieldId }
import ./helpers { decoded, index_of_size, values }

// A way to use the count `n`, which is 2 in a sound file. `words` has a character for each u16 that
// it then takes: a digit for that value, or a letter for an offset. README.md promises less for a
// count that isn't wild, so some are tried only with one that is.
data Use { written: Text, words: Text, is_wild_only: Bool = false }

const uses: List<Use> = [
  Use { written: "u16[n]", words: "00" },
  Use { written: "(offset u16 -> Blob)[n]", words: "bb" },
  Use { written: "Entry[n]", words: "bnbbnb" },
  Use { written: "Entry[n][1]", words: "bnbbnb" },
  Use { written: "offset u16 -> u16[n]", words: "x" },
  Use { written: "offset u16 -> (offset u16 -> Blob)[n]", words: "t" },
  Use { written: "sized[4] (offset u16 -> Blob)[n]", words: "bb", is_wild_only: true },
  Use { written: "sized[2 * n] u16[*]", words: "00", is_wild_only: true },
  Use { written: "sized[2 * n] (offset u16 -> Blob)[*]", words: "bb", is_wild_only: true },
  Use { written: "Tagged[5]", words: "n0n0n0n0n100", is_wild_only: true },
]

const records = `
  record Note { text: offset u16 -> cstring }
  record Blob { len: u16, data: bytes[len] }
  record Entry { a: offset u16 -> Blob, b: offset u16 -> Note, c: offset u16 -> Blob }
  record Tagged { note: offset u16 -> Note, tag: u16, v: match tag { 1: u16[n], else: text[0] } }
  `

// Adds these words, and then what their offsets lead to. A capital leads to one of the rows.
fn write(edit bytes: List<u8>, words: Str, rows: [Text]) {
  start = bytes.size
  bytes.grow_by(2 * words.size, 0)
  for index, word in words.bytes {
    value = word.to_digit(10) else bytes.size
    (bytes[start + 2 * index], bytes[start + 2 * index + 1]) = (u8(value % 256), u8(value / 256))
    match word {
      'A'..='Z' => write(edit bytes, rows[word - 'A'], rows)
      'n' => write(edit bytes, "s", rows)
      's' => write(edit bytes, "1", rows)
      'b' => write(edit bytes, "20", rows)
      'x' => write(edit bytes, "00", rows)
      't' => write(edit bytes, "bb", rows)
      else => {}
    }
  }
}

// Draws a few tables of rows. Each row has a note, and then uses the count.
fn drawn_tables(seed: u64, is_wild: Bool) -> (Text, List<u8>) {
  var rng = random.new(seed), source = "n: u16", top = "2", rows = List<Text>()
  var declared: Text = records
  allowed = uses.filter(each => is_wild or not each.is_wild_only)
  for table_number in 0..rng.between(1, 4) {
    (usage, size) = (allowed[rng.below(allowed.size)], rng.between(1, 8))
    source.add(" t{table_number}: (offset u16 -> R{table_number})[{size}]")
    declared.add(" record R{table_number} \{ note: offset u16 -> Note, v: {usage.written} }")
    top.add("{Char(u8('A' + table_number))}".repeat(size))
    rows.push("n{usage.words}")
  }

  own = allowed[rng.below(allowed.size)]
  var bytes = List<u8>()
  write(edit bytes, "{top}n{own.words}", rows)

  // Nothing explains these. They're misread as offsets, and as the lengths of long blobs.
  for _ in 0..bytes.size { bytes.put_le16(u16(2 * rng.below(bytes.size / 4))) }
  ("{source} note: offset u16 -> Note, v: {own.written} {declared}", bytes)
}

// For the path of each offset, whether it was followed, and the type that it leads to.
fn offsets(source: Str, bytes: [u8]) -> Map<Text, (Bool, Text)> {
  file = decoded(source, bytes, spare_bytes: 0)
  var found = Map<Text, (Bool, Text)>()
  for id: FieldId, _ in file.fields {
    :offset(offset) = file.type_of(id) else continue
    found[describe.path(file, id)] =
      (file.targets.has(file.original(id)), file.layout.type_name(offset.target))
  }

  found
}

test "every real offset that's shown is followed, unless its own target uses the count" (
  seed: u64,
) {
  is_wild = each(true, false)
  for round in 0..5 {
    (source, sound) = drawn_tables(seed +% u64(round), is_wild)
    count = u16(if is_wild { 0xff00 } else { sound.size / 2 + 1 })
    shown = offsets(source, concat([count.le_bytes(), sound[2..]]))

    var lost = List<Text>()
    for path, (is_followed, target) in offsets(source, sound) {
      expect is_followed
      uses_count = target.starts_with("R") or target.ends_with("[n]")
      if not uses_count and shown.get(path)?.0 == false { lost.push(path) }
    }

    // However many rows of one table are given up, each other table shows its first.
    first_rows = shown.filter(
      (path, _) => path.starts_with("t") and path.ends_with("[0]") and not path.contains("→")
    )
    expect lost == [] and first_rows.all((_, found) => found.0)
  }
}

// Each count is the last thing that its record needs, so raising one moves no other field.
const album = `
  width: u16  title: offset u16 -> cstring  count: u16  pages: (offset u16 -> Page)[count]
  record Page {
    title: offset u16 -> cstring  picture: offset u16 -> bytes[2][width]
    count: u16  pages: (offset u16 -> Page)[count]
  }
  `

// A sound file, and where its counts of pages are.
type Album { rng: Rng, bytes: List<u8> = [], count_places: List<Size> = [] }

fn Album.new(seed: u64) -> Album {
  var drawn = Album { rng: random.new(seed) }
  drawn.bytes.put_le16(1)
  drawn.add_page(depth: 0)

  // Nothing explains these. A wild count reads them as offsets, which lead to more wild counts.
  for _ in 0..200 { drawn.bytes.put_le16(u16(drawn.rng.below(drawn.bytes.size))) }
  drawn
}

// The top level is a page with no picture.
fn Album.add_page(edit self, depth: Int) {
  (start, has_picture) = (@bytes.size, depth > 0)
  count = if depth == 4 { 0 } else { @rng.between(1, 3) }
  @bytes.grow_by(if has_picture { 4 } else { 2 }, 0)
  @count_places.push(@bytes.size)
  @bytes.put_le16(u16(count))
  pages = @bytes.size
  @bytes.grow_by(2 * count, 0)
  @point_here(start)
  @bytes.extend("a\0")
  if has_picture {
    @point_here(start + 2)
    @bytes.extend("pp")
  }

  for index in 0..count {
    @point_here(pages + 2 * index)
    @add_page(depth + 1)
  }
}

fn Album.point_here(edit self, offset: Int) {
  (@bytes[offset], @bytes[offset + 1]) = (u8(@bytes.size % 256), u8(@bytes.size / 256))
}

// The numbers, offsets and strings that were read in full.
fn whole_leaves(file: Document) -> Set<Text> {
  Set.of(file.fields.filter_map(field => {
    if not field.is_complete() or file.layout.types[field.type_id] is :record(_) | :list(_, _) {
      return none
    }

    "{file.layout.type_name(field.type_id)} at {field.start}"
  }))
}

test "a count that's raised past the end hides nothing that the sound file showed" (seed: u64) {
  var drawn = Album.new(seed)
  sound = decoded(album, drawn.bytes, spare_bytes: 0)
  expect sound.problems.is_empty()

  is_width = drawn.rng.chance(0.3)
  place = if is_width { 0 } else { drawn.count_places[drawn.rng.below(drawn.count_places.size)] }
  drawn.bytes[place + 1] = 0xff
  shown = whole_leaves(decoded(album, drawn.bytes, spare_bytes: 0))

  // With a wild width, the pictures are the damage.
  lost = whole_leaves(sound).filter(leaf => not shown.has(leaf))
  expect lost.filter(leaf => not (is_width and leaf.starts_with("bytes"))).is_empty()
}

test "the offsets in a damaged window wait for the sound ones after it" {
  source = `
    bad: sized[402] Table, name: offset u16 -> cstring
    record Table { count: u16, rows: (offset u16 -> bytes[*])[count] }
    `
  bytes = concat([u16(999).le_bytes(), index_of_size(200), u16(404).le_bytes(), "a\0"])
  file = decoded(source, bytes, spare_bytes: 0)
  expect file.problems.any(problem => problem.fault is :over_budget)
  expect whole_leaves(file).has("cstring at 404")
}

// The player and her name come first. Then there's a count, and a table of the numbers below 2,000.
fn save_with_count(count: u16) -> List<u8> {
  var bytes: List<u8> = [1, 2, 'A', 0]
  bytes.put_le16(count)
  for number in 0..2000 { bytes.put_le16(u16(number)) }
  bytes
}

test "a count that runs past the end doesn't keep an earlier record's offset from being followed" {
  player = `player: offset u8 -> Player pad: bytes[3] record Player { name: offset u8 -> cstring }`
  counted = each("(offset u16 -> bytes[*])[count]", "(offset u16 -> bytes[500][count])[2000]")
  file = decoded("{player} count: u16 rest: {counted}", save_with_count(each(0, 60_000)))
  expect values(file).has(`player→name→="A"`)
}

// The path and the value of the field under the cursor.
fn Browser.shown(self) -> Text {
  id = @spot.field else return "nothing"
  "{describe.path(@atlas.file, id)}={describe.value(@atlas.file, id)}"
}

test "each row that's shown has its name, though its width is wild" {
  var bytes = List<u8>()
  bytes.put_le32(0x4000_0190)
  for row in 0..100 { bytes.put_le32(u32(404 + 404 * row)) }
  for row in 0..100 {
    bytes.put_le32(u32(40_804 + 7 * row))
    bytes.grow_by(400, 0)
  }

  for row in 0..100 { bytes.extend("row {row.zero_pad(2)}\0") }
  source = `
    width: u32, rows: (offset u32 -> Row)[100]
    record Row { name: offset u32 -> cstring, pixels: u8[width] }
    `
  var browser = Browser.new(decoded(source, bytes))
  expect browser.shown() == "width=1073742224"
  browser.move_to(0x194)
  browser.follow()
  expect browser.shown() == `rows[0]→name→="row 00"` and browser.spot.at == 0x9f64

  file = browser.atlas.file
  for id: FieldId, _ in file.fields {
    if file.member_of(id)?.name == "name" { expect file.targets.has(id) }
  }
}

test "the one real title is followed, though its table shares a wild count with another" {
  var rng = random.new(1), bytes = List<u8>()
  for number in [0x4000_0001, 16, 20, 36, 24, 30] { bytes.put_le32(u32(number)) }
  bytes.extend(concat([[u8(1), 0, 3, 0, 4, 0], "Intro\0"]))
  for _ in 0..(1 << 17) { bytes.put_le64(rng.next()) }
  source = """
    n: u32, tracks: offset u32 -> (offset u32 -> Track)[n]
    titles: offset u32 -> (offset u32 -> cstring)[n], audio: offset u32 -> bytes[*]
    record Track \{ len: u16, points: {each("Point[len]", "bytes[4 * len]")} }
    record Point \{ x: i16, y: i16 }
    """
  var browser = Browser.new(decoded(source, bytes))
  expect browser.shown() == "n=1073741825"
  browser.move_to(0x14)
  browser.next_claimant()
  expect browser.shown() == "titles→[0]=30"
  browser.follow()
  expect browser.shown() == `titles→[0]→="Intro"` and browser.spot.at == 0x1e
}
