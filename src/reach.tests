// What a user can reach with the keys and read on the screen, for drawn layouts and damaged files.
import system { FakeDisk }
import ./app { App }
import ./browser { Browser }
import ./details
import ./document { FieldId }
import ./helpers { decoded, png_layout, tiny_png }
import ./model { Model, Range }
import ./outline
import ./search { Direction }
import ./sketch { sketches }
import ./viewer { Viewer }

// This has room for a long path or value on one line.
const wide: (Int, Int) = (160, 14)

// What the screen says of the field under the cursor.
data Shown { range: Range, field: Text, value: Text, is_flagged: Bool }

fn shown_on(screen: Str) -> Shown? {
  lines = screen.lines()
  field = (try lines.first_where(line => line.starts_with("Field "))).trim()
  value = (try lines.first_where(line => line.starts_with("Value "))).trim()
  [size, _, "at", address] = (try field.cut_last(',').1).words().list() else return none
  start = try address.trim_prefix("0x").parse_digits(16)
  range = Range { start, end: start + try size.to_int() }
  Shown { range, field, value, is_flagged: lines.any(line => line.starts_with("Flag ")) }
}

// Goes back to the first field, and then presses Tab as far as the last.
fn tour(source: Str, bytes: [u8]) -> List<Shown> {
  var viewer = Viewer.new(source, bytes, wide), seen = List<Shown>()
  var screen = viewer.press("\x1b[H")
  while not screen.contains("no more fields") { screen = viewer.press("\x1b[Z") }
  loop {
    if shown_on(screen) is some(shown) { seen.push(shown) }
    screen = viewer.press("\t")
    if screen.contains("no more fields") { return seen }
  }
}

const sketches_per_seed = 5

test "Tab reaches every field that the model reads, and shows its exact value" (seed: u64) {
  for sketch in sketches(seed, sketches_per_seed) {
    (model, seen) = (Model.new(sketch), tour(sketch.source(), sketch.bytes))
    expect seen.map(shown => (shown.range.start, shown.range.end)).sorted()
      == model.leaves().map(leaf => (leaf.start, leaf.end)).sorted()
    for (range, value) in model.integers {
      expect seen.any(shown => shown.range == range and shown.value.words().get(1) == "{value}")
    }
  }
}

// A string that runs to the end of the file rightly changes with it, so these layouts have none.
test "damage leaves the top level's fields before it as they were shown" (
  seed: u64,
  place: u8,
  tail: List<u8>,
) {
  for sketch in sketches(seed, sketches_per_seed) {
    source = sketch.source().replace("[*]", "[2]")
    kept = sketch.bytes[..Int(place) % (sketch.bytes.size + 1)]
    after = tour(source, concat([kept, tail.first_items(8)]))
    for shown in tour(source, sketch.bytes) {
      is_target =
        shown.field.words().get(1) is some(path) and (path.contains("→") or path.contains("…"))
      if is_target or shown.range.end > kept.size or shown.value.contains("unreadable") { continue }

      // Where an offset leads comes after its value, and may be in the damage.
      expect after.any(
        each => each.field == shown.field
          and each.value.cut_text("  →").0 == shown.value.cut_text("  →").0
      )
    }
  }
}

test "the map shows the model's claims at any scale" (seed: u64, width: u8, height: u8) {
  for sketch in sketches(seed, sketches_per_seed) {
    (model, rows) = (Model.new(sketch), 1 + Int(height) % 3)
    var viewer = Viewer.new(sketch.source(), sketch.bytes, (7 + Int(width) % 20, rows + 11))
    cells = viewer.press("m")
      .lines()[1..1 + rows]
      .flat_map(line => line.trim().cut_last(' ').1?.char_list() else [])
    claims = model.claims()
    var cell_size = 1
    while cells.size * cell_size < claims.size and not cells.is_empty() { cell_size *= 2 }
    expect cells.size == claims.size.ceil_div(cell_size)
    for index, cell in cells {
      (start, end) = (index * cell_size, min((index + 1) * cell_size, claims.size))
      symbols = if claims[start..end].any(count => count > 1) {
        "#"
      } else if claims[start..end].all(count => count == 0) {
        "·"
      } else if claims[start..end].has(0) {
        "▄"
      } else if model.flagged.any(range => start <= range.start < end) {
        "!"
      } else if viewer.app.browser.atlas.file.problems.is_empty() {
        "█"
      } else {
        "█!"  // The model leaves out circles, and flags that are past the last byte.
      }

      expect symbols.contains("{cell}")
    }
  }
}

test "the map marks the row of a flag that's in a cell with a gap, under the cursor or not" {
  bytes = concat([u32(0xff_ffff).le_bytes(), List.filled(100_000, u8(0))])
  var viewer = Viewer.new("p: offset u32 -> u8", bytes)
  lines = viewer.press(each("m", "ml", "mj")).lines().map(line => "{line}")
  expect lines[1].starts_with("00000! ▄·") and lines[2].starts_with("02000  ··")
}

test "a row of the map is marked exactly if it holds a flag" (
  seed: u64,
  width: u8,
  height: u8,
  moves: List<u8>,
) {
  keys = moves.first_items(4).map(move => ["h", "j", "k", "l"][move % 4]).join("")
  for sketch in sketches(seed, sketches_per_seed) {
    (rows, size) = (1 + Int(height) % 6, sketch.bytes.size)
    var viewer = Viewer.new(sketch.source(), sketch.bytes, (7 + Int(width) % 20, rows + 11))
    screen = viewer.press("m{keys}")
    lines = screen.lines()[1..1 + rows].filter(line => not line.is_blank())
    starts = lines.map(line => line[..4].parse_digits(16) else panic("a row has an address"))
    expect lines.is_empty() == (size == 0)

    file = viewer.app.browser.atlas.file
    places = file.problems.map(problem => min(file.fields[problem.field].start, size - 1))
    for row, line in lines {
      has_flag = places.any(at => starts[row] <= at < (starts.get(row + 1) else size))
      expect line[4..6] == if has_flag { "! " } else { "  " }
    }
  }
}

fn show_and_follow_every_field(edit browser: Browser) {
  file = browser.atlas.file
  for id: FieldId, _ in file.fields {
    browser.jump_to_field(id)
    expect details.lines(browser).size <= details.height and outline.lines(browser, 3).size <= 3
    target = file.targets.get(file.original(id)) else continue
    browser.follow()
    expect browser.spot.at == file.first_byte(target)
  }
}

test "every field can be shown and followed, and no key causes a panic" (
  seed: u64,
  choices: List<u8>,
) with Fs, Disk, FileInfo = FakeDisk.new() {
  (drawn, index) = (sketches(seed, 1), each(0, 1))
  (sketch, reloaded) = (drawn[index], drawn[1 - index])
  Fs.write_file("game.sav", reloaded.bytes)
  Fs.write_file("save.layout", reloaded.source())
  var viewer = Viewer.new(sketch.source(), sketch.bytes, wide)
  show_and_follow_every_field(edit viewer.app.browser)
  for choice in choices { viewer.send_any_event(choice) }
}

test "every field of a tangled file can be shown and followed" (steps: List<u8>) {
  source = `
    n: u8 a: (offset u8 -> A)[n] b: offset u8 -> B[n] s: offset u8 -> text[n]
    record A { n: i8 t: text[n] up: offset u8 nullable -> B far: offset u8 -> offset u8 from record -> A }
    record B { a: A n: u8 inner: B[n - a.n] s: cstring near: offset i8 from here -> cstring }
    `
  bytes = steps.first_items(40).map(step => if step < 128 { step % 3 } else { step % 40 })
  var browser = Browser.new(decoded(source, bytes))
  show_and_follow_every_field(edit browser)
}

test "a flagged field shows its flag when Tab reaches it" (seed: u64) {
  // Few files share a field with a record, and those are where a flag could go astray.
  for index, sketch in sketches(seed, 100) {
    if index >= sketches_per_seed and decoded(sketch.source(), sketch.bytes).originals.is_empty() {
      continue
    }

    seen = tour(sketch.source(), sketch.bytes)
    holders = flagged_holders(sketch.source(), sketch.bytes)
    for range in Model.new(sketch).flagged {
      expect range.start == range.end
        or (seen + holders).any(shown => shown.range == range and shown.is_flagged)
    }
  }
}

// Tab stops at no record or list. One that's flagged for its window is reached by the problems.
fn flagged_holders(source: Str, bytes: [u8]) -> List<Shown> {
  var viewer = Viewer.new(source, bytes, wide), seen = List<Shown>()
  file = viewer.app.browser.atlas.file
  for problem in file.problems {
    if problem.fault is :window_past_end(_, _, _)
        and file.type_of(problem.field) is :record(_) | :list(_, _) {
      viewer.app.browser.jump_to_field(problem.field)
      if shown_on(viewer.render().text()) is some(shown) { seen.push(shown) }
    }
  }

  seen
}

test "the viewer opens at a record whose window runs past the end" {
  var viewer = Viewer.new(`a: u8, p: sized[4] P  record P { x: u8, y: u8 }`, [1, 2, 3], wide)
  screen = viewer.render().text()
  expect screen.contains("01!02 03") and screen.contains("Field p  P, 2 bytes at 0x1")
  expect screen.contains("Flag  size runs past the end of the file: 2 of 4 bytes fit")
}

// `a` reaches the first member of R before `b` reaches R.
const shared_count = `a: offset u8 -> u8 b: offset u8 -> R record R { n: u8 t: text[n] }`

const shared_offset =
  `a: offset u8 -> offset u8 -> u8 b: offset u8 -> R record R { at: offset u8 -> u8 }`

test "a field that an offset reached first is the same by either name" {
  var count = Viewer.new(shared_count, [2, 2, 9], wide)
  expect count.press(each("g2\r", "/.n\r")).contains("Flag  count runs past the end")

  var broken = Viewer.new(shared_offset, [2, 2, 9], wide)
  var whole = Viewer.new(shared_offset, [2, 2, 3, 7], wide)
  keys = each("g2\r", "/.at\r")
  expect broken.press(keys).contains("Flag  offset points past the end")
  expect whole.press(keys).contains("→ 0x3 (Enter follows)")
}

test "a byte is said to be also claimed only if two fields claim it" (seed: u64) {
  for sketch in sketches(seed, sketches_per_seed) {
    var browser = Viewer.new(sketch.source(), sketch.bytes, wide).app.browser
    claims = Model.new(sketch).claims()
    file = browser.atlas.file
    for id: FieldId, field in file.fields {
      browser.jump_to_field(id)
      expect details.lines(browser).any(line => line[0].text.starts_with("Also"))
        == (field.start < field.end and claims[field.start] > 1)
    }
  }
}

test "a list isn't in conflict with its own item" {
  var viewer = Viewer.new("a: u8 xs: u8[2]", [1, 2, 3], wide)
  screen = viewer.press("/.xs\r")
  expect screen.contains("Field xs") and not screen.contains("Also")
}

test "a search stops at each of two matches that start at one byte" {
  var viewer = Viewer.new("a: offset u8 -> u8 b: offset u8 -> u16", [2, 2, 5, 0], wide)
  expect viewer.press("/5\r").contains("Field a→")
  screen = viewer.press("n")
  expect screen.contains("Field b→") and not screen.contains("only match")
}

test "n and N go round every field that matches, and call it the only one if it is" (seed: u64) {
  for sketch in sketches(seed, 20) {
    var app = App.new("x", decoded(sketch.source(), sketch.bytes))
    file = app.browser.atlas.file
    ids = List.filled_by(file.fields.size, index => FieldId.at(file.fields, index))
    matches = ids.filter(id => file.member_of(id)?.name == "a")
    app.searches.push(".a")
    if matches.is_empty() or sketch.bytes.is_empty() { continue }

    for direction in Direction.all {
      app.search_again(direction)
      var visited = List<FieldId>(), rounds = 0
      for _ in matches {
        app.notice.clear()
        app.search_again(direction)
        visited.push(app.browser.spot.field else panic("a name finds a field"))
        expect app.notice.contains("only match") == (matches.size == 1)
        if not app.notice.is_empty() { rounds += 1 }
      }

      expect visited.sorted() == matches and rounds == 1
    }
  }
}

test "negative zero is shown with its sign, and a search for 0 finds both zeros" {
  bytes = concat([[u8(0), 0, 0, 0x80], List.filled(11, u8(0)), [u8(0x80)]])
  var viewer = Viewer.new("a: f32, b: f32, c: f64", bytes, wide)
  for (keys, name, value) in [("/0\r", "b", "0"), ("n", "c", "-0"), ("n", "a", "-0")] {
    screen = viewer.press(keys)
    expect screen.contains("Field {name} ") and shown_on(screen)?.value == "Value {value}"
    expect screen.contains("{name}: {value}")
  }
}

test "the flag of a wild count fits in 80 columns" {
  bytes = concat([u32(1_000_001).le_bytes(), List.filled(1_000_000, u8(0))])
  var viewer = Viewer.new("n: u32, items: u8[n]", bytes)
  screen = viewer.render().text()
  expect screen.contains("only the first 1000000 items are shown") and screen.contains(" 1 problem")
}

fn chunk(tag: Str, body: [u8]) -> List<u8> {
  concat([u32(body.size).be_bytes(), tag, body, u32(0).be_bytes()])
}

test "a chunk's body is shown and searched as the type that its tag picks" {
  header = chunk("IHDR", [0, 0, 0, 2, 0, 0, 0, 3, 8, 2, 0, 0, 0])
  bare = concat([tiny_png[..8], header, chunk("tEXt", "Title\0Hello"), chunk("IEND", [])])
  (bytes, explained) = each((bare, 63), (copy tiny_png, tiny_png.size - 5))
  var viewer = Viewer.new(png_layout, bytes, (120, 24))
  screen = viewer.press("/.height\r")
  expect screen.contains(" 0 problems") and screen.contains("Value 3 ")
  expect screen.contains("Field chunks[0].body.height  u32be, 4 bytes at 0x14")
  expect screen.contains("In    Header at 0x10 ‹ Chunk at 0x8 ‹ file")
  expect viewer.press("u").contains("at 0x18 in")
  expect viewer.press("g1d\r").contains("Field chunks[0].crc  u32be, 4 bytes at 0x1d")
  expect viewer.press("/.body\r").contains("Field chunks[1].body  Note, 11 bytes at 0x29")

  note = viewer.press("g2f\r")
  expect note.contains("Field chunks[1].body.value ") and note.contains(`Value "Hello"`)
  expect viewer.press("m").contains("█ {explained} explained   · 5 unexplained")
}

test "a search finds NaN and the infinities, in floats and as text" {
  bytes: List<u8> = [
    1, 0, 0, 0xc0, 0x7f, 0xff, 0xf8, 0, 0, 0, 0, 0, 1, 0, 0, 0x80, 0x7f, 0, 0, 0x80, 0xff, 'N', 'a',
    'N',
  ]
  (typed, names) = each(("NaN", "absa"), (`"NaN"`, "ss"), ("Infinity", "cc"), ("-Infinity", "dd"))
  var viewer = Viewer.new("pad: u8, a: f32, b: f64be, c: f32, d: f32, s: text[3]", bytes, wide)
  for index, name in names.char_list() {
    screen = viewer.press(if index == 0 { "/{typed}\r" } else { "n" })
    expect screen.contains("Field {name} ")
    expect screen.contains("only match") == (index > 0 and names.size == 2)
  }
}
