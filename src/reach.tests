// What a user can reach with the keys and read on the screen, for drawn layouts and damaged files.
import system { FakeDisk }
import ./app { App }
import ./browser { Browser }
import ./details
import ./document { FieldId }
import ./helpers { decoded }
import ./model { Model, Range }
import ./outline
import ./search { Direction }
import ./sketch { sketches }
import ./viewer { Viewer, wide_screen }

// What the screen says of the field under the cursor.
data Shown { range: Range, field: Text, value: Text, is_flagged: Bool }

fn shown_on(screen: Str) -> Shown? {
  lines = screen.lines()
  field = (try lines.first_where(line => line.starts_with("Field "))).trim()
  value = (try lines.first_where(line => line.starts_with("Value "))).trim()
  [size, _, "at", address] = (try field.cut_last(',').1).words().list() else return none
  start = try address.trim_prefix("0x").parse_digits(16)
  range = Range { start, end: start + try size.to_int() }
  Shown { range, field, value, is_flagged: lines.any(line => line.starts_with("Flag ")) }
}

// Goes back to the first field, and then presses Tab as far as the last.
fn tour(source: Str, bytes: [u8]) -> List<Shown> {
  var viewer = Viewer.new(source, bytes, wide_screen), seen = List<Shown>()
  var screen = viewer.press("\x1b[H")
  while not screen.contains("no more fields") { screen = viewer.press("\x1b[Z") }
  loop {
    if shown_on(screen) is some(shown) { seen.push(shown) }
    screen = viewer.press("\t")
    if screen.contains("no more fields") { return seen }
  }
}

const sketches_per_seed = 5

test "Tab reaches every field that the model reads, and shows its exact value" (seed: u64) {
  for sketch in sketches(seed, sketches_per_seed) {
    (model, seen) = (Model.new(sketch), tour(sketch.source(), sketch.bytes))
    expect seen.map(shown => (shown.range.start, shown.range.end)).sorted()
      == model.leaves().map(leaf => (leaf.start, leaf.end)).sorted()
    for (range, value) in model.integers {
      expect seen.any(shown => shown.range == range and shown.value.words().get(1) == "{value}")
    }
  }
}

// A string that runs to the end of the file rightly changes with it, so these layouts have none.
test "damage leaves the top level's fields before it as they were shown" (
  seed: u64,
  place: u8,
  tail: List<u8>,
) {
  for sketch in sketches(seed, sketches_per_seed) {
    source = sketch.source().replace("[*]", "[2]")
    kept = sketch.bytes[..Int(place) % (sketch.bytes.size + 1)]
    after = tour(source, concat([kept, tail.first_items(8)]))
    for shown in tour(source, sketch.bytes) {
      is_target =
        shown.field.words().get(1) is some(path) and (path.contains("→") or path.contains("…"))
      if is_target or shown.range.end > kept.size or shown.value.contains("unreadable") { continue }

      // Where an offset leads comes after its value, and may be in the damage.
      expect after.any(
        each => each.field == shown.field
          and each.value.cut_text("  →").0 == shown.value.cut_text("  →").0
      )
    }
  }
}

test "the map shows the model's claims at any scale" (seed: u64, width: u8, height: u8) {
  for sketch in sketches(seed, sketches_per_seed) {
    (model, rows) = (Model.new(sketch), 1 + Int(height) % 3)
    var viewer = Viewer.new(sketch.source(), sketch.bytes, (7 + Int(width) % 20, rows + 11))
    cells = viewer.press("m")
      .lines()[1..1 + rows]
      .flat_map(line => line.trim().cut_last(' ').1?.char_list() else [])
    claims = model.claims()
    var cell_size = 1
    while cells.size * cell_size < claims.size and not cells.is_empty() { cell_size *= 2 }
    expect cells.size == claims.size.ceil_div(cell_size)
    for index, cell in cells {
      (start, end) = (index * cell_size, min((index + 1) * cell_size, claims.size))
      symbols = if claims[start..end].any(count => count > 1) {
        "#"
      } else if claims[start..end].all(count => count == 0) {
        "·"
      } else if claims[start..end].has(0) {
        "▄"
      } else if model.flagged.any(range => start <= range.start < end) {
        "!"
      } else if viewer.app.browser.atlas.file.problems.is_empty() {
        "█"
      } else {
        "█!"  // The model leaves out circles, and flags that are past the last byte.
      }

      expect symbols.contains("{cell}")
    }
  }
}

test "a row of the map is marked exactly if it holds a flag" (
  seed: u64,
  width: u8,
  height: u8,
  moves: List<u8>,
) {
  keys = moves.first_items(4).map(move => ["h", "j", "k", "l"][move % 4]).join("")
  for sketch in sketches(seed, sketches_per_seed) {
    (rows, size) = (1 + Int(height) % 6, sketch.bytes.size)
    var viewer = Viewer.new(sketch.source(), sketch.bytes, (7 + Int(width) % 20, rows + 11))
    screen = viewer.press("m{keys}")
    lines = screen.lines()[1..1 + rows].filter(line => not line.is_blank())
    starts = lines.map(line => line[..4].parse_digits(16) else panic("a row has an address"))
    expect lines.is_empty() == (size == 0)

    file = viewer.app.browser.atlas.file
    places = file.problems.map(problem => min(file.fields[problem.field].start, size - 1))
    for row, line in lines {
      has_flag = places.any(at => starts[row] <= at < (starts.get(row + 1) else size))
      expect line[4..6] == if has_flag { "! " } else { "  " }
    }
  }
}

fn show_and_follow_every_field(edit browser: Browser) {
  file = browser.atlas.file
  for id: FieldId, _ in file.fields {
    browser.jump_to_field(id)
    expect details.lines(browser).size <= details.height and outline.lines(browser, 3).size <= 3
    target = file.targets.get(file.original(id)) else continue
    browser.follow()
    expect browser.spot.at == file.first_byte(target)
  }
}

test "every field can be shown and followed, and no key causes a panic" (
  seed: u64,
  choices: List<u8>,
) with Fs, Disk, FileInfo = FakeDisk.new() {
  (drawn, index) = (sketches(seed, 1), each(0, 1))
  (sketch, reloaded) = (drawn[index], drawn[1 - index])
  Fs.write_file("game.sav", reloaded.bytes)
  Fs.write_file("save.layout", reloaded.source())
  var viewer = Viewer.new(sketch.source(), sketch.bytes, wide_screen)
  show_and_follow_every_field(edit viewer.app.browser)
  for choice in choices { viewer.send_any_event(choice) }
}

test "every field of a tangled file can be shown and followed" (steps: List<u8>) {
  source = `
    n: u8 a: (offset u8 -> A)[n] b: offset u8 -> B[n] s: offset u8 -> text[n]
    record A { n: i8 t: text[n] up: offset u8 nullable -> B far: offset u8 -> offset u8 from record -> A }
    record B { a: A n: u8 inner: B[n - a.n] s: cstring near: offset i8 from here -> cstring }
    `
  bytes = steps.first_items(40).map(step => if step < 128 { step % 3 } else { step % 40 })
  var browser = Browser.new(decoded(source, bytes))
  show_and_follow_every_field(edit browser)
}

test "a flagged field shows its flag when Tab reaches it" (seed: u64) {
  // Few files share a field with a record, and those are where a flag could go astray.
  for index, sketch in sketches(seed, 100) {
    if index >= sketches_per_seed and decoded(sketch.source(), sketch.bytes).originals.is_empty() {
      continue
    }

    seen = tour(sketch.source(), sketch.bytes)
    holders = flagged_holders(sketch.source(), sketch.bytes)
    for range in Model.new(sketch).flagged {
      expect range.start == range.end
        or (seen + holders).any(shown => shown.range == range and shown.is_flagged)
    }
  }
}

// Tab stops at no record or list. One that's flagged for its window is reached by the problems.
fn flagged_holders(source: Str, bytes: [u8]) -> List<Shown> {
  var viewer = Viewer.new(source, bytes, wide_screen), seen = List<Shown>()
  file = viewer.app.browser.atlas.file
  for problem in file.problems {
    if problem.fault is :window_past_end(_, _, _)
        and file.type_of(problem.field) is :record(_) | :list(_, _) {
      viewer.app.browser.jump_to_field(problem.field)
      if shown_on(viewer.render().text()) is some(shown) { seen.push(shown) }
    }
  }

  seen
}

test "a byte is said to be also claimed only if two fields claim it" (seed: u64) {
  for sketch in sketches(seed, sketches_per_seed) {
    var browser = Viewer.new(sketch.source(), sketch.bytes, wide_screen).app.browser
    claims = Model.new(sketch).claims()
    file = browser.atlas.file
    for id: FieldId, field in file.fields {
      browser.jump_to_field(id)
      expect details.lines(browser).any(line => line[0].text.starts_with("Also"))
        == (field.start < field.end and claims[field.start] > 1)
    }
  }
}

test "n and N go round every field that matches, and call it the only one if it is" (seed: u64) {
  for sketch in sketches(seed, 20) {
    var app = App.new("x", decoded(sketch.source(), sketch.bytes))
    file = app.browser.atlas.file
    ids = List.filled_by(file.fields.size, index => FieldId.at(file.fields, index))
    matches = ids.filter(id => file.member_of(id)?.name == "a")
    app.searches.push(".a")
    if matches.is_empty() or sketch.bytes.is_empty() { continue }

    for direction in Direction.all {
      app.search_again(direction)
      var visited = List<FieldId>(), rounds = 0
      for _ in matches {
        app.notice.clear()
        app.search_again(direction)
        visited.push(app.browser.spot.field else panic("a name finds a field"))
        expect app.notice.contains("only match") == (matches.size == 1)
        if not app.notice.is_empty() { rounds += 1 }
      }

      expect visited.sorted() == matches and rounds == 1
    }
  }
}
