// Loading and reloading, as the user sees them on a screen of 80 by 24.
import system { FakeDisk }
import ./helpers { broken_save, save_layout }
import ./sketch { sketches }
import ./viewer { Viewer, save_sources }

with Fs, Disk, FileInfo = FakeDisk.new()

// Saves the two files, and starts on them as the program would.
fn started(source: Str, bytes: [u8], sources: Sources = save_sources()) -> Viewer {
  Fs.write_file(sources.layout.display(), source)
  Fs.write_file(sources.file.display(), bytes)
  Viewer.showing(sources.load(), sources)
}

fn Viewer.write_file(self, bytes: [u8]) { Fs.write_file(@sources.file.display(), bytes) }
fn Viewer.write_layout(self, source: [u8]) { Fs.write_file(@sources.layout.display(), source) }

fn bottom_line(screen: Str) -> Text { screen.lines()[23].trim() }

test "a layout may have a byte order mark, CRLF, and a label that its tag can't equal" {
  lines = ["t: u8", `v: match t { 300: u16, else: offset u8 from file -> u8 }`]
  var viewer = started("\u{feff}{lines.join("\r\n")}\r\n", [0x2c, 3, 0, 7])
  viewer.expect_after("\t", [" 0 problems", "Field v  u8 -> u8, "])
  viewer.expect_after("\r", ["at 0x3 in", "Value 7 "])
}

test "r reads the layout again, and isn't a jump" {
  var viewer = started("n: u8, s: text[2]", "\x03abc")
  viewer.expect_after("g3\r", ["nothing explains this byte"])
  viewer.write_layout("n: u8, s: text[n]")
  viewer.expect_after("hl", ["nothing explains this byte"])

  expect bottom_line(viewer.press("r")) == "Reloaded."
  viewer.expect_after("m", ["at 0x3 in", "Field s ", `Value "abc"`, "█ 4 explained"])
  viewer.expect_after("b", ["at 0x0 in"])
  viewer.expect_after("b", ["nowhere to go back to"])
}

test "r reads the file again, and doesn't go to its first problem" {
  var viewer = started("n: u8, s: text[n]", "\x09abc")
  viewer.expect_after("", [" 1 problem"])
  viewer.write_file("\x04abcd")
  viewer.expect_after("r", ["in 5 bytes  0 problems"])
  viewer.expect_after("\x1b[F", ["at 0x4 in", "Field s ", `Value "abcd"`])
  viewer.write_file("\x09abcd")
  viewer.expect_after("r", ["at 0x4 in 5 bytes  1 problem", "nothing explains this byte"])
}

test "b shows what's at an earlier jump's address now" {
  var viewer = started("at: offset u8 -> u16", [2, 0, 0x34, 0x12])
  viewer.expect_after("\r", ["at 0x2 in", "Value 4660 "])
  viewer.write_layout("x: u16, y: u16be")
  viewer.expect_after("r", ["at 0x2 in", "Field y ", "Value 13330 "])
  viewer.expect_after("b", ["at 0x0 in", "Field x ", "Value 2 "])
}

fn long_sources() -> Sources { Sources { file: "game.sav", layout: "./{"l".repeat(98)}" } }

test "a reload that fails says why, and keeps the old file and layout" {
  var viewer = started("x: u8\ny: u8", [1, 2], long_sources())
  viewer.write_file([5, 6])
  viewer.write_layout("x: u8\ny: Nope")
  viewer.expect_after("r", ["2:4: there's no type named Nope", "Value 1 "])
  viewer.write_layout([0xff])
  viewer.expect_after("r", ["The layout can't be read: it isn't UTF-8 text", "Value 1 "])
  viewer.write_layout("x: u8\ny: u8")
  viewer.expect_after("r", ["Reloaded.", "Value 5 "])

  _ = Fs.files.swap_remove("game.sav")
  screen = viewer.press("r")
  expect bottom_line(screen) == "The file can't be read: no such file or folder (game.sav)"
  expect screen.contains("Value 5 ")
  expect bottom_line(viewer.press("h")).ends_with("q quit")
}

test "a reason of any length can be read, and moves nothing above it" {
  var viewer = started("xs: u8[*]", List.filled(800, u8(0)), long_sources())
  before = viewer.press(each("\x1b[F", "m"))
  name = "N".repeat(each(1, 52, 53, 54, 55, 80, 200))
  viewer.write_layout("x: {name}")
  lines = viewer.press("r").lines().map(line => "{line}")
  expect lines[20..].join("").replace(" ", "").contains("1:4:there'snotypenamed{name}")
  expect before.starts_with(lines[..20].join("\n")) and viewer.press("z") == before
}

test "the map stays open, and n and N repeat the last search" {
  var viewer = started("xs: u8[*]", [7, 0, 0, 0])
  _ = viewer.press("/7\rm")
  viewer.write_file([7, 0, 0, 7])
  viewer.expect_after("r", ["to a cell", "Reloaded."])
  viewer.expect_after(each("n", "N"), ["at 0x3 in", "Field xs[3] "])
}

test "r is a letter in a prompt, and does nothing in the help or the list of problems" {
  var viewer = started("x: u8", [1])
  viewer.write_file([5])
  viewer.expect_after("/r\r", ["Not found: r", "Value 1 "])
  viewer.expect_after("gr\r", ["isn't a hexadecimal address", "Value 1 "])
  (key, line) = each(("?", "reload the file and the layout"), ("p", "Nothing is flagged."))
  opened = viewer.press(key)
  expect opened.contains(line) and viewer.press("r") == opened
  viewer.expect_after(key, ["Value 1 "])
}

test "after a reload, the list of problems opens at its first" {
  var viewer = started(save_layout, broken_save)
  viewer.expect_after("pjj\r", ["Field player→name_size"])
  viewer.expect_after("rp\r", ["Field player "])
}

// Keys that move, jump and switch panes, and leave no dialog open.
fn wandering(choices: [u8]) -> Text {
  keys = ["l", "\t", "\r", "b", "u", "d", "o", "m", "\x1b[F", "g3\r", "/.a\r", "n", "pj\r"]
  choices.first_items(12).map(choice => keys[choice % keys.size]).join("")
}

test "after a reload, the screen is that of a fresh start and g, and so is each step back" (
  seed: u64,
  choices: List<u8>,
) {
  drawn = sketches(seed, 2)
  (earlier, later) = (drawn[0], drawn[each(0..drawn.size)])
  var viewer = started(earlier.source(), earlier.bytes)
  _ = viewer.press(wandering(choices))

  var browser = copy viewer.app.browser, addresses = List<Size>()
  loop {
    addresses.push(min(browser.spot.at, max(later.bytes.size - 1, 0)))
    browser.go_back() catch _ { break }
  }

  var fresh = started(later.source(), later.bytes)
  if viewer.app.shows_map { _ = fresh.press("m") }
  viewer.expect_after("r", ["Reloaded."])
  for index, at in addresses {
    // Home stands in for g in an empty file.
    _ = fresh.press("\x1b[Hg{at.hex(1)}\r")
    for key in ["m", "m", "p", "p"] {
      expect viewer.press(key) == fresh.press(key)
      expect viewer.render().runs() == fresh.render().runs()
    }

    expect viewer.press("b").contains("nowhere to go") == (index == addresses.size - 1)
  }
}

test "after a reload that fails, every key does what it would have" (
  seed: u64,
  before: List<u8>,
  after: List<u8>,
) {
  sketch = sketches(seed, 1)[0]
  var viewer = started(sketch.source(), sketch.bytes)
  var untouched = started(sketch.source(), sketch.bytes)
  _ = viewer.press(wandering(before))
  screen = untouched.press(wandering(before))

  viewer.write_file([1, 2, 3])
  viewer.write_layout("other: u8")
  missing: Str? = each(none, "game.sav", "save.layout")
  if missing is some(name) { _ = Fs.files.swap_remove(name) } else { viewer.write_layout("x:") }
  expect viewer.press("r").lines()[..23] == screen.lines()[..23]
  for choice in after.first_items(12) {
    expect viewer.press(wandering([choice])) == untouched.press(wandering([choice]))
  }
}
