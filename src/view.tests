// Examples of what the screen shows, and of what each key does.
import system { FakeDisk }
import extra/tui { Frame, Style }
import ./helpers { broken_save, good_save, save_layout }
import ./viewer { Viewer, wide_screen }

const end_key = "\x1b[F"
const page_down = "\x1b[6~"
const page_up = "\x1b[5~"
const shift_tab = "\x1b[Z"

fn screen_after(bytes: [u8], keys: Str) -> Text { Viewer.new(save_layout, bytes).press(keys) }

// The style of a byte's hexadecimal digits, on a screen that hasn't scrolled.
fn byte_style(frame: Frame, at: Int) -> Style {
  styles = frame.runs()[1 + at / 16].flat_map(run => List.filled(run.text.char_count(), run.style))
  styles[6 + 3 * (at % 16)]
}

test "bytes are shown in hexadecimal and as text" {
  lines = screen_after(good_save, "").lines().map(line => "{line.trim()}")
  expect lines[0].starts_with("game.sav") and lines[0].ends_with("at 0x0 in 169 bytes  0 problems")
  expect lines[1] == "0000  53 41 56 45 03 00 fe dc ba 98 76 54 32 11 3f 00  SAVE......vT2.?."
}

test "each field has a tint that differs from its neighbor's" {
  frame = Viewer.new(save_layout, good_save).frame_after("")
  expect byte_style(frame, 0).reverse and byte_style(frame, 3).underline
  expect byte_style(frame, 4) == byte_style(frame, 5)
  expect byte_style(frame, 5).background != byte_style(frame, 6).background
}

test "flagged, doubly claimed and unexplained bytes stand out" {
  frame = Viewer.new(save_layout, broken_save).frame_after("k")
  expect byte_style(frame, 0x16) == palette.flagged and frame.text().contains("00!77 00 01 00")
  expect byte_style(frame, 0x90) == palette.unexplained

  var overlapping = copy good_save
  overlapping[0x1a] = 4
  expect byte_style(Viewer.new(save_layout, overlapping).frame_after(""), 0x40) == palette.doubled
}

test "the field under the cursor is named, with its value and its records" {
  expect screen_after(good_save, "\t\t")
    .contains("Value 18364758544493064721  (0xfedcba9876543211)")
  screen = screen_after(good_save, "\t\t\t\r\t\t\t\t{shift_tab}")
  expect screen.contains("Field player→position.x  i16le, 2 bytes at 0x4b")
  expect screen.contains("Value -40  (0xffd8)")
  expect screen.contains("In    Point at 0x4b ‹ Player at 0x3f ‹ file")
}

test "an offset may lead to an empty field at the very end, and a null one says so" {
  source = "at: offset u8 -> text[n], n: u8, z: offset u8 nullable -> u8"
  var viewer = Viewer.new(source, [3, 0, 0])
  viewer.expect_after("", ["at 0x0 in 3 bytes  0 problems"])
  viewer.expect_after("\r", ["at 0x2 in", "Field at→  text[n], 0 bytes at 0x3"])
  viewer.expect_after("g2\r", ["Field z ", "Value 0  (null)"])

  var broken = Viewer.new(source, [4, 0, 0])
  broken.expect_after("", [
    "Field at ",
    "Flag  offset points past the end of the file, to byte 4 of 3",
  ])
}

test "a broken file opens at its first problem" {
  screen = screen_after(broken_save, "")
  expect screen.contains("Field world") and screen.contains("4 problems")
  expect screen.contains("Flag  offset points past the end of the file, to byte 65655 of 169")
}

test "u and d go to unexplained and doubly claimed bytes" {
  expect screen_after(broken_save, "u").contains("nothing explains this byte")
  expect screen_after(broken_save, "d").contains("Also  claimed by items[3].id")
  expect screen_after(broken_save, "do").contains("Also  claimed by player→name_size")
  expect screen_after(broken_save, "du\x7f\x7f") == screen_after(broken_save, "")
}

test "a list isn't in conflict with its own item" {
  var viewer = Viewer.new("a: u8 xs: u8[2]", [1, 2, 3], wide_screen)
  screen = viewer.press("/.xs\r")
  expect screen.contains("Field xs") and not screen.contains("Also")
}

test "a notice lasts until the next key" {
  expect screen_after(good_save, "\r").contains("no offset here")
  expect not screen_after(good_save, "\rl").contains("no offset here")
}

test "a small screen has shorter rows, and scrolls to the cursor" {
  screen = Viewer.new(save_layout, good_save, (40, 12)).press(end_key)
  expect screen.lines()[3].starts_with("00a8  2e")
}

test "PgDn and PgUp move by a screen, and stop at the last or first row" {
  var viewer = Viewer.new("r: bytes[*]", List.filled(500, u8(0)))
  _ = viewer.press("g5\r")
  for at in ["0xf5", "0x1e5", "0x1f3"] { viewer.expect_after(page_down, ["at {at} in"]) }
  for at in ["0x103", "0x13", "0x3"] { viewer.expect_after(page_up, ["at {at} in"]) }
}

test "an empty file can be viewed" {
  screen = screen_after([], "")
  expect screen.contains("The file is empty.") and screen.contains("cut off by the end of the file")
}

test "no damage, screen or keys cause a panic" (
  damage: List<(u8, u8)>,
  size: u8,
  columns: u8,
  rows: u8,
  choices: List<u8>,
) with Fs, Disk, FileInfo = FakeDisk.new() {
  var bytes = copy good_save
  for (at, byte) in damage.first_items(4) { bytes[Int(at) % bytes.size] = byte }
  bytes.truncate(255 - size)
  Fs.write_file("game.sav", bytes)
  Fs.write_file("save.layout", save_layout)

  var viewer = Viewer.new(save_layout, bytes, (Int(columns), Int(rows) % 50))
  for choice in choices {
    viewer.send_any_event(choice)
    expect viewer.app.browser.spot.at < max(bytes.size, 1)
  }
}

test "the map shows explained, unexplained, doubly claimed and flagged bytes" {
  screen = screen_after(broken_save, "m")
  expect screen.contains("0000! {"█".repeat(14)}!{"█".repeat(7)}!{"█".repeat(40)}#")
  expect screen.contains("0040! {"█".repeat(10)}·····{"█".repeat(36)}!███·········")
  expect screen.contains("█ 113 explained   · 55 unexplained   # 1 doubly claimed")
}

test "the map marks the row of a flag that's in a cell with a gap, under the cursor or not" {
  bytes = concat([u32(0xff_ffff).le_bytes(), List.filled(100_000, u8(0))])
  var viewer = Viewer.new("p: offset u32 -> u8", bytes)
  lines = viewer.press(each("m", "ml", "mj")).lines().map(line => "{line}")
  expect lines[1].starts_with("00000! ▄·") and lines[2].starts_with("02000  ··")
}

test "a larger file fits on the map, and Enter zooms in on the cursor's cell" {
  bytes = concat([good_save, List.filled(30_000, u8(0))])
  expect screen_after(bytes, "m").contains("0000  ██▄····")
  expect screen_after(bytes, "m").contains("64 bytes to a cell")
  expect screen_after(bytes, "mjl\r").contains("1040  00 00")
}

test "Enter and Esc leave the map, and don't follow an offset" {
  var viewer = Viewer.new("at: offset u8 -> u8", [2, 0, 7])
  bytes_screen = viewer.press("")
  expect bytes_screen.contains("at 0x0 in")
  for key in ["\r", "\x1b"] {
    viewer.expect_after("m", ["to a cell"])
    expect viewer.press(key) == bytes_screen
  }

  viewer.expect_after("\r", ["at 0x2 in"])
}

test "a search goes to its match, and n and N repeat it" {
  expect screen_after(good_save, "/1250\r").contains("Field player→gold")
  expect screen_after(good_save, "/the\rn").contains(`Value "Wake the miller"`)
  expect screen_after(good_save, "/the\rnN").contains(`Value "Find the well"`)
  expect screen_after(good_save, "/the\rnn").contains("went round the end")
  expect screen_after(good_save, "/1250\rn").contains("the only match")
}

test "keys that are typed into a search aren't commands" {
  expect screen_after(good_save, "/jump quick\r").contains("Not found: jump quick")
  expect screen_after(good_save, "/jump\x1b") == screen_after(good_save, "")
  expect screen_after(good_save, "n").contains("Press / and type")
}

test "g goes to an address" {
  expect screen_after(good_save, each("g47\r", "g 0x47\r")).contains("Field player→gold")
  expect screen_after(good_save, "ga9\r").contains("outside the file")
  expect screen_after(good_save, each("g\r", "g-1\r", "gxyz\r"))
    .contains("isn't a hexadecimal address")
}

test "p lists the problems, and Enter goes to one" {
  expect screen_after(broken_save, "p").contains("circular offset")
  screen = screen_after(broken_save, each("pjj\r", "p\x1b[B\x1b[B\r"))
  expect screen.contains("Field player→name_size")
  expect screen.contains("Flag  count runs past the end of the file: 105 of 250 bytes fit")
  expect screen_after(good_save, "p").contains("Nothing is flagged.")
  expect screen_after(good_save, "p\r") == screen_after(good_save, "")
}

test "? explains the keys" {
  expect screen_after(good_save, "?").contains("follow an offset")
  expect screen_after(good_save, each("??", "?q", "?\x1b")) == screen_after(good_save, "")
}

test "a wide screen also lists the fields around the cursor" {
  frame = Viewer.new(save_layout, good_save, (120, 24)).frame_after("/1250\r")
  expect frame.text().contains("player→: Player") and frame.text().contains("    x: -40")
  expect ui.highlighted_text(frame).contains("gold: 1250")
}

test "a long path keeps the field's own name in view" {
  outer = "very_long_name_".repeat(6)
  var viewer = Viewer.new("{outer}: R record R \{ gold: u8 }", [1])
  viewer.expect_after("", ["Field …gold  u8, 1 byte at 0x0"])
}

// The line that starts with this heading, on a screen that's too wide to cut it off.
fn whole_line(source: Str, bytes: [u8], heading: Str) -> Text? {
  screen = Viewer.new(source, bytes, (400, 24)).press(end_key)
  (try screen.lines().first_where(line => line.starts_with(heading))).trim()
}

test "a value shows at most 96 bytes" {
  (size, ending) = each((96, ""), (97, "…"))
  expect whole_line("r: bytes[*]", List.filled(size, u8(0)), "Value ")
    == "Value{" 00".repeat(96)}{ending}"
}

test "at most 16 enclosing records are named" {
  source = `first: offset u8 -> N  record N { next: offset u8 nullable -> N }`
  bytes = List.filled_by(18, at => u8((at + 1) % 18))
  records = List.filled_by(16, index => "N at 0x{(0x11 - index).hex(1)}")
  expect whole_line(source, bytes, "In ") == "In    {records.join(" ‹ ")} ‹ …"
}
