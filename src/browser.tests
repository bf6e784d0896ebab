import ./describe
import ./helpers { decoded }

// Bytes 4 and 7 are unexplained, and byte 6 is claimed twice.
fn sample() -> Browser {
  source = `n: u8 a: offset u8 -> R b: offset u8 -> u8 c: offset u8 nullable -> u8 record R { e: text[0] x: u16 }`
  Browser.new(decoded(source, [9, 5, 6, 0, 0, 1, 2, 0]))
}

fn Browser.place(self) -> Text {
  "{@spot.at} {if @spot.field is some(field) { describe.path(@atlas.file, field) } else { "-" }}"
}

test "it starts at the first problem, or else the first byte" {
  expect sample().place() == "0 n"
  expect Browser.new(decoded("a: u8 n: u8 t: text[n]", [0, 9])).place() == "1 n"
  expect Browser.new(decoded("a: u8", [])).place() == "0 a"
}

test "following an offset can be undone" {
  var browser = sample()
  browser.move_to(1)
  browser.follow()
  expect browser.place() == "5 a→x"
  browser.go_back()
  expect browser.place() == "1 a"
  expect browser.go_back() fails :no_trail
}

test "it says why there's nothing to follow" {
  var browser = sample(), broken = Browser.new(decoded("a: offset u8 -> u8", [9]))
  expect browser.follow() fails :not_an_offset
  browser.move_to(3)
  expect browser.follow() fails :null_offset
  expect broken.follow() fails :broken_offset
}

test "stepping visits each field in the file's order, even where they overlap" {
  var browser = sample()
  places = ["0 n", "1 a", "2 b", "3 c", "5 a→x", "6 b→"]
  for place in places[1..] {
    browser.next_field()
    expect browser.place() == place
  }

  expect browser.next_field() fails :no_more_fields
  for place in reverse places[..5] {
    browser.previous_field()
    expect browser.place() == place
  }

  expect browser.previous_field() fails :no_more_fields
}

test "it finds gaps and double claims, and shows each claimant" {
  var browser = sample()
  browser.jump_to_unexplained()
  expect browser.place() == "4 -"
  browser.jump_to_doubled()
  expect browser.place() == "6 b→"
  browser.next_claimant()
  expect browser.place() == "6 a→x"
}

test "moving by rows keeps the column where it can" {
  var browser = sample()
  browser.move_to(2)
  browser.move_rows(-1, 3)
  expect browser.spot.at == 2
  browser.move_rows(99, 3)
  expect browser.spot.at == 7
  expect browser.jump_to(each(-1, 8)) fails :outside_file
}

test "a reload keeps the addresses, and finds their fields again" {
  var browser = sample()
  browser.move_to(6)
  browser.next_claimant()
  browser.jump_to(4)
  browser.jump_to(1)
  browser.reload(decoded("x: u32, y: u16, n: u8, t: text[n]", [0, 0, 0, 0, 0, 0, 9]))
  expect browser.place() == "1 x"
  for place in ["4 y", "6 n"] {
    browser.go_back()
    expect browser.place() == place
  }

  expect browser.go_back() fails :no_trail
}

test "the cursor stays in a file that shrinks, and earlier jumps keep their addresses" {
  var browser = sample()
  browser.move_to(5)
  browser.jump_to(6)
  browser.jump_to(7)
  (size, last, regrown) = each((2, "1 xs[1]", "1 xs[1]"), (0, "0 -", "0 xs[0]"))
  browser.reload(decoded("xs: u8[*]", List.filled(size, u8(0))))
  expect browser.place() == last
  browser.go_back()
  expect browser.place() == last

  browser.reload(decoded("xs: u8[*]", List.filled(8, u8(0))))
  expect browser.place() == regrown
  browser.go_back()
  expect browser.place() == "5 xs[5]"
}
