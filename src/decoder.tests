import ./helpers { decoded, problems, values }

const names = `n: u8 names: Name[n] end: u8 record Name { size: u8 text: text[size] }`

test "fields follow one another" {
  file = decoded("a: u16 b: i16be c: cstring d: bytes[2] e: text[*]", [
    1, 2, 255, 254, 'h', 0, 9, 10, 'z',
  ])
  expect values(file) == ["a=513", "b=-2", `c="h"`, "d=09 0a", `e="z"`]
  expect file.problems.is_empty()
}

test "a list has as many items as its count says" {
  expect values(decoded(names, [2, 1, 'a', 0, 9])) == [
    "n=2",
    "names[0].size=1",
    `names[0].text="a"`,
    "names[1].size=0",
    `names[1].text=""`,
    "end=9",
  ]
}

test "a count can use arithmetic, a record's members and the top level" {
  source = `h: H r: R record H { pad: u8[2] w: u8 } record R { k: u8 t: text[h.w * k - 1] }`
  expect values(decoded(source, [0, 0, 2, 2, 'a', 'b', 'c', 'd'])).last() == `r.t="abc"`
}

test "a count that runs past the end is flagged, and the items that fit are kept" {
  file = decoded("n: u64 xs: u16[n]", [255, 255, 255, 255, 255, 255, 255, 255, 7, 0, 8])
  expect values(file) == ["n=18446744073709551615", "xs[0]=7"]
  expect problems(file) == [
    "n: count runs past the end of the file: 1 of 18446744073709551615 items fit",
    "xs[1]: cut off by the end of the file",
  ]
}

test "a length that runs past the end is flagged, as is the count of its list" {
  expect problems(decoded(names, [2, 1, 'a', 200, 'b'])) == [
    "n: count runs past the end of the file: 1 of 2 items fit",
    "names[1].size: count runs past the end of the file: 1 of 200 bytes fit",
  ]
}

test "a count is flagged exactly when its items don't fit" {
  (item, width) = each(("u8", 1), ("u24", 3), ("text", 1), ("bytes", 1), ("u8[2]", 2))
  (count, room) = (each(0..5), each(0..14))
  file = decoded("n: u8 xs: {item}[n]", concat([[u8(count)], List.filled(room, u8(1))]))
  expect problems(file).any(line => line.starts_with("n: count runs past"))
    == (count * width > room)
}

test "a count that can't be used is flagged" {
  expect problems(decoded("n: i8 xs: u8[n]", [255, 1])) == ["n: negative count: xs would have -1"]
  expect problems(decoded("xs: u8[1 - 2]", [])) == ["xs: negative count: xs would have -1"]
  expect problems(decoded("n: u64 xs: u8[n * n]", [255; 8]))
    == ["n: the count of xs is too large to work out"]
  expect problems(decoded(`r: R n: u8 record R { xs: u8[n] }`, [1, 1]))
    == ["r.xs: its count, n, hasn't been decoded"]
}

test "a string with no terminator is cut off" {
  expect problems(decoded("s: cstring", "abc")) == ["s: cut off by the end of the file"]
}

test "a huge count of empty items takes no time" {
  expect decoded("n: u64 xs: text[0][n] ys: text[0][*]", [255; 9]).fields.size == 6
}

test "a record that holds itself is flagged" {
  expect decoded(`a: A record A { a: A b: A }`, []).problems.map(each => each.fault) == [:too_deep]
}

test "text is shown without its control characters" {
  expect values(decoded("t: text[*]", concat(["é\x1b\t\"\0", [0xff]]))) == [`t="é\x1b\x09\"\0\xff"`]
}

test "cutting a file keeps every field before the cut, and flags it" (bytes: List<u8>, cut: u8) {
  size = Int(cut) % (bytes.size + 1)
  (whole, short) = (decoded(names, bytes), decoded(names, bytes[..size]))
  for index, field in whole.fields {
    if field.is_complete and field.end <= size { expect short.fields[index] == field }
    if field.end > size { expect not short.problems.is_empty() }
  }
}
