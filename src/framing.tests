import ./helpers { claims, decoded, flagged, problems, values }
import ./viewer { Viewer, wide_screen }

test "damage inside a window that fits ends there" {
  source = `
    n: u8, items: Item[n], end: u8
    record Item { len: u8, body: sized[len] Name }
    record Name { size: u8, s: text[size] }
    `
  file = decoded(source, [2, 3, 5, 'a', 'b', 3, 2, 'c', 'd', 7])
  expect problems(file) == [
    "items[0].len: the data runs past the end of its window of 3 bytes",
    "items[0].body.size: count runs past the end of the window: 2 of 5 bytes fit",
  ]
  expect claims(file) == "1110011111"
  expect values(file).last_items(2) == [`items[1].body.s="cd"`, "end=7"]
}

test "a tag that nothing matches isn't the fault of the window" {
  source = `tag: i8, v: sized[2] match tag { -1: u16, 0x10: cstring }, end: u8`
  file = decoded(source, [2, 0x34, 0x12, 7])
  expect flagged(file) == ["tag"] and values(file).has("end=7") and claims(file) == "1001"
}

const numbers = "len: u8, xs: sized[len] u16[*], end: u8"

test "a window's end takes the place of the file's" {
  empty = decoded(numbers, [0, 7])
  expect empty.problems.is_empty() and values(empty) == ["len=0", "end=7"]

  odd = decoded(numbers, [3, 1, 0, 2, 7])
  expect flagged(odd) == ["len", "xs[1]"] and values(odd).has("end=7") and claims(odd) == "11111"
  expect problems(decoded("s: sized[2] cstring", "ab\0")) == ["s: cut off by the end of the window"]
}

test "a window that runs past the end is damage, and is read as far as there are bytes" {
  file = decoded(numbers, [9, 1, 0, 2, 0])
  expect problems(file) == ["len: size runs past the end of the file: 4 of 9 bytes fit"]
  expect values(file) == ["len=9", "xs[0]=1", "xs[1]=2"]

  fixed = decoded("n: u8, xs: (sized[3] u8)[n], end: u8", [2, 5, 0, 0, 6, 0])
  expect values(fixed) == ["n=2", "xs[0]=5", "xs[1]=6"]
  expect problems(fixed) == [
    "n: count runs past the end of the file: 1 of 2 items fit",
    "xs[1]: size runs past the end of the file: 2 of 3 bytes fit",
  ]
}

test "the viewer opens at a record whose window runs past the end" {
  var viewer = Viewer.new(`a: u8, p: sized[4] P  record P { x: u8, y: u8 }`, [1, 2, 3], wide_screen)
  screen = viewer.render().text()
  expect screen.contains("01!02 03") and screen.contains("Field p  P, 2 bytes at 0x1")
  expect screen.contains("Flag  size runs past the end of the file: 2 of 4 bytes fit")
}

test "a [*] is wild in a window that runs past the end, if its size names a field" {
  (window, map) = each(
    ("sized[len] u8[*]", "11100"),
    ("sized[len] bytes[*]", "10000"),
    ("sized[len] sized[8] bytes[*]", "10000"),
    ("sized[len] sized[4] bytes[*]", "11111"),
    ("sized[9] u8[*]", "11111"),
    ("sized[9] bytes[*]", "11111"),
  )
  expect claims(decoded("len: u8, xs: {window}", [9, 0, 0, 0, 0], wild_limit: 2)) == map
}

test "a wild window's flag says how many items are shown" {
  source = "len: u8, xs: sized[len] {each("u8[*]", "R")}  record R \{ xs: u8[*] }"
  expect problems(decoded(source, [9, 0, 0, 0, 0], wild_limit: 2))
    == ["len: size runs past the end of the file—only the first 2 items are shown"]
}

test "windows nest" {
  source = `
    boxes: Box[*]
    record Box { len: u8, tag: u8, body: sized[len - 2] match tag { 1: Box[*], else: bytes[*] } }
    `
  file = decoded(source, [5, 1, 4, 2, 0xaa, 3, 2, 0xbb])
  expect problems(file) == [
    "boxes[0].len: the data runs past the end of its window of 3 bytes",
    "boxes[0].body[0].len: size runs past the end of the window: 1 of 2 bytes fit",
  ]
  expect claims(file) == "11110111" and values(file).last() == "boxes[1].body=bb"

  negative = decoded(source, [1, 2, 3, 2, 0xbb])
  expect problems(negative) == ["boxes[0].len: negative count: body would have -1"]
  expect claims(negative) == "11000"
}

test "a count or a tag may name a field in an earlier window, if it was read" {
  expect values(decoded(`h: sized[2] H, s: text[h.n]  record H { n: u8 }`, [2, 0, 'h', 'i']))
    == ["h.n=2", `s="hi"`]
  expect values(decoded(`t: sized[3] cstring, v: match t { "a": u8 }`, ['a', 0, 0, 7])).has("v=7")
  expect problems(decoded(`h: sized[1] H, s: text[h.n]  record H { k: u16, n: u8 }`, [2, 0, 1]))
    == ["h.k: cut off by the end of the window", "s: its count, h.n, hasn't been decoded"]
}

test "an offset is flagged for a window that doesn't fit, and not for damage in one that does" {
  source = "n: u8, at: offset u8 -> sized[n] u16"
  expect flagged(decoded(source, [1, 2, 0, 0])) == ["n", "at→"]
  expect flagged(decoded(source, [3, 2, 0, 0])) == ["n", "at"]
}

test "an offset to a choice is flagged if the end of the file cuts off its case" {
  source = `t: u8, at: offset u8 -> match t { 0: u32, 1: sized[2] u32, 2: sized[3] u8, 3: u16 }`
  (tag, is_flagged) = each((0, true), (1, false), (2, true), (3, false))
  expect flagged(decoded(source, [u8(tag), 2, 0, 0])).has("at") == is_flagged
}

test "a window that fits doesn't excuse another offset that shares its field" {
  (cased, bare) = ("cased: offset u8 -> sized[2] u32", `bare: offset u8 -> match t { else: u32 }`)
  file = decoded(each("t: u8, {cased}, {bare}", "t: u8, {bare}, {cased}"), [0, 3, 3, 0, 0])
  expect flagged(file).has("bare") and not flagged(file).has("cased") and claims(file) == "11111"
}

test "nesting too deep ends what's around a window, which adds no depth itself" {
  file = decoded(`a: A, end: u8  record A { a: sized[0] A, b: sized[0] A }`, [7])
  expect file.problems.map(each => each.fault) == [:too_deep] and values(file).is_empty()

  source = `a: A  record A { t: u8, a: sized[0] bytes[*], more: match t { 1: A, 0: sized[1] u8 } }`
  ones = each(997, 998)
  bytes = concat([List.filled(ones, u8(1)), [u8(0), 7]])
  expect decoded(source, bytes).problems.is_empty() == (ones == 997)
}
