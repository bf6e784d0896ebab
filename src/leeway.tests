import ./browser { Browser }
import ./describe
import ./helpers { claims, decoded }

test "a type in a window is one field with a plain one, and its offsets lead outside" {
  source = `
    len: u8, body: sized[len] Body, again: offset u8 -> P
    record Body { p: P, name: offset u8 -> cstring }
    record P { x: u8 }
    `
  file = decoded(source, [2, 0x2a, 4, 1, 'h', 'i', 0])
  expect file.problems.is_empty() and claims(file) == "1111111"

  var browser = Browser.new(file)
  browser.move_to(2)
  browser.follow()
  expect browser.spot.at == 4 and browser.spot.field.map(id => describe.value(file, id)) == `"hi"`
}

test "a field that a window's end changes isn't the plain one" {
  file = decoded("len: u8, a: sized[len] bytes[*], b: offset u8 -> bytes[*]", [2, 'a', 'b', 1])
  expect claims(file) == "1222"
}

test "whether two readings are one field doesn't depend on which comes first" {
  (one, other, map) = each(
    ("sized[3] cstring", "cstring", "1110"),
    ("sized[2] cstring", "cstring", "2210"),
    ("sized[2] u16", "sized[3] u16", "1100"),
    ("sized[4] u8[*]", "u8[*]", "1111"),
    ("sized[3] u8[*]", "u8[*]", "2221"),
    ("sized[2] u32", "sized[2] sized[3] u32", "1100"),
    ("sized[2] u64", "u64", "2211"),
    ("sized[2] Name", "Name", "1000"),
    ("sized[n] u32[*]", "u32[*]", "1111"),
    ("sized[n] u8[*]", "u8[*]", "2211"),
    ("sized[3] Padded", "Padded", "1100"),
  )
  (first, second) = each((one, other), (other, one))
  source = """
    n: u8, a: offset u8 -> {first}, b: offset u8 -> {second}
    record Name \{ size: u8, s: text[size] }
    record Padded \{ rest: sized[2] bytes[*] }
    """
  expect claims(decoded(source, [9, 3, 3, 'a', 'b', 0, 0], wild_limit: 2)) == "111{map}"
}

test "an index of chunks makes no double claims, even if one's length is wrong" {
  source = `
    index: (offset u8 -> Chunk)[2], chunks: sized[5] Chunk[*], end: u8
    record Chunk { len: u8, body: sized[len] bytes[*] }
    `
  (last_len, map) = each((1, "11111111"), (99, "11111101"))
  expect claims(decoded(source, [2, 5, 2, 0, 0, u8(last_len), 0, 7])) == map
}

test "each of a field's readings is shared, so a circle through windows ends" {
  source = `
    a: offset u8 -> Node
    record Node { short: offset u8 -> sized[2] Node, long: offset u8 -> sized[3] Node, rest: u8[*] }
    `
  file = decoded(source, [1, 1, 1, 0, 0])
  expect file.targets.size == 7 and file.problems.all(each => each.fault is :circular)
}

test "a record depends on the end if a part does that an offset reached first" {
  source = `
    a: offset u8 -> sized[2] u8[*], b: offset u8 -> sized[2] R, c: offset u8 -> R
    record R { xs: u8[*] }
    `
  expect claims(decoded(source, [3, 3, 3, 0, 0, 0])) == "111221"
}
