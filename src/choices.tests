import ./browser { Browser }
import ./details
import ./helpers { claims, decoded, flagged, png_layout, problems, tiny_png, values }
import ./viewer { Viewer }

const signed = `tag: i8, v: match tag { -1: u16, 0x10: cstring }, end: u8`

test "a choice is read as the case that equals its tag" {
  expect values(decoded(signed, [0xff, 0x34, 0x12, 7])) == ["tag=-1", "v=4660", "end=7"]
  expect values(decoded(signed, [0x10, 'a', 0, 7])) == ["tag=16", `v="a"`, "end=7"]
}

test "a tag that nothing matches is flagged with its value, and ends what the choice is in" {
  file = decoded(signed, [2, 0x34, 0x12, 7])
  expect problems(file) == ["tag: v has no case for 2"] and claims(file) == "1000"

  source = `n: u8, rs: R[n]  record R { t: text[1], v: match t { "a": u8 } }`
  expect problems(decoded(source, [3, 'a', 1, 'b', 2]))
    == ["n: only 1 of 3 items could be decoded", `rs[1].t: v has no case for "b"`]
}

test "an integer tag is compared exactly" {
  source = `t: u64, v: match t { -1: i8, 0xfffffffffffffffe: text[1], else: u8 }`
  expect values(decoded(source, [255; 9])).last() == "v=255"
}

test "a text tag is compared byte for byte, without a cstring's zero" {
  choice = `v: match t { "a": i8, "a\x00": u8, "\xFf#": text[1], "é": bytes[1] }`
  expect values(decoded("t: cstring, {choice}", ['a', 0, 255])).last() == "v=-1"
  expect values(decoded("t: text[2], {choice}", ['a', 0, 255])).last() == "v=255"
  expect values(decoded("t: text[2], {choice}", [255, '#', 'x'])).last() == `v="x"`
  expect values(decoded("t: text[2], {choice}", "éx")).last() == "v=78"
  expect flagged(decoded("t: text[1], {choice}", "Ax")) == ["t"]
}

test "a choice whose tag wasn't read is flagged" {
  expect problems(decoded(`r: R, t: u8  record R { v: match t { 1: u8, else: u8 } }`, [1, 1]))
    == ["r.v: its tag, t, hasn't been decoded"]
}

test "a choice may be an item, a case or a target, and adds no step to a path" {
  source = `at: offset u8 -> match t { 1: match k { 2: i8 }[2] }, t: u8, k: u8`
  expect values(decoded(source, [3, 1, 2, 255, 254]))[3..] == ["at→[0]=-1", "at→[1]=-2"]
}

test "a chosen type is one field with the same type written plainly" {
  (first, second) = (each("P", `match t { 1: P }`), each("P", `match t { 0: u8, else: P }`))
  file = decoded("t: u8, a: {first}, b: offset u8 -> {second}  record P \{ x: u8 }", [1, 5, 1])
  expect file.problems.is_empty() and claims(file) == "111"
}

test "lists of choices are one field only if their tags pick the same case" {
  source = `
    s: u8, t: u8, a: offset u8 -> match s { 1: u8, else: i8 }[1]
    b: offset u8 -> match t { 1: u8, else: i8 }[1]
    `
  expect claims(decoded(source, [2, 3, 4, 4, 0])) == "11111"
  expect claims(decoded(source, [1, 3, 4, 4, 0])) == "11112"
}

test "a tag that fails a thousand choices in the same words is one problem" {
  (members, at_tag) = each(
    (`v: sized[4] match ver { 1: u32 }`, "v"),
    (`v: sized[2] match ver { 1: u16 }, w: sized[2] match ver { 1: u16 }`, "vw"),
  )
  source = "ver: u8, xs: R[1000], end: offset u16 -> u8  record R \{ {members} }"
  file = decoded(source, concat([[u8(3)], List.filled(4000, u8(0)), [u8(0xff), 0xff]]))
  expect problems(file)
    == at_tag.char_list().map(name => "ver: {name} has no case for 3")
      + ["end: offset points past the end of the file, to byte 65535 of 4003"]
  expect details.lines(Browser.new(file)).count(line => line[0].text.starts_with("Flag"))
    == at_tag.size
}

fn chunk(tag: Str, body: [u8]) -> List<u8> {
  concat([u32(body.size).be_bytes(), tag, body, u32(0).be_bytes()])
}

test "a chunk's body is shown and searched as the type that its tag picks" {
  header = chunk("IHDR", [0, 0, 0, 2, 0, 0, 0, 3, 8, 2, 0, 0, 0])
  bare = concat([tiny_png[..8], header, chunk("tEXt", "Title\0Hello"), chunk("IEND", [])])
  (bytes, explained) = each((bare, 63), (copy tiny_png, tiny_png.size - 5))
  var viewer = Viewer.new(png_layout, bytes, (120, 24))
  screen = viewer.press("/.height\r")
  expect screen.contains(" 0 problems") and screen.contains("Value 3 ")
  expect screen.contains("Field chunks[0].body.height  u32be, 4 bytes at 0x14")
  expect screen.contains("In    Header at 0x10 ‹ Chunk at 0x8 ‹ file")
  expect viewer.press("u").contains("at 0x18 in")
  expect viewer.press("g1d\r").contains("Field chunks[0].crc  u32be, 4 bytes at 0x1d")
  expect viewer.press("/.body\r").contains("Field chunks[1].body  Note, 11 bytes at 0x29")

  note = viewer.press("g2f\r")
  expect note.contains("Field chunks[1].body.value ") and note.contains(`Value "Hello"`)
  expect viewer.press("m").contains("█ {explained} explained   · 5 unexplained")
}
