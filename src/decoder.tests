import ./describe
import ./helpers { decoded, problems, values }
import ./sketch { sketches }

const names = `n: u8 names: Name[n] end: u8 record Name { size: u8 text: text[size] }`

test "fields follow one another" {
  file = decoded("a: u16 b: i16be c: cstring d: bytes[2] e: text[*]", [
    1, 2, 255, 254, 'h', 0, 9, 10, 'z',
  ])
  expect values(file) == ["a=513", "b=-2", `c="h"`, "d=09 0a", `e="z"`]
  expect file.problems.is_empty()
}

test "a list has as many items as its count says" {
  expect values(decoded(names, [2, 1, 'a', 0, 9])) == [
    "n=2",
    "names[0].size=1",
    `names[0].text="a"`,
    "names[1].size=0",
    `names[1].text=""`,
    "end=9",
  ]
}

test "a count can use arithmetic, a record's members and the top level" {
  source = `h: H r: R record H { pad: u8[2] w: u8 } record R { k: u8 t: text[h.w * k - 1] }`
  expect values(decoded(source, [0, 0, 2, 2, 'a', 'b', 'c', 'd'])).last() == `r.t="abc"`
}

test "a count that runs past the end is flagged, and the items that fit are kept" {
  file = decoded("n: u64 xs: u16[n]", [255, 255, 255, 255, 255, 255, 255, 255, 7, 0, 8])
  expect values(file) == ["n=18446744073709551615", "xs[0]=7"]
  expect problems(file) == [
    "n: count runs past the end of the file: 1 of 18446744073709551615 items fit",
    "xs[1]: cut off by the end of the file",
  ]
}

test "a length that runs past the end is flagged, as is the count of its list" {
  expect problems(decoded(names, [2, 1, 'a', 200, 'b'])) == [
    "n: count runs past the end of the file: 1 of 2 items fit",
    "names[1].size: count runs past the end of the file: 1 of 200 bytes fit",
  ]
}

test "a count is flagged exactly when its items don't fit" {
  (item, width) = each(("u8", 1), ("u24", 3), ("text", 1), ("bytes", 1), ("u8[2]", 2))
  (count, room) = (each(0..5), each(0..14))
  file = decoded("n: u8 xs: {item}[n]", concat([[u8(count)], List.filled(room, u8(1))]))
  expect problems(file).any(line => line.starts_with("n: count runs past"))
    == (count * width > room)
}

test "a count that can't be used is flagged" {
  expect problems(decoded("n: i8 xs: u8[n]", [255, 1])) == ["n: negative count: xs would have -1"]
  expect problems(decoded("xs: u8[1 - 2]", [])) == ["xs: negative count: xs would have -1"]
  expect problems(decoded("n: u64 xs: u8[n * n]", [255; 8]))
    == ["n: the count of xs is too large to work out"]
  expect problems(decoded(`r: R n: u8 record R { xs: u8[n] }`, [1, 1]))
    == ["r.xs: its count, n, hasn't been decoded"]
}

test "every field in a count that overflows is flagged" {
  expect problems(decoded("n: u64 k: u8 xs: u8[n * n + k]", [255; 9])) == [
    "n: the count of xs is too large to work out",
    "k: the count of xs is too large to work out",
  ]
}

test "a string with no terminator is cut off" {
  expect problems(decoded("s: cstring", "abc")) == ["s: cut off by the end of the file"]
}

test "a huge count of empty items takes no time" {
  expect decoded("n: u64 xs: text[0][n] ys: text[0][*]", [255; 9]).fields.size == 6
}

test "a record that holds itself is flagged" {
  expect decoded(`a: A record A { a: A b: A }`, []).problems.map(each => each.fault) == [:too_deep]
}

test "a field may be inside 999 lists and records, with the top level as one" {
  expect decoded("a: u8{"[1]".repeat(998)}", [7]).problems.is_empty()
  expect decoded("a: u8{"[1]".repeat(999)}", [7]).problems.map(each => each.fault) == [:too_deep]
}

test "text is shown without its control characters" {
  expect values(decoded("t: text[*]", concat(["é\x1b\t\"\0", [0xff]]))) == [`t="é\x1b\x09\"\0\xff"`]
}

test "a long text isn't cut in the middle of a character" {
  expect values(decoded("t: text[*]", "a{"あ".repeat(40)}")) == ["t=\"a{"あ".repeat(31)}\"…"]

  // One that really ends there is damaged.
  expect values(decoded("t: text[*]", "aあ".bytes[..3])) == [`t="a\xe3\x81"`]
}

test "cutting a file keeps every field before the cut, and flags it" (bytes: List<u8>, cut: u8) {
  size = Int(cut) % (bytes.size + 1)
  (whole, short) = (decoded(names, bytes), decoded(names, bytes[..size]))
  for index, field in whole.fields {
    if field.is_complete() and field.end <= size { expect short.fields[index] == field }
    if field.end > size { expect not short.problems.is_empty() }
  }
}

const chain =
  `first: offset u8 -> Node record Node { id: u8 next: offset u8 nullable circular -> Node }`

test "an offset is measured from the file, its record or itself" {
  source = `pad: u8 r: R record R { a: offset u8 -> u8 b: offset u8 from record -> u8 c: offset i8 from here -> u8 }`
  expect values(decoded(source, [0, 4, 4, 3, 10, 20, 30]))[4..] == ["r.a→=10", "r.b→=20", "r.c→=30"]
}

test "an offset's count may come after it" {
  expect values(decoded("at: offset u8 -> text[n] n: u8", [2, 1, 'a', 'b'])).last() == `at→="a"`
}

test "an offset outside the file is flagged, and the fields around it are kept" {
  file = decoded("a: u8 b: offset u8 -> u8 c: offset i8 -> u8 d: u8", [1, 5, 255, 2])
  expect values(file) == ["a=1", "b=5", "c=-1", "d=2"]
  expect problems(file) == [
    "b: offset points past the end of the file, to byte 5 of 4",
    "c: offset points before the start of the file, to byte -1",
  ]
}

test "a huge relative offset doesn't wrap back into the file" {
  expect problems(decoded("a: u8 b: offset u64 from here -> u8", [255; 9]))
    == ["b: offset points past the end of the file, to byte 18446744073709551616 of 9"]
}

test "an offset is flagged exactly when its target doesn't fit" {
  address = each(0..12)
  file = decoded("at: offset u8 -> u24", [u8(address), 0, 0, 0, 0, 0, 0, 0])
  expect problems(file).any(line => line.starts_with("at: ")) == (address + 3 > 8)
}

test "offsets before a bad count are still followed" {
  expect values(decoded("at: offset u8 -> u8 n: u8 t: text[n]", [2, 99, 7])).has("at→=7")
}

test "a circle of offsets is decoded once" {
  file = decoded(chain, [1, 10, 3, 20, 1])
  expect values(file)
    == ["first=1", "first→id=10", "first→next=3", "first→next→id=20", "first→next→next=1"]
  expect file.targets.values().map(id => file.fields[id].start) == [1, 3, 1]
}

test "a chain visits the same nodes as a plain walk" (steps: List<u8>) {
  bytes = steps.map(step => u8(Int(step) % (steps.size + 2)))
  var visited = List<Int>(), next = bytes.first()
  while next is some(at) and at <= bytes.size and not visited.has(at) {
    visited.push(at)
    next = if bytes.get(Int(at) + 1) == 0 { none } else { bytes.get(Int(at) + 1) }
  }

  file = decoded(chain, bytes)
  nodes = file.fields[1..].filter(field => file.layout.types[field.type_id] is :record(_))
  expect nodes.map(node => Int(node.start)) == visited
}

test "an index into a list shares its items, whichever is decoded first" {
  (fields, bytes) = each(
    ("one: offset u8 -> R all: offset u8 -> R[2]", [u8(3), 2, 7, 8]),
    ("all: offset u8 -> R[2] one: offset u8 -> R", [u8(2), 3, 7, 8]),
  )
  expect values(decoded("{fields} record R \{ x: u8 }", bytes)).count(line => line.ends_with("x=8"))
    == 1
}

test "a count is found in a record that an offset reached first" {
  source = `a: offset u8 -> H b: offset u8 -> R record H { n: u8 } record R { h: H t: text[h.n] }`
  expect values(decoded(source, [2, 2, 1, 'x'])).last() == `b→t="x"`
}

test "strings at one place are shared only if they have the same length" {
  file =
    decoded(`rs: R[3] record R { n: u8 at: offset u8 -> text[n] }`, [1, 6, 2, 6, 1, 6, 'a', 'b'])
  expect values(file)[6..] == [`rs[0].at→="a"`, `rs[1].at→="ab"`]
}

test "each count and offset of a shared target that's cut off is flagged" {
  file = decoded(`rs: R[2] record R { n: u8 at: offset u8 -> text[n] }`, [9, 4, 9, 4, 'a'])
  expect problems(file).map(line => "{line.cut(':').0}")
    == ["rs[0].n", "rs[0].at", "rs[1].n", "rs[1].at"]
}

test "each count of a shared list is flagged if an item goes wrong" {
  source = `rs: R[2] record R { n: u8 at: offset u8 -> S[n] } record S { size: i8 t: text[size] }`
  expect problems(decoded(source, [2, 4, 2, 4, 0, 255])) == [
    "rs[0].n: only 1 of 2 items could be decoded",
    "rs[1].n: only 1 of 2 items could be decoded",
    "rs[0].at→[1].size: negative count: t would have -1",
  ]
}

test "a count behind a shared offset is flagged for each record, and only if it's at fault" {
  source = `rs: R[2] record R { n: u8 at: offset u8 -> (offset u8 -> text[n])[2] }`
  expect problems(decoded(source, [9, 4, 9, 4, 0, 0])).filter(line => line.contains("count")) == [
    "rs[0].n: count runs past the end of the file: 6 of 9 bytes fit",
    "rs[1].n: count runs past the end of the file: 6 of 9 bytes fit",
  ]

  // Here the list of offsets is cut off, and the string that it leads to fits.
  expect problems(decoded(source, [1, 4, 1, 4, 0])).map(line => "{line.cut(':').0}")
    == ["rs[0].at", "rs[1].at", "rs[0].at→[1]"]
}

test "a count that two offsets use for one target is flagged once" {
  file = decoded(`n: u8 a: offset u8 -> text[n] b: offset u8 -> text[n]`, [9, 0, 0])
  expect problems(file).map(line => "{line.cut(':').0}") == ["n", "a", "b"]
}

test "a wild count is flagged even if an item goes wrong before the end of the file" {
  file = decoded(`n: u8 rs: R[n] record R { size: i8 t: text[size] }`, [200, 1, 'a', 255, 0])
  expect problems(file)
    == ["n: only 1 of 200 items could be decoded", "rs[1].size: negative count: t would have -1"]
}

test "no field is flagged twice in the same words" (seed: u64) {
  for sketch in sketches(seed, 100) {
    file = decoded(sketch.source(), sketch.bytes)
    said = file.problems.map(each => (Int(file.original(each.field)), describe.problem(file, each)))
    expect said == Set.of(said).keys()
  }
}

test "flags that differ in their words or their field all stay" {
  source = `n: u8, rs: R[3]  record R { len: u8, s: sized[len] text[n] }`
  expect problems(decoded(source, [9, 1, 0, 2, 0, 0, 1, 0])) == [
    "n: count runs past the end of the window: 1 of 9 bytes fit",
    "n: count runs past the end of the window: 2 of 9 bytes fit",
    "rs[0].len: the data runs past the end of its window of 1 byte",
    "rs[1].len: the data runs past the end of its window of 2 bytes",
    "rs[2].len: the data runs past the end of its window of 1 byte",
  ]
}

test "a field that has two names is flagged once" {
  source = `a: offset u8 -> sized[9] u8, b: offset u8 -> R  record R { x: sized[9] u8 }`
  expect problems(decoded(source, [2, 2, 0])).count(line => line.contains("size runs past")) == 1
}
