import random
import ./browser { Browser }
import ./helpers { claims, decoded, flagged, problems }
import ./sketch { Count, sketches }
import ./viewer { Viewer, wide_screen }

fn pointing_at(first: Str, second: Str) -> Text {
  """
    a: A, b: B
    record A \{ size: u8, s: offset u8 -> {first} }
    record B \{ length: u8, s: offset u8 -> {second} }
    """
}

test "strings and lists are one field if their counts come to the same" {
  (first, second) = each(
    ("text[size]", "text[length]"),
    ("text[size]", "text[3]"),
    ("text[2 * size - 3]", "text[1 + 2]"),
    ("u8[size]", "u8[length]"),
  )
  file = decoded(pointing_at(first, second), [3, 4, 3, 4, 'a', 'b', 'c'])
  expect file.problems.is_empty() and claims(file) == "1111111"

  var browser = Browser.new(file)
  browser.move_to(each(1, 3))
  browser.follow()
  expect browser.spot.at == 4
}

test "all else about them has to agree, and so do the counts" {
  second = each("bytes[length]", "text[*]", "u8[length]")
  expect claims(decoded(pointing_at("text[size]", second), [3, 4, 3, 4, 'a', 'b', 'c']))
    == "1111222"
  source = pointing_at("text[size]", "text[length]")
  expect claims(decoded(source, [3, 4, 2, 4, 'a', 'b', 'c'])) == "1111221"
}

test "a shared string that runs past the end flags each count and offset" {
  file = decoded(pointing_at("text[size]", "text[length]"), [9, 4, 9, 4, 'a', 'b', 'c'])
  expect flagged(file) == ["a.size", "a.s", "b.length", "b.s"]
}

test "a number confirms a wild length that it shares, whichever comes first" {
  bytes: List<u8> = [9, 4, 9, 4, 'a', 'b', 'c']
  named_first = decoded(pointing_at("text[size]", "text[9]"), bytes)
  number_first = decoded(pointing_at("text[9]", "text[length]"), bytes)
  expect flagged(named_first) == ["a.size", "a.s", "b.s", "a.s→"]
  expect flagged(number_first) == ["a.s", "b.length", "b.s", "a.s→"]
  expect claims(named_first) == "1111111" and claims(number_first) == "1111111"
}

test "a list that's shared with a wild one is neither shortened nor doubly claimed" {
  (list, start) = each(("u8[N]", 4), ("u8[N][2]", 4), ("(offset u8 -> u8[N])[1]", 5))
  (first, second, count) = each(("size", "9", "a.size"), ("9", "length", "b.length"))
  source = pointing_at(list.replace("N", first), list.replace("N", second))
  file = decoded(source, [9, 4, 9, 4, u8(start), 0, 0, 0, 0], wild_limit: 2)
  expect flagged(file).has(count) and claims(file) == "111111111"
}

test "a number confirms no other count, and none at another place" {
  source = pointing_at("u8[size]", "u8[9]")
  expect claims(decoded(source, [8, 4, 0, 4, 0, 0, 0, 0], wild_limit: 2)) == "11112211"
  expect claims(decoded(source, [9, 4, 0, 7, 0, 0, 0, 0], wild_limit: 2)) == "11111101"
}

// Which offset of a circle is flagged, and how many flags a shared count gets, depend on the order
// of decoding. In a damaged file that depends on the written types.
fn flagged_places(file: Document) -> Set<(Size, Size)> {
  problems = file.problems.filter(problem => problem.fault is not :circular)
  Set.of(problems.map(each => (file.fields[each.field].start, file.fields[each.field].end)))
}

test "adding 0 to some of the counts changes neither the map nor what's flagged" (seed: u64) {
  var rng = random.new(seed)
  for sketch in sketches(seed, 100) {
    var other = copy sketch
    for edit members in other.records {
      for edit member in members {
        member.shape = member.shape.recounted(count => {
          if rng.chance(0.5) { count } else { Count { terms: count.terms + Count.of(0).terms } }
        })
      }
    }

    (file, respelled) =
      (decoded(sketch.source(), sketch.bytes), decoded(other.source(), other.bytes))
    expect flagged_places(respelled) == flagged_places(file)
    expect claims(respelled) == claims(file)
  }
}

test "each size is flagged if windows share a field, and it doesn't fit in them" {
  written = each("sized[N] u16", "(sized[N] u16)[1]", `offset u8 -> match N { 1: sized[N] u16 }`)
  source = pointing_at(written.replace("N", "size"), written.replace("N", "length"))
  expect flagged(decoded(source, [1, 4, 1, 4, 5, 0, 0]))[..2] == ["a.size", "b.length"]
}

test "a size that two offsets use for one target is flagged once" {
  source = "n: u8, a: offset u8 -> sized[n] u16, b: offset u8 -> sized[n] u16"
  expect flagged(decoded(source, [1, 3, 3, 0, 0])) == ["n", "a→"]
  expect flagged(decoded(source, [9, 3, 3, 0, 0])) == ["n", "a", "b"]
}

test "a number confirms the wild size of a window, whichever comes first" {
  written = each("sized[N] u8[*]", "sized[N] bytes[*]", "(sized[N] u8[*])[1]")
  (first, second, size) = each(("size", "9", "a.size"), ("9", "length", "b.length"))
  source = pointing_at(written.replace("N", first), written.replace("N", second))
  file = decoded(source, [9, 4, 9, 4, 0, 0, 0, 0], wild_limit: 2)
  expect flagged(file).has(size) and claims(file) == "11111111"
}

test "a window around a shared field is flagged, even if nothing else is wrong" {
  file = decoded("n: u8, at: offset u8 -> sized[n] sized[2] u8", [1, 0])
  expect problems(file) == [
    "n: size runs past the end of the window: 1 of 2 bytes fit",
    "n: the data runs past the end of its window of 1 byte",
  ]
}

// `a` reaches the first member of R before `b` reaches R.
const shared_count = `a: offset u8 -> u8 b: offset u8 -> R record R { n: u8 t: text[n] }`

const shared_offset =
  `a: offset u8 -> offset u8 -> u8 b: offset u8 -> R record R { at: offset u8 -> u8 }`

test "a field that an offset reached first is the same by either name" {
  var count = Viewer.new(shared_count, [2, 2, 9], wide_screen)
  expect count.press(each("g2\r", "/.n\r")).contains("Flag  count runs past the end")

  var broken = Viewer.new(shared_offset, [2, 2, 9], wide_screen)
  var whole = Viewer.new(shared_offset, [2, 2, 3, 7], wide_screen)
  keys = each("g2\r", "/.at\r")
  expect broken.press(keys).contains("Flag  offset points past the end")
  expect whole.press(keys).contains("→ 0x3 (Enter follows)")
}

test "an offset shares a field that was found too deep, damage and all" {
  source = `
    a: offset u16 -> N, b: offset u16 -> N
    record N { more: u8, next: match more { 0: text[0], else: N } }
    `
  (a, b, problem_count, unexplained) = each((4, 904, 1, 202), (904, 4, 0, 0))
  bytes = concat([u16(a).le_bytes(), u16(b).le_bytes(), List.filled(1200, u8(1)), [u8(0)]])
  file = decoded(source, bytes)
  expect file.problems.size == problem_count
  expect claims(file) == "1".repeat(1205 - unexplained) + "0".repeat(unexplained)
}
