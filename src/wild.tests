// The limits on the fields in a list whose count is wild, and on those behind its offsets.
import random
import ./atlas { Atlas }
import ./describe
import ./document { Document, FieldId }
import ./helpers { decoded, problems, values }
import ./viewer { Viewer }

fn count_and_zeros(count: u32, zeros: Size) -> List<u8> {
  concat([count.le_bytes(), List.filled(zeros, u8(0))])
}

fn value_of(file: Document, name: Str) -> Text? {
  describe.value(file, try file.member(file.top(), name))
}

test "a list with a wild count stops at a million fields" {
  file = decoded("n: u32, items: u8[n]", count_and_zeros(1_500_000, 1_499_999))
  expect value_of(file, "items") == "1,000,000 whole items"
  expect problems(file)
    == ["n: count runs past the end of the file—only the first 1000000 items are shown"]
}

test "the flag of a wild count fits in 80 columns" {
  bytes = concat([u32(1_000_001).le_bytes(), List.filled(1_000_000, u8(0))])
  var viewer = Viewer.new("n: u32, items: u8[n]", bytes)
  screen = viewer.render().text()
  expect screen.contains("only the first 1000000 items are shown") and screen.contains(" 1 problem")
}

test "only a count that names a field, and is more than the bytes left, is wild" {
  (list, shown) = each(
    ("u8[n + 1]", "3 whole items"),
    ("u8[n]", "10 items"),
    ("u8[11]", "10 whole items"),
    ("u8[*]", "10 items"),
    ("u16[n]", "5 whole items"),
  )
  file = decoded("n: u32, items: {list}", count_and_zeros(10, 10), wild_limit: 3)
  expect value_of(file, "items") == shown
}

test "an item that has been begun is finished, however many fields it has" {
  file = decoded("n: u32, rows: u8[5][n]", count_and_zeros(99, 20), wild_limit: 3)
  expect values(file).last() == "rows[0][4]=0"
  expect problems(file) == ["n: count runs past the end of the file—only the first item is shown"]
}

test "a shortened list ends what it's in, and flags the counts and the offset that lead to it" {
  source = `k: u8, at: offset u8 -> R[k], after: u8  record R { n: u8, xs: u8[n], end: u8 }`
  file = decoded(source, [2, 3, 7, 0, 8, 99, 1, 2, 3, 4], wild_limit: 2)
  expect values(file).has("after=7") and values(file).last() == "at→[1].xs[1]=2"
  expect problems(file) == [
    "k: count runs past the end of the file: 1 of 2 items fit",
    "at: its data at 0x3 runs past the end of the file",
    "at→[1].n: count runs past the end of the file—only the first 2 items are shown",
  ]
}

test "nothing behind an offset counts toward the limit" {
  file = decoded("n: u32, items: (offset u8 -> u8[9])[n]", count_and_zeros(99, 20), wild_limit: 3)
  expect value_of(file, "items") == "3 whole items" and file.targets.size == 3
}

test "the fields of an item count even if offsets reached them first" {
  source = `
    n: u8, inner: offset u8 -> P, item: offset u8 -> R, all: offset u8 -> R[n]
    record R { p: P }  record P { x: u8, y: u8 }
    `
  file = decoded(source, [99, 4, 4, 4, 0, 0, 0, 0, 0, 0, 0, 0], wild_limit: 8)
  expect file.originals.size == 2 and problems(file)[0].ends_with("first 2 items are shown")
}

test "a wild count that many targets use doesn't make the limit's worth of fields in each" {
  var bytes = count_and_zeros(99_999, 0)
  for at in 0..100 { bytes.push(u8(at)) }
  bytes.grow_by(10_000, 0)
  source = "width: u32, rows: (offset u8 -> u8[width])[100]"
  expect decoded(source, bytes, spare_bytes: 0, wild_limit: 100).targets.size == 5
}

test "a wild list's offsets are followed until a million fields are behind them" {
  (count, followed, unexplained) = each((100, 2, 600_000), (4, 3, 0), (3, 3, 0))
  var bytes = count_and_zeros(1_800_004, 1_800_000)
  for number in [count, 4, 600_004, 1_200_004] { bytes.put_le32(u32(number)) }
  source = `at: offset u32 -> Index  record Index { n: u32, xs: (offset u32 -> u8[600000])[n] }`
  file = decoded(source, bytes)
  expect file.targets.size == 1 + followed and file.problems.is_empty() == (count == 3)
  expect problems(file).has("at→xs[2]: not followed: reached the limit for the wild count of at→xs")
    == (count == 100)
  expect Atlas.new(file).coverage.total(:unexplained) == unexplained
}

test "a field that was read already doesn't count as behind a wild list's offset" {
  (first_item, problem_count) = each((8, 3), (9, 4))
  var bytes = List<u8>()
  for number in [8, 1_000_010] { bytes.put_le32(u32(number)) }
  bytes.grow_by(1_000_002, 0)
  for number in [99, first_item, 9] { bytes.put_le32(u32(number)) }
  source = `
    first: offset u32 -> u8[1000000], at: offset u32 -> Index
    record Index { n: u32, xs: (offset u32 -> u8[1000000])[n] }
    `
  file = decoded(source, bytes)
  expect file.problems.size == problem_count
  expect outcomes(file).get(1_000_018) == if first_item == 8 { "followed" } else { "left" }
  expect problems(file).has("at→xs[1]: not followed: reached the limit for the wild count of at→xs")
    == (first_item == 9)
}

// What became of each offset that was read in full, by where it is.
fn outcomes(file: Document) -> Map<Int, Text> {
  var found = Map<Int, Text>()
  for id: FieldId, field in file.fields {
    if file.type_of(id) is not :offset(_) or not field.is_complete() { continue }
    flags = file.problems_at(id).map(problem => describe.problem(file, problem)).join("")
    found[field.start] = if file.targets.has(id) {
      "followed"
    } else if flags.starts_with("not followed") and flags.contains("wild count") {
      "left"
    } else if flags.starts_with("offset points past the end") {
      "outside"
    } else {
      "null{flags}"
    }
  }

  found
}

// Ways to write a table of links, and whether its count is wild. `big` is 999, and `n` is one more
// than the links that there are.
const tables: List<(Text, Bool)> = [
  ("all: offset u16 -> (LINK)[big]", true),
  ("all: offset u16 -> Entry[big]", true),
  ("all: offset u16 -> (sized[2] LINK)[big]", true),
  ("all: offset u16 -> (LINK)[1][big]", true),
  ("all: offset u16 -> (LINK)[big][2]", true),
  ("all: offset u16 -> sized[big] (LINK)[*]", true),
  ("all: offset u16 -> (LINK)[n]", false),
  ("all: offset u16 -> (LINK)[*]", false),
  ("all: offset u16 -> (LINK)[999]", false),
  ("all: offset u16 -> sized[999] (LINK)[*]", false),
  ("all: offset u16 -> (LINK)[big], same: offset u16 -> (LINK)[999]", false),
  ("same: offset u16 -> (LINK)[999], all: offset u16 -> (LINK)[big]", false),
  ("all: offset u16 -> sized[big] (LINK)[*], same: offset u16 -> sized[999] (LINK)[*]", false),
]

// Each link in the table is null, or points outside the file, or starts a chain of nodes.
test "a wild list's offsets are followed in order, as far as the limit" (seed: u64) {
  (written, is_wild) = each(tables)
  var rng = random.new(seed), bytes = List.filled(8, u8(0)), links = List<u8>()
  (count, limit) = (rng.between(1, 8), rng.between(1, 40))

  var expected = Map<Int, Text>(), in_table = List<Text>(), behind = 0
  for _ in 0..count {
    if rng.chance(0.3) {
      is_null = rng.chance(0.5)
      links.put_le16(if is_null { 0 } else { 0xffff })
      in_table.push(if is_null { "null" } else { "outside" })
      continue
    }

    links.put_le16(u16(bytes.size))
    var is_read = not is_wild or behind < limit
    in_table.push(if is_read { "followed" } else { "left" })
    for nodes_left in reverse 0..rng.between(1, 3) {
      len = rng.below(6)
      bytes.push(u8(len))
      bytes.grow_by(len, 0)
      if is_read {
        behind += 4 + len
        is_read = not is_wild or behind < limit
        expected[bytes.size] = if nodes_left == 0 {
          "null"
        } else if is_read {
          "followed"
        } else {
          "left"
        }
      }

      bytes.put_le16(u16(if nodes_left == 0 { 0 } else { bytes.size + 2 }))
    }
  }

  for index, outcome in in_table { expected[bytes.size + 2 * index] = outcome }
  header = [999, count + 1, bytes.size, bytes.size].flat_map(each => copy u16(each).le_bytes()[..])
  source = """
    big: u16, n: u16, {written}
    record Entry \{ link: LINK }
    record Node \{ len: u8, data: u8[len], next: LINK }
    """
  file = decoded(
    source.replace("LINK", "offset u16 nullable -> Node"),
    concat([header, bytes[8..], links]),
    behind_limit: limit,
  )

  var found = outcomes(file)
  found.retain((at, _) => at >= 8)
  expect found == expected
}
