// What can still be read when one count, which many records and lists use, is raised past the end.
import random
import ./describe
import ./document { FieldId }
import ./helpers { decoded }

// A way to use the count `n`, which is 2 in a sound file. `words` has a character for each u16 that
// it then takes: a digit for that value, or a letter for an offset. README.md promises less for a
// count that isn't wild, so some are tried only with one that is.
data Use { written: Text, words: Text, is_wild_only: Bool = false }

const uses: List<Use> = [
  Use { written: "u16[n]", words: "00" },
  Use { written: "(offset u16 -> Blob)[n]", words: "bb" },
  Use { written: "Entry[n]", words: "bnbbnb" },
  Use { written: "Entry[n][1]", words: "bnbbnb" },
  Use { written: "offset u16 -> u16[n]", words: "x" },
  Use { written: "offset u16 -> (offset u16 -> Blob)[n]", words: "t" },
  Use { written: "sized[4] (offset u16 -> Blob)[n]", words: "bb", is_wild_only: true },
  Use { written: "sized[2 * n] u16[*]", words: "00", is_wild_only: true },
  Use { written: "sized[2 * n] (offset u16 -> Blob)[*]", words: "bb", is_wild_only: true },
  Use { written: "Tagged[5]", words: "n0n0n0n0n100", is_wild_only: true },
]

const records = `
  record Note { text: offset u16 -> cstring }
  record Blob { len: u16, data: bytes[len] }
  record Entry { a: offset u16 -> Blob, b: offset u16 -> Note, c: offset u16 -> Blob }
  record Tagged { note: offset u16 -> Note, tag: u16, v: match tag { 1: u16[n], else: text[0] } }
  `

// Adds these words, and then what their offsets lead to. A capital leads to one of the rows.
fn write(edit bytes: List<u8>, words: Str, rows: [Text]) {
  start = bytes.size
  bytes.grow_by(2 * words.size, 0)
  for index, word in words.bytes {
    value = word.to_digit(10) else bytes.size
    (bytes[start + 2 * index], bytes[start + 2 * index + 1]) = (u8(value % 256), u8(value / 256))
    match word {
      'A'..='Z' => write(edit bytes, rows[word - 'A'], rows)
      'n' => write(edit bytes, "s", rows)
      's' => write(edit bytes, "1", rows)
      'b' => write(edit bytes, "20", rows)
      'x' => write(edit bytes, "00", rows)
      't' => write(edit bytes, "bb", rows)
      else => {}
    }
  }
}

// Draws a few tables of rows. Each row has a note, and then uses the count.
fn drawn(seed: u64, is_wild: Bool) -> (Text, List<u8>) {
  var rng = random.new(seed), source = "n: u16", top = "2", rows = List<Text>()
  var declared: Text = records
  allowed = uses.filter(each => is_wild or not each.is_wild_only)
  for table_number in 0..rng.between(1, 4) {
    (usage, size) = (allowed[rng.below(allowed.size)], rng.between(1, 8))
    source.add(" t{table_number}: (offset u16 -> R{table_number})[{size}]")
    declared.add(" record R{table_number} \{ note: offset u16 -> Note, v: {usage.written} }")
    top.add("{Char(u8('A' + table_number))}".repeat(size))
    rows.push("n{usage.words}")
  }

  own = allowed[rng.below(allowed.size)]
  var bytes = List<u8>()
  write(edit bytes, "{top}n{own.words}", rows)

  // Nothing explains these. They're misread as offsets, and as the lengths of long blobs.
  for _ in 0..bytes.size { bytes.put_le16(u16(2 * rng.below(bytes.size / 4))) }
  ("{source} note: offset u16 -> Note, v: {own.written} {declared}", bytes)
}

// For the path of each offset, whether it was followed, and the type that it leads to.
fn offsets(source: Str, bytes: [u8]) -> Map<Text, (Bool, Text)> {
  file = decoded(source, bytes, spare_reads: 0)
  var found = Map<Text, (Bool, Text)>()
  for id: FieldId, _ in file.fields {
    :offset(offset) = file.type_of(id) else continue
    found[describe.path(file, id)] =
      (file.targets.has(file.original(id)), file.layout.type_name(offset.target))
  }

  found
}

test "every real offset that's shown is followed, unless its own target uses the count" (
  seed: u64,
) {
  is_wild = each(true, false)
  for round in 0..5 {
    (source, sound) = drawn(seed +% u64(round), is_wild)
    count = u16(if is_wild { 0xff00 } else { sound.size / 2 + 1 })
    shown = offsets(source, concat([count.le_bytes(), sound[2..]]))

    var lost = List<Text>()
    for path, (is_followed, target) in offsets(source, sound) {
      expect is_followed
      uses_count = target.starts_with("R") or target.ends_with("[n]")
      if not uses_count and shown.get(path)?.0 == false { lost.push(path) }
    }

    // However many rows of one table are given up, each other table shows its first.
    first_rows = shown.filter(
      (path, _) => path.starts_with("t") and path.ends_with("[0]") and not path.contains("→")
    )
    expect lost == [] and first_rows.all((_, found) => found.0)
  }
}
