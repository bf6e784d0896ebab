import random
import ./atlas { Atlas }
import ./browser { Browser }
import ./describe
import ./helpers { decoded }
import ./sketch { Count, sketches }

// One character for each byte: how many fields claim it.
fn claims(take file: Document) -> Text {
  Atlas.new(file).coverage.statuses.map(status => "{Int(status)}").join("")
}

fn flagged(file: Document) -> List<Text> {
  file.problems.map(problem => describe.path(file, problem.field))
}

fn pointing_at(first: Str, second: Str) -> Text {
  """
    a: A, b: B
    record A \{ size: u8, s: offset u8 -> {first} }
    record B \{ length: u8, s: offset u8 -> {second} }
    """
}

test "strings and lists are one field if their counts come to the same" {
  (first, second) = each(
    ("text[size]", "text[length]"),
    ("text[size]", "text[3]"),
    ("text[2 * size - 3]", "text[1 + 2]"),
    ("u8[size]", "u8[length]"),
  )
  file = decoded(pointing_at(first, second), [3, 4, 3, 4, 'a', 'b', 'c'])
  expect file.problems.is_empty() and claims(file) == "1111111"

  var browser = Browser.new(file)
  browser.move_to(each(1, 3))
  browser.follow()
  expect browser.spot.at == 4
}

test "all else about them has to agree, and so do the counts" {
  second = each("bytes[length]", "text[*]", "u8[length]")
  expect claims(decoded(pointing_at("text[size]", second), [3, 4, 3, 4, 'a', 'b', 'c']))
    == "1111222"
  source = pointing_at("text[size]", "text[length]")
  expect claims(decoded(source, [3, 4, 2, 4, 'a', 'b', 'c'])) == "1111221"
}

test "a shared string that runs past the end flags each count and offset" {
  file = decoded(pointing_at("text[size]", "text[length]"), [9, 4, 9, 4, 'a', 'b', 'c'])
  expect flagged(file) == ["a.size", "a.s", "b.length", "b.s"]
}

test "adding 0 to some of the counts changes neither the map nor the flags" (seed: u64) {
  var rng = random.new(seed)
  for sketch in sketches(seed, 100) {
    var other = copy sketch
    for edit members in other.records {
      for edit member in members {
        member.shape = member.shape.recounted(count => {
          if rng.chance(0.5) { count } else { Count { terms: count.terms + Count.of(0).terms } }
        })
      }
    }

    (file, respelled) =
      (decoded(sketch.source(), sketch.bytes), decoded(other.source(), other.bytes))
    expect respelled.problems == file.problems and claims(respelled) == claims(file)
  }
}
