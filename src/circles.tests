import ./describe
import ./helpers { decoded }

const chain = `first: offset u8 -> Node record Node { next: offset u8 nullable -> Node }`

// The paths of the offsets that are flagged for closing a circle.
fn closers(source: Str, bytes: [u8]) -> List<Text> {
  file = decoded(source, bytes)
  file.problems.filter(each => each.fault is :circular).map(each => describe.path(file, each.field))
}

test "the offset that closes a circle is flagged" {
  expect closers(chain, [1, 1]) == ["first→next"]
  expect closers(chain, [1, 2, 3, 2]) == ["first→next→next→next"]
  expect closers(chain, [1, 2, 3, 0]) == []
}

test "an offset that's declared circular isn't" {
  source = `first: offset u8 -> N record N { next: offset u8 nullable -> N back: offset u8 nullable circular -> N }`
  expect closers(source, [1, 3, 0, 0, 1]) == []
  expect closers(source, [1, 3, 0, 1, 1]) == ["first→next→next"]
}

test "a circle that's only reached through such an offset is" {
  source = `first: offset u8 circular -> N record N { next: offset u8 -> N }`
  expect closers(source, [1, 2, 1]) == ["first→next→next"]
}

test "a circle may pass through a record's part" {
  source = `a: offset u8 -> Inner record Inner { up: offset u8 -> Outer } record Outer { x: u8 inner: Inner }`
  expect closers(source, [2, 0, 1]) == ["a→up"]
}

test "every graph of three nodes is flagged exactly if it has an endless walk" {
  source = `first: offset u8 -> N record N { next: (offset u8 nullable -> N)[2] }`
  addresses: [u8; 4] = [0, 1, 3, 5]
  for choice in 0..4096 {
    bytes = concat([[u8(1)], List.filled_by(6, slot => addresses[(choice >> (2 * slot)) & 3])])
    var reached: List<u8> = [1]
    for _ in 0..3 {
      reached = reached.flat_map(at => bytes[at..at + 2].filter(next => next != 0))
    }

    expect closers(source, bytes).is_empty() == reached.is_empty()
  }
}
