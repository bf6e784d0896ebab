import ./describe
import ./helpers { claims, decoded }

test "gaps are unexplained, and overlaps are doubly claimed" {
  source = "a: offset u8 -> u16 b: offset u8 -> text[2]"
  expect claims(decoded(source, [3, 4, 0, 0, 0, 0, 0])) == "1101210"
}

test "offsets to one record don't claim it twice" {
  source = `a: offset u8 -> R b: offset u8 -> R c: offset u8 -> R[2] record R { x: u8 }`
  expect claims(decoded(source, [4, 4, 3, 0, 0])) == "11111"
}

test "a list that runs into another of the same type does" {
  source = `one: offset u8 -> R a: offset u8 -> R[2] b: offset u8 -> R[2] record R { x: u8 }`
  expect claims(decoded(source, [4, 3, 4, 0, 0, 0])) == "111121"
}

test "a length that runs past the end explains nothing" {
  expect claims(decoded("n: u8 t: text[n]", [9, 0, 0])) == "100"
}

test "the smallest claimant comes first" {
  atlas = Atlas.new(decoded("at: offset u8 -> u8 all: bytes[*]", [2, 0, 0, 0]))
  expect atlas.claimants(2).map(id => describe.path(atlas.file, id)) == ["at→", "all"]
}

test "the index finds the same claimants as a scan of every field" (steps: List<u8>) {
  source = `n: u8 all: (offset u8 -> R)[n] record R { n: u8 t: text[n] s: offset u8 -> cstring }`
  atlas = Atlas.new(decoded(source, steps.map(step => u8(Int(step) % (steps.size + 1)))))
  for at in 0..steps.size {
    scanned = atlas.file.fields.count(field => {
      field.start <= at < field.end
        and atlas.file.layout.types[field.type_id] is :int(_) | :text(_) | :offset(_) | :cstring
    })

    expect atlas.claimants(at).size == scanned
      and Int(atlas.coverage.statuses[at]) == min(scanned, 2)
  }
}

test "the index finds long leaves among many blocks of short ones" (starts: List<u16>, at: u16) {
  source = "all: (offset u16 -> bytes[700])[{starts.size}], xs: u8[*]"
  table_size = 2 * starts.size
  bytes = starts.flat_map(start => copy (start % 1500).le_bytes()[..]) + List.filled(2200, u8(0))
  atlas = Atlas.new(decoded(source, bytes))
  place = table_size + at % 2200
  over =
    Set.of(starts.map(start => Int(start % 1500)).filter(start => start <= place < start + 700))
  expect atlas.claimants(place).size == 1 + over.size
}

test "an index into a list that's cut off doesn't claim its last item twice" {
  source = `one: offset u8 -> R all: offset u8 -> R[2] record R { x: u16 }`
  expect claims(decoded(source, [4, 2, 0, 0, 0])) == "11111"
}
