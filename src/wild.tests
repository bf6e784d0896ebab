// The limit on the fields of a list whose count is wild.
import ./describe
import ./document { Document }
import ./helpers { decoded, problems }

fn count_and_zeros(count: u32, zeros: Size) -> List<u8> {
  concat([count.le_bytes(), List.filled(zeros, u8(0))])
}

fn value_of(file: Document, name: Str) -> Text? {
  describe.value(file, try file.member(file.top(), name))
}

test "a list with a wild count stops at a million fields" {
  file = decoded("n: u32, items: u8[n]", count_and_zeros(1_500_000, 1_499_999))
  expect value_of(file, "items") == "1,000,000 whole items"
  expect problems(file)
    == ["n: count runs past the end of the file—only the first 1000000 items are shown"]
}
