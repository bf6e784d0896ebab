// Finds values, text, bytes and fields' names.
import codec
import ./atlas { Atlas }
import ./browser { Spot }
import ./document { Document, FieldId }
import ./numbers

// A float that isn't finite is shown as a word, which is also sought as text.
pub type Query = number(Number) | float_word(Text, Number) | bytes(List<u8>) | field_named(Text)

// What was typed, as each kind of field would hold it. 0.1 is a different number in an f32.
pub data Number { integer: i128?, single: F32?, double: F64? }

pub type Direction = forward | backward

pub table BadQuery | message: Str {
  empty            | "Press / and type something to search for."
  bad_hex          | "After x: write pairs of hexadecimal digits."
}

pub fn parse(typed: Str) -> Query {
  text = typed.trim()
  if text is "" | `""` | "x:" { fail BadQuery.empty }
  if text.strip_prefix(`"`) is some(rest) and rest.strip_suffix(`"`) is some(quoted) {
    return :bytes(copy quoted.bytes)
  }

  if text.strip_prefix("x:") is some(digits) {
    return :bytes(codec.from_hex(digits.replace(" ", "")) else fail BadQuery.bad_hex)
  }

  if text is "NaN" | "Infinity" | "-Infinity" and text.to_inf_or_nan() is some(value) {
    return :float_word(text, Number { integer: none, single: F32(value), double: value })
  }

  if parse_number(text) is some(number) { return :number(number) }
  if text.strip_prefix(".") is some(name) { :field_named(name) } else { :bytes(copy text.bytes) }
}

// From here on, a float may have been rounded to a different integer.
const first_inexact = 1 << 53

fn parse_number(text: Str) -> Number? {
  if numbers.parse_integer(text) is some(integer) {
    decimal = "{integer}"
    return Number { integer, single: decimal.to_f32(), double: decimal.to_float() }
  }

  double = try text.to_float()
  whole = if double == double.floor() {
    double.to_int(1 - first_inexact, first_inexact - 1)
  } else {
    none
  }

  Number { integer: whole.map(value => i128(value)), single: text.to_f32(), double }
}

// Returns the nearest match beyond the cursor, going round at the end of the file.
pub fn find(atlas: Atlas, query: Query, cursor: Spot, direction: Direction) -> Spot? {
  file = atlas.file
  if file.bytes.is_empty() { return none }

  var nearest = Nearest { cursor, direction }
  match query {
    :bytes(pattern) => nearest.offer_bytes(file.bytes, pattern, _ => true)
    :field_named(name) => for id: FieldId, _ in file.fields {
      if file.member_of(id)?.name == name { nearest.offer(file.first_byte(id), id) }
    }
    :float_word(word, number) => {
      nearest.offer_fields(atlas, number)
      nearest.offer_bytes(file.bytes, word.bytes, _ => true)
    }
    :number(number) => {
      nearest.offer_fields(atlas, number)

      // The value may also be in bytes that the layout doesn't describe yet.
      for pattern in encodings(number) {
        nearest.offer_bytes(file.bytes, pattern, at => {
          atlas.coverage.statuses[at..at + pattern.size].all(status => status is :unexplained)
        })
      }
    }
  }

  nearest.found
}

fn holds(file: Document, id: FieldId, number: Number) -> Bool {
  if file.type_of(id) is :float(format) and file.fields[id].is_complete() {
    typed = if format.is_double { number.double } else { number.single.map(single => F64(single)) }
    (wanted, value) = (typed else return false, format.read(file.bytes_of(id)))
    return value == wanted or (value.is_nan() and wanted.is_nan())
  }

  number.integer is some(wanted) and file.integer(id) == wanted
}

// An integer's bytes in both orders, in the smallest usual size that holds it.
fn encodings(number: Number) -> List<List<u8>> {
  value = number.integer else return []
  lowest_first = u64.wrap(value).le_bytes()
  for width in [1, 2, 4, 8] {
    format = numbers.IntFormat { width: numbers.Width(width), is_signed: value < 0, order: :little }
    if format.read(lowest_first[..width]) == value {
      return [copy lowest_first[..width], lowest_first[..width].reversed()]
    }
  }

  []
}

// Whether a search gets from one spot to the other without going round the end of the file. Fields
// that start at the same byte come in the order that they were decoded.
pub fn Direction.leads(self, from: Spot, to: Spot) -> Bool {
  (earlier, later) = if self is :forward { (from, to) } else { (to, from) }
  if earlier.at != later.at { return earlier.at < later.at }
  earlier.field is some(one) and later.field is some(other) and one < other
}

type Nearest { cursor: Spot, direction: Direction, found: Spot? = none }

// The cursor's own spot is the furthest, so that repeating a search moves on.
fn Nearest.is_nearer(self, one: Spot, other: Spot) -> Bool {
  is_ahead = @direction.leads(@cursor, one)
  if is_ahead == @direction.leads(@cursor, other) { @direction.leads(one, other) } else { is_ahead }
}

fn Nearest.offer(edit self, at: Size, field: FieldId?) {
  spot = Spot { at, field }
  if @found is some(best) and not @is_nearer(spot, best) { return }
  @found = spot
}

fn Nearest.offer_fields(edit self, atlas: Atlas, number: Number) {
  for id in atlas.leaves {
    if holds(atlas.file, id, number) { @offer(atlas.file.first_byte(id), id) }
  }
}

// Offers the first match on each side of the cursor.
fn Nearest.offer_bytes(edit self, bytes: [u8], pattern: [u8], accepts: fn(Size) -> Bool) {
  split = if @direction is :forward { @cursor.at + 1 } else { @cursor.at }
  for side in [(0, split), (split, bytes.size)] {
    var start = side.0, end = side.1
    while start < end {
      window = bytes[start..min(end - 1 + pattern.size, bytes.size)]
      index = if @direction is :forward {
        window.find_bytes(pattern)
      } else {
        window.find_last_bytes(pattern)
      }

      at = start + (index else break)
      if accepts(at) {
        @offer(at, none)
        break
      }

      if @direction is :forward { start = at + 1 } else { end = at }
    }
  }
}
