import random
import ./describe
import ./helpers { decoded }
import ./viewer { Viewer, wide_screen }

// Lists where a search stops, from the start of the file until it comes round again.
fn stops(source: Str, bytes: [u8], typed: Str) -> List<Int> {
  atlas = Atlas.new(decoded(source, bytes))
  var found = List<Int>(), cursor = Spot { at: atlas.file.last_byte(), field: none }
  while find(atlas, parse(typed), cursor, :forward) is some(spot) and not found.has(spot.at) {
    found.push(spot.at)
    cursor = spot
  }

  found
}

test "a number is found in fields of any size and byte order" {
  expect stops("a: u16 b: u32be c: u16be", [2, 1, 0, 0, 1, 2, 2, 1], each("258", "0x102")) == [0, 2]
  expect stops("a: u8 b: i8 c: i16", [255; 4], "-1") == [1, 2]
}

test "a large integer has to match in every digit" {
  expect stops("a: u64", [255; 8], "18446744073709551615") == [0]
  expect stops("a: u64", [255; 8], "18446744073709551614") == []
  expect stops("a: u64", u64(1 << 53).le_bytes(), "9007199254740993.0") == []
}

test "a number with a point is rounded to an f64, and hexadecimal is a value and not bits" {
  (source, bytes) = ("pad: u8, gold: u16, a: i32", [u8(0), 0xe2, 4, 0xff, 0xff, 0xff, 0xff])
  expect stops(source, bytes, "1250.0000000000001") == [1] and stops(source, bytes, "-1") == [3]
  expect stops(source, bytes, each("1250.001", "0xffffffff")) == []
}

test "a float is matched in its own precision" {
  expect stops("a: f32be b: f32be", [0x40, 0x40, 0, 0, 0x3d, 0xcc, 0xcc, 0xcd], "0.1") == [4]
  expect stops("a: f32be b: u8", [0x40, 0x40, 0, 0, 3], "3") == [0, 4]
}

test "negative zero is shown with its sign, and a search for 0 finds both zeros" {
  bytes = concat([[u8(0), 0, 0, 0x80], List.filled(11, u8(0)), [u8(0x80)]])
  var viewer = Viewer.new("a: f32, b: f32, c: f64", bytes, wide_screen)
  for (keys, name, value) in [("/0\r", "b", "0"), ("n", "c", "-0"), ("n", "a", "-0")] {
    screen = viewer.press(keys)
    expect screen.contains("Field {name} ") and screen.contains("{name}: {value}")
    expect screen.lines().first_where(line => line.starts_with("Value "))?.trim() == "Value {value}"
  }
}

test "a value is found in floats and in integers, however it's written" {
  bytes: List<u8> = [0x44, 0x9c, 0x40, 0, 0x04, 0xe2]
  expect stops("a: f32be b: u16be", bytes, each("1250", "0x4e2", "1250.0", "+1250", "1.25e3"))
    == [0, 4]
}

test "every way to write a whole number finds every kind of field that holds it" (number: i16) {
  var bytes = List<u8>()
  bytes.put_le16(u16.wrap(number))
  bytes.put_be64(u64.wrap(number))
  bytes.put_le32(F32(number).bits())
  bytes.put_be64(F64(number).bits())

  (sign, size) = (if number < 0 { "-" } else { each("", "+") }, Int(number).abs())
  digits = each("{size}", "0x{size.hex(1)}", "{size}.0", "{size}0e-1")
  source = "a: i16 b: i64be c: f32 d: f64be"
  expect stops(source, bytes, "{sign}{digits}") == [0, 2, 10, 14]
  expect stops(source, bytes, "{sign}{size}.5") == []
}

// Half of the floats have every bit of the exponent set, and many have no fraction.
fn drawn_float(edit rng: random.Rng, width: Int) -> List<u8> {
  fraction_bits = if width == 4 { 23 } else { 52 }
  fraction = (u64(1) << fraction_bits) - 1
  var bits = rng.next()
  if rng.chance(0.5) { bits |= (u64.max_value() >> (65 - 8 * width)) & ~fraction }
  if rng.chance(0.4) { bits &= ~fraction | u64(rng.below(2)) }
  copy bits.le_bytes()[..width]
}

test "a search for a float as it's shown finds each that's shown that way" (seed: u64) {
  var rng = random.new(seed), source = "", bytes = List<u8>()
  for index in 0..12 {
    (width, is_big) = (4 * rng.between(1, 2), rng.chance(0.5))
    source.add(" x{index}: f{8 * width}{if is_big { "be" } else { "le" }}")
    stored = drawn_float(edit rng, width)
    bytes.append(if is_big { stored.reversed() } else { stored })
  }

  atlas = Atlas.new(decoded(source, bytes))
  shown = atlas.leaves.map(id => (Int(atlas.file.fields[id].start), describe.value(atlas.file, id)))
  for (_, value) in shown {
    alike = shown.filter(((_, each)) => each == value).map(((at, _)) => at)
    found = stops(source, bytes, value)

    // A number also finds the floats of the other size that it rounds to.
    expect if value is "NaN" | "Infinity" | "-Infinity" {
      found == alike and stops(source, bytes, "\"{value}\"") == []
    } else {
      alike.all(at => found.has(at))
    }
  }
}

test "a search finds NaN and the infinities, in floats and as text" {
  bytes: List<u8> = [
    1, 0, 0, 0xc0, 0x7f, 0xff, 0xf8, 0, 0, 0, 0, 0, 1, 0, 0, 0x80, 0x7f, 0, 0, 0x80, 0xff, 'N', 'a',
    'N',
  ]
  (typed, names) = each(("NaN", "absa"), (`"NaN"`, "ss"), ("Infinity", "cc"), ("-Infinity", "dd"))
  var viewer =
    Viewer.new("pad: u8, a: f32, b: f64be, c: f32, d: f32, s: text[3]", bytes, wide_screen)
  for index, name in names.char_list() {
    screen = viewer.press(if index == 0 { "/{typed}\r" } else { "n" })
    expect screen.contains("Field {name} ")
    expect screen.contains("only match") == (index > 0 and names.size == 2)
  }
}

test "other spellings of NaN and the infinities are only text" {
  bytes = concat([u32(0x7fc0_0000).le_bytes(), u32(0x7f80_0000).le_bytes()])
  expect stops(
    "a: f32, b: f32",
    bytes,
    each("nan", "-NaN", "inf", "infinity", "+Infinity", "1e999"),
  ) == []
}

test "an integer is also found where nothing is explained" {
  expect stops("a: u8[2]", [2, 1, 0, 2, 1, 0, 1, 2], "258") == [3, 6]
  expect stops("", [0, 0x38, 0xff], "-200") == [1]
}

test "text, bytes and names are found" {
  expect stops("a: text[2]", "ab12ab", each("ab", `"ab"`, "x:61 62")) == [0, 4]
  expect stops("a: text[2]", "ab12ab", `"12"`) == [2]
  expect stops(`rs: R[2] record R { x: u8 y: u8 }`, [0; 4], ".y") == [1, 3]
}

test "a search stops at each of two matches that start at one byte" {
  var viewer = Viewer.new("a: offset u8 -> u8 b: offset u8 -> u16", [2, 2, 5, 0], wide_screen)
  expect viewer.press("/5\r").contains("Field a→")
  screen = viewer.press("n")
  expect screen.contains("Field b→") and not screen.contains("only match")
}

test "a query that can't be used is refused" {
  expect parse(each("", " ", `""`, "x: ")) fails :empty
  expect parse(each("x:1", "x:zz")) fails :bad_hex
}

test "a search agrees with trying one byte after another" (
  bits: List<Bool>,
  first: Bool,
  more: List<Bool>,
  place: u8,
  direction: Direction,
) {
  bytes = ([first] + bits).map(bit => u8(Int(bit)))
  pattern = ([first] + more.first_items(2)).map(bit => u8(Int(bit)))
  cursor = Int(place) % bytes.size
  step = if direction is :forward { 1 } else { -1 }
  tried = List.filled_by(bytes.size, index => (cursor + step * (index + 1)).floor_mod(bytes.size))
  from = Spot { at: cursor, field: none }
  found = find(Atlas.new(decoded("", bytes)), :bytes(pattern), from, direction)
  expect found.map(spot => Int(spot.at))
    == tried.first_where(at => bytes[at..].starts_with(pattern))
}
