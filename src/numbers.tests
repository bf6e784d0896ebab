fn shown(bytes: [u8], is_signed: Bool, order: Order) -> Text {
  "{IntFormat { width: Width(bytes.size), is_signed, order }.read(bytes)}"
}

test "the byte order says which end is lowest" {
  expect shown([1, 2, 3], false, :little) == "197121"
  expect shown([1, 2, 3], false, :big) == "66051"
}

test "the sign is in the highest byte" {
  expect shown([0x00, 0x80], true, :little) == "-32768"
  expect shown([0x00, 0x80], true, :big) == "128"
  expect shown([0xff, 0xff, 0xfe], true, :big) == "-2"
}

test "64-bit integers keep every digit" {
  expect shown([0xff; 8], false, :big) == "18446744073709551615"
  expect shown([0xff; 8], true, :big) == "-1"
  expect shown([0x80, 0, 0, 0, 0, 0, 0, 0], true, :big) == "-9223372036854775808"
  expect shown([1, 0, 0, 0, 0, 0, 0x20, 0], false, :little) == "9007199254740993"
}

test "it reads what the standard library writes" (number: u64) {
  expect shown(number.le_bytes(), false, :little) == "{number}"
  expect shown(number.be_bytes(), false, :big) == "{number}"
}

test "a float is shown in its own precision" {
  expect FloatFormat { is_double: false, order: :big }.show([0x3d, 0xcc, 0xcc, 0xcd]) == "0.1"
  expect FloatFormat { is_double: true, order: :little }.show([0, 0, 0, 0, 0, 0, 4, 0xc0]) == "-2.5"
}

test "a finite float reads back from its text with every bit" (drawn: u64, order: Order) {
  (sign, rest) = (u64(each(0, 1)) << 63, each(u64(0), drawn >> 1))
  (double, single) = (sign | rest, u32((sign | rest) >> 32))
  if F64.from_bits(double).is_finite() {
    bytes = if order is :big { double.be_bytes() } else { double.le_bytes() }
    expect FloatFormat { is_double: true, order }.show(bytes).to_float()?.bits() == double
  }

  if F32.from_bits(single).is_finite() {
    bytes = if order is :big { single.be_bytes() } else { single.le_bytes() }
    expect FloatFormat { is_double: false, order }.show(bytes).to_f32()?.bits() == single
  }
}

test "a typed number is decimal or hexadecimal, up to 64 bits" {
  expect parse_integer("12") == 12 and parse_integer("-0x1F") == -31
  expect parse_integer("18446744073709551615") == 0xffff_ffff_ffff_ffff
  expect parse_integer(each("", "-", "0x", "--1", "1f", "1.5", "18446744073709551616")) is none
}
