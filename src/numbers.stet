// How numbers are stored in a file.

pub table Order | suffix: Str {
  little        | "le"
  big           | "be"
}

// An integer's size in bytes.
pub type Width = Int where 1 <= it <= 8

pub data IntFormat { width: Width, is_signed: Bool, order: Order }
pub data FloatFormat { is_double: Bool, order: Order }

// How many different values fit in this many bytes.
spec fn value_count(width: Int) -> Int {
  claim result >= 1

  if width <= 0 { 1 } else { 256 * value_count(width - 1) }
}

// Bytes as digits in base 256. The lowest is first in little-endian order, and last in big-endian.
spec fn base_256(bytes: [u8], order: Order) -> Int {
  claim 0 <= result < value_count(bytes.size)

  if bytes.size == 0 { return 0 }
  match order {
    :little => bytes[0] + 256 * base_256(bytes[1..], order)
    :big => bytes[bytes.size - 1] + 256 * base_256(bytes[..bytes.size - 1], order)
  }
}

table modulus(width: Width) -> i128 {
  1 => 0x100
  2 => 0x1_0000
  3 => 0x100_0000
  4 => 0x1_0000_0000
  5 => 0x100_0000_0000
  6 => 0x1_0000_0000_0000
  7 => 0x100_0000_0000_0000
  8 => 0x1_0000_0000_0000_0000
}

pub fn unsigned(bytes: [u8], order: Order) -> u64 {
  require bytes.size <= 8
  claim result == base_256(bytes, order)

  if bytes.is_empty() { return 0 }
  (lowest, higher) = match order {
    :little => (bytes[0], bytes[1..])
    :big => (bytes[bytes.size - 1], bytes[..bytes.size - 1])
  }

  unsigned(higher, order) * 256 + u64(lowest)
}

// In two's complement, the upper half of the values stand for the negative numbers.
pub spec fn IntFormat.value_of(self, bytes: [u8]) -> Int {
  bits = base_256(bytes, @order)
  if @is_signed and 2 * bits >= value_count(@width) { bits - value_count(@width) } else { bits }
}

// The result is an i128 so that it holds both the largest u64 and the smallest i64.
pub fn IntFormat.read(self, bytes: [u8]) -> i128 {
  require bytes.size == @width
  claim result == @value_of(bytes)
  claim if not @is_signed { result == base_256(bytes, @order) }

  // Two's complement: it's the one number in the signed range that has these bits.
  claim if @is_signed {
    -value_count(@width) <= 2 * result < value_count(@width)
      and (result == base_256(bytes, @order)
        or result == base_256(bytes, @order) - value_count(@width))
  }

  bits = i128(unsigned(bytes, @order))
  if @is_signed and bits >= modulus(@width) / 2 { bits - modulus(@width) } else { bits }
}

// Its name in a layout, such as "u8" or "i32be".
pub fn IntFormat.name(self) -> Text {
  letter = if @is_signed { "i" } else { "u" }
  "{letter}{@width * 8}{if @width == 1 { "" } else { @order.suffix }}"
}

pub fn FloatFormat.width(self) -> Width {
  if @is_double { 8 } else { 4 }
}

pub fn FloatFormat.name(self) -> Text { "f{@width() * 8}{@order.suffix}" }

pub fn FloatFormat.read(self, bytes: [u8]) -> F64 {
  require bytes.size == @width()

  bits = unsigned(bytes, @order)
  if @is_double { F64.from_bits(bits) } else { F64(F32.from_bits(u32(bits))) }
}

// An f32 is printed as one, so that 0.1 doesn't turn into 0.10000000149011612.
pub fn FloatFormat.show(self, bytes: [u8]) -> Text {
  require bytes.size == @width()

  value = @read(bytes)
  if value == 0.0 and value.bits() != 0 { return "-0" }
  if @is_double { "{value}" } else { "{F32(value)}" }
}

// Reads a number as a user types it, such as +12, -3 or 0xFF. Its digits have to fit in 64 bits.
pub fn parse_integer(text: Str) -> i128? {
  digits = (text.strip_prefix("-") else text.trim_prefix("+")).lower_ascii()
  radix = if digits.starts_with("0x") { 16 } else { 10 }
  if digits is "" | "0x" { return none }

  var value: i128 = 0
  for digit in digits.trim_prefix("0x").bytes {
    value = value * radix + try digit.to_digit(radix)
    if value > u64.max_value() { return none }
  }

  if text.starts_with("-") { -value } else { value }
}
