// Lists the top-level fields and their types.
fn described(source: Str) -> Text {
  parsed = parse(source)
  members = parsed.records[parsed.top_record()].members
  members.map(member => "{member.name}: {parsed.type_name(member.type_id)}").join(", ")
}

fn mistake(source: Str) -> Text {
  _ = parse(source) catch e { return "{e.line}:{e.column}: {e.message}" }
  "none"
}

test "numbers are little-endian unless the layout or the type says otherwise" {
  expect described("a: u8 b: i24 c: u64be d: f32") == "a: u8, b: i24le, c: u64be, d: f32le"
  expect described("endian big\na: u16, b: u16le  # a comment") == "a: u16be, b: u16le"
}

test "a count is a number, a field, a sum of products, or the rest of the file" {
  expect described("n: u8 a: text[0x10] b: bytes[n*2-1] c: cstring[n][*]")
    == "n: u8, a: text[16], b: bytes[n * 2 - 1], c: cstring[n][*]"
}

test "a record may be used before it's defined" {
  expect described("h: Head rows: Row[h.n] record Head \{ n: u8 } record Row \{ cells: u8[h.n] }")
    == "h: Head, rows: Row[h.n]"
}

test "parentheses tell a list of offsets from an offset to a list" {
  expect described("a: offset u16 -> u8[2] b: (offset i8 nullable from here -> u8)[2]")
    == "a: u16le -> u8[2], b: (i8 from here -> u8)[2]"
}

test "an offset may come before its count" {
  expect mistake("a: offset u8 -> u8[n] n: u8") == "none"
}

test "a keyword may name a field" {
  expect described("record: u8 endian: u8 offset: u8") == "record: u8, endian: u8, offset: u8"
}

test "a mistake is reported where it is" {
  expect mistake("a: u8\nb: u33") == "2:4: there's no type named u33"
  expect mistake("a: u8 a: u8") == "1:7: there's already a field named a"
  expect mistake("1a: u8") == "1:1: a field's name can't start with a digit"
  expect mistake("a: u8[n]") == "1:7: there's no field named n"
  expect mistake("n: u8 a: u8[n.m]") == "1:13: there's no field named n.m"
  expect mistake("a: u8[n] n: u8") == "1:7: n has to come before the field that it counts"
  expect mistake("n: f32 a: u8[n]") == "1:14: n isn't an integer"
  expect mistake("a: u8[1z]") == "1:7: 1z isn't a 64-bit number"
  expect mistake("a: u8 endian big") == "1:7: endian has to come before every field"
  expect mistake("record A \{} record A \{}") == "1:20: there's already a type named A"
  expect mistake("record u8 \{}") == "1:8: there's already a type named u8"
  expect mistake("a: file") == "1:4: the name file is kept for the top level"
  expect mistake("record A \{ a: u8") == "1:17: expected a field or }"
  expect mistake("a: offset f32 -> u8") == "1:11: expected an integer type"
  expect mistake("a: offset u8 b: u8") == "1:14: expected nullable, circular, from or ->"
  expect mistake("a: {"(".repeat(500)}").ends_with("this type is nested too deeply")
}

test "a damaged layout is read or refused, without a panic" (at: u8, removed: u8, added: Text) {
  source = "endian big n: u8 a: (offset u16 from here -> R)[n * 2] record R \{ t: text[n - 1] }"
  start = Int(at) % source.size
  _ = mistake("{source[..start]}{added}{source[min(start + removed, source.size)..]}")
}

test "a mistake in a choice is reported where it is" {
  (source, message) = each(
    (`t: u8, v: match t { }`, "1:21: a choice needs at least one case"),
    (`t: u8, v: match t { 1: u8, 0x1: u16 }`, "1:28: there's already a case for 0x1"),
    (`t: cstring, v: match t { "A": u8, "\x41": u8 }`, `1:35: there's already a case for "\x41"`),
    (`t: u8, v: match t { "A": u8 }`, "1:21: a label for t has to be a number"),
    (`t: text[1], v: match t { 1: u8 }`, "1:26: a label for t has to be quoted"),
    (`t: f32, v: match t { 1: u8 }`, "1:18: t isn't an integer, a text or a cstring"),
    (`t: bytes[1], v: match t { "A": u8 }`, "1:23: t isn't an integer, a text or a cstring"),
    (`t: u8, v: match t { else: u8, 1: u8 }`, "1:31: expected }, since else has to be last"),
    (`t: u8, v: match t { one: u8 }`, "1:21: expected a 64-bit number, a quoted label, else or }"),
    (`t: cstring, v: match t { "\x4": u8 }`, `1:27: expected \x and two hexadecimal digits`),
    (`t: cstring, v: match t { "A`, "1:28: expected a closing quote"),
    (`v: match t { 1: u8 }, t: u8`, "1:10: t has to come before the field that it chooses"),
  )
  expect mistake(source) == message
}

test "no count or tag may name a choice or anything in one" {
  user = each(" text[h.n]", " text[h]", `match h.n { 1: u8 }`)
  expect mistake("t: u8, h: match t \{ 1: H }, s:{user} record H \{ n: u8 }")
    == "1:37: h is a choice, so no count or tag can name it or anything in it"
}

test "fields and records may be named match or else" {
  expect described(`match: match else: else a: match[2] b: match record match {} record else {}`)
    == "match: match, else: else, a: match[2], b: match"
  expect described(
    `record: u8 v: match record { 1: match else: else } record match {} record else {}`
  ) == `record: u8, v: match record {…}`
}

test "a window holds the whole type that follows" {
  expect described("n: u8 a: sized[n + 1] u8[2] b: (sized[2] (u8))[n]")
    == "n: u8, a: sized[n + 1] u8[2], b: (sized[2] u8)[n]"
  expect mistake("a: sized[*] u8") == "1:9: a window's size can't be *"
}

test "fields and records may be named sized" {
  source = `
    sized: sized[2] a: sized[*], b: sized[1][2] c: sized d: sized[3]
    record sized { e: (sized[0]) f: sized[0] }
    `
  expect described(source) == "sized: sized[2], a: sized[*], b: sized[1][2], c: sized, d: sized[3]"
  expect described(`a: sized[2] record b: sized[2] sized record record {} record sized {}`)
    == "a: sized[2] record, b: sized[2] sized"
}
