// Puts fields and their problems into words.
import ./document { Document, FieldId, Problem }

// How much of a long string or a run of bytes is shown as its value.
const preview_bytes = 96

// A longer path loses its outer names, so that the screen's edge doesn't cut off the field's own.
const path_columns = 44

// A field's own part of its path, such as "gold" or "[2]".
pub fn name(file: Document, id: FieldId) -> Text {
  if file.member_of(id) is some(member) { return member.name }
  parent = file.fields[id].parent else return "file"
  if file.type_of(parent) is :offset(_) { "→" } else { "[{file.fields[id].position}]" }
}

// Such as "items[2].name", or "quests→next→title" through offsets.
pub fn path(file: Document, id: FieldId) -> Text {
  claim terminates

  var names = List<Text>(), current = id, columns = 0
  while file.fields[current].parent is some(parent) {
    dot = if file.type_of(parent) is :record(_) { "." } else { "" }
    part = "{dot}{name(file, current)}"
    columns += part.char_count()
    if columns > path_columns and not names.is_empty() { break }
    names.push(part)
    current = parent
  }

  if names.is_empty() { return name(file, id) }
  joined = names.reversed().join("").replace("→.", "→")
  "{if current == file.top() { "" } else { "…" }}{joined.trim_prefix(".")}"
}

pub fn value(file: Document, id: FieldId) -> Text {
  claim if file.is_closed(id) and file.stored_integer(id) is some(stored) {
    result == signed_decimal(stored)
  }

  field = file.fields[id]
  bytes = file.bytes_of(id)
  match file.type_of(id) {
    :record(record) => file.layout.records[record].name
    :list(_, _) if not field.is_complete() =>
      file.whole_items(id).with_noun("whole item", "whole items")
    :list(_, _) if bytes.is_empty() => "empty"
    :list(_, _) => Int(field.part_count).with_noun("item", "items")
    :choice(_) | :window(_, _) => "(unreadable)"
    _ if not field.is_complete() => "(unreadable)"
    :int(format) => "{format.read(bytes)}"
    :offset(offset) => "{offset.format.read(bytes)}"
    :float(format) => format.show(bytes)
    :text(_) => quoted(bytes)
    :cstring => quoted(bytes[..bytes.size - 1])
    :bytes(_) if bytes.is_empty() => "empty"
    :bytes(_) =>
      "{bytes.first_items(preview_bytes).map(byte => byte.hex(2)).join(" ")}{ellipsis(bytes)}"
  }
}

fn ellipsis(bytes: [u8]) -> Str {
  if bytes.size > preview_bytes { "…" } else { "" }
}

// Shows UTF-8 as it is, and escapes every byte that a terminal would hide or act on.
pub fn quoted(bytes: [u8]) -> Text {
  shown = if bytes.size > preview_bytes {
    bytes[..preview_bytes].trim_partial_char()
  } else {
    bytes
  }

  var text = "", at = 0
  while at < shown.size {
    if shown.decode_char(at) is some((char, size))
        and char >= ' '
        and not char.is_unsafe_to_print() {
      if char is '"' | '\\' { text.push('\\') }
      text.push_char(char)
      at += size
    } else {
      text.add(if shown[at] == 0 { `\0` } else { "\\x{shown[at].hex(2)}" })
      at += 1
    }
  }

  "\"{text}\"{ellipsis(bytes)}"
}

pub fn address(at: Size) -> Text { "0x{at.hex(1)}" }

pub fn byte_count(size: Int) -> Text {
  if size == 1 { "1 byte" } else { "{size.with_commas()} bytes" }
}

// What's wrong, worded to follow the flagged field's name.
pub fn problem(file: Document, flagged: Problem) -> Text {
  match flagged.fault {
    :cut_off => "cut off by {end_name(file.window_ends.get(flagged.field))}"
    :count_past_end(counted, count) =>
      "count runs past {end_name(file.window_ends.get(counted))}{shortfall(file, counted, count)}"
    :count_unmet(counted, count) =>
      "only {file.fields[counted].part_count - 1} of {count} items could be decoded"
    :count_negative(counted, count) => "negative count: {name(file, counted)} would have {count}"
    :count_overflows(counted) => "the count of {name(file, counted)} is too large to work out"
    :count_missing(count) => "its count, {count}, hasn't been decoded"
    :window_past_end(inner, size, outer_end) =>
      "size runs past {end_name(outer_end)}{window_shortfall(file, inner, size, outer_end)}"
    :window_too_small(_, size) =>
      "the data runs past the end of its window of {byte_count(Int(size))}"
    :tag_missing(tag) => "its tag, {tag}, hasn't been decoded"
    :tag_unmatched(choice) => "{name(file, choice)} has no case for {value(file, flagged.field)}"
    :too_deep => "nested too deeply to decode"
    :offset_outside(at) if at < 0 => "offset points before the start of the file, to byte {at}"
    :offset_outside(at) =>
      "offset points past the end of the file, to byte {at} of {file.bytes.size}"
    :target_past_end(target) =>
      "its data at {address(file.fields[target].start)} runs past the end of the file"
    :circular => "circular offset: following it leads back here"
    :over_budget => "not followed: offsets have already claimed the file several times over"
    :behind_wild_count(list) =>
      "not followed: reached the limit for the wild count of {path(file, list)}"
  }
}

fn end_name(window_end: Size?) -> Str {
  if window_end is none { "the end of the file" } else { "the end of the window" }
}

fn shortfall(file: Document, counted: FieldId, count: i128) -> Text {
  if file.type_of(counted) is not :list(_, _) {
    return bytes_that_fit(file, counted, count, file.window_ends.get(counted))
  }

  whole = file.whole_items(counted)
  if file.lists_at_limit.has(counted) {
    items_shown(whole)
  } else {
    ": {whole} of {count} items fit"
  }
}

// A window's size stands for the count of a `[*]` that it makes wild.
fn window_shortfall(file: Document, inner: FieldId, size: i128, outer_end: Size?) -> Text {
  if file.shortened_list(inner) is some(list) and file.type_of(list) is :list(_, :rest) {
    items_shown(file.whole_items(list))
  } else {
    bytes_that_fit(file, inner, size, outer_end)
  }
}

fn bytes_that_fit(file: Document, id: FieldId, size: i128, window_end: Size?) -> Text {
  ": {(window_end else file.bytes.size) - file.fields[id].start} of {size} bytes fit"
}

// For a list that stopped at the limit. With a dash, a million items just fit in 80 columns.
fn items_shown(count: Int) -> Text {
  "—only the first {if count == 1 { "item is" } else { "{count} items are" }} shown"
}
