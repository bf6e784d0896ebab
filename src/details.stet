// The lines about the field under the cursor: its name, value, enclosing records and problems.
import extra/tui { Run }
import ./browser { Browser }
import ./describe
import ./document { Document, FieldId }
import ./palette
import ./numbers

pub const height = 6

// More than any screen has room for, in a chain of offsets that may be millions long.
const max_records = 16

pub fn lines(browser: Browser) -> List<List<Run>> {
  // The second line has an integer's exact value, after its heading.
  claim if browser.spot.field is some(id)
      and browser.atlas.file.is_closed(id)
      and browser.atlas.file.stored_integer(id) is some(stored) {
    result.size > 1 and result[1].size > 1 and result[1][1].text == signed_decimal(stored)
  }

  file = browser.atlas.file
  id = browser.spot.field else return unexplained_lines(file, browser.spot.at)
  field = file.fields[id]
  extent = "{describe.byte_count(field.end - field.start)} at {describe.address(field.start)}"
  var shown: List<List<Run>> = [
    [
      heading("Field"),
      Run { text: describe.path(file, id), style: palette.strong },
      Run { text: "  {file.layout.type_name(field.type_id)}, {extent}" },
    ],
    [
      heading("Value"),
      Run { text: describe.value(file, id), style: palette.strong },
      Run { text: aside(file, id) },
    ],
    [heading("In"), Run { text: enclosing(file, id) }],
  ]

  // One claimant alone is no conflict. It may be a part of the record or the list that's selected.
  claimants = browser.atlas.claimants(browser.spot.at)
  others = claimants.filter(other => other != file.original(id))
  if field.end > field.start and claimants.size > 1 and others.first() is some(other) {
    more = if others.size > 1 { " and {others.size - 1} more" } else { "" }
    text = "claimed by {describe.path(file, other)}{more} (o switches)"
    shown.push([heading("Also"), Run { text, style: palette.warning_text }])
  }

  for problem in file.problems_at(id).first_items(height - shown.size) {
    shown.push([
      heading("Flag"),
      Run { text: describe.problem(file, problem), style: palette.problem_text },
    ])
  }

  shown
}

fn heading(text: Str) -> Run { Run { text: text.pad_end(6), style: palette.muted } }

fn unexplained_lines(file: Document, at: Size) -> List<List<Run>> {
  byte = file.bytes.get(at) else return []
  [
    [heading("Field"), Run { text: "none: nothing explains this byte" }],
    [heading("Value"), Run { text: "{byte}  (0x{byte.hex(2)})" }],
  ]
}

// What follows a value: an integer's bits, or where an offset leads.
fn aside(file: Document, id: FieldId) -> Text {
  if file.type_of(id) is :int(format) and file.fields[id].is_complete() {
    return "  (0x{numbers.unsigned(file.bytes_of(id), format.order).hex(2 * format.width)})"
  }

  match file.destination(id) {
    some(:target(target)) => "  → {describe.address(file.fields[target].start)} (Enter follows)"
    some(:null) => "  (null)"
    some(:broken) | none => ""
  }
}

// The records around a field, from the inside out, going back through the offsets that led to it.
fn enclosing(file: Document, id: FieldId) -> Text {
  claim terminates

  var names = List<Text>(), current = id
  while file.fields[current].parent is some(parent) and parent != file.top() {
    if names.size == max_records { return "{names.join(" ‹ ")} ‹ …" }
    if file.type_of(parent) is :record(record) {
      names.push(
        "{file.layout.records[record].name} at {describe.address(file.fields[parent].start)}"
      )
    }

    current = parent
  }

  names.push("file")
  names.join(" ‹ ")
}
