// Picks a choice's case by the tag that has been decoded.
import ./counts
import ./document { Document, FieldId }
import ./layout { Case, Choice, Label }

// Returns none if the tag hasn't been read in full.
pub fn find_tag(file: Document, choice: Choice, scope: FieldId) -> FieldId? {
  tag = try counts.find(file, choice.tag, scope)
  if file.fields[tag].is_complete() { tag } else { none }
}

// The position of the case to read, if the tag has been read and there's one for it.
pub fn pick(file: Document, choice: Choice, scope: FieldId) -> Size? {
  find_case(file, choice.cases, try find_tag(file, choice, scope))
}

fn find_case(file: Document, cases: [Case], tag: FieldId) -> Size? {
  cases.find_where(case => case.label is some(label) and equals(file, tag, label))
    else cases.find_where(case => case.label is none)
}

fn equals(file: Document, tag: FieldId, label: Label) -> Bool {
  bytes = file.bytes_of(tag)
  match label {
    :number(number) => file.integer(tag) == number
    :text(text) if file.type_of(tag) is :cstring => bytes[..bytes.size - 1] == text
    :text(text) => bytes == text
  }
}
