// Picks a choice's case by the tag that has been decoded.
import ./counts
import ./document { Document, FieldId }
import ./layout { Case, Choice, Label }

// Returns none if the tag hasn't been read in full.
pub fn find_tag(file: Document, choice: Choice, scope: FieldId) -> FieldId? {
  tag = try counts.find(file, choice.tag, scope)
  if file.fields[tag].is_complete() { tag } else { none }
}

// The position of the case to read, if the tag has been read and there's one for it.
pub fn pick(file: Document, choice: Choice, scope: FieldId) -> Size? {
  find_case(file, choice.cases, try find_tag(file, choice, scope))
}

fn find_case(file: Document, cases: [Case], tag: FieldId) -> Size? {
  proved require file.is_closed(tag)

  // It's a case whose label equals the tag. Only if there's none is it `else`, or failing that
  // none.
  claim if result is some(position) and cases[position].label is some(label) {
    is_tag(file, tag, label)
  } else {
    every case in cases {
      if case.label is some(label) { not is_tag(file, tag, label) } else { result is not none }
    }
  }

  cases.find_where(case => case.label is some(label) and equals(file, tag, label))
    else cases.find_where(case => case.label is none)
}

fn equals(file: Document, tag: FieldId, label: Label) -> Bool {
  claim if file.is_closed(tag) { result == is_tag(file, tag, label) }

  bytes = file.bytes_of(tag)
  match label {
    :number(number) => file.integer(tag) == number
    :text(text) if file.type_of(tag) is :cstring => bytes[..bytes.size - 1] == text
    :text(text) => bytes == text
  }
}

// Whether a label is just what the file has in this field, but for a cstring's zero.
spec fn is_tag(file: Document, tag: FieldId, label: Label) -> Bool {
  field = file.fields.get(Int(tag)) else return false
  end = if file.declared_type(tag) is some(:cstring) { field.end - 1 } else { field.end }
  match label {
    :number(number) => file.stored_integer(tag) is some(stored) and stored == number
    :text(text) => field.start <= end <= file.bytes.size and file.bytes[field.start..end] == text
  }
}
