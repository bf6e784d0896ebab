// Says when two fields are really one: the same type, at the same place, with the same counts.
// Decoding each such field once is what brings a circle of offsets to an end.
import ./counts
import ./document { Document, FieldId }
import ./layout { Count, TypeId }

// `context` is every number from outside the field that decides how it's read.
pub data Key { type_id: TypeId, start: Size, context: List<i128> = [] }

pub data Identity { key: Key, count_sources: List<FieldId> = [] }

// Returns none if a count can't be used, so that the field is read by itself, and flagged.
pub fn identify(file: Document, type_id: TypeId, start: Size, scope: FieldId) -> Identity? {
  var identity = Identity { key: Key { type_id, start } }, current = type_id

  // A type can hold itself only through a record, so this meets no type twice.
  for _ in file.layout.types {
    match file.layout.types[current] {
      :text(count) | :bytes(count) => {
        if not identity.add_count(file, count, scope) { return none }
        break
      }
      :list(item, count) => {
        if not identity.add_count(file, count, scope) { return none }
        current = item
      }
      :offset(offset) => {
        if offset.base is :record { identity.key.context.push(file.fields[scope].start) }
        current = offset.target
      }
      :int(_) | :float(_) | :cstring | :record(_) => break
    }
  }

  identity
}

fn Identity.add_count(edit self, file: Document, count: Count, scope: FieldId) -> Bool {
  :sum(terms) = count else return true
  amount = counts.evaluate(file, terms, scope) catch _ { return false }
  @key.context.push(amount.value)
  for source in amount.sources { @count_sources.push_unique(source) }
  amount.value >= 0
}
