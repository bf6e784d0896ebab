// Says when two fields are really one: the same shape, at the same place, with the same counts.
// Decoding each such field once is what brings a circle of offsets to an end.
import ./choices
import ./counts
import ./document { Document, FieldId }
import ./layout { TypeId }

// `context` is every number from outside the field that decides how it's read.
pub data Key { shape: TypeId, start: Size, context: List<i128> = [] }

// The record `scope` uses a field that was read already, perhaps by other counts than its type has.
pub data Sharer { field: FieldId, type_id: TypeId, scope: FieldId }

// Returns none if a count or a tag can't be used, so that the field is read by itself, and flagged.
pub fn identify(file: Document, type_id: TypeId, start: Size, scope: FieldId) -> Key? {
  claim if result is some(key) {
    file.layout.shapes.get(Int(type_id)) == key.shape and key.start == start
  }

  var key = Key { shape: file.layout.shape(type_id), start }, current = type_id

  // A type can hold itself only through a record, so this meets no type twice.
  for _ in file.layout.types {
    if file.layout.types[current].count() is some(:sum(terms)) {
      key.context.push((try counts.usable(file, terms, scope)).value)
    }

    match file.layout.types[current] {
      :list(item, _) | :window(item, _) => current = item
      :offset(offset) => {
        if offset.base is :record { key.context.push(file.fields[scope].start) }
        current = offset.target
      }
      :choice(choice) => {
        position = try choices.pick(file, choice, scope)
        key.context.push(position)
        current = choice.cases[position].type_id
      }
      :int(_) | :float(_) | :text(_) | :bytes(_) | :cstring | :record(_) => return key
    }
  }

  panic("a type holds itself")
}
