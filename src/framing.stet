// A choice makes no field of its own. This finds the type inside it, which the field is read as.
import ./choices
import ./document { Document, FieldId }
import ./layout { TypeId }

// It stops at a choice that has no case to read.
pub fn unwrap(file: Document, written: TypeId, scope: FieldId) -> TypeId {
  var current = written
  for _ in file.layout.types {
    :choice(choice) = file.layout.types[current] else break
    current = choice.cases[choices.pick(file, choice, scope) else break].type_id
  }

  current
}
