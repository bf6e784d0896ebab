// Finds circles of offsets, which would make the file's own application loop for ever.
part circles_terms

import ./document { Document, FieldId }

type Mark = unseen | on_path | finished

// A field on the search's path. `way_in` is the last offset that the path took to get there.
type Visit { field: FieldId, way_in: FieldId?, next_part: Size, jump: FieldId? }

// Returns offsets that close a circle, leaving out any circle that has an offset declared circular.
pub fn find(file: Document) -> Set<FieldId> {
  // A file that has a circle is never passed as having none.
  claim if result.is_empty() {
    every group: List<FieldId> { not is_endless(file, group) }
  }

  var closers = Set<FieldId>(), marks = List.filled(file.fields.size, Mark.unseen)

  // A search doesn't take an offset that's declared circular, so what's behind one needs its own.
  for id: FieldId, _ in file.fields {
    invariant marks.size == file.fields.size and not marks.has(:on_path)
    invariant every index in 0..id { marks[index] is :finished }

    if marks[Int(id)] is :unseen { search(file, id, edit marks, edit closers) }
  }

  closers
}

// This is a depth-first search with a stack of its own, since a chain can be as long as the file.
fn search(file: Document, root: FieldId, edit marks: [Mark], edit closers: Set<FieldId>) {
  proved require marks.size == file.fields.size and not marks.has(:on_path)
  proved require marks.get(Int(root)) == :unseen
  proved require if closers.is_empty() { has_cleared(file, marks) }
  claim not marks.has(:on_path) and marks[Int(root)] is :finished
  claim every index, mark in old marks { mark is not :finished or marks[index] is :finished }
  claim if closers.is_empty() { has_cleared(file, marks) }

  marks[Int(root)] = :on_path
  var path: List<Visit> = [Visit.new(file, root, none)]
  loop {
    invariant marks[Int(root)] is not :unseen
    invariant every index, mark in marks {
      mark is not :on_path or any visit in path { Int(visit.field) == index }
    }

    invariant if closers.is_empty() { has_cleared(file, marks) }
    invariant if closers.is_empty() {
      every depth, visit in path { visit.has_passed(file, marks, path.get(depth + 1)?.field) }
    }

    decreases (
      marks.count(mark => mark is :unseen),
      path.size,
      path.last()?.steps_left(file) else 0,
    )

    edit visit = path.last() else return
    next = visit.advance(file) else {
      marks[Int(visit.field)] = :finished
      _ = path.pop()
      continue
    }

    way_in = if file.targets.has(visit.field) { visit.field } else { visit.way_in }
    match marks[Int(next)] {
      :unseen => {
        marks[Int(next)] = :on_path
        path.push(Visit.new(file, next, way_in))
      }
      :on_path => closers.add(way_in else panic("only an offset leads back"))
      :finished => {}
    }
  }
}

fn Visit.new(file: Document, field: FieldId, way_in: FieldId?) -> Visit {
  is_meant = file.type_of(field) is :offset(offset) and offset.is_circular
  jump = if is_meant { none } else { file.targets.get(field) else file.originals.get(field) }
  Visit { field, way_in, next_part: Int(field) + 1, jump }
}

// Returns the next field that this one leads to or holds.
fn Visit.advance(edit self, file: Document) -> FieldId? {
  if @next_part >= file.fields[@field].after { return @jump.take() }
  part = FieldId.at(file.fields, @next_part)
  @next_part = file.fields[part].after
  part
}
