// The terms that the claims about circles use. None of this runs.
part of circles

// Whether each of these fields holds or leads to one of them, so that a walk never has to stop.
spec fn is_endless(file: Document, group: [FieldId]) -> Bool {
  group.size > 0 and every from in group {
    any to in group { is_step(file, Int(from), Int(to)) }
  }
}

spec fn is_step(file: Document, from: Int, to: Int) -> Bool {
  field = file.fields.get(from) else return false
  from < to < field.after or (jump_from(file, from) is some(target) and Int(target) == to)
}

// Where an offset leads unless it's declared circular, or the original that a field stands for.
spec fn jump_from(file: Document, from: Int) -> FieldId? {
  if not 0 <= from <= u32.max_value() { return none }
  id = FieldId(from)
  if file.declared_type(id) is some(:offset(offset)) and offset.is_circular { return none }
  file.targets.get(id) else file.originals.get(id)
}

// The finished fields lead only to one another, and none is on a circle.
spec fn has_cleared(file: Document, marks: [Mark]) -> Bool {
  (every from, mark in marks {
    every to, other in marks {
      if mark is :finished and is_step(file, from, to) { other is :finished }
    }
  })
    and every group: List<FieldId> {
      if is_endless(file, group) {
        every id in group { marks.get(Int(id)) != :finished }
      }
    }
}

// Each step that a visit has taken led to a finished field, or to `current`, which is next on the
// path.
spec fn Visit.has_passed(self, file: Document, marks: [Mark], current: FieldId?) -> Bool {
  jump = jump_from(file, Int(@field))
  (@jump == jump
      or (@jump is none
        and jump is some(to)
        and (marks.get(Int(to)) == :finished or current == to)))
    and every index, mark in marks {
      if Int(@field) < index < @next_part {
        mark is :finished
          or (current is some(part) and (Int(part) == index or is_step(file, Int(part), index)))
      }
    }
}

spec fn Visit.steps_left(self, file: Document) -> Int {
  max((file.fields.get(Int(@field))?.after else 0) - @next_part, 0)
    + if @jump is none { 0 } else { 1 }
}
