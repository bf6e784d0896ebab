// For claims only: which type each field must have, and which bytes it must take.
import ./document { Casing, Field, FieldId }
import ./layout { Layout, Type, TypeId }
import ./numbers { IntFormat }

pub spec fn type_at(layout: Layout, id: TypeId) -> Type? { layout.types.get(Int(id)) }

pub spec fn integer_format(layout: Layout, id: TypeId) -> IntFormat? {
  match try type_at(layout, id) {
    :int(format) => format
    :offset(offset) => offset.format
    else => none
  }
}

// The size of a number or an offset.
pub spec fn fixed_width(layout: Layout, id: TypeId) -> Int? {
  if type_at(layout, id) is some(:float(format)) {
    return if format.is_double { 8 } else { 4 }
  }

  (try integer_format(layout, id)).width
}

// Whether the first `count` parts of a record or a list take up the fields before `next`, and the
// bytes before `at`.
pub spec fn parts_reach(fields: [Field], holder: Int, count: Int, next: Int, at: Int) -> Bool {
  if count == 0 {
    return next == holder + 1 and fields.get(holder)?.start == at
  }

  any part in fields {
    is_part(part, holder, count - 1) and part.after == next and part.outer_end() == at
  }
}

// Whether it's the part at this position, and has been read.
pub spec fn is_part(field: Field, holder: Int, position: Int) -> Bool {
  field.parent is some(parent)
    and Int(parent) == holder
    and field.position == position
    and field.state is not :open
}

pub spec fn is_wrapper(layout: Layout, id: TypeId) -> Bool {
  type_at(layout, id) is some(:window(_, _) | :choice(_))
}

// What's inside a window or a choice depends on the file, and is claimed in framing.stet.
pub spec fn is_read_as(layout: Layout, written: TypeId, type_id: TypeId, casing: Casing) -> Bool {
  is_wrapper(layout, written) or (type_id == written and casing is :bare)
}

// Whether a field of this type may be at `index` and start at `start`. A part has the type that its
// parent declares, and starts where the one before it or its window ended. A target's start is
// claimed by `decode`.
pub spec fn belongs(
  layout: Layout,
  fields: [Field],
  index: Int,
  type_id: TypeId,
  casing: Casing,
  parent: FieldId?,
  position: Int,
  start: Int,
) -> Bool {
  holder = parent else return index == 0 and start == 0 and Int(type_id) == 0
  outer = fields.get(Int(holder)) else return false
  follows_on = parts_reach(fields, Int(holder), position, index, start)
  declared = type_at(layout, outer.type_id) else return false
  match declared {
    :record(record) => follows_on
      and layout.records.get(Int(record))?.members.get(position) is some(member)
      and is_read_as(layout, member.type_id, type_id, casing)
    :list(item, _) => follows_on and is_read_as(layout, item, type_id, casing)
    :offset(offset) => is_read_as(layout, offset.target, type_id, casing)
    else => false
  }
}

// A number takes its declared size, and is complete exactly if the file has that many bytes left.
// In a window it may be cut off sooner, and `read_field` claims where.
pub spec fn has_width(
  layout: Layout,
  file_size: Int,
  field: Field,
  end: Int,
  is_complete: Bool,
) -> Bool {
  width = fixed_width(layout, field.type_id) else return true
  limit = if field.is_in_window { end } else { file_size }
  end == min(field.start + width, limit) and is_complete == (field.start + width <= limit)
}

// A record or a list ends where its last part does, and a complete record has all of its members.
pub spec fn holds_parts(
  layout: Layout,
  fields: [Field],
  index: Int,
  after: Int,
  end: Int,
  is_complete: Bool,
) -> Bool {
  field = fields.get(index) else return false
  has_no_gap = parts_reach(fields, index, field.part_count, after, end)
  declared = type_at(layout, field.type_id) else return true
  match declared {
    :record(record) => has_no_gap
      and if is_complete {
        layout.records.get(Int(record))?.members.size == field.part_count
      }
    :list(_, _) => has_no_gap
    else => true
  }
}
