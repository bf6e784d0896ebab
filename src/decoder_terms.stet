// The terms that the decoder's claims use. None of this runs.
part of decoder

// What reading the field `id` or its parts does to the rest: it only adds fields and problems.
spec fn Decoder.goes_on_from(self, earlier: Decoder, id: FieldId?) -> Bool {
  identical(@file.bytes, earlier.file.bytes)
    and identical(@file.layout, earlier.file.layout)
    and identical(@file.targets, earlier.file.targets)
    and earlier.wild_limit == @wild_limit
    and earlier.at <= @at
    and earlier.adopted_parts <= @adopted_parts
    and earlier.file.problems.is_prefix_of(@file.problems)
    and earlier.links.is_prefix_of(@links)
    and earlier.file.fields.size <= @file.fields.size
    and every index, field in earlier.file.fields {
      if id is some(holder) and Int(holder) == index and field.state is :open {
        @file.fields[index] == Field { ..field, part_count: @file.fields[index].part_count }
      } else {
        @file.fields[index] == field
      }
    }
}

// Whether every field after this one is somewhere inside it, and has been read.
spec fn Decoder.ends_inside(self, holder: Int) -> Bool {
  every index, field in @file.fields {
    index <= holder
      or (field.parent is some(parent) and Int(parent) >= holder and field.state is not :open)
  }
}

// Whether it's between one tree of fields and the next.
spec fn Decoder.is_idle(self) -> Bool {
  @file.fields.size > 0 and every field in @file.fields { field.state is not :open }
}

spec fn Decoder.keeps(self, earlier: Decoder) -> Bool {
  identical(@file.bytes, earlier.file.bytes)
    and identical(@file.layout, earlier.file.layout)
    and earlier.links.is_prefix_of(@links)
}

spec fn Decoder.is_ready_for(self, type_id: TypeId, slot: Slot) -> Bool {
  placement.belongs(
    @file.layout, @file.fields, @file.fields.size, type_id, slot.parent, slot.position, @at,
  )
}

// Whether a field has been opened, and nothing has been read since.
spec fn Decoder.has_just_opened(self, id: FieldId) -> Bool {
  @file.is_open(id) and @file.fields[id].part_count == 0 and @is_after_parts_of(id)
}

spec fn Decoder.is_after_parts_of(self, id: FieldId) -> Bool {
  @file.fields.get(Int(id)) is some(field)
    and placement.parts_reach(@file.fields, Int(id), field.part_count, @file.fields.size, @at)
}

spec fn Decoder.is_list_done(self, amount: Amount?, items_read: Int) -> Bool {
  if amount is some(count) { items_read == count.value } else { @at == @file.bytes.size }
}

spec fn Decoder.has_whole_items(self, list: FieldId) -> Bool {
  every field in @file.fields { field.parent != list or field.is_complete() }
}

spec fn Decoder.last_item_is_empty(self, list: FieldId) -> Bool {
  any item in @file.fields {
    item.parent == list and item.after == @file.fields.size and item.start == item.end
  }
}

// Whether a list that starts here has a count that names a field, and is more than the bytes left.
spec fn Decoder.has_wild_count(self, amount: Amount?) -> Bool {
  amount is some(count) and count.sources.size > 0 and @at + count.value > @file.bytes.size
}

spec fn Decoder.items_begin_within_limit(self, list: FieldId) -> Bool {
  every index, field in @file.fields { field.parent != list or index - Int(list) <= @wild_limit }
}

spec fn Decoder.has_shape(self, id: FieldId, shape: TypeId) -> Bool {
  @file.fields.get(Int(id)) is some(field) and @file.layout.shapes.get(Int(field.type_id)) == shape
}
