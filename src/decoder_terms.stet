// The terms that the decoder's claims use. None of this runs.
part of decoder

spec fn Decoder.adds_to(self, earlier: Decoder) -> Bool {
  identical(@file.bytes, earlier.file.bytes)
    and identical(@file.layout, earlier.file.layout)
    and identical(@file.targets, earlier.file.targets)
    and identical(@wild_counts.confirmed, earlier.wild_counts.confirmed)
    and earlier.wild_limit == @wild_limit
    and earlier.at <= @at
    and earlier.adopted_parts <= @adopted_parts
    and earlier.file.problems.is_prefix_of(@file.problems)
    and earlier.links.is_prefix_of(@links)
    and earlier.file.fields.size <= @file.fields.size
}

// What reading the field `id` or its parts does to the rest: it only adds fields and problems.
spec fn Decoder.goes_on_from(self, earlier: Decoder, id: FieldId?) -> Bool {
  @adds_to(earlier) and every index, field in earlier.file.fields {
    if id is some(holder) and Int(holder) == index and field.state is :open {
      @file.fields[index] == Field { ..field, part_count: @file.fields[index].part_count }
    } else {
      @file.fields[index] == field
    }
  }
}

// Whether every field after this one is somewhere inside it, and has been read.
spec fn Decoder.ends_inside(self, holder: Int) -> Bool {
  every index, field in @file.fields {
    index <= holder
      or (field.parent is some(parent) and Int(parent) >= holder and field.state is not :open)
  }
}

// Whether it's between one tree of fields and the next.
spec fn Decoder.is_idle(self) -> Bool {
  @file.fields.size > 0 and every field in @file.fields { field.state is not :open }
}

spec fn Decoder.keeps(self, earlier: Decoder) -> Bool {
  identical(@file.bytes, earlier.file.bytes)
    and identical(@file.layout, earlier.file.layout)
    and earlier.links.is_prefix_of(@links)
}

spec fn Decoder.is_ready_for(self, written: TypeId, slot: Slot) -> Bool {
  @is_within(slot.bound)
    and placement.belongs(
      @file.layout, @file.fields, @file.fields.size, written, :bare, slot.parent, slot.position,
      @at,
    )
    and (slot.parent is not none or slot.scope is none)
}

// A wild bound comes from a window that has been flagged.
spec fn Decoder.is_within(self, bound: Bound) -> Bool {
  @at <= bound.end <= @file.bytes.size
    and (bound.is_window or bound.end == @file.bytes.size)
    and (not bound.is_wild or @file.problems.size > 0)
}

// Whether the fields from `first` on take no bytes but those from `start` to here.
spec fn Decoder.takes_only(self, first: Int, start: Int) -> Bool {
  every index, field in @file.fields {
    index < first or (start <= field.start and field.end <= @at)
  }
}

// Whether no flag has been added, unless there has been a window that could hold the damage.
spec fn Decoder.adds_no_flag(self, earlier: Decoder) -> Bool {
  @file.problems == earlier.file.problems or any index, field in @file.fields {
    index >= earlier.file.fields.size and field.casing is :fits(_)
  }
}

// Whether a number or an offset is complete exactly if it fits within the bound.
spec fn Decoder.is_whole_if_it_fits(self, field: Field, bound: Bound) -> Bool {
  width = placement.fixed_width(@file.layout, field.type_id) else return true
  field.is_complete() == (field.start + width <= bound.end)
}

// Whether one field has been read into the slot, with its parts.
spec fn Decoder.has_added(
  self,
  earlier: Decoder,
  written: TypeId,
  slot: Slot,
  goes_on: Bool,
) -> Bool {
  index = earlier.file.fields.size
  field = @file.fields.get(index) else return false
  @goes_on_from(earlier, slot.parent)
    and @ends_inside(index)
    and @takes_only(index, earlier.at)
    and @at <= slot.bound.end
    and placement.is_read_as(@file.layout, written, field.type_id, field.casing)
    and field.parent == slot.parent
    and field.position == slot.position
    and (field.start, field.outer_end(), field.after) == (earlier.at, @at, @file.fields.size)
    and field.state is not :open
    and (field.outer_stop() is none) == goes_on
    and (if goes_on { @adds_no_flag(earlier) } else { @file.problems.size > 0 })
    and (placement.is_wrapper(@file.layout, written) or @is_whole_if_it_fits(field, slot.bound))
    and if slot.parent is some(parent) and earlier.file.is_open(parent) {
      @file.fields[parent].part_count == earlier.file.fields[parent].part_count + 1
    }
}

// Whether the field `id`, which had just been opened, has been read up to here.
spec fn Decoder.has_read(self, earlier: Decoder, id: FieldId, bound: Bound) -> Bool {
  opened = earlier.file.fields.get(Int(id)) else return false
  field = @file.fields.get(Int(id)) else return false
  @adds_to(earlier)
    and (every index, other in earlier.file.fields {
      index == Int(id) or @file.fields[index] == other
    })
    and (field.type_id, field.casing, field.start) == (opened.type_id, opened.casing, opened.start)
    and (field.parent, field.position) == (opened.parent, opened.position)
    and (field.end, field.after) == (@at, @file.fields.size)
    and field.state is not :open
    and @at <= bound.end
    and @ends_inside(Int(id))
    and @takes_only(Int(id), earlier.at)
    and @is_whole_if_it_fits(field, bound)
    and (not field.is_complete() or @adds_no_flag(earlier))
}

spec fn Decoder.is_reading_of(self, reading: Reading, key: Key) -> Bool {
  field = @file.fields.get(Int(reading.field)) else return false
  field.state is not :open
    and field.start == key.start
    and @has_shape(reading.field, key.shape)
    and @suits(field, reading.leeway)
}

// Whether every field that has been remembered comes before this one, with all of its parts.
spec fn Decoder.has_readings_before(self, id: FieldId) -> Bool {
  (every _, reading in @readings.first { @file.fields[reading.field].after <= Int(id) })
    and every _, others in @readings.later {
      every reading in others { @file.fields[reading.field].after <= Int(id) }
    }
}

// A field is never shared with a bound that would cut it short, nor a cut-off number with one that
// wouldn't.
spec fn Decoder.suits(self, field: Field, leeway: Leeway) -> Bool {
  field.end <= leeway.first_end
    and (field.is_complete()
      or placement.fixed_width(@file.layout, field.type_id) is none
      or leeway.last_end <= field.end)
}

// Whether a field has been opened, and nothing has been read since.
spec fn Decoder.has_just_opened(self, id: FieldId) -> Bool {
  @file.is_open(id)
    and @file.fields[id].part_count == 0
    and @file.fields[id].end == @at
    and @is_after_parts_of(id)
}

spec fn Decoder.is_after_parts_of(self, id: FieldId) -> Bool {
  @file.fields.get(Int(id)) is some(field)
    and placement.parts_reach(@file.fields, Int(id), field.part_count, @file.fields.size, @at)
}

spec fn Decoder.is_list_done(self, amount: Amount?, items_read: Int, bound: Bound) -> Bool {
  if amount is some(count) { items_read == count.value } else { @at == bound.end }
}

// An item whose damage ends at its window counts as whole.
spec fn Decoder.has_whole_items(self, list: FieldId) -> Bool {
  every field in @file.fields { field.parent != list or field.outer_stop() is none }
}

spec fn Decoder.last_item_is_empty(self, list: FieldId) -> Bool {
  any item in @file.fields {
    item.parent == list and item.after == @file.fields.size and item.start == item.outer_end()
  }
}

// Whether a list that starts here has a count that names a field, and is more than the bytes left.
// A `[*]` is as wild as its bound.
spec fn Decoder.has_wild_count(self, amount: Amount?, bound: Bound) -> Bool {
  count = amount else return bound.is_wild
  count.sources.size > 0 and @at + count.value > bound.end
}

spec fn Decoder.is_confirmed(self, id: FieldId, count: Amount) -> Bool {
  field = @file.fields.get(Int(id)) else return false
  shape = @file.layout.shapes.get(Int(field.type_id)) else return false
  @wild_counts.confirmed.has(Extent { shape, start: field.start, count: count.value })
}

spec fn Decoder.items_begin_within_limit(self, list: FieldId) -> Bool {
  every index, field in @file.fields { field.parent != list or index - Int(list) <= @wild_limit }
}

spec fn Decoder.has_shape(self, id: FieldId, shape: TypeId) -> Bool {
  @file.fields.get(Int(id)) is some(field) and @file.layout.shapes.get(Int(field.type_id)) == shape
}
