// Reads a field and its parts. Damage ends only the records and lists that it's in, since nothing
// says where their later parts would start. A window does say that, so damage ends there.
part of decoder

// Where a new field goes. `scope` is the innermost record, whose members its counts name.
type Slot {
  parent: FieldId?,
  position: Size = 0,
  scope: FieldId?,
  bound: Bound,
  is_target: Bool = false,
}

// Reads as much of a field as there is.
fn Decoder.read_tree(edit self, type_id: TypeId, slot: Slot) {
  proved require @is_ready_for(type_id, slot)

  @read_field(type_id, slot) catch e {
    if e is TooDeep(_) {
      panic("the field that holds one that's too deep turns that into a Stop")
    }
  }
}

fn Decoder.read_field(edit self, written: TypeId, slot: Slot) {
  max_depth 1000  // A record may hold a list of its own kind, so the file sets the depth.
  proved require @is_ready_for(written, slot)
  claim if fails TooDeep(_) {
    identical(self, old self)
  } else {
    @has_added(old self, written, slot, succeeds)
  }

  if @file.layout.types[written] is :window(_, _) | :choice(_) {
    return @read_wrapped(written, slot)
  }

  id = @file.open(written, slot.parent, slot.position, @at, :bare, slot.bound.is_window)
  @read_or_adopt(id, slot)
  if @file.fields[id].stop() is some(reason) { fail reason }
}

// Reads the field inside a window or a choice.
fn Decoder.read_wrapped(edit self, written: TypeId, slot: Slot) {
  proved require @is_ready_for(written, slot) and placement.is_wrapper(@file.layout, written)
  claim @has_added(old self, written, slot, succeeds)

  // A window that fits takes exactly its size, so by `has_added` nothing in it takes another byte.
  // Only nesting too deep keeps the next field from being read.
  claim if slot.scope is some(scope)
      and framing.window_size(old @file, written, scope) is some(size)
      and old @at + size.value <= slot.bound.end {
    @at == old @at + size.value
      and succeeds == (@file.fields[old @file.fields.size].stop() != :too_deep)
  }

  frame = @frame(written, slot)
  id = @file.open(
    frame.type_id, slot.parent, slot.position, @at, frame.casing, frame.bound.is_window,
  )
  @report(frame.overruns(slot.parent, id))

  // Inside a window the leeway is about that window's end, and not the end of what's around it.
  inner_slot = Slot { ..slot, bound: frame.bound }
  inside = @leeway_of((edit decoder) => decoder.read_or_adopt(id, inner_slot))
  @leeway.narrow(inside.outside(frame))

  @report(frame.overflows(@file, slot.parent, id))
  @at = @file.fields[id].outer_end()
  if @file.fields[id].outer_stop() is some(reason) { fail reason }
}

// It's inline since it runs for every field, and most need nothing from it but the first test.
// Otherwise a plain list takes about 6% more instructions.
inline fn Decoder.read_or_adopt(edit self, id: FieldId, slot: Slot) {
  proved require @has_just_opened(id) and @is_within(slot.bound)
  proved require @has_readings_before(id)
  proved require @file.fields[id].is_in_window == slot.bound.is_window
  claim @has_read(old self, id, slot.bound)

  (type_id, scope) = (@file.fields[id].type_id, slot.scope else id)
  identity = if @target_shapes.has(@file.layout.shape(type_id)) {
    sharing.identify(@file, type_id, @at, scope)
  } else {
    none
  }

  key = identity else return @read_and_close(id, scope, slot.bound)
  if @adopt(id, key, scope, slot.bound) { return }

  // Whether it can be shared goes by its own leeway, whatever was read before it.
  met_before = @fields_met()
  var leeway = @leeway_of((edit decoder) => decoder.read_and_close(id, scope, slot.bound))
  leeway.depend_on(@at, 0, slot.bound)
  parts = Size(@fields_met() - met_before)
  reading = Reading { field: id, is_loose: slot.is_target, parts, leeway }
  prove @is_reading_of(reading, key)
  @readings.add(key, reading, slot.bound)
  @leeway.narrow(leeway)
}

// Reading a field narrows the leeway of the one that it's in. This returns the leeway of just what
// `reader` reads instead, and leaves the outer one for the caller to narrow. It's inline so that
// each caller's proof can see what its `reader` does.
inline fn Decoder.leeway_of(edit self, reader: fn(edit Decoder)) -> Leeway {
  outer = replace(edit @leeway, Leeway {})
  reader(edit self)
  replace(edit @leeway, outer)
}

// How a field of this written type is read, if it starts here.
fn Decoder.frame(self, written: TypeId, slot: Slot) -> Frame {
  proved require @at <= slot.bound.end
  claim if slot.scope is some(scope) and slot.bound.end == @file.bytes.size {
    framing.is_casing_of(@file, written, scope, @at, result.casing)
  }

  if slot.scope is some(scope) and @file.layout.types[written] is :window(_, _) | :choice(_) {
    Frame.new(@file, framing.unwrap(@file, written, scope), @at, slot.bound, @wild_counts)
  } else {
    Frame { type_id: written, start: @at, bound: slot.bound }
  }
}

fn Decoder.report(edit self, breaches: [Breach]) {
  claim (old @file.problems).is_prefix_of(@file.problems)
  claim if breaches.is_empty() { @file.problems == old @file.problems }
  claim if any breach in breaches { not breach.window.fits } { @file.problems.size > 0 }

  for breach in breaches {
    for problem in breach.problems() { @file.flag(problem.field, problem.fault) }
    @breaches.push(breach)
  }
}

fn Decoder.read_and_close(edit self, id: FieldId, scope: FieldId, bound: Bound) {
  proved require @has_just_opened(id) and @is_within(bound)
  proved require @file.fields[id].is_in_window == bound.is_window
  claim @has_read(old self, id, bound)
  claim if placement.fixed_width(@file.layout, @file.fields[id].type_id) is not none {
    @file.fields[id].is_complete() or @leeway.last_end <= @at
  }

  var stop: Stop? = none
  @read_contents(id, scope, bound) catch e {
    stop = match e {
      Stop(inner) => inner
      TooDeep(_) => :too_deep
    }

    if e is TooDeep(_) { @file.flag(id, :too_deep) }
    if bound.is_window { @file.set_window_end(id, bound.end) }
  }

  @file.close(id, @at, stop)
}

// Makes a new field stand for a loose one that has the same key and would be read the same.
fn Decoder.adopt(edit self, id: FieldId, key: Key, scope: FieldId, bound: Bound) -> Bool {
  proved require @file.is_open(id) and @file.fields[id].start == key.start
  proved require @has_shape(id, key.shape)
  proved require @has_readings_before(id)
  claim if result {
    @at <= bound.end and @is_whole_if_it_fits(@file.fields[id], bound)
  }

  reading = @readings.take_loose(key, bound) else return false
  original = reading.field
  @adopted_parts += reading.parts
  @leeway.narrow(reading.leeway)
  @file.close_as(id, original)
  @at = @file.fields[id].end
  @share(key, Sharer { field: original, type_id: @file.fields[id].type_id, scope })
  true
}

fn Decoder.room(self, bound: Bound) -> Int { bound.end - @at }

// A field that stands for an original has no parts of its own, but the original's count for it.
fn Decoder.fields_met(self) -> Int { @file.fields.size + @adopted_parts }

fn Decoder.read_contents(edit self, id: FieldId, scope: FieldId, bound: Bound) {
  proved require @has_just_opened(id) and @is_within(bound)
  claim @goes_on_from(old self, id)
  claim if succeeds { @adds_no_flag(old self) }
  claim @ends_inside(Int(id)) and @takes_only(Int(id), old @at) and @at <= bound.end
  claim if succeeds and @file.declared_type(id) is some(:offset(_)) {
    any link in @links { link.field == id }
  }

  claim if fails Stop(_) { not @file.problems.is_empty() }
  claim if placement.fixed_width(@file.layout, @file.fields[id].type_id) is some(width) {
    @at == min(old @at + width, bound.end)
      and succeeds == (old @at + width <= bound.end)
      and (succeeds or @leeway.last_end <= @at)
  }

  claim placement.holds_parts(@file.layout, @file.fields, Int(id), @file.fields.size, @at, succeeds)

  match @file.type_of(id) {
    :int(format) => @read_fixed(id, format.width, bound)
    :float(format) => @read_fixed(id, format.width(), bound)
    :offset(offset) => {
      @read_fixed(id, offset.format.width, bound)
      @links.push(Link { field: id, offset, scope })
    }
    :cstring => @read_fixed(id, @file.bytes[@at..bound.end].find_or_end(0) + 1, bound)
    :text(count) | :bytes(count) => @read_string(id, @amount(id, count, scope), bound)
    :list(item, count) => @read_list(id, item, @amount(id, count, scope), scope, bound)
    :record(record) => @read_record(id, record, bound)
    :choice(choice) => @stop_choice(id, choice, scope)
    :window(_, size) => {
      _ = @amount(id, size, scope)
      panic("a field is left with a window for its type only if the size can't be used")
    }
  }
}

// A field is left with a choice for its type only if there was no case to read.
fn Decoder.stop_choice(edit self, id: FieldId, choice: Choice, scope: FieldId) {
  if choices.find_tag(@file, choice, scope) is some(tag) {
    @file.flag(tag, :tag_unmatched(id))
  } else {
    @file.flag(id, :tag_missing(choice.tag.join(".")))
  }

  fail Stop.bad_count_or_tag
}

// A field that's cut off still claims the bytes that it has.
fn Decoder.read_fixed(edit self, id: FieldId, size: i128, bound: Bound) {
  proved require size >= 0 and @is_within(bound)

  if size > @room(bound) {
    @leeway.end_at(bound)
    @at = bound.end
    @file.flag(id, :cut_off)
    fail Stop.past_end
  }

  @at += Int(size)
}

fn Decoder.read_string(edit self, id: FieldId, amount: Amount?, bound: Bound) {
  proved require if amount is some(count) { count.value >= 0 }
  proved require @is_within(bound)
  claim if amount is some(count) {
    if old @at + count.value > bound.end {
      fails and every source in count.sources { @file.is_flagged(source) }
    } else {
      succeeds and @at == old @at + count.value and @file.problems == old @file.problems
    }
  }

  count = amount else {
    @leeway.depend_on_wildness(bound)
    if bound.is_wild { fail Stop.past_end }  // The window's size is what's flagged.
    @leeway.end_at(bound)
    return @read_fixed(id, @room(bound), bound)
  }

  if count.value > @room(bound) {
    @leeway.depend_on(@at, count.value, bound)
    @flag_all(count.sources, :count_past_end(id, count.value))

    // This claims no bytes, or one wild length would seem to explain all the rest of the file.
    extent = Extent.new(@file, id, count.value)
    if @wild_counts.holds_back(count, extent, bound) {
      @wild_counts.note_held_back(extent)
      fail Stop.past_end
    }
  }

  @read_fixed(id, count.value, bound)
}

fn Decoder.read_record(edit self, id: FieldId, record: RecordId, bound: Bound) {
  proved require @has_just_opened(id) and @file.declared_type(id) == :record(record)
  proved require @is_within(bound)
  claim @goes_on_from(old self, id) and @is_after_parts_of(id)
  claim @ends_inside(Int(id)) and @takes_only(Int(id), old @at) and @at <= bound.end
  claim if succeeds { @adds_no_flag(old self) }
  claim if fails Stop(_) { not @file.problems.is_empty() }
  claim if succeeds {
    @file.layout.records.get(Int(record))?.members.size == @file.fields[id].part_count
  }

  for position in 0..@file.layout.records[record].members.size {
    invariant @goes_on_from(old self, id) and @is_after_parts_of(id)
    invariant @ends_inside(Int(id)) and @takes_only(Int(id), old @at) and @at <= bound.end
    invariant @file.fields[id].part_count == position and @adds_no_flag(old self)

    type_id = @file.layout.records[record].members[position].type_id
    @read_field(type_id, Slot { parent: id, position, scope: id, bound })
  }
}

fn Decoder.read_list(
  edit self,
  id: FieldId,
  item: TypeId,
  amount: Amount?,
  scope: FieldId,
  bound: Bound,
) {
  proved require @has_just_opened(id)
    and @file.declared_type(id) is some(:list(declared, _))
    and declared == item
  proved require @is_within(bound)
  proved require if amount is some(count) { count.value >= 0 }
  claim @goes_on_from(old self, id) and @is_after_parts_of(id)
  claim @ends_inside(Int(id)) and @takes_only(Int(id), old @at) and @at <= bound.end
  claim if fails Stop(_) { not @file.problems.is_empty() }

  // A list that isn't stopped has every item, and adds no flag unless it holds a window. It skips
  // only items with no bytes.
  claim if succeeds {
    @adds_no_flag(old self)
      and @has_whole_items(id)
      and (@is_list_done(amount, @file.fields[id].part_count, bound) or @last_item_is_empty(id))
  }

  // It never reads more items than its count. One that's stopped flags its count, and that happens
  // only if one of those items is damaged, or if the count is wild and the limit has been reached.
  claim if amount is some(count) { @file.fields[id].part_count <= count.value }
  claim if fails Stop(_) and @has_whole_items(id) {
    (old self).has_wild_count(amount, bound)
      and @fields_met() - (old self).fields_met() >= @wild_limit
  }

  claim if fails Stop and amount is some(count) {
    every source in count.sources { @file.is_flagged(source) }
  }

  // So a count of numbers or offsets is flagged exactly if they'd run past the bound.
  claim if amount is some(count)
      and placement.fixed_width(@file.layout, item) is some(width)
      and not fails TooDeep(_) {
    succeeds == (old @at + count.value * width <= bound.end)
      and if succeeds { @file.fields[id].part_count == count.value }
  }

  // With a wild count, no item is begun once the list holds as many fields as the limit.
  claim if (old self).has_wild_count(amount, bound) {
    (amount is some(count) and (old self).is_confirmed(id, count)) or @items_begin_within_limit(id)
  }

  is_wild = @wild_counts.holds_back_list(@file, id, amount, bound)
  if is_wild { @wild_counts.add_list(id, amount) }
  met_before = @fields_met()
  var has_reached_limit = false

  // Each item that's followed by another takes a byte, so the file bounds any count.
  for position in 0..=@room(bound) {
    invariant @goes_on_from(old self, id) and @is_after_parts_of(id)
    invariant @file.fields[id].part_count == position and old @at + position <= @at
    invariant @ends_inside(Int(id)) and @takes_only(Int(id), old @at) and @at <= bound.end

    // A damaged item ends the list, so all that have been read so far are whole.
    invariant @adds_no_flag(old self) and @has_whole_items(id)
    invariant if placement.fixed_width(@file.layout, item) is some(width) {
      @at == old @at + position * width
    }

    invariant if has_reached_limit {
      not (old self).has_wild_count(amount, bound)
        or (amount is some(count) and (old self).is_confirmed(id, count))
    } else {
      @items_begin_within_limit(id)
    }

    if amount is some(count) {
      if position == count.value { return }
    } else {
      @leeway.depend_on(@at, 1, bound)
      if @room(bound) == 0 { return }
    }

    if not has_reached_limit and @fields_met() - met_before >= @wild_limit {
      has_reached_limit = true
      @depend_on_wildness(id, amount, bound)
      if is_wild { return @stop_at_limit(id, amount) }
    }

    start = @at
    @read_field(item, Slot { parent: id, position, scope, bound }) catch Stop(stop) {
      // A wild count makes items out of other data, which may go wrong before the end of the file.
      return @stop_list(id, amount, stop)
    }

    // The items after one that has no bytes would be just the same.
    if @at == start { return }
  }
}

// Notes in the leeway that it mattered whether this list is wild.
fn Decoder.depend_on_wildness(edit self, id: FieldId, amount: Amount?, bound: Bound) {
  count = amount else return @leeway.depend_on_wildness(bound)
  extent = Extent.new(@file, id, count.value)
  if @wild_counts.may_hold_back(count, extent) {
    @leeway.depend_on(extent.start, count.value, bound)
  }
}

fn Decoder.stop_at_limit(edit self, id: FieldId, amount: Amount?) {
  @wild_counts.note_limit_reached(@file, id)
  @file.mark_at_limit(id)
  @stop_list(id, amount, :shortened)
}

fn Decoder.stop_list(edit self, id: FieldId, amount: Amount?, stop: Stop) {
  claim if amount is some(count) {
    every source in count.sources { @file.is_flagged(source) }
  }

  claim if amount is some(count) and count.sources.size > 0 { @file.problems.size > 0 }

  if amount is some(count) { @flag_all(count.sources, stop.count_fault(id, count.value)) }
  fail stop
}

// Works out the count of the field `id`. Returns none for `[*]`.
fn Decoder.amount(edit self, id: FieldId, count: Count, scope: FieldId) -> Amount? {
  :sum(terms) = count else return none
  amount = counts.evaluate(@file, terms, scope) catch e {
    match e {
      :missing(path) => @file.flag(id, :count_missing(path))
      :overflows(sources) => @flag_count(id, sources, :count_overflows(id))
    }

    fail Stop.bad_count_or_tag
  }

  if amount.value < 0 {
    @flag_count(id, amount.sources, :count_negative(id, amount.value))
    fail Stop.bad_count_or_tag
  }

  amount
}

// A count that names no field is flagged at what it counts.
fn Decoder.flag_count(edit self, counted: FieldId, sources: [FieldId], fault: Fault) {
  if sources.is_empty() { @file.flag(counted, fault) } else { @flag_all(sources, fault) }
}

fn Decoder.flag_all(edit self, fields: [FieldId], fault: Fault) {
  for field in fields { @file.flag(field, fault) }
}
