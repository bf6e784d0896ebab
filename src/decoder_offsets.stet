// Follows the offsets that have been read, and reads or shares their targets.
part of decoder

// An offset that has been read. These wait in a queue, so that a chain of any length needs no
// stack.
type Link { field: FieldId, offset: Offset, scope: FieldId }

fn Decoder.follow_links(edit self, take allowance: Budget) {
  proved require @is_idle()
  claim @is_idle() and @keeps(old self) and every link in @links { @file.is_settled(link.field) }

  var backlog = Backlog.new()
  @enqueue(edit backlog, 0, @file.top(), none)
  loop {
    // The offsets that have left the backlog stay settled, while later ones join it.
    invariant @is_idle() and @keeps(old self)
    invariant every index, link in @links { backlog.has(index) or @file.is_settled(link.field) }
    decreases (allowance.total_left(), backlog.size())

    entry = backlog.next(allowance.doubtful_types) else return
    link = @links[entry.link]
    if allowance.admit(entry) is some(reason) {
      @give_up(link, reason)
      continue
    }

    (first_link, first_field) = (@links.size, @file.fields.size)
    @follow(link)
    target = @file.targets.get(link.field) else continue
    allowance.spend(entry, @file, target, first_field)
    @enqueue(edit backlog, first_link, target, entry.wild_list)
  }
}

// Queues the links from `first` on, which were read as parts of `holder`. That may itself be behind
// a wild list.
fn Decoder.enqueue(self, edit backlog: Backlog, first: Size, holder: FieldId, behind: FieldId?) {
  claim every index: Int {
    backlog.has(index) == ((old backlog).has(index) or first <= index < @links.size)
  }

  // A window may keep damage from the holder, so this looks at each field up to the link's.
  var seen = Int(holder), around = Surroundings.new()
  for index in first..@links.size {
    id = @links[index].field
    for at in seen..=Int(id) {
      each = FieldId.at(@file.fields, at)
      around.move_to(@file, each, is_wild: @wild_counts.has_list(each))
    }

    seen = Int(id) + 1
    wild_list = behind else around.wild_list
    backlog.add(Entry { link: index, type_id: @file.fields[id].type_id, wild_list }, around)
  }
}

fn Decoder.give_up(edit self, link: Link, take reason: Fault) {
  proved require @file.is_offset(link.field, link.offset) and @is_idle()
  claim @is_idle() and @keeps(old self) and @links == old @links and @file.is_settled(link.field)
  claim every id: FieldId, _ in old @file.fields {
    if (old @file).is_settled(id) { @file.is_settled(id) }
  }

  if @address(link) is some(address) and @check_address(link.field, address) is not none {
    if reason is :behind_wild_count(list) { @wild_counts.note_limit_reached(@file, list) }
    @file.flag(link.field, reason)
  }
}

// Returns none for a null offset.
fn Decoder.address(self, link: Link) -> i128? {
  value = @file.integer(link.field) else panic("only a whole offset is queued")
  if link.offset.is_null(value) { return none }
  match link.offset.base {
    :file => value
    :record => value + @file.fields[link.scope].start
    :here => value + @file.fields[link.field].start
  }
}

// The very end of the file is allowed, since an empty list fits there.
fn Decoder.check_address(edit self, offset: FieldId, address: i128) -> Size? {
  claim if 0 <= address <= @file.bytes.size {
    result is some(start) and start == address and @file.problems == old @file.problems
  } else {
    result is none and @file.is_flagged(offset)
  }

  if 0 <= address <= @file.bytes.size { return Size(address) }
  @file.flag(offset, :offset_outside(address))
  none
}

fn Decoder.follow(edit self, link: Link) {
  proved require @file.is_offset(link.field, link.offset) and @is_idle()
  claim @is_idle() and @keeps(old self) and @file.is_settled(link.field)
  claim @file.targets.has(link.field) or @links == old @links
  claim every id: FieldId, _ in old @file.fields {
    if (old @file).is_settled(id) { @file.is_settled(id) }
  }

  // The casing that `is_settled` goes by is the one that the offset's own type, tags and size give.
  claim if (old self).address(link) is some(address) and not @file.is_flagged(link.field) {
    @file.target_casings.get(link.field) is some(casing)
      and framing.is_casing_of(old @file, link.offset.target, link.scope, address, casing)
  }

  address = @address(link) else return
  start = @check_address(link.field, address) else return
  slot = Slot {
    parent: link.field,
    scope: link.scope,
    bound: Bound.of_file(@file),
    is_target: true,
  }

  @at = start
  frame = @frame(link.offset.target, slot)
  if sharing.identify(@file, frame.type_id, start, link.scope) is some(key)
      and @readings.find(key, frame.bound)?.field is some(target) {
    @breaches.append(frame.overruns(link.field, target))
    @breaches.append(frame.overflows(@file, link.field, target))
    @connect(link.field, target, frame.casing)
    @share(key, Sharer { field: target, type_id: frame.type_id, scope: link.scope })
    return
  }

  index = @file.fields.size
  @read_tree(link.offset.target, slot)
  @connect(link.field, FieldId.at(@file.fields, index), frame.casing)
}

fn Decoder.connect(edit self, offset: FieldId, target: FieldId, casing: Casing) {
  @file.set_target(offset, target, casing)
  if casing.passes_on(@file.fields[target].stop()) is some(:past_end | :shortened) {
    @file.flag(offset, :target_past_end(target))
  }
}
