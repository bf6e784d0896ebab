// The order in which offsets are followed. Damage makes wild offsets and huge targets, which could
// use up the decoder's budget. So the offsets that it has touched wait for those that it hasn't.
import ./document { Document, FieldId }
import ./layout { TypeId }

// `link` is an offset's number in the decoder's list. `wild_list` is the outermost list with a wild
// count that it's in or behind. That one reaches its limit no later than any further in.
pub data Entry { link: Size, type_id: TypeId, wild_list: FieldId? }

// Each queue waits until those above it are empty.
pub type Backlog {
  sound: Deque<Entry> = Deque(),
  // Offsets of a type that has led to damage. They may all use one wrong count, so this goes by the
  // type as it's written, and not by its shape.
  doubtful: Deque<Entry> = Deque(),
  // Offsets in a damaged record or list. The real ones come first, and then any misread data.
  in_damage: Deque<Entry> = Deque(),
  doubtful_types: Set<TypeId> = Set(),
}

pub fn Backlog.new() -> Backlog { Backlog {} }

pub spec fn Backlog.size(self) -> Int { @sound.size + @doubtful.size + @in_damage.size }

pub spec fn Backlog.has(self, link: Int) -> Bool {
  (any entry in @sound { entry.link == link })
    or (any entry in @doubtful { entry.link == link })
    or (any entry in @in_damage { entry.link == link })
}

pub fn Backlog.add(edit self, entry: Entry, around: Surroundings) {
  claim every other: Int {
    @has(other) == ((old self).has(other) or other == entry.link)
  }

  edit queue = if around.is_in_damage { @in_damage } else { @sound }
  queue.push_back(entry)
}

// Notes that an offset of this type has led to damage.
pub fn Backlog.doubt(edit self, type_id: TypeId) { @doubtful_types.add(type_id) }

pub fn Backlog.next(edit self) -> Entry? {
  // No offset is lost.
  claim every link: Int { (old self).has(link) == (@has(link) or result?.link == link) }
  claim if result is none { @size() == 0 } else { @size() == (old self).size() - 1 }

  while @sound.pop_front() is some(entry) {
    invariant every link: Int { @has(link) == (old self).has(link) }

    if not @doubtful_types.has(entry.type_id) { return entry }
    @doubtful.push_back(entry)
  }

  @doubtful.pop_front() else @in_damage.pop_front()
}

// The records and lists that a field is inside, short of any offset.
pub type Surroundings {
  damage_end: Size = 0,  // the index of the first field after those that are damaged
  is_in_damage: Bool = false,
  pub readonly wild_list: FieldId? = none,  // the outermost
}

pub fn Surroundings.new() -> Surroundings { Surroundings {} }

// Goes on to the next field of the document.
pub fn Surroundings.move_to(edit self, file: Document, id: FieldId, is_wild: Bool) {
  field = file.fields[id]
  if @wild_list is some(list) and file.fields[list].after <= Int(id) { @wild_list = none }
  if @wild_list is none and is_wild { @wild_list = id }

  @is_in_damage = Int(id) < @damage_end
  if not field.is_complete() or field.casing is :overruns {
    @damage_end = max(@damage_end, field.after)
  }
}
