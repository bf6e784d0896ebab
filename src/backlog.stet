// The order in which offsets are followed. Damage makes wild offsets and huge targets, which could
// use up the decoder's budget. So the offsets that it has touched wait for those that it hasn't.
import ./document { Document, FieldId }
import ./layout { TypeId }

// `link` is an offset's number in the decoder's list. `wild_list` is the outermost list with a wild
// count that it's in or behind. That one reaches its limit no later than any further in.
pub data Entry { link: Size, type_id: TypeId, wild_list: FieldId? }

// `item` counts from 1 in a damaged or wild list, and is 0 for an offset that's only in a record.
data Waiting { entry: Entry, is_in_wild_list: Bool, item: u32 }

// A damaged list has its real items first, and then any misread data. So all such lists have their
// first items followed, then their second, and so on. Those that are wild wait for the rest.
fn is_sooner(one: Waiting, other: Waiting) -> Bool {
  (one.is_in_wild_list, one.item, one.entry.link)
    < (other.is_in_wild_list, other.item, other.entry.link)
}

// Each queue waits until those above it are empty.
pub type Backlog {
  sound: Deque<Entry> = Deque(),
  // Offsets of a type that has led to damage. They may all use one wrong count, so this goes by the
  // type as it's written, and not by its shape.
  doubtful: Deque<Entry> = Deque(),
  in_damage: Heap<Waiting> = Heap(),  // offsets in a damaged record or list
  doubtful_types: Set<TypeId> = Set(),
}

pub fn Backlog.new() -> Backlog { Backlog {} }

pub spec fn Backlog.size(self) -> Int { @sound.size + @doubtful.size + @in_damage.size }

pub spec fn Backlog.has(self, link: Int) -> Bool {
  (any entry in @sound { entry.link == link })
    or (any entry in @doubtful { entry.link == link })
    or (any waiting in @in_damage.items() { waiting.entry.link == link })
}

pub fn Backlog.add(edit self, entry: Entry, around: Surroundings) {
  claim every other: Int {
    @has(other) == ((old self).has(other) or other == entry.link)
  }

  if not around.is_in_damage { return @sound.push_back(entry) }
  is_in_wild_list = around.wild_list is not none
  @in_damage.push(Waiting { entry, is_in_wild_list, item: around.item }, is_sooner)
}

// Notes that an offset of this type has led to damage.
pub fn Backlog.doubt(edit self, type_id: TypeId) { @doubtful_types.add(type_id) }

pub fn Backlog.is_doubtful(self, entry: Entry) -> Bool { @doubtful_types.has(entry.type_id) }

pub fn Backlog.next(edit self) -> Entry? {
  // No offset is lost.
  claim every link: Int { (old self).has(link) == (@has(link) or result?.link == link) }
  claim if result is none { @size() == 0 } else { @size() == (old self).size() - 1 }

  while @sound.pop_front() is some(entry) {
    invariant every link: Int { @has(link) == (old self).has(link) }

    if not @is_doubtful(entry) { return entry }
    @doubtful.push_back(entry)
  }

  @doubtful.pop_front() else @in_damage.pop(is_sooner)?.entry
}

// The records and lists that a field is inside, short of any offset.
pub type Surroundings {
  damage_end: Size = 0,  // the index of the first field after those that are damaged or wild
  is_in_damage: Bool = false,
  item: u32 = 0,
  pub readonly wild_list: FieldId? = none,  // the outermost
}

pub fn Surroundings.new() -> Surroundings { Surroundings {} }

// Goes on to the next field of the document. Where lists nest, `item` is the furthest that any has
// reached, which keeps the offsets of each in order.
pub fn Surroundings.move_to(edit self, file: Document, id: FieldId, is_wild: Bool) {
  field = file.fields[id]
  @is_in_damage = Int(id) < @damage_end
  if is_wild or field.is_damaged() { @damage_end = max(@damage_end, field.after) }

  if not @is_in_damage {
    @item = 0
  } else if field.parent is some(parent)
      and file.type_of(parent) is :list(_, _)
      and (@wild_list == parent or file.fields[parent].is_damaged()) {
    @item = max(@item, field.position + 1)
  }

  if @wild_list is some(list) and file.fields[list].after <= Int(id) { @wild_list = none }
  if is_wild and @wild_list is none { (@wild_list, @item) = (id, 0) }
}
