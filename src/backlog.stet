// The order in which offsets are followed. Damage makes wild offsets and huge targets, which could
// use up the budget. So the offsets that it has touched wait for those that it hasn't.
import ./document { FieldId }
import ./layout { TypeId }
import ./surroundings { Surroundings }

// `link` is an offset's number in the decoder's list. `wild_list` is the outermost list with a wild
// count that it's in or behind. That one reaches its limit no later than any further in.
pub data Entry { link: Size, type_id: TypeId, wild_list: FieldId? }

// An offset in a damaged or wild list, and the position of the item that gives its turn.
data Waiting { entry: Entry, is_in_wild_list: Bool, item: u32 }

// A damaged list has its real items first, and then any misread data. So all such lists have their
// first items followed, then their second, and so on. Those that are wild wait for the rest.
fn is_sooner(one: Waiting, other: Waiting) -> Bool {
  (one.is_in_wild_list, one.item, one.entry.link)
    < (other.is_in_wild_list, other.item, other.entry.link)
}

// Each queue waits until those above it are empty.
pub type Backlog {
  sound: Deque<Entry> = Deque(),
  doubtful: Deque<Entry> = Deque(),  // offsets of a type that has led to damage
  in_damaged_records: Deque<Entry> = Deque(),
  in_damaged_lists: Heap<Waiting> = Heap(),
}

pub fn Backlog.new() -> Backlog { Backlog {} }

pub spec fn Backlog.size(self) -> Int {
  @sound.size + @doubtful.size + @in_damaged_records.size + @in_damaged_lists.size
}

pub spec fn Backlog.has(self, link: Int) -> Bool {
  (any entry in @sound { entry.link == link })
    or (any entry in @doubtful { entry.link == link })
    or (any entry in @in_damaged_records { entry.link == link })
    or (any waiting in @in_damaged_lists.items() { waiting.entry.link == link })
}

pub fn Backlog.add(edit self, entry: Entry, around: Surroundings) {
  claim every other: Int {
    @has(other) == ((old self).has(other) or other == entry.link)
  }

  damage = around.damage else return @sound.push_back(entry)
  item = damage.item else return @in_damaged_records.push_back(entry)
  is_in_wild_list = around.wild_list is not none
  @in_damaged_lists.push(Waiting { entry, is_in_wild_list, item }, is_sooner)
}

// A type may come into doubt while its offsets wait, so that's asked as each one's turn comes.
pub fn Backlog.next(edit self, doubtful_types: Set<TypeId>) -> Entry? {
  // No offset is lost.
  claim every link: Int { (old self).has(link) == (@has(link) or result?.link == link) }
  claim if result is none { @size() == 0 } else { @size() == (old self).size() - 1 }

  while @sound.pop_front() is some(entry) {
    invariant every link: Int { @has(link) == (old self).has(link) }

    if not doubtful_types.has(entry.type_id) { return entry }
    @doubtful.push_back(entry)
  }

  @doubtful.pop_front()
    else @in_damaged_records.pop_front()
    else @in_damaged_lists.pop(is_sooner)?.entry
}
