// A count is wild if it names a field, and comes to more than the bytes that are left. It then
// holds back what it counts: a string claims no bytes, a list stops at a limit, and a window makes
// each `[*]` in it wild. A count that has been confirmed (see confirmation.stet) holds nothing
// back.
import ./counts { Amount }
import ./document { Document, FieldId }
import ./framing { Bound }
import ./layout { TypeId }

// A list whose count is wild begins no further item once it holds this many fields.
pub const usual_limit = 1_000_000

// A string, a list or a window, however its count is written. A window has the shape inside it.
pub data Extent { shape: TypeId, start: Size, count: i128, is_window: Bool = false }

pub fn Extent.new(file: Document, id: FieldId, count: i128) -> Extent {
  Extent { shape: file.layout.shape(file.fields[id].type_id), start: file.fields[id].start, count }
}

pub fn Extent.of_window(file: Document, inner: TypeId, start: Size, size: i128) -> Extent {
  Extent { shape: file.layout.shape(inner), start, count: size, is_window: true }
}

// What makes a list wild: its own count, or for a `[*]`, the size of a window around it.
type Cause = count(i128) | window

// The wild counts in one pass over a file.
pub type WildCounts {
  pub readonly confirmed: Set<Extent>,  // by earlier passes
  lists: Map<FieldId, Cause> = Map(),   // the wild ones, even if they reach no limit
  held_back: List<Extent> = [],         // the strings and lists that a confirmation would add to
}

pub fn WildCounts.new(take confirmed: Set<Extent>) -> WildCounts { WildCounts { confirmed } }

// Whether a count would hold back this extent, if there were too few bytes left for it.
pub fn WildCounts.may_hold_back(self, count: Amount, extent: Extent) -> Bool {
  not count.sources.is_empty() and not @confirmed.has(extent)
}

pub fn WildCounts.holds_back(self, count: Amount, extent: Extent, bound: Bound) -> Bool {
  count.value > bound.end - extent.start and @may_hold_back(count, extent)
}

// A list has no amount if it's a `[*]`, which is as wild as its bound.
pub fn WildCounts.holds_back_list(
  self,
  file: Document,
  id: FieldId,
  amount: Amount?,
  bound: Bound,
) -> Bool {
  count = amount else return bound.is_wild
  @holds_back(count, Extent.new(file, id, count.value), bound)
}

pub fn WildCounts.add_list(edit self, list: FieldId, amount: Amount?) {
  @lists[list] = if amount is some(count) { :count(count.value) } else { :window }
}

pub fn WildCounts.has_list(self, list: FieldId) -> Bool { @lists.has(list) }

pub fn WildCounts.note_held_back(edit self, extent: Extent) { @held_back.push(extent) }

// Notes that a wild list has lost an item, or an offset's target, to one of its limits.
pub fn WildCounts.note_limit_reached(edit self, file: Document, list: FieldId) {
  match @lists.get(list) else panic("only a wild list has limits") {
    :count(count) => @note_held_back(Extent.new(file, list, count))
    :window => {}  // It's the window that has to be confirmed, and that's among the breaches.
  }
}

pub fn WildCounts.take_held_back(edit self) -> Set<Extent> { Set.of(replace(edit @held_back, [])) }
