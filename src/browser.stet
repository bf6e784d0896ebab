// The cursor, the field that it's on, and the ways to move them. It knows nothing about the screen.
import ./atlas { Atlas, claims_byte, comes_after, comes_before, is_leaf, start_of }
import ./document { Document, FieldId }

// `field` says which is meant where several claim the byte, or where one has no bytes at all.
pub data Spot { at: Size, field: FieldId? }

// The screen's state is copied at every key, so the atlas is shared.
pub type Browser {
  pub readonly atlas: Frozen<Atlas>,
  pub readonly spot: Spot,
  trail: List<Spot> = [],
}
  // The cursor never leaves the file.
  claim @spot.at == 0 or @spot.at < @atlas.file.bytes.size

// Why the cursor didn't move.
pub table Refusal | message: Str {
  not_an_offset   | "There's no offset here to follow."
  null_offset     | "This offset is null."
  broken_offset   | "This offset is flagged, and can't be followed."
  no_trail        | "There's nowhere to go back to."
  no_more_fields  | "There are no more fields that way."
  outside_file    | "That address is outside the file."
  all_explained   | "No bytes are unexplained."
  no_doubles      | "No bytes are doubly claimed."
  no_other_claim  | "No other field claims this byte."
}

// Starts at the first problem, since that's what the user came to see. An offset whose data is cut
// off or wasn't followed is passed over, because any other problem is likelier to be the cause.
pub fn Browser.new(take file: Document) -> Browser {
  var browser = Browser { atlas: Frozen.of(Atlas.new(file)), spot: Spot { at: 0, field: none } }
  browser.move_to(0)
  problems = browser.atlas.file.problems
  cause = problems.first_where(
    each => each.fault is not :target_past_end(_) | :over_budget | :behind_wild_count(_)
  ) else problems.first()
  if cause?.field is some(field) { browser.select(field) }
  browser
}

// Shows another document at the same addresses. The old one's field ids mean nothing in it.
pub fn Browser.reload(edit self, take file: Document) {
  claim identical(@atlas.file, old file)
  claim @spot.at == min(old @spot.at, max(@atlas.file.bytes.size - 1, 0))
  claim @spot.field == @atlas.claimants(@spot.at).first()
  claim @trail.size == old @trail.size
    and every index, spot in @trail { spot.at == (old @trail)[index].at and spot.field is none }

  (at, trail) = (@spot.at, @trail.map(spot => Spot { ..spot, field: none }))
  self = Browser.new(file)
  @trail = trail
  @move_to(at)
}

// Stops at either end of the file.
pub fn Browser.move_to(edit self, wanted: Int) {
  claim if 0 <= wanted < @atlas.file.bytes.size { @spot.at == wanted }

  // A byte is said to be unexplained only if no field claims it.
  claim if @spot.field is some(field) {
    claims_byte(@atlas.file, Int(field), @spot.at)
  } else {
    every id: FieldId, _ in @atlas.file.fields { not claims_byte(@atlas.file, Int(id), @spot.at) }
  }

  at = Size(wanted.clamp(0, @atlas.file.last_byte()))
  @spot = Spot { at, field: @atlas.claimants(at).first() }
}

// Moves down a grid, or up if `rows` is negative, and stops at its first or last row.
pub fn Browser.move_rows(edit self, rows: Int, row_size: Size) {
  require row_size > 0

  row = (@spot.at / row_size + rows).clamp(0, @atlas.file.last_byte() / row_size)
  @move_to(row * row_size + @spot.at % row_size)
}

fn Browser.select(edit self, field: FieldId) {
  @spot = Spot { at: @atlas.file.first_byte(field), field }
}

pub fn Browser.next_field(edit self) {
  // It always moves on, and never past a field, so pressing it again and again reaches them all.
  claim if succeeds {
    @spot.field is some(next)
      and @spot.at == start_of(@atlas.file, next)
      and (old self).is_ahead(next)
  }

  claim every id: FieldId, field in @atlas.file.fields {
    if (old self).is_ahead(id) {
      succeeds
        and @spot.field is some(next)
        and not comes_after(@atlas.file, next, field.start, Int(id))
    }
  }

  (start, index) = @rank()
  @select(@atlas.leaf_after(start, index) else fail Refusal.no_more_fields)
}

pub fn Browser.previous_field(edit self) {
  claim if succeeds {
    @spot.field is some(previous)
      and @spot.at == start_of(@atlas.file, previous)
      and (old self).is_behind(previous)
  }

  claim every id: FieldId, field in @atlas.file.fields {
    if (old self).is_behind(id) {
      succeeds
        and @spot.field is some(previous)
        and not comes_before(@atlas.file, previous, field.start, Int(id))
    }
  }

  (start, index) = @rank()
  @select(@atlas.leaf_before(start, index) else fail Refusal.no_more_fields)
}

// Whether a field has bytes, and is later in the file than the cursor's.
spec fn Browser.is_ahead(self, id: FieldId) -> Bool {
  is_leaf(@atlas.file, Int(id))
    and if @spot.field is some(field) {
      comes_after(@atlas.file, id, start_of(@atlas.file, field), Int(field))
    } else {
      comes_after(@atlas.file, id, @spot.at, 0)
    }
}

spec fn Browser.is_behind(self, id: FieldId) -> Bool {
  is_leaf(@atlas.file, Int(id))
    and if @spot.field is some(field) {
      comes_before(@atlas.file, id, start_of(@atlas.file, field), Int(field))
    } else {
      start_of(@atlas.file, id) < @spot.at
    }
}

// Where the cursor comes in the order of the atlas's leaves.
fn Browser.rank(self) -> (Int, Int) {
  if @spot.field is some(field) {
    (@atlas.file.fields[field].start, Int(field))
  } else {
    (@spot.at, 0)
  }
}

pub fn Browser.next_claimant(edit self) {
  claimants = @atlas.claimants(@spot.at)
  if claimants.size < 2 { fail Refusal.no_other_claim }
  next = if claimants.find_where(id => @spot.field == id) is some(index) { index + 1 } else { 0 }
  @spot.field = claimants[next % claimants.size]
}

// A jump, unlike a move, can be undone by `go_back`.
pub fn Browser.jump_to(edit self, address: i128) {
  if not 0 <= address < @atlas.file.bytes.size { fail Refusal.outside_file }
  @trail.push(@spot)
  @move_to(Int(address))
}

pub fn Browser.jump_to_field(edit self, field: FieldId) {
  @trail.push(@spot)
  @select(field)
}

pub fn Browser.jump_to_spot(edit self, spot: Spot) {
  @trail.push(@spot)
  @move_to_spot(spot)
}

// If the spot names no field, the cursor takes whichever claims that byte.
fn Browser.move_to_spot(edit self, spot: Spot) {
  @move_to(spot.at)
  if spot.field is not none { @spot.field = spot.field }
}

pub fn Browser.jump_to_unexplained(edit self) {
  @jump_to(@atlas.coverage.next_run(:unexplained, @spot.at) else fail Refusal.all_explained)
}

pub fn Browser.jump_to_doubled(edit self) {
  @jump_to(@atlas.coverage.next_run(:doubled, @spot.at) else fail Refusal.no_doubles)
}

pub fn Browser.follow(edit self) {
  claim terminates

  field = @spot.field else fail Refusal.not_an_offset
  @jump_to_field(first_leaf(@atlas.file, target_of(@atlas.file, field)))
}

pub fn Browser.go_back(edit self) { @move_to_spot(@trail.pop() else fail Refusal.no_trail) }

fn target_of(file: Document, field: FieldId) -> FieldId {
  destination = file.destination(field) else fail Refusal.not_an_offset
  match destination {
    :target(target) => target
    :null => fail Refusal.null_offset
    :broken => fail Refusal.broken_offset
  }
}

// The innermost part that holds a field's first byte, or else the field itself.
fn first_leaf(file: Document, field: FieldId) -> FieldId {
  var found = file.original(field)
  loop {
    decreases file.fields[found].after

    innermost = first_innermost(file, found) else return found
    found = file.originals.get(innermost) else return innermost
  }
}

// The first field inside this one that has bytes, and no parts of its own.
fn first_innermost(file: Document, field: FieldId) -> FieldId? {
  for index in Int(field) + 1..file.fields[field].after {
    part = file.fields[index]
    if part.end > part.start and part.after == index + 1 { return FieldId.at(file.fields, index) }
  }

  none
}
