// A file, and the fields that its layout finds in it.
import ./layout { Layout, Member, Offset, Type, TypeId, have_one_shape }
import ./placement

pub type FieldId = index of Document.fields

// The first field is the top level. A record or a list comes just before its parts, and the
// problems are in the order of their fields' originals.
pub type Document {
  pub readonly bytes: List<u8>,
  pub readonly layout: Layout,
  pub readonly fields: List<Field> = [],
  pub readonly problems: List<Problem> = [],
  // Where each offset leads. A target's parent is the first offset that reached it, unless it's
  // also part of a record or a list that was decoded earlier.
  pub readonly targets: Map<FieldId, FieldId> = Map(),
  // A part of a record or a list that an offset had reached already only stands for that original.
  // It has no parts, and claims no bytes.
  pub readonly originals: Map<FieldId, FieldId> = Map(),
  // For each field that stopped inside a window, where that window ends.
  pub readonly window_ends: Map<FieldId, Size> = Map(),
  // The lists that stopped at the limit for a wild count, and not at a damaged item.
  pub readonly lists_at_limit: Set<FieldId> = Set(),
  // The window that each offset's own type puts around its target. The target's casing may differ,
  // since an offset with a window can share it with one that has none.
  pub readonly target_casings: ProofOnly<SpecMap<FieldId, Casing>> =
    proof_only(SpecMap<FieldId, Casing>()),
}
  // Every field is inside the file.
  claim every field in @fields { field.start <= field.end <= @bytes.size }
  // Only `targets` can go round in a circle. Parents and originals lead back, and `after` leads on.
  claim every index, field in @fields {
    index < field.after <= @fields.size and if field.parent is some(parent) { Int(parent) < index }
  }
  claim every id, original in @originals {
    @fields.get(Int(original)) is some(field)
      and field.state is not :open
      and field.after <= Int(id)
  }
  // Each field has the type, the place and the size that the layout gives it.
  claim every index, field in @fields {
    placement.belongs(
      @layout, @fields, index, field.type_id, field.casing, field.parent, field.position,
      field.start,
    )
  }
  claim every field in @fields {
    field.state is :open
      or placement.has_width(@layout, @bytes.size, field, field.end, field.is_complete())
  }
  claim every id: FieldId, field in @fields {
    field.state is :open
      or @originals.has(id)
      or placement.holds_parts(
        @layout,
        @fields,
        Int(id),
        field.after,
        field.end,
        field.is_complete(),
      )
  }
  // Nothing that comes later, damage included, changes a field that has been read, or drops a flag.
  claim every method {
    @bytes == old @bytes
      and @fields.size >= old @fields.size
      and (every index, field in old @fields { field.state is :open or @fields[index] == field })
      and every problem in old @problems { @problems.has(problem) }
  }

// A field in a window or a choice has the type inside them.
pub data Field {
  type_id: TypeId,
  parent: FieldId?,
  position: u32,  // which of its parent's members or items it is
  start: Size,
  end: Size,
  after: Size,  // the index of the first later field that isn't inside this one
  part_count: u32 = 0,
  state: State = :open,
  casing: Casing,
  is_in_window: Bool,  // whether one bounded it, at any depth
}

// The outermost window in a field's written type, if there is one.
pub type Casing = bare | fits(end: Size) | overruns

// A field is open only while the decoder is reading it.
pub type State = open | complete | stopped(Stop)

// Why a field couldn't be finished. It has been flagged already. It's `shortened` if it is or holds
// a list whose wild count runs past the end of the file, but that wasn't read that far.
pub type Stop = past_end | shortened | bad_count_or_tag | too_deep

pub fn Field.is_complete(self) -> Bool { @state is :complete }

// A field may be complete in a window that runs past the end.
pub fn Field.is_damaged(self) -> Bool { not @is_complete() or @casing is :overruns }

pub fn Field.stop(self) -> Stop? {
  if @state is :stopped(stop) { stop } else { none }
}

// Where the next part of its record or list starts.
pub fn Field.outer_end(self) -> Size {
  if @casing is :fits(end) { end } else { @end }
}

// Why the record or the list that it's in has to stop, if it does.
pub fn Field.outer_stop(self) -> Stop? { @casing.passes_on(@stop()) }

pub fn Casing.passes_on(self, stop: Stop?) -> Stop? {
  match (self, stop) {
    (:bare, _) | (_, some(:too_deep)) | (:overruns, some(:shortened)) => stop
    (:fits(_), _) => none
    (:overruns, _) => :past_end
  }
}

pub data Problem { field: FieldId, fault: Fault }

// `counted` is the list or the string that the flagged field gives the count of, and `inner` is the
// field in the window that it gives the size of. `outer_end` is that of a window around that one.
pub type Fault =
  | cut_off
  | count_past_end(counted: FieldId, count: i128)
  | count_unmet(counted: FieldId, count: i128)
  | count_negative(counted: FieldId, count: i128)
  | count_overflows(counted: FieldId)
  | count_missing(path: Text)
  | window_past_end(inner: FieldId, size: i128, outer_end: Size?)
  | window_too_small(inner: FieldId, size: i128)
  | tag_missing(path: Text)
  | tag_unmatched(choice: FieldId)
  | too_deep
  | offset_outside(address: i128)
  | target_past_end(target: FieldId)
  | over_budget
  | behind_wild_count(list: FieldId)
  | circular

// What's wrong with the count of a list or a string that stopped for this reason.
pub fn Stop.count_fault(self, counted: FieldId, count: i128) -> Fault {
  match self {
    :past_end | :shortened => :count_past_end(counted, count)
    :bad_count_or_tag | :too_deep => :count_unmet(counted, count)
  }
}

pub spec fn Document.is_open(self, id: FieldId) -> Bool {
  Int(id) < @fields.size and @fields[id].state is :open
}

pub spec fn Document.is_closed(self, id: FieldId) -> Bool {
  Int(id) < @fields.size and @fields[id].state is not :open
}

pub spec fn Document.declared_type(self, id: FieldId) -> Type? {
  placement.type_at(@layout, (try @fields.get(Int(id))).type_id)
}

pub spec fn Document.is_offset(self, id: FieldId, offset: Offset) -> Bool {
  @declared_type(id) == :offset(offset)
}

pub spec fn Document.has_sorted_problems(self) -> Bool {
  every later, problem in @problems {
    every earlier in 0..later {
      @original(@problems[earlier].field) <= @original(problem.field)
    }
  }
}

// An offset that was read in full, and that isn't just standing for another.
pub spec fn Document.is_whole_offset(self, id: FieldId) -> Bool {
  @declared_type(id) is some(:offset(_)) and @fields[id].is_complete() and not @originals.has(id)
}

// An offset is settled if it's flagged, or null, or leads to a field of its declared shape that's
// where it points, and that the end of the file didn't cut off. Nor did it cut off the field's
// window, unless nesting too deep came first. The shape inside a window or a choice is left out.
pub spec fn Document.is_settled(self, id: FieldId) -> Bool {
  some(:offset(offset)) = @declared_type(id) else return false
  value = @stored_integer(id) else return false
  if @is_flagged(id) or (offset.is_nullable and value == 0) { return true }

  target_id = @targets.get(id) else return false
  target = @fields.get(Int(target_id)) else return false
  is_in_place = match offset.base {
    :file => target.start == value
    :here => target.start == @fields[id].start + value
    :record => true  // Where its record starts is only tested.
  }

  casing = @target_casings.get(id) else return false
  is_cut_off_by_file = match casing {
    :bare => target.state is :stopped(:past_end | :shortened)
    :overruns => target.state is not :stopped(:too_deep)
    :fits(_) => false
  }

  is_in_place
    and target.state is not :open
    and not is_cut_off_by_file
    and (placement.is_wrapper(@layout, offset.target)
      or (casing is :bare and have_one_shape(@layout.shapes, target.type_id, offset.target)))
}

pub spec fn Document.is_flagged(self, id: FieldId) -> Bool {
  any problem in @problems { problem.field == id }
}

// A field and the one that stands for it show the same flags.
pub spec fn Document.shows_flag(self, id: FieldId) -> Bool {
  any problem in @problems { @original(problem.field) == @original(id) }
}

pub spec fn Document.differs_only_in_flags(self, other: Document) -> Bool {
  identical(self, Document { ..other, problems: @problems })
}

// The integer that the file has where a field starts, in the format that the layout declares. It's
// none if the field isn't an integer or an offset, or if the file or its window ends too soon.
pub spec fn Document.stored_integer(self, id: FieldId) -> Int? {
  field = try @fields.get(Int(id))
  format = try placement.integer_format(@layout, field.type_id)
  if field.start + format.width > @bytes.size { return none }
  if field.is_in_window and field.start + format.width > field.end { return none }
  format.value_of(@bytes[field.start..field.start + format.width])
}

pub fn Document.new(take layout: Layout, take bytes: List<u8>) -> Document {
  Document { bytes, layout }
}

// Begins a field. Its parent is the record or the list that's being read, or else an offset.
pub fn Document.open(
  edit self,
  type_id: TypeId,
  parent: FieldId?,
  position: Size,
  start: Size,
  casing: Casing,
  is_in_window: Bool,
) -> FieldId {
  proved require start <= @bytes.size
  proved require placement.belongs(
    @layout, @fields, @fields.size, type_id, casing, parent, position, start,
  )

  index = @fields.size
  @fields.push(Field {
    type_id,
    parent,
    position: u32(position),
    start,
    end: start,
    after: index + 1,
    casing,
    is_in_window,
  })

  if parent is some(id) and @fields[id].state is :open { @fields[id].part_count += 1 }
  FieldId.at(@fields, index)
}

// Ends a field, whose parts are all that has been opened since. It's inline since it runs for every
// field, and a call would cost about as much as its body.
pub inline fn Document.close(edit self, id: FieldId, end: Size, stop: Stop?) {
  proved require @is_open(id) and @fields[id].start <= end <= @bytes.size
  proved require placement.has_width(@layout, @bytes.size, @fields[id], end, stop is none)
  proved require placement.holds_parts(@layout, @fields, Int(id), @fields.size, end, stop is none)

  state: State = if stop is some(reason) { :stopped(reason) } else { :complete }
  @fields[id] = Field { ..@fields[id], end, after: @fields.size, state }
}

// Ends the newest field by making it stand for an earlier one.
pub fn Document.close_as(edit self, id: FieldId, original: FieldId) {
  proved require @is_open(id) and @is_closed(original) and @fields[original].after <= Int(id)
  proved require @fields[original].start == @fields[id].start
  proved require have_one_shape(@layout.shapes, @fields[original].type_id, @fields[id].type_id)

  Field { end, part_count, state, is_in_window, .. } = @fields[original]
  @fields[id] = Field { ..@fields[id], end, part_count, state, is_in_window }
  @originals[id] = original
}

pub fn Document.set_target(edit self, offset: FieldId, target: FieldId, casing: Casing) {
  @targets[offset] = target
  @target_casings = proof_only(@target_casings.with_entry(offset, casing))
}

pub fn Document.set_window_end(edit self, id: FieldId, end: Size) { @window_ends[id] = end }

pub fn Document.mark_at_limit(edit self, list: FieldId) { @lists_at_limit.add(list) }

pub fn Document.flag(edit self, field: FieldId, take fault: Fault) {
  @problems.push(Problem { field, fault })
}

// Adds these problems, and puts them all in the order that `problems_at` needs. Those of one field
// keep their order.
pub fn Document.merge_problems(edit self, take more: List<Problem>) {
  claim @has_sorted_problems() and every problem in old more { @problems.has(problem) }

  @problems.append(more)
  @problems.sort_by_int(problem => Int(@originals.get(problem.field) else problem.field))
}

// A document with fewer flags, in which every field that had one still does. package.stet keeps
// this for flags.stet, which claims that it drops only repeats.
pub fn with_problems(take file: Document, take problems: List<Problem>) -> Document {
  proved require every problem in file.problems {
    any other in problems { file.original(other.field) == file.original(problem.field) }
  }

  Document { ..file, problems }
}

pub fn Document.top(self) -> FieldId { FieldId.at(@fields, 0) }

pub fn Document.type_of(self, id: FieldId) -> read Type { @layout.types[@fields[id].type_id] }

pub fn Document.bytes_of(self, id: FieldId) -> [u8] { @bytes[@fields[id].start..@fields[id].end] }

// The value of an integer or an offset. One that's cut off has none.
pub fn Document.integer(self, id: FieldId) -> i128? {
  claim if @is_closed(id) {
    if @stored_integer(id) is some(stored) {
      result is some(value) and value == stored
    } else {
      result is none
    }
  }

  if not @fields[id].is_complete() { return none }
  match @type_of(id) {
    :int(format) => format.read(@bytes_of(id))
    :offset(offset) => offset.format.read(@bytes_of(id))
    else => none
  }
}

// An offset is broken if it's cut off, points outside the file or wasn't followed.
pub type Destination = target(FieldId) | null | broken

// Where an offset leads. Returns none for any other field.
pub fn Document.destination(self, id: FieldId) -> Destination? {
  :offset(offset) = @type_of(id) else return none
  if @integer(id) is some(value) and offset.is_null(value) { return :null }
  if @targets.get(@original(id)) is some(target) { :target(target) } else { :broken }
}

// The line of the layout that declares a field. An item or an offset's target has none.
pub fn Document.member_of(self, id: FieldId) -> read Member? {
  :record(record) = @type_of(try @fields[id].parent) else return none
  @layout.records[record].members[@fields[id].position]
}

pub fn Document.original(self, id: FieldId) -> FieldId { @originals.get(id) else id }

// Returns none if the record has no such member, or if decoding hasn't reached it.
pub fn Document.member(self, id: FieldId, name: Str) -> FieldId? {
  :record(record) = @type_of(id) else return none
  owner = @original(id)
  var index = Int(owner) + 1
  for _ in 0..try @layout.records[record].find(name) { index = (try @fields.get(index)).after }
  if (try @fields.get(index)).parent != owner { return none }
  FieldId.at(@fields, index)
}

// How many of a list's items were read in full. Only the last can be damaged, outside a window.
pub fn Document.whole_items(self, id: FieldId) -> Int {
  last = @fields[@last_part(id) else return 0]
  last.position + Int(last.outer_stop() is none)
}

fn Document.last_part(self, id: FieldId) -> FieldId? {
  holder = @original(id)
  var last = FieldId.at(@fields, @fields[holder].after - 1)
  if last == holder { return none }
  while @fields[last].parent is some(parent) and parent != holder { last = parent }
  last
}

// The list that reached the limit for a wild count, if that's what stopped this field.
pub fn Document.shortened_list(self, id: FieldId) -> FieldId? {
  if @fields[id].stop() != :shortened { return none }
  var found = @original(id)
  for _ in @fields {
    if @lists_at_limit.has(found) { return found }
    found = @original(@last_part(found) else break)
  }

  panic("a shortened field is a list at its limit, or ends with one")
}

// The last place for a cursor. In an empty file that's 0.
pub fn Document.last_byte(self) -> Size { max(@bytes.size - 1, 0) }

// Where a field is shown. One that starts at the very end of the file is shown at its last byte.
pub fn Document.first_byte(self, id: FieldId) -> Size { min(@fields[id].start, @last_byte()) }

// A field and the one that stands for it are the same to the user, so each has the other's
// problems.
pub fn Document.problems_at(self, id: FieldId) -> [Problem] {
  claim if @has_sorted_problems() {
    every problem in @problems {
      result.has(problem) == (@original(problem.field) == @original(id))
    }
  }

  first = @problems.partition_point(problem => @original(problem.field) < @original(id))
  @problems[first..@problems.partition_point(problem => @original(problem.field) <= @original(id))]
}
