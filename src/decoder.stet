// Finds a layout's fields in a file. Damage never fails the decoding: it's flagged, and ends only
// the records and lists that it's in, since nothing says where their later parts would start.
import ./document { Document, Fault, Field, FieldId, Problem }
import ./layout { Count, Layout, RecordId, TypeId }
import ./counts { Amount }

type Decoder { file: Document, at: Size = 0 }

// Why a field couldn't be finished. It has been flagged already.
type Stop = past_end | bad_count

// Where a new field goes. `scope` is the innermost record, whose members its counts name.
type Slot { parent: FieldId?, position: Size = 0, scope: FieldId? }

pub fn decode(take layout: Layout, take bytes: List<u8>) -> Document {
  var decoder = Decoder { file: Document { bytes, layout } }
  decoder.read_tree(decoder.file.layout.top_type(), Slot { parent: none, scope: none })
  decoder.file.problems.sort_by_int(problem => Int(problem.field))
  take decoder.file
}

fn Decoder.flag(edit self, field: FieldId, take fault: Fault) {
  @file.problems.push(Problem { field, fault })
}

fn Decoder.flag_all(edit self, fields: [FieldId], fault: Fault) {
  for field in fields { @flag(field, fault) }
}

// Reads as much of a field as there is.
fn Decoder.read_tree(edit self, type_id: TypeId, slot: Slot) {
  @read_field(type_id, slot) catch e {
    if e is TooDeep(_) {
      @flag(FieldId.at(@file.fields, @file.fields.size - 1), :too_deep)
    }
  }
}

fn Decoder.read_field(edit self, type_id: TypeId, slot: Slot) {
  max_depth 1000  // A record may hold a list of its own kind, so the file sets the depth.

  id = @open(type_id, slot)
  @read_contents(id, slot.scope else id) catch e {
    @close(id, is_complete: false)
    fail e
  }

  @close(id, is_complete: true)
}

fn Decoder.open(edit self, type_id: TypeId, slot: Slot) -> FieldId {
  index = @file.fields.size
  @file.fields.push(Field {
    type_id,
    parent: slot.parent,
    position: slot.position,
    start: @at,
    end: @at,
    after: index + 1,
  })

  if slot.parent is some(parent) { @file.fields[parent].part_count += 1 }
  FieldId.at(@file.fields, index)
}

fn Decoder.close(edit self, id: FieldId, is_complete: Bool) {
  @file.fields[id] = Field { ..@file.fields[id], end: @at, after: @file.fields.size, is_complete }
}

fn Decoder.bytes_left(self) -> Int { @file.bytes.size - @at }

fn Decoder.read_contents(edit self, id: FieldId, scope: FieldId) {
  match @file.type_of(id) {
    :int(format) => @read_fixed(id, format.width)
    :float(format) => @read_fixed(id, format.width())
    :offset(offset) => @read_fixed(id, offset.format.width)
    :cstring => @read_fixed(id, @file.bytes[@at..].find_or_end(0) + 1)
    :text(count) | :bytes(count) => @read_string(id, @amount(id, count, scope))
    :list(item, count) => @read_list(id, item, @amount(id, count, scope), scope)
    :record(record) => @read_record(id, record)
  }
}

// A field that's cut off still claims the bytes that it has.
fn Decoder.read_fixed(edit self, id: FieldId, size: i128) {
  if size > @bytes_left() {
    @at = @file.bytes.size
    @flag(id, :cut_off)
    fail Stop.past_end
  }

  @at += Int(size)
}

fn Decoder.read_string(edit self, id: FieldId, amount: Amount?) {
  Amount { value, sources } = amount else return @read_fixed(id, @bytes_left())

  // This claims no bytes, or one wild length would seem to explain all the rest of the file.
  if value > @bytes_left() and not sources.is_empty() {
    @flag_all(sources, :count_past_end(id, value))
    fail Stop.past_end
  }

  @read_fixed(id, value)
}

fn Decoder.read_record(edit self, id: FieldId, record: RecordId) {
  for position in 0..@file.layout.records[record].members.size {
    type_id = @file.layout.records[record].members[position].type_id
    @read_field(type_id, Slot { parent: id, position, scope: id })
  }
}

fn Decoder.read_list(edit self, id: FieldId, item: TypeId, amount: Amount?, scope: FieldId) {
  // Each item that's followed by another takes a byte, so the file bounds even a wild count.
  for position in 0..=@bytes_left() {
    is_done = if amount is some(count) { position == count.value } else { @bytes_left() == 0 }
    if is_done { return }

    start = @at
    @read_field(item, Slot { parent: id, position, scope }) catch Stop(stop) {
      if stop is :past_end and amount is some(count) {
        @flag_all(count.sources, :count_past_end(id, count.value))
      }

      fail stop
    }

    // The items after one that has no bytes would be just the same.
    if @at == start { return }
  }
}

// Works out the count of the field `id`. Returns none for the rest of the file.
fn Decoder.amount(edit self, id: FieldId, count: Count, scope: FieldId) -> Amount? {
  :sum(terms) = count else return none
  amount = counts.evaluate(@file, terms, scope) catch e {
    match e {
      :missing(path) => @flag(id, :count_missing(path))
      :overflows(sources) => @flag_count(id, sources, :count_overflows(id))
    }

    fail Stop.bad_count
  }

  if amount.value < 0 {
    @flag_count(id, amount.sources, :count_negative(id, amount.value))
    fail Stop.bad_count
  }

  amount
}

// A count that names no field is flagged at what it counts.
fn Decoder.flag_count(edit self, counted: FieldId, sources: [FieldId], fault: Fault) {
  if sources.is_empty() { @flag(counted, fault) } else { @flag_all(sources, fault) }
}
