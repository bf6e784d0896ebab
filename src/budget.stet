// How far offsets are followed. backlog.stet has the order that they come in.
import ./backlog { Entry }
import ./document { Document, Fault, FieldId }
import ./layout { TypeId }

// Wild offsets can lay a different long list over each byte, which would take time in proportion
// to the square of the file's size. So they're followed only until their targets have claimed the
// file this many times over, and the spare bytes besides.
const max_times_over = 4
pub const usual_spare_bytes = 1 << 20

// A wild list's offsets are followed no further once this many fields are behind them.
pub const usual_behind_limit = 1_000_000

// A record that holds itself makes a thousand fields out of no bytes. This is about their memory.
const too_deep_cost = 1 << 16

// A damaged target may be read to the end of the file, and so may all the others of its type. So
// offsets of a type that has led to damage are *doubtful*, and have bytes of their own to spend.
pub type Budget {
  bytes_left: Int,
  doubtful_bytes_left: Int,
  // A type's offsets may all use one wrong count, so this goes by how it's written, and not by its
  // shape.
  pub readonly doubtful_types: Set<TypeId> = Set(),
  behind_limit: Size,
  fields_behind: Map<FieldId, Int> = Map(),  // for each wild list
}

pub fn Budget.new(file_size: Size, spare_bytes: Size, behind_limit: Size) -> Budget {
  size = max_times_over * file_size + spare_bytes
  Budget { bytes_left: size, doubtful_bytes_left: size, behind_limit }
}

pub spec fn Budget.total_left(self) -> Int { max(@bytes_left, 0) + max(@doubtful_bytes_left, 0) }

fn Budget.bytes_left_for(self, entry: Entry) -> edit Int {
  if @doubtful_types.has(entry.type_id) { return @doubtful_bytes_left }
  @bytes_left
}

// Takes one byte for an offset that's to be followed, or else returns why it isn't to be.
pub fn Budget.admit(edit self, entry: Entry) -> Fault? {
  claim @total_left() == (old self).total_left() - if result is none { 1 } else { 0 }

  if entry.wild_list is some(list) and (@fields_behind.get(list) else 0) >= @behind_limit {
    return :behind_wild_count(list)
  }

  edit left = @bytes_left_for(entry)
  if left <= 0 { return :over_budget }
  left -= 1
  none
}

// Pays for the fields from `first` on, which have just been read as an offset's target. There are
// none if it was read before.
pub fn Budget.spend(edit self, entry: Entry, file: Document, target: FieldId, first: Size) {
  claim @total_left() <= (old self).total_left()

  // The target that brings a type into doubt is the first to be paid for out of the doubtful bytes.
  if file.fields[target].is_damaged() { @doubtful_types.add(entry.type_id) }

  edit left = @bytes_left_for(entry)
  var index = first
  while index < file.fields.size {
    id = FieldId.at(file.fields, index)
    left -= cost(file, id)
    index = if file.fields[id].is_damaged() { file.fields[id].after } else { index + 1 }
  }

  if entry.wild_list is some(list) {
    @fields_behind.get_or_insert(list, 0) += file.fields.size - first
  }
}

// A sound field costs just the bytes that it claims itself, so only double claims can spend the
// budget. A damaged one costs all the bytes that it spans, and its parts cost nothing more.
fn cost(file: Document, id: FieldId) -> Size {
  field = file.fields[id]
  match field.stop() {
    some(:too_deep) => return Size(field.end - field.start + too_deep_cost)
    // Otherwise the budget would pay for a million fields in each target that uses one wild count.
    some(:shortened) => return Size((file.window_ends.get(id) else file.bytes.size) - field.start)
    else => {}
  }

  // Otherwise any number of lists of windows around nothing could lie over one another for free.
  if field.end == field.start { return Size(Int(field.outer_end() > field.start)) }

  claims_bytes = field.after == Int(id) + 1 and not file.originals.has(id)
  if claims_bytes or field.is_damaged() { Size(field.end - field.start) } else { 0 }
}
