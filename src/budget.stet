// How far offsets are followed.
import ./backlog { Entry }
import ./document { Document, Fault, FieldId }

// Wild offsets can lay a different long list over each byte, which would take time in proportion
// to the square of the file's size. So they're followed only until this much has been read.
const max_reads_per_byte = 4

// A record that holds itself makes a thousand fields out of no bytes. This is about their memory.
const too_deep_cost = 1 << 16

// A damaged target may be read to the end of the file, and so may all the others of its type. So
// offsets of a type that has led to damage have reads of their own, and can't spend the others'.
pub type Budget {
  reads_left: Int,
  doubtful_reads_left: Int,
  behind_limit: Size,
  fields_behind: Map<FieldId, Int> = Map(),  // for each wild list
}

pub fn Budget.new(file_size: Size, spare_reads: Size, behind_limit: Size) -> Budget {
  reads = max_reads_per_byte * file_size + spare_reads
  Budget { reads_left: reads, doubtful_reads_left: reads, behind_limit }
}

pub spec fn Budget.total_left(self) -> Int { max(@reads_left, 0) + max(@doubtful_reads_left, 0) }

// Takes one read for an offset that's to be followed, or else returns why it isn't to be.
pub fn Budget.admit(edit self, entry: Entry, is_doubtful: Bool) -> Fault? {
  claim @total_left() == (old self).total_left() - if result is none { 1 } else { 0 }

  if entry.wild_list is some(list) and (@fields_behind.get(list) else 0) >= @behind_limit {
    return :behind_wild_count(list)
  }

  edit left = if is_doubtful { @doubtful_reads_left } else { @reads_left }
  if left <= 0 { return :not_followed }
  left -= 1
  none
}

// Pays for the fields from `first` on, which have just been read as an offset's target. There are
// none if it was read before.
pub fn Budget.spend(edit self, entry: Entry, is_doubtful: Bool, file: Document, first: Size) {
  claim @total_left() <= (old self).total_left()

  edit left = if is_doubtful { @doubtful_reads_left } else { @reads_left }
  var index = first
  while index < file.fields.size {
    id = FieldId.at(file.fields, index)
    left -= cost(file, id)
    index = if file.fields[id].is_damaged() { file.fields[id].after } else { index + 1 }
  }

  if entry.wild_list is some(list) {
    @fields_behind.get_or_insert(list, 0) += file.fields.size - first
  }
}

// A sound field costs just the bytes that it claims itself, so only double claims can spend the
// budget. A damaged one costs all the bytes that it spans, and its parts cost nothing more.
fn cost(file: Document, id: FieldId) -> Size {
  field = file.fields[id]
  match field.stop() {
    some(:too_deep) => return Size(field.end - field.start + too_deep_cost)
    // Otherwise the budget would pay for a million fields in each target that uses one wild count.
    some(:shortened) => return Size((file.window_ends.get(id) else file.bytes.size) - field.start)
    else => {}
  }

  // Otherwise any number of lists of windows around nothing could lie over one another for free.
  if field.end == field.start { return Size(Int(field.outer_end() > field.start)) }

  claims_bytes = field.after == Int(id) + 1 and not file.originals.has(id)
  if claims_bytes or field.is_damaged() { Size(field.end - field.start) } else { 0 }
}
