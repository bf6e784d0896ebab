// How far offsets are followed.
import ./backlog { Entry }
import ./document { Fault, FieldId }

// Wild offsets can lay a different long list over each byte, which would take time in proportion
// to the square of the file's size. So they're followed only until this much has been read.
const max_reads_per_byte = 4

// A damaged target may be read to the end of the file, and so may all the others of its type. So
// offsets of a type that has led to damage have reads of their own, and can't spend the others'.
pub type Budget {
  reads_left: Int,
  doubtful_reads_left: Int,
  behind_limit: Size,
  fields_behind: Map<FieldId, Int> = Map(),  // for each wild list
}

pub fn Budget.new(file_size: Size, spare_reads: Size, behind_limit: Size) -> Budget {
  reads = max_reads_per_byte * file_size + spare_reads
  Budget { reads_left: reads, doubtful_reads_left: reads, behind_limit }
}

pub spec fn Budget.total_left(self) -> Int { max(@reads_left, 0) + max(@doubtful_reads_left, 0) }

// Takes one read for an offset that's to be followed, or else returns why it isn't to be.
pub fn Budget.admit(edit self, entry: Entry, is_doubtful: Bool) -> Fault? {
  claim @total_left() == (old self).total_left() - if result is none { 1 } else { 0 }

  if entry.wild_list is some(list) and (@fields_behind.get(list) else 0) >= @behind_limit {
    return :behind_wild_count(list)
  }

  edit left = if is_doubtful { @doubtful_reads_left } else { @reads_left }
  if left <= 0 { return :not_followed }
  left -= 1
  none
}

// Pays for reading an offset's target, which made this many fields.
pub fn Budget.spend(edit self, entry: Entry, is_doubtful: Bool, reads: Size, fields: Size) {
  claim @total_left() <= (old self).total_left()

  edit left = if is_doubtful { @doubtful_reads_left } else { @reads_left }
  left -= reads
  if entry.wild_list is some(list) { @fields_behind.get_or_insert(list, 0) += fields }
}
