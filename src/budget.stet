// How far offsets are followed.
import ./backlog { Entry }
import ./document { Fault, FieldId }

// Wild offsets can lay a different long list over each byte, which would take time in proportion
// to the square of the file's size. So they're followed only until this much has been read.
const max_reads_per_byte = 4

pub type Budget {
  pub readonly reads_left: Int,
  behind_limit: Size,
  fields_behind: Map<FieldId, Int> = Map(),  // for each wild list
}

pub fn Budget.new(file_size: Size, spare_reads: Size, behind_limit: Size) -> Budget {
  Budget { reads_left: max_reads_per_byte * file_size + spare_reads, behind_limit }
}

// Why an offset isn't to be followed, if it isn't.
pub fn Budget.refusal(self, entry: Entry) -> Fault? {
  if entry.wild_list is some(list) and (@fields_behind.get(list) else 0) >= @behind_limit {
    return :behind_wild_count(list)
  }

  if @reads_left <= 0 { :not_followed } else { none }
}

// Pays for following an offset, which made this many fields.
pub fn Budget.spend(edit self, entry: Entry, reads: Size, fields: Size) {
  @reads_left -= 1 + reads
  if entry.wild_list is some(list) { @fields_behind.get_or_insert(list, 0) += fields }
}
