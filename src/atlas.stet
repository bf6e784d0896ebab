// A decoded file, indexed by position. Only *leaves* claim bytes: numbers, offsets and strings, and
// not the records and lists around them.
import ./coverage { Coverage, Span, status_for }
import ./document { Document, FieldId }

pub type Atlas {
  pub readonly file: Document,
  pub readonly coverage: Coverage,
  pub readonly leaves: List<FieldId>,  // by where they start, and then by id
  reach: List<Size>,                   // the furthest end of each leaf and those before it
  flagged_starts: List<Size>,          // sorted
}
  // The map tells the truth about every byte.
  claim @coverage.statuses.size == @file.bytes.size
  claim every at, status in @coverage.statuses {
    status == status_for(claimant_count(@file, @file.fields.size, at))
  }

// Whether a field is a number, an offset or a string that takes this byte, and isn't just standing
// for another.
pub spec fn claims_byte(file: Document, index: Int, at: Int) -> Bool {
  is_leaf(file, index) and file.fields[index].start <= at < file.fields[index].end
}

pub spec fn is_leaf(file: Document, index: Int) -> Bool {
  field = file.fields.get(index) else return false
  field.start < field.end
    and file.layout.types.get(Int(field.type_id))
      is some(:int(_) | :float(_) | :offset(_) | :text(_) | :bytes(_) | :cstring)
    and every id, _ in file.originals { Int(id) != index }
}

// How many of the first `fields` fields claim a byte.
spec fn claimant_count(file: Document, fields: Int, at: Int) -> Int {
  range_list(0, fields).count(index => claims_byte(file, index, at))
}

pub fn Atlas.new(take file: Document) -> Atlas {
  claim identical(result.file, old file)

  var leaves = List<FieldId>()
  for id: FieldId, field in file.fields {
    invariant every leaf in leaves { is_leaf(file, Int(leaf)) }
    invariant every at in 0..file.bytes.size {
      leaves.count(leaf => claims_byte(file, Int(leaf), at)) == claimant_count(file, Int(id), at)
    }

    holds_parts = file.type_of(id) is :record(_) | :list(_, _)
    if not holds_parts and field.end > field.start and not file.originals.has(id) {
      leaves.push(id)
    }
  }

  leaves.sort_by_int(id => file.fields[id].start)
  spans = leaves.map(id => Span { start: file.fields[id].start, end: file.fields[id].end })
  var reach = List<Size>()
  for span in spans { reach.push(max(span.end, reach.last() else 0)) }

  coverage = Coverage.new(file.bytes.size, spans)
  flagged_starts = file.problems.map(problem => file.first_byte(problem.field)).sorted()
  Atlas { file, coverage, leaves, reach, flagged_starts }
}

// Returns the positions in `leaves` of those that claim any byte from `start` up to `end`.
pub fn Atlas.leaves_within(self, start: Int, end: Int) -> List<Size> {
  first = @reach.partition_point(furthest => furthest <= start)
  last = @leaves.partition_point(id => @file.fields[id].start < end)
  var found = List<Size>()
  for rank in first..last {
    if @file.fields[@leaves[rank]].end > start { found.push(rank) }
  }

  found
}

// The fields that claim a byte, with the smallest first.
pub fn Atlas.claimants(self, at: Size) -> List<FieldId> {
  @leaves_within(at, at + 1).map(rank => @leaves[rank]).sorted_by(id => @file.bytes_of(id).size)
}

// The first leaf after the one that starts at `start` and is numbered `index` in the document.
pub fn Atlas.leaf_after(self, start: Int, index: Int) -> FieldId? {
  @leaves.get(
    @leaves.partition_point(id => (Int(@file.fields[id].start), Int(id)) <= (start, index))
  )
}

pub fn Atlas.leaf_before(self, start: Int, index: Int) -> FieldId? {
  @leaves.get(
    @leaves.partition_point(id => (Int(@file.fields[id].start), Int(id)) < (start, index)) - 1
  )
}

// Whether a flagged field starts in this range.
pub fn Atlas.has_flag_within(self, start: Size, end: Size) -> Bool {
  @flagged_starts.get(@flagged_starts.partition_point(at => at < start)) is some(first)
    and first < end
}
