// A decoded file, indexed by position. Only *leaves* claim bytes: numbers, offsets and strings, and
// not the records and lists around them.
import ./coverage { Coverage, Span, status_for }
import ./document { Document, FieldId }

// A search skips each block of this many leaves that has nothing for it. So one long leaf doesn't
// make it look at all the short ones that it lies over.
const block_size = 256

pub type Atlas {
  pub readonly file: Document,
  pub readonly coverage: Coverage,
  pub readonly leaves: List<FieldId>,  // by where they start, and then by id
  reach: List<Size>,                   // the furthest end in each block of leaves
  flagged_starts: List<Size>,          // sorted
}
  // The map tells the truth about every byte.
  claim @coverage.statuses.size == @file.bytes.size
  claim every at, status in @coverage.statuses {
    status == status_for(claimant_count(@file, @file.fields.size, at))
  }
  // The index has every leaf, whatever else in the file is damaged, and has them in order.
  claim every leaf in @leaves { is_leaf(@file, Int(leaf)) }
  claim every id: FieldId, _ in @file.fields {
    if is_leaf(@file, Int(id)) { @leaves.has(id) }
  }
  claim every later, leaf in @leaves {
    every earlier in 0..later {
      comes_after(@file, leaf, start_of(@file, @leaves[earlier]), Int(@leaves[earlier]))
    }
  }
  claim @reach.size == @leaves.size / block_size + 1
  claim every rank, leaf in @leaves { end_of(@file, leaf) <= @reach[rank / block_size] }
  // It has the place of every flag.
  claim @flagged_starts.is_sorted()
  claim every problem in @file.problems {
    any at in @flagged_starts { at == place_of(@file, problem.field) }
  }
  claim every at in @flagged_starts {
    any problem in @file.problems { at == place_of(@file, problem.field) }
  }

// A field that starts at the very end of the file is shown at its last byte.
spec fn place_of(file: Document, id: FieldId) -> Int {
  min(start_of(file, id), max(file.bytes.size - 1, 0))
}

pub spec fn start_of(file: Document, id: FieldId) -> Int { file.fields.get(Int(id))?.start else 0 }
spec fn end_of(file: Document, id: FieldId) -> Int { file.fields.get(Int(id))?.end else 0 }

// Whether a field is later than the one that starts at `start` and is numbered `index`.
pub spec fn comes_after(file: Document, id: FieldId, start: Int, index: Int) -> Bool {
  start_of(file, id) > start or (start_of(file, id) == start and Int(id) > index)
}

pub spec fn comes_before(file: Document, id: FieldId, start: Int, index: Int) -> Bool {
  start_of(file, id) < start or (start_of(file, id) == start and Int(id) < index)
}

// Whether a field is a number, an offset or a string that takes this byte, and isn't just standing
// for another.
pub spec fn claims_byte(file: Document, index: Int, at: Int) -> Bool {
  is_leaf(file, index) and file.fields[index].start <= at < file.fields[index].end
}

pub spec fn is_leaf(file: Document, index: Int) -> Bool {
  field = file.fields.get(index) else return false
  field.start < field.end
    and file.layout.types.get(Int(field.type_id))
      is some(:int(_) | :float(_) | :offset(_) | :text(_) | :bytes(_) | :cstring)
    and every id, _ in file.originals { Int(id) != index }
}

// How many of the first `fields` fields claim a byte.
spec fn claimant_count(file: Document, fields: Int, at: Int) -> Int {
  range_list(0, fields).count(index => claims_byte(file, index, at))
}

pub fn Atlas.new(take file: Document) -> Atlas {
  claim identical(result.file, old file)

  var leaves = List<FieldId>()
  for id: FieldId, field in file.fields {
    invariant every leaf in leaves { is_leaf(file, Int(leaf)) and Int(leaf) < id }
    invariant every other: FieldId, _ in file.fields {
      if Int(other) < id and is_leaf(file, Int(other)) { leaves.has(other) }
    }

    invariant every later, leaf in leaves {
      every earlier in 0..later { leaves[earlier] < leaf }
    }

    invariant every at in 0..file.bytes.size {
      leaves.count(leaf => claims_byte(file, Int(leaf), at)) == claimant_count(file, Int(id), at)
    }

    holds_parts = file.type_of(id) is :record(_) | :list(_, _) | :window(_, _) | :choice(_)
    if not holds_parts and field.end > field.start and not file.originals.has(id) {
      leaves.push(id)
    }
  }

  leaves.sort_by_int(id => file.fields[id].start)
  spans = leaves.map(id => Span { start: file.fields[id].start, end: file.fields[id].end })
  reach = furthest_ends(spans)
  coverage = Coverage.new(file.bytes.size, spans)
  flagged_starts = file.problems.map(problem => file.first_byte(problem.field)).sorted()
  Atlas { file, coverage, leaves, reach, flagged_starts }
}

fn furthest_ends(spans: [Span]) -> List<Size> {
  claim result.size == spans.size / block_size + 1
  claim every rank, span in spans { span.end <= result[rank / block_size] }

  var ends = List.filled(spans.size / block_size + 1, Size(0))
  for rank, span in spans {
    ends[rank / block_size] = max(ends[rank / block_size], span.end)
  }

  ends
}

// Returns the positions in `leaves` of those that claim any byte from `start` up to `end`.
pub fn Atlas.leaves_within(self, start: Int, end: Int) -> List<Size> {
  claim every rank in result { rank < @leaves.size }
  claim every rank, leaf in @leaves {
    result.has(rank) == (start_of(@file, leaf) < end and end_of(@file, leaf) > start)
  }

  last = @leaves.partition_point(id => @file.fields[id].start < end)
  var found = List<Size>(), rank = 0
  while rank < last {
    invariant every each in found { each < min(rank, last) }
    invariant every earlier in 0..min(rank, last) {
      found.has(earlier) == (end_of(@file, @leaves[earlier]) > start)
    }

    block = rank / block_size
    if @reach[block] <= start {
      rank = (block + 1) * block_size
      continue
    }

    if @file.fields[@leaves[rank]].end > start { found.push(rank) }
    rank += 1
  }

  found
}

// The fields that claim a byte, with the smallest first.
pub fn Atlas.claimants(self, at: Size) -> List<FieldId> {
  claim every id in result { claims_byte(@file, Int(id), at) }
  claim every id: FieldId, _ in @file.fields {
    if claims_byte(@file, Int(id), at) { result.has(id) }
  }

  @leaves_within(at, at + 1).map(rank => @leaves[rank]).sorted_by(id => @file.bytes_of(id).size)
}

// The first leaf after the one that starts at `start` and is numbered `index` in the document.
pub fn Atlas.leaf_after(self, start: Int, index: Int) -> FieldId? {
  claim if result is some(next) {
    is_leaf(@file, Int(next)) and comes_after(@file, next, start, index)
  }

  // It skips none.
  claim every id: FieldId, field in @file.fields {
    if is_leaf(@file, Int(id)) and comes_after(@file, id, start, index) {
      result is some(next) and not comes_after(@file, next, field.start, Int(id))
    }
  }

  @leaves.get(
    @leaves.partition_point(id => (Int(@file.fields[id].start), Int(id)) <= (start, index))
  )
}

pub fn Atlas.leaf_before(self, start: Int, index: Int) -> FieldId? {
  claim if result is some(previous) {
    is_leaf(@file, Int(previous)) and comes_before(@file, previous, start, index)
  }

  claim every id: FieldId, field in @file.fields {
    if is_leaf(@file, Int(id)) and comes_before(@file, id, start, index) {
      result is some(previous) and not comes_before(@file, previous, field.start, Int(id))
    }
  }

  @leaves.get(
    @leaves.partition_point(id => (Int(@file.fields[id].start), Int(id)) < (start, index)) - 1
  )
}

// Whether a flagged field starts in this range.
pub fn Atlas.has_flag_within(self, start: Size, end: Size) -> Bool {
  claim result == any problem in @file.problems { start <= place_of(@file, problem.field) < end }

  @flagged_starts.get(@flagged_starts.partition_point(at => at < start)) is some(first)
    and first < end
}
