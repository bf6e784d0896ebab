// Which bytes are explained, which aren't, and which are claimed twice.

pub data Span { start: Size, end: Size }

pub type Status = unexplained | explained | doubled

// How a run of bytes looks on the map.
pub type Shade = explained | partly_explained | unexplained | doubled

const block_size = 256

type Tally { unexplained: Size = 0, doubled: Size = 0 }

// Running totals let the map sum up a large file without reading all of it for every frame.
pub type Coverage { pub readonly statuses: List<Status>, before_block: List<Tally> }
  claim @before_block.size == @statuses.size / block_size + 1
  claim every block, tally in @before_block { is_tally_of(tally, @statuses[..block * block_size]) }

spec fn is_tally_of(tally: Tally, statuses: [Status]) -> Bool {
  tally.unexplained == statuses.count(each => each == :unexplained)
    and tally.doubled == statuses.count(each => each == :doubled)
}

pub spec fn claim_count(spans: [Span], at: Int) -> Int {
  spans.count(span => span.start <= at < span.end)
}

pub spec fn status_for(claims: Int) -> Status {
  if claims == 0 { :unexplained } else if claims == 1 { :explained } else { :doubled }
}

pub fn Coverage.new(size: Size, spans: [Span]) -> Coverage {
  require spans.all(span => span.end <= size)
  claim result.statuses.size == size
  claim every at in 0..size { result.statuses[at] == status_for(claim_count(spans, at)) }

  var statuses = List.filled(size, Status.unexplained)
  for span in spans {
    for at in span.start..span.end {
      statuses[at] = if statuses[at] is :unexplained { :explained } else { :doubled }
    }
  }

  Coverage { before_block: running_totals(statuses), statuses }
}

fn running_totals(statuses: [Status]) -> List<Tally> {
  claim result.size == statuses.size / block_size + 1
  claim every block, tally in result { is_tally_of(tally, statuses[..block * block_size]) }

  var totals: List<Tally> = [Tally {}]
  for block in 0..statuses.size / block_size {
    totals.push(totals[block].extended(statuses, block * block_size, (block + 1) * block_size))
  }

  totals
}

// Takes a tally of the bytes before `start` on to `end`.
fn Tally.extended(self, statuses: [Status], start: Size, end: Size) -> Tally {
  require start <= end <= statuses.size
  claim if is_tally_of(self, statuses[..start]) { is_tally_of(result, statuses[..end]) }

  Tally {
    unexplained: @unexplained + statuses[start..end].count(each => each == :unexplained),
    doubled: @doubled + statuses[start..end].count(each => each == :doubled),
  }
}

fn Coverage.tally_before(self, end: Size) -> Tally {
  require end <= @statuses.size
  claim is_tally_of(result, @statuses[..end])

  block = end / block_size
  @before_block[block].extended(@statuses, block * block_size, end)
}

// How many of the file's bytes have this status.
pub fn Coverage.total(self, status: Status) -> Int {
  claim result == @statuses.count(each => each == status)

  tally = @tally_before(@statuses.size)
  match status {
    :unexplained => tally.unexplained
    :doubled => tally.doubled
    :explained => @statuses.size - tally.unexplained - tally.doubled
  }
}

pub fn Coverage.shade(self, start: Size, end: Size) -> Shade {
  require start < end <= @statuses.size

  // Zooming out never hides a bad byte, however many good ones are around it.
  claim (result is :doubled) == @statuses[start..end].has(:doubled)
  claim (result is :explained) == @statuses[start..end].all(each => each == :explained)
  claim (result is :unexplained) == @statuses[start..end].all(each => each == :unexplained)

  (before, through) = (@tally_before(start), @tally_before(end))
  if through.doubled > before.doubled { return :doubled }
  unexplained = through.unexplained - before.unexplained
  if unexplained == 0 { return :explained }
  if unexplained == end - start { :unexplained } else { :partly_explained }
}

// Finds where the next run of bytes with this status starts, going round at the end of the file.
pub fn Coverage.next_run(self, status: Status, after: Size) -> Size? {
  size = @statuses.size
  for (start, end) in [(after + 1, size), (0, min(after + 1, size))] {
    for at in start..end {
      if @statuses[at] == status and (at == 0 or @statuses[at - 1] != status) { return at }
    }
  }

  none
}
