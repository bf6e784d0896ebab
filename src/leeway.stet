// Says under which bounds a field is read just the same, so that it's one field in a window and out
// of it. Each time that reading depends on where the end is, that narrows the field's leeway.
import ./framing { Bound, Frame }

// `is_wild` is none if it made no difference.
pub data Leeway { first_end: Int = 0, last_end: Int = Int.max_value(), is_wild: Bool? = none }

pub fn Leeway.allows(self, bound: Bound) -> Bool {
  @first_end <= bound.end <= @last_end and (@is_wild is none or @is_wild == bound.is_wild)
}

pub fn Leeway.only_end(self) -> Int? {
  if @first_end == @last_end { @last_end } else { none }
}

// Notes that it mattered whether this many bytes fit after `start`.
pub fn Leeway.depend_on(edit self, start: Size, size: i128, bound: Bound) {
  if size <= bound.end - start {
    @first_end = max(@first_end, start + Int(size))
  } else if size <= @last_end - start {
    @last_end = start + Int(size) - 1
  }
}

// Notes that a field took all the bytes up to the bound, and would have taken more.
pub fn Leeway.end_at(edit self, bound: Bound) { (@first_end, @last_end) = (bound.end, bound.end) }

// Notes that it mattered whether a `[*]` is wild.
pub fn Leeway.depend_on_wildness(edit self, bound: Bound) { @is_wild = bound.is_wild }

// Keeps only the bounds that a part's leeway allows too.
pub fn Leeway.narrow(edit self, part: Leeway) {
  @first_end = max(@first_end, part.first_end)
  @last_end = min(@last_end, part.last_end)
  @is_wild = @is_wild else part.is_wild
}

// A field's leeway as it's seen from outside its windows. One that fits hides what's in it.
pub fn Leeway.outside(self, frame: Frame) -> Leeway {
  var seen = self
  for window in reverse frame.windows {
    if window.fits { seen = Leeway {} }
    if window.is_wild { seen.is_wild = none }
    seen.depend_on(frame.start, window.size.value, window.outer)
  }

  seen
}
