// A window or a choice makes no field of its own. This finds the type inside them, which the field
// is read as, and how far it may be read.
import ./choices
import ./counts { Amount }
import ./document { Casing, Document, Fault, FieldId, Problem }
import ./layout { TypeId }
import ./wild { Extent, WildCounts }

// Where reading has to stop: at the end of the file, or of the nearest window that fits. It's wild
// inside a wild window that runs past it.
pub data Bound { end: Size, is_window: Bool = false, is_wild: Bool = false }

pub fn Bound.of_file(file: Document) -> Bound { Bound { end: file.bytes.size } }

// It's wild if its size holds back what's in it.
pub data Window { type_id: TypeId, size: Amount, fits: Bool, is_wild: Bool, outer: Bound }
  where not is_wild or size.sources.size > 0

// The outermost of the windows is first.
pub data Frame {
  type_id: TypeId,
  start: Size,
  bound: Bound,
  casing: Casing = :bare,
  windows: List<Window> = [],
}

// Whether its bound is inside its casing, and that's inside the bound around it.
spec fn Frame.narrows(self, start: Int, outer: Bound) -> Bool {
  has_overrun = any window in @windows { not window.fits }
  is_cased = match @casing {
    :bare => @bound == outer and @windows.size == 0
    :fits(end) => @bound.end <= end <= outer.end
    :overruns => has_overrun
  }

  is_cased
    and start <= @bound.end <= outer.end
    and (@bound.is_window or (@bound.end == outer.end and not outer.is_window))
    and (not @bound.is_wild or outer.is_wild or has_overrun)
}

// `sizes` has each window that's around the type, from the outside in.
pub data Unwrapped { type_id: TypeId, sizes: List<(TypeId, Amount)> = [] }

// Returns none if the type isn't a window, or its size can't be used.
pub fn window_size(file: Document, type_id: TypeId, scope: FieldId) -> Amount? {
  claim if result is some(size) { size.value >= 0 }

  :window(_, :sum(terms)) = file.layout.types[type_id] else return none
  counts.usable(file, terms, scope)
}

// The size of the outermost window in a type, looking through at most `depth` choices. It's none if
// the cases that the tags pick lead to no window, or its size can't be used.
spec fn outer_size(file: Document, type_id: TypeId, scope: FieldId, depth: Int) -> i128? {
  decreases depth

  if depth <= 0 { return none }
  match try file.layout.types.get(Int(type_id)) {
    :window(_, _) => window_size(file, type_id, scope)?.value
    :choice(choice) => {
      case = try choice.cases.get(try choices.pick(file, choice, scope))
      outer_size(file, case.type_id, scope, depth - 1)
    }
    else => none
  }
}

// Whether this is the casing of a type that starts here, with only the file's end for a bound.
pub spec fn is_casing_of(
  file: Document,
  written: TypeId,
  scope: FieldId,
  start: Int,
  casing: Casing,
) -> Bool {
  size = outer_size(file, written, scope, file.layout.types.size) else return casing is :bare
  if start + size <= file.bytes.size { casing is :fits(_) } else { casing is :overruns }
}

// Goes in as far as it can. It stops at a choice that has no case to read, and at a window whose
// size can't be used.
pub fn unwrap(file: Document, written: TypeId, scope: FieldId) -> Unwrapped {
  claim if window_size(file, written, scope) is some(size) {
    result.sizes.first() == (written, size)
  }

  claim every entry in result.sizes { entry.1.value >= 0 }
  claim outer_size(file, written, scope, file.layout.types.size)
    == result.sizes.first().map(((_, size)) => size.value)

  var found = Unwrapped { type_id: written }
  for round, _ in file.layout.types {
    invariant if round == 0 {
      found.type_id == written and found.sizes.is_empty()
    } else if window_size(file, written, scope) is some(size) {
      found.sizes.first() == (written, size)
    }

    invariant outer_size(file, written, scope, file.layout.types.size)
      == if found.sizes.first() is some((_, size)) {
        some(size.value)
      } else {
        outer_size(file, found.type_id, scope, file.layout.types.size - round)
      }

    if not found.step_in(file, scope) { break }
  }

  found
}

fn Unwrapped.step_in(edit self, file: Document, scope: FieldId) -> Bool {
  // A choice gives way to the case that its tag picks, and stays if there's none.
  claim if file.layout.types[old @type_id] is :choice(choice) {
    if choices.pick(file, choice, scope) is some(position) {
      result and @type_id == choice.cases[position].type_id
    } else {
      not result and @type_id == old @type_id
    }
  }

  match file.layout.types[@type_id] {
    :choice(choice) =>
      @type_id = choice.cases[choices.pick(file, choice, scope) else return false].type_id
    :window(inner, _) => {
      @sizes.push((@type_id, window_size(file, @type_id, scope) else return false))
      @type_id = inner
    }
    else => return false
  }

  true
}

pub fn Frame.new(
  file: Document,
  inner: Unwrapped,
  start: Size,
  bound: Bound,
  wild_counts: WildCounts,
) -> Frame {
  proved require start <= bound.end and every entry in inner.sizes { entry.1.value >= 0 }
  claim result.type_id == inner.type_id and result.narrows(start, bound)
  claim if inner.sizes.first() is some((_, size)) and start + size.value <= bound.end {
    result.casing is :fits(end) and end == start + size.value
  } else {
    result.casing is not :fits(_)
  }

  var frame = Frame { type_id: inner.type_id, start, bound }
  for (type_id, size) in inner.sizes {
    outer = frame.bound
    fits = size.value <= outer.end - start
    extent = Extent.of_window(file, inner.type_id, start, size.value)
    is_wild = wild_counts.holds_back(size, extent, outer)
    if fits {
      frame.bound = Bound { end: Size(start + size.value), is_window: true }
    }

    if is_wild { frame.bound.is_wild = true }
    if frame.casing is :bare {
      frame.casing = if fits { :fits(frame.bound.end) } else { :overruns }
    }

    frame.windows.push(Window { type_id, size, fits, is_wild, outer })
  }

  frame
}

// A window that doesn't fit, or whose contents don't fit in it. `holder` is the record, list or
// offset that has the window in its type.
pub data Breach { window: Window, holder: FieldId?, inner: FieldId }

// The windows around a field that don't fit.
pub fn Frame.overruns(self, holder: FieldId?, inner: FieldId) -> List<Breach> {
  claim result.size <= @windows.size
  claim if any window in @windows { not window.fits } {
    any breach in result { not breach.window.fits }
  }

  @windows.filter(window => not window.fits).map(window => Breach { window, holder, inner })
}

// The windows around a field that fit, but are too small for it or for the next window in.
pub fn Frame.overflows(self, file: Document, holder: FieldId?, inner: FieldId) -> List<Breach> {
  var breaches = List<Breach>()
  var runs_past = file.fields[inner].stop() is some(:past_end | :shortened)
  for window in reverse @windows {
    if runs_past and window.fits { breaches.push(Breach { window, holder, inner }) }
    runs_past = not window.fits
  }

  breaches
}

// A window that doesn't fit is flagged itself if numbers give or confirm its size.
pub fn Breach.problems(self) -> List<Problem> {
  var flagged = copy @window.size.sources
  if not @window.fits and not @window.is_wild { flagged.push(@inner) }
  flagged.map(field => Problem { field, fault: @fault() })
}

pub fn Breach.fault(self) -> Fault {
  Window { size, fits, outer, .. } = @window
  if fits { return :window_too_small(@inner, size.value) }
  :window_past_end(@inner, size.value, if outer.is_window { outer.end } else { none })
}
