// A window or a choice makes no field of its own. This finds the type inside them, which the field
// is read as, and how far it may be read.
import ./choices
import ./confirmation { Extent }
import ./counts { Amount }
import ./document { Casing, Document, Fault, FieldId, Problem }
import ./layout { TypeId }

// Where reading has to stop: at the end of the file, or of the nearest window that fits. It's wild
// inside a wild window that runs past it.
pub data Bound { end: Size, is_window: Bool = false, is_wild: Bool = false }

pub fn Bound.of_file(file: Document) -> Bound { Bound { end: file.bytes.size } }

// It's wild if it doesn't fit, and its size names a field and isn't confirmed.
pub data Window { type_id: TypeId, size: Amount, fits: Bool, is_wild: Bool, outer: Bound }

// The outermost of the windows is first.
pub data Frame {
  type_id: TypeId,
  start: Size,
  bound: Bound,
  casing: Casing = :bare,
  windows: List<Window> = [],
}

// `sizes` has each window that's around the type, from the outside in.
pub data Unwrapped { type_id: TypeId, sizes: List<(TypeId, Amount)> = [] }

// Goes in as far as it can. It stops at a choice that has no case to read, and at a window whose
// size can't be used.
pub fn unwrap(file: Document, written: TypeId, scope: FieldId) -> Unwrapped {
  var found = Unwrapped { type_id: written }
  for _ in file.layout.types {
    match file.layout.types[found.type_id] {
      :choice(choice) =>
        found.type_id = choice.cases[choices.pick(file, choice, scope) else break].type_id
      :window(inner, :sum(terms)) => {
        found.sizes.push((found.type_id, counts.usable(file, terms, scope) else break))
        found.type_id = inner
      }
      else => break
    }
  }

  found
}

pub fn Frame.new(
  file: Document,
  inner: Unwrapped,
  start: Size,
  bound: Bound,
  confirmed: Set<Extent>,
) -> Frame {
  var frame = Frame { type_id: inner.type_id, start, bound }
  for (type_id, size) in inner.sizes {
    (outer, room) = (frame.bound, frame.bound.end - start)
    fits = size.value <= room
    is_wild = size.is_wild(room)
      and not confirmed.has(Extent.of_window(file, inner.type_id, start, size.value))
    if fits {
      frame.bound = Bound { end: Size(start + size.value), is_window: true }
    }

    if is_wild { frame.bound.is_wild = true }
    if frame.casing is :bare {
      frame.casing = if fits { :fits(frame.bound.end) } else { :overruns }
    }

    frame.windows.push(Window { type_id, size, fits, is_wild, outer })
  }

  frame
}

// A window that doesn't fit, or whose contents don't fit in it. `holder` is the record, list or
// offset that has the window in its type.
pub data Breach { window: Window, holder: FieldId?, inner: FieldId }

// The windows around a field that don't fit.
pub fn Frame.overruns(self, holder: FieldId?, inner: FieldId) -> List<Breach> {
  @windows.filter(window => not window.fits).map(window => Breach { window, holder, inner })
}

// The windows around a field that fit, but are too small for it or for the next window in.
pub fn Frame.overflows(self, file: Document, holder: FieldId?, inner: FieldId) -> List<Breach> {
  var breaches = List<Breach>()
  var runs_past = file.fields[inner].stop() is some(:past_end | :shortened)
  for window in reverse @windows {
    if runs_past and window.fits { breaches.push(Breach { window, holder, inner }) }
    runs_past = not window.fits
  }

  breaches
}

// A window that doesn't fit is flagged itself if numbers give or confirm its size.
pub fn Breach.problems(self) -> List<Problem> {
  var flagged = copy @window.size.sources
  if not @window.fits and not @window.is_wild { flagged.push(@inner) }
  flagged.map(field => Problem { field, fault: @fault() })
}

pub fn Breach.fault(self) -> Fault {
  Window { size, fits, outer, .. } = @window
  if fits { return :window_too_small(@inner, size.value) }
  :window_past_end(@inner, size.value, if outer.is_window { outer.end } else { none })
}
