// A window or a choice makes no field of its own. This finds the type inside them, which the field
// is read as, and how far it may be read.
import ./choices
import ./counts { Amount }
import ./document { Casing, Document, Fault, FieldId }
import ./layout { TypeId }

// Where reading has to stop: at the end of the file, or of the nearest window that fits. It's wild
// inside a window that runs past it, if that one's size names a field.
pub data Bound { end: Size, is_window: Bool = false, is_wild: Bool = false }

pub fn Bound.of_file(file: Document) -> Bound { Bound { end: file.bytes.size } }

pub data Window { size: Amount, fits: Bool, is_wild: Bool, outer: Bound }

// The outermost of the windows is first.
pub data Frame {
  type_id: TypeId,
  start: Size,
  bound: Bound,
  casing: Casing = :bare,
  windows: List<Window> = [],
}

// Goes in as far as it can. It stops at a choice that has no case to read, and at a window whose
// size can't be used.
pub fn Frame.unwrap(edit self, file: Document, scope: FieldId) {
  for _ in file.layout.types {
    match file.layout.types[@type_id] {
      :choice(choice) =>
        @type_id = choice.cases[choices.pick(file, choice, scope) else return].type_id
      :window(inner, :sum(terms)) => {
        @enter(counts.usable(file, terms, scope) else return)
        @type_id = inner
      }
      else => return
    }
  }
}

fn Frame.enter(edit self, take size: Amount) {
  (outer, fits) = (@bound, size.value <= @bound.end - @start)
  is_wild = size.is_wild(outer.end - @start)
  if fits {
    @bound = Bound { end: Size(@start + size.value), is_window: true }
  } else if is_wild {
    @bound.is_wild = true
  }

  if @casing is :bare {
    @casing = if fits { :fits(@bound.end) } else { :overruns }
  }

  @windows.push(Window { size, fits, is_wild, outer })
}

// A window that doesn't fit, or whose contents don't fit in it.
pub data Breach { window: Window, inner: FieldId }

// What's wrong with the windows around a field that has been read.
pub fn Frame.breaches(self, file: Document, inner: FieldId) -> List<Breach> {
  var breaches = List<Breach>()
  var runs_past = file.fields[inner].stop() is some(:past_end | :shortened)
  for window in reverse @windows {
    if runs_past or not window.fits { breaches.push(Breach { window, inner }) }
    runs_past = not window.fits
  }

  breaches
}

pub fn Breach.fault(self) -> Fault {
  Window { size, fits, outer, .. } = @window
  if fits { return :window_too_small(@inner, size.value) }
  :window_past_end(@inner, size.value, if outer.is_window { outer.end } else { none })
}
