// A wild count holds back its string or list, but a count that's only numbers doesn't, and the two
// may describe one field. Then the numbers *confirm* the wild count, and the field is read to the
// end of the file or its window, whichever of them reached it first.
import ./counts
import ./document { Document, FieldId }
import ./framing { Breach }
import ./layout { Type }
import ./sharing { Sharer }
import ./wild { Extent }

fn window_of(file: Document, breach: Breach) -> Extent {
  inner = file.fields[breach.inner]
  Extent.of_window(file, inner.type_id, inner.start, breach.window.size.value)
}

// The extents that were held back, though their counts are confirmed. `held_back` has the strings
// and lists, and the windows are among the breaches.
pub fn find(
  file: Document,
  take held_back: Set<Extent>,
  sharers: [Sharer],
  breaches: [Breach],
) -> Set<Extent> {
  overruns = breaches.filter(breach => not breach.window.fits)
  for overrun in overruns {
    if overrun.window.is_wild { held_back.add(window_of(file, overrun)) }
  }

  var confirmed = Set<Extent>()
  if held_back.is_empty() { return confirmed }

  each_stated(file, sharers, overruns, extent => {
    if held_back.has(extent) { confirmed.add(extent) }
  })

  confirmed
}

// Visits each extent that the layout's own numbers give.
fn each_stated(file: Document, sharers: [Sharer], overruns: [Breach], visit: fn(Extent)) {
  numbers = file.layout.types.map(each => stated_count(file, each))
  for id: FieldId, field in file.fields {
    if numbers[Int(field.type_id)] is some(count) { visit(Extent.new(file, id, count)) }
  }

  for overrun in overruns {
    if overrun.window.size.sources.is_empty() { visit(window_of(file, overrun)) }
  }

  // A sharer's type describes the items of its field too, and what's behind its offsets. Each round
  // goes one type further in. A field's sharers all pick the same cases, so any one's scope will
  // do.
  overruns_in = overruns.group_by(overrun => overrun.holder)
  var described = Map.of(sharers, sharer => ((sharer.field, sharer.type_id), sharer.scope))
  for _ in file.layout.types {
    for (id, type_id), scope in replace(edit described, Map()) {
      if type_id == file.fields[id].type_id { continue }
      if numbers[Int(type_id)] is some(count) { visit(Extent.new(file, id, count)) }
      inner = framing.unwrap(file, file.layout.types[type_id].inner() else continue, scope)
      for each in items_or_target(file, id) { described[(each, inner.type_id)] = scope }
      for overrun in overruns_in.get(id) else continue {
        if inner.sizes.any(((window, _)) => numbers[Int(window)] == overrun.window.size.value) {
          visit(window_of(file, overrun))
        }
      }
    }
  }
}

fn items_or_target(file: Document, id: FieldId) -> List<FieldId> {
  if file.targets.get(id) is some(target) { return [target] }

  var items = List<FieldId>(), index = Int(id) + 1
  while index < file.fields[id].after {
    items.push(file.original(FieldId.at(file.fields, index)))
    index = file.fields[index].after
  }

  items
}

// A type's count, if it's only numbers.
fn stated_count(file: Document, counted: Type) -> i128? {
  some(:sum(terms)) = counted.count() else return none
  amount = try counts.usable(file, terms, file.top())
  if amount.sources.is_empty() { amount.value } else { none }
}
