// A wild count holds back its string or list, but a count that's only numbers doesn't, and the two
// may describe one field. Then the numbers *confirm* the wild count, and the field is read to the
// end of the file or its window, whichever of them reached it first.
import ./counts
import ./document { Document, Fault, FieldId }
import ./framing { Breach }
import ./layout { Type, TypeId }
import ./sharing { Sharer }

// A string, a list or a window, however its count is written. A window has the shape inside it.
pub data Extent { shape: TypeId, start: Size, count: i128, is_window: Bool = false }

pub fn Extent.new(file: Document, id: FieldId, count: i128) -> Extent {
  Extent { shape: file.layout.shape(file.fields[id].type_id), start: file.fields[id].start, count }
}

pub fn Extent.of_window(file: Document, inner: TypeId, start: Size, size: i128) -> Extent {
  Extent { shape: file.layout.shape(inner), start, count: size, is_window: true }
}

fn Extent.of_breach(file: Document, breach: Breach) -> Extent {
  inner = file.fields[breach.inner]
  Extent.of_window(file, inner.type_id, inner.start, breach.window.size.value)
}

// The strings, lists and windows that were held back, though their counts are confirmed.
pub fn find(
  file: Document,
  wild_lists: Map<FieldId, i128?>,
  sharers: [Sharer],
  breaches: [Breach],
) -> Set<Extent> {
  overruns = breaches.filter(breach => not breach.window.fits)
  var wild = Set.of(file.problems.filter_map(problem => held_back(file, wild_lists, problem.fault)))
  for overrun in overruns {
    if overrun.window.is_wild { wild.add(Extent.of_breach(file, overrun)) }
  }

  var confirmed = Set<Extent>()
  if wild.is_empty() { return confirmed }

  each_stated(file, sharers, overruns, extent => {
    if wild.has(extent) { confirmed.add(extent) }
  })

  confirmed
}

fn held_back(file: Document, wild_lists: Map<FieldId, i128?>, fault: Fault) -> Extent? {
  if fault is :behind_wild_count(list) {
    some(some(count)) = wild_lists.get(list) else return none  // Only its window confirms a `[*]`.
    return Extent.new(file, list, count)
  }

  :count_past_end(id, count) = fault else return none
  field = file.fields[id]
  is_held_back = if file.type_of(id) is :list(_, _) {
    file.whole_items(id) == field.part_count
  } else {
    field.end == field.start
  }

  if is_held_back { Extent.new(file, id, count) } else { none }
}

// Visits each extent that the layout's own numbers give.
fn each_stated(file: Document, sharers: [Sharer], overruns: [Breach], visit: fn(Extent)) {
  numbers = file.layout.types.map(each => stated_count(file, each))
  for id: FieldId, field in file.fields {
    if numbers[Int(field.type_id)] is some(count) { visit(Extent.new(file, id, count)) }
  }

  for overrun in overruns {
    if overrun.window.size.sources.is_empty() { visit(Extent.of_breach(file, overrun)) }
  }

  // A sharer's type describes the items of its field too, and what's behind its offsets. Each round
  // goes one type further in. A field's sharers all pick the same cases, so any one's scope will
  // do.
  overruns_in = overruns.group_by(overrun => overrun.holder)
  var described = Map.of(sharers, sharer => ((sharer.field, sharer.type_id), sharer.scope))
  for _ in file.layout.types {
    for (id, type_id), scope in replace(edit described, Map()) {
      if type_id == file.fields[id].type_id { continue }
      if numbers[Int(type_id)] is some(count) { visit(Extent.new(file, id, count)) }
      inner = framing.unwrap(file, file.layout.types[type_id].inner() else continue, scope)
      for each in items_or_target(file, id) { described[(each, inner.type_id)] = scope }
      for overrun in overruns_in.get(id) else continue {
        if inner.sizes.any(((window, _)) => numbers[Int(window)] == overrun.window.size.value) {
          visit(Extent.of_breach(file, overrun))
        }
      }
    }
  }
}

fn items_or_target(file: Document, id: FieldId) -> List<FieldId> {
  if file.targets.get(id) is some(target) { return [target] }

  var items = List<FieldId>(), index = Int(id) + 1
  while index < file.fields[id].after {
    items.push(file.original(FieldId.at(file.fields, index)))
    index = file.fields[index].after
  }

  items
}

// A type's count, if it's only numbers.
fn stated_count(file: Document, counted: Type) -> i128? {
  some(:sum(terms)) = counted.count() else return none
  amount = try counts.usable(file, terms, file.top())
  if amount.sources.is_empty() { amount.value } else { none }
}
