// A wild count holds back its string or list, but a count that's only numbers doesn't, and the two
// may describe one field. Then the numbers *confirm* the wild count, and the field is read to the
// end of the file, whichever of them reached it first.
import ./counts
import ./document { Document, Fault, FieldId }
import ./framing { Bound, Frame }
import ./layout { TypeId }
import ./sharing { Sharer }

// A string or a list, however its count is written.
pub data Extent { shape: TypeId, start: Size, count: i128 }

pub fn Extent.new(file: Document, id: FieldId, count: i128) -> Extent {
  Extent { shape: file.layout.shape(file.fields[id].type_id), start: file.fields[id].start, count }
}

// The strings and lists that were held back, though their counts are confirmed.
pub fn find(file: Document, sharers: [Sharer]) -> Set<Extent> {
  if not file.problems.any(problem => held_back(file, problem.fault) is not none) { return Set() }

  stated = stated_past_end(file, sharers)
  Set.of(file.problems.filter_map(problem => {
    extent = try held_back(file, problem.fault)
    if stated.has(extent) { extent } else { none }
  }))
}

fn held_back(file: Document, fault: Fault) -> Extent? {
  :count_past_end(id, count) = fault else return none
  field = file.fields[id]
  is_held_back = if file.type_of(id) is :list(_, _) {
    file.whole_items(id) == field.part_count
  } else {
    field.end == field.start
  }

  if is_held_back { Extent.new(file, id, count) } else { none }
}

// Wherever the layout's own numbers ask for more items or bytes than there are bytes left.
fn stated_past_end(file: Document, sharers: [Sharer]) -> Set<Extent> {
  var stated = Set<Extent>()
  for id: FieldId, field in file.fields { add_stated(file, edit stated, id, field.type_id) }

  // A sharer's type describes the items of its field too, and what's behind its offsets. Each round
  // goes one type further in. A field's sharers all pick the same cases, so any one's scope will
  // do.
  var described = Map.of(sharers, sharer => ((sharer.field, sharer.type_id), sharer.scope))
  for _ in file.layout.types {
    for (id, type_id), scope in replace(edit described, Map()) {
      if type_id == file.fields[id].type_id { continue }
      add_stated(file, edit stated, id, type_id)
      written = file.layout.types[type_id].inner() else continue
      var frame = Frame { type_id: written, start: 0, bound: Bound.of_file(file) }
      frame.unwrap(file, scope)
      for each in items_or_target(file, id) { described[(each, frame.type_id)] = scope }
    }
  }

  stated
}

fn items_or_target(file: Document, id: FieldId) -> List<FieldId> {
  if file.targets.get(id) is some(target) { return [target] }

  var items = List<FieldId>(), index = Int(id) + 1
  while index < file.fields[id].after {
    items.push(file.original(FieldId.at(file.fields, index)))
    index = file.fields[index].after
  }

  items
}

fn add_stated(file: Document, edit stated: Set<Extent>, id: FieldId, type_id: TypeId) {
  some(:sum(terms)) = file.layout.types[type_id].count() else return
  if terms.any(term => term.factors.any(factor => factor is :field(_))) { return }

  // A count that's too large to work out is the same as no other.
  amount = counts.evaluate(file, terms, file.top()) catch _ { return }
  if amount.value > file.bytes.size - file.fields[id].start {
    stated.add(Extent.new(file, id, amount.value))
  }
}
