// Says when two fields are really one: the same shape, at the same place, with the same counts.
// Decoding each such field once is what brings a circle of offsets to an end.
import ./choices
import ./counts
import ./document { Document, Fault, FieldId, Problem }
import ./framing { Breach }
import ./layout { Layout, TypeId }

// `context` is every number from outside the field that decides how it's read.
pub data Key { shape: TypeId, start: Size, context: List<i128> = [] }

// The record `scope` uses a field that was read already, perhaps by other counts than its type has.
pub data Sharer { field: FieldId, type_id: TypeId, scope: FieldId }

// Returns none if a count or a tag can't be used, so that the field is read by itself, and flagged.
pub fn identify(file: Document, type_id: TypeId, start: Size, scope: FieldId) -> Key? {
  claim if result is some(key) {
    file.layout.shapes.get(Int(type_id)) == key.shape and key.start == start
  }

  var key = Key { shape: file.layout.shape(type_id), start }, current = type_id

  // A type can hold itself only through a record, so this meets no type twice.
  for _ in file.layout.types {
    if file.layout.types[current].count() is some(:sum(terms)) {
      key.context.push((try counts.usable(file, terms, scope)).value)
    }

    match file.layout.types[current] {
      :list(item, _) | :window(item, _) => current = item
      :offset(offset) => {
        if offset.base is :record { key.context.push(file.fields[scope].start) }
        current = offset.target
      }
      :choice(choice) => {
        position = try choices.pick(file, choice, scope)
        key.context.push(position)
        current = choice.cases[position].type_id
      }
      :int(_) | :float(_) | :text(_) | :bytes(_) | :cstring | :record(_) => return key
    }
  }

  panic("a type holds itself")
}

// A string or a list that fell short of its count, or a window that's breached.
type Lapse = count(counted: FieldId) | window(type_id: TypeId, fault: Fault)

// The flags that the sharers' counts and windows would have had if each had read its field itself,
// and that they don't have yet. A count may be behind an offset, so this waits until all are
// followed.
pub fn missed_problems(file: Document, sharers: [Sharer], breaches: [Breach]) -> List<Problem> {
  if breaches.is_empty() and (sharers.is_empty() or file.problems.is_empty()) { return [] }

  var flagged = Set.of(file.problems), missed = List<Problem>()
  for breach in breaches {
    for problem in breach.problems() {
      if flagged.add(problem) { missed.push(problem) }
    }
  }

  if sharers.is_empty() { return missed }
  damage = damaged_counts(file, breaches)
  for sharer in sharers {
    for lapse in damage.get(sharer.field) else continue {
      own = counterpart(file, sharer, lapse.type_id(file))
      some(:sum(terms)) = file.layout.types[own].count() else continue
      amount = counts.evaluate(file, terms, sharer.scope) catch _ {
        panic("a field is shared only if its counts can be used")
      }

      for source in amount.sources {
        problem = Problem { field: source, fault: lapse.fault(file, amount.value) }
        if flagged.add(problem) { missed.push(problem) }
      }
    }
  }

  missed
}

fn Lapse.type_id(self, file: Document) -> TypeId {
  match self {
    :count(counted) => file.fields[counted].type_id
    :window(type_id, _) => type_id
  }
}

fn Lapse.fault(self, file: Document, count: i128) -> Fault {
  match self {
    :count(counted) => {
      stop = file.fields[counted].stop() else panic("a damaged field has stopped")
      stop.count_fault(counted, count)
    }
    :window(_, fault) => fault
  }
}

// The type that's like `wanted`, among the sharer's and those that it holds, picks or leads to.
fn counterpart(file: Document, sharer: Sharer, wanted: TypeId) -> TypeId {
  layout = file.layout
  var current = sharer.type_id
  for _ in layout.types {
    if layout.shape(current) == layout.shape(wanted) { return current }
    current = if layout.types[current] is :choice(choice) {
      choice.cases[choices.pick(file, choice, sharer.scope) else break].type_id
    } else {
      layout.types[current].inner() else break
    }
  }

  panic("a sharer's type is like its field's")
}

// For each field, the lapses in it or behind it, with one to stand for all that are alike. It looks
// into no record, since a record has its own counts.
fn damaged_counts(file: Document, breaches: [Breach]) -> Map<FieldId, List<Lapse>> {
  var damage = Map<FieldId, List<Lapse>>()
  for breach in breaches {
    if breach.holder is some(holder) and file.type_of(holder) is not :record(_) {
      note(
        file,
        edit damage.get_or_insert(holder, []),
        :window(breach.window.type_id, breach.fault()),
      )
    }
  }

  // In this order a field comes after its items, its target and its original.
  var ids = List.filled_by(file.fields.size, index => FieldId.at(file.fields, index))
  ids.sort_by_int(id => Int(file.layout.shape(file.fields[id].type_id)))
  for id in ids {
    if (file.targets.get(id) else file.originals.get(id)) is some(other) {
      pass_on(file, edit damage, other, id)
    } else if falls_short(file, id) {
      damage.get_or_insert(id, []).push(:count(id))
    }

    if file.fields[id].parent is some(parent) and file.type_of(parent) is :list(_, _) {
      pass_on(file, edit damage, id, parent)
    }
  }

  damage
}

// A list that stopped before its first item is too deep, which is no fault of its count.
fn falls_short(file: Document, id: FieldId) -> Bool {
  match file.type_of(id) {
    :text(_) | :bytes(_) => not file.fields[id].is_complete()
    :list(_, _) => not file.fields[id].is_complete() and file.fields[id].part_count > 0
    else => false
  }
}

fn pass_on(file: Document, edit damage: Map<FieldId, List<Lapse>>, from: FieldId, to: FieldId) {
  for lapse in copy (damage.get(from) else return) {
    note(file, edit damage.get_or_insert(to, []), lapse)
  }
}

fn note(file: Document, edit listed: List<Lapse>, lapse: Lapse) {
  if not listed.any(each => are_alike(file, each, lapse)) { listed.push(lapse) }
}

fn are_alike(file: Document, one: Lapse, other: Lapse) -> Bool {
  if one.type_id(file) != other.type_id(file) { return false }
  match (one, other) {
    (:count(a), :count(b)) => file.fields[a].state == file.fields[b].state
    (:window(_, a), :window(_, b)) =>
      (a is :window_too_small(_, _)) == (b is :window_too_small(_, _))
    else => false
  }
}
