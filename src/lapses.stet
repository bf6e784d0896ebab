// A shared field is read only once, so only the counts that read it are flagged then. This finds
// what went wrong in it, and flags the counts of the others who share it.
import ./choices
import ./counts
import ./document { Document, Fault, FieldId, Problem }
import ./framing { Breach }
import ./layout { TypeId }
import ./sharing { Sharer }

// A string or a list that fell short of its count, or a window that's breached.
type Lapse = count(counted: FieldId) | window(type_id: TypeId, fault: Fault)

// Visits the flags that the breached windows and the sharers' counts would have if each had read
// its field itself. A count may be behind an offset, so this has to wait until all are followed.
pub fn each_flag(file: Document, sharers: [Sharer], breaches: [Breach], visit: fn(Problem)) {
  for breach in breaches {
    for problem in breach.problems() { visit(problem) }
  }

  if sharers.is_empty() { return }
  damage = damaged_counts(file, breaches)
  for sharer in sharers {
    for lapse in damage.get(sharer.field) else continue {
      own = counterpart(file, sharer, lapse.type_id(file))
      some(:sum(terms)) = file.layout.types[own].count() else continue
      amount = counts.evaluate(file, terms, sharer.scope) catch _ {
        panic("a field is shared only if its counts can be used")
      }

      for source in amount.sources {
        visit(Problem { field: source, fault: lapse.fault(file, amount.value) })
      }
    }
  }
}

fn Lapse.type_id(self, file: Document) -> TypeId {
  match self {
    :count(counted) => file.fields[counted].type_id
    :window(type_id, _) => type_id
  }
}

fn Lapse.fault(self, file: Document, count: i128) -> Fault {
  match self {
    :count(counted) => {
      stop = file.fields[counted].stop() else panic("a damaged field has stopped")
      stop.count_fault(counted, count)
    }
    :window(_, fault) => fault
  }
}

// The type that's like `wanted`, among the sharer's and those that it holds, picks or leads to.
fn counterpart(file: Document, sharer: Sharer, wanted: TypeId) -> TypeId {
  layout = file.layout
  var current = sharer.type_id
  for _ in layout.types {
    if layout.shape(current) == layout.shape(wanted) { return current }
    current = if layout.types[current] is :choice(choice) {
      choice.cases[choices.pick(file, choice, sharer.scope) else break].type_id
    } else {
      layout.types[current].inner() else break
    }
  }

  panic("a sharer's type is like its field's")
}

// For each field, the lapses in it or behind it, with one to stand for all that are alike. It looks
// into no record, since a record has its own counts.
fn damaged_counts(file: Document, breaches: [Breach]) -> Map<FieldId, List<Lapse>> {
  var damage = Map<FieldId, List<Lapse>>()
  for breach in breaches {
    if breach.holder is some(holder) and file.type_of(holder) is not :record(_) {
      note(
        file,
        edit damage.get_or_insert(holder, []),
        :window(breach.window.type_id, breach.fault()),
      )
    }
  }

  // In this order a field comes after its items, its target and its original.
  var ids = List.filled_by(file.fields.size, index => FieldId.at(file.fields, index))
  ids.sort_by_int(id => Int(file.layout.shape(file.fields[id].type_id)))
  for id in ids {
    if (file.targets.get(id) else file.originals.get(id)) is some(other) {
      pass_on(file, edit damage, other, id)
    } else if falls_short(file, id) {
      damage.get_or_insert(id, []).push(:count(id))
    }

    if file.fields[id].parent is some(parent) and file.type_of(parent) is :list(_, _) {
      pass_on(file, edit damage, id, parent)
    }
  }

  damage
}

// A list that stopped before its first item is too deep, which is no fault of its count.
fn falls_short(file: Document, id: FieldId) -> Bool {
  match file.type_of(id) {
    :text(_) | :bytes(_) => not file.fields[id].is_complete()
    :list(_, _) => not file.fields[id].is_complete() and file.fields[id].part_count > 0
    else => false
  }
}

fn pass_on(file: Document, edit damage: Map<FieldId, List<Lapse>>, from: FieldId, to: FieldId) {
  for lapse in copy (damage.get(from) else return) {
    note(file, edit damage.get_or_insert(to, []), lapse)
  }
}

fn note(file: Document, edit listed: List<Lapse>, lapse: Lapse) {
  if not listed.any(each => are_alike(file, each, lapse)) { listed.push(lapse) }
}

fn are_alike(file: Document, one: Lapse, other: Lapse) -> Bool {
  if one.type_id(file) != other.type_id(file) { return false }
  match (one, other) {
    (:count(a), :count(b)) => file.fields[a].state == file.fields[b].state
    (:window(_, a), :window(_, b)) =>
      (a is :window_too_small(_, _)) == (b is :window_too_small(_, _))
    else => false
  }
}
