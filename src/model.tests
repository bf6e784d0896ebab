// A plain decoder, written from README.md and NOTES.md, to set beside the real one. It works on a
// sketch, calls none of the program's code, and shares no work: each route to a field reads it
// again.
import ./atlas { Atlas }
import ./describe
import ./document { Document, FieldId }
import ./helpers { decoded }
import ./sketch { Case, Count, Integer, Shape, Sketch, sketches }

pub data Range { start: Int, end: Int }

// A record in the file, by its number in the sketch and where it starts. `reading` has all else
// that decides which of its members are read.
data Scope { record: Int, start: Int, reading: (Int, Bool, Bool)? = none }

// An integer, or the one byte of a text that may be a tag.
data Number { value: i128, range: Range }
type Value = number(Number) | record(Scope)
type Ending = whole | past_end | bad_count_or_tag

// Where reading starts: at the top level, or at an offset's target. It has to stop at `limit`.
data Route { shape: Shape, start: Int, scope: Scope, limit: Int, is_wild: Bool = false }
data Jump { from: Range, is_circular: Bool, to: Route }

// All that's read from one route, short of following offsets. `key` says which field it is.
data Tree {
  key: Text? = none,
  last: Range = Range { start: 0, end: 0 },  // the field that was finished last
  trace: List<Text> = [],                    // how each field was read
  ending: Ending = :whole,
  part_count: Int = 0,  // at any depth
  leaves: List<Range> = [],
  part_keys: List<Text> = [],
  jumps: List<Jump> = [],
}

pub type Model {
  sketch: Sketch,
  wild_limit: Int,
  stated: Set<Text>,       // the strings, lists and windows whose counts are only numbers
  is_early: Bool = false,  // whether later fields of the top level count as unread
  values: Map<(Scope, Text), Value> = Map(),
  trees: List<(Route, Tree)> = [],
  fields: Set<Text> = Set(),
  flags: Set<Text> = Set(),
  lists: Set<(Range, Bool)> = Set(),  // each reading of a list, and whether it was wild
  pub flagged: Set<Range> = Set(),
  pub integers: Set<(Range, i128)> = Set(),
}

const top = Scope { record: 0, start: 0 }
const all_members = 99

pub fn Model.new(sketch: Sketch, wild_limit: Int = 1_000_000) -> Model {
  var stated = Set<Text>()
  loop {
    model = read_all(sketch, wild_limit, stated)
    if model.stated == stated { return model }
    stated = model.stated
  }
}

fn read_all(sketch: Sketch, wild_limit: Int, stated: Set<Text>) -> Model {
  var model = Model { sketch, wild_limit, stated }
  var waiting: List<Route> = [
    Route { shape: :record(0), start: 0, scope: top, limit: sketch.bytes.size },
  ]
  while waiting.pop() is some(route) {
    if model.trees.any(((each, _)) => each == route) { continue }
    model.is_early = model.was_read_early(route)
    tree = model.read_tree(route)
    waiting.extend(tree.jumps.map(jump => jump.to))
    model.trees.push((route, tree))
  }

  for jump in model.jumps() {
    target = model.tree(jump.to)
    model.fields.add("{jump.from.text()} leads to {jump.to.start}..{target.last.end}")
    if target.ending is :past_end { model.flag([jump.from], "past the end") }
  }

  model
}

fn Model.read_tree(edit self, route: Route) -> Tree {
  var tree = Tree {}
  tree.ending = @read(edit tree, route, all_members, "").1
  tree
}

// A target may be a part of the top level that lacked a later field's count. It's still that part.
fn Model.was_read_early(self, route: Route) -> Bool {
  if not @flags.any(flag => flag.ends_with("missing")) { return false }
  var trial = Model { ..self, is_early: true }
  trial.read_tree(route).key is some(key) and @trees[0].1.part_keys.has(key)
}

fn Range.text(self) -> Text { "{@start}..{@end}" }

fn Model.jumps(self) -> List<Jump> { @trees.flat_map(((_, tree)) => tree.jumps) }

fn Model.tree(self, route: Route) -> Tree {
  (@trees.first_where(((each, _)) => each == route) else panic("every route is read")).1
}

fn Model.flag(edit self, ranges: [Range], fault: Str) {
  @flags.extend(ranges.map(range => "{range.text()} {fault}"))
  @flagged.extend(ranges)
}

// Reads one field, when `members_read` of its record's members are known. Returns where the next
// one starts, and whether it can.
fn Model.read(
  edit self,
  edit tree: Tree,
  here: Route,
  members_read: Int,
  name: Str,
) -> (Int, Ending) {
  amount = @amount_of(here, members_read)
  if amount.fault is some(fault) {
    tree.last = Range { start: here.start, end: here.start }
    @flag(if amount.sources.is_empty() { [tree.last] } else { amount.sources }, fault)
    @fields.add(field_line(name, tree.last, "damaged", 0))
    tree.trace.push(fault)
    return (here.start, :bad_count_or_tag)
  }

  if here.shape is :window(_, _) {
    return @read_window(edit tree, here, amount, members_read, name)
  }

  if inside(here, amount) is some(case) { return @read(edit tree, case, members_read, name) }

  (key, first_line) = (@key(here, members_read), tree.trace.size)
  outcome = @read_plain(edit tree, here, members_read, name)
  if key is some(placed) {
    reading = "{placed} as {tree.trace[first_line..]}"
    if name.is_empty() { tree.key = reading } else { tree.part_keys.push(reading) }
  }

  outcome
}

// The type that a window holds, or that a choice picks.
fn inside(here: Route, amount: Amount) -> Route? {
  if amount.fault is not none { return none }
  match here.shape {
    :window(_, shape) => Route { ..here, shape }
    :choice(_, cases) => Route { ..here, shape: cases[Int(try amount.value)].shape }
    else => none
  }
}

fn Model.read_window(
  edit self,
  edit tree: Tree,
  here: Route,
  amount: Amount,
  members_read: Int,
  name: Str,
) -> (Int, Ending) {
  size = amount.value else panic("a size with no fault has a value")
  inner = inside(here, amount) else panic("a window holds a type")
  if size <= here.limit - here.start {
    limit = here.start + Int(size)
    (_, ending) = @read(edit tree, Route { ..inner, limit, is_wild: false }, members_read, name)
    if ending is :past_end { @flag(amount.sources, "too small") }
    return (limit, :whole)
  }

  var core = copy inner
  while inside(core, @amount_of(core, members_read)) is some(next) { core = next }
  extent = "{@placed(core)} in a window of {size}"
  if amount.sources.is_empty() { @stated.add(extent) }

  is_stated = @stated.has(extent)
  _ = @read(
    edit tree,
    Route { ..inner, is_wild: here.is_wild or not is_stated },
    members_read,
    name,
  )
  @flag(amount.sources, "overruns")
  if is_stated { @flag([tree.last], "overruns") }
  tree.trace.push("overruns")
  (tree.last.end, :past_end)
}

fn Model.read_plain(
  edit self,
  edit tree: Tree,
  here: Route,
  members_read: Int,
  name: Str,
) -> (Int, Ending) {
  (start, size, parts_before) = (here.start, here.limit, tree.part_count)
  var end = start, ending = Ending.whole, part_count = 0, sources = List<Range>()
  var wanted: i128? = none, is_held_back = false
  if here.shape is :string(_, count) | :list(_, count) {
    amount = @amount_of(here, members_read)
    if count.terms.is_empty() {
      is_held_back = here.is_wild
    } else {
      (wanted, sources) = (amount.value, amount.sources)
    }
  }

  if wanted is some(count) {
    extent = "{@placed(here)} of {count}"
    if sources.is_empty() { @stated.add(extent) }
    is_held_back = count > size - start and not @stated.has(extent)
  }

  match here.shape {
    :record(record) => {
      scope = if record == 0 {
        top
      } else {
        Scope { record, start, reading: (size, here.is_wild, @is_early) }
      }

      @values[(here.scope, name)] = :record(scope)
      for position, member in copy @sketch.records[record] {
        part = Route { ..here, shape: member.shape, start: end, scope }
        (end, ending) = @read_part(edit tree, part, position, member.name)
        part_count += 1
        if ending is not :whole { break }
      }
    }
    :list(item, _) => while if wanted is some(count) { part_count < count } else { end < size } {
      if is_held_back and tree.part_count - parts_before >= @wild_limit {
        ending = :past_end
        @flag(sources, "shortened")
        break
      }

      part = Route { ..here, shape: item, start: end }
      (end, ending) = @read_part(edit tree, part, members_read, "[{part_count}]")
      part_count += 1
      if ending is :past_end { @flag(sources, "past the end") }
      if ending is :bad_count_or_tag { @flag(sources, "unmet") }
      if ending is not :whole or end == part.start { break }
    }
    else => {
      length: i128 = match here.shape {
        :int(format) => format.width
        :offset(pointer, _) => pointer.format.width
        :float(width) => width
        :cstring => (@sketch.bytes[start..].find(0) else size) + 1
        else => wanted else (size - start)
      }

      if start + length <= size and not is_held_back {
        end = start + Int(length)
      } else {
        ending = :past_end
        @flag(sources, "past the end")
        if not is_held_back {
          end = size
          @flag([Range { start, end }], "cut off")
        }
      }

      tree.leaves.push(Range { start, end })
    }
  }

  range = Range { start, end }
  if here.shape is :list(_, _) { @lists.add((range, is_held_back)) }
  value = match here.shape {
    _ if ending is not :whole => "damaged"
    :int(format) => {
      @integers.add((range, @integer(format, start)))
      @values[(here.scope, name)] = :number(Number { value: @integer(format, start), range })
      "{@integer(format, start)}"
    }
    :string(_, _) if end == start + 1 => {
      @values[(here.scope, name)] = :number(Number { value: @sketch.bytes[start], range })
      "whole"
    }
    :offset(pointer, target) => {
      number = @integer(pointer.format, start)
      @integers.add((range, number))
      address = match pointer.base {
        :file => number
        :record => number + here.scope.start
        :here => number + start
      }

      limit = @sketch.bytes.size
      if pointer.is_nullable and number == 0 {} else if 0 <= address <= limit {
        to = Route { shape: target, start: Int(address), scope: here.scope, limit }
        tree.jumps.push(Jump { from: range, is_circular: pointer.is_circular, to })
      } else {
        @flag([range], "outside")
      }

      "{number}"
    }
    else => "whole"
  }

  @fields.add(field_line(name, range, value, part_count))
  tree.trace.push("{range.text()} {value}")
  tree.last = range
  (end, ending)
}

fn Model.read_part(
  edit self,
  edit tree: Tree,
  part: Route,
  members_read: Int,
  name: Str,
) -> (Int, Ending) {
  tree.part_count += 1
  @read(edit tree, part, members_read, name)
}

fn Model.integer(self, format: Integer, start: Int) -> i128 {
  stored = @sketch.bytes[start..start + format.width]
  digits = if format.is_big { copy stored } else { stored.reversed() }
  var value: i128 = if format.is_signed and digits[0] >= 128 { -1 } else { 0 }
  for digit in digits { value = value * 256 + digit }
  value
}

data Amount { value: i128? = none, sources: List<Range> = [], fault: Text? = none }

// What a type's count comes to, or the position of the case that its tag picks.
fn Model.amount_of(self, here: Route, members_read: Int) -> Amount {
  if here.shape is :string(_, count) | :list(_, count) | :window(count, _) {
    return @amount(count, here, members_read)
  }

  :choice(path, cases) = here.shape else return Amount {}
  tag = @look_up(path, here, members_read) else return Amount { fault: "missing" }
  for position, case in cases {
    is_match = match case.label {
      :number(number) => number == tag.value
      :letter(byte) => byte == tag.value
      :other => true
    }

    if is_match { return Amount { value: position } }
  }

  Amount { sources: [tag.range], fault: "unmatched" }
}

fn Model.amount(self, count: Count, here: Route, members_read: Int) -> Amount {
  var total: i128? = 0, sources = List<Range>()
  for term in count.terms {
    var product: i128? = if term.is_subtracted { -1 } else { 1 }
    for factor in term.factors {
      value: i128 = match factor {
        :number(number) => number
        :field(path) => {
          number = @look_up(path, here, members_read) else return Amount { fault: "missing" }
          sources.push(number.range)
          number.value
        }
      }

      product = product?.checked_mul(value)
    }

    total = if product is some(value) { total?.checked_add(value) } else { none }
  }

  value = total else return Amount { sources, fault: "overflows" }
  Amount { value, sources, fault: if value < 0 { "negative" } else { none } }
}

fn Model.look_up(self, path: [Text], here: Route, members_read: Int) -> Number? {
  own = @sketch.records[here.scope.record].find_where(member => member.name == path[0])
  if own is some(position) and position >= members_read { return none }
  var found = Value.record(if own is none { top } else { here.scope })
  for name in path {
    :record(owner) = found else return none
    found = try @values.get((owner, name))
  }

  :number(number) = found else return none
  is_unread = @is_early and members_read != all_members and number.range.end > here.start
  if is_unread { none } else { number }
}

// A type and its place, without its counts and tags.
fn Model.placed(self, route: Route) -> Text {
  "{@sketch.spelled(untagged(route.shape.recounted(_ => Count.of(0))))} at {route.start}"
}

fn untagged(shape: Shape) -> Shape {
  match shape {
    :list(item, count) => :list(untagged(item), count)
    :offset(pointer, target) => :offset(pointer, untagged(target))
    :window(size, inner) => :window(size, untagged(inner))
    :choice(_, cases) =>
      :choice([], cases.map(case => Case { ..case, shape: untagged(case.shape) }))
    else => shape
  }
}

// Two fields are one if they have the same key, and are read the same. One whose count or tag can't
// be used is like no other.
fn Model.key(self, route: Route, members_read: Int) -> Text? {
  var key = @placed(route), shape = route.shape
  loop {
    here = Route { ..route, shape }
    amount = @amount_of(here, members_read)
    if amount.fault is not none { return none }
    if amount.value is some(value) { key.add(" of {value}") }

    if shape is :offset(pointer, _) and pointer.base is :record {
      key.add(" in {route.scope.start}")
    }

    shape = match shape {
      :list(inner, _) | :offset(_, inner) => inner
      else => (inside(here, amount) else return key).shape
    }
  }
}

// The fields that claim bytes. A target counts once, and not at all if it's part of another.
pub fn Model.leaves(self) -> List<Range> {
  var counted = Set.of(@trees.flat_map(((_, tree)) => tree.part_keys)), leaves = List<Range>()
  for (_, tree) in @trees {
    if tree.key is some(key) and counted.add(key) { leaves.append(@leaves_of(tree)) }
  }

  leaves.filter(leaf => leaf.start < leaf.end)
}

// How many fields claim each byte.
pub fn Model.claims(self) -> List<Int> {
  leaves = @leaves()
  List.filled_by(@sketch.bytes.size, at => leaves.count(leaf => leaf.start <= at < leaf.end))
}

// A target that has no key belongs to the offset that leads to it.
fn Model.leaves_of(self, tree: Tree) -> List<Range> {
  unshared = tree.jumps.map(jump => @tree(jump.to)).filter(target => target.key is none)
  tree.leaves + unshared.flat_map(target => @leaves_of(target))
}

// A target has no name of its own, and shows up as where its offset leads.
fn field_line(name: Str, range: Range, value: Str, part_count: Int) -> Text {
  if name.is_empty() { "" } else { "{name} at {range.text()} is {value}, in {part_count} parts" }
}

// What the real program found, in the model's words.
fn range_of(file: Document, id: FieldId) -> Range {
  Range { start: file.fields[id].start, end: file.fields[id].end }
}

fn real_fields(file: Document) -> Set<Text> {
  var lines = Set<Text>()
  for id: FieldId, field in file.fields {
    is_part = field.parent is some(parent) and file.type_of(parent) is not :offset(_)
    value = match file.type_of(id) {
      _ if not field.is_complete() => "damaged"
      :int(_) | :offset(_) => describe.value(file, id)
      else => "whole"
    }

    name = if is_part { describe.name(file, id) } else { "" }
    part_count = if file.type_of(id) is :offset(_) { 0 } else { field.part_count }
    lines.add(field_line(name, range_of(file, id), value, part_count))
  }

  for offset, target in file.targets {
    lines.add("{range_of(file, offset).text()} leads to {range_of(file, target).text()}")
  }

  lines
}

// Returns the case, and each line that only one side has, or else nothing.
fn differences(sketch: Sketch, real: Set<Text>, plain: Set<Text>) -> Text {
  if real == plain { return "" }
  extra = real.filter(line => not plain.has(line))
  lacking = plain.filter(line => not real.has(line))
  "{sketch.source()} on {sketch.bytes.map(byte => Int(byte))} has {extra} and lacks {lacking}"
}

const sketches_per_seed = 100

test "the fields, their values and their targets are the model's" (seed: u64) {
  for sketch in sketches(seed, sketches_per_seed) {
    file = decoded(sketch.source(), sketch.bytes)
    expect differences(sketch, real_fields(file), Model.new(sketch).fields) == ""
  }
}

test "each byte is claimed by as many fields as in the model" (seed: u64) {
  for sketch in sketches(seed, sketches_per_seed) {
    atlas = Atlas.new(decoded(sketch.source(), sketch.bytes))
    var real = Set<Text>(), plain = Set<Text>()
    for at, claims in Model.new(sketch).claims() {
      status = if claims == 0 {
        "unexplained"
      } else if claims == 1 {
        "explained"
      } else {
        "doubled"
      }

      plain.add("{at} is {status}, by {claims}")
      real.add("{at} is {atlas.coverage.statuses[at].name}, by {atlas.claimants(at).size}")
    }

    expect differences(sketch, real, plain) == ""
  }
}

fn real_flags(file: Document) -> Set<Text> {
  Set.of(file.problems.filter_map(problem => {
    fault = match problem.fault {
      :cut_off => "cut off"
      :count_past_end(_, _) if describe.problem(file, problem).ends_with("shown") => "shortened"
      :count_past_end(_, _) | :target_past_end(_) => "past the end"
      :count_unmet(_, _) => "unmet"
      :count_negative(_, _) => "negative"
      :count_overflows(_) => "overflows"
      :count_missing(_) | :tag_missing(_) => "missing"
      :window_past_end(_, _, _) => "overruns"
      :window_too_small(_, _) => "too small"
      :tag_unmatched(_) => "unmatched"
      :offset_outside(_) => "outside"
      :too_deep | :over_budget | :behind_wild_count(_) => "beyond a limit"
      :circular => return none
    }

    "{range_of(file, problem.field).text()} {fault}"
  }))
}

test "the flags are the model's" (seed: u64) {
  for sketch in sketches(seed, sketches_per_seed) {
    file = decoded(sketch.source(), sketch.bytes)
    expect differences(sketch, real_flags(file), Model.new(sketch).flags) == ""
  }
}

test "a list is shortened just where the model's is, whatever the limit" (seed: u64) {
  for index, sketch in sketches(seed, sketches_per_seed) {
    limit = 1 + index % 6
    file = decoded(sketch.source(), sketch.bytes, wild_limit: limit)
    (atlas, model) = (Atlas.new(file), Model.new(sketch, limit))
    expect differences(sketch, real_fields(file), model.fields) == ""
    expect differences(sketch, real_flags(file), model.flags) == ""
    expect List.filled_by(sketch.bytes.size, at => atlas.claimants(at).size) == model.claims()
  }
}

// The fields that are behind a list's offsets, at any depth, in the order that they were read.
fn fields_behind(file: Document, list: FieldId) -> List<FieldId> {
  var behind = List<FieldId>()
  for id: FieldId, field in file.fields {
    parent = field.parent else continue
    is_inside = list < parent and Int(parent) < file.fields[list].after
    if behind.has(parent) or (is_inside and file.type_of(parent) is :offset(_)) { behind.push(id) }
  }

  behind
}

// The model reads in no order, so it says which lists are wild, and not which offsets are left.
test "no target is begun beyond a wild list's limit, and none is left short of it" (seed: u64) {
  for index, sketch in sketches(seed, sketches_per_seed) {
    limit = 1 + index % 6
    file = decoded(sketch.source(), sketch.bytes, behind_limit: limit)
    var excused = Set<FieldId>()
    model = Model.new(sketch)
    for id: FieldId, field in file.fields {
      range = range_of(file, id)
      if file.type_of(id) is not :list(_, _) or not model.lists.has((range, true)) { continue }
      behind = fields_behind(file, id)
      if behind.size < limit { continue }

      excused.extend(
        behind + List.filled_by(field.after - Int(id), at => FieldId.at(file.fields, Int(id) + at))
      )
      begins_late = behind[limit..].any(each => {
        file.fields[each].parent is some(parent) and file.type_of(parent) is :offset(_)
      })

      expect not begins_late or model.lists.has((range, false))
    }

    left = file.problems.filter(each => describe.problem(file, each).starts_with("not followed"))
    expect left.all(problem => excused.has(problem.field))
  }
}

// The offsets that can be reached by way of this one, without taking any that's declared circular.
fn Model.reached_from(self, first: Jump) -> List<Jump> {
  var reached = List<Jump>(), waiting: List<Jump> = [first]
  while waiting.pop() is some(jump) {
    if jump.is_circular { continue }
    for next in @tree(jump.to).jumps {
      if reached.has(next) or next.is_circular { continue }
      reached.push(next)
      waiting.push(next)
    }
  }

  reached
}

// Which of a circle's offsets is flagged is the program's choice, so this asks only what must hold.
test "every circle leads to a flag and back, and only offsets on a circle are flagged" (seed: u64) {
  for sketch in sketches(seed, sketches_per_seed) {
    (file, model) = (decoded(sketch.source(), sketch.bytes), Model.new(sketch))
    closers = file.problems.filter(problem => problem.fault is :circular)
    flagged = closers.map(problem => range_of(file, problem.field))
    circling = model.jumps().filter(jump => model.reached_from(jump).has(jump))
    wrong = flagged.filter(range => not circling.any(jump => jump.from == range))
    missed = circling.filter(jump => {
      not model.reached_from(jump)
        .any(other => flagged.has(other.from) and model.reached_from(other).has(jump))
    })

    expect differences(
      sketch,
      Set.of(wrong.map(range => range.text())),
      Set.of(missed.map(jump => "a flag for {jump.from.text()}")),
    ) == ""
  }
}
