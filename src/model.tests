// A plain decoder, written from README.md and NOTES.md, to set beside the real one. It works on a
// sketch, calls none of the program's code, and shares no work: each route to a field reads it
// again.
import ./atlas { Atlas }
import ./describe
import ./document { Document, FieldId }
import ./helpers { decoded, decoded_with_limit }
import ./sketch { Count, Integer, Shape, Sketch, sketches }

pub data Range { start: Int, end: Int }

// A record in the file, by its number in the sketch and where it starts.
data Scope { record: Int, start: Int }

data Number { value: i128, range: Range }
type Value = number(Number) | record(Scope)
type Ending = whole | past_end | bad_count

// Where reading starts: at the top level, or at an offset's target.
data Route { shape: Shape, start: Int, scope: Scope }
data Jump { from: Range, is_circular: Bool, to: Route }

// All that's read from one route, short of following offsets. `key` says which field it is.
data Tree {
  key: Text?,
  end: Int = 0,
  ending: Ending = :whole,
  part_count: Int = 0,  // at any depth
  leaves: List<Range> = [],
  part_keys: List<Text> = [],
  jumps: List<Jump> = [],
}

pub type Model {
  sketch: Sketch,
  wild_limit: Int,
  stated: Set<Text>,  // the strings and lists whose counts are only numbers
  values: Map<(Scope, Text), Value> = Map(),
  trees: List<(Route, Tree)> = [],
  fields: Set<Text> = Set(),
  flags: Set<Text> = Set(),
  pub flagged: Set<Range> = Set(),
  pub integers: Set<(Range, i128)> = Set(),
}

const top = Scope { record: 0, start: 0 }
const all_members = 99

pub fn Model.new(sketch: Sketch, wild_limit: Int = 1_000_000) -> Model {
  var stated = Set<Text>()
  loop {
    model = read_all(sketch, wild_limit, stated)
    if model.stated == stated { return model }
    stated = model.stated
  }
}

fn read_all(sketch: Sketch, wild_limit: Int, stated: Set<Text>) -> Model {
  var model = Model { sketch, wild_limit, stated }
  var waiting: List<Route> = [Route { shape: :record(0), start: 0, scope: top }]
  while waiting.pop() is some(route) {
    if model.trees.any(((each, _)) => each == route) { continue }
    var tree = Tree { key: model.key(route, all_members) }
    (tree.end, tree.ending) = model.read(edit tree, route, all_members, "")
    waiting.extend(tree.jumps.map(jump => jump.to))
    model.trees.push((route, tree))
  }

  for jump in model.jumps() {
    target = model.tree(jump.to)
    model.fields.add("{jump.from.text()} leads to {jump.to.start}..{target.end}")
    if target.ending is :past_end { model.flag([jump.from], "past the end") }
  }

  model
}

fn Range.text(self) -> Text { "{@start}..{@end}" }

fn Model.jumps(self) -> List<Jump> { @trees.flat_map(((_, tree)) => tree.jumps) }

fn Model.tree(self, route: Route) -> Tree {
  (@trees.first_where(((each, _)) => each == route) else panic("every route is read")).1
}

fn Model.flag(edit self, ranges: [Range], fault: Str) {
  @flags.extend(ranges.map(range => "{range.text()} {fault}"))
  @flagged.extend(ranges)
}

// Reads one field, when `members_read` of its record's members are known. Returns where it ends.
fn Model.read(
  edit self,
  edit tree: Tree,
  here: Route,
  members_read: Int,
  name: Str,
) -> (Int, Ending) {
  (start, size, parts_before) = (here.start, @sketch.bytes.size, tree.part_count)
  var end = start, ending = Ending.whole, part_count = 0, sources = List<Range>()
  var wanted: i128? = none, is_held_back = false
  if here.shape is :string(_, count) | :list(_, count) and not count.terms.is_empty() {
    amount = @amount(count, here.scope, members_read)
    (wanted, sources) = (amount.value, amount.sources)
    if amount.fault is some(fault) {
      @flag(if sources.is_empty() { [Range { start, end }] } else { sources }, fault)
      @fields.add(field_line(name, Range { start, end }, "damaged", 0))
      return (start, :bad_count)
    }
  }

  if wanted is some(count) and count > size - start {
    extent = "{@placed(here)} of {count}"
    if sources.is_empty() { @stated.add(extent) }
    is_held_back = not @stated.has(extent)
  }

  match here.shape {
    :record(record) => for position, member in copy @sketch.records[record] {
      scope = Scope { record, start }
      part = Route { shape: member.shape, start: end, scope }
      if member.shape is :record(inner) {
        @values[(scope, member.name)] = :record(Scope { record: inner, start: end })
      }

      (end, ending) = @read_part(edit tree, part, position, member.name)
      part_count += 1
      if ending is not :whole { break }
      if member.shape is :int(format) {
        number = Number {
          value: @integer(format, part.start),
          range: Range { start: part.start, end },
        }

        @values[(scope, member.name)] = :number(number)
      }
    }
    :list(item, _) => while if wanted is some(count) { part_count < count } else { end < size } {
      if is_held_back and tree.part_count - parts_before >= @wild_limit {
        ending = :past_end
        @flag(sources, "shortened")
        break
      }

      part = Route { shape: item, start: end, scope: here.scope }
      (end, ending) = @read_part(edit tree, part, members_read, "[{part_count}]")
      part_count += 1
      if ending is :past_end { @flag(sources, "past the end") }
      if ending is :bad_count { @flag(sources, "unmet") }
      if ending is not :whole or end == part.start { break }
    }
    else => {
      length: i128 = match here.shape {
        :int(format) => format.width
        :offset(pointer, _) => pointer.format.width
        :float(width) => width
        :cstring => (@sketch.bytes[start..].find(0) else size) + 1
        else => wanted else (size - start)
      }

      if start + length <= size {
        end = start + Int(length)
      } else {
        ending = :past_end
        @flag(sources, "past the end")
        if not is_held_back {
          end = size
          @flag([Range { start, end }], "cut off")
        }
      }

      tree.leaves.push(Range { start, end })
    }
  }

  range = Range { start, end }
  value = match here.shape {
    _ if ending is not :whole => "damaged"
    :int(format) => {
      @integers.add((range, @integer(format, start)))
      "{@integer(format, start)}"
    }
    :offset(pointer, target) => {
      number = @integer(pointer.format, start)
      @integers.add((range, number))
      address = match pointer.base {
        :file => number
        :record => number + here.scope.start
        :here => number + start
      }

      if pointer.is_nullable and number == 0 {} else if 0 <= address <= size {
        to = Route { shape: target, start: Int(address), scope: here.scope }
        tree.jumps.push(Jump { from: range, is_circular: pointer.is_circular, to })
      } else {
        @flag([range], "outside")
      }

      "{number}"
    }
    else => "whole"
  }

  @fields.add(field_line(name, range, value, part_count))
  (end, ending)
}

fn Model.read_part(
  edit self,
  edit tree: Tree,
  part: Route,
  members_read: Int,
  name: Str,
) -> (Int, Ending) {
  tree.part_count += 1
  if @key(part, members_read) is some(key) { tree.part_keys.push(key) }
  @read(edit tree, part, members_read, name)
}

fn Model.integer(self, format: Integer, start: Int) -> i128 {
  stored = @sketch.bytes[start..start + format.width]
  digits = if format.is_big { copy stored } else { stored.reversed() }
  var value: i128 = if format.is_signed and digits[0] >= 128 { -1 } else { 0 }
  for digit in digits { value = value * 256 + digit }
  value
}

data Amount { value: i128? = none, sources: List<Range> = [], fault: Text? = none }

fn Model.amount(self, count: Count, scope: Scope, members_read: Int) -> Amount {
  var total: i128? = 0, sources = List<Range>()
  for term in count.terms {
    var product: i128? = if term.is_subtracted { -1 } else { 1 }
    for factor in term.factors {
      value: i128 = match factor {
        :number(number) => number
        :field(path) => {
          number = @look_up(path, scope, members_read) else return Amount { fault: "missing" }
          sources.push(number.range)
          number.value
        }
      }

      product = product?.checked_mul(value)
    }

    total = if product is some(value) { total?.checked_add(value) } else { none }
  }

  value = total else return Amount { sources, fault: "overflows" }
  Amount { value, sources, fault: if value < 0 { "negative" } else { none } }
}

fn Model.look_up(self, path: [Text], scope: Scope, members_read: Int) -> Number? {
  own = @sketch.records[scope.record].find_where(member => member.name == path[0])
  if own is some(position) and position >= members_read { return none }
  var found = Value.record(if own is none { top } else { scope })
  for name in path {
    :record(owner) = found else return none
    found = try @values.get((owner, name))
  }

  if found is :number(number) { number } else { none }
}

// A type and its place, without its counts.
fn Model.placed(self, route: Route) -> Text {
  "{@sketch.spelled(route.shape.recounted(_ => Count.of(0)))} at {route.start}"
}

// Two fields are one if they have the same key. One whose count can't be used is like no other.
fn Model.key(self, route: Route, members_read: Int) -> Text? {
  var key = @placed(route), shape = route.shape
  loop {
    if shape is :string(_, count) | :list(_, count) {
      amount = @amount(count, route.scope, members_read)
      if amount.fault is not none { return none }
      key.add(" of {try amount.value}")
    }

    if shape is :offset(pointer, _) and pointer.base is :record {
      key.add(" in {route.scope.start}")
    }

    shape = match shape {
      :list(inner, _) | :offset(_, inner) => inner
      else => return key
    }
  }
}

// The fields that claim bytes. A target counts once, and not at all if it's part of another.
pub fn Model.leaves(self) -> List<Range> {
  var counted = Set.of(@trees.flat_map(((_, tree)) => tree.part_keys)), leaves = List<Range>()
  for (_, tree) in @trees {
    if tree.key is some(key) and counted.add(key) { leaves.append(@leaves_of(tree)) }
  }

  leaves.filter(leaf => leaf.start < leaf.end)
}

// How many fields claim each byte.
pub fn Model.claims(self) -> List<Int> {
  leaves = @leaves()
  List.filled_by(@sketch.bytes.size, at => leaves.count(leaf => leaf.start <= at < leaf.end))
}

// A target that has no key belongs to the offset that leads to it.
fn Model.leaves_of(self, tree: Tree) -> List<Range> {
  unshared = tree.jumps.map(jump => @tree(jump.to)).filter(target => target.key is none)
  tree.leaves + unshared.flat_map(target => @leaves_of(target))
}

// A target has no name of its own, and shows up as where its offset leads.
fn field_line(name: Str, range: Range, value: Str, part_count: Int) -> Text {
  if name.is_empty() { "" } else { "{name} at {range.text()} is {value}, in {part_count} parts" }
}

// What the real program found, in the model's words.
fn range_of(file: Document, id: FieldId) -> Range {
  Range { start: file.fields[id].start, end: file.fields[id].end }
}

fn real_fields(file: Document) -> Set<Text> {
  var lines = Set<Text>()
  for id: FieldId, field in file.fields {
    is_part = field.parent is some(parent) and file.type_of(parent) is not :offset(_)
    value = match file.type_of(id) {
      _ if not field.is_complete() => "damaged"
      :int(_) | :offset(_) => describe.value(file, id)
      else => "whole"
    }

    name = if is_part { describe.name(file, id) } else { "" }
    part_count = if file.type_of(id) is :offset(_) { 0 } else { field.part_count }
    lines.add(field_line(name, range_of(file, id), value, part_count))
  }

  for offset, target in file.targets {
    lines.add("{range_of(file, offset).text()} leads to {range_of(file, target).text()}")
  }

  lines
}

// Returns the case, and each line that only one side has, or else nothing.
fn differences(sketch: Sketch, real: Set<Text>, plain: Set<Text>) -> Text {
  if real == plain { return "" }
  extra = real.filter(line => not plain.has(line))
  lacking = plain.filter(line => not real.has(line))
  "{sketch.source()} on {sketch.bytes.map(byte => Int(byte))} has {extra} and lacks {lacking}"
}

const sketches_per_seed = 100

test "the fields, their values and their targets are the model's" (seed: u64) {
  for sketch in sketches(seed, sketches_per_seed) {
    file = decoded(sketch.source(), sketch.bytes)
    expect differences(sketch, real_fields(file), Model.new(sketch).fields) == ""
  }
}

test "each byte is claimed by as many fields as in the model" (seed: u64) {
  for sketch in sketches(seed, sketches_per_seed) {
    atlas = Atlas.new(decoded(sketch.source(), sketch.bytes))
    var real = Set<Text>(), plain = Set<Text>()
    for at, claims in Model.new(sketch).claims() {
      status = if claims == 0 {
        "unexplained"
      } else if claims == 1 {
        "explained"
      } else {
        "doubled"
      }

      plain.add("{at} is {status}, by {claims}")
      real.add("{at} is {atlas.coverage.statuses[at].name}, by {atlas.claimants(at).size}")
    }

    expect differences(sketch, real, plain) == ""
  }
}

fn real_flags(file: Document) -> Set<Text> {
  Set.of(file.problems.filter_map(problem => {
    fault = match problem.fault {
      :cut_off => "cut off"
      :count_past_end(_, _) if describe.problem(file, problem).ends_with("shown") => "shortened"
      :count_past_end(_, _) | :target_past_end(_) => "past the end"
      :count_unmet(_, _) => "unmet"
      :count_negative(_, _) => "negative"
      :count_overflows(_) => "overflows"
      :count_missing(_) | :tag_missing(_) => "missing"
      :window_past_end(_, _, _) => "overruns"
      :window_too_small(_, _) => "too small"
      :tag_unmatched(_) => "unmatched"
      :offset_outside(_) => "outside"
      :too_deep | :not_followed => "beyond a limit"
      :circular => return none
    }

    "{range_of(file, problem.field).text()} {fault}"
  }))
}

test "the flags are the model's" (seed: u64) {
  for sketch in sketches(seed, sketches_per_seed) {
    file = decoded(sketch.source(), sketch.bytes)
    expect differences(sketch, real_flags(file), Model.new(sketch).flags) == ""
  }
}

test "a list is shortened just where the model's is, whatever the limit" (seed: u64) {
  for index, sketch in sketches(seed, sketches_per_seed) {
    limit = 1 + index % 6
    file = decoded_with_limit(sketch.source(), sketch.bytes, limit)
    (atlas, model) = (Atlas.new(file), Model.new(sketch, limit))
    expect differences(sketch, real_fields(file), model.fields) == ""
    expect differences(sketch, real_flags(file), model.flags) == ""
    expect List.filled_by(sketch.bytes.size, at => atlas.claimants(at).size) == model.claims()
  }
}

// The offsets that can be reached by way of this one, without taking any that's declared circular.
fn Model.reached_from(self, first: Jump) -> List<Jump> {
  var reached = List<Jump>(), waiting: List<Jump> = [first]
  while waiting.pop() is some(jump) {
    if jump.is_circular { continue }
    for next in @tree(jump.to).jumps {
      if reached.has(next) or next.is_circular { continue }
      reached.push(next)
      waiting.push(next)
    }
  }

  reached
}

// Which of a circle's offsets is flagged is the program's choice, so this asks only what must hold.
test "every circle leads to a flag and back, and only offsets on a circle are flagged" (seed: u64) {
  for sketch in sketches(seed, sketches_per_seed) {
    (file, model) = (decoded(sketch.source(), sketch.bytes), Model.new(sketch))
    closers = file.problems.filter(problem => problem.fault is :circular)
    flagged = closers.map(problem => range_of(file, problem.field))
    circling = model.jumps().filter(jump => model.reached_from(jump).has(jump))
    wrong = flagged.filter(range => not circling.any(jump => jump.from == range))
    missed = circling.filter(jump => {
      not model.reached_from(jump)
        .any(other => flagged.has(other.from) and model.reached_from(other).has(jump))
    })

    expect differences(
      sketch,
      Set.of(wrong.map(range => range.text())),
      Set.of(missed.map(jump => "a flag for {jump.from.text()}")),
    ) == ""
  }
}
