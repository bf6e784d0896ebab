// Draws a layout at random, and a file to go with it. A sketch has types of its own, and reaches
// the program only as text, so a test that uses one covers the parser too.
import random { Rng }
import ./helpers { decoded }

// The first record is the top level.
pub data Sketch { is_big: Bool, records: List<List<Member>>, bytes: List<u8> }
pub data Member { name: Text, shape: Shape }

pub type Shape =
  | int(Integer)
  | float(width: Int)
  | string(keyword: Text, count: Count)
  | cstring
  | record(Int)
  | list(item: Shape, count: Count)
  | offset(pointer: Pointer, target: Shape)
  | window(size: Count, inner: Shape)
  | choice(tag: List<Text>, cases: List<Case>)

// A text tag is one byte long.
pub data Case { label: Label, shape: Shape }
pub type Label = number(Int) | letter(u8) | other

pub data Integer { width: Int, is_signed: Bool, is_big: Bool }
pub data Pointer { format: Integer, base: Base, is_nullable: Bool, is_circular: Bool }
pub type Base = file | record | here

// No terms means the rest of the file.
pub data Count { terms: List<Term> }
pub data Term { is_subtracted: Bool, factors: List<Factor> }
pub type Factor = number(Int) | field(List<Text>)

pub fn Count.of(number: Int) -> Count {
  Count { terms: [Term { is_subtracted: false, factors: [:number(number)] }] }
}

// Replaces each count but `[*]`, which a window's size never becomes.
pub fn Shape.recounted(self, change: fn(Count) -> Count) -> Shape {
  match self {
    :string(keyword, count) if not count.terms.is_empty() => :string(keyword, change(count))
    :list(item, count) =>
      :list(item.recounted(change), if count.terms.is_empty() { count } else { change(count) })
    :offset(pointer, target) => :offset(pointer, target.recounted(change))
    :window(size, inner) => {
      changed = change(size)
      :window(if changed.terms.is_empty() { size } else { changed }, inner.recounted(change))
    }
    :choice(tag, cases) => {
      var changed = List<Case>()
      for case in cases {
        changed.push(Case { ..case, shape: case.shape.recounted(change) })
      }

      :choice(tag, changed)
    }
    else => self
  }
}

pub fn Sketch.source(self) -> Text {
  var source = if @is_big { "endian big" } else { "" }
  for index, members in @records {
    body = members.map(member => "{member.name}: {@spelled(member.shape)}").join("  ")
    source.add(if index == 0 { " {body}" } else { "  record R{index} \{ {body} }" })
  }

  source
}

pub fn Sketch.spelled(self, shape: Shape) -> Text {
  match shape {
    :int(format) => @integer_name(format)
    :float(width) => "f{8 * width}"
    :string(keyword, count) => "{keyword}[{count.spelled()}]"
    :cstring => "cstring"
    :record(index) => "R{index}"
    :list(item, count) => "({@spelled(item)})[{count.spelled()}]"
    :offset(pointer, target) => {
      var words = "{@integer_name(pointer.format)}"
      if pointer.is_nullable { words.add(" nullable") }
      if pointer.is_circular { words.add(" circular") }
      if pointer.base is not :file { words.add(" from {pointer.base.name}") }
      "offset {words} -> {@spelled(target)}"
    }
    :window(size, inner) => "sized[{size.spelled()}] {@spelled(inner)}"
    :choice(tag, cases) => {
      body = cases.map(case => "{case.label.spelled()}: {@spelled(case.shape)}").join(" ")
      "match {tag.join(".")} \{ {body} }"
    }
  }
}

fn Label.spelled(self) -> Text {
  match self {
    :number(number) => "{number}"
    :letter(byte) => "\"\\x{byte.hex(2)}\""
    :other => "else"
  }
}

fn Sketch.integer_name(self, format: Integer) -> Text {
  order = if format.is_big == @is_big { "" } else if format.is_big { "be" } else { "le" }
  "{if format.is_signed { "i" } else { "u" }}{8 * format.width}{order}"
}

fn Count.spelled(self) -> Text {
  if @terms.is_empty() { return "*" }
  var text = ""
  for index, term in @terms {
    if index > 0 {
      text.add(if term.is_subtracted { " - " } else { " + " })
    }

    factors = term.factors.map(factor => match factor {
      :number(number) => "{number}"
      :field(path) => path.join(".")
    })

    text.add(factors.join(" * "))
  }

  text
}

// `drawn` has the types that the current record has used so far. A tangled sketch is mostly
// offsets, and only a chunked one has windows and choices.
type Artist {
  rng: Rng,
  is_big: Bool,
  is_tangled: Bool,
  is_chunked: Bool,
  records: List<List<Member>> = [],
  drawn: List<Shape> = [],
}

type Place { record: Int, member: Int, is_behind_offset: Bool = false }

// Draws this many with no windows or choices, and then as many with them.
pub fn sketches(seed: u64, count: Size) -> List<Sketch> {
  var rng = random.new(seed)
  List.filled_by(2 * count, index => {
    (is_big, is_tangled, is_chunked) = (rng.chance(0.3), rng.chance(0.7), index >= count)
    var artist = Artist { rng: random.new(rng.next()), is_big, is_tangled, is_chunked }
    artist.draw_records()
    Sketch { is_big: artist.is_big, bytes: artist.bytes(), records: artist.records }
  })
}

// Integers, tags and nested records come first, since others name them. Names recur between
// records, so that some hide the top level's.
fn Artist.draw_records(edit self) {
  record_count = @rng.between(2, 4)
  for record in 0..record_count {
    var members = List<Member>()
    for name in @rng.sample(["a", "b", "c", "d", "e", "f"], @rng.between(1, 5)) {
      var shape: Shape = :cstring
      if @rng.chance(if members.is_empty() { 0.7 } else { 0.15 }) {
        shape = :int(@integer())
      } else if record + 1 < record_count and @rng.chance(0.15) {
        shape = :record(@rng.between(record + 1, record_count - 1))
      } else if @is_chunked and @rng.chance(0.1) {
        shape = :string("text", Count.of(1))
      }

      if @is_chunked and shape is not :cstring and @rng.chance(0.2) {
        shape = :window(Count.of(@rng.below(5)), shape)
      }

      members.push(Member { name, shape })
    }

    @records.push(members)
  }

  for record in 0..record_count {
    @drawn.clear()
    for member in 0..@records[record].size {
      if @records[record][member].shape is :cstring {
        place = Place { record, member }
        @records[record][member].shape = if @is_tangled and @rng.chance(0.7) {
          @offset(place, 3)
        } else {
          @shape(place, 3)
        }
      }
    }
  }
}

// Most are one byte wide, since a wider one is seldom small enough to fit in a small file.
fn Artist.integer(edit self) -> Integer {
  if @rng.chance(0.8) {
    return Integer { width: 1, is_signed: @rng.chance(0.25), is_big: @is_big }
  }

  Integer { width: @rng.between(2, 8), is_signed: @rng.chance(0.5), is_big: @rng.chance(0.5) }
}

fn Artist.shape(edit self, place: Place, depth: Int) -> Shape {
  shape: Shape = match @rng.below(if depth == 0 { 8 } else if @is_chunked { 28 } else { 18 }) {
    0 => :int(@integer())
    1 => if @rng.chance(0.7) { :cstring } else { :float(4 * @rng.between(1, 2)) }
    2..=4 => :string(if @rng.chance(0.8) { "text" } else { "bytes" }, @count(place))
    5..=7 => {
      // A record that took no bytes before holding itself would only ever be too deep.
      may_recur =
        place.is_behind_offset or (place.member > 0 and @records[place.record][0].shape is :int(_))
      first = if may_recur { 1 } else { place.record + 1 }
      if first < @records.size { :record(@rng.between(first, @records.size - 1)) } else { :cstring }
    }
    8..=13 => :list(@shape(place, depth - 1), @count(place))
    14..=17 => @offset(place, depth)
    else => @wrapped(@shape(place, depth - 1), place)
  }

  @drawn.push(shape)
  shape
}

fn Artist.offset(edit self, place: Place, depth: Int) -> Shape {
  pointer = Pointer {
    format: @integer(),
    base: if @rng.chance(0.75) { :file } else if @rng.chance(0.5) { :record } else { :here },
    is_nullable: @rng.chance(0.3),
    is_circular: @rng.chance(0.15),
  }

  // Only fields of the same type can be shared, so types are often used again, and sometimes with
  // other counts, which may come to the same.
  behind = Place { ..place, is_behind_offset: true }
  earlier = if @rng.chance(0.5) { @rng.choice(@drawn) } else { none }
  var target = earlier else @shape(behind, depth - 1)
  if @rng.chance(0.4) { target = target.recounted(_ => @count(behind)) }
  if @is_chunked and @rng.chance(0.3) { target = @wrapped(target, behind) }
  :offset(pointer, if @rng.chance(0.25) { :list(target, @count(behind)) } else { target })
}

// Puts a shape in a window, or makes it the first case of a choice.
fn Artist.wrapped(edit self, inner: Shape, place: Place) -> Shape {
  is_text = @rng.chance(0.2)
  tag = @rng.choice(@paths(place, is_text)) else return :window(@sum(place), inner)
  if @rng.chance(0.5) { return :window(@sum(place), inner) }

  var labels: List<Label> = @rng.sample([-1, 0, 1, 2, 3], @rng.between(1, 3))
    .map(value => if is_text { Label.letter(u8.wrap(value)) } else { Label.number(value) })
  if @rng.chance(0.6) { labels.push(:other) }

  var cases = List<Case>()
  for label in labels {
    shape = if cases.is_empty() or @rng.chance(0.4) { inner } else { @shape(place, 0) }
    cases.push(Case { label, shape })
  }

  :choice(tag, cases)
}

fn Artist.count(edit self, place: Place) -> Count {
  if @rng.chance(if @is_chunked { 0.25 } else { 0.1 }) { Count { terms: [] } } else { @sum(place) }
}

fn Artist.sum(edit self, place: Place) -> Count {
  paths = @paths(place, is_text: false)
  var terms = List<Term>()
  for index in 0..if @rng.chance(0.8) { 1 } else { 2 } {
    factors: List<Factor> = List.filled_by(if @rng.chance(0.85) { 1 } else { 3 }, _ => {
      if @rng.chance(0.8) and @rng.choice(paths) is some(path) {
        Factor.field(path)
      } else {
        Factor.number(@rng.below(4))
      }
    })

    terms.push(Term { is_subtracted: index > 0 and @rng.chance(0.5), factors })
  }

  Count { terms }
}

fn Shape.unwindowed(self) -> Shape {
  if self is :window(_, inner) { inner.unwindowed() } else { self }
}

fn Shape.is_tag(self, is_text: Bool) -> Bool {
  if is_text { @unwindowed() == :string("text", Count.of(1)) } else { @unwindowed() is :int(_) }
}

// The integers, or else the texts, that a count or a tag in this place may name.
fn Artist.paths(self, place: Place, is_text: Bool) -> List<List<Text>> {
  own = @records[place.record]
  usable = if place.is_behind_offset { own[..] } else { own[..place.member] }
  outer = @records[0].filter(member => not own.any(each => each.name == member.name))
  var paths = List<List<Text>>()
  for member in usable + outer {
    if member.shape.is_tag(is_text) { paths.push([member.name]) }
    :record(record) = member.shape.unwindowed() else continue
    for inner in @records[record] {
      if inner.shape.is_tag(is_text) { paths.push([member.name, inner.name]) }
    }
  }

  paths
}

// A file uses a few values over and over, so that its counts agree and its offsets meet.
fn Artist.bytes(edit self) -> List<u8> {
  size = @rng.below(25)
  if @rng.chance(0.05) { return List.filled(size, u8(255)) }
  favorites = List.filled_by(2, _ => @rng.below(size + 2))
  List.filled_by(size, _ => match @rng.below(16) {
    0..=2 => u8(0)
    3..=8 => u8(@rng.between(1, 3))
    9..=13 => u8(favorites[@rng.below(2)])
    14 => u8(@rng.below(size + 2))
    else => u8(@rng.between(250, 255))
  })
}

// A test that takes sketches would pass without saying so if they stopped reaching these.
test "sketches are valid layouts, and run into each kind of damage and sharing" {
  files = sketches(1, 2000).map(sketch => decoded(sketch.source(), sketch.bytes))
  faults = files.flat_map(file => file.problems.map(problem => problem.fault))
  expect files.count(file => file.problems.is_empty()) > 200
  expect files.count(file => not file.originals.is_empty()) > 20
  expect faults.has(:cut_off) and faults.has(:circular)
  expect faults.any(fault => fault is :count_past_end(_, _))
  expect faults.any(fault => fault is :count_unmet(_, _))
  expect faults.any(fault => fault is :count_negative(_, _))
  expect faults.any(fault => fault is :count_overflows(_))
  expect faults.any(fault => fault is :count_missing(_))
  expect faults.any(fault => fault is :tag_missing(_))
  expect faults.any(fault => fault is :tag_unmatched(_))
  expect faults.any(fault => fault is :window_past_end(_, _, none))
  expect faults.any(fault => fault is :window_past_end(_, _, some(_)))
  expect faults.any(fault => fault is :window_too_small(_, _))
  expect faults.any(fault => fault is :offset_outside(_))
  expect faults.any(fault => fault is :target_past_end(_))
}
