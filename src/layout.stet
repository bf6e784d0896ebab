// A user's description of a file. README.md has its syntax, and parser.stet reads it.
import ./numbers { FloatFormat, IntFormat }

pub type TypeId = index of Layout.types
pub type RecordId = index of Layout.records

// Types that are written the same way have the same id. A type comes after those that it holds,
// chooses from or leads to, unless it's a record.
pub type Layout {
  pub readonly types: List<Type> = [],
  // For each type, the first that's like it: the same, but for how its counts are worked out.
  pub readonly shapes: List<TypeId> = [],
  pub records: List<Record>,
}
  claim @shapes.size == @types.size
  claim every index, shape in @shapes {
    Int(shape) <= index and are_alike(@shapes, @types[index], @types[shape])
  }

pub data Record { name: Text, members: List<Member> = [] }
pub data Member { name: Text, type_id: TypeId }

pub type Type =
  | int(IntFormat)
  | float(FloatFormat)
  | text(Count)
  | bytes(Count)
  | cstring
  | record(RecordId)
  | list(TypeId, Count)
  | offset(Offset)
  | choice(Choice)
  | window(TypeId, Count)

pub data Choice { tag: FieldPath, cases: List<Case> }

// The case for `else` has no label, and is the last.
pub data Case { label: Label?, type_id: TypeId }
pub type Label = number(i128) | text(List<u8>)

pub data Offset {
  format: IntFormat,
  target: TypeId,
  base: Base,
  is_nullable: Bool,  // 0 means that there's no target.
  is_circular: Bool,  // It's meant to lead back to where it came from.
}

// What an offset is measured from: the start of the file, of its own record, or of itself.
pub type Base = file | record | here

// `rest` is as many as there are before the end of the file or the window. It's no window's size.
pub type Count = rest | sum(List<Term>)
pub data Term { is_subtracted: Bool, factors: List<Factor> }
pub type Factor = number(i128) | field(FieldPath)

// The names in `header.item_count`.
pub type FieldPath = List<Text> where it.size > 0

// The top-level fields make up a record of their own, which is the first record and the first type.
pub fn Layout.new() -> Layout {
  var empty = Layout { records: [Record { name: "file" }] }
  _ = empty.id_of(:record(empty.top_record()))
  empty
}

// Adds the type if it's new.
pub fn Layout.id_of(edit self, wanted: Type) -> TypeId {
  if @types.find(wanted) is some(index) { return TypeId.at(@types, index) }

  shape = @types.find_where(each => are_alike(@shapes, wanted, each)) else @types.size
  @types.push(wanted)
  @shapes.push(TypeId.at(@types, shape))
  TypeId.at(@types, @types.size - 1)
}

fn are_alike(shapes: [TypeId], one: Type, other: Type) -> Bool {
  match (one, other) {
    (:text(a), :text(b)) | (:bytes(a), :bytes(b)) => (a is :rest) == (b is :rest)
    (:list(item, a), :list(other_item, b)) | (:window(item, a), :window(other_item, b)) =>
      (a is :rest) == (b is :rest) and have_one_shape(shapes, item, other_item)
    (:offset(a), :offset(b)) =>
      Offset { ..a, target: b.target } == b and have_one_shape(shapes, a.target, b.target)
    (:choice(a), :choice(b)) => have_like_cases(shapes, a.cases, b.cases)
    else => one == other
  }
}

fn have_like_cases(shapes: [TypeId], ones: [Case], others: [Case]) -> Bool {
  if ones.size != others.size { return false }
  for index, one in ones {
    other = others[index]
    if one.label != other.label or not have_one_shape(shapes, one.type_id, other.type_id) {
      return false
    }
  }

  true
}

pub fn have_one_shape(shapes: [TypeId], one: TypeId, other: TypeId) -> Bool {
  one == other or (shapes.get(Int(one)) is some(shape) and shapes.get(Int(other)) == shape)
}

pub fn Layout.shape(self, id: TypeId) -> TypeId { @shapes[Int(id)] }

pub fn Layout.top_record(self) -> RecordId { RecordId.at(@records, 0) }
pub fn Layout.top_type(self) -> TypeId { TypeId.at(@types, 0) }

pub fn Offset.is_null(self, value: i128) -> Bool { @is_nullable and value == 0 }

pub fn Record.find(self, name: Str) -> Int? { @members.find_where(member => member.name == name) }

pub fn Type.count(self) -> read Count? {
  if self is :text(count) | :bytes(count) | :list(_, count) | :window(_, count) {
    count
  } else {
    none
  }
}

// What a list or a window holds, or an offset leads to.
pub fn Type.inner(self) -> TypeId? {
  match self {
    :list(item, _) | :window(item, _) => item
    :offset(offset) => offset.target
    else => none
  }
}

// The shapes that offsets may lead to.
pub fn Layout.target_shapes(self) -> Set<TypeId> {
  var targets = Set<TypeId>()
  for index, each in reverse @types {
    is_target = targets.has(TypeId.at(@types, index))
    match each {
      :offset(offset) => targets.add(offset.target)
      :choice(choice) if is_target => targets.extend(choice.cases.map(case => case.type_id))
      :window(inner, _) if is_target => targets.add(inner)
      else => {}
    }
  }

  Set.of(targets.map(target => @shape(target)))
}

// A type as the viewer shows it, with each number's byte order spelled out.
pub fn Layout.type_name(self, id: TypeId) -> Text {
  match @types[id] {
    :int(format) => format.name()
    :float(format) => format.name()
    :text(count) => "text[{count.source()}]"
    :bytes(count) => "bytes[{count.source()}]"
    :cstring => "cstring"
    :record(record) => @records[record].name
    :list(item, count) if @types[item] is :offset(_) | :window(_, _) =>
      "({@type_name(item)})[{count.source()}]"
    :list(item, count) => "{@type_name(item)}[{count.source()}]"
    :offset(offset) => {
      base = if offset.base is :file { "" } else { " from {offset.base.name}" }
      "{offset.format.name()}{base} -> {@type_name(offset.target)}"
    }
    :window(inner, size) => "sized[{size.source()}] {@type_name(inner)}"
    :choice(choice) => "match {choice.tag.join(".")} \{…}"
  }
}

pub fn Count.source(self) -> Text {
  :sum(terms) = self else return "*"
  var source = ""
  for index, term in terms {
    if index > 0 {
      source.add(if term.is_subtracted { " - " } else { " + " })
    }

    source.add(term.factors.map(factor => factor.source()).join(" * "))
  }

  source
}

fn Factor.source(self) -> Text {
  match self {
    :number(number) => "{number}"
    :field(path) => path.join(".")
  }
}
