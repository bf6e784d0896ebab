// Reads the text of a layout. A mistake fails with its line and column.
import scan
import ./layout {
  Base, Case, Choice, Count, Factor, FieldPath, Label, Layout, Member, Offset, Record, RecordId,
  Term, Type, TypeId,
}
import ./numbers { FloatFormat, IntFormat, Order, Width }

const name_chars = ascii_set_where(c => c is 'a'..='z' | 'A'..='Z' | '0'..='9' | '_')
const quote_stops = ascii_set("\"\\\n")

// A member's place in its record. What's behind an offset is read after the whole record, so its
// counts may name later members too.
type Place { record: RecordId, member: Size, is_behind_offset: Bool = false }

// A field that a count or a tag names. Records come in any order, so these are checked at the end.
type Mention { path: FieldPath, place: Place, at: Size, role: Role = :count }

// A tag has its choice's labels, and where each starts.
type Role = count | tag(labels: List<(Label, Size)>)

type Parser {
  input: scan.Scanner,
  layout: Layout = Layout.new(),
  order: Order = :little,
  undefined: Map<RecordId, Size> = Map(),  // where each record that's still to come was first named
  mentions: List<Mention> = [],
}

pub fn parse(source: Str) -> Layout {
  var parser = Parser {
    input: scan.new(source.trim_prefix("\u{feff}"), scan.Comments { line: "#" }),
  }

  while parser.input.skip_to_token() is not none {
    parser.declaration() catch TooDeep(_) {
      fail parser.input.error("this type is nested too deeply")
    }
  }

  for record, at in parser.undefined {
    fail parser.input.error_at(at, "there's no type named {parser.layout.records[record].name}")
  }

  for mention in parser.mentions { parser.check(mention) }
  take parser.layout
}

// Returns the next word and where it starts.
fn Parser.word(edit self, wanted: Str) -> (Text, Size) {
  _ = @input.skip_to_token()
  at = @input.offset()
  word: Text = @input.eat_word(name_chars)
  if word.is_empty() { fail @input.error("expected {wanted}") }
  (word, at)
}

fn Parser.declaration(edit self) {
  (word, at) = @word("a field, a record or endian")
  is_field = @input.skip_to_token() == ':'
  match word {
    "record" if not is_field => @record()
    "endian" if not is_field => @endian(at)
    else => @member(@layout.top_record(), word, at)
  }
}

fn Parser.endian(edit self, at: Size) {
  if @layout.types.size > 1 {
    fail @input.error_at(at, "endian has to come before every field")
  }

  (name, name_at) = @word("little or big")
  @order = Order.from_name(name) else fail @input.error_at(name_at, "expected little or big")
}

fn Parser.record(edit self) {
  (name, at) = @word("the record's name")
  record = @record_named(name, at)
  is_built_in =
    name is "text" | "bytes" | "cstring" | "offset" or number_type(name, @order) is not none
  if is_built_in or @undefined.swap_remove(record) is none {
    fail @input.error_at(at, "there's already a type named {name}")
  }

  @input.expect_token("\{")
  while not @input.eat_token("}") {
    (member, member_at) = @word("a field or }")
    @member(record, member, member_at)
  }
}

fn Parser.record_named(edit self, name: Str, at: Size) -> RecordId {
  if @layout.records.find_where(record => record.name == name) is some(index) {
    if index == 0 {
      fail @input.error_at(at, "the name {name} is kept for the top level")
    }

    return RecordId.at(@layout.records, index)
  }

  @layout.records.push(Record { name })
  record = RecordId.at(@layout.records, @layout.records.size - 1)
  @undefined[record] = at
  record
}

fn Parser.member(edit self, record: RecordId, name: Str, at: Size) {
  if name[0].is_digit() {
    fail @input.error_at(at, "a field's name can't start with a digit")
  }

  if @layout.records[record].find(name) is not none {
    fail @input.error_at(at, "there's already a field named {name}")
  }

  @input.expect_token(":")
  type_id = @full_type(Place { record, member: @layout.records[record].members.size })
  @layout.records[record].members.push(Member { name, type_id })
  _ = @input.eat_token(",")
}

// A type, and any counts after it that make lists of it.
fn Parser.full_type(edit self, place: Place) -> TypeId {
  max_depth 100

  var id = @single_type(place)
  while @input.skip_to_token() == '[' {
    count = @count(place)
    id = @layout.id_of(:list(id, count))
  }

  id
}

fn Parser.single_type(edit self, place: Place) -> TypeId {
  if @input.eat_token("(") {
    inner = @full_type(place)
    @input.expect_token(")")
    return inner
  }

  (name, at) = @word("a type")
  found: Type = match name {
    "text" => :text(@count(place))
    "bytes" => :bytes(@count(place))
    "cstring" => :cstring
    "offset" => :offset(@offset(place))
    "match" if @is_at_tag() => :choice(@choice(place))
    "sized" if @input.skip_to_token() == '[' => @window_or_list(place, at)
    else => number_type(name, @order) else :record(@record_named(name, at))
  }

  @layout.id_of(found)
}

// Reads a name such as u8, i24 or f64be.
fn number_type(name: Str, usual_order: Order) -> Type? {
  order = Order.all.first_where(each => name.ends_with(each.suffix)) else usual_order
  stem = name.trim_suffix(order.suffix)
  if stem is "f32" | "f64" {
    return :float(FloatFormat { is_double: stem == "f64", order })
  }

  for width in 1..=8 {
    if stem == "u{width * 8}" or stem == "i{width * 8}" {
      return :int(IntFormat { width: Width(width), is_signed: stem.starts_with("i"), order })
    }
  }

  none
}

fn Parser.offset(edit self, place: Place) -> Offset {
  (name, at) = @word("an integer type")
  some(:int(format)) =
    number_type(name, @order) else fail @input.error_at(at, "expected an integer type")

  var base = Base.file, is_nullable = false, is_circular = false
  while not @input.eat_token("->") {
    if @input.eat_keyword("nullable", name_chars) {
      is_nullable = true
    } else if @input.eat_keyword("circular", name_chars) {
      is_circular = true
    } else if @input.eat_keyword("from", name_chars) {
      (word, word_at) = @word("file, record or here")
      base =
        Base.from_name(word) else fail @input.error_at(word_at, "expected file, record or here")
    } else {
      fail @input.error("expected nullable, circular, from or ->")
    }
  }

  target = @full_type(Place { ..place, is_behind_offset: true })
  Offset { format, target, base, is_nullable, is_circular }
}

// With no type after it, `sized[N]` is a list of a record that's named `sized`.
fn Parser.window_or_list(edit self, place: Place, at: Size) -> Type {
  count_at = @input.offset()
  count = @count(place)
  if not @is_at_type() {
    return :list(@layout.id_of(:record(@record_named("sized", at))), count)
  }

  if count is :rest { fail @input.error_at(count_at, "a window's size can't be *") }
  :window(@full_type(place), count)
}

// Commas are optional, so the next word may instead begin a field, a case or a record.
fn Parser.is_at_type(self) -> Bool {
  var ahead = copy @input
  word = ahead.eat_word(name_chars)
  if word.is_empty() { return ahead.eat_token("(") }
  if ahead.eat_token(":") { return false }
  not (word == "record" and not ahead.eat_word(name_chars).is_empty() and ahead.eat_token("\{"))
}

// A record may be named `match`, but then no name and brace come after it.
fn Parser.is_at_tag(self) -> Bool {
  var ahead = copy @input
  while not ahead.eat_word(name_chars).is_empty() {
    if not ahead.eat_token(".") { break }
  }

  ahead.eat_token("\{")
}

fn Parser.choice(edit self, place: Place) -> Choice {
  (word, at) = @word("a field's name")
  tag = @path(word)
  @input.expect_token("\{")
  if @input.skip_to_token() == '}' { fail @input.error("a choice needs at least one case") }

  var cases = List<Case>(), labels = List<(Label, Size)>()
  while not @input.eat_token("}") {
    if cases.last() is some(last) and last.label is none {
      fail @input.error("expected }, since else has to be last")
    }

    label_at = @input.offset()
    label = @label()
    if cases.any(case => case.label == label) {
      fail @input.error_at(label_at, "there's already a case for {@input.text_since(label_at)}")
    }

    if label is some(written) { labels.push((written, label_at)) }
    @input.expect_token(":")
    cases.push(Case { label, type_id: @full_type(place) })
    _ = @input.eat_token(",")
  }

  @mentions.push(Mention { path: tag, place, at, role: :tag(labels) })
  Choice { tag, cases }
}

// Returns none for `else`.
fn Parser.label(edit self) -> Label? {
  if @input.eat_keyword("else", name_chars) { return none }
  at = @input.offset()
  if @input.eat("\"") { return :text(@rest_of_quote()) }

  sign = if @input.eat("-") { "-" } else { "" }
  number = numbers.parse_integer("{sign}{@input.eat_word(name_chars)}")
  :number(
    number else fail @input.error_at(at, "expected a 64-bit number, a quoted label, else or }")
  )
}

fn Parser.rest_of_quote(edit self) -> List<u8> {
  var bytes = List<u8>()
  loop {
    bytes.extend(@input.eat_until_one_of(quote_stops))
    if @input.eat("\"") { return bytes }
    if @input.peek_byte() != '\\' { fail @input.error("expected a closing quote") }

    escape = @input.rest.first_bytes(4)
    if escape.size == 4 and escape.strip_prefix(`\x`)?.parse_digits(16) is some(byte) {
      bytes.push(u8(byte))
      _ = @input.eat(escape)
    } else {
      fail @input.error(`expected \x and two hexadecimal digits`)
    }
  }
}

fn Parser.count(edit self, place: Place) -> Count {
  @input.expect_token("[")
  count: Count = if @input.eat_token("*") { :rest } else { :sum(@terms(place)) }
  @input.expect_token("]")
  count
}

fn Parser.terms(edit self, place: Place) -> List<Term> {
  var terms = List<Term>(), is_subtracted = false
  loop {
    var factors: List<Factor> = [@factor(place)]
    while @input.eat_token("*") { factors.push(@factor(place)) }
    terms.push(Term { is_subtracted, factors })
    is_subtracted = @input.eat_token("-")
    if not is_subtracted and not @input.eat_token("+") { return terms }
  }
}

fn Parser.factor(edit self, place: Place) -> Factor {
  (word, at) = @word("a number or a field's name")
  if word[0].is_digit() {
    return :number(
      numbers.parse_integer(word) else fail @input.error_at(at, "{word} isn't a 64-bit number")
    )
  }

  path = @path(word)
  @mentions.push(Mention { path, place, at })
  :field(path)
}

fn Parser.path(edit self, first: Str) -> FieldPath {
  var path: List<Text> = [first]
  while @input.eat_token(".") { path.push(@word("a field's name").0) }
  path
}

// A count has to name an integer, and a tag a field of the same kind as its labels.
fn Parser.check(self, mention: Mention) {
  (found, name) = (@named_type(mention), mention.path.join("."))
  :tag(labels) = mention.role else {
    if found is not :int(_) { fail @input.error_at(mention.at, "{name} isn't an integer") }
    return
  }

  if found is not :int(_) | :text(_) | :cstring {
    fail @input.error_at(mention.at, "{name} isn't an integer, a text or a cstring")
  }

  for (label, at) in labels {
    if (label is :number(_)) != (found is :int(_)) {
      wanted = if found is :int(_) { "a number" } else { "quoted" }
      fail @input.error_at(at, "a label for {name} has to be {wanted}")
    }
  }
}

// A name is looked up in its own record, or else at the top level.
fn Parser.named_type(self, mention: Mention) -> Type {
  Mention { path, place, at, role } = mention
  own = @layout.records[place.record].find(path[0])
  if own is some(index) and index >= place.member and not place.is_behind_offset {
    verb = if role is :count { "counts" } else { "chooses" }
    fail @input.error_at(at, "{path[0]} has to come before the field that it {verb}")
  }

  var found: Type = :record(if own is none { @layout.top_record() } else { place.record })
  for name in path {
    if found is :record(record) and @layout.records[record].find(name) is some(index) {
      found = @layout.types[@layout.records[record].members[index].type_id]
    } else {
      fail @input.error_at(at, "there's no field named {path.join(".")}")
    }

    while found is :window(inner, _) { found = @layout.types[inner] }
    if found is :choice(_) {
      fail @input.error_at(
        at,
        "{name} is a choice, so no count or tag can name it or anything in it",
      )
    }
  }

  found
}
