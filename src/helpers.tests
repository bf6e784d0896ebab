import ./atlas { Atlas }
import ./budget
import ./decoder
import ./describe
import ./document { Document, FieldId }
import ./parser
import ./wild

// A test can lower any of the limits, so that a small file reaches it.
pub fn decoded(
  source: Str,
  bytes: [u8],
  spare_bytes: Size = budget.usual_spare_bytes,
  wild_limit: Size = wild.usual_limit,
  behind_limit: Size = budget.usual_behind_limit,
) -> Document {
  decoder.decode(parser.parse(source), copy bytes, spare_bytes, wild_limit, behind_limit)
}

// Lists the numbers and strings that were read in full, as in "items[0].id=7".
pub fn values(file: Document) -> List<Text> {
  var found = List<Text>()
  for id: FieldId, field in file.fields {
    if field.is_complete() and file.type_of(id) is not :record(_) | :list(_, _) {
      found.push("{describe.path(file, id)}={describe.value(file, id)}")
    }
  }

  found
}

pub fn problems(file: Document) -> List<Text> {
  file.problems.map(each => "{describe.path(file, each.field)}: {describe.problem(file, each)}")
}

// One character for each byte: how many fields claim it.
pub fn claims(take file: Document) -> Text {
  Atlas.new(file).coverage.statuses.map(status => "{Int(status)}").join("")
}

pub fn flagged(file: Document) -> List<Text> {
  file.problems.map(problem => describe.path(file, problem.field))
}

// An index of this many offsets, each to a different place.
pub fn index_of_size(count: Int) -> List<u8> {
  var bytes = List<u8>()
  for at in 0..count { bytes.put_le16(u16(at)) }
  bytes
}

const save_layout_bytes: [u8] = embed "../examples/save.layout"
pub const save_layout: Text = save_layout_bytes.utf8_lossy()
pub const good_save: [u8] = embed "../examples/good.sav"
pub const broken_save: [u8] = embed "../examples/broken.sav"

const png_layout_bytes: [u8] = embed "../examples/png.layout"
pub const png_layout: Text = png_layout_bytes.utf8_lossy()
pub const tiny_png: [u8] = embed "../examples/tiny.png"
