// On a wide screen, the fields around the cursor's, each with its value.
import extra/tui { Run, Style }
import ./browser { Browser }
import ./describe
import ./document { Document, FieldId }
import ./palette

pub const min_width = 32

pub fn lines(browser: Browser, rows: Size) -> List<Run> {
  claim terminates

  file = browser.atlas.file
  middle = browser.spot.field else browser.atlas.leaf_before(browser.spot.at, 0) else file.top()

  // The first field is the top level itself, which needs no line.
  first = max(min(Int(middle) - rows / 2, file.fields.size - rows), 1)
  List.filled_by(min(rows, file.fields.size - first), row => {
    id = FieldId.at(file.fields, first + row)
    style = if file.problems_at(id).is_empty() { Style {} } else { palette.problem_text }
    text = "{label(file, id)}: {describe.value(file, id)}"
    Run { text, style: Style { ..style, reverse: browser.spot.field == id } }
  })
}

// An offset's target starts again at the margin, under its whole path.
fn label(file: Document, id: FieldId) -> Text {
  var depth = 0, current = id
  while file.fields[current].parent is some(parent)
      and parent != file.top()
      and file.type_of(parent) is not :offset(_) {
    depth += 1
    current = parent
  }

  if depth == 0 { describe.path(file, id) } else { "{"  ".repeat(depth)}{describe.name(file, id)}" }
}
