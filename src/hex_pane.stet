// The bytes, in hexadecimal and as ASCII, tinted by field.
import extra/tui { Frame, Style }
import ./browser { Browser }
import ./document { FieldId }
import ./palette

// How a file's bytes are arranged in a pane.
pub data Grid { digits: Size, row_size: Int, rows: Size } where 1 <= row_size <= 16

type Cell { style: Style = palette.unexplained, field: FieldId? = none, is_flagged: Bool = false }

pub fn address_digits(file_size: Size) -> Size { file_size.hex(4).size }

pub fn Grid.new(file_size: Size, columns: Size, rows: Size) -> Grid {
  var grid = Grid { digits: address_digits(file_size), row_size: 16, rows }
  while grid.row_size > 1 and grid.width() > columns {
    grid = Grid { ..grid, row_size: grid.row_size / 2 }
  }

  grid
}

pub fn Grid.width(self) -> Int { @text_column(@row_size) }

fn Grid.hex_column(self, index: Int) -> Int { @digits + 2 + 3 * index }
fn Grid.text_column(self, index: Int) -> Int { @hex_column(@row_size) + 1 + index }

// Returns the top row after scrolling just far enough to show the cursor.
pub fn Grid.scrolled(self, top_row: Int, browser: Browser) -> Int {
  row = browser.spot.at / @row_size
  last_top = browser.atlas.file.last_byte() / @row_size - @rows + 1
  min(max(min(top_row, last_top), max(row - @rows + 1, 0)), row)
}

pub fn draw(edit frame: Frame, browser: Browser, grid: Grid, top_row: Int) {
  bytes = browser.atlas.file.bytes
  if bytes.is_empty() { return frame.put(0, 0, "The file is empty.", palette.muted) }

  start = top_row * grid.row_size
  cells = paint(browser, start, min(start + grid.rows * grid.row_size, bytes.size))
  for index, cell in cells {
    (at, row, place) = (start + index, index / grid.row_size, index % grid.row_size)
    if place == 0 { frame.put(0, row, at.hex(grid.digits), palette.muted) }

    // A field's tint runs through the gaps between its bytes. A flag shows even without color.
    column = grid.hex_column(place)
    if browser.atlas.has_flag_within(at, at + 1) {
      frame.put(column - 1, row, "!", palette.problem_text)
    } else if place > 0 and cells[index - 1] == cell {
      frame.put(column - 1, row, " ", cell.style)
    }

    style = if at == browser.spot.at {
      Style { ..cell.style, reverse: true, dim: false }
    } else {
      cell.style
    }

    letter = if bytes[at] is ' '..='~' { Char(bytes[at]) } else { '.' }
    frame.put(column, row, bytes[at].hex(2), style)
    frame.put(grid.text_column(place), row, "{letter}", style)
  }
}

fn paint(browser: Browser, start: Int, end: Int) -> List<Cell> {
  atlas = browser.atlas
  var cells = List.filled(end - start, Cell {})
  for rank in atlas.leaves_within(start, end) {
    id = atlas.leaves[rank]
    is_flagged = not atlas.file.problems_at(id).is_empty()
    for at in max(atlas.file.fields[id].start, start)..min(atlas.file.fields[id].end, end) {
      edit cell = cells[at - start]
      cell = Cell {
        style: palette.tint(rank),
        field: id,
        is_flagged: is_flagged or cell.is_flagged,
      }
    }
  }

  selected = browser.spot.field.map(id => atlas.file.fields[id])
  for at in start..end {
    edit cell = cells[at - start]
    if atlas.coverage.statuses[at] is :doubled { cell.style = palette.doubled }
    if cell.is_flagged { cell.style = palette.flagged }
    if selected is some(field) and field.start <= at < field.end {
      cell.style = Style { ..cell.style, bold: true, underline: true }
    }
  }

  cells
}
