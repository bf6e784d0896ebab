// The whole file on one screen, with a cell for each run of bytes.
import extra/tui { Frame, Run, Style }
import ./browser { Browser }
import ./coverage { Coverage, Shade }
import ./describe
import ./hex_pane
import ./palette

// Both sizes are powers of two, so that rows start at round addresses.
pub data Scale { digits: Size, cell_size: Size, row_cells: Size }
  where cell_size > 0 and row_cells > 0

pub fn Scale.new(file_size: Size, columns: Size, rows: Size) -> Scale {
  // No part of the file is left off the map.
  claim if rows > 0 { result.cell_size * result.row_cells * rows >= file_size }

  digits = hex_pane.address_digits(file_size)
  var row_cells = 1, cell_size = 1
  while digits + 2 + 2 * row_cells <= columns { row_cells *= 2 }
  while cell_size * row_cells * max(rows, 1) < file_size { cell_size *= 2 }
  Scale { digits, cell_size, row_cells }
}

pub fn Scale.row_size(self) -> Size { @cell_size * @row_cells }

// The shapes differ too, for a terminal or a reader without color.
table symbol(shade: Shade) -> Run {
  :explained        => Run { text: "█", style: palette.good_text }
  :partly_explained => Run { text: "▄", style: palette.good_text }
  :unexplained      => Run { text: "·" }
  :doubled          => Run { text: "#", style: palette.doubled }
}

const flag = Run { text: "!", style: palette.flagged }

pub fn draw(edit frame: Frame, browser: Browser, scale: Scale) {
  atlas = browser.atlas
  size = atlas.file.bytes.size
  for index in 0..size.ceil_div(scale.cell_size) {
    (start, end) = (index * scale.cell_size, min((index + 1) * scale.cell_size, size))
    (row, column) = (index / scale.row_cells, scale.digits + 2 + index % scale.row_cells)
    if index % scale.row_cells == 0 {
      frame.put(0, row, start.hex(scale.digits), palette.muted)

      // In its cell, a flag may be only a color, which the cursor covers.
      if atlas.has_flag_within(start, start + scale.row_size()) {
        frame.put(scale.digits, row, flag.text, flag.style)
      }
    }

    shade = atlas.coverage.shade(start, end)
    var cell = symbol(shade)

    // A flag mustn't hide a gap or a double claim, so it only changes their color.
    if atlas.has_flag_within(start, end) {
      cell = if shade is :explained { flag } else { Run { ..cell, style: flag.style } }
    }

    if start <= browser.spot.at < end {
      cell.style = palette.map_cursor
      frame.cursor = (column, row)
    }

    frame.put(column, row, cell.text, cell.style)
  }
}

pub fn totals(coverage: Coverage) -> List<Run> {
  [
    symbol(:explained),
    Run { text: " {coverage.total(:explained).with_commas()} explained   " },
    symbol(:unexplained),
    Run { text: " {coverage.total(:unexplained).with_commas()} unexplained   " },
    symbol(:doubled),
    Run { text: " {coverage.total(:doubled).with_commas()} doubly claimed" },
  ]
}

pub fn legend(scale: Scale) -> List<Run> {
  [
    symbol(:partly_explained),
    Run { text: " partly explained   " },
    flag,
    Run { text: " flagged   " },
    Run { text: "{describe.byte_count(scale.cell_size)} to a cell", style: palette.muted },
  ]
}
