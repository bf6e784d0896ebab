// What the screen shows, and what each key does.
import extra/term_ui as ui
import extra/tui { Key, Run }
import ./app { App }
import ./browser { Browser }
import ./describe
import ./details
import ./hex_pane { Grid }
import ./loader { LoadError, Sources }
import ./map_pane { Scale }
import ./outline
import ./palette
import ./popups

const hints = "Tab field  Enter follow  b back  / search  p problems  m map  ? help  q quit"
const map_hints = "Arrows move  Enter zoom in  u unexplained  d doubly claimed  ? help  q quit"

// This runs several times for each key, so the state changes only inside a key's handler.
pub fn show(edit app: App, sources: Sources) {
  ui.intercept_keys(_ => {
    app.notice.clear()
    app.load_error = none
    false
  })

  title_line(app)
  ui.with_size((columns, rows) => {
    if app.shows_map {
      whole_file(edit app, columns, rows)
    } else {
      byte_pane(edit app, columns, rows)
    }

    if app.load_error is some(error) { load_error_lines(error, sources, columns) }
  })

  ui.separator()
  ui.column(height: :fixed(details.height), () => {
    for line in details.lines(app.browser) { ui.styled_text(line, wraps: false) }
  })

  status_line(app)
  command_keys(edit app, sources)
  if app.popup is some(popup) { popups.show(edit app, popup) }
}

fn command_keys(edit app: App, sources: Sources) {
  jump_keys(edit app.browser) catch refusal { app.notice = refusal.message }
  if ui.is_pressed(:char('/')) { app.open(:search) }
  if ui.is_pressed(:char('g')) { app.open(:go_to) }
  if ui.is_pressed(:char('p')) { app.open(:problems) }
  if ui.is_pressed(:char('?')) { app.open(:help) }
  if ui.is_pressed(:char('n')) { app.search_again(:forward) }
  if ui.is_pressed(:char('N')) { app.search_again(:backward) }
  if ui.is_pressed(:char('m')) { app.shows_map = not app.shows_map }
  if ui.is_pressed(:char('r')) { app.reload(sources) }
  if ui.is_pressed(:char('q')) { ui.quit() }
}

fn title_line(app: App) {
  file = app.browser.atlas.file
  style = if file.problems.is_empty() { palette.good_text } else { palette.problem_text }
  ui.row(gap: 2, () => {
    ui.label(app.title, style: palette.strong, width: :fill)
    ui.label("at {describe.address(app.browser.spot.at)} in {describe.byte_count(file.bytes.size)}")
    ui.label(file.problems.size.with_noun("problem", "problems"), style: style)
  })
}

fn status_line(app: App) {
  if not app.notice.is_empty() { return ui.label(app.notice, style: palette.warning_text) }
  ui.label(if app.shows_map { map_hints } else { hints }, style: palette.muted)
}

// This covers the status line. It floats, so that a reason that wraps doesn't scroll the bytes or
// rescale the map. The path is left out unless there's room for it.
fn load_error_lines(error: LoadError, sources: Sources, columns: Size) {
  (reason, path) = match error {
    :unreadable_file(cause) => ("The file can't be read: {cause.reason}", sources.file)
    :unreadable_layout(cause) => ("The layout can't be read: {cause.reason}", sources.layout)
    :mistake(cause) => ("{cause.line}:{cause.column}: {cause.message}", sources.layout)
  }

  with_path = "{reason} ({path.display()})"
  ui.overlay(:bottom_left, width: :fill, () => {
    ui.text(if with_path.size <= columns { with_path } else { reason }, style: palette.problem_text)
  })
}

fn byte_pane(edit app: App, columns: Size, rows: Size) {
  grid = Grid.new(app.browser.atlas.file.bytes.size, columns, rows)
  arrow_keys(edit app.browser, 1, grid.row_size, rows)
  app.top_row = grid.scrolled(app.top_row, app.browser)
  ui.row(gap: 3, () => {
    ui.canvas(
      width: :fixed(grid.width()),
      (edit frame) => hex_pane.draw(edit frame, app.browser, grid, app.top_row),
    )
    if columns - grid.width() >= outline.min_width {
      ui.column(width: :fill, () => {
        for line in outline.lines(app.browser, rows) { ui.label(line.text, style: line.style) }
      })
    }
  })
}

fn whole_file(edit app: App, columns: Size, rows: Size) {
  map_rows = max(rows - 2, 0)
  scale = Scale.new(app.browser.atlas.file.bytes.size, columns, map_rows)
  arrow_keys(edit app.browser, scale.cell_size, scale.row_size(), map_rows)
  if ui.is_pressed(:enter) or ui.is_pressed(:escape) { app.shows_map = false }

  ui.canvas((edit frame) => map_pane.draw(edit frame, app.browser, scale))
  ui.styled_text(map_pane.totals(app.browser.atlas.coverage), wraps: false)
  ui.styled_text(map_pane.legend(scale), wraps: false)
}

fn is_either_pressed(key: Key, letter: Char) -> Bool {
  ui.is_pressed(key) or ui.is_pressed(:char(letter))
}

// Moves around a grid whose cells and rows hold this many bytes.
fn arrow_keys(edit browser: Browser, cell_size: Size, row_size: Size, page_rows: Size) {
  if is_either_pressed(:left, 'h') { browser.move_rows(-1, cell_size) }
  if is_either_pressed(:right, 'l') { browser.move_rows(1, cell_size) }
  if is_either_pressed(:up, 'k') { browser.move_rows(-1, row_size) }
  if is_either_pressed(:down, 'j') { browser.move_rows(1, row_size) }
  if ui.is_pressed(:page_up) { browser.move_rows(-page_rows, row_size) }
  if ui.is_pressed(:page_down) { browser.move_rows(page_rows, row_size) }
  if ui.is_pressed(:home) { browser.move_to(0) }
  if ui.is_pressed(:end) { browser.move_to(browser.atlas.file.last_byte()) }
}

fn jump_keys(edit browser: Browser) {
  if ui.is_pressed(:tab) { browser.next_field() }
  if ui.is_pressed(:tab, mods: :shift) { browser.previous_field() }
  if ui.is_pressed(:enter) { browser.follow() }
  if is_either_pressed(:backspace, 'b') { browser.go_back() }
  if ui.is_pressed(:char('u')) { browser.jump_to_unexplained() }
  if ui.is_pressed(:char('d')) { browser.jump_to_doubled() }
  if ui.is_pressed(:char('o')) { browser.next_claimant() }
}
