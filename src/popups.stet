// The dialogs that open over the bytes. While one is open, it takes every key.
import extra/term_ui as ui
import extra/tui { Run }
import ./app { App, Popup }
import ./describe
import ./palette

const key_guide: List<(Text, Text)> = [
  ("arrows, h j k l", "move"),
  ("PgUp PgDn Home End", "move further"),
  ("Tab, Shift-Tab", "next or previous field"),
  ("Enter", "follow an offset"),
  ("Backspace, b", "go back from a jump"),
  ("g", "go to an address"),
  ("/, n, N", "search, next match, previous match"),
  ("p", "list the problems"),
  ("u, d", "next unexplained or doubly claimed bytes"),
  ("o", "another field that claims this byte"),
  ("m", "zoom out to the map, and back"),
  ("r", "reload the file and the layout"),
  ("q", "quit"),
]

pub fn show(edit app: App, popup: Popup) {
  match popup {
    :search => search(edit app)
    :go_to => go_to(edit app)
    :problems => problems(edit app)
    :help => help(edit app)
  }
}

fn search(edit app: App) {
  ui.dialog("search", "Search", width: :fixed(60), () => {
    if ui.text_input("query", edit app.typed, history: app.searches) {
      app.popup = none
      app.search_for_typed()
    }

    ui.label(`1250   0x4e2   -1.5   text   "42"   x:de ad   .field`, style: palette.muted)
    if ui.is_pressed(:escape) { app.popup = none }
  })
}

fn go_to(edit app: App) {
  ui.dialog("go to", "Go to", width: :fixed(40), () => {
    if ui.text_input("address", edit app.typed, placeholder: "a hexadecimal address") {
      app.popup = none
      app.go_to_typed()
    }

    if ui.is_pressed(:escape) { app.popup = none }
  })
}

fn problems(edit app: App) {
  count = app.browser.atlas.file.problems.size
  ui.dialog("problems", "Problems", width: :percent(94), height: :percent(80), () => {
    if count == 0 { ui.label("Nothing is flagged.") }
    app.chosen_problem = ui.list("list", count, app.chosen_problem, index => {
      file = app.browser.atlas.file
      problem = file.problems[index]
      ui.label(
        "{describe.address(file.fields[problem.field].start)}  {describe.path(file, problem.field)}"
      )
      ui.label("  {describe.problem(file, problem)}", style: palette.problem_text)
    })

    ui.label("Enter go there  Esc close", style: palette.muted)
    if ui.is_pressed(:char('j')) and app.chosen_problem + 1 < count { app.chosen_problem += 1 }
    if ui.is_pressed(:char('k')) and app.chosen_problem > 0 { app.chosen_problem -= 1 }
    if ui.is_pressed(:enter) {
      app.popup = none
      if count > 0 {
        app.browser.jump_to_field(app.browser.atlas.file.problems[app.chosen_problem].field)
      }
    }

    if is_dismissed('p') { app.popup = none }
  })
}

fn help(edit app: App) {
  ui.dialog("help", "Help", width: :fixed(66), () => {
    for (keys, action) in key_guide {
      ui.styled_text(
        [Run { text: keys.pad_end(20), style: palette.strong }, Run { text: action }],
        wraps: false,
      )
    }

    ui.separator()
    ui.row(gap: 2, () => {
      ui.label("a field", style: palette.tint(0))
      ui.label("unexplained", style: palette.unexplained)
      ui.label("doubly claimed", style: palette.doubled)
      ui.label("flagged", style: palette.flagged)
    })

    if is_dismissed('?') { app.popup = none }
  })
}

// The key that opened a dialog closes it too.
fn is_dismissed(opener: Char) -> Bool {
  ui.is_pressed(:escape) or ui.is_pressed(:char('q')) or ui.is_pressed(:char(opener))
}
