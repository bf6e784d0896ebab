// The dialogs that open over the bytes. While one is open, it takes every key.
import extra/term_ui as ui
import ./app { App, Popup }
import ./palette

pub fn show(edit app: App, popup: Popup) {
  match popup {
    :search => search(edit app)
  }
}

fn search(edit app: App) {
  ui.dialog("search", "Search", width: :fixed(60), () => {
    if ui.text_input("query", edit app.typed, history: app.searches) {
      app.popup = none
      app.search_for_typed()
    }

    ui.label(`1250   0x4e2   -1.5   text   "42"   x:de ad   .field`, style: palette.muted)
    if ui.is_pressed(:escape) { app.popup = none }
  })
}
