// Runs the view with no terminal, for any test that presses keys and reads the screen.
import extra/term_ui as ui
import extra/tui { Frame }
import ./app { App }
import ./document { Document }
import ./helpers { decoded }
import ./loader { Sources }
import ./view

const usual_screen: (Int, Int) = (80, 24)

// This has room for a long path or value, and for the fields around the cursor.
pub const wide_screen: (Int, Int) = (160, 14)

// `sources` are the files that `r` reads.
pub data Viewer { app: App, sources: Sources, session: ui.Session }

pub fn save_sources() -> Sources { Sources { file: "game.sav", layout: "save.layout" } }

pub fn Viewer.new(source: Str, bytes: [u8], size: (Int, Int) = usual_screen) -> Viewer {
  Viewer.showing(decoded(source, bytes), save_sources(), size)
}

pub fn Viewer.showing(
  take file: Document,
  sources: Sources,
  size: (Int, Int) = usual_screen,
) -> Viewer {
  var viewer = Viewer { app: App.new("game.sav", file), sources, session: ui.Session.new(size) }
  _ = viewer.render()
  viewer
}

pub fn Viewer.render(edit self) -> Frame {
  @session.render((edit provider) => with ui.View = edit provider {
    view.show(edit @app, @sources)
  })
}

pub fn Viewer.frame_after(edit self, keys: Str) -> Frame {
  @session.send_keys(keys, uses_alt: false)
  @render()
}

pub fn Viewer.press(edit self, keys: Str) -> Text { @frame_after(keys).text() }

pub fn Viewer.expect_after(edit self, keys: Str, parts: [Str]) {
  screen = @press(keys)
  for part in parts { expect screen.contains(part) }
}

// Sends one of the events that the screen would act on now.
pub fn Viewer.send_any_event(edit self, choice: u8) {
  events = @session.active_events()
  @session.send_event(events[choice % events.size])
  _ = @render()
}
