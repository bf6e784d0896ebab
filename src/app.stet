// Everything that the screen remembers between keys.
import ./browser { Browser }
import ./document { Document }
import ./loader { LoadError, Sources }
import ./numbers
import ./search { Direction }

// What has the keyboard in place of the bytes or the map.
pub type Popup = search | go_to | problems | help

pub data App {
  title: Text,
  browser: Browser,
  shows_map: Bool = false,
  popup: Popup? = none,
  typed: Text = "",
  chosen_problem: Size = 0,
  searches: List<Text> = [],      // the oldest first
  top_row: Int = 0,               // the first row of bytes that's in view
  notice: Text = "",              // shown until the next key
  load_error: LoadError? = none,  // why a reload failed, also until the next key
}

pub fn App.new(title: Str, take file: Document) -> App { App { title, browser: Browser.new(file) } }

pub fn App.open(edit self, popup: Popup) {
  @popup = popup
  @typed.clear()
}

pub fn App.reload(edit self, sources: Sources) {
  // It shows what was loaded, in the same pane. If nothing was, only the message changes.
  claim Sources.load_again called
  claim if Sources.load_again returned _ {
    (any Sources.load_again(_) returned loaded { identical(@browser.atlas.file, loaded) })
      and (@shows_map, @searches) == (old @shows_map, old @searches)
  } else {
    @load_error is not none and identical(self, App { ..old self, load_error: @load_error })
  }

  file = sources.load_again() catch e {
    @load_error = e
    return
  }

  @browser.reload(file)
  @chosen_problem = 0
  @notice = "Reloaded."
}

// An address is hexadecimal, as it is on the screen.
pub fn App.go_to_typed(edit self) {
  address = numbers.parse_integer("0x{@typed.trim().lower_ascii().trim_prefix("0x")}") else {
    @notice = "That isn't a hexadecimal address."
    return
  }

  @browser.jump_to(address) catch refusal { @notice = refusal.message }
}

pub fn App.search_for_typed(edit self) {
  if not @typed.is_blank() { @searches.push(@typed) }
  @search_again(:forward)
}

pub fn App.search_again(edit self, direction: Direction) {
  text: Text = @searches.last() else ""
  query = search.parse(text) catch e {
    @notice = e.message
    return
  }

  cursor = @browser.spot
  found = search.find(@browser.atlas.value, query, cursor, direction) else {
    @notice = "Not found: {text}"
    return
  }

  @browser.jump_to_spot(found)
  if found.at == cursor.at and (found.field is none or found.field == cursor.field) {
    @notice = "This is the only match."
  } else if not direction.leads(cursor, found) {
    @notice = "The search went round the end of the file."
  }
}
