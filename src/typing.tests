// Types into the view with no terminal, and reads the screen.
import extra/term_ui as ui
import extra/tui { Frame }
import ./app { App }
import ./view

pub const sample: Str = embed "../examples/the-spare-key.txt"

// The chart's order is ANN, DI, BOB, CY. It has 16 lines and 20 words.
pub const four_parts = """
  [Enter ANN]
  ANN: One two three four five six.
  [Exit]
  [Enter DI]
  DI: One two three four five.
  [Exit]
  [Enter ANN]
  ANN: One two three.
  [Enter BOB]
  [Exit ANN]
  BOB: One two.
  [Enter CY]
  [Exit BOB]
  CY: One two three four.
  [Enter DI]
  [Exeunt]
  """

// What a terminal sends for each key.
pub const up = "\x1b[A"
pub const down = "\x1b[B"
pub const home = "\x1b[H"
pub const end = "\x1b[F"
pub const page_up = "\x1b[5~"
pub const page_down = "\x1b[6~"
pub const escape = "\x1b"

pub fn frame_after(edit app: App, keys: Str, size: (Int, Int) = (80, 24)) -> Frame {
  var session = ui.Session.new(size)
  session.send_keys(keys)
  session.render((edit provider) => with ui.View = edit provider { view.show(edit app) })
}

pub fn type_into(edit app: App, keys: Str, size: (Int, Int) = (80, 24)) -> Text {
  frame_after(edit app, keys, size).text()
}

// Returns the text on the screen after these keys are typed.
pub fn screen_after(source: Str, keys: Str, size: (Int, Int) = (80, 24)) -> Text {
  var app = App.open(source)
  type_into(edit app, keys, size)
}

// Returns the margin's rows, with single spaces.
pub fn margin(screen: Str) -> List<Text> {
  rows = screen.lines().filter_map(line => line.trim_prefix("│").cut_text("│").1)
  rows.map(row => row.words().list().join(" ")).filter(row => not row.is_empty())
}

pub fn cursor_row(screen: Str) -> Text {
  row = screen.lines().first_where(line => line.starts_with("▶")) else panic("there's no cursor")
  row.cut_text(" │").0.words().list().join(" ")
}

// Returns what follows a character's name in the chart.
pub fn row_of(screen: Str, name: Str) -> Text {
  row = screen.lines().filter_map(line => line.cut_text(" {name} ").1).first()
  (row else panic("{name} has no row in\n{screen}")).trim()
}

// Returns the band of a short play, which has only blanks between it and the right-hand column.
pub fn band_of(screen: Str, name: Str) -> Text {
  row = row_of(screen, name)
  (row.cut(' ').1 else "").cut_text(" ".repeat(20)).0
}
