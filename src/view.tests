// A Session runs the view with no terminal.

const sample: Str = embed "../examples/the-spare-key.txt"

const up = "\x1b[A"
const down = "\x1b[B"
const end = "\x1b[F"

fn type_into(edit app: App, keys: Str, size: (Int, Int) = (80, 24)) -> Text {
  var session = ui.Session.new(size)
  session.send_keys(keys)
  session.render((edit provider) => with ui.View = edit provider { show(edit app) }).text()
}

// Returns the text on the screen after these keys are typed.
fn screen_after(source: Str, keys: Str, size: (Int, Int) = (80, 24)) -> Text {
  var app = App.open(source)
  type_into(edit app, keys, size)
}

// Returns the margin's rows, with single spaces.
fn margin(screen: Str) -> List<Text> {
  rows = screen.lines().filter_map(line => line.cut_text(" │").1)
  rows.map(row => row.words().list().join(" ")).filter(row => not row.is_empty())
}

fn cursor_row(screen: Str) -> Text {
  row = screen.lines().first_where(line => line.starts_with("▶")) else panic("there's no cursor")
  row.cut_text(" │").0.words().list().join(" ")
}

test "the margin follows the cursor" {
  source = "[Enter ANN and BOB]\nANN: Where is Cy?\n[Exit BOB]\nCY (off): Here"
  expect margin(screen_after(source, "j"))
    == ["On stage words", "» ANN 3", "BOB 0", "Talked about", "CY 1"]
  expect margin(screen_after(source, end)) == ["On stage words", "ANN 3", "Offstage", "» CY 1"]
}

test "f goes to a flagged line, which says what's wrong" {
  screen = screen_after(sample, "f")
  expect cursor_row(screen) == "▶ TOM Very far abroad."
  expect screen.contains("! TOM speaks but isn't on stage") and screen.contains("! 1 flag")
  expect margin(screen).last_items(2)[0] == "Not entered"
  expect screen_after("[Enter A]", "f").contains("Nothing is flagged.")
}

test "brackets move between scenes" {
  expect cursor_row(screen_after(sample, "]]")) == "▶ Night"
  expect cursor_row(screen_after(sample, "]]jj[[")) == "▶ Afternoon"
  expect screen_after(sample, "]]]").contains("There's no later scene.")
}

test "every row of a speech that's taller than the screen can be read" {
  source = "A: {List.filled_by(60, line => "verse {line}").join("\n")}\nB: Done"
  expect cursor_row(screen_after(source, down.repeat(45))) == "▶ verse 45"
  expect cursor_row(screen_after(source, "{end}{down}{up}{up}")) == "▶ verse 58"
  expect cursor_row(screen_after(source, "  b")) == "▶ verse 19"
}
