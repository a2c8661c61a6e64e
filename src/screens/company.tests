import /src/typing { cursor_row, down, end, four_parts, screen_after, up }

// Returns the rows between the header and the footer, with single spaces.
fn rows(screen: Str) -> List<Text> {
  screen.lines()[1..23].map(line => line.words().list().join(" ")).filter(row => row != "")
}

fn rows_after(source: Str, gap: Size, keys: Str) -> List<Text> {
  var state = App.open(source, gap)
  rows(typing.type_into(edit state, keys))
}

// Returns the summary and each actor's rows.
fn company(source: Str, gap: Size, keys: Str = "") -> List<Text> {
  listed(rows_after(source, gap, "a{keys}"))
}

fn listed(shown: [Text]) -> List<Text> { shown.filter(row => row != "words tightest change parts") }

test "each actor has their words, their tightest change and their parts" {
  expect company(four_parts, 0) == [
    "2 actors for 4 parts, with a gap of 0 words.",
    "▶ New 1 13 2 words +ANN, +CY",
    "New 2 7 3 words +DI, +BOB",
  ]
}

test "the plan follows the gap" {
  expect company(four_parts, 0, "g2\r")[1..] == company(four_parts, 0)[1..]
  expect company(four_parts, 0, "{down}g3\r") == [
    "3 actors for 4 parts, with a gap of 3 words.",
    "New 1 9 no change +ANN",
    "▶ New 2 7 3 words +DI, +BOB",
    "New 3 4 no change +CY",
  ]
  expect company(four_parts, 0, "g4\r") == [
    "4 actors for 4 parts, with a gap of 4 words.",
    "▶ New 1 9 no change +ANN",
    "New 2 5 no change +DI",
    "New 3 2 no change +BOB",
    "New 4 4 no change +CY",
  ]
  expect company(four_parts, 0, ">")[0] == "4 actors for 4 parts, with a gap of 10 words."
  expect company(four_parts, 4, "{end}<") == company(four_parts, 0, down)
}

test "an actor whose parts can't double is counted, and has the chart's reason" {
  others: List<Text> = ["New 1 2 no change +BOB", "New 2 4 no change +CY"]
  expect company("{four_parts}\nActor: Jo = di, Ann", 0)[1..]
    == ["▶ Jo 14 0 words ANN, DI"] + others
  expect company("{four_parts}\nActor: Jo = di, Ann", 1)[1..]
    == [
      "1 actor can't double.",
      "▶ Jo 14 0 words ANN, DI",
      "ANN and DI can't double: a change is under the gap of 1 word.",
    ] + others
  expect company("{four_parts}\nActor: Jo = ANN, BOB", 0)[1..] == [
    "1 actor can't double.",
    "▶ Jo 11 no change ANN, BOB",
    "ANN and BOB can't double: they share the stage.",
    "New 1 5 no change +DI",
    "New 2 4 no change +CY",
  ]
  expect company("[Enter A, C and D]\nB (off): Hi\nActor: Jo = A, B\nActor: Kit = C, D", 0)[1..]
    == [
      "2 actors can't double.",
      "▶ Jo 1 no change A, B",
      "A and B can't double: both are needed at line 2, one as a voice.",
      "Kit 0 no change C, D",
      "C and D can't double: they share the stage.",
    ]
}

test "a reload keeps the company on the screen, and the same actor highlighted" {
  var earlier = App.open("{four_parts}\nActor: Jo = ANN", gap: 2)
  expect listed(rows(typing.type_into(edit earlier, "a{down}")))[1..]
    == ["Jo 13 2 words ANN, +CY", "▶ New 1 7 3 words +DI, +BOB"]

  var later = App.open("{four_parts}\nActor: Sam = only\nActor: Jo = only ANN")
  later.resume_from(earlier)
  expect listed(rows(typing.type_into(edit later, ""))) == [
    "4 actors for 4 parts, with a gap of 2 words.",
    "Sam 0 no change no part",
    "Jo 9 no change ANN",
    "▶ New 1 7 3 words +DI, +BOB",
    "New 2 4 no change +CY",
  ]
}

test "the company has the warning about flags, and f goes to them" {
  source =
    "{four_parts}\nAlias: ZED =\nActor: Jo = ANN, ZED, EVE\nActor: Kit = ANN, DI\nActor: JO = BOB"
  expect company(source, 2) == [
    "2 actors for 4 parts, with a gap of 2 words.",
    "Check the 4 flags first.",
    "▶ Jo 13 2 words ANN, +CY",
    "Kit 7 3 words DI, +BOB",
  ]
  expect cursor_row(screen_after(source, "zaf")) == "▶ Actor: Jo = ANN, ZED, EVE"
  expect screen_after(four_parts, "af").contains("Nothing is flagged.")
  expect company(four_parts, 0, "f") == company(four_parts, 0)
}

test "a or Esc goes back to just where the user was" {
  before = each("jj", "-l", "z j ")
  meanwhile = each("", "{down}{end}{up}", "-+z]smt\r")
  expect screen_after(four_parts, "{before}a{meanwhile}{each("a", "\x1b")}")
    == screen_after(four_parts, before)
}

test "a play with no parts needs no actors" {
  expect company("# One\nAlias: GODOT =", 0, down)
    == ["0 actors for 0 parts, with a gap of 0 words."]
}

// Each part enters and says a word, and then does this.
fn procession(count: Size, then: Str) -> Text {
  List.filled_by(count, at => "[Enter P{at}]\nP{at}: Word.\n{then}").join("\n")
}

test "each of thirty actors can be reached" {
  var state = App.open(procession(30, ""), gap: 0)
  for at in 0..30 {
    shown = rows(typing.type_into(edit state, if at == 0 { "a" } else { down }))
    expect shown[0] == "30 actors for 30 parts, with a gap of 0 words."
    expect shown[1].starts_with("words") and shown[1].ends_with(" more")
    expect shown.has("▶ New {at + 1} 1 no change +P{at}")
  }
}

test "the help has the company's keys, and fits the screen" {
  help = screen_after(four_parts, "a?")
  expect help.contains("the company, where ↑ ↓ highlight an actor. a goes back")
  expect help.contains("zoom out and in") and help.contains("Esc closes this.")
}
