import /src/typing {
  cursor_row, down, end, escape, four_parts, page_down, page_up, screen_after, up,
}

// Returns the rows between the header and the footer, with single spaces.
fn rows(screen: Str) -> List<Text> {
  screen.lines()[1..23].map(line => line.words().list().join(" ")).filter(row => row != "")
}

fn rows_after(source: Str, gap: Size, keys: Str) -> List<Text> {
  var state = App.open(source, gap)
  rows(typing.type_into(edit state, keys))
}

// Returns the summary and each actor's rows.
fn company(source: Str, gap: Size, keys: Str = "") -> List<Text> {
  listed(rows_after(source, gap, "a{keys}"))
}

fn listed(shown: [Text]) -> List<Text> {
  shown[..rule_in(shown)].filter(row => row != "words tightest change parts")
}

// Returns the rows about the highlighted actor.
fn panel(shown: [Text]) -> List<Text> { shown[rule_in(shown) + 1..] }

fn rule_in(shown: [Text]) -> Size {
  shown.find_where(row => row.starts_with("─")) else panic("there's no rule")
}

test "each actor has their words, their tightest change and their parts" {
  expect company(four_parts, 0) == [
    "2 actors for 4 parts, with a gap of 0 words.",
    "▶ New 1 13 2 words +ANN, +CY",
    "New 2 7 3 words +DI, +BOB",
  ]
}

test "the plan follows the gap" {
  expect company(four_parts, 0, "g2\r")[1..] == company(four_parts, 0)[1..]
  expect company(four_parts, 0, "{down}g3\r") == [
    "3 actors for 4 parts, with a gap of 3 words.",
    "New 1 9 no change +ANN",
    "▶ New 2 7 3 words +DI, +BOB",
    "New 3 4 no change +CY",
  ]
  expect company(four_parts, 0, "g4\r") == [
    "4 actors for 4 parts, with a gap of 4 words.",
    "▶ New 1 9 no change +ANN",
    "New 2 5 no change +DI",
    "New 3 2 no change +BOB",
    "New 4 4 no change +CY",
  ]
  expect company(four_parts, 0, ">")[0] == "4 actors for 4 parts, with a gap of 10 words."
  expect company(four_parts, 4, "{end}<") == company(four_parts, 0, down)
}

test "an actor whose parts can't double is counted, and has the chart's reason" {
  others: List<Text> = ["New 1 2 no change +BOB", "New 2 4 no change +CY"]
  expect company("{four_parts}\nActor: Jo = di, Ann", 0)[1..]
    == ["▶ Jo 14 0 words ANN, DI"] + others
  expect company("{four_parts}\nActor: Jo = di, Ann", 1)[1..]
    == [
      "1 actor can't double.",
      "▶ Jo 14 0 words ANN, DI",
      "ANN and DI can't double: a change is under the gap of 1 word.",
    ] + others
  expect company("{four_parts}\nActor: Jo = ANN, BOB", 0)[1..] == [
    "1 actor can't double.",
    "▶ Jo 11 no change ANN, BOB",
    "ANN and BOB can't double: they share the stage.",
    "New 1 5 no change +DI",
    "New 2 4 no change +CY",
  ]
  expect company("[Enter A, C and D]\nB (off): Hi\nActor: Jo = A, B\nActor: Kit = C, D", 0)[1..]
    == [
      "2 actors can't double.",
      "▶ Jo 1 no change A, B",
      "A and B can't double: both are needed at line 2, one as a voice.",
      "Kit 0 no change C, D",
      "C and D can't double: they share the stage.",
    ]
}

test "a reload keeps the company on the screen, and the same actor highlighted" {
  var earlier = App.open("{four_parts}\nActor: Jo = ANN", gap: 2)
  expect listed(rows(typing.type_into(edit earlier, "a{down}")))[1..]
    == ["Jo 13 2 words ANN, +CY", "▶ New 1 7 3 words +DI, +BOB"]

  var later = App.open("{four_parts}\nActor: Sam = only\nActor: Jo = only ANN")
  later.resume_from(earlier)
  expect listed(rows(typing.type_into(edit later, ""))) == [
    "4 actors for 4 parts, with a gap of 2 words.",
    "Sam 0 no change no part",
    "Jo 9 no change ANN",
    "▶ New 1 7 3 words +DI, +BOB",
    "New 2 4 no change +CY",
  ]
}

test "the company has the warning about flags, and f goes to them" {
  source =
    "{four_parts}\nAlias: ZED =\nActor: Jo = ANN, ZED, EVE\nActor: Kit = ANN, DI\nActor: JO = BOB"
  expect company(source, 2) == [
    "2 actors for 4 parts, with a gap of 2 words.",
    "Check the 4 flags first.",
    "▶ Jo 13 2 words ANN, +CY",
    "Kit 7 3 words DI, +BOB",
  ]
  expect cursor_row(screen_after(source, "zaf")) == "▶ Actor: Jo = ANN, ZED, EVE"
  expect screen_after(four_parts, "af").contains("Nothing is flagged.")
  expect company(four_parts, 0, "f") == company(four_parts, 0)
}

test "a or Esc goes back to just where the user was" {
  before = each("jj", "-l", "z j ")
  meanwhile = each("", "{down}{end}{up}", "-+z]smt\r")
  expect screen_after(four_parts, "{before}a{meanwhile}{each("a", escape)}")
    == screen_after(four_parts, before)
}

test "a play with no parts needs no actors" {
  expect company("# One\nAlias: GODOT =", 0, down)
    == ["0 actors for 0 parts, with a gap of 0 words."]
}

// Each part enters and says a word, and then does this.
fn procession(count: Size, then: Str) -> Text {
  List.filled_by(count, at => "[Enter P{at}]\nP{at}: Word.\n{then}").join("\n")
}

test "each of thirty actors can be reached" {
  var state = App.open(procession(30, ""), gap: 0)
  for at in 0..30 {
    shown = rows(typing.type_into(edit state, if at == 0 { "a" } else { down }))
    expect shown[0] == "30 actors for 30 parts, with a gap of 0 words."
    expect shown[1].starts_with("words") and shown[1].ends_with(" more")
    expect shown.has("▶ New {at + 1} 1 no change +P{at}")
  }
}

test "the highlighted actor's changes are listed, with their parts, lines and words" {
  expect panel(rows_after(four_parts, 0, "a")) == [
    "New 1: +ANN, +CY",
    "Tightest change: 2 words, from ANN (line 10) to CY (line 12).",
    "1 change, in the play's order:",
    "2 words, from ANN (line 10) to CY (line 12).",
  ]
  expect panel(rows_after(four_parts, each(0, 3), "a{down}"))[2..] == [
    "2 changes, in the play's order:",
    "3 words, from DI (line 6) to BOB (line 9).",
    "4 words, from BOB (line 13) to DI (line 15).",
  ]
}

test "a change is marked if it's under the gap" {
  (gap, mark) = each((0, ""), (1, "! Under the gap: "), (6, "! Under the gap: "))
  expect panel(rows_after("{four_parts}\nActor: Jo = di, Ann", gap, "a")).last_items(3) == [
    "{mark}0 words, from ANN (line 3) to DI (line 4).",
    "{mark}0 words, from DI (line 6) to ANN (line 7).",
    "6 words, from ANN (line 10) to DI (line 15).",
  ]
}

test "an actor whose parts share the stage has no list, whichever pair is the first to clash" {
  expect panel(rows_after("{four_parts}\nActor: Jo = ANN, BOB", 0, "a"))
    == ["Jo: ANN, BOB", "ANN and BOB can't double: they share the stage."]
  expect panel(rows_after("{four_parts}\nActor: Jo = BOB, DI, ANN", 1, "a"))
    == ["Jo: ANN, DI, BOB", "ANN and DI can't double: a change is under the gap of 1 word."]
}

test "a change goes to the next part that's seen, and a voice needs none" {
  source = """
    [Enter ACTOR]
    Actor: One two.
    [Enter MAID]
    [Exit MAID]
    ACTOR: One two three.
    [Enter COOK]
    [Exit COOK]
    MAID (off): One.
    ACTOR: One.
    [Enter PAGE]
    GHOST (off): Boo.
    Actor: Jo = MAID, COOK, PAGE
    """
  expect company(source, 2) == [
    "3 actors for 5 parts, with a gap of 2 words.",
    "▶ Jo 1 2 words MAID, COOK, PAGE",
    "New 1 6 no change +ACTOR",
    "New 2 1 no change +GHOST",
  ]
  expect panel(rows_after(source, 2, "a"))[2..] == [
    "2 changes, in the play's order:",
    "3 words, from MAID (line 4) to COOK (line 6).",
    "2 words, from COOK (line 7) to PAGE (line 10).",
  ]
}

test "c opens the dialogue where the actor's tightest change begins, the first of any that tie" {
  (source, keys, line) =
    each(("{four_parts}", "za{down}c", 6), ("{four_parts}\nActor: Jo = di, Ann", "ac", 3))
  var state = App.open(source, gap: 0)
  screen = typing.type_into(edit state, keys)
  expect cursor_row(screen) == "▶ ← Exit" and screen.contains("line {line} ")
}

test "c says when an actor has no change, and a returns to the actor whose change was read" {
  expect screen_after(four_parts, "ac").contains("This actor has no change.")
  expect company(four_parts, 0, "{down}ca") == company(four_parts, 0, down)
}

// Returns each row of the highlighted actor's panel once, by paging to its end.
fn whole_panel(edit state: App) -> List<Text> {
  var shown = rows(typing.type_into(edit state, "")), found = List<Text>()
  loop {
    ["─", "rows", first, "to", last, "of", total, ..] =
      shown[rule_in(shown)].words().list() else return panel(shown)
    top = (first.to_int() else panic("that isn't a row")) - 1
    found = found[..top] + panel(shown)
    if last == total.trim_suffix(",") { return found }
    shown = rows(typing.type_into(edit state, page_down))
  }
}

test "each of one actor's thirty parts and twenty-nine changes can be reached" {
  var state = App.open(procession(30, "[Exit]"), gap: 0)
  first = typing.type_into(edit state, "a")
  expect listed(rows(first)).size == 2
  expect rows(first)[0] == "1 actor for 30 parts, with a gap of 0 words."

  found = whole_panel(edit state)
  expect found.join(" ").contains("New 1: {List.filled_by(30, at => "+P{at}").join(", ")} ")
  expect found.last_items(29) == List.filled_by(
    29,
    at => "0 words, from P{at} (line {3 * at + 3}) to P{at + 1} (line {3 * at + 4}).",
  )
  expect typing.type_into(edit state, "{page_down.repeat(3)}{page_up.repeat(2)}") == first
}

type NameLength = Int where 1 <= it <= 200
type PartCount = Int where 2 <= it <= 20

test "however long the names are and however full the screen is, nothing is out of reach" (
  length: NameLength,
  count: PartCount,
) {
  names = List.filled_by(count, at => "{"X".repeat(length)}{at}")
  actor = "J".repeat(length)
  source = names.map(name => "[Enter {name}]\n[Exeunt]\n").join("")
    + "Actor: {actor} = {names.join(", ")}, EVE\n{procession(12, "")}"
  var state = App.open(source)
  state.show_company()
  found = whole_panel(edit state).join("").replace(" ", "")
  expect found.starts_with("{actor}:{names.join(",")}{names[0]}and{names[1]}can'tdouble:")
  for at in 1..count {
    expect found.contains(
      "!Underthegap:0words,from{names[at - 1]}(line{2 * at})to{names[at]}(line{2 * at + 1})."
    )
  }
}

test "the help has the company's keys, and fits the screen" {
  help = screen_after(four_parts, "a?")
  expect help.contains("the company, where ↑ ↓ highlight an actor. a goes back")
  expect help.contains("in the company, page through") and help.contains("in the company, read")
  expect help.contains("zoom out and in") and help.contains("Esc closes this.")
}
