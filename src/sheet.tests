import ./drafts { Length, Person, Step }
import ./typing { down, four_parts, sample }

fn sheet_for(source: Str, gap: Size) -> Text { text(App.open(source, gap)) }

test "each actor has their parts and changes, after an empty line" {
  expect sheet_for(four_parts, 0) == """
    Untitled
    2 actors for 4 parts, with a gap of 0 words.

    New 1: +ANN, +CY
    Tightest change: 2 words, from ANN (line 10) to CY (line 12).
    1 change, in the play's order:
      2 words, from ANN (line 10) to CY (line 12).

    New 2: +DI, +BOB
    Tightest change: 3 words, from DI (line 6) to BOB (line 9).
    2 changes, in the play's order:
      3 words, from DI (line 6) to BOB (line 9).
      4 words, from BOB (line 13) to DI (line 15).

    """
}

test "it has the title, the actors who can't double and those with no part" {
  source = "{four_parts}\nTitle: Two Doors\nActor: Zoë = di, Ann\nActor: Kit = only"
  expect sheet_for(source, 1) == """
    Two Doors
    4 actors for 4 parts, with a gap of 1 word.
    1 actor can't double.

    Zoë: ANN, DI
    ANN and DI can't double: a change is under the gap of 1 word.
    Tightest change: 0 words, from ANN (line 3) to DI (line 4).
    3 changes, in the play's order:
    ! Under the gap: 0 words, from ANN (line 3) to DI (line 4).
    ! Under the gap: 0 words, from DI (line 6) to ANN (line 7).
      6 words, from ANN (line 10) to DI (line 15).

    Kit: no part

    New 1: +BOB

    New 2: +CY

    """
}

test "in the example play, one actor doubles" {
  expect sheet_for(sample, 150) == """
    The Spare Key
    6 actors for 7 parts, with a gap of 150 words.
    Check the 1 flag first.

    New 1: +VERA

    New 2: +OTTO, +POSTMAN
    Tightest change: 520 words, from POSTMAN (line 30) to OTTO (line 116).
    1 change, in the play's order:
      520 words, from POSTMAN (line 30) to OTTO (line 116).

    New 3: +NELL

    New 4: +TOM

    New 5: +MRS PIKE

    New 6: +INSPECTOR

    """
}

test "no line is wrapped or cut off" {
  names = List.filled_by(30, at => "PART {at + 1}")
  lines =
    sheet_for(names.map(name => "[Enter {name}]\n{name}: Word.\n[Exit]\n").join(""), 0).lines()
  expect lines.size == 35
  expect lines[3] == "New 1: +{names.join(", +")}"
  expect lines[34] == "  0 words, from PART 29 (line 87) to PART 30 (line 88)."
}

test "the warning about flags is directly below the sentence" {
  expect sheet_for("{four_parts}\nActor: Jo = ANN, BOB, EVE", 0).lines()[1..5] == [
    "3 actors for 4 parts, with a gap of 0 words.",
    "Check the 1 flag first.",
    "1 actor can't double.",
    "",
  ]
}

test "a play with an empty title and no parts has two lines" {
  expect sheet_for("Title:\n# One", 0) == "Untitled\n0 actors for 0 parts, with a gap of 0 words.\n"
}

test "a control character in the script can't color or split a line" {
  // An actor's name is read with a single space for any kind of spacing.
  (odd, in_name) = each(("\x1b", "?"), ("\x0c", " "), ("\u{85}", " "), ("\u{2028}", " "))
  expect sheet_for("Title: A{odd}B\n[Enter ANN]\nActor: J{odd}o = ANN", 0)
    == "A?B\n1 actor for 1 part, with a gap of 0 words.\n\nJ{in_name}o: ANN\n"
}

// Copies the company out by hand, an actor at a time, from a screen that has room for every line.
fn copied_from_screen(source: Str, gap: Size) -> Text {
  var state = App.open(source, gap), copied = "Untitled\n"
  size = (100, 200)
  for row in typing.type_into(edit state, "a", size).lines()[1..] {
    if row.is_blank() or row.contains("tightest change  parts") { break }
    copied.add("{row[1..].trim_end()}\n")
  }

  for _ in 0..(state.company?.members.size else panic("no company is shown")) {
    rows = typing.type_into(edit state, "", size).lines()
    rule = rows.find_where(row => row.starts_with("─")) else panic("there's no rule")
    copied.add("\n")
    for row in rows[rule + 1..rows.size - 1] {
      if not row.is_blank() { copied.add("{row[1..].trim_end()}\n") }
    }

    _ = typing.type_into(edit state, down, size)
  }

  copied
}

type Choices = List<List<Person>> where it.size <= 3

test "the sheet has just what the company's screen shows" (
  steps: List<Step>,
  choices: Choices,
  gap: Length,
) {
  var source = "{drafts.source_of(steps)}\n\n# The end"
  for number, parts in choices {
    source.add("\nActor: A{number} = {parts.map(who => who.written).join(", ")}")
  }

  expect sheet_for(source, gap) == copied_from_screen(source, gap)
}

test "someone who walks in is hired, or else the sheet warns that they may have been missed" {
  (direction, sentence, below) = each(
    ("[ENTER CY, FOLLOWED BY BOB]", "3 actors for 3 parts", ""),
    ("[Enter CY, soldiers, etc. and BOB]", "2 actors for 3 parts", "Check the 1 flag first."),
  )
  source = "[Enter ANN]\nANN: Who?\n{direction}\n[Exeunt]\n[Enter BOB]\nBOB: Alone."
  expect sheet_for(source, 0).lines()[1..3] == ["{sentence}, with a gap of 0 words.", below]
}
