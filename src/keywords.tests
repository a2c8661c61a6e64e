import ./reading { after_direction, cast_of, flags, outcome, visit }

test "which words link a name to a move depends on where the verb is" {
  (direction, entered) = each(
    ("[Enter CY, then BOB]", "CY & BOB"),
    ("[CY followed by BOB enters]", "CY & BOB"),
    ("[CY enters, then BOB]", "CY?"),
    ("[CY enters, helped by BOB]", "CY?"),
    ("[CY enters with DI & Bob]", "CY & DI?"),
  )
  expect after_direction(direction) == "ANN & {entered}"
  expect flags(visit(direction)).size == entered.count("?")
}

test "reenter needs no hyphen" {
  expect outcome("[Enter ANN]\n[Exit ANN]\n{each("[ANN reenters.]", "[Reenter ANN]")}") == "ANN"
}

test "a direction is read the same way with the hyphen of re-enter and without it" {
  name = each("ANN", "Ann", "SAM JR.")
  sentence = each(
    "Re-enter {name} and BOB",
    "{name} re-enters with BOB",
    "{name} RE-ENTERS",
    "{name} re-enters...slowly",
    "{name} slowly re-enters",
    "{name} is about to re-enter",
    "Exit CY as {name} re-enters",
  )
  (hyphened, plain) = (sentence, sentence.replace("-", ""))
  ending = "]\n{name} (off): Hello."
  expect outcome("[{plain}{ending}") == outcome("[{hyphened}{ending}")
  expect cast_of("[{plain}{ending}") == cast_of("[{hyphened}{ending}")
}

test "FOLLOWED BY and PURSUED BY don't invent a part" {
  direction = each(
    "[ENTER CY, FOLLOWED BY BOB]",
    "[ENTER CY FOLLOWED BY BOB]",
    "[ENTER CY, PURSUED BY BOB]",
    "[Enter Cy, Followed By Bob]",
  )
  expect after_direction(direction) == "ANN & CY & BOB"
  expect cast_of(visit(direction)) == ["ANN", "CY", "BOB"] and flags(visit(direction)) == []
  expect outcome("[Enter ANN and BOB]\n[EXIT ANN, PURSUED BY BOB]") == ""
}

test "a direction moves the same people, with the same flags, when its own words are in capitals" {
  opening = each(
    "Enter DI",
    "Re-enter DI and EVE",
    "Exit ANN",
    "Exit",
    "Exeunt",
    "Exeunt all but ANN",
    "DI enters",
    "ANN and CY exit",
    "All but ANN exit",
  )
  link = each("and", "with", "followed by", "pursued by", "then", "but", "and followed by")
  direction = "{opening}{each("", ",")} {link} {each("BOB", "the DOCTOR and BOB")}"
  scene = "[Enter ANN, BOB, CY and DOCTOR]\nANN: Go.\n"
  (small, capitals) = ("{scene}[{direction}]", "{scene}[{direction.upper_ascii()}]")
  expect cast_of(capitals) == cast_of(small) and outcome(capitals) == outcome(small)
}
