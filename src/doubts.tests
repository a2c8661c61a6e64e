import ./drafts
import ./reading { after_direction, bracketed, flags, marks, outcome, visit }

test "an exit that may be someone else's is flagged" {
  scene = "[Enter ANN and BOB]\nANN: Go.\n"
  expect outcome("{scene}[BOB picks up his hat{each(".", ";")} Exits.]") == "BOB?"
  expect outcome("{scene}[Enter CY. Looks round. Exits.]") == "BOB & CY?"
  expect outcome("{scene}[{each("ANN picks up her hat", "Kisses BOB", "A pause")}. Exits.]")
    == "BOB"
}

test "an exit is flagged if its own words show that its list isn't who leaves" {
  scene = "[Enter ANN, BOB and CY]\nANN: Go.\n"
  expect outcome("{scene}[Exit {each("pursued by BOB", "and BOB follows")}]") == "ANN & CY?"
  expect outcome("{scene}[Exit ANN but BOB stays]") == "CY?"
  expect outcome("{scene}[Exeunt{each("", " all")}, except the maid]") == "?"
}

test "exiting and manet move nobody, and are flagged" {
  scene = "[Enter ANN and BOB]\nBOB: Hello.\n"
  expect outcome("{scene}ANN (exiting): Bye.") == "ANN & BOB?"
  expect outcome("{scene}[Exeunt. Manet BOB]") == "?"
}

const unread_moves = ["entering", "Exiting", "MANET", "manent", "re-entering", "reentering"]

test "wherever a direction has a word for a move that isn't read, it adds a flag and nothing else" {
  word = each(unread_moves)
  line = each(
    "[BOB, @]",
    "[@ BOB]",
    "[Exit ANN; @ BOB]",
    "ANN (@): Bye.",
    "ANN: Bye (@) now.",
    "ANN: Bye.\n(@)\nNow. [Exit]",
    "CY (off, @): Bye.",
    "CY (@) (off): Bye.",
    "CY (@; off) and ANN: Bye.",
  )
  scene = "[Enter ANN and BOB]\n"
  (written, usual) = (scene + line.replace("@", word), scene + line.replace("@", "sighing"))
  expect outcome(written) == "{outcome(usual)}?"
  expect drafts.play_from(written).words == drafts.play_from(usual).words
}

test "whatever mark touches such a word, it's flagged, but a longer word isn't" {
  (word, mark) = (each(unread_moves), each(marks() + ["\"", "'"]))
  expect outcome(bracketed("A pause {mark}{word}{mark} slowly")) == "?"
  if mark != "'" {
    expect outcome(bracketed("Slowly{mark}{word}{mark}sadly")) == "?"
  }

  expect outcome("[{each("Centering", "A permanent", "Manette")} chair]") == ""
}

test "a name in small letters is flagged if a move passes over it" {
  scene = "[Enter ANN and BOB]\nBOB: Hello.\n"
  expect outcome("{scene}[ANN exits, followed by Bob]") == "BOB?"
  expect outcome("{scene}[Exeunt, leaving Bob]") == "?"
  expect outcome("{scene}[ANN exits{each(" with Bob's hat", ", waving to Bob")}]") == "BOB"
  expect outcome("{scene}[Exit Ann and Bob]") == ""
}

// How someone is labeled, and how a direction may write that in small letters.
table Bystander | label: Str       | written: Str {
  plain         | "BOB"            | "Bob"
  titled        | "COL. PICKERING" | "Col. Pickering"
  with_article  | "THE DOCTOR"     | "the Doctor"
  numbered      | "GUARD 2"        | "Guard 2"
  ordinal       | "2nd GUARD"      | "2nd Guard"
  of_someone    | "LEAR'S FOOL"    | "Lear's Fool"
  of_somewhere  | "DUKE OF YORK"   | "Duke of York"
}

table Mention | written: Str         | is_linked: Bool {
  followed    | ", followed by"      | true
  seen        | ", unseen by"        | true
  along       | ", arguing with"     | true
  leaving     | ", leaving"          | true
  after_prop  | ", past a chair and" | true
  waving      | ", waving to"        | false
  not_direct  | ", followed by poor" | false
}

table Opening | written: Str         | left: Str? {
  verb_last   | "ANN exits"          | "CY"
  verb_first  | "Exit ANN"           | "CY"
  entrance    | "DI enters"          | "ANN & CY & DI"
  all_but     | "Exeunt all but ANN" | "ANN"
  no_move     | "ANN sits"           | none
}

table Ending | written: Str | is_possessive: Bool {
  nothing    | ""           | false
  stop       | "."          | false
  more       | " in tears"  | false
  owning     | "'s hat"     | true
  owning_dog | "’s Rover"   | true
}

type Introduction = speech | alias | unknown

test "a move that passes over a name is flagged exactly when it's linked to someone known" (
  opening: Opening,
  mention: Mention,
  who: Bystander,
  ending: Ending,
  introduction: Introduction,
) {
  line: Text = match introduction {
    :speech => "{who.label} (off): Hello."
    :alias => "Alias: {who.label} ="
    :unknown => ""
  }

  name = "{who.written}{ending.written}"
  source = "[Enter ANN and CY]\n[{opening.written}{mention.written} {name}]\n{line}"
  is_flagged = opening.left is not none
    and mention.is_linked
    and not ending.is_possessive
    and introduction is not :unknown
  expect outcome(source) == "{opening.left else "ANN & CY"}{if is_flagged { "?" } else { "" }}"
}

test "someone who moves isn't passed over, even if a speaker has part of their name" {
  speakers = "\nBOB (off): Hello.\nGUARD (off): Halt."
  expect outcome("[Enter {each("ANN and GUARD 2", "Ann with Guard 2")}]{speakers}")
    == "ANN & GUARD 2"
  expect outcome("[Enter ANN and BOB, led by Bob]{speakers}") == "ANN & BOB"
  expect outcome("[Enter Ann and Bob]\n[Exeunt all but Ann and Bob]{speakers}") == "ANN & BOB"
  expect outcome("[Enter ANN with Bob Smith's hat]{speakers}") == "ANN"
  expect outcome("[Enter GUARD 2, followed by Guard]{speakers}") == "GUARD 2?"
}

test "a list that's cut short by etc. or by dots is flagged" {
  direction = each(
    "[Enter CY, soldiers, etc. and BOB]",
    "[Enter CY... and BOB]",
    "[CY enters... followed by BOB]",
    "[Enter CY at 9 p.m. with BOB]",
  )
  expect after_direction(direction) == "ANN & CY?"
  expect flags(visit(direction)) == ["3: it isn't clear who enters or exits"]
}

test "dots that cut no list short aren't flagged" {
  expect after_direction(
    each("[Enter CY, soldiers, etc., and BOB]", "[Enter CY... and BOB enters]")
  ) == "ANN & CY & BOB"
  expect after_direction(each("[Enter CY. With a sigh, ANN sits.]", "[Enter CY... and sits]"))
    == "ANN & CY"
}

table Stop   | written: Str | is_full_stop: Bool {
  one        | ". "         | true
  dots       | "... "       | true
  spaced     | " . . . "    | true
  both_sides | "... ..."    | true
  et_cetera  | ", etc. "    | true
  italic     | ", _etc._ "  | true
  wrapped    | "...\n"      | true
  semicolon  | "; "         | false
  cry        | "! "         | false
}

table Sequel | written: Str  | carries_on: Bool {
  also       | "and"         | true
  sign       | "&"           | true
  along      | "with"        | true
  followed   | "followed by" | true
  pursued    | "pursued by"  | true
  capital    | "And"         | false
  capitals   | "FOLLOWED BY" | false
  longer     | "without"     | false
  not_by     | "followed to" | false
  later      | "then"        | false
}

table Remainder | written: Str             | is_dropped: Bool {
  name          | "BOB"                    | true
  described     | "a dog, and the old BOB" | true
  titled        | "Col. PICKERING"         | true
  small         | "Bob"                    | false
  owner         | "BOB'S hat"              | false
  nobody        | "a sigh"                 | false
  near_verb     | "BOB by the exit"        | false
}

test "a move is flagged exactly when a full stop cuts its list off from someone in capitals" (
  opening: Opening,
  stop: Stop,
  sequel: Sequel,
  remainder: Remainder,
) {
  direction = "{opening.written}{stop.written}{sequel.written} {remainder.written}"
  source = "[Enter ANN and CY]\n[{direction}]\nAlias: COL. PICKERING ="
  is_flagged =
    opening.left is not none and stop.is_full_stop and sequel.carries_on and remainder.is_dropped
  expect outcome(source) == "{opening.left else "ANN & CY"}{if is_flagged { "?" } else { "" }}"
}
