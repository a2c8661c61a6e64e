import ./drafts { Person, Step }
import ./reading { after_direction, cast_of, flags, outcome, visit }

fn stages(source: Str) -> List<Text> {
  play = drafts.play_from(source)
  play.beats.map(beat => beat.on_stage.map(who => play.name(who)).join(""))
}

test "entrances and exits change the stage, and a heading doesn't" {
  expect stages("[Enter B and C]\n[Enter A]\n# Two\n[Exit C]\n[Exeunt all but A]\n[Exeunt]")
    == ["BC", "BCA", "BCA", "BA", "A", ""]
}

test "a line from someone who hasn't entered, or has left, is flagged" {
  expect flags("A: Early\n[Enter A]\nA: In time [Exit]\nand late\nA and B: Oh") == [
    "1: A speaks but isn't on stage",
    "4: A speaks but isn't on stage",
    "5: A speaks but isn't on stage",
    "5: B speaks but isn't on stage",
  ]
}

test "a line that's marked offstage isn't flagged" {
  expect flags("A (offstage): Coming! [Enter A] Here I am.") == []
}

test "a mark excuses the name before it, or everyone if that's the last" {
  marks = [each(false, true), each(false, true), each(false, true)]
  names = ["ANN", "MRS PIKE", "CY"]
  link = each(", ", " and ", " & ", "/")
  label = List.filled_by(3, at => "{names[at]}{if marks[at] { " (off)" } else { "" }}")
  unmarked = [0, 1, 2].filter(at => not marks[at] and not marks[2])
  expect flags("{label.join(link)}: Help")
    == unmarked.map(at => "1: {names[at]} speaks but isn't on stage")
}

test "speaking doesn't bring anyone on" { expect stages("A: One\nB (offstage): Two") == ["", ""] }

test "moves that can't happen are flagged" {
  source = "[Enter A]\n[Enter A]\n[Exit B]\n[Exeunt all but A and B]\n[She exits]"
  expect stages(source) == ["A", "A", "A", "A", "A"]
  expect flags(source) == [
    "2: A enters but is already on stage",
    "3: B exits but isn't on stage",
    "4: B stays but isn't on stage",
    "5: it isn't clear who enters or exits",
  ]
}

test "beats are measured in spoken words" {
  play = drafts.play_from("[Enter A]\nA: One (slowly) two\n[A long pause]\nB (off): Three")
  expect play.beats.map(beat => (beat.start, beat.end)) == [(0, 0), (0, 2), (2, 2), (2, 3)]
  expect play.words == 3
}

test "a drawn play has the stages, speakers and flags that it was written with" (
  steps: List<Step>,
) {
  beats = drafts.play_of(steps).beats
  events = drafts.events_of(steps)
  expect beats.size == events.size
  for at, event in events {
    beat = beats[at]
    expect (beat.cue.line, beat.start, beat.end) == (event.line, event.start, event.end())
    expect beat.on_stage.map(who => Person.all[who]) == event.on_stage
    expect beat.cue.problem == if event.is_unclear { :unclear_move } else { none }
    expect beat.flags.size == event.flag_count()
    for who in Person.all {
      speaks = event.speakers.has(who)
      expect (beat.presence(Int(who)) is :speaking | :calling) == speaks
      expect beat.flags.has(:speaks_unentered(Int(who)))
        == (speaks and not event.offstage.has(who) and not event.on_stage.has(who))
    }
  }
}

test "a bystander doesn't move, and the direction is flagged" {
  direction =
    each("ANN exits, BOB stays.", "BOB stands, ANN exits.", "ANN exits and BOB sits down.")
  expect outcome("[Enter ANN and BOB]\n[{direction}]") == "BOB?"
  expect outcome("[Enter ANN]\n[CY enters, BOB waits outside.]") == "ANN & CY?"
}

test "those who are listed move together, with no flag" {
  both = "[Enter ANN and BOB]\n"
  together = each("ANN and BOB exit.", "ANN exits with BOB.", "ANN exits, followed by BOB.")
  expect outcome("{both}[{together}]") == ""
  expect outcome("{both}[{each("All but BOB exit", "Exit ANN. BOB sits.")}]") == "BOB"

  three = each("CY enters, followed by DI and EVE.", "Enter CY, DI and EVE laughing")
  expect outcome("{both}[{three}]") == "ANN & BOB & CY & DI & EVE"
}

test "which words link a name to a move depends on where the verb is" {
  (direction, entered) = each(
    ("[Enter CY, then BOB]", "CY & BOB"),
    ("[CY followed by BOB enters]", "CY & BOB"),
    ("[CY enters, then BOB]", "CY?"),
    ("[CY enters, helped by BOB]", "CY?"),
    ("[CY enters with DI & Bob]", "CY & DI?"),
  )
  expect after_direction(direction) == "ANN & {entered}"
  expect flags(visit(direction)).size == entered.count("?")
}

test "someone who is named after all but isn't kept on stage" {
  ending = each(", ANN weeping", " with ANN", ", followed by ANN")
  expect outcome("[Enter ANN, BOB and CY]\n[All but BOB exit{ending}]") == "BOB?"
}

test "reenter needs no hyphen" {
  expect outcome("[Enter ANN]\n[Exit ANN]\n{each("[ANN reenters.]", "[Reenter ANN]")}") == "ANN"
}

// The pieces of a sentence such as "GUS stands, ANN and BOB exit with DI, HAL stays".
type Few = Int where 1 <= it <= 3
data Bystanders { count: Few, link: Link, business: Business }
data Company { count: Few, lead: Lead, is_laughing: Bool }

table Link   | written: Str {
  comma      | ", "
  comma_and  | ", and "
  comma_then | ", then "
  only_and   | " and "
  dash       | "—"
}

table Business | of_one: Str         | of_several: Str {
  stay         | "stays"             | "stay"
  sit          | "sits down"         | "sit down"
  wait         | "waits by the door" | "wait by the door"
}

table Lead   | written: Str {
  along      | " with "
  comma_with | ", with "
  followed   | ", followed by "
  pursued    | " pursued by the "
  described  | ", weeping, followed by "
}

fn in_prose(names: [Str]) -> Text {
  if names is [only] { return only }
  "{names[..names.size - 1].join(", ")} and {names[names.size - 1]}"
}

fn Bystanders.clause(self, names: [Str]) -> Text {
  "{in_prose(names[..@count])} {if @count == 1 { @business.of_one } else { @business.of_several }}"
}

test "only those who are said to enter or exit move, and naming anyone else is flagged" (
  before: Bystanders?,
  count: Few,
  is_entrance: Bool,
  company: Company?,
  behind: Bystanders?,
) {
  everyone: List<Str> = [
    "ANN", "BOB", "CY", "DI", "EVE", "MRS PIKE", "GUS", "HAL", "GUARD 2", "JO", "KIT", "LEN",
  ]
  var movers = copy everyone[..count], sentence = ""
  if before is some(others) {
    // In "GUS waits by HAL and ANN exits", nothing shows where the movers begin.
    link = if others.link is :only_and { Link.comma_and } else { others.link }
    sentence.add("{others.clause(everyone[6..])}{link.written}")
  }

  sentence.add("{in_prose(movers)} {if is_entrance { "enter" } else { "exit" }}")
  if count == 1 { sentence.add("s") }
  if company is some(others) {
    movers.extend(everyone[3..3 + others.count])
    sentence.add("{others.lead.written}{in_prose(everyone[3..3 + others.count])}")
    if others.is_laughing { sentence.add(" laughing") }
  }

  if behind is some(others) {
    // Nor does anything show whether JO leaves in "with DI and JO, KIT and LEN stay".
    most = if company is none { 3 } else if others.link is :only_and { 1 } else { 2 }
    staying = Bystanders { ..others, count: min(others.count, most) }
    sentence.add("{others.link.written}{staying.clause(everyone[9..])}")
  }

  flag = if before is none and behind is none { "" } else { "?" }
  if is_entrance {
    expect outcome("[{sentence}.]") == "{movers.join(" & ")}{flag}"
  } else {
    left = everyone.filter(name => not movers.has(name))
    expect outcome("[Enter {everyone.join(", ")}]\n[{sentence}.]") == "{left.join(" & ")}{flag}"
  }
}

test "only those who are left out of all stay, and naming anyone else is flagged" (
  count: Few,
  says_except: Bool,
  company: Company?,
  behind: Bystanders?,
) {
  everyone: List<Str> = ["ANN", "BOB", "CY", "DI", "EVE", "MRS PIKE", "JO", "KIT", "LEN"]
  var sentence =
    "All {if says_except { "except" } else { "but" }} {in_prose(everyone[..count])} exit"
  if company is some(others) {
    sentence.add("{others.lead.written}{in_prose(everyone[3..3 + others.count])}")
  }

  if behind is some(others) {
    sentence.add("{others.link.written}{others.clause(everyone[6..])}")
  }

  flag = if company is none and behind is none { "" } else { "?" }
  expect outcome("[Enter {everyone.join(", ")}]\n[{sentence}.]")
    == "{everyone[..count].join(" & ")}{flag}"
}

test "a direction is read the same way with the hyphen of re-enter and without it" {
  name = each("ANN", "Ann", "SAM JR.")
  sentence = each(
    "Re-enter {name} and BOB",
    "{name} re-enters with BOB",
    "{name} RE-ENTERS",
    "{name} re-enters...slowly",
    "{name} slowly re-enters",
    "{name} is about to re-enter",
    "Exit CY as {name} re-enters",
  )
  (hyphened, plain) = (sentence, sentence.replace("-", ""))
  ending = "]\n{name} (off): Hello."
  expect outcome("[{plain}{ending}") == outcome("[{hyphened}{ending}")
  expect cast_of("[{plain}{ending}") == cast_of("[{hyphened}{ending}")
}

test "FOLLOWED BY and PURSUED BY don't invent a part" {
  direction = each(
    "[ENTER CY, FOLLOWED BY BOB]",
    "[ENTER CY FOLLOWED BY BOB]",
    "[ENTER CY, PURSUED BY BOB]",
    "[Enter Cy, Followed By Bob]",
  )
  expect after_direction(direction) == "ANN & CY & BOB"
  expect cast_of(visit(direction)) == ["ANN", "CY", "BOB"] and flags(visit(direction)) == []
  expect outcome("[Enter ANN and BOB]\n[EXIT ANN, PURSUED BY BOB]") == ""
}

test "a direction moves the same people, with the same flags, when its own words are in capitals" {
  opening = each(
    "Enter DI",
    "Re-enter DI and EVE",
    "Exit ANN",
    "Exit",
    "Exeunt",
    "Exeunt all but ANN",
    "DI enters",
    "ANN and CY exit",
    "All but ANN exit",
  )
  link = each("and", "with", "followed by", "pursued by", "then", "but", "and followed by")
  direction = "{opening}{each("", ",")} {link} {each("BOB", "the DOCTOR and BOB")}"
  scene = "[Enter ANN, BOB, CY and DOCTOR]\nANN: Go.\n"
  (small, capitals) = ("{scene}[{direction}]", "{scene}[{direction.upper_ascii()}]")
  expect cast_of(capitals) == cast_of(small) and outcome(capitals) == outcome(small)
}
