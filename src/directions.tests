import ./cast { Cast }
import ./doubts { Context }
import ./reading { outcome }
import ./roster { Roster }

// Describes each sentence in a few characters, with a ? if it's unclear. The direction follows a
// speech, in a script where no name is known.
fn moves(text: Str) -> Text {
  (nobody, known, speakers) = (Cast.new(), Roster.new([]), [cast.Id(0)])
  context = Context { cast: nobody, known, people: speakers, in_mind: [] }
  sentences = read(text, [])
  described = List.filled_by(sentences.size, at => {
    sentence = sentences[at]
    move: Text = match sentence.move {
      some(:enter(names)) => "+{names.join("+")}"
      some(:exit(names)) => "-{names.join("-")}"
      some(:exit_all_but(names)) => "keep({names.join(",")})"
      some(:exit_last_speaker) => "-speaker"
      none => ""
    }

    if doubts.is_unclear(text, sentence, sentences[at + 1..], context) { "{move}?" } else { move }
  })

  described.join("|")
}

test "the verb comes before or after the names" {
  expect moves("Enter VERA") == "+VERA"
  expect moves("Re-enter VERA, TOM and NED.") == "+VERA+TOM+NED"
  expect moves("VERA & TOM exit") == "-VERA-TOM"
  expect moves("After a pause, VERA enters with TOM") == "+VERA+TOM"
  expect moves("EXEUNT VERA AND TOM") == "-VERA-TOM"
}

test "a name may have several words" {
  expect moves("Enter MRS. PIKE and the FIRST GUARD") == "+MRS. PIKE+FIRST GUARD"
  expect moves("Enter GUARD 2, McDUFF and LEAR'S FOOL") == "+GUARD 2+McDUFF+LEAR'S FOOL"
  expect moves("Enter the Duke of York and Zoë, by the French windows") == "+Duke of York+Zoë"
  expect moves("Enter A and B") == "+A+B"
}

test "a description isn't a name" {
  expect moves("Enter VERA, wet, followed by TOM in a Panama hat") == "+VERA+TOM"
  expect moves("Enter VERA with TOM'S hat, looking for Ned") == "+VERA"
  expect moves(each("Enter GUARD #2—wet", "Enter GUARD #2: he is wet")) == "+GUARD #2"
  expect moves("Enter Vera, looking for Ned") == "+Vera"
  expect moves("Exit VERA, leaving NED (asleep) and TOM") == "-VERA?"
}

test "an exit needn't name anyone" {
  expect moves("Exit") == "-speaker" and moves("Exit, pursued by a bear") == "-speaker"
  expect moves(each("Exeunt", "Exeunt omnes.", "All exit", "Exeunt, singing")) == "keep()"
  expect moves("Exeunt all but VERA and TOM") == "keep(VERA,TOM)"
  expect moves("All exit except VERA") == "keep(VERA)"
}

test "before the verb, only the last list of names moves" {
  expect moves(each("VERA, TOM and NED all exit", "VERA with TOM, then NED exits"))
    == "-VERA-TOM-NED"
  expect moves(each("NED stands, VERA and TOM exit", "A door slams: VERA and TOM exit"))
    == "-VERA-TOM?"
  expect moves(each("Vera exits, Tom stays", "Tom stands, Vera exits")) == "-Vera?"
  expect moves("VERA EXITS, TOM STAYS") == "-VERA?"
}

test "after the verb, only a list that's led by with, followed by or pursued by moves" {
  expect moves(
    each(
      "VERA enters with TOM, NED, and PAT",
      "VERA enters with TOM and the NED, pursued by PAT",
      "VERA enters with a tray, followed by TOM in a hat, and NED & PAT as guards",
      "VERA enters with TOM, NED and PAT to wait",
      "VERA enters with TOM, NED and PAT, VERA leading",
      "VERA ENTERS WITH TOM, FOLLOWED BY NED AND PAT",
      "VERA ENTERS WITH TOM, PURSUED BY NED AND PAT",
    )
  ) == "+VERA+TOM+NED+PAT"
  expect moves(each("VERA exits, then TOM", "VERA exits, all but TOM follow")) == "-VERA?"
  expect moves(each("VERA exits with a sigh, TOM stays", "VERA exits, TOM stays with NED"))
    == "-VERA?"
}

test "that list ends where someone does something else" {
  ending = each(", NED watching", " and NED sits", ", NED and PAT remain", ", leaving NED, PAT")
  expect moves("VERA exits with TOM{ending}") == "-VERA-TOM?"
  expect moves("VERA exits with TOM and JO and NED and PAT stay") == "-VERA-TOM-JO?"
}

test "those who are left out of all never move in its place" {
  expect moves("All but VERA and TOM exit") == "keep(VERA,TOM)"
  expect moves("All except VERA exit") == "keep(VERA)"
  expect moves(each("Slowly, all but TOM exit", "All but TOM enter", "Everyone but Tom exits"))
    == "?"
  expect moves(each("TOM sits, all exit", "They all exit, TOM stays", "They all exit, except TOM"))
    == "?"
}

test "someone who is excepted never moves, even if the verb comes first" {
  opening = each("Exeunt", "Exeunt omnes", "Enter all")
  expect moves("{opening} {each("but", "except")} {each("TOM", "the DOCTOR and TOM")}") == "?"
}

test "a sentence that begins with its verb moves everyone whom it lists" {
  expect moves(each("Exit VERA and TOM sits", "Exit VERA, TOM stays")) == "-VERA-TOM"
}

test "after a leading verb, a list is clear only if no one is missing from it or excepted" {
  verb = each("Enter", "Exit", "Exeunt")
  first = each("", " VERA", " VERA and NED")
  link = each("and", "with", "followed by", "pursued by", "but", "except")
  last = each("TOM", "the DOCTOR", "TOM and PAT")
  described = moves("{verb}{first}{each("", ",")} {link} {last}")
  expect described.ends_with("?") == (first == "" or link == "but" or link == "except")
}

test "a stage isn't cleared without a flag if someone is excepted" {
  opening = each("Exeunt", "Exeunt all", "Exeunt omnes", "All exit", "Exeunt, singing")
  expect moves("{opening}{each("", ",")} {each("but", "except")} the maid").ends_with("?")
}

test "each sentence is read by itself" {
  expect moves("Exit TOM. A pause; enter DR. LOW!") == "-TOM||+DR. LOW"
  expect moves("") == ""
}

test "other business moves nobody" {
  expect moves(each("VERA sits", "TOM looks for the exit", "NED is about to exit")) == ""
}

test "what could be read two ways is unclear" {
  expect moves(each("Enter VERA, looking for TOM", "Enter VERA and Tom")) == "+VERA?"
  expect moves(each("Enter", "She exits", "Exit the maid", "Exit with TOM")) == "?"
  expect moves(each("Exit TOM as VERA enters", "A man enters", "Exeunt all but the maid")) == "?"
}

test "the sentences cover any text" (text: Text) {
  expect read(text, []).map(sentence => sentence.span.of(text)).join("") == text
}

test "a bystander doesn't move, and the direction is flagged" {
  direction =
    each("ANN exits, BOB stays.", "BOB stands, ANN exits.", "ANN exits and BOB sits down.")
  expect outcome("[Enter ANN and BOB]\n[{direction}]") == "BOB?"
  expect outcome("[Enter ANN]\n[CY enters, BOB waits outside.]") == "ANN & CY?"
}

test "those who are listed move together, with no flag" {
  both = "[Enter ANN and BOB]\n"
  together = each("ANN and BOB exit.", "ANN exits with BOB.", "ANN exits, followed by BOB.")
  expect outcome("{both}[{together}]") == ""
  expect outcome("{both}[{each("All but BOB exit", "Exit ANN. BOB sits.")}]") == "BOB"

  three = each("CY enters, followed by DI and EVE.", "Enter CY, DI and EVE laughing")
  expect outcome("{both}[{three}]") == "ANN & BOB & CY & DI & EVE"
}

test "someone who is named after all but isn't kept on stage" {
  ending = each(", ANN weeping", " with ANN", ", followed by ANN")
  expect outcome("[Enter ANN, BOB and CY]\n[All but BOB exit{ending}]") == "BOB?"
}

// The pieces of a sentence such as "GUS stands, ANN and BOB exit with DI, HAL stays".
type Few = Int where 1 <= it <= 3
data Bystanders { count: Few, link: Link, business: Business }
data Company { count: Few, lead: Lead, is_laughing: Bool }

table Link   | written: Str {
  comma      | ", "
  comma_and  | ", and "
  comma_then | ", then "
  only_and   | " and "
  dash       | "—"
}

table Business | of_one: Str         | of_several: Str {
  stay         | "stays"             | "stay"
  sit          | "sits down"         | "sit down"
  wait         | "waits by the door" | "wait by the door"
}

table Lead   | written: Str {
  along      | " with "
  comma_with | ", with "
  followed   | ", followed by "
  pursued    | " pursued by the "
  described  | ", weeping, followed by "
}

fn in_prose(names: [Str]) -> Text {
  if names is [only] { return only }
  "{names[..names.size - 1].join(", ")} and {names[names.size - 1]}"
}

fn Bystanders.clause(self, names: [Str]) -> Text {
  "{in_prose(names[..@count])} {if @count == 1 { @business.of_one } else { @business.of_several }}"
}

test "only those who are said to enter or exit move, and naming anyone else is flagged" (
  before: Bystanders?,
  count: Few,
  is_entrance: Bool,
  company: Company?,
  behind: Bystanders?,
) {
  everyone: List<Str> = [
    "ANN", "BOB", "CY", "DI", "EVE", "MRS PIKE", "GUS", "HAL", "GUARD 2", "JO", "KIT", "LEN",
  ]
  var movers = copy everyone[..count], sentence = ""
  if before is some(others) {
    // In "GUS waits by HAL and ANN exits", nothing shows where the movers begin.
    link = if others.link is :only_and { Link.comma_and } else { others.link }
    sentence.add("{others.clause(everyone[6..])}{link.written}")
  }

  sentence.add("{in_prose(movers)} {if is_entrance { "enter" } else { "exit" }}")
  if count == 1 { sentence.add("s") }
  if company is some(others) {
    movers.extend(everyone[3..3 + others.count])
    sentence.add("{others.lead.written}{in_prose(everyone[3..3 + others.count])}")
    if others.is_laughing { sentence.add(" laughing") }
  }

  if behind is some(others) {
    // Nor does anything show whether JO leaves in "with DI and JO, KIT and LEN stay".
    most = if company is none { 3 } else if others.link is :only_and { 1 } else { 2 }
    staying = Bystanders { ..others, count: min(others.count, most) }
    sentence.add("{others.link.written}{staying.clause(everyone[9..])}")
  }

  flag = if before is none and behind is none { "" } else { "?" }
  if is_entrance {
    expect outcome("[{sentence}.]") == "{movers.join(" & ")}{flag}"
  } else {
    left = everyone.filter(name => not movers.has(name))
    expect outcome("[Enter {everyone.join(", ")}]\n[{sentence}.]") == "{left.join(" & ")}{flag}"
  }
}

test "only those who are left out of all stay, and naming anyone else is flagged" (
  count: Few,
  says_except: Bool,
  company: Company?,
  behind: Bystanders?,
) {
  everyone: List<Str> = ["ANN", "BOB", "CY", "DI", "EVE", "MRS PIKE", "JO", "KIT", "LEN"]
  var sentence =
    "All {if says_except { "except" } else { "but" }} {in_prose(everyone[..count])} exit"
  if company is some(others) {
    sentence.add("{others.lead.written}{in_prose(everyone[3..3 + others.count])}")
  }

  if behind is some(others) {
    sentence.add("{others.link.written}{others.clause(everyone[6..])}")
  }

  flag = if company is none and behind is none { "" } else { "?" }
  expect outcome("[Enter {everyone.join(", ")}]\n[{sentence}.]")
    == "{everyone[..count].join(" & ")}{flag}"
}
