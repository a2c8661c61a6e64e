import ./cast { Cast }
import ./doubts { Context }
import ./roster { Roster }

// Describes each sentence in a few characters, with a ? if it's unclear. The direction follows a
// speech, in a script where no name is known.
fn moves(text: Str) -> Text {
  (nobody, known, speakers) = (Cast.new(), Roster.new([]), [cast.Id(0)])
  context = Context { cast: nobody, known, people: speakers, in_mind: [] }
  sentences = read(text, [])
  described = List.filled_by(sentences.size, at => {
    sentence = sentences[at]
    move: Text = match sentence.move {
      some(:enter(names)) => "+{names.join("+")}"
      some(:exit(names)) => "-{names.join("-")}"
      some(:exit_all_but(names)) => "keep({names.join(",")})"
      some(:exit_last_speaker) => "-speaker"
      none => ""
    }

    if doubts.is_unclear(text, sentence, sentences[at + 1..], context) { "{move}?" } else { move }
  })

  described.join("|")
}

test "the verb comes before or after the names" {
  expect moves("Enter VERA") == "+VERA"
  expect moves("Re-enter VERA, TOM and NED.") == "+VERA+TOM+NED"
  expect moves("VERA & TOM exit") == "-VERA-TOM"
  expect moves("After a pause, VERA enters with TOM") == "+VERA+TOM"
  expect moves("EXEUNT VERA AND TOM") == "-VERA-TOM"
}

test "a name may have several words" {
  expect moves("Enter MRS. PIKE and the FIRST GUARD") == "+MRS. PIKE+FIRST GUARD"
  expect moves("Enter GUARD 2, McDUFF and LEAR'S FOOL") == "+GUARD 2+McDUFF+LEAR'S FOOL"
  expect moves("Enter the Duke of York and Zoë, by the French windows") == "+Duke of York+Zoë"
  expect moves("Enter A and B") == "+A+B"
}

test "a description isn't a name" {
  expect moves("Enter VERA, wet, followed by TOM in a Panama hat") == "+VERA+TOM"
  expect moves("Enter VERA with TOM'S hat, looking for Ned") == "+VERA"
  expect moves(each("Enter GUARD #2—wet", "Enter GUARD #2: he is wet")) == "+GUARD #2"
  expect moves("Enter Vera, looking for Ned") == "+Vera"
  expect moves("Exit VERA, leaving NED (asleep) and TOM") == "-VERA?"
}

test "an exit needn't name anyone" {
  expect moves("Exit") == "-speaker" and moves("Exit, pursued by a bear") == "-speaker"
  expect moves(each("Exeunt", "Exeunt omnes.", "All exit", "Exeunt, singing")) == "keep()"
  expect moves("Exeunt all but VERA and TOM") == "keep(VERA,TOM)"
  expect moves("All exit except VERA") == "keep(VERA)"
}

test "before the verb, only the last list of names moves" {
  expect moves(each("VERA, TOM and NED all exit", "VERA with TOM, then NED exits"))
    == "-VERA-TOM-NED"
  expect moves(each("NED stands, VERA and TOM exit", "A door slams: VERA and TOM exit"))
    == "-VERA-TOM?"
  expect moves(each("Vera exits, Tom stays", "Tom stands, Vera exits")) == "-Vera?"
  expect moves("VERA EXITS, TOM STAYS") == "-VERA?"
}

test "after the verb, only a list that's led by with, followed by or pursued by moves" {
  expect moves(
    each(
      "VERA enters with TOM, NED, and PAT",
      "VERA enters with TOM and the NED, pursued by PAT",
      "VERA enters with a tray, followed by TOM in a hat, and NED & PAT as guards",
      "VERA enters with TOM, NED and PAT to wait",
      "VERA enters with TOM, NED and PAT, VERA leading",
      "VERA ENTERS WITH TOM, FOLLOWED BY NED AND PAT",
      "VERA ENTERS WITH TOM, PURSUED BY NED AND PAT",
    )
  ) == "+VERA+TOM+NED+PAT"
  expect moves(each("VERA exits, then TOM", "VERA exits, all but TOM follow")) == "-VERA?"
  expect moves(each("VERA exits with a sigh, TOM stays", "VERA exits, TOM stays with NED"))
    == "-VERA?"
}

test "that list ends where someone does something else" {
  ending = each(", NED watching", " and NED sits", ", NED and PAT remain", ", leaving NED, PAT")
  expect moves("VERA exits with TOM{ending}") == "-VERA-TOM?"
  expect moves("VERA exits with TOM and JO and NED and PAT stay") == "-VERA-TOM-JO?"
}

test "those who are left out of all never move in its place" {
  expect moves("All but VERA and TOM exit") == "keep(VERA,TOM)"
  expect moves("All except VERA exit") == "keep(VERA)"
  expect moves(each("Slowly, all but TOM exit", "All but TOM enter", "Everyone but Tom exits"))
    == "?"
  expect moves(each("TOM sits, all exit", "They all exit, TOM stays", "They all exit, except TOM"))
    == "?"
}

test "someone who is excepted never moves, even if the verb comes first" {
  opening = each("Exeunt", "Exeunt omnes", "Enter all")
  expect moves("{opening} {each("but", "except")} {each("TOM", "the DOCTOR and TOM")}") == "?"
}

test "a sentence that begins with its verb moves everyone whom it lists" {
  expect moves(each("Exit VERA and TOM sits", "Exit VERA, TOM stays")) == "-VERA-TOM"
}

test "after a leading verb, a list is clear only if no one is missing from it or excepted" {
  verb = each("Enter", "Exit", "Exeunt")
  first = each("", " VERA", " VERA and NED")
  link = each("and", "with", "followed by", "pursued by", "but", "except")
  last = each("TOM", "the DOCTOR", "TOM and PAT")
  described = moves("{verb}{first}{each("", ",")} {link} {last}")
  expect described.ends_with("?") == (first == "" or link == "but" or link == "except")
}

test "a stage isn't cleared without a flag if someone is excepted" {
  opening = each("Exeunt", "Exeunt all", "Exeunt omnes", "All exit", "Exeunt, singing")
  expect moves("{opening}{each("", ",")} {each("but", "except")} the maid").ends_with("?")
}

test "each sentence is read by itself" {
  expect moves("Exit TOM. A pause; enter DR. LOW!") == "-TOM||+DR. LOW"
  expect moves("") == ""
}

test "other business moves nobody" {
  expect moves(each("VERA sits", "TOM looks for the exit", "NED is about to exit")) == ""
}

test "what could be read two ways is unclear" {
  expect moves(each("Enter VERA, looking for TOM", "Enter VERA and Tom")) == "+VERA?"
  expect moves(each("Enter", "She exits", "Exit the maid", "Exit with TOM")) == "?"
  expect moves(each("Exit TOM as VERA enters", "A man enters", "Exeunt all but the maid")) == "?"
}

test "the sentences cover any text" (text: Text) {
  expect read(text, []).map(sentence => sentence.span.of(text)).join("") == text
}
