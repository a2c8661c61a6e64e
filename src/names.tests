// Tests that a name means the same character in a label, a direction and a speech.
import ./drafts
import ./reading { cast_of, outcome }

test "a full stop in a speaker's name doesn't end a sentence" {
  source = "[J. ALFRED enters.]\nJ ALFRED: Hello.\n[Exit J. ALFRED. Enter ANN.]"
  expect cast_of(source) == ["J. ALFRED", "ANN"] and outcome(source) == "ANN"
  expect outcome("[COL. PICKERING enters.]\nCOL. PICKERING: Good morning.") == "COL. PICKERING"
}

test "a speaker's name stays whole when only some of it is in capitals" {
  speaker = each("J. Alfred", "J Alfred", "J. ALFRED")
  direction = each("Enter Ann and J. Alfred.", "Ann enters with J Alfred", "Ann and J.Alfred enter")
  source = "[{direction}]\n{speaker}: Hello."
  expect cast_of(source).size == 2 and outcome(source) == cast_of(source).join(" & ")
  expect outcome("[Col. PICKERING enters with ANN]\nCOL. PICKERING: Hello.")
    == "COL. PICKERING & ANN"
}

test "a speaker's name may begin with a number, or have with in it" {
  name = each("1st GUARD", "2 WITCH", "WOMAN WITH DOG")
  expect outcome("[Enter ANN]\nANN: Who's there?\n[Enter {name}]\n{name}: Me.")
    == "ANN & {name.upper_ascii()}"
}

// The ways to write the words of one name, as in "J. R. EWING", "J.R.EWING" and "JR EWING".
data Spelling { breaks: [Break; 3], joins_initials: Bool, ends_in_stop: Bool }

table Break      | written: Str {
  space          | " "
  stop_and_space | ". "
  stop           | "."
}

table FullName  | spaced: Str        | is_abbreviated_last: Bool {
  title         | "LT COL PICKERING" | false
  initial       | "J ALFRED"         | false
  initials      | "J R EWING"        | false
  like_article  | "A J COOK"         | false
  middle        | "ÉMILE É O'NEIL"   | false
  numbered      | "P C 49"           | false
  only_initials | "J R"              | true
  junior        | "SAM DAVIS JR"     | true
}

fn Spelling.of(self, name: FullName) -> Text {
  parts = name.spaced.words().list()
  var written = ""
  for at, part in parts {
    if at > 0 and not (@joins_initials and part.size == 1 and parts[at - 1].size == 1) {
      written.add(@breaks[at - 1].written)
    }

    written.add(part)
  }

  if @ends_in_stop and name.is_abbreviated_last { written.add(".") }
  written
}

table Wording  | before: Str      | after: Str {
  verb_first   | "Enter "         | " and ANN"
  verb_last    | ""               | " enters with ANN"
  among_others | "A bell. Enter " | "; ANN enters. BOB sits"
  in_capitals  | ""               | " AND ANN ENTER"
}

test "someone is the same character in a direction, whatever full stops their name has" (
  name: FullName,
  labeled: Spelling,
  entering: Spelling,
  leaving: Spelling,
  wording: Wording,
  is_silent: Bool,
) {
  line: Text = if is_silent { "Alias: {labeled.of(name)} =" } else { "{labeled.of(name)}: Hello." }
  arrival = "[{wording.before}{entering.of(name)}{wording.after}]\n{line}\n"
  expect cast_of(arrival).size == 2 and outcome(arrival) == cast_of(arrival).join(" & ")

  departure = "{arrival}[Exit {leaving.of(name).trim_suffix(".")}. ANN sits.]"
  expect cast_of(departure).size == 2 and outcome(departure) == "ANN"
}

test "someone is named in a speech, whatever full stops their name has" (
  name: FullName,
  labeled: Spelling,
  spoken: Spelling,
  is_possessive: Bool,
) {
  written = spoken.of(name).trim_suffix(".")
  speech = "Ask {written}{if is_possessive { "'s" } else { "" }} now."
  play = drafts.play_from("Alias: {labeled.of(name)} =\nANN (off): {speech}")
  :speech(said) = play.beats[0].cue.action else panic("the first cue is a speech")
  expect said.mentions.map(mention => mention.who) == [0]
  expect said.mentions[0].span.of(play.beats[0].cue.text).trim_suffix("'s") == written
  expect play.beats[0].presence(0) is :talked_about
}

table NamePiece | written: Str {
  word          | "GUARD"
  other_word    | "DOG"
  number        | "2"
  ordinal       | "3rd"
  linking       | "WITH"
  article       | "THE"
  everyone      | "ALL"
  particle      | "of"
}

test "whatever words a speaker's name is made of, it's the same in a direction" {
  (one, other) = (each(NamePiece.all).written, each(NamePiece.all).written)
  name = each("{one} {other} MAN", "OLD {one} {other} MAN")
  wording = each(Wording.all)
  arrival = "[{wording.before}{name}{wording.after}]\nANN: Hello.\n{name}: Hello.\n"
  expect cast_of(arrival).size == 2 and outcome(arrival) == cast_of(arrival).join(" & ")
  expect outcome("{arrival}[Exit {name}]") == "ANN"
}
