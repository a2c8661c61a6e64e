// Tests of a speaker's label, from the script's lines through to its cues and flags.
import ./app { App }
import ./doubling
import ./drafts
import ./reading { flags, gist, outline, visit }
import ./script { parse }
import ./sheet

// Returns the words that ANN and BOB say, and whether they can double with no gap.
fn ann_and_bob(source: Str) -> (Int, Int, Bool) {
  play = drafts.play_from(source)
  ids = ["ANN", "BOB"].map(name => play.cast.find(name) else panic("there's no {name}"))
  said = ids.map(who => play.beats.sum(beat => if beat.presence(who) is :speaking | :calling {
    beat.cue.words()
  } else {
    0
  }))

  (said[0], said[1], doubling.verdict(play, ids[0], ids[1], 0) is :can_double(_))
}

test "a label whose manner is wrapped keeps its speech" {
  label = each(
    "BOB (looking round the door, and not\nliking what he sees)",
    "BOB (looking round the door,\nand not liking\nwhat he sees)",
    "BOB [looking round the door, and not\n  liking what he sees]",
  )
  (blank, line) = each(("", 3), ("\n", 4))
  source = visit("{blank}{label}: Only me.")
  expect flags(source) == ["{line}: BOB speaks but isn't on stage"]
  expect ann_and_bob(source) == (5, 3, false)
}

test "a wrapped manner may mark its line as offstage" {
  source = visit("BOB (calling from the garden,\noffstage): Only me.")
  expect flags(source) == [] and ann_and_bob(source) == (5, 3, false)
}

test "wrapped brackets with no colon after them, or on an indented line, go on with a speech" {
  source = visit(each("BOB (my oldest\nfriend) is late.", "  BOB (my oldest\n  friend): is late."))
  expect flags(source) == [] and ann_and_bob(source) == (8, 1, true)
}

test "an indented label is read on one line, and goes on with the speech above if it's wrapped" {
  (whole, wrapped) = (visit("  BOB (very low): Hi"), visit("  BOB (very\n  low): Hi"))
  expect flags(whole) == ["3: BOB speaks but isn't on stage"]
  expect sheet.text(App.open(whole, 0)).contains("\n2 actors for 2 parts,")
  expect flags(wrapped) == [] and ann_and_bob(wrapped) == (7, 1, true)
  expect sheet.text(App.open(wrapped, 0)).contains("\n1 actor for 2 parts,")
}

test "the lines below a wrapped label keep their numbers, even if it has no words" {
  source = visit("BOB (very\nlow):\n[Enter CY]\n[Exit DI]")
  expect flags(source) == ["3: BOB speaks but isn't on stage", "6: DI exits but isn't on stage"]
  expect drafts.play_from(source).words == 6
}

// Each ~ is a space where the line may be wrapped. Those that can't be read are flagged.
table Label    | written: Str                           | is_read: Bool {
  round        | "BOB (looking~round~the door)"         | true
  square       | "BOB [looking~round~the door]"         | true
  small        | "Bob (looking~round)"                  | true
  nested       | "BOB (low~(very~low)~[or not)"         | true
  with_colon   | "BOB (aside:~to~ANN: low)"             | true
  like_heading | "BOB (from~#2~next door)"              | true
  offstage     | "BOB (calling~from~offstage)"          | true
  two_manners  | "BOB (very~low) [off~stage]"           | true
  two_speakers | "BOB (low,~off) and CY (very~loudly)"  | true
  entering     | "BOB (entering~the~room)"              | true
  moving       | "BOB (Enter~ANN.~Enter~BOB)"           | true
  stranger     | "Man in Black (looking~round)"         | false
  laughing     | "BOB, laughing (very~loudly) and long" | false
}

table Wrap  | written: Str {
  none_here | " "
  plain     | "\n"
  hanging   | " \n    "
  noted     | "\n// BOB: (a note\n"
}

table Context  | above: Str                            | indent: Str {
  top          | ""                                    | ""
  speech       | "ANN: Well?\n"                        | ""
  blank        | "ANN: Well?\n\n"                      | ""
  direction    | "ANN: Well?\n[A knock]\n"             | ""
  heading      | "# One\n"                             | "  "
  unclosed     | "ANN: Well (she\nwaits [and (waits\n" | ""
  all_indented | "  ANN: Well?\n"                      | "  "
}

test "a label that's wrapped inside its brackets is read as if it were on one line" (
  label: Label,
  wraps: [Wrap; 3],
  context: Context,
) {
  var wrapped = ""
  for at, piece in label.written.split('~').list() {
    wrapped.add(if at == 0 { piece } else { "{wraps[at - 1].written}{piece}" })
  }

  // Notes make up the lines that were lost.
  start = "{context.above}{context.indent}"
  notes = "//\n".repeat(wrapped.count("\n"))
  rest = "Only me. [Exit BOB]\nBOB: Gone."
  (source, flat) = (
    "{start}{wrapped}: It's me.\n{rest}",
    "{start}{label.written.replace("~", " ")}: It's me.\n{notes}{rest}",
  )
  expect gist(source) == gist(flat)

  // An indented label has to be in capitals.
  if label.is_read and (context.indent == "" or label is not :small) {
    expect outline(source) == outline(flat)
    expect parse(source).cues.map(cue => cue.text)
      == parse(flat.replace("//\n", "")).cues.map(cue => cue.text)
  }
}

test "brackets that a blank line or another label interrupts don't make a label" {
  expect outline("ANN: So\nBOB (looking\n\nround): Me")
    == ["1 ANN says 2", "2 business: open_bracket", "4 business: no_speaker"]
  expect outline("ANN: So\nbut (she\nBOB: a) or b: no")
    == ["1 ANN says 2", "2 business: open_bracket", "3 BOB says 4"]
}

test "a label that has only a direction under it is flagged" {
  source = visit("BOB:\n{each("[He stares at her.]", "(He stares at her.)")}")
  expect flags(source) == ["3: BOB speaks but isn't on stage"]
  expect ann_and_bob(source) == (5, 1, false)
}

test "someone may enter between their label and their words" {
  source = visit("BOB:\n[Enter BOB]\nOnly me.")
  expect flags(source) == [] and ann_and_bob(source) == (5, 3, false)
}

table DumbShow | written: Str                  | moves_speaker: Bool {
  business     | "[He stares.]"                | false
  wrapped      | "(He stares\nat her.)"        | false
  two          | "[He stares.]\n[She stares.]" | false
  with_dots    | "[He stares.]\n..."           | false
  then_exit    | "[He stares.]\n[Exit]"        | false
  unclosed     | "[He stares."                 | false
  unclear      | "[A man enters]"              | false
  entrance     | "[Enter CY]"                  | false
  exit         | "[Exit ANN]"                  | false
  exeunt       | "[Exeunt]"                    | false
  own_exit     | "[Exit]"                      | true
  own_entrance | "[A knock. Enter BOB]"        | true
}

test "a label with no words is a line wherever its directions are, unless they move its speaker" {
  (shown, space) = (each(DumbShow.all), each(" ", "\n", "\n  ", "\n\n", "\n// A note\n"))
  (people, is_absent) = each(("ANN", true), ("ANN and BOB", false))
  source = "[Enter {people}]\nANN: Who is there?\nBOB:{space}{shown.written}"
  lines = drafts.play_from(source).beats.filter(beat => beat.cue.action is :speech(_))
  expect lines.map(beat => beat.cue.line) == if shown.moves_speaker { [2] } else { [2, 3] }
  expect flags(source).has("3: BOB speaks but isn't on stage")
    == (is_absent and not shown.moves_speaker)
}

test "a label with no words is a line for just those whom its direction doesn't move" {
  source = visit("BOB and CY: [Enter CY]")
  expect outline(source)[2..5] == ["3 BOB says 0", "3 enter CY", "4 ANN says 2"]
  expect flags(source) == ["3: BOB speaks but isn't on stage"]
  expect sheet.text(App.open(source, 0)).contains("New 1: +ANN\n\nNew 2: +BOB, +CY\n")
}

test "a label with no words may be marked offstage after its direction" {
  expect flags("BOB:\n{each("[A bell]", "[Enter CY]")}\n(offstage)") == []
}

test "a label that can't be read is flagged, in the speech that it falls into" {
  label = each("BOB, offstage", "BOB to ANN", "Bob and Cy", "(A pause) BOB")
  expect outline("[Enter ANN, BOB and CY]\nANN: Well?\n{label}: Hello")[1]
    .ends_with(": unread_label")
}

test "a stranger's label is flagged too, unless it's indented" {
  scene = "[Enter BOB]\nBOB: Hi.\n"
  (line, count) = each(("Man in Black: Hello.", 5), ("2nd Guard: Hello.", 4))
  expect outline("{scene}{line}") == ["1 enter BOB", "2 BOB says {count}: unread_label"]
  expect outline("{scene}  {line}") == ["1 enter BOB", "2 BOB says {count}"]
  expect outline("{scene}I tell you this: go.") == ["1 enter BOB", "2 BOB says 6"]
}

table Extra | written: Str {
  nothing   | ""
  manner    | " (low)"
  comma     | ", laughing"
  hearer    | " to ANN"
  bare      | " offstage"
  dash      | " — sadly"
  joined    | " and Cy"
}

test "a line that begins with a name in capitals and has a colon is theirs, or is flagged" (
  extras: [Extra; 2],
  has_direction: Bool,
  is_interrupted: Bool,
) {
  label =
    "{if has_direction { "[Enter CY] " } else { "" }}BOB{extras[0].written}{extras[1].written}"
  above = "[Enter ANN and BOB]\nANN: Well?{if is_interrupted { "\n[A bell]\nWell?" } else { "" }}"
  cues = parse("{above}\n{label}: Hello\n[Exeunt]").cues
  cue = cues.first_where(cue => cue.text.ends_with("Hello")) else panic("the word was lost")
  is_his = cue.action is :speech(speech) and speech.speakers.has(1)
  expect is_his == (cue.problem is none)
  expect cues.count(other => other.problem is not none) <= 1
}

test "a speech's own colon isn't flagged, nor is any that's indented" {
  line = each(
    "Bob, I told you: no",
    "I used to work for the BBC: no",
    "At 9:30PM",
    "Ask BOB (he said: no)",
    "  Bob and Ann: no",
  )
  expect parse("[Enter ANN and BOB]\nANN: Well?\n{line}").cues.all(cue => cue.problem is none)
}

// None of these names a character.
table LeadWord | written: Str | is_capitalized: Bool {
  small        | "in"         | false
  capitalized  | "Black"      | true
  accented     | "Élan"       | true
  capitals     | "BBC"        | true
  ordinal      | "2nd"        | false
  number       | "3"          | false
}

type LeadWords = List<LeadWord> where 1 <= it.size <= 7

table Setting  | before: Str       | after: Str | is_taken_in: Bool {
  under        | ""                | ""         | true
  under_noise  | "[A bell]\n"      | ""         | true
  under_aside  | "(to\nhimself)\n" | ""         | true
  indented     | "  "              | ""         | false
  in_direction | "[A sign says\n"  | "]"        | false
  in_aside     | "(reading\n"      | ") Well."  | false
}

test "a line that's taken into a speech is flagged exactly when it's shaped like a label" (
  rest: LeadWords,
  has_manner: Bool,
  setting: Setting,
) {
  // Its small first word keeps it from being a label that can be read.
  lead = [LeadWord.small] + rest
  label = lead.map(word => word.written).join(" ") + if has_manner { " (to us all)" } else { "" }
  cues = parse("[Enter BOB]\nBOB: Hi.\n{setting.before}{label}: Hello{setting.after}").cues
  is_like_label = setting.is_taken_in and lead.size <= 5 and lead[lead.size - 1].is_capitalized
  flagged = cues.filter(cue => cue.problem is not none)
  expect flagged.size == if is_like_label { 1 } else { 0 }
  expect flagged.all(cue => cue.problem == :unread_label and cue.text.ends_with("Hello"))
  if setting.after == "" { expect cues.sum(cue => cue.words()) == lead.size + 2 }
}
