import ./drafts { Step }
import ./reading { gist, named, outline }

test "a short scene" {
  source = """
    Title: Rain
    # One
    [Night. Enter VERA with Mrs Pike's cat.
    Enter TOM.]
    VERA: Who's there? (she listens)
    Anyone?
    [A crash]
    Tom!
    [Exeunt]
    """
  expect parse(source).title == "Rain"
  expect outline(source) == [
    "2 heading", "3 business", "3 enter VERA", "4 enter TOM", "5 VERA says 3", "7 business",
    "8 VERA says 1", "9 keep ",
  ]
}

test "an exit in the middle of a speech cuts it in two" {
  expect outline("TOM: I'm going. (Exit) I've gone.")
    == ["1 TOM says 2", "1 exit TOM", "1 TOM says 2"]
  expect outline("TOM: Bye [Exit].") == ["1 TOM says 1", "1 exit TOM", "1 business"]
  expect outline("TOM: [Exit]") == ["1 exit TOM"]
}

test "a name's full stop is kept in a direction that's inside a speech" {
  expect outline("ANN: Go. [J.R. exits] Good.\nJ.R. (off): Bye")
    == ["1 ANN says 1", "1 exit J.R.", "1 ANN says 1", "2 J.R. calls 1"]
}

test "a speech may have two speakers, or no words" {
  expect outline("TOM and VERA and TOM: No!\nNED: ...\nNED:")
    == ["1 TOM+VERA says 1", "2 NED says 0", "3 NED says 0"]
}

test "what can't be understood is kept, with its problem" {
  expect outline("Once upon a time") == ["1 business: no_speaker"]
  expect outline("[Exit]") == ["1 business: unclear_move"]
  expect outline("[Enter TOM, looking for VERA]") == ["1 enter TOM: unclear_move"]
  expect outline("TOM: Yes (he\nlies\n\n  I did")
    == ["1 TOM says 1", "1 business: open_bracket", "4 TOM says 2"]
}

test "a note doesn't end a direction" {
  expect outline("[Enter TOM\n// or Ned?\nand VERA]") == ["1 enter TOM+VERA"]
  expect outline("TOM: Yes (he\n// cut?\nlies) I did") == ["1 TOM says 3"]
}

test "under a speech, # before a digit is spoken, and before a word it's a heading" {
  scene = "[Enter BOB]\nBOB: We are\n"
  expect outline("{scene}{each("", "  ")}#1 in town.") == ["1 enter BOB", "2 BOB says 5"]
  expect outline("{scene}{each("# Night", "#Night")}")
    == ["1 enter BOB", "2 BOB says 2", "3 heading"]
}

test "someone can be named before they appear, or without ever appearing" {
  script = parse("TOM: Vera is waiting for the boss.\n[Enter VERA]\nAlias: GODOT = the boss")
  :speech(speech) = script.cues[0].action else panic("the first cue is a speech")
  expect named(script, speech.mentions.map(mention => mention.who)) == "VERA+GODOT"
  expect outline("Alias: GODOT") == ["1 business: no_speaker"]
}

fn words_of(text: Str) -> List<Text> { words.spoken(text).map(word => "{word.of(text)}") }

test "each word of a drawn play is in one cue, and is counted for those who say it" (
  steps: List<Step>,
) {
  cues = parse(drafts.source_of(steps)).cues
  events = drafts.events_of(steps)
  expect cues.size == events.size
  for at, event in events {
    if cues[at].action is :speech(speech) {
      expect words_of(cues[at].text) == event.words and speech.words == event.words.size
      expect speech.speakers.map(who => drafts.Person.all[who]) == event.speakers
    } else {
      expect event.words == [] and event.speakers == []
    }
  }
}

table Piece | written: Str {
  speaker   | "\nTOM: "
  word      | "né "
  opener    | "["
  closer    | "]"
  round     | "("
  exit      | "Exit. "
  enter     | "Enter TOM"
  newline   | "\n"
  heading   | "\n# "
  unround   | ")"
  indent    | "\n  "
  colon     | ": "
  hyphen    | "-"
}

test "a jumbled script's cues are in order, and count the words in their text" (
  pieces: List<Piece>,
) {
  cues = parse(pieces.map(piece => piece.written).join("")).cues
  expect cues.map(cue => cue.line).is_sorted()
  expect cues.all(cue => cue.action is not :speech(_) or cue.words() == words.spoken(cue.text).size)
}

// Each word gets its own number.
fn jumble(pieces: [Piece]) -> Text {
  var source = ""
  for at, piece in pieces {
    source.add(if piece is :word { "né{at}é" } else { piece.written })
  }

  source
}

fn numbers_in(text: Str) -> List<Int> { text.split_text("é").filter_map(part => part.to_int()) }

test "a jumbled script loses no word and repeats none, wherever its speeches are cut" (
  pieces: List<Piece>,
) {
  source = jumble(pieces)
  cues = parse(source).cues
  whole = blocks.split(source).filter(block => block.kind is :speech(_))

  // A word before a colon may be part of a speaker's name.
  labels = whole.flat_map(block => if block.kind is :speech(names) { names } else { [] })
  expect cues.flat_map(cue => numbers_in(cue.text))
    == numbers_in(source).filter(number => not numbers_in(labels.join(" ")).has(number))

  said = whole.flat_map(block => words_of(block.text))
  expect cues.filter(cue => cue.action is :speech(_)).flat_map(cue => words_of(cue.text)) == said
  expect cues.sum(cue => cue.words()) == said.size
}

test "in a jumbled script with no directions, each word is spoken, in a heading or flagged" (
  pieces: List<Piece>,
) {
  source = jumble(pieces.filter(piece => piece is not :opener | :round))
  for cue in parse(source).cues {
    expect cue.action is :heading | :speech(_)
      or cue.problem is some(:no_speaker)
      or words_of(cue.text) == []
  }
}

test "a note between any two lines of a jumbled script changes nothing" (pieces: List<Piece>) {
  source = jumble(pieces)
  expect gist(source.replace("\n", "\n// TOM: (Exit\n")) == gist(source)
}
