// Reads a script, and sums up what was made of it in a form that a test can write out.
import ./cast { Id }
import ./drafts
import ./script { Script }
import ./words

// Returns each cue as its line, what happens and any problem.
pub fn outline(source: Str) -> List<Text> {
  parsed = script.parse(source)
  parsed.cues.map(cue => {
    action: Text = match cue.action {
      :heading => "heading"
      :business => "business"
      :miscast(_) => "miscast"
      :enter(ids) => "enter {named(parsed, ids)}"
      :exit(ids) => "exit {named(parsed, ids)}"
      :exit_all_but(ids) => "keep {named(parsed, ids)}"
      :speech(speech) => {
        "{named(parsed, speech.speakers)} {if speech.offstage != [] { "calls" } else { "says" }} {speech.words}"
      }
    }

    if cue.problem is some(problem) {
      "{cue.line} {action}: {problem}"
    } else {
      "{cue.line} {action}"
    }
  })
}

pub fn named(parsed: Script, ids: [Id]) -> Text { ids.map(id => parsed.cast.names[id]).join("+") }

// What happens, apart from the lines that it happens on.
pub fn gist(source: Str) -> List<Text> { outline(source).map(cue => "{cue.cut(' ').1 else ""}") }

// Returns each flag with its line.
pub fn flags(source: Str) -> List<Text> {
  play = drafts.play_from(source)
  play.beats.flat_map(beat => beat.flags.map(flag => "{beat.cue.line}: {play.describe(flag)}"))
}

// Returns who is left on stage at the end, with a ? for each unclear direction and a ! for each
// other flag.
pub fn outcome(source: Str) -> Text {
  play = drafts.play_from(source)
  signs = play.beats
    .flat_map(beat => beat.flags)
    .map(flag => if flag is :misread(:unclear_move) { "?" } else { "!" })
  "{play.names(play.beats[play.beats.size - 1].on_stage.value)}{signs.join("")}"
}

pub fn cast_of(source: Str) -> List<Text> { script.parse(source).cast.names }

// A script in which BOB walks in on ANN at line 3, in these lines.
pub fn visit(lines: Str) -> Text {
  "[Enter ANN]\nANN: Who is there?\n{lines}\nANN: Go away.\n[Exeunt]\n[Enter BOB]\nBOB: Alone."
}

// Every mark in ASCII, and the dashes, bullets and dots of Unicode. Quoted words aren't moves.
pub fn marks() -> List<Text> {
  codes = List.filled_by(94, at => u32(0x21 + at)) + List.filled_by(24, at => u32(0x2010 + at))
  signs = codes.filter_map(code => Char.of(code)).filter(char => not words.is_word_char(char))
  unquoted = signs.filter(char => char is not '"' | '\'' | '‘'..='\u{201f}')
  unquoted.map(char => "{char}") + ["--", "..."]
}

// Puts a sentence in brackets that none of its marks can close.
pub fn bracketed(sentence: Str) -> Text {
  if sentence.has('[') or sentence.has(']') { "({sentence})" } else { "[{sentence}]" }
}

// Returns who is on stage after a direction that follows ANN's entrance, with marks for the flags
// as `outcome` has them.
pub fn after_direction(direction: Str) -> Text {
  outcome("[Enter ANN]\n{direction}\nBOB (off): Alone.")
}
