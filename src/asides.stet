// Finds what each pair of brackets does to the block that it's in. It may mark a speech as
// offstage, and it may cut the speech in two, since the stage may be different after it.
import ./blocks { Block }
import ./directions { Sentence }
import ./roster { Roster }
import ./words { Bracket }

pub data Aside {
  bracket: Bracket,
  sentences: List<Sentence>,
  is_offstage_mark: Bool,
  cuts: Bool,  // If it doesn't, it stays in the speech's text.
}

// Returns one for each of the block's outermost brackets, in order.
pub fn read(block: Block, known: Roster) -> List<Aside> {
  text = block.text
  var found = List<Aside>()

  // An offstage mark has to come before the first word, or the first since the speech was cut.
  var is_opening = true, last_end = 0
  for bracket in words.brackets(text) {
    is_opening = is_opening and words.spoken(text[last_end..bracket.span.start]).is_empty()
    inside = bracket.inside(text)
    sentences = directions.read(inside, known.names_in(inside))
    is_mark = is_opening and is_offstage_mark(text, bracket, sentences)
    cuts = block.kind is :unspoken
      or interrupts(bracket, sentences)
      or (has_own_lines(text, bracket) and not follows_bare_label(text, bracket))
    found.push(Aside { bracket, sentences, is_offstage_mark: is_mark, cuts })
    (is_opening, last_end) = (is_opening or cuts, bracket.span.end)
  }

  found
}

// Whether this is the first thing in a speech that has no words.
pub fn follows_bare_label(text: Str, bracket: Bracket) -> Bool {
  text[..bracket.span.start].is_blank() and words.spoken(text).is_empty()
}

// An offstage mark stays with its speech, even on a line of its own.
fn has_own_lines(text: Str, bracket: Bracket) -> Bool {
  text[..bracket.span.start].ends_with("\n")
    and (text.get(bracket.span.end) is none | some('\n'))
    and not says_offstage(bracket.inside(text))
}

// It moves someone or has a problem.
fn interrupts(bracket: Bracket, sentences: [Sentence]) -> Bool {
  not bracket.is_closed or sentences.any(sentence => sentence.is_about_moving())
}

// It may be flagged too, as "(off, exiting)" is. Where someone enters or exits, it may be theirs.
fn is_offstage_mark(text: Str, bracket: Bracket, sentences: [Sentence]) -> Bool {
  bracket.is_closed
    and not sentences.any(sentence => sentence.has_verb)
    and says_offstage(bracket.inside(text))
}

// It has to be a whole phrase, so "looking offstage" isn't one.
fn says_offstage(direction: Str) -> Bool {
  var manner = direction.lower_ascii()
  for mark in ["—", "–", "…", "--", " - "] { manner = manner.replace(mark, ",") }
  phrases =
    manner.split_in(ascii_set(",;:.!?/")).map(phrase => phrase.trim_chars(ascii_set(" \n_*")))
  for at, phrase in phrases {
    if phrase is "offstage" | "off stage" | "off-stage" | "off" | "within" | "os" | "vo"
        or phrase.ends_with("from offstage")
        or phrases[at..] is ["o", "s", ..] | ["v", "o", ..] {
      return true
    }
  }

  false
}
