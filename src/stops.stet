// Finds the stops that end a direction's sentences.
import ./tokenizer { emphasis }
import ./words { Span }

// Returns the sentences, which cover the text. `known` has the places where it's known to name
// someone, in order. No sentence ends inside one.
pub fn sentences_in(text: Str, known: [Span]) -> List<Span> {
  var found = List<Span>(), start = 0
  for at in 0..text.size {
    if at + 1 < text.size and (not ends_sentence(text, at) or is_in_name(at, known)) { continue }
    found.push(Span { start, end: at + 1 })
    start = at + 1
  }

  found
}

fn is_in_name(at: Size, known: [Span]) -> Bool {
  known[..known.partition_point(name => name.start <= at)].last() is some(name) and at < name.end
}

fn ends_sentence(text: Str, at: Size) -> Bool {
  if text[at] == ';' { return true }
  if not text[at + 1].is_space() { return false }
  var stop = at
  while stop > 0 and emphasis.has(text[stop]) { stop -= 1 }
  if text[stop] is not '.' | '!' | '?' { return false }
  var word_start = stop
  while word_start > 0 and text[word_start - 1].is_letter() { word_start -= 1 }
  not is_honorific(text[word_start..stop].lower_ascii())
}

// The full stop after one of these is always taken to be inside a name.
fn is_honorific(lowercase: Str) -> Bool {
  lowercase is "mr" | "mrs" | "ms" | "dr" | "st" | "prof" | "rev" | "capt" | "sgt" | "mme" | "mlle"
}
