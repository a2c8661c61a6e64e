// Splits a sentence of a direction into tokens: its words, and the marks between them.
import unicode
import ./keywords { is_verb, link_of }
import ./shapes { is_in_capitals }
import ./words { Span }

// Plain text has these for italics, as in _Exit._
pub const emphasis = ascii_set("_*")
const inner_marks = ascii_set(".-#_*")

// `known` has the places in the sentence where someone is known to be named.
pub fn tokens_of(text: Str, sentence: Span, known: [Span]) -> List<Text> {
  var tokens = List<Text>(), start = sentence.start
  for name in known {
    if is_one_token(name.of(text)) {
      tokens.append(split_words(text[start..name.start]))
      tokens.push(name.of(text))
      start = name.end
    }
  }

  tokens.append(split_words(text[start..sentence.end]))

  // Marks around the whole sentence say nothing about it.
  first = tokens.find_where(token => has_letters(token)) else return []
  last = tokens.find_last_where(token => has_letters(token)) else panic("there's a first")
  tokens[first..last] + ["{tokens[last].trim_suffix(".")}"]
}

// A known name is one token if only a piece of it would be taken for a name, as with J. Alfred, 1st
// GUARD or WOMAN WITH DOG.
fn is_one_token(name: Str) -> Bool {
  parts = unicode.words(name)
  if parts.size < 2 or parts.any(part => is_verb(part)) { return false }
  parts.any(part => link_of(part).connects() or not is_in_capitals(part))
    and parts.any(part => link_of(part).connects() or is_in_capitals(part))
}

// A mark that can't be inside a name is a token of its own. Those that make a list become commas.
pub fn split_words(text: Str) -> List<Text> {
  trimmed = text.trim().trim_chars(ascii_set(".;!?_*"))
  var spaced = ""
  for char in trimmed.replace("--", "–").replace("...", "…").chars {
    if char is ',' | ':' | '—' | '/' {
      spaced.add(" , ")
    } else if may_be_in_name(char) {
      spaced.push_char(char)
    } else {
      spaced.add(" {char} ")
    }
  }

  unicode.words(spaced).flat_map(word => with_verb_apart(word.trim_chars(emphasis)))
}

// Quotation marks stay on their words, so that the "Exit" on a sign isn't a verb.
fn may_be_in_name(char: Char) -> Bool {
  words.is_word_char(char)
    or (u8.of(Int(char)) is some(byte) and inner_marks.has(byte))
    or char is '\u{ad}' | '"' | '\'' | '‘'..='\u{201f}'
}

// Splits a word such as exits.Slowly at its marks, which would hide the verb.
fn with_verb_apart(word: Str) -> List<Text> {
  if word.is_empty() { return [] }
  if is_verb(word.trim_chars(inner_marks)) { return [word.trim_chars(inner_marks)] }
  parts = word.split_in(inner_marks).list()
  if not parts.any(part => is_verb(part)) { return [word] }
  unicode.words(parts.join(" - ")).map(part => "{part}")
}

pub fn has_letters(token: Str) -> Bool { token.char_list().any(char => words.is_word_char(char)) }
