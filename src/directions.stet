// Reads the entrances and exits in a stage direction. A wrong guess here would put someone on stage
// without anyone noticing, so a sentence that could be read two ways is marked as unclear.
import unicode
import ./words { Span }

pub type Move = enter(List<Text>) | exit(List<Text>) | exit_all_but(List<Text>) | exit_last_speaker

pub data Sentence { span: Span, move: Move? = none, is_unclear: Bool = false }

type Verb = enter | exit | exeunt

table verb_of(lowercase: Str) -> Verb? {
  "enter" or "enters" or "re-enter" or "re-enters" => :enter
  "exit" or "exits" => :exit
  "exeunt"          => :exeunt
  else              => none
}

// Returns the sentences of a direction, which is given without its brackets.
pub fn read(text: Str) -> List<Sentence> {
  var sentences = List<Sentence>(), start = 0
  for at in 0..text.size {
    if at + 1 == text.size or ends_sentence(text, at) {
      sentences.push(read_sentence(text, Span { start, end: at + 1 }))
      start = at + 1
    }
  }

  sentences
}

fn ends_sentence(text: Str, at: Size) -> Bool {
  if text[at] == ';' { return true }
  if text[at] is not '.' | '!' | '?' or not text[at + 1].is_space() { return false }
  var word_start = at
  while word_start > 0 and text[word_start - 1].is_letter() { word_start -= 1 }
  not is_abbreviation(text[word_start..at].lower_ascii())
}

fn is_abbreviation(lowercase: Str) -> Bool {
  lowercase is "mr" | "mrs" | "ms" | "dr" | "st" | "prof" | "rev" | "capt" | "sgt" | "mme" | "mlle"
}

fn read_sentence(text: Str, span: Span) -> Sentence {
  spaced = span.of(text)
    .trim()
    .trim_chars(ascii_set(".;!?"))
    .replace(":", ",")
    .replace("—", ",")
    .replace(",", " , ")
  tokens = unicode.words(spaced)
  verbs = tokens.filter_map(token => verb_of(token.lower_ascii()))
  verb_at = tokens.find_where(token => verb_of(token.lower_ascii()) is not none)
    else return Sentence { span }

  if verb_at > 0 and tokens[verb_at - 1] is "the" | "an" | "to" and verbs.size == 1 {
    return Sentence { span }  // As in "looks for the exit" or "is about to exit".
  }

  listed = list_names(tokens)
  follows_name =
    verb_at == 0 or listed.ends.has(verb_at) or tokens[verb_at - 1].lower_ascii() == "all"
  move = if verbs.size == 1 and follows_name {
    move_of(verbs[0], tokens, listed.names)
  } else {
    none
  }

  Sentence { span, move, is_unclear: move is none or listed.has_stray_name }
}

fn move_of(verb: Verb, tokens: [Str], names: [Text]) -> Move? {
  if verb is :enter {
    return if names.is_empty() { none } else { :enter(names) }
  }

  others = tokens.map(token => token.lower_ascii()).filter(token => verb_of(token) is none)
  match others.map(token => token[..]) {
    ["all", "but" | "except", ..] => if names.is_empty() { none } else { :exit_all_but(names) }
    ["all" | "omnes"] | ["all" | "omnes", ",", ..] if names.is_empty() => :exit_all_but([])
    // Someone may be leaving with the speaker, or in place of them.
    ["," | "with" | "all", ..] if not names.is_empty() => none
    [] | [",", ..] => if verb is :exeunt { :exit_all_but([]) } else { :exit_last_speaker }
    else => if names.is_empty() { none } else { :exit(names) }
  }
}

type NameList {
  names: List<Text> = [],
  // The position of the token after each name.
  ends: List<Size> = [],
  // Whether someone was left out who may have been meant, as in "VERA, looking for TOM" or "VERA
  // and Tom".
  has_stray_name: Bool = false,
}

// A name is listed if it's at the start, or after a comma or a listed name, with nothing but
// connecting words in between.
fn list_names(tokens: [Str]) -> NameList {
  uses_capitals = tokens.any(token => is_name_word(token, uses_capitals: true))
  var listed = NameList {}, is_in_description = false, at = 0
  while at < tokens.size {
    size = name_size(tokens[at..], uses_capitals)
    if size == 0 {
      is_listing = is_connector(tokens[at])
        or (tokens[at] == "by" and at > 0 and tokens[at - 1] is "followed" | "pursued")
      may_be_name = at > 0 and tokens[at - 1] is "and" | "&" and is_capitalized(tokens[at])
      if may_be_name and not is_listing and not is_in_description { listed.has_stray_name = true }
      is_in_description = tokens[at] != "," and (is_in_description or not is_listing)
      at += 1
      continue
    }

    name = tokens[at..at + size].join(" ")
    at += size
    if name.lower_ascii().ends_with("'s") or name.lower_ascii().ends_with("’s") {
      is_in_description = true
    } else if is_in_description {
      if uses_capitals { listed.has_stray_name = true }
    } else {
      listed.names.push(name)
      listed.ends.push(at)
    }
  }

  listed
}

// Returns how many of the tokens make up the name that they start with, which may be 0.
fn name_size(tokens: [Str], uses_capitals: Bool) -> Size {
  var size = 0
  for at, token in tokens {
    if is_name_word(token, uses_capitals) or (size > 0 and is_number(token)) {
      size = at + 1
    } else if size == 0 or not is_particle(token) {
      break
    }
  }

  size
}

fn is_name_word(token: Str, uses_capitals: Bool) -> Bool {
  // A character may be called A, and THE may begin a name.
  if token != "A" and token != "THE" and is_connector(token) { return false }
  if uses_capitals {
    is_in_capitals(token)
  } else {
    is_capitalized(token) and token is not "He" | "She" | "They" | "Both"
  }
}

fn is_connector(token: Str) -> Bool {
  lowercase = token.lower_ascii()
  verb_of(lowercase) is not none
    or lowercase is "and" | "&" | "with" | "then" | "followed" | "pursued"
    or lowercase is "all" | "omnes" | "but" | "except" | "a" | "an" | "the"
}

// These go by one letter, so that McDUFF is in capitals. A script without case passes both.
pub fn is_in_capitals(word: Str) -> Bool {
  word.char_list().last_where(char => unicode.is_letter(char)) is some(last)
    and not unicode.is_lower(last)
}

pub fn is_capitalized(word: Str) -> Bool {
  word.char_list().first_where(char => unicode.is_letter(char)) is some(first)
    and not unicode.is_lower(first)
}

// These may come in the middle of a name, as in Duke of York.
pub fn is_particle(word: Str) -> Bool { word is "of" | "de" | "van" | "von" }

// As in GUARD 2 or GUARD #2.
pub fn is_number(word: Str) -> Bool { word.trim_prefix("#").to_u64() is not none }
