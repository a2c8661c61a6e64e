// Reads the entrances and exits in a stage direction. A wrong guess here would put someone on stage
// without anyone noticing, so a sentence that could be read two ways is marked as unclear.
import ./keywords { Verb, is_followed_by, is_verb, last_link, link_of, small_link_of, verb_of }
import ./lists { Name, is_excepted, list_names, name_size }
import ./shapes {
  is_capitalized, is_in_capitals, is_number, is_ordinal, is_particle, is_possessive,
}
import ./stops
import ./tokenizer { emphasis, has_letters, split_words, tokens_of }
import ./words { Span }

pub type Move = enter(List<Text>) | exit(List<Text>) | exit_all_but(List<Text>) | exit_last_speaker

pub data Sentence {
  span: Span,
  move: Move? = none,
  has_verb: Bool = false,  // A word such as "enters", even if no move could be read from it.
  is_unclear: Bool = false,
  has_unread_move: Bool = false,  // As in "exiting" or "manet BOB".
  // What may be names, after a word such as "with". A move may have been meant to cover them.
  linked_names: List<Text> = [],
}

pub fn Sentence.is_about_moving(self) -> Bool { @has_verb or @has_unread_move }

// Returns the sentences of a direction, which is given without its brackets. `known` has the places
// where it's known to name someone, in order.
pub fn read(text: Str, known: [Span]) -> List<Sentence> {
  var sentences = List<Sentence>()

  // The last sentence that has words, if it moves people and ends in a full stop.
  var stopped_move: Size? = none
  for span in stops.sentences_in(text, known) {
    so_far = known[..known.partition_point(name => name.start < span.end)]
    written =
      tokens_of(text, span, so_far[so_far.partition_point(name => name.start < span.start)..])
    tokens = written.map(token => token[..])
    var sentence = read_sentence(span, tokens)
    if sentence.move is not none { sentence.linked_names = linked_names(tokens) }
    sentence.has_unread_move = has_unread_move(span.of(text))
    if stopped_move is some(earlier)
        and not sentence.has_unread_move
        and carries_on_list(span.of(text), tokens) {
      sentences[earlier].is_unclear = true
    }

    if not tokens.is_empty() {
      is_stopped = sentence.move is not none and span.of(text).trim_chars(emphasis).ends_with(".")
      stopped_move = if is_stopped { sentences.size } else { none }
    }

    sentences.push(sentence)
  }

  sentences
}

// Whether a sentence seems to be the rest of a list, as "and BOB" is after "Enter CY, soldiers,
// etc." Its tokens leave out a leading &.
fn carries_on_list(sentence: Str, tokens: [Str]) -> Bool {
  opening = split_words(sentence).filter(token => token == "&" or has_letters(token))
  is_linked = (opening.first() is some(first) and small_link_of(first).carries_on())
    or is_followed_by(opening.map(token => token[..]))
  is_linked and not tokens.any(token => is_verb(token)) and has_name_in_capitals(tokens)
}

// As elsewhere, a possessive doesn't name its owner.
fn has_name_in_capitals(tokens: [Str]) -> Bool {
  for at in 0..tokens.size {
    size = name_size(tokens[at..], uses_capitals: true)
    if size > 0 and not is_possessive(tokens[at..at + size].join(" ")) { return true }
  }

  false
}

// These words say that someone moves or stays, but aren't read. A hyphen doesn't hide one.
fn has_unread_move(sentence: Str) -> Bool {
  plain = sentence.lower_ascii().replace("-", " ")
  words.pieces_of(plain)
    .any(word => word.of(plain) is "entering" | "reentering" | "exiting" | "manet" | "manent")
}

fn read_sentence(span: Span, written: [Str]) -> Sentence {
  var tokens = copy written
  verbs = tokens.filter_map(token => verb_of(token.lower_ascii()))
  verb_at = tokens.find_where(token => is_verb(token)) else return Sentence { span }

  if verb_at > 0 and tokens[verb_at - 1] is "the" | "an" | "to" and verbs.size == 1 {
    return Sentence { span }  // As in "looks for the exit" or "is about to exit".
  }

  lower_followed_by(edit tokens)
  listed = list_names(tokens)
  follows_name = verb_at == 0
    or listed.names.any(name => name.end == verb_at)
    or link_of(tokens[verb_at - 1]) is :everyone
  move = if verbs.size == 1 and follows_name {
    move_of(verbs[0], tokens, listed.names.map(name => name.text))
  } else {
    none
  }

  if verb_at == 0 and move is some(:enter(_) | :exit(_)) and is_excepted(tokens, listed.names[0]) {
    return Sentence { span, has_verb: true, is_unclear: true }
  }

  // A sentence that doesn't begin with its verb may have other clauses, about other people.
  before = listed.names.partition_point(name => name.start < verb_at)
  if move is some(:exit_all_but(_)) and before > 0 {
    kept = listed.names[..before].map(name => name.text)
    return Sentence {
      span,
      has_verb: true,
      move: :exit_all_but(kept),
      is_unclear: listed.names_others(kept),
    }
  }

  if verb_at == 0 or move is not some(:enter(_) | :exit(_)) {
    is_clear = move is some(made) and not is_doubtful(made, tokens, listed.names)
    return Sentence {
      span,
      has_verb: true,
      move,
      is_unclear: not is_clear or listed.has_stray_name,
    }
  }

  leaders = leaders_in(tokens[..verb_at], listed.names[..before])
  if leaders.is_empty() { return Sentence { span, has_verb: true, is_unclear: true } }
  movers = leaders + companions_in(tokens, listed.names[before..], verb_at)
  Sentence {
    span,
    has_verb: true,
    move: if verbs[0] is :enter { :enter(movers) } else { :exit(movers) },
    is_unclear: listed.names_others(movers),
  }
}

// Whether a sentence's own words show that its move isn't just what was meant. The speaker leaves
// too in "Exit pursued by TOM", and someone stays in "Exit VERA but TOM stays" or "Exeunt, except
// the maid".
fn is_doubtful(move: Move, tokens: [Str], names: [Name]) -> Bool {
  match move {
    :enter(_) | :exit(_) => {
      link = last_link(tokens[..names[0].start])
      link.adds() or link.accompanies() or names.any(name => is_excepted(tokens, name))
    }
    :exit_all_but(kept) => kept.is_empty() and tokens.any(token => link_of(token) is :except)
    :exit_last_speaker => false
  }
}

// Keeps BY from being taken for the start of a name. "Pursued by" means the same.
fn lower_followed_by(edit tokens: [Str]) {
  for at in 1..tokens.size {
    if tokens[at] is not "BY" | "By" { continue }
    if link_of(tokens[at - 1]) is :followed { (tokens[at - 1], tokens[at]) = ("followed", "by") }
  }
}

fn move_of(verb: Verb, tokens: [Str], names: [Text]) -> Move? {
  if verb is :enter {
    return if names.is_empty() { none } else { :enter(names) }
  }

  match tokens.map(token => link_of(token)).filter(link => link is not :verb) {
    [:everyone, :except, ..] => if names.is_empty() { none } else { :exit_all_but(names) }
    [:everyone | :omnes] | [:everyone | :omnes, :comma, ..] if names.is_empty() => :exit_all_but([])
    // Someone may be leaving with the speaker, or in place of them.
    [:comma | :with_word | :everyone, ..] if not names.is_empty() => none
    [] | [:comma, ..] => if verb is :exeunt { :exit_all_but([]) } else { :exit_last_speaker }
    else => if names.is_empty() { none } else { :exit(names) }
  }
}

// Returns the list of names that comes directly before the verb, or before the "all" of "all exit".
// `tokens` stop short of the verb.
fn leaders_in(tokens: [Str], names: [Name]) -> List<Text> {
  last = names.last() else return []
  if tokens[last.end..].any(token => link_of(token) is not :everyone) { return [] }
  var first = names.size - 1
  while first > 0 and is_plain_link(tokens[names[first - 1].end..names[first].start]) { first -= 1 }
  if is_excepted(tokens, names[first]) { [] } else { names[first..].map(name => name.text) }
}

// Returns those of the names after the verb that are in a list led by "with", "followed by" or
// "pursued by".
fn companions_in(tokens: [Str], names: [Name], verb_at: Size) -> List<Text> {
  var companions = List<Text>(), is_companion = false, link_start = verb_at + 1
  for at, name in names {
    between = tokens[link_start..name.start]

    // A clause is taken to begin with one name or two.
    rest = tokens[name.end..names.get(at + 2)?.start else tokens.size]
    link = last_link(between)
    goes_on = is_companion
      and (is_plain_link(between) or link.adds())
      and not begins_clause(rest, follows_comma: link is :comma)
    is_companion = link.accompanies() or goes_on
    if is_companion { companions.push(name.text) }
    link_start = name.end
  }

  companions
}

// Whether the tokens between two names do no more than put them in one list.
fn is_plain_link(between: [Str]) -> Bool { between.all(token => link_of(token).is_plain()) }

// Returns each run of capitalized words that follows "and", "with", "by" or "leaving", unless it's
// a possessive. It may begin with a number, as 2nd Guard does.
fn linked_names(tokens: [Str]) -> List<Text> {
  var names = List<Text>()
  for at, token in tokens {
    if not last_link(tokens[..at]).may_hide_name() { continue }
    start = if is_number(token) or is_ordinal(token) { at + 1 } else { at }
    first = tokens.get(start) else continue
    size = name_size(tokens[start..], uses_capitals: is_in_capitals(first))
    name = tokens[at..start + size].join(" ")
    if size > 0 and not is_possessive(name) { names.push(name) }
  }

  names
}

// Whether what follows a name in a list makes it the subject of a clause, as NED is in "with TOM,
// NED watching", "with TOM and NED sits" and "with TOM, NED and PAT stay".
fn begins_clause(rest: [Str], follows_comma: Bool) -> Bool {
  if rest.first() is none | some(",") { return false }
  word = rest.first_where(token => not may_be_in_list(token)) else return false
  word is "stay" | "remain" | "wait" | "stand" | "sit"
    or (word == rest[0] and (follows_comma or may_be_singular_verb(word)))
}

fn may_be_in_list(token: Str) -> Bool {
  link_of(token).connects() or is_capitalized(token) or is_number(token)
}

fn may_be_singular_verb(word: Str) -> Bool {
  word.ends_with("s")
    and not (word is "as" | "across" or word.ends_with("stairs") or word.ends_with("wards"))
}
