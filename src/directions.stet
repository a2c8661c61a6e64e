// Reads who enters and exits in a stage direction. src/doubts.stet decides whether to flag that.
import ./keywords { Verb, is_verb, last_link, link_of, verb_of }
import ./lists { Name, NameList, is_excepted }
import ./shapes { is_capitalized, is_number }
import ./stops
import ./tokenizer
import ./words { Span }

pub type Move = enter(List<Text>) | exit(List<Text>) | exit_all_but(List<Text>) | exit_last_speaker

pub data Sentence {
  span: Span,
  tokens: List<Text>,
  has_unread_move: Bool,  // As in "exiting" or "manet BOB".
  has_verb: Bool = false,  // A word such as "enters", even if no move could be read from it.
  listed: NameList = NameList {},  // These are looked for only if it has a verb.
  move: Move? = none,
}

pub fn Sentence.is_about_moving(self) -> Bool { @has_verb or @has_unread_move }

// Returns the sentences of a direction, which is given without its brackets. `known` has the places
// where it's known to name someone, in order.
pub fn read(text: Str, known: [Span]) -> List<Sentence> {
  stops.sentences_in(text, known).map(span => {
    so_far = known[..known.partition_point(name => name.start < span.end)]
    read_sentence(text, span, so_far[so_far.partition_point(name => name.start < span.start)..])
  })
}

fn read_sentence(text: Str, span: Span, known: [Span]) -> Sentence {
  written = tokenizer.tokens_of(text, span, known)
  is_unread = has_unread_move(span.of(text))
  var tokens = written.map(token => token[..])
  verb_at = find_verb(tokens)
    else return Sentence { span, tokens: written, has_unread_move: is_unread }
  lower_followed_by(edit tokens)
  listed = lists.list_names(tokens)
  move = move_in(tokens, verb_at, listed.names)
  Sentence { span, tokens: written, has_unread_move: is_unread, has_verb: true, listed, move }
}

// There's none in "looks for the exit" or "is about to exit".
fn find_verb(tokens: [Str]) -> Size? {
  at = try tokens.find_where(token => is_verb(token))
  is_mention = at > 0 and tokens[at - 1] is "the" | "an" | "to"
  if is_mention and not tokens[at + 1..].any(token => is_verb(token)) { none } else { at }
}

// Returns none if there's no safe guess, as with two verbs.
fn move_in(tokens: [Str], verb_at: Size, names: [Name]) -> Move? {
  [verb] = tokens[verb_at..].filter_map(token => verb_of(token.lower_ascii())) else return none
  follows_name = verb_at == 0
    or names.any(name => name.end == verb_at)
    or link_of(tokens[verb_at - 1]) is :everyone
  if not follows_name { return none }
  move = try move_of(verb, tokens, names.map(name => name.text))
  if verb_at == 0 {
    return if move is :enter(_) | :exit(_) and is_excepted(tokens, names[0]) { none } else { move }
  }

  // A sentence that doesn't begin with its verb may have other clauses, about other people.
  before = names.partition_point(name => name.start < verb_at)
  if move is :exit_all_but(_) and before > 0 {
    return :exit_all_but(names[..before].map(name => name.text))
  }

  if move is not :enter(_) | :exit(_) { return move }
  leaders = leaders_in(tokens[..verb_at], names[..before])
  if leaders.is_empty() { return none }
  movers = leaders + companions_in(tokens, names[before..], verb_at)
  if verb is :enter { :enter(movers) } else { :exit(movers) }
}

// These words say that someone moves or stays, but aren't read. A hyphen doesn't hide one.
fn has_unread_move(sentence: Str) -> Bool {
  plain = sentence.lower_ascii().replace("-", " ")
  words.pieces_of(plain)
    .any(word => word.of(plain) is "entering" | "reentering" | "exiting" | "manet" | "manent")
}

// Keeps BY from being taken for the start of a name. "Pursued by" means the same.
fn lower_followed_by(edit tokens: [Str]) {
  for at in 1..tokens.size {
    if tokens[at] is not "BY" | "By" { continue }
    if link_of(tokens[at - 1]) is :followed { (tokens[at - 1], tokens[at]) = ("followed", "by") }
  }
}

// Returns the move as it would be if the sentence had just one clause, about all of these names.
fn move_of(verb: Verb, tokens: [Str], names: [Text]) -> Move? {
  if verb is :enter {
    return if names.is_empty() { none } else { :enter(names) }
  }

  match tokens.map(token => link_of(token)).filter(link => link is not :verb) {
    [:everyone, :except, ..] => if names.is_empty() { none } else { :exit_all_but(names) }
    [:everyone | :omnes] | [:everyone | :omnes, :comma, ..] if names.is_empty() => :exit_all_but([])
    // Someone may be leaving with the speaker, or in place of them.
    [:comma | :with_word | :everyone, ..] if not names.is_empty() => none
    [] | [:comma, ..] => if verb is :exeunt { :exit_all_but([]) } else { :exit_last_speaker }
    else => if names.is_empty() { none } else { :exit(names) }
  }
}

// Returns the list of names that comes directly before the verb, or before the "all" of "all exit".
// `tokens` stop short of the verb.
fn leaders_in(tokens: [Str], names: [Name]) -> List<Text> {
  last = names.last() else return []
  if tokens[last.end..].any(token => link_of(token) is not :everyone) { return [] }
  var first = names.size - 1
  while first > 0 and is_plain_link(tokens[names[first - 1].end..names[first].start]) { first -= 1 }
  if is_excepted(tokens, names[first]) { [] } else { names[first..].map(name => name.text) }
}

// Returns those of the names after the verb that are in a list led by "with", "followed by" or
// "pursued by".
fn companions_in(tokens: [Str], names: [Name], verb_at: Size) -> List<Text> {
  var companions = List<Text>(), is_companion = false, link_start = verb_at + 1
  for at, name in names {
    between = tokens[link_start..name.start]

    // A clause is taken to begin with one name or two.
    rest = tokens[name.end..names.get(at + 2)?.start else tokens.size]
    link = last_link(between)
    goes_on = is_companion
      and (is_plain_link(between) or link.adds())
      and not begins_clause(rest, follows_comma: link is :comma)
    is_companion = link.accompanies() or goes_on
    if is_companion { companions.push(name.text) }
    link_start = name.end
  }

  companions
}

// Whether the tokens between two names do no more than put them in one list.
fn is_plain_link(between: [Str]) -> Bool { between.all(token => link_of(token).is_plain()) }

// Whether what follows a name in a list makes it the subject of a clause, as NED is in "with TOM,
// NED watching", "with TOM and NED sits" and "with TOM, NED and PAT stay".
fn begins_clause(rest: [Str], follows_comma: Bool) -> Bool {
  if rest.first() is none | some(",") { return false }
  word = rest.first_where(token => not may_be_in_list(token)) else return false
  word is "stay" | "remain" | "wait" | "stand" | "sit"
    or (word == rest[0] and (follows_comma or may_be_singular_verb(word)))
}

fn may_be_in_list(token: Str) -> Bool {
  link_of(token).connects() or is_capitalized(token) or is_number(token)
}

fn may_be_singular_verb(word: Str) -> Bool {
  word.ends_with("s")
    and not (word is "as" | "across" or word.ends_with("stairs") or word.ends_with("wards"))
}
