// Decides whether a sentence of a direction is flagged as unclear. A wrong guess would put someone
// on stage without anyone noticing, so any that could be read two ways is flagged.
import ./cast { Cast, Id }
import ./directions { Move, Sentence }
import ./keywords { is_followed_by, is_verb, last_link, link_of, small_link_of }
import ./lists { Name, NameList, is_excepted, name_size }
import ./roster { Roster }
import ./shapes { is_in_capitals, is_number, is_ordinal, is_possessive }
import ./tokenizer

// What the rest of the script tells about a sentence.
pub data Context {
  cast: read Cast,
  known: read Roster,
  people: [Id],  // Those whom its move was taken to be about. For a bare exit, that's the speakers.
  in_mind: [Id],  // Those whom the direction's earlier sentences would lead a reader to expect.
}

// Every reason to flag a sentence is here. `later` has the rest of its direction's sentences.
pub fn is_unclear(direction: Str, sentence: Sentence, later: [Sentence], context: Context) -> Bool {
  if sentence.has_unread_move { return true }
  move = sentence.move else return sentence.has_verb
  tokens = sentence.tokens.map(token => token[..])
  names_others(move, sentence.listed)
    or is_contradicted(move, tokens, sentence.listed.names)
    or is_cut_short(direction, sentence, later)
    or passes_over(tokens, context)
    or (move is :exit_last_speaker and may_not_be_speaker(context))
}

// It names someone who isn't in its move, as in "ANN exits, BOB stays".
fn names_others(move: Move, listed: NameList) -> Bool {
  if listed.has_stray_name { return true }
  (:enter(people) | :exit(people) | :exit_all_but(people)) = move else return false

  // The move's names are taken from these, so the sizes spare a search through a whole crowd.
  people.size < listed.names.size and listed.names.any(name => not people.has(name.text))
}

// Whether a sentence's own words show that its move isn't just what was meant. The speaker leaves
// too in "Exit pursued by TOM", and someone stays in "Exit VERA but TOM stays" or "Exeunt, except
// the maid".
fn is_contradicted(move: Move, tokens: [Str], names: [Name]) -> Bool {
  match move {
    :enter(_) | :exit(_) => {
      // Where names come before the verb, only the plain lists move, and any other name is flagged.
      if not is_verb(tokens[0]) { return false }
      link = last_link(tokens[..names[0].start])
      link.adds() or link.accompanies() or names.any(name => is_excepted(tokens, name))
    }
    :exit_all_but(kept) => kept.is_empty() and tokens.any(token => link_of(token) is :except)
    :exit_last_speaker => false
  }
}

// A full stop ends the sentence, and the next one that has words seems to go on with its list.
fn is_cut_short(direction: Str, sentence: Sentence, later: [Sentence]) -> Bool {
  sentence.span.of(direction).trim_chars(tokenizer.emphasis).ends_with(".")
    and later.first_where(other => not other.tokens.is_empty()) is some(next)
    and carries_on_list(direction, next)
}

// Whether a sentence seems to be the rest of a list, as "and BOB" is after "Enter CY, soldiers,
// etc." Its tokens leave out a leading &.
fn carries_on_list(direction: Str, sentence: Sentence) -> Bool {
  opening = tokenizer.split_words(sentence.span.of(direction))
    .filter(token => token == "&" or tokenizer.has_letters(token))
  is_linked = (opening.first() is some(first) and small_link_of(first).carries_on())
    or is_followed_by(opening.map(token => token[..]))
  is_linked
    and not sentence.has_unread_move
    and not sentence.tokens.any(token => is_verb(token))
    and has_name_in_capitals(sentence.tokens.map(token => token[..]))
}

// As elsewhere, a possessive doesn't name its owner.
fn has_name_in_capitals(tokens: [Str]) -> Bool {
  for at in 0..tokens.size {
    size = name_size(tokens[at..], uses_capitals: true)
    if size > 0 and not is_possessive(tokens[at..at + size].join(" ")) { return true }
  }

  false
}

// The move leaves out a character who may have been meant, as in "ANN exits, followed by Bob".
fn passes_over(tokens: [Str], context: Context) -> Bool {
  linked_names(tokens).any(name => {
    is_covered = context.cast.find(name) is some(who) and context.people.has(who)
    not is_covered and context.known.begins(name)
  })
}

// Returns each run of capitalized words that follows "and", "with", "by" or "leaving", unless it's
// a possessive. It may begin with a number, as 2nd Guard does.
fn linked_names(tokens: [Str]) -> List<Text> {
  var names = List<Text>()
  for at, token in tokens {
    if not last_link(tokens[..at]).may_hide_name() { continue }
    start = if is_number(token) or is_ordinal(token) { at + 1 } else { at }
    first = tokens.get(start) else continue
    size = name_size(tokens[start..], uses_capitals: is_in_capitals(first))
    name = tokens[at..start + size].join(" ")
    if size > 0 and not is_possessive(name) { names.push(name) }
  }

  names
}

// A bare exit may have no speaker, and in "BOB picks up his hat. Exits" it may be someone else's.
fn may_not_be_speaker(context: Context) -> Bool {
  context.people.is_empty() or context.in_mind.any(who => not context.people.has(who))
}
