// Reads a script into cues: the things that happen, in order. Nothing is dropped. What can't be
// understood becomes a cue with a problem.
import ./actors { Actor, Choices, Miscast }
import ./blocks { Block }
import ./cast { Cast, Id, Mention }
import ./directions { Move, Sentence }
import ./roster { Roster }
import ./words { Bracket, Span }

pub data Speech {
  speakers: List<Id>,
  words: Size,
  offstage: List<Id> = [],  // The speakers for whom it's marked as offstage.
  mentions: List<Mention> = [],
}

pub type Action =
  | heading
  | business  // A direction that moves nobody, or text that has no speaker.
  | enter(List<Id>)
  | exit(List<Id>)
  | exit_all_but(List<Id>)
  | speech(Speech)
  | miscast(List<Miscast>)  // An Actor: line is a cue only if it has something to flag.

pub table Problem | message: Str {
  no_speaker      | "nobody says this. Indent it to continue a speech"
  open_bracket    | "a bracket isn't closed"
  unread_label    | "a line of this seems to have its own speaker. Mend its label, or indent it"
  unclear_move    | "it isn't clear who enters or exits"
}

pub data Cue { line: Size, text: Text, action: Action, problem: Problem? = none }

pub fn Cue.words(self) -> Size {
  if @action is :speech(speech) { speech.words } else { 0 }
}

pub data Script {
  title: Text? = none,
  cast: Cast = Cast.new(),
  cues: List<Cue> = [],
  actors: List<Actor> = [],
}

pub fn parse(source: Str) -> Script {
  var script = Script {}
  written = blocks.split(source)
  known = Roster.new(written)
  for block in written {
    match block.kind {
      :title => script.title = block.text
      :alias(name, aliases) => script.cast.add_aliases(name, aliases)
      :actor(_, _) => {}  // These wait until the cast is known.
      :heading => script.cues.push(Cue { line: block.line, text: block.text, action: :heading })
      :speech(names) => script.add_block(block, script.ids(names), known)
      :unspoken => script.add_block(block, [], known)
    }
  }

  // This comes last, since someone can be talked about before the script has introduced them.
  for edit cue in script.cues {
    if edit cue.action is :speech(speech) { speech.mentions = script.cast.mentions(cue.text) }
  }

  for block in written { script.check_leads(block) }
  if written.any(block => block.kind is :actor(_, _)) { script.add_actors(written) }

  script
}

fn Script.add_actors(edit self, written: [Block]) {
  var acted = Set<Id>(), choices = Choices.new()
  for cue in @cues {
    if cue.action is :enter(ids) { acted.extend(ids) }
    if cue.action is :speech(speech) { acted.extend(speech.speakers) }
  }

  for block in written {
    :actor(name, parts) = block.kind else continue
    ignored = choices.add(name, parts, @cast, acted)
    if ignored.is_empty() { continue }
    at = @cues.partition_point(cue => cue.line < block.line)
    @cues.insert(at, Cue { line: block.line, text: block.text, action: :miscast(ignored) })
  }

  @actors = choices.actors
}

// Flags a speech that has a line such as "BOB, laughing: No" or "Man in Black: No" in it.
fn Script.check_leads(edit self, block: Block) {
  leads = block.leads()
  if leads.is_empty() { return }
  said = words.spoken(block.text)
  for lead in leads {
    is_label = has_label_shape(block.text, said, lead) or names_speaker(@cast, lead.of(block.text))
    if not is_label { continue }
    so_far = @cues.partition_point(cue => cue.line <= block.line_at(lead.start))
    if @cues[..so_far].find_last_where(cue => cue.action is :speech(_)) is some(at) {
      @cues[at].problem = :unread_label
    }
  }
}

const max_label_words = 5

// It has a few words, and the last is capitalized. They're taken from `said`, the whole speech's
// words, since the line may be inside a direction that began above it.
fn has_label_shape(speech: Str, said: [Span], lead: Span) -> Bool {
  first = said.partition_point(word => word.start < lead.start)
  end = said.partition_point(word => word.start < lead.end)
  if not 1 <= end - first <= max_label_words { return false }

  // A word such as 9:30PM goes on past the colon.
  last = said[end - 1]
  directions.is_capitalized(speech[last.start..min(last.end, lead.end)])
}

// It begins with a character's name in capitals, or has nothing but their names.
fn names_speaker(known: Cast, text: Str) -> Bool {
  said = words.spoken(text)
  names = known.mentions(text).map(mention => mention.span)
  first = names.first() else return false
  (first.start == said[0].start and directions.is_in_capitals(first.of(text)))
    or said.all(
      word => word.of(text) == "and" or names.any(name => name.start <= word.start < name.end)
    )
}

fn Script.ids(edit self, names: [Text]) -> List<Id> {
  var ids = List<Id>()
  for name in names { _ = ids.push_unique(@cast.add(name)) }
  ids
}

// A speech is cut wherever a direction interrupts it, since the stage may be different after that.
fn Script.add_block(edit self, block: Block, speakers: [Id], known: Roster) {
  (text, first_cue) = (block.text, @cues.size)
  var start = 0, offstage = List<Id>()
  var unlabeled = 0  // The cues of a direction that has taken the label's place.

  // An offstage mark has to come before the first word, or the first since the speech was cut.
  var is_opening = true, last_end = 0
  for at, bracket in words.brackets(text) {
    is_opening = is_opening and words.spoken(text[last_end..bracket.span.start]).is_empty()
    last_end = bracket.span.end
    inside = bracket.inside(text)
    sentences = directions.read(inside, known.names_in(inside))
    if is_opening and is_offstage_mark(text, bracket, sentences) {
      owner = block.manner_owners.get(at).map(name => @cast.add(name))
      for who in speakers {
        if owner is none or owner == who { _ = offstage.push_unique(who) }
      }
    }

    // With no words to carry it, a label would be lost if its first direction were taken out.
    before = text[start..bracket.span.start]
    follows_bare_label = at == 0 and before.is_blank() and words.spoken(text).is_empty()
    is_apart = has_own_lines(text, bracket) and not follows_bare_label
    if not speakers.is_empty() and not is_apart and not interrupts(bracket, sentences) { continue }

    if not before.is_blank() {
      @add_text(block, Span { start, end: bracket.span.start }, speakers, offstage)
    }

    @add_direction(block, bracket, sentences, speakers, known)
    if follows_bare_label { unlabeled = @cues.size - first_cue }
    (start, is_opening) = (bracket.span.end, true)
  }

  if start == 0 or not text[start..].is_blank() {
    @add_text(block, Span { start, end: text.size }, speakers, offstage)
  }

  if unlabeled > 0 {
    @keep_label(block.line, first_cue, unlabeled, speakers, offstage)
  }
}

// Puts a line with no words before the direction that has `count` cues from `at`. Those whom it
// moves need none, since "BOB: [Exit]" is just his exit.
fn Script.keep_label(edit self, line: Size, at: Size, count: Size, speakers: [Id], offstage: [Id]) {
  unmoved = speakers.filter(
    who => not @cues[at..at + count].any(
      cue => cue.action is :enter(ids) | :exit(ids) | :exit_all_but(ids) and ids.has(who)
    )
  )
  if unmoved.is_empty() { return }
  speech = Speech { speakers: unmoved, words: 0, offstage }
  @cues.insert(at, Cue { line, text: "", action: :speech(speech) })
}

// A direction stays inside its speech unless it has lines to itself, or interrupts it.
fn has_own_lines(text: Str, bracket: Bracket) -> Bool {
  text[..bracket.span.start].ends_with("\n")
    and (text.get(bracket.span.end) is none | some('\n'))
    and not says_offstage(bracket.inside(text))
}

// It moves someone or has a problem.
fn interrupts(bracket: Bracket, sentences: [Sentence]) -> Bool {
  not bracket.is_closed or sentences.any(sentence => matters(sentence))
}

fn matters(sentence: Sentence) -> Bool { has_verb(sentence) or sentence.has_unread_move }

// Whether it has a word such as "enters", whether or not that could be read as a move.
fn has_verb(sentence: Sentence) -> Bool { sentence.move is not none or sentence.is_unclear }

// It may be flagged too, as "(off, exiting)" is. Where someone enters or exits, it may be theirs.
fn is_offstage_mark(text: Str, bracket: Bracket, sentences: [Sentence]) -> Bool {
  bracket.is_closed
    and not sentences.any(sentence => has_verb(sentence))
    and says_offstage(bracket.inside(text))
}

// It has to be a whole phrase, so "looking offstage" isn't one.
fn says_offstage(direction: Str) -> Bool {
  var manner = direction.lower_ascii()
  for mark in ["—", "–", "…", "--", " - "] { manner = manner.replace(mark, ",") }
  phrases =
    manner.split_in(ascii_set(",;:.!?/")).map(phrase => phrase.trim_chars(ascii_set(" \n_*")))
  for at, phrase in phrases {
    if phrase is "offstage" | "off stage" | "off-stage" | "off" | "within" | "os" | "vo"
        or phrase.ends_with("from offstage")
        or phrases[at..] is ["o", "s", ..] | ["v", "o", ..] {
      return true
    }
  }

  false
}

fn Script.add_text(edit self, block: Block, span: Span, speakers: [Id], offstage: [Id]) {
  // A speech begins on the line that names its speaker.
  is_first = span.start == 0
  line = if is_first { block.line } else { block.line_at(span.start_after_spaces(block.text)) }
  var cue = Cue { line, text: span.of(block.text).trim(), action: :business }
  count = words.spoken(cue.text).size
  if speakers.is_empty() {
    if count > 0 { cue.problem = :no_speaker }
  } else if is_first or count > 0 {  // The full stop in "[Exit]." isn't a line.
    cue.action = :speech(Speech { speakers, words: count, offstage })
  }

  @cues.push(cue)
}

fn Script.add_direction(
  edit self,
  block: Block,
  bracket: Bracket,
  sentences: [Sentence],
  speakers: [Id],
  known: Roster,
) {
  inside = bracket.inside(block.text)
  if not bracket.is_closed or not sentences.any(sentence => matters(sentence)) {
    problem: Problem? = if bracket.is_closed { none } else { :open_bracket }
    line = block.line_at(bracket.span.start)
    return @cues.push(Cue { line, text: inside.trim(), action: :business, problem })
  }

  // In "BOB picks up his hat. Exits", the one who leaves may not be the last speaker.
  var in_mind = List<Id>()
  for sentence in sentences {
    written = sentence.span.of(inside)
    if written.is_blank() { continue }
    action = if sentence.move is some(move) { @action_of(move, speakers) } else { none }
    is_unclear = sentence.is_unclear
      or sentence.has_unread_move
      or (sentence.move is not none and action is none)
      or (action is some(made) and @passes_over(made, sentence.linked_names, known))
      or (sentence.move is some(:exit_last_speaker) and in_mind.any(who => not speakers.has(who)))
    match action {
      some(:enter(ids)) => in_mind = ids
      some(_) => in_mind = []
      none => if @subject_of(written) is some(who) { in_mind = [who] }
    }

    @cues.push(Cue {
      line: block.line_at(bracket.span.start + 1 + sentence.span.start_after_spaces(inside)),
      text: written.trim(),
      action: action else :business,
      problem: if is_unclear { :unclear_move } else { none },
    })
  }
}

// Whether a move leaves out a character who may have been meant, as in "ANN exits, followed by
// Bob".
fn Script.passes_over(self, action: Action, names: [Text], known: Roster) -> Bool {
  (:enter(listed) | :exit(listed) | :exit_all_but(listed)) = action else return false
  names.any(name => not (@cast.find(name) is some(who) and listed.has(who)) and known.begins(name))
}

// Returns the character whose name begins a sentence, with or without "the".
fn Script.subject_of(self, sentence: Str) -> Id? {
  mention = try @cast.mentions(sentence).first()
  lead = cast.key_of(sentence[..mention.span.start])
  if lead == "" or lead == "the" { mention.who } else { none }
}

// Returns none for a bare exit that doesn't follow a speech.
fn Script.action_of(edit self, move: Move, speakers: [Id]) -> Action? {
  match move {
    :enter(names) => :enter(@ids(names))
    :exit(names) => :exit(@ids(names))
    :exit_all_but(names) => :exit_all_but(@ids(names))
    :exit_last_speaker => if speakers.is_empty() { none } else { :exit(speakers) }
  }
}
