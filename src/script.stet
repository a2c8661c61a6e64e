// Reads a script into cues: the things that happen, in order. Nothing is dropped. What can't be
// understood becomes a cue with a problem.
import ./actors { Actor, Choices, Miscast }
import ./asides { Aside }
import ./blocks { Block }
import ./cast { Cast, Id, Mention }
import ./directions { Move }
import ./doubts { Context }
import ./roster { Roster }
import ./shapes
import ./words { Bracket, Span }

pub data Speech {
  speakers: List<Id>,
  words: Size,
  offstage: List<Id> = [],  // The speakers for whom it's marked as offstage.
  mentions: List<Mention> = [],
}

pub type Action =
  | heading
  | business  // A direction that moves nobody, or text that has no speaker.
  | enter(List<Id>)
  | exit(List<Id>)
  | exit_all_but(List<Id>)
  | speech(Speech)
  | miscast(List<Miscast>)  // An Actor: line is a cue only if it has something to flag.

// Returns those whom a move brings on, takes off or keeps.
fn Action.people(self) -> [Id] {
  if self is :enter(ids) | :exit(ids) | :exit_all_but(ids) { ids } else { [] }
}

pub table Problem | message: Str {
  no_speaker      | "nobody says this. Indent it to continue a speech"
  open_bracket    | "a bracket isn't closed"
  unread_label    | "a line of this seems to have its own speaker. Mend its label, or indent it"
  unclear_move    | "it isn't clear who enters or exits"
}

pub data Cue { line: Size, text: Text, action: Action, problem: Problem? = none }

pub fn Cue.words(self) -> Size {
  if @action is :speech(speech) { speech.words } else { 0 }
}

pub data Script {
  title: Text? = none,
  cast: Cast = Cast.new(),
  cues: List<Cue> = [],
  actors: List<Actor> = [],
}

pub fn parse(source: Str) -> Script {
  var script = Script {}
  written = blocks.split(source)
  known = Roster.new(written)
  for block in written {
    match block.kind {
      :title => script.title = block.text
      :alias(name, aliases) => script.cast.add_aliases(name, aliases)
      :actor(_, _) => {}  // These wait until the cast is known.
      :heading => script.cues.push(Cue { line: block.line, text: block.text, action: :heading })
      :speech(names) => script.add_block(block, script.ids(names), known)
      :unspoken => script.add_block(block, [], known)
    }
  }

  // This comes last, since someone can be talked about before the script has introduced them.
  for edit cue in script.cues {
    if edit cue.action is :speech(speech) { speech.mentions = script.cast.mentions(cue.text) }
  }

  for block in written { script.check_leads(block) }
  if written.any(block => block.kind is :actor(_, _)) { script.add_actors(written) }

  script
}

fn Script.add_actors(edit self, written: [Block]) {
  var acted = Set<Id>(), choices = Choices.new()
  for cue in @cues {
    if cue.action is :enter(ids) { acted.extend(ids) }
    if cue.action is :speech(speech) { acted.extend(speech.speakers) }
  }

  for block in written {
    :actor(name, parts) = block.kind else continue
    ignored = choices.add(name, parts, @cast, acted)
    if ignored.is_empty() { continue }
    at = @cues.partition_point(cue => cue.line < block.line)
    @cues.insert(at, Cue { line: block.line, text: block.text, action: :miscast(ignored) })
  }

  @actors = choices.actors
}

// Flags a speech that has a line such as "BOB, laughing: No" or "Man in Black: No" in it.
fn Script.check_leads(edit self, block: Block) {
  leads = block.leads()
  if leads.is_empty() { return }
  said = words.spoken(block.text)
  for lead in leads {
    is_label = has_label_shape(block.text, said, lead) or names_speaker(@cast, lead.of(block.text))
    if not is_label { continue }
    so_far = @cues.partition_point(cue => cue.line <= block.line_at(lead.start))
    if @cues[..so_far].find_last_where(cue => cue.action is :speech(_)) is some(at) {
      @cues[at].problem = :unread_label
    }
  }
}

const max_label_words = 5

// It has a few words, and the last is capitalized. They're taken from `said`, the whole speech's
// words, since the line may be inside a direction that began above it.
fn has_label_shape(speech: Str, said: [Span], lead: Span) -> Bool {
  first = said.partition_point(word => word.start < lead.start)
  end = said.partition_point(word => word.start < lead.end)
  if not 1 <= end - first <= max_label_words { return false }

  // A word such as 9:30PM goes on past the colon.
  last = said[end - 1]
  shapes.is_capitalized(speech[last.start..min(last.end, lead.end)])
}

// It begins with a character's name in capitals, or has nothing but their names.
fn names_speaker(known: Cast, text: Str) -> Bool {
  said = words.spoken(text)
  names = known.mentions(text).map(mention => mention.span)
  first = names.first() else return false
  (first.start == said[0].start and shapes.is_in_capitals(first.of(text)))
    or said.all(
      word => word.of(text) == "and" or names.any(name => name.start <= word.start < name.end)
    )
}

fn Script.ids(edit self, names: [Text]) -> List<Id> {
  var ids = List<Id>()
  for name in names { _ = ids.push_unique(@cast.add(name)) }
  ids
}

// Where a direction cuts a block, and its own cues. The text before it is offstage for `offstage`.
data Cut { bracket: Bracket, cues: List<Cue>, offstage: List<Id> }

// Adds the stretches of a block's text and the directions between them, in order.
fn Script.add_block(edit self, block: Block, speakers: [Id], known: Roster) {
  (cuts, offstage) = @cuts_in(block, speakers, known)
  if cuts.first() is some(cut) and asides.follows_bare_label(block.text, cut.bracket) {
    @add_bare_label(block, speakers, offstage, cut.cues)
  }

  var start = 0
  for cut in take cuts {
    before = Span { start, end: cut.bracket.span.start }
    if not before.of(block.text).is_blank() { @add_text(block, before, speakers, cut.offstage) }
    start = cut.bracket.span.end
    @cues.append(take cut.cues)
  }

  rest = Span { start, end: block.text.size }
  if start == 0 or not rest.of(block.text).is_blank() { @add_text(block, rest, speakers, offstage) }
}

// Also returns the speakers who are marked as offstage by the end of the block.
fn Script.cuts_in(edit self, block: Block, speakers: [Id], known: Roster) -> (List<Cut>, List<Id>) {
  var cuts = List<Cut>(), offstage = List<Id>()
  for at, aside in asides.read(block, known) {
    if aside.is_offstage_mark {
      owner = block.manner_owners.get(at).map(name => @cast.add(name))
      for who in speakers {
        if owner is none or owner == who { _ = offstage.push_unique(who) }
      }
    }

    if aside.cuts {
      cues = @direction_cues(block, aside, speakers, known)
      cuts.push(Cut { bracket: aside.bracket, cues, offstage })
    }
  }

  (cuts, offstage)
}

// A label with no words is still a line, except for those whom the direction after it moves or
// keeps. "BOB: [Exit]" is just his exit.
fn Script.add_bare_label(
  edit self,
  block: Block,
  speakers: [Id],
  offstage: [Id],
  direction: [Cue],
) {
  unmoved = speakers.filter(who => not direction.any(cue => cue.action.people().has(who)))
  if unmoved.is_empty() { return }
  speech = Speech { speakers: unmoved, words: 0, offstage }
  @cues.push(Cue { line: block.line, text: "", action: :speech(speech) })
}

fn Script.add_text(edit self, block: Block, span: Span, speakers: [Id], offstage: [Id]) {
  // A speech begins on the line that names its speaker.
  is_first = span.start == 0
  line = if is_first { block.line } else { block.line_at(span.start_after_spaces(block.text)) }
  var cue = Cue { line, text: span.of(block.text).trim(), action: :business }
  count = words.spoken(cue.text).size
  if speakers.is_empty() {
    if count > 0 { cue.problem = :no_speaker }
  } else if is_first or count > 0 {  // The full stop in "[Exit]." isn't a line.
    cue.action = :speech(Speech { speakers, words: count, offstage })
  }

  @cues.push(cue)
}

// A direction that's about moving has a cue for each sentence, and any other has just one.
fn Script.direction_cues(
  edit self,
  block: Block,
  aside: Aside,
  speakers: [Id],
  known: Roster,
) -> List<Cue> {
  (bracket, inside) = (aside.bracket, aside.bracket.inside(block.text))
  if not bracket.is_closed or not aside.sentences.any(sentence => sentence.is_about_moving()) {
    problem: Problem? = if bracket.is_closed { none } else { :open_bracket }
    line = block.line_at(bracket.span.start)
    return [Cue { line, text: inside.trim(), action: :business, problem }]
  }

  var cues = List<Cue>(), in_mind = List<Id>()
  for at, sentence in aside.sentences {
    written = sentence.span.of(inside)
    if written.is_blank() { continue }
    action = if sentence.move is some(move) { @action_of(move, speakers) } else { Action.business }
    context = Context { cast: @cast, known, people: action.people(), in_mind }
    is_unclear = doubts.is_unclear(inside, sentence, aside.sentences[at + 1..], context)
    match action {
      :enter(ids) => in_mind = ids
      :business => if @subject_of(written) is some(who) { in_mind = [who] }
      else => in_mind = []
    }

    cues.push(Cue {
      line: block.line_at(bracket.span.start + 1 + sentence.span.start_after_spaces(inside)),
      text: written.trim(),
      action,
      problem: if is_unclear { :unclear_move } else { none },
    })
  }

  cues
}

// Returns the character whose name begins a sentence, with or without "the".
fn Script.subject_of(self, sentence: Str) -> Id? {
  mention = try @cast.mentions(sentence).first()
  lead = cast.key_of(sentence[..mention.span.start])
  if lead == "" or lead == "the" { mention.who } else { none }
}

// A bare exit that doesn't follow a speech moves nobody.
fn Script.action_of(edit self, move: Move, speakers: [Id]) -> Action {
  match move {
    :enter(names) => :enter(@ids(names))
    :exit(names) => :exit(@ids(names))
    :exit_all_but(names) => :exit_all_but(@ids(names))
    :exit_last_speaker => if speakers.is_empty() { :business } else { :exit(speakers) }
  }
}
