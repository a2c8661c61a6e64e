// Scripts for tests, and a plain model of them that's written from the spec. The model notes what
// happens as it writes a script, so it shares nothing with the code that reads one.
import ./part { Stretch }
import ./play { Play }
import ./script

// Their ids are in this order in every play that `play_of` makes.
pub table Person | written: Str | in_capitals: Str {
  ann            | "Ann"        | "ANN"
  bob            | "Bob"        | "BOB"
  cy             | "Cy"         | "CY"
}

pub type Length = Int where 0 <= it <= 6
pub type Group = List<Person> where 1 <= it.size <= 3

pub type Wording = lower_case | verb_first | verb_last | accompanied

pub type Move =
  | enter(Group, Wording)
  | exit(Group, Wording)
  | all_but(Group, Wording)
  | exeunt
  | bare_exit

pub table Field | written: Str {
  title         | "Title"
  alias         | "Alias"
  other         | "Listen"
}

// Each of the last seven goes on to a new line, and has a word there.
pub type Piece =
  | words(Length)
  | name(Person)
  | aside
  | move(Move)
  | next_line
  | paragraph
  | like_field(Field)
  | numbered
  | like_heading
  | note
  | noise

pub type Pieces = List<Piece> where 1 <= it.size <= 5

// What follows each name in a speech's label but the last, and what follows that one.
pub table Manner  | between: Str    | written: Str {
  plain           | ""              | ""
  low             | ""              | " (low)"
  with_colon      | " (shyly)"      | " (aside: low)"
  offstage        | ""              | " (offstage)"
  each_offstage   | " (off)"        | " (off)"
  others_offstage | " (off)"        | ""
  low_and_off     | " (low) (O.S.)" | " (low)"
}

// Each of the first seven becomes one beat.
pub type Step =
  | enter(Person)
  | exit(Person)
  | exeunt
  | say(Person, Length)
  | call(Person, Length)
  | name(speaker: Person, named: Person)
  | heading
  | direction(Move, then: Move?)
  | business(Person, then: Move)
  | speech(Group, Manner, Pieces)

// A heading, a move, or as much of a speech as no direction interrupts. `start` words come before
// it, and `on_stage` is the stage after it, in order of entrance.
pub data Event {
  line: Int,
  start: Int,
  on_stage: List<Person>,
  speakers: List<Person> = [],
  offstage: List<Person> = [],  // Those for whom the line is marked as offstage.
  words: List<Text> = [],
  named: List<Person> = [],
  is_unclear: Bool = false,
  misplaced: List<Person> = [],  // Those who aren't where a move takes them to be.
}

pub fn Event.end(self) -> Int { @start + @words.size }

pub fn Event.shows(self, who: Person) -> Bool {
  @on_stage.has(who) or (@speakers.has(who) and not @offstage.has(who))
}

pub fn Event.unentered(self) -> List<Person> {
  @speakers.filter(who => not @offstage.has(who) and not @on_stage.has(who))
}

pub fn Event.flag_count(self) -> Int {
  @unentered().size + @misplaced.size + if @is_unclear { 1 } else { 0 }
}

// Returns s for speaking, c for calling, l for listening, t for being talked about, or a dot.
pub fn Event.letter(self, who: Person) -> Str {
  if @speakers.has(who) {
    return if @shows(who) { "s" } else { "c" }
  }

  if @on_stage.has(who) { "l" } else if @named.has(who) { "t" } else { "." }
}

pub fn play_from(source: Str) -> Play { Play.new(script.parse(source)) }

pub fn play_of(steps: [Step]) -> Play { play_from(source_of(steps)) }

pub fn source_of(steps: [Step]) -> Text { draft_of(steps).source }

pub fn events_of(steps: [Step]) -> List<Event> { draft_of(steps).events }

// Returns every play that has just so many steps, each of which is one of these.
pub fn short_plays(choices: [Step], length: Size) -> List<List<Step>> {
  if length == 0 { return [[]] }
  short_plays(choices, length - 1).flat_map(steps => choices.map(step => steps + [step]))
}

expect short_plays([:heading, :exeunt], 2)
  == [[:heading, :heading], [:heading, :exeunt], [:exeunt, :heading], [:exeunt, :exeunt]]

// Returns a letter for each spoken word of the play, for what `who` is doing during it.
pub fn word_by_word(steps: [Step], who: Person) -> Text {
  events_of(steps).map(event => event.letter(who).repeat(event.words.size)).join("")
}

// Returns the first line of each run of events that pass a test, and where its words start and end.
pub fn runs(steps: [Step], passes: fn(Event) -> Bool) -> List<(Int, Int, Int)> {
  events = events_of(steps)
  groups = events.split_where(event => not passes(event)).filter(run => not run.is_empty())
  groups.map(run => (run[0].line, run[0].start, run[run.size - 1].end()))
}

// The longest comes first, and of those that tie, the earliest.
pub fn silences(steps: [Step], who: Person) -> List<(Int, Int, Int)> {
  runs(steps, event => event.shows(who) and (event.words == [] or not event.speakers.has(who)))
    .filter(((_, start, end)) => start < end)
    .sorted_by(((_, start, end)) => (start - end, start))
}

// Returns the program's stretches in that form.
pub fn as_runs(play: Play, found: [Stretch]) -> List<(Int, Int, Int)> {
  found.map(run => (Int(play.line_of(run.first_beat)), Int(run.start), Int(run.end)))
}

// Follows one actor through the play, who wears one costume at a time.
pub fn can_one_actor_play(steps: [Step], a: Person, b: Person, gap: Int) -> Bool {
  var costume: Person? = none, rested = 0
  for event in events_of(steps) {
    worn = [a, b].filter(who => event.shows(who))
    if [a, b].all(who => worn.has(who) or event.speakers.has(who)) { return false }
    if worn.first() is some(who) {
      if costume is some(last) and last != who and rested < gap { return false }
      (costume, rested) = (who, 0)
    } else {
      rested += event.words.size
    }
  }

  true
}

pub fn partners(steps: [Step], who: Person, gap: Int) -> List<Person> {
  events = events_of(steps)
  acted =
    Person.all.filter(part => events.any(event => event.shows(part) or event.speakers.has(part)))
  acted.filter(
    other => other != who and acted.has(who) and can_one_actor_play(steps, who, other, gap)
  )
}

// The actor leaves as `from` at one line and is back at another, after the words in `start..end`.
pub data Swap { from: Person, left: Int, back: Int, start: Int, end: Int }

// Lists every change between appearances apart, and returns the first of the tightest.
pub fn tightest_change(steps: [Step], a: Person, b: Person) -> Swap? {
  events = events_of(steps)
  seen = events.map(event => [a, b].filter(who => event.shows(who)))
  var changes = List<Swap>()
  for back in 0..events.size {
    last = seen[..back].find_last_where(parts => not parts.is_empty()) else continue
    if seen[last] is [from] and seen[back] is [to] and from != to {
      // Someone who only spoke a flagged line has no exit.
      left = if events[last].on_stage.has(from) { events[last + 1] } else { events[last] }
      (start, end) = (events[last].end(), events[back].start)
      changes.push(Swap { from, left: left.line, back: events[back].line, start, end })
    }
  }

  changes.min_by(change => change.end - change.start)
}

type Draft {
  source: Text = "Alias: Ann =\nAlias: Bob =\nAlias: Cy =",
  events: List<Event> = [],
  on_stage: List<Person> = [],
  last_speakers: List<Person> = [],
}

fn draft_of(steps: [Step]) -> Draft {
  var draft = Draft {}
  for step in steps {
    draft.source.add("\n")
    match step {
      :enter(who) => draft.direct([:enter([who], :lower_case)])
      :exit(who) => draft.direct([:exit([who], :lower_case)])
      :exeunt => draft.direct([:exeunt])
      :direction(move, none) => draft.direct([move])
      :direction(move, some(then)) => draft.direct([move, then])
      :business(who, then) => draft.direct([then], sitter: who)
      :say(who, length) => draft.speak([who], :plain, [:words(length), :aside])
      :call(who, length) => draft.speak([who], :offstage, [:words(length)])
      :name(speaker, named) => draft.speak([speaker], :plain, [:words(1), :name(named)])
      :speech(speakers, manner, pieces) => draft.speak(speakers, manner, pieces)
      :heading => {
        draft.source.add("# Later")
        draft.events.push(draft.new_event())
        draft.last_speakers = []
      }
    }
  }

  draft
}

fn Draft.spoken(self) -> Int { @events.last()?.end() else 0 }

fn Draft.new_event(self) -> Event {
  Event { line: @source.count("\n") + 1, start: @spoken(), on_stage: @on_stage }
}

fn Draft.direct(edit self, moves: [Move], sitter: Person? = none) {
  // Those whom a reader would take the next sentence to be about.
  var in_mind = List<Person>()
  @source.add("[")
  if sitter is some(who) {
    @source.add("{who.in_capitals} sits. ")
    @events.push(@new_event())
    in_mind = [who]
  }

  @source.add("{moves.map(move => sentence_for(move)).join(". ")}]")
  for move in moves {
    misplaced = Person.all.filter(who => match move {
      :enter(group, _) => group.has(who) and @on_stage.has(who)
      :exit(group, _) | :all_but(group, _) => group.has(who) and not @on_stage.has(who)
      :exeunt => false
      :bare_exit => @last_speakers.has(who) and not @on_stage.has(who)
    })

    match move {
      :enter(group, _) => for who in group { _ = @on_stage.push_unique(who) }
      :exit(group, _) => @on_stage.retain(who => not group.has(who))
      :all_but(group, _) => @on_stage.retain(who => group.has(who))
      :exeunt => @on_stage = []
      :bare_exit => @on_stage = @on_stage.filter(who => not @last_speakers.has(who))
    }

    is_unclear = move is :bare_exit
      and (@last_speakers.is_empty() or in_mind.any(who => not @last_speakers.has(who)))
    in_mind = if move is :enter(group, _) { group } else { [] }
    @events.push(Event { ..@new_event(), is_unclear, misplaced })
  }
}

fn sentence_for(move: Move) -> Text {
  match move {
    :enter(group, wording) => worded("Enter", group, wording)
    :exit(group, wording) => worded("Exit", group, wording)
    :all_but(group, :lower_case) => "Exeunt all but {in_lower_case(group)}"
    :all_but(group, :verb_first) => "Exeunt all except {in_capitals(group)}"
    :all_but(group, :verb_last) => "All but {in_capitals(group)} exit"
    :all_but(group, :accompanied) => "All exit but {in_capitals(group)}"
    :exeunt => "Exeunt"
    :bare_exit => "Exit"
  }
}

fn worded(verb: Str, group: [Person], wording: Wording) -> Text {
  match wording {
    :lower_case => "{verb} {in_lower_case(group)}"
    :verb_first => "{verb} {in_capitals(group)}"
    :accompanied if group.size > 1 =>
      "{group[0].in_capitals} {verb.lower_ascii()}s with {in_capitals(group[1..])}"
    :verb_last | :accompanied => "{in_capitals(group)} {verb.lower_ascii()}"
  }
}

fn in_capitals(group: [Person]) -> Text { group.map(who => who.in_capitals).join(" and ") }

fn in_lower_case(group: [Person]) -> Text { group.map(who => who.written).join(", ") }

fn Draft.speak(edit self, group: [Person], manner: Manner, pieces: [Piece]) {
  names = group.map(who => if group.size == 1 { who.written } else { who.in_capitals })
  label = names.join("{manner.between} and ")
  @source.add("{label}{manner.written}:")
  @last_speakers = []
  for who in group { _ = @last_speakers.push_unique(who) }

  // A speech is a line even with no words, unless it opens with a direction, as "Ann: [Exit]" does.
  has_manner = label.has('(') or manner.written != ""
  var is_going_on = has_manner or pieces[0] is not :move(_) | :noise
  offstage: List<Person> = match manner {
    :offstage | :each_offstage => group
    :others_offstage | :low_and_off => group[..group.size - 1]
    :plain | :low | :with_colon => []
  }

  if is_going_on {
    @events.push(Event { ..@new_event(), speakers: @last_speakers, offstage })
  }

  // If it never comes to any words, it's still a line for those whom that direction doesn't move.
  if not is_going_on
      and pieces[0] is :move(first)
      and pieces.all(piece => piece is :move(_) | :aside | :words(0)) {
    speakers = @last_speakers.filter(who => match first {
      :enter(moved, _) | :exit(moved, _) | :all_but(moved, _) => not moved.has(who)
      :exeunt => true
      :bare_exit => false
    })

    if not speakers.is_empty() { @events.push(Event { ..@new_event(), speakers }) }
  }

  for piece in pieces {
    @source.add(space_before(piece))
    if piece is :move(move) {
      @direct([move])
      is_going_on = false
      continue
    }

    if piece is :noise {
      @events.push(@new_event())
      @source.add("[A bell]\n")
    }

    if not is_going_on or piece is :noise { @events.push(Event { ..@new_event(), offstage }) }
    is_going_on = true
    @add_piece(piece)
  }
}

fn space_before(piece: Piece) -> Str {
  match piece {
    :words(_) | :name(_) | :aside | :move(_) => " "
    :next_line | :noise => "\n"
    :numbered => "\n#"
    :like_heading => "\n\n  # "
    :paragraph => "\n\n  "
    :like_field(_) => "\n  "
    :note => "\n// Exit Ann, says Bob.\n"
  }
}

// Words are numbered, so that each can be followed.
fn Draft.add_piece(edit self, piece: Piece) {
  said: List<Text> = match piece {
    :words(length) => List.filled_by(length, at => "w{@spoken() + at}")
    :name(who) => [who.written]
    :like_field(field) => [field.written]
    :aside | :move(_) => []
    :numbered => ["{@spoken()}"]
    :next_line | :paragraph | :like_heading | :note | :noise => ["w{@spoken()}"]
  }

  @source.add(said.join(", "))
  @source.add(if piece is :aside { "(to Cy)" } else if piece is :like_field(_) { ":" } else { "!" })
  edit event = @events[@events.size - 1]
  event.words.extend(said)
  if not said.is_empty() { event.speakers = @last_speakers }
  if piece is :name(who) { event.named.push(who) }
}
