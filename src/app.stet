// The state of the interface, and what the user can do to it. It knows nothing about the screen.
import ./cast { Id }
import ./doubling
import ./pairing { Pair }
import ./part { Part }
import ./place { Place }
import ./plan { Member, Plan }
import ./play { Beat, Play }
import ./script
import ./wardrobe
import ./zoom { Zoom }

pub type EmptyScript {}

const choose_first = "First choose two parts in the chart, with Space."

// The state is copied at each key, so what's large is frozen.
pub type App {
  pub readonly play: Frozen<Play>,
  pub readonly parts: Frozen<List<Part>>,  // In the order of the cast.
  pub place: Place = Place { beat: 0 },
  pub zoom: Zoom = :dialogue,
  pub readonly highlighted: Id = 0,    // A row of the chart, unless the cast is empty.
  pub readonly gap: Size,              // The fewest spoken words that a costume change needs.
  pub readonly chosen: List<Id> = [],  // Up to two parts.
  pub readonly partners: List<Id>,
  pub readonly pair: Frozen<Pair>? = none,
  // This is none unless the company is on the screen, since it can take seconds to work out.
  pub readonly company: Frozen<Plan>? = none,
  pub readonly highlighted_actor: Size = 0,
  pub panel_top: Size = 0,      // The rows of that actor's panel that have been paged past.
  pub typed_gap: Text? = none,  // This is none unless the user is being asked for a gap.
  pub is_showing_help: Bool = false,
  pub margin_turns: Size = 0,  // The margin's pages that have been turned since any other key.
  pub notice: Text = "",  // This is shown until the next key.
  last_silence: (Id, Size)? = none,  // Whose silence the user last went to, and its first beat.
}
  // What's shown is never stale.
  claim @parts.size == @play.cast.names.size
  claim every who in 0..@parts.size { @parts[who] == Part.new(@play.value, who) }
  claim @partners == pairing.partners(@play.value, @chosen.first() else @highlighted, @gap)
  claim (@pair is not none) == (@chosen.size == 2)
  claim if @pair is some(pair) and @chosen is [a, b] {
    pair.value == Pair.new(@play.value, a, b, @gap)
  }

  claim if @company is some(shown) { shown.value == Plan.new(@play.value, @gap) }

  // A part is never judged against itself.
  claim @chosen.size < 2 or @chosen is [a, b] and a != b

pub fn App.open(source: Str, gap: Size = doubling.default_gap) -> App {
  staged = Play.new(script.parse(source))
  if staged.beats.all(beat => beat.cue.action is :miscast(_)) { fail EmptyScript {} }
  parts = List.filled_by(staged.cast.names.size, who => Part.new(staged, who))
  partners = pairing.partners(staged, 0, gap)
  App { play: Frozen.of(staged), parts: Frozen.of(parts), gap, partners }
}

// Carries the user's place and choices over from an earlier draft. Characters are matched by name,
// since an edit can change their order.
pub fn App.resume_from(edit self, earlier: App) {
  (@zoom, @company, @highlighted_actor) = (earlier.zoom, none, earlier.highlighted_actor)
  var chosen = earlier.chosen.filter_map(who => @play.cast.find(earlier.play.name(who)))
  if chosen is [a, b] and a == b { chosen.truncate(1) }  // The edit has made them one character.

  name = earlier.play.cast.names.get(earlier.highlighted)
  highlighted = if name is some(known) { @play.cast.find(known) else 0 } else { @highlighted }
  @set_choices(highlighted, chosen, earlier.gap)
  if earlier.company is not none { @show_company(earlier.actor()?.name) }

  line = earlier.beat().cue.line
  @go_to(@play.beats.find_where(beat => beat.cue.line >= line) else @play.beats.size - 1)
}

pub fn App.beat(self) -> read Beat { @play.beats[@place.beat] }

pub fn App.go_to(edit self, beat: Size) { @place = Place { beat } }

pub fn App.go_to_word(edit self, word: Size) { @place = Place.of_word(@play.value, word) }

pub fn App.highlight_by(edit self, rows: Int) {
  row = @highlighted + rows
  if not 0 <= row < @parts.size { return }
  if @chosen.is_empty() { @set_choices(row, [], @gap) } else { @highlighted = row }
}

// The part whose partners are shown.
pub fn App.subject(self) -> Id { @chosen.first() else @highlighted }

// Chooses the highlighted part, or lets it go if it's chosen. A third choice replaces the second.
pub fn App.toggle_choice(edit self) {
  if @parts.is_empty() { return }
  chosen = if @chosen.has(@highlighted) {
    @chosen.filter(who => who != @highlighted)
  } else {
    @chosen.first_items(1) + [@highlighted]
  }

  @set_choices(@highlighted, chosen, @gap)
}

pub fn App.clear_choice(edit self) { @set_choices(@highlighted, [], @gap) }

fn App.set_gap(edit self, gap: Size) {
  (was_showing, name) = (@company is not none, @actor()?.name)
  @hide_company()
  @set_choices(@highlighted, @chosen, gap)
  if was_showing { @show_company(name) }
}

pub fn App.adjust_gap(edit self, words: Int) {
  @set_gap((@gap + words).clamp(0, Size.largest()))
  if @zoom is :dialogue and @company is none {
    @notice = "The gap is {@gap.with_noun("word", "words")}."
  }
}

pub fn App.accept_typed_gap(edit self) {
  typed = @typed_gap else return
  if not typed.is_blank() {
    number = typed.trim().to_int()
    gap = (if number is some(words) { Size.of(words) } else { none })
      else return @notice.add("Type a whole number of words, 0 or more.")
    @set_gap(gap)
  }

  @typed_gap = none
}

// Sets the user's choices, along with what follows from them.
fn App.set_choices(edit self, highlighted: Id, take chosen: List<Id>, gap: Size) {
  proved require chosen.size < 2 or chosen is [a, b] and a != b
  proved require @company is none or gap == @gap

  (@highlighted, @chosen, @gap) = (highlighted, chosen, gap)
  @partners = pairing.partners(@play.value, @chosen.first() else @highlighted, @gap)
  @pair = if @chosen is [a, b] { Frozen.of(Pair.new(@play.value, a, b, @gap)) } else { none }
}

// Goes to the first of these beats that's after the current one, or else back to the first of all.
fn App.go_to_next(edit self, beats: [Size], if_none: Str) {
  next = beats.first_where(beat => beat > @place.beat) else beats.first()
  if next is some(beat) { @go_to(beat) } else { @notice = if_none }
}

pub fn App.next_flag(edit self) {
  flagged = List
    .filled_by(@play.beats.size, at => Size(at))
    .filter(at => not @play.beats[at].flags.is_empty())
  @go_to_next(flagged, "Nothing is flagged.")
}

// Leaves the company for the dialogue, which says what's wrong.
pub fn App.read_next_flag(edit self) {
  @next_flag()
  if @play.flag_count() > 0 { (@zoom, @company) = (:dialogue, none) }
}

pub fn App.next_gossip(edit self) {
  part = @parts.get(@highlighted) else return
  @go_to_next(
    part.gossip.map(talk => talk.first_beat),
    "{@play.name(@highlighted)} is never named while absent.",
  )
}

// Goes to the highlighted part's longest silence, or from one silence to the next longest.
pub fn App.next_silence(edit self) {
  part = @parts.get(@highlighted) else return
  if part.silences.is_empty() {
    @notice = "{@play.name(@highlighted)} is never silent on stage."
    return
  }

  current = part.silences.find_where(silence => silence.first_beat == @place.beat)
  is_stepping = @last_silence == (@highlighted, @place.beat)
  rank = if is_stepping and current is some(last) { (last + 1) % part.silences.size } else { 0 }
  silence = part.silences[rank]
  @notice =
    "Silence {rank + 1} of {part.silences.size}: {silence.words().with_noun("word", "words")}."
  @go_to(silence.first_beat)
  @last_silence = (@highlighted, silence.first_beat)
}

pub fn App.next_meeting(edit self) {
  pair = @pair else return @notice.add(choose_first)
  @go_to_next(pair.meetings.map(meeting => meeting.first_beat), "They never meet.")
}

// Goes to where the tightest change begins, or from there to where it ends.
pub fn App.go_to_change(edit self) {
  pair = @pair else return @notice.add(choose_first)
  change = pair.tightest else return @notice.add("There's no change between these parts.")
  departure = change.departure(@play.value)
  @go_to(if @place.beat == departure { change.next_seen } else { departure })
}

pub fn App.next_scene(edit self) {
  after = @place.beat + 1
  found = @play.beats[after..].find_where(beat => beat.cue.action is :heading)
  if found is some(distance) {
    @go_to(after + distance)
  } else {
    @notice = "There's no later scene."
  }
}

pub fn App.previous_scene(edit self) {
  @go_to(@play.beats[..@place.beat].find_last_where(beat => beat.cue.action is :heading) else 0)
}

// Highlights the actor who has this name, if there is one.
pub fn App.show_company(edit self, name: Text? = none) {
  planned = Plan.new(@play.value, @gap)
  row = planned.members.find_where(member => member.name == name) else @highlighted_actor
  @company = Frozen.of(planned)
  @highlight_actor(row)
}

pub fn App.hide_company(edit self) { @company = none }

// Stops at either end of the company.
pub fn App.highlight_actor(edit self, row: Int) {
  shown = @company else return
  (@highlighted_actor, @panel_top) = (max(min(row, shown.members.size - 1), 0), 0)
}

pub fn App.actor(self) -> read Member? { (try @company).members.get(@highlighted_actor) }

// Leaves the company for the dialogue, where the highlighted actor's tightest change begins.
pub fn App.read_tightest_change(edit self) {
  member = @actor() else return
  change = wardrobe.tightest(member.changes) else return @notice.add("This actor has no change.")
  @go_to(change.departure(@play.value))
  (@zoom, @company) = (:dialogue, none)
}
