// The state of the interface, and what the user can do to it. It knows nothing about the screen.
import ./cast { Id }
import ./part { Part }
import ./place { Place }
import ./play { Beat, Play }
import ./script
import ./zoom { Zoom }

pub type EmptyScript {}

// The state is copied at each key, so what's large is frozen.
pub data App {
  play: Frozen<Play>,
  parts: Frozen<List<Part>>,  // In the order of the cast.
  place: Place = Place { beat: 0 },
  zoom: Zoom = :dialogue,
  highlighted: Id = 0,  // A row of the chart, unless the cast is empty.
  notice: Text = "",    // This is shown until the next key.
}

pub fn App.open(source: Str) -> App {
  staged = Play.new(script.parse(source))
  if staged.beats.is_empty() { fail EmptyScript {} }
  parts = List.filled_by(staged.cast.names.size, who => Part.new(staged, who))
  App { play: Frozen.of(staged), parts: Frozen.of(parts) }
}

pub fn App.beat(self) -> read Beat { @play.beats[@place.beat] }

pub fn App.go_to(edit self, beat: Size) { @place = Place { beat } }

pub fn App.go_to_word(edit self, word: Size) { @place = Place.of_word(@play.value, word) }

pub fn App.highlight_by(edit self, rows: Int) {
  if 0 <= @highlighted + rows < @parts.size { @highlighted += rows }
}

// Goes to the first of these beats that's after the current one, or else back to the first of all.
fn App.go_to_next(edit self, beats: [Size], if_none: Str) {
  next = beats.first_where(beat => beat > @place.beat) else beats.first()
  if next is some(beat) { @go_to(beat) } else { @notice = if_none }
}

pub fn App.next_flag(edit self) {
  flagged = List
    .filled_by(@play.beats.size, at => Size(at))
    .filter(at => not @play.beats[at].flags.is_empty())
  @go_to_next(flagged, "Nothing is flagged.")
}

pub fn App.next_gossip(edit self) {
  part = @parts.get(@highlighted) else return
  @go_to_next(
    part.gossip.map(talk => talk.first_beat),
    "{@play.name(@highlighted)} is never named while absent.",
  )
}

// Goes to the highlighted part's longest silence, or from one silence to the next longest.
pub fn App.next_silence(edit self) {
  part = @parts.get(@highlighted) else return
  if part.silences.is_empty() {
    @notice = "{@play.name(@highlighted)} is never silent on stage."
    return
  }

  current = part.silences.find_where(silence => silence.first_beat == @place.beat)
  rank = if current is some(last) { (last + 1) % part.silences.size } else { 0 }
  silence = part.silences[rank]
  @notice =
    "Silence {rank + 1} of {part.silences.size}: {silence.words().with_noun("word", "words")}."
  @go_to(silence.first_beat)
}

pub fn App.next_scene(edit self) {
  after = @place.beat + 1
  found = @play.beats[after..].find_where(beat => beat.cue.action is :heading)
  if found is some(distance) {
    @go_to(after + distance)
  } else {
    @notice = "There's no later scene."
  }
}

pub fn App.previous_scene(edit self) {
  @go_to(@play.beats[..@place.beat].find_last_where(beat => beat.cue.action is :heading) else 0)
}
