// Which parts can't double, for every pair at once. A verdict on each pair would go through the
// play once for each, and this goes through it once for each part.
import bitset { BitSet }
import ./cast { Id }
import ./play { Beat, Play }

// For each part, those that are needed along with it, or are seen too soon after it.
pub type Clashes { too_close: List<BitSet> }

pub fn Clashes.has(self, a: Id, b: Id) -> Bool { @too_close[a].has(b) or @too_close[b].has(a) }

pub fn Clashes.new(play: Play, gap: Size) -> Clashes {
  calls = play.beats.map(beat => Call.of(beat))
  Clashes {
    too_close: List.filled_by(play.cast.names.size, who => too_close_to(who, play, calls, gap)),
  }
}

// Who is needed at one beat, and which of them are seen.
data Call { needed: BitSet, seen: BitSet }

fn Call.of(beat: Beat) -> Call {
  var needed = BitSet.of(beat.on_stage.value), seen = BitSet.of(beat.on_stage.value)
  if beat.cue.action is :speech(speech) {
    needed.add_all(BitSet.of(speech.speakers))
    seen.add_all(BitSet.of(speech.speakers.filter(who => not speech.offstage.has(who))))
  }

  Call { needed, seen }
}

fn too_close_to(who: Id, play: Play, calls: [Call], gap: Size) -> BitSet {
  var found = BitSet.new(), last_seen: Size? = none
  for at, call in calls {
    if call.needed.has(who) { found.add_all(call.needed) }
    if last_seen is some(last) and play.beats[at].start - play.beats[last].end < gap {
      found.add_all(call.seen)
    }

    if call.seen.has(who) { last_seen = at }
  }

  found
}
