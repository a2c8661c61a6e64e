// Which parts can't double, for every pair at once. A verdict on each pair would go through the
// play once for each, and this goes through it once for each part.
import bitset { BitSet }
import ./cast { Id }
import ./doubling { is_playable, needs }
import ./play { Beat, Play }

// For each part, those that are needed along with it, or are seen too soon after it.
pub type Clashes { too_close: List<BitSet> }

pub fn Clashes.has(self, a: Id, b: Id) -> Bool { @too_close[a].has(b) or @too_close[b].has(a) }

pub spec fn Clashes.is_true_of(self, play: Play, gap: Int) -> Bool {
  @too_close.size == play.cast.names.size and every a in 0..@too_close.size {
    every b in 0..@too_close.size { @has(a, b) == not is_playable(play.beats, a, b, gap) }
  }
}

pub fn Clashes.new(play: Play, gap: Size) -> Clashes {
  claim result.is_true_of(play, gap)

  calls = play.beats.map(beat => Call.of(beat))
  Clashes {
    too_close: List.filled_by(play.cast.names.size, who => too_close_to(who, play, calls, gap)),
  }
}

// Who is needed at one beat, and which of them are seen.
data Call { needed: BitSet, seen: BitSet }

spec fn is_call_of(call: Call, beat: Beat) -> Bool {
  every who: Id {
    call.needed.has(who) == needs(beat, who) and call.seen.has(who) == beat.shows(who)
  }
}

fn Call.of(beat: Beat) -> Call {
  claim is_call_of(result, beat)

  var needed = BitSet.of(beat.on_stage.value), seen = BitSet.of(beat.on_stage.value)
  if beat.cue.action is :speech(speech) {
    needed.add_all(BitSet.of(speech.speakers))
    seen.add_all(BitSet.of(speech.speakers.filter(who => not speech.offstage.has(who))))
  }

  Call { needed, seen }
}

// At beat `j`, `other` is needed along with `who`, or is seen too soon after them.
spec fn is_too_close(beats: [Beat], who: Id, other: Id, gap: Int, j: Int) -> Bool {
  0 <= j < beats.size
    and ((needs(beats[j], who) and needs(beats[j], other))
      or (beats[j].shows(other)
        and any i in 0..j { beats[i].shows(who) and beats[j].start - beats[i].end < gap }))
}

fn too_close_to(who: Id, play: Play, calls: [Call], gap: Size) -> BitSet {
  proved require calls.size == play.beats.size
  proved require every at, call in calls { is_call_of(call, play.beats[at]) }
  claim every other: Id {
    result.has(other) == any j in 0..calls.size { is_too_close(play.beats, who, other, gap, j) }
  }

  var found = BitSet.new(), last_seen: Size? = none
  for at, call in calls {
    invariant every other: Id {
      found.has(other) == any j in 0..at { is_too_close(play.beats, who, other, gap, j) }
    }

    invariant if last_seen is some(last) { last < at and play.beats[last].shows(who) }
    invariant every i in 0..at {
      if play.beats[i].shows(who) { last_seen is some(last) and i <= last }
    }

    if call.needed.has(who) { found.add_all(call.needed) }
    if last_seen is some(last) and play.beats[at].start - play.beats[last].end < gap {
      found.add_all(call.seen)
    }

    if call.seen.has(who) { last_seen = at }
  }

  found
}
