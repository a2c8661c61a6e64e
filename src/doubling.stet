// Decides whether one actor could play two parts.
import ./cast { Id }
import ./part { Stretch }
import ./play { Beat, Play }

// About a minute of speech.
pub const default_gap = 150

// The actor is last seen as `from` at one beat, and next seen as `to` at another, with `words`
// spoken in between.
pub data Change { from: Id, to: Id, last_seen: Size, next_seen: Size, words: Size }

// Returns the beat at which the actor leaves. That's the exit, unless they only spoke a flagged
// line.
pub fn Change.departure(self, play: Play) -> Size {
  if play.beats[@last_seen].on_stage.has(@from) { @last_seen + 1 } else { @last_seen }
}

pub type Verdict =
  | shares_stage
  | heard_offstage(beat: Size)  // One is heard from offstage while the other is seen or heard.
  | too_tight(Change)
  | can_double(tightest: Change?)

// The rule. The parts are never needed at once, and wherever one is seen after the other, at least
// `gap` words are spoken in between.
pub spec fn is_playable(beats: [Beat], a: Id, b: Id, gap: Int) -> Bool {
  (every beat in beats { not (needs(beat, a) and needs(beat, b)) }) and leaves_gap(beats, a, b, gap)
}

pub spec fn needs(beat: Beat, who: Id) -> Bool {
  beat.presence(who) is :speaking | :listening | :calling
}

spec fn never_meet(beats: [Beat], a: Id, b: Id) -> Bool {
  every beat in beats { not (beat.shows(a) and beat.shows(b)) }
}

spec fn leaves_gap(beats: [Beat], a: Id, b: Id, gap: Int) -> Bool {
  every j in 0..beats.size {
    every i in 0..j {
      if swaps(beats[i], beats[j], a, b) { beats[j].start - beats[i].end >= gap }
    }
  }
}

spec fn swaps(earlier: Beat, later: Beat, a: Id, b: Id) -> Bool {
  (earlier.shows(a) and later.shows(b)) or (earlier.shows(b) and later.shows(a))
}

// The parts don't meet at either of these beats, or at any between them.
spec fn never_meet_in(beats: [Beat], a: Id, b: Id, first: Int, last: Int) -> Bool {
  0 <= first
    and last < beats.size
    and every at in first..last + 1 { not (beats[at].shows(a) and beats[at].shows(b)) }
}

spec fn is_change(beats: [Beat], a: Id, b: Id, change: Change) -> Bool {
  change.last_seen < change.next_seen < beats.size
    and ((change.from == a and change.to == b) or (change.from == b and change.to == a))
    and beats[change.last_seen].shows(change.from)
    and beats[change.next_seen].shows(change.to)
    and never_meet_in(beats, a, b, change.last_seen, change.next_seen)
    and (every at in change.last_seen + 1..change.next_seen {
      not beats[at].shows(a) and not beats[at].shows(b)
    })
    and change.words == beats[change.next_seen].start - beats[change.last_seen].end
}

pub fn verdict(play: Play, a: Id, b: Id, gap: Size) -> Verdict {
  claim (result is :can_double(_)) == is_playable(play.beats, a, b, gap)
  claim (result is :shares_stage) == not never_meet(play.beats, a, b)

  // The reason that's given is true.
  claim match result {
    :shares_stage => true
    :heard_offstage(at) =>
      at < play.beats.size and needs(play.beats[at], a) and needs(play.beats[at], b)
    :too_tight(change) => change.words < gap and is_tightest(play.beats, a, b, change)
    :can_double(tightest) => is_tightest(play.beats, a, b, tightest)
  }

  // The harm, in terms of the margin alone: the actor is never on stage twice over, and is never
  // rushed from one costume to the other.
  claim if result is :can_double(_) {
    every i, one in play.beats {
      every j, other in play.beats {
        if one.on_stage.has(a) and other.on_stage.has(b) {
          i != j and max(other.start - one.end, one.start - other.end) >= gap
        }
      }
    }
  }

  if play.beats.any(beat => beat.shows(a) and beat.shows(b)) { return :shares_stage }
  clash = play.beats.find_where(beat => is_needed(beat, a) and is_needed(beat, b))
  if clash is some(beat) { return :heard_offstage(beat) }

  tightest = tightest_change(play, a, b)
  if tightest is some(change) and change.words < gap {
    :too_tight(change)
  } else {
    :can_double(tightest)
  }
}

pub fn is_needed(beat: Beat, who: Id) -> Bool { beat.presence(who) is not :absent | :talked_about }

// Everyone who is ever seen or heard, in the chart's order.
pub fn acted_parts(play: Play) -> List<Id> {
  claim every who: Id {
    result.has(who) == (who < play.cast.names.size and is_acted(play.beats, who))
  }

  List.filled_by(play.cast.names.size, who => Id(who)).filter(who => needs_actor(play, who))
}

pub spec fn is_acted(beats: [Beat], who: Id) -> Bool {
  any beat in beats { needs(beat, who) }
}

pub fn needs_actor(play: Play, who: Id) -> Bool { play.beats.any(beat => is_needed(beat, who)) }

// Returns the change with the fewest words to make it in, or the first of those that tie. For parts
// that meet, it's the tightest that would be left if the meetings were written out.
pub fn tightest_change(play: Play, a: Id, b: Id) -> Change? {
  claim is_tightest(play.beats, a, b, result)

  // `last_seen` is the latest beat that showed either part.
  var tightest: Change? = none, last_seen: Size? = none
  for at, beat in play.beats {
    invariant if tightest is some(change) {
      is_change(play.beats, a, b, change) and change.next_seen < at
    }

    invariant every j in 0..at { is_no_better(play.beats, a, b, j, tightest) }
    invariant if last_seen is some(last) {
      last < at and (play.beats[last].shows(a) or play.beats[last].shows(b))
    }

    invariant every i in 0..at {
      if play.beats[i].shows(a) or play.beats[i].shows(b) { last_seen is some(last) and i <= last }
    }

    if not beat.shows(a) and not beat.shows(b) { continue }
    (from, to) = if beat.shows(a) { (b, a) } else { (a, b) }
    if last_seen is some(last) and not play.beats[last].shows(to) and not beat.shows(from) {
      words = beat.start - play.beats[last].end
      is_tighter = if tightest is some(best) { words < best.words } else { true }
      if is_tighter {
        tightest = Change { from, to, last_seen: last, next_seen: at, words }
      }
    }

    last_seen = at
  }

  tightest
}

// The change is a real one, and it beats every other that has no meeting in it. If it's none, there
// are no such changes.
pub spec fn is_tightest(beats: [Beat], a: Id, b: Id, tightest: Change?) -> Bool {
  (if tightest is some(change) { is_change(beats, a, b, change) })
    and every j in 0..beats.size { is_no_better(beats, a, b, j, tightest) }
}

// No change that ends at beat `j`, and has no meeting in it, is tighter, or as tight and earlier.
spec fn is_no_better(beats: [Beat], a: Id, b: Id, j: Int, tightest: Change?) -> Bool {
  j < beats.size and every i in 0..j {
    if swaps(beats[i], beats[j], a, b) and never_meet_in(beats, a, b, i, j) {
      words = beats[j].start - beats[i].end
      tightest is some(change)
        and (change.words < words or (change.words == words and change.next_seen <= j))
    }
  }
}

pub fn meetings(play: Play, a: Id, b: Id) -> List<Stretch> {
  claim part.are_runs(result, play.beats, beat => beat.shows(a) and beat.shows(b))
  claim result.is_empty() == never_meet(play.beats, a, b)

  part.stretches(play, beat => beat.shows(a) and beat.shows(b))
}
