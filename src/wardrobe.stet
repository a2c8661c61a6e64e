// The costume changes of an actor who has any number of parts.
import ./cast { Id }
import ./doubling { Change }
import ./play { Beat, Play }

spec fn share_stage(beats: [Beat], parts: [Id]) -> Bool {
  any beat in beats {
    any a in parts {
      any b in parts { a != b and beat.shows(a) and beat.shows(b) }
    }
  }
}

// The actor is seen as one part and then as another, and as none in between.
spec fn is_change(beats: [Beat], parts: [Id], from: Id, to: Id, last: Int, next: Int) -> Bool {
  0 <= last < next < beats.size
    and from != to
    and parts.has(from)
    and parts.has(to)
    and beats[last].shows(from)
    and beats[next].shows(to)
    and every at in last + 1..next {
      every who in parts { not beats[at].shows(who) }
    }
}

// If a change ends at beat `next`, it's among those found.
spec fn is_listed(found: [Change], beats: [Beat], parts: [Id], next: Int) -> Bool {
  every last in 0..next {
    every from in parts {
      every to in parts {
        if is_change(beats, parts, from, to, last, next) {
          any change in found { change.next_seen == next }
        }
      }
    }
  }
}

// Returns each change from one part to the next that's seen, in the play's order. There are none if
// any two of the parts share the stage.
pub fn changes(play: Play, parts: [Id]) -> List<Change> {
  claim if share_stage(play.beats, parts) { result.is_empty() }

  // Each is a real one and is measured truly, they're in order, and none is left out.
  claim every change in result {
    is_change(play.beats, parts, change.from, change.to, change.last_seen, change.next_seen)
      and change.words == play.beats[change.next_seen].start - play.beats[change.last_seen].end
  }

  claim every j, later in result {
    every earlier in result[..j] { earlier.next_seen < later.next_seen }
  }

  claim share_stage(play.beats, parts)
    or every next in 0..play.beats.size { is_listed(result, play.beats, parts, next) }

  if parts.size < 2 { return [] }

  // `worn` is the latest part that was seen, and the beat at which it was.
  var found = List<Change>(), worn: (Id, Size)? = none
  for at, beat in play.beats {
    invariant not share_stage(play.beats[..at], parts)
    invariant every change in found { change.next_seen < at }
    invariant every next in 0..at { is_listed(found, play.beats, parts, next) }
    invariant if worn is some((who, last)) {
      last < at and parts.has(who) and play.beats[last].shows(who)
    }

    invariant every i in 0..at {
      every who in parts {
        if play.beats[i].shows(who) { worn is some((_, last)) and i <= last }
      }
    }

    to = parts.first_where(who => beat.shows(who)) else continue
    if parts.any(who => who != to and beat.shows(who)) { return [] }
    if worn is some((from, last_seen)) and from != to {
      words = beat.start - play.beats[last_seen].end
      found.push(Change { from, to, last_seen, next_seen: at, words })
    }

    worn = (to, at)
  }

  found
}

// Returns the first of any that tie.
pub fn tightest(listed: [Change]) -> Change? { listed.min_by(change => change.words) }
