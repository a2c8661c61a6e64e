// The costume changes of an actor who has any number of parts.
import ./cast { Id }
import ./doubling { Change }
import ./play { Play }

// Returns each change from one part to the next that's seen, in the play's order. There are none if
// any two of the parts share the stage.
pub fn changes(play: Play, parts: [Id]) -> List<Change> {
  if parts.size < 2 { return [] }

  // `worn` is the latest part that was seen, and the beat at which it was.
  var found = List<Change>(), worn: (Id, Size)? = none
  for at, beat in play.beats {
    to = parts.first_where(who => beat.shows(who)) else continue
    if parts.any(who => who != to and beat.shows(who)) { return [] }
    if worn is some((from, last_seen)) and from != to {
      words = beat.start - play.beats[last_seen].end
      found.push(Change { from, to, last_seen, next_seen: at, words })
    }

    worn = (to, at)
  }

  found
}

// Returns the first of any that tie.
pub fn tightest(listed: [Change]) -> Change? { listed.min_by(change => change.words) }
