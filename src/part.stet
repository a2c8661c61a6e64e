// What one character's part amounts to, over the whole play.
import ./band
import ./cast { Id }
import ./play { Beat, Play }

// An unbroken run of beats that begins with `first_beat`, and covers the words in `start..end`.
pub data Stretch { first_beat: Size, start: Size, end: Size }

pub fn Stretch.words(self) -> Int { @end - @start }

// Returns the longest runs of beats that pass a test, in order.
pub fn stretches(play: Play, passes: fn(Beat) -> Bool) -> List<Stretch> {
  var found = List<Stretch>(), is_open = false
  for at, beat in play.beats {
    was_open = is_open
    is_open = passes(beat)
    if is_open and was_open {
      found[found.size - 1].end = beat.end
    } else if is_open {
      found.push(Stretch { first_beat: at, start: beat.start, end: beat.end })
    }
  }

  found
}

pub data Part {
  spoken: Size,  // This includes lines from offstage.
  listening: Size,
  talked_about: Size,
  appearances: List<Stretch>,
  // Where they stay on stage without a word while others speak, the longest first.
  silences: List<Stretch>,
  // Where they're named while absent.
  gossip: List<Stretch>,
}

pub fn Part.new(play: Play, who: Id) -> Part {
  silences = stretches(
    play,
    beat => beat.shows(who) and (beat.presence(who) is :listening or beat.start == beat.end),
  )
  Part {
    spoken: band.total(play, who, :speaking) + band.total(play, who, :calling),
    listening: band.total(play, who, :listening),
    talked_about: band.total(play, who, :talked_about),
    appearances: stretches(play, beat => beat.shows(who)),
    silences: silences
      .filter(silence => silence.words() > 0)
      .sorted_by(silence => -silence.words()),
    gossip: stretches(play, beat => beat.presence(who) is :talked_about),
  }
}
