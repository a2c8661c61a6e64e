// What one character's part amounts to, over the whole play.
import ./band { words_while }
import ./cast { Id }
import ./play { Beat, Play }

// An unbroken run of the beats in `first_beat..end_beat`, which covers the words in `start..end`.
pub data Stretch { first_beat: Size, end_beat: Size, start: Size, end: Size }

pub fn Stretch.words(self) -> Int { @end - @start }

// Each of the stretch's beats passes the test, and the beats on either side of it don't.
spec fn is_run(run: Stretch, beats: [Beat], passes: fn(Beat) -> Bool) -> Bool {
  run.first_beat < run.end_beat <= beats.size
    and run.start == beats[run.first_beat].start
    and run.end == beats[run.end_beat - 1].end
    and (every at in run.first_beat..run.end_beat { passes(beats[at]) })
    and (run.first_beat == 0 or not passes(beats[run.first_beat - 1]))
    and (run.end_beat == beats.size or not passes(beats[run.end_beat]))
}

spec fn covers(found: [Stretch], at: Int) -> Bool {
  any run in found { run.first_beat <= at < run.end_beat }
}

// These are all the runs, in order and once each.
pub spec fn are_runs(found: [Stretch], beats: [Beat], passes: fn(Beat) -> Bool) -> Bool {
  (every run in found { is_run(run, beats, passes) })
    and (every j in 0..found.size {
      every i in 0..j { found[i].end_beat < found[j].first_beat }
    })
    and every at, beat in beats {
      if passes(beat) { covers(found, at) }
    }
}

// Returns the longest runs of beats that pass a test, in order.
pub fn stretches(play: Play, passes: pure fn(Beat) -> Bool) -> List<Stretch> {
  claim are_runs(result, play.beats, passes)

  var found = List<Stretch>(), is_open = false
  for at, beat in play.beats {
    invariant are_runs(found, play.beats[..at], passes)
    invariant is_open == (found.size > 0 and found[found.size - 1].end_beat == at)

    was_open = is_open
    is_open = passes(beat)
    if is_open and was_open {
      found[found.size - 1].end_beat = at + 1
      found[found.size - 1].end = beat.end
    } else if is_open {
      found.push(Stretch { first_beat: at, end_beat: at + 1, start: beat.start, end: beat.end })
    }
  }

  found
}

pub data Part {
  spoken: Size,  // This includes lines from offstage.
  listening: Size,
  talked_about: Size,
  appearances: List<Stretch>,
  // Where they stay on stage without a word while others speak, the longest first.
  silences: List<Stretch>,
  // Where they're named while absent.
  gossip: List<Stretch>,
}

spec fn is_silent(beat: Beat, who: Id) -> Bool {
  beat.shows(who) and not (beat.presence(who) is :speaking and beat.cue.words() > 0)
}

pub fn Part.new(play: Play, who: Id) -> Part {
  claim result.spoken
    == words_while(play.beats, who, :speaking) + words_while(play.beats, who, :calling)
  claim result.listening == words_while(play.beats, who, :listening)
  claim result.talked_about == words_while(play.beats, who, :talked_about)
  claim are_runs(result.appearances, play.beats, beat => beat.shows(who))
  claim are_runs(result.gossip, play.beats, beat => beat.presence(who) is :talked_about)

  // Each silence is a whole one, none is left out, and the longest comes first.
  claim every silence in result.silences {
    silence.start < silence.end and is_run(silence, play.beats, beat => is_silent(beat, who))
  }

  claim every at, beat in play.beats {
    if is_silent(beat, who) and beat.start < beat.end { covers(result.silences, at) }
  }

  claim every j, later in result.silences {
    every earlier in result.silences[..j] { earlier.end - earlier.start >= later.end - later.start }
  }

  silences = stretches(
    play,
    beat => beat.shows(who) and (beat.presence(who) is :listening or beat.start == beat.end),
  )
  Part {
    spoken: band.total(play, who, :speaking) + band.total(play, who, :calling),
    listening: band.total(play, who, :listening),
    talked_about: band.total(play, who, :talked_about),
    appearances: stretches(play, beat => beat.shows(who)),
    silences: silences
      .filter(silence => silence.words() > 0)
      .sorted_by(silence => -silence.words()),
    gossip: stretches(play, beat => beat.presence(who) is :talked_about),
  }
}
