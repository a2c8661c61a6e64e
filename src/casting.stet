// The parts that the user has chosen to double, and what follows from that choice.
import ./cast { Id }
import ./doubling { Change, Verdict }
import ./part { Stretch }
import ./play { Play }

// About a minute of speech.
pub const default_gap = 150

pub data Pair { a: Id, b: Id, verdict: Verdict, meetings: List<Stretch>, tightest: Change? }

pub fn Pair.new(play: Play, a: Id, b: Id, gap: Size) -> Pair {
  Pair {
    a,
    b,
    verdict: doubling.verdict(play, a, b, gap),
    meetings: doubling.meetings(play, a, b),
    tightest: doubling.tightest_change(play, a, b),
  }
}

// Everyone whom one part could be doubled with. Someone who is only talked about needs no actor, so
// they neither have partners nor are one.
pub fn partners(play: Play, who: Id, gap: Size) -> List<Id> {
  if not needs_actor(play, who) { return [] }
  everyone = List.filled_by(play.cast.names.size, other => Id(other))
  everyone.filter(
    other => other != who
      and needs_actor(play, other)
      and doubling.verdict(play, who, other, gap) is :can_double(_)
  )
}

fn needs_actor(play: Play, who: Id) -> Bool {
  play.beats.any(beat => doubling.is_needed(beat, who))
}
