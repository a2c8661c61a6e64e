// What the chart says about doubling: the verdict on two chosen parts, and one part's ✓ marks.
import ./cast { Id }
import ./doubling { Change, Verdict, is_acted, needs_actor }
import ./part { Stretch }
import ./play { Play }

pub data Pair { a: Id, b: Id, verdict: Verdict, meetings: List<Stretch>, tightest: Change? }

pub fn Pair.new(play: Play, a: Id, b: Id, gap: Size) -> Pair {
  claim result.a == a and result.b == b and result.verdict == doubling.verdict(play, a, b, gap)
  claim result.meetings == doubling.meetings(play, a, b)
  claim doubling.is_tightest(play.beats, a, b, result.tightest)

  Pair {
    a,
    b,
    verdict: doubling.verdict(play, a, b, gap),
    meetings: doubling.meetings(play, a, b),
    tightest: doubling.tightest_change(play, a, b),
  }
}

// Everyone whom one part could be doubled with. Someone who is only talked about needs no actor, so
// they neither have partners nor are one.
pub fn partners(play: Play, who: Id, gap: Size) -> List<Id> {
  claim every other: Id {
    result.has(other)
      == (other < play.cast.names.size
        and other != who
        and is_acted(play.beats, who)
        and is_acted(play.beats, other)
        and doubling.is_playable(play.beats, who, other, gap))
  }

  // The harm, in terms of the margin alone: a ticked part is never on stage with this one, or
  // within the gap of it.
  claim every other in result {
    every i, one in play.beats {
      every j, another in play.beats {
        if one.on_stage.has(who) and another.on_stage.has(other) {
          i != j and max(another.start - one.end, one.start - another.end) >= gap
        }
      }
    }
  }

  if not needs_actor(play, who) { return [] }
  everyone = List.filled_by(play.cast.names.size, other => Id(other))
  everyone.filter(
    other => other != who
      and needs_actor(play, other)
      and doubling.verdict(play, who, other, gap) is :can_double(_)
  )
}
