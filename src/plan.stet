// The casting plan, which gives every part an actor: the user's own, or as few new ones as will do.
import bitset { BitSet }
import unicode
import ./actors { Actor }
import ./cast { Id }
import ./clashes { Clashes }
import ./doubling { Change, Verdict }
import ./hiring { Puzzle }
import ./play { Beat, Play }
import ./wardrobe

// Two of one actor's parts that can't double.
pub data Conflict { a: Id, b: Id, verdict: Verdict }

pub data Member {
  name: Text,
  parts: List<Id>,  // In the chart's order.
  given: List<Id>,  // Those that the user didn't choose.
  conflict: Conflict? = none,
  changes: List<Change> = [],
}

// The user's actors come first. If the search was cut short, a smaller company may be possible.
pub data Plan { members: List<Member>, is_smallest: Bool }

pub fn Plan.new(play: Play, gap: Size) -> Plan {
  // Every part that's seen or heard has exactly one actor.
  claim every who in 0..play.cast.names.size {
    if doubling.is_acted(play.beats, who) {
      result.members.count(member => member.parts.has(who)) == 1
    }
  }

  // The user's choices stand, and every other part is marked as given.
  claim result.members.size >= play.actors.size
  claim every at, member in result.members {
    every who: Id {
      member.parts.has(who)
        == (member.given.has(who) or (at < play.actors.size and play.actors[at].parts.has(who)))
    }
  }

  claim every member in result.members { is_fairly_cast(member, play.beats, gap) }
  claim every member in result.members { member.changes == wardrobe.changes(play, member.parts) }

  found = Clashes.new(play, gap)
  acted = doubling.acted_parts(play)
  (given, is_smallest) = share_out(play.actors, acted, found)
  company = play.actors + new_actors(play.actors, given.size - play.actors.size)
  members = List.filled_by(company.size, at => Member.new(company[at], given[at], play, found, gap))
  if not is_sound(members, acted, found) { panic("the casting plan breaks a rule") }
  Plan { members, is_smallest }
}

// Two of an actor's parts can double, unless the user chose both and is told of a conflict.
spec fn is_fairly_cast(member: Member, beats: [Beat], gap: Int) -> Bool {
  every a in member.parts {
    every b in member.parts {
      if a != b and (member.given.has(a) or member.conflict is none) {
        doubling.is_playable(beats, a, b, gap)
      }
    }
  }
}

// The harm, in terms of the margin alone: an actor who isn't said to have a conflict is never on
// stage twice over, or rushed from one costume to another.
pub proof fn nobody_is_rushed(play: Play, gap: Size, member: Member, a: Id, b: Id) {
  require Plan.new(play, gap).members.has(member), member.conflict is none
  require member.parts.has(a), member.parts.has(b), a != b
  claim every i, one in play.beats {
    every j, other in play.beats {
      if one.on_stage.has(a) and other.on_stage.has(b) {
        i != j and max(other.start - one.end, one.start - other.end) >= gap
      }
    }
  }
}

// Nothing about the search is proved, so its answer is checked.
fn is_sound(members: [Member], acted: [Id], found: Clashes) -> Bool {
  acted.all(who => members.count(member => member.parts.has(who)) == 1)
    and members.all(member => can_play(member, acted, found))
}

fn can_play(member: Member, acted: [Id], found: Clashes) -> Bool {
  vouched = if member.conflict is none { member.parts } else { member.given }
  member.parts.all(who => acted.has(who))
    and vouched.all(a => member.parts.all(b => a == b or not found.has(a, b)))
}

fn Member.new(actor: Actor, given: [Id], play: Play, found: Clashes, gap: Size) -> Member {
  claim result.given == given and result.changes == wardrobe.changes(play, result.parts)
  claim every who: Id {
    result.parts.has(who) == (actor.parts.has(who) or given.has(who))
  }

  parts = (actor.parts + given).sorted()
  conflict = first_clash(actor.parts.sorted(), found)
    .map(((a, b)) => Conflict { a, b, verdict: doubling.verdict(play, a, b, gap) })
  Member { name: actor.name, parts, given, conflict, changes: wardrobe.changes(play, parts) }
}

fn first_clash(parts: [Id], found: Clashes) -> (Id, Id)? {
  for at, a in parts {
    if parts[at + 1..].first_where(b => found.has(a, b)) is some(b) { return (a, b) }
  }

  none
}

// Returns the parts that are added to each of the user's actors and then to each new one, and
// whether there's no way to hire fewer.
fn share_out(chosen: [Actor], acted: [Id], found: Clashes) -> (List<List<Id>>, Bool) {
  taken = Set.of(chosen.flat_map(actor => actor.parts))
  to_place = acted.filter(who => not taken.has(who))
  open = positions(chosen, actor => not actor.is_only and first_clash(actor.parts, found) is none)
  leads = open.filter(at => not chosen[at].parts.is_empty())
  idle = open.filter(at => chosen[at].parts.is_empty())
  answer = hiring.solve(Puzzle {
    clashes: to_place.map(a => BitSet.of(positions(to_place, b => a != b and found.has(a, b)))),
    takers: to_place.map(
      a => BitSet.of(positions(leads, at => chosen[at].parts.all(b => not found.has(a, b))))
    ),
    leads: leads.size,
    idle: idle.size,
  })

  var given = List.filled(chosen.size, List<Id>())
  numbered = leads + idle
  for at, actor in answer.actors {
    member = numbered.get(actor) else (chosen.size + actor - numbered.size)
    given.grow_to(member + 1, [])
    given[member].push(to_place[at])
  }

  (given, answer.is_smallest)
}

fn positions<T>(items: [T], passes: fn(T) -> Bool) -> List<Size> {
  List.filled_by(items.size, at => Size(at)).filter(at => passes(items[at]))
}

// A number is skipped if the user has an actor of that name.
fn new_actors(chosen: [Actor], count: Size) -> List<Actor> {
  claim every actor in result { actor.parts.is_empty() }

  taken = Set.of(chosen.map(actor => unicode.name_key(actor.name)))
  var hired = List<Actor>(), number = 0
  while hired.size < count {
    number += 1
    name = "New {number}"
    if not taken.has(unicode.name_key(name)) { hired.push(Actor { name }) }
  }

  hired
}
