import random
import ./drafts
import ./typing { four_parts }

fn outline(source: Str, gap: Size) -> List<Text> {
  play = drafts.play_from(source)
  Plan.new(play, gap).members.map(member => {
    parts =
      member.parts.map(who => " {if member.given.has(who) { "+" } else { "" }}{play.name(who)}")
    conflict = member.conflict.map(pair => ", not {play.names([pair.a, pair.b])}")
    "{member.name}:{parts.join("")}{conflict else ""}"
  })
}

test "the company grows with the gap" {
  expect outline(four_parts, each(0, 2)) == ["New 1: +ANN +CY", "New 2: +DI +BOB"]
  expect outline(four_parts, 3) == ["New 1: +ANN", "New 2: +DI +BOB", "New 3: +CY"]
  expect outline(four_parts, 4) == ["New 1: +ANN", "New 2: +DI", "New 3: +BOB", "New 4: +CY"]
}

test "a choice stands even if it can't double" {
  expect outline("{four_parts}\nActor: Jo = di, Ann", 0)
    == ["Jo: ANN DI", "New 1: +BOB", "New 2: +CY"]
  expect outline("{four_parts}\nActor: Jo = di, Ann", 1)
    == ["Jo: ANN DI, not ANN & DI", "New 1: +BOB", "New 2: +CY"]
  expect outline("{four_parts}\nActor: Jo = ANN, BOB", 0)
    == ["Jo: ANN BOB, not ANN & BOB", "New 1: +DI", "New 2: +CY"]
}

test "an actor is given more parts, unless they're marked only" {
  expect outline("{four_parts}\nActor: Jo = ANN", 2) == ["Jo: ANN +CY", "New 1: +DI +BOB"]
  expect outline("{four_parts}\nActor: Jo = only ANN", 2)
    == ["Jo: ANN", "New 1: +DI +BOB", "New 2: +CY"]
}

test "an actor who has no part gets one before anyone doubles" {
  expect outline("{four_parts}\nActor: Jo = ANN, CY\nActor: Kit = DI\nActor: Sam =", 2)
    == ["Jo: ANN CY", "Kit: DI", "Sam: +BOB"]
  expect outline("[Enter ANN]\nActor: Jo = only\nActor: Kit =\nActor: Sam =", 2)
    == ["Jo:", "Kit: +ANN", "Sam:"]
}

test "a new actor never has the name of one of the user's" {
  expect outline("{four_parts}\nActor: new 2 = ANN", 4)
    == ["new 2: ANN", "New 1: +DI", "New 3: +BOB", "New 4: +CY"]
}

test "the check refuses a part with no actor or two, and one that can't double" {
  play = drafts.play_from(four_parts)
  (company, is_right) =
    each(([(0, 3), (1, 2)], true), ([(0, 3), (1, 1)], false), ([(0, 2), (1, 3)], false))
  members = company.map(((a, b)) => Member {
    name: "",
    parts: [Id(a), Id(b)],
    given: [Id(b)],
    conflict: none,
  })

  expect is_sound(members, [0, 1, 2, 3], Clashes.new(play, 0)) == is_right
  expect not is_sound(members, [0, 1, 2], Clashes.new(play, 0))
  expect not is_sound(members + members, [0, 1, 2, 3], Clashes.new(play, 0))
}

// Returns a play of up to seven parts, and the choices that its Actor: lines stand for.
fn drawn_play(seed: Int) -> (Text, List<Actor>) {
  var rng = random.new(seed), source = "# One", acted = List<Id>(), chosen = List<Actor>()
  for who in 0..7 { source.add("\nAlias: P{who} =") }
  for _ in 0..rng.below(16) {
    who = rng.below(7)
    _ = acted.push_unique(who)
    source.add(match rng.below(5) {
      0 => "\n[Enter P{who}]"
      1 => "\nP{who} (off): One."
      2 => "\nP{who}: One two."
      else => "\n[Enter P{who}]\nP{who}: One.\n[Exeunt]"
    })
  }

  rng.shuffle(edit acted)
  for number in 0..rng.below(4) {
    parts = acted.split_off(max(acted.size - rng.below(4), 0))
    actor = Actor { name: "A{number}", parts, is_only: rng.below(4) == 0 }
    listed = parts.map(who => "P{who}").join(", ")
    source.add("\nActor: {actor.name} = {if actor.is_only { "only " } else { "" }}{listed}")
    chosen.push(actor)
  }

  (source, chosen)
}

// The rules of casting, put as plainly as can be. They judge each pair as the chart does.
data Model { play: read Play, gap: Size }

fn Model.can_double(self, a: Id, b: Id) -> Bool {
  a == b or doubling.verdict(@play, a, b, @gap) is :can_double(_)
}

fn Model.may_take_parts(self, actor: Actor) -> Bool {
  not actor.is_only and actor.parts.all(a => actor.parts.all(b => @can_double(a, b)))
}

// Tries giving each part to each actor, and to a new one.
fn Model.smallest(self, company: [Actor], to_place: [Id]) -> Int {
  part = to_place.first() else return company.size
  var smallest = @smallest(company + [Actor { name: "", parts: [part] }], to_place[1..])
  for at, actor in company {
    var next = copy company
    next[at].parts.push(part)
    if @may_take_parts(next[at]) { smallest = min(smallest, @smallest(next, to_place[1..])) }
  }

  smallest
}

fn check_against_model(seed: Int, gap: Size) {
  (source, chosen) = drawn_play(seed)
  play = drafts.play_from(source)
  (plan, model) = (Plan.new(play, gap), Model { play, gap })
  acted = List
    .filled_by(7, who => Id(who))
    .filter(who => source.contains("Enter P{who}") or source.contains("\nP{who}"))
  to_place = acted.filter(who => not chosen.any(actor => actor.parts.has(who)))
  expect plan.members.flat_map(member => member.parts).sorted() == acted
  expect plan.is_smallest and plan.members.size == model.smallest(chosen, to_place)
  expect plan.members[chosen.size..].map(member => member.parts[0]).is_sorted()

  var is_anyone_idle = false
  for at, member in plan.members {
    actor = chosen.get(at) else Actor { name: "New {at + 1 - chosen.size}" }
    expect member.name == actor.name and member.parts == (actor.parts + member.given).sorted()
    expect member.given == [] or model.may_take_parts(Actor { ..actor, parts: member.parts })

    pairs = member.parts.flat_map(a => member.parts.filter(b => a < b).map(b => (a, b)))
    expect member.conflict.map(pair => (pair.a, pair.b))
      == pairs.first_where(((a, b)) => not model.can_double(a, b))
    if member.parts == [] and not actor.is_only { is_anyone_idle = true }
  }

  if is_anyone_idle {
    expect plan.members.all(member => member.given == [] or member.parts.size == 1)
  }
}

test "the plan for a drawn play keeps every rule, and no smaller company does" (
  seed: u32,
  gap: drafts.Length,
) {
  check_against_model(seed, gap)
}

test "so it is for hundreds of them" {
  for seed in 0..400 { check_against_model(seed, seed % 4) }
}
