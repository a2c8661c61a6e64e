// Shares out parts among as few actors as possible. Parts and actors are just numbers here.
//
// The search puts the parts into groups, and keeps each group matched to an actor who could play
// all of it. It never chooses among actors, or it would try every order of twenty leads before it
// saw that they can't fill a scene of twenty-one.
import bitset { BitSet }

// A lead is an actor who has parts already, and may take more. An extra has none, and so can take
// any. Extras are numbered after the leads.
pub data Puzzle {
  clashes: List<BitSet>,  // For each part, the others that it can't double with.
  takers: List<BitSet>,   // For each part, the leads who could take it.
  leads: Size = 0,
  idle: Size = 0,  // The extras who are in the company already. Any others have to be hired.
}

// `actors` has one for each part. The extras are in the order of their first parts.
pub data Answer { actors: List<Size>, is_smallest: Bool }

// How far a search may go. It isn't a time, since a puzzle must always get the same answer. Going
// through a set of actors costs a step for each `actors_per_step` of them.
data Allowance { steps: Int, actors_per_step: Int }

// A small cast gets a few seconds, however many actors there are. A larger one gets less.
//
// A BitSet holds 64 actors to a word, and a larger cast pays a step for each word. That's far more
// than a word really costs, so hundreds of chosen actors would use up the steps in a moment. A
// small cast has to be settled even then, so it pays a step for every 16 words.
//
// Keep these numbers, and what the search charges. They decide where a hard search stops, and so
// which plan a script gets.
table allowance_for(parts: Size) -> Allowance {
  0..=30 => Allowance { steps: 800_000_000, actors_per_step: 1024 }
  else   => Allowance { steps: 200_000_000, actors_per_step: 64 }
}

pub fn solve(puzzle: Puzzle, max_steps: Int? = none) -> Answer {
  var best = first_fit(puzzle)
  var effort = Effort {
    steps_left: max_steps else allowance_for(puzzle.clashes.size).steps,
    trouble: puzzle.clashes.map(others => others.count() + 1),
  }

  var outcome = Outcome.placed
  while outcome is :placed and extras_in(best, puzzle) > puzzle.idle {
    var search = Search.new(puzzle, extras_in(best, puzzle) - 1)
    outcome = search.run(edit effort)
    if outcome is :placed { best = search.actors() }
  }

  use_idle(edit best, puzzle)
  Answer { actors: in_order(best, puzzle), is_smallest: outcome is not :stopped }
}

// Gives each part to the first actor who can take it.
fn first_fit(puzzle: Puzzle) -> List<Size> {
  var actors = List<Size>(), barred = List.filled(puzzle.leads, BitSet.new())
  for part, takers in puzzle.takers {
    var actor: Size = 0
    while actor < barred.size
        and (barred[actor].has(part) or (actor < puzzle.leads and not takers.has(actor))) {
      actor += 1
    }

    barred.grow_to(actor + 1, BitSet.new())
    barred[actor].add_all(puzzle.clashes[part])
    actors.push(actor)
  }

  actors
}

fn extras_in(actors: [Size], puzzle: Puzzle) -> Size {
  Set.of(actors.filter(actor => actor >= puzzle.leads)).size
}

// While an extra has no part, they get one from someone who has another.
fn use_idle(edit actors: List<Size>, puzzle: Puzzle) {
  var waiting = puzzle.idle - extras_in(actors, puzzle)
  var unused = (actors.max() else 0) + puzzle.leads
  var working = BitSet.new()
  for edit actor in actors {
    has_another = actor < puzzle.leads or not working.add(actor)
    if has_another and waiting > 0 {
      (unused, waiting) = (unused + 1, waiting - 1)
      actor = unused
    }
  }
}

fn in_order(actors: [Size], puzzle: Puzzle) -> List<Size> {
  var numbers = Map<Size, Size>(), ordered = List<Size>()
  for actor in actors {
    next = puzzle.leads + numbers.size
    ordered.push(if actor < puzzle.leads { actor } else { numbers.get_or_insert(actor, next) })
  }

  ordered
}

type Outcome = placed | impossible | stopped

// What carries over from one attempt to the next.
type Effort {
  steps_left: Int,
  trouble: List<Int>,  // For each part, its clashes and the times that it couldn't be placed.
  patience: Int = 0,   // The dead ends that this attempt may still meet.
}

// Parts that go to one actor. `takers` could play them all, and `barred` parts can't join them.
type Group { takers: BitSet, barred: BitSet = BitSet.new(), actor: Size? = none }

type Search {
  clashes: [BitSet],
  takers: List<BitSet>,  // These include the extras.
  groups: List<Group> = [],
  group_of_part: List<Size?>,
  group_of_actor: List<Size?>,
  bars: List<Int>,  // For each part that isn't placed, how many groups it's barred from.
}

fn Search.new(puzzle: Puzzle, extras: Size) -> Search {
  var takers = copy puzzle.takers
  for edit actors in takers { _ = actors.add_range(puzzle.leads, puzzle.leads + extras) }
  Search {
    clashes: puzzle.clashes,
    takers,
    group_of_part: List.filled(puzzle.clashes.size, none),
    group_of_actor: List.filled(puzzle.leads + extras, none),
    bars: List.filled(puzzle.clashes.size, 0),
  }
}

fn Search.actors(self) -> List<Size> {
  @group_of_part.map(group => {
    @groups[group else panic("every part is placed")].actor else panic("every group has an actor")
  })
}

// A few hard parts can be tried again under every way of placing the easy ones. So an attempt that
// meets many dead ends is dropped, and the next begins with the parts that gave trouble.
fn Search.run(edit self, edit effort: Effort) -> Outcome {
  var patience = 100
  loop {
    effort.patience = patience
    outcome = @place_rest(edit effort)
    if outcome is not :stopped or effort.steps_left <= 0 { return outcome }
    patience += patience / 2
  }
}

// Unless it places them all, it leaves the groups with the parts that they had.
fn Search.place_rest(edit self, edit effort: Effort) -> Outcome {
  part = @hardest_part(effort.trouble) else return :placed
  var is_dead_end = true
  for at in 0..=@groups.size {
    if at < @groups.size and @groups[at].barred.has(part) { continue }
    if effort.steps_left <= 0 or effort.patience <= 0 { return :stopped }
    outcome = @place_in(at, part, edit effort) else continue
    if outcome is not :impossible { return outcome }
    is_dead_end = false
  }

  if is_dead_end {
    effort.trouble[part] += 1
    effort.patience -= 1
  }

  :impossible
}

// Returns the part that has given the most trouble for each place that it could go.
fn Search.hardest_part(self, trouble: [Int]) -> Size? {
  var hardest: Size? = none, most_trouble = 0, its_places = 1
  for part, group in @group_of_part {
    places = @groups.size - @bars[part] + 1
    if group is none and trouble[part] * its_places > most_trouble * places {
      (hardest, most_trouble, its_places) = (part, trouble[part], places)
    }
  }

  hardest
}

// Puts a part in a group, which may be a new one, and goes on to the rest. Returns none if that
// would leave a group with no actor.
fn Search.place_in(edit self, at: Size, part: Size, edit effort: Effort) -> Outcome? {
  is_new = at == @groups.size
  if is_new { @groups.push(Group { takers: @takers[part] }) }
  takers = copy @groups[at].takers
  @groups[at].takers.retain_all(@takers[part])

  var outcome: Outcome? = none
  if @find_actor(at, edit effort) {
    @group_of_part[part] = at
    barred = @bar_others(at, part, edit effort)
    outcome = @place_rest(edit effort)
    if outcome is some(:placed) { return outcome }
    for other in barred.iter() { @bars[other] -= 1 }
    @groups[at].barred.remove_all(barred)
    @group_of_part[part] = none
  }

  @groups[at].takers = takers
  if is_new and @groups.pop()?.actor is some(actor) { @group_of_actor[actor] = none }
  outcome
}

// Bars the parts that can't join a group now that it has this one, and returns them.
fn Search.bar_others(edit self, at: Size, part: Size, edit effort: Effort) -> BitSet {
  var barred = BitSet.new()
  edit group = @groups[at]
  for other, placed in @group_of_part {
    if placed is not none or group.barred.has(other) { continue }
    if @clashes[part].has(other) or not group.takers.has_any(@takers[other]) {
      barred.add(other)
      @bars[other] += 1
    }
  }

  group.barred.add_all(barred)
  effort.steps_left -= @bars.size * @steps_per_set()
  barred
}

// Matches a group to one of its takers, moving other groups to other actors if that frees one. If
// there's no way to, nobody is moved.
fn Search.find_actor(edit self, at: Size, edit effort: Effort) -> Bool {
  if @groups[at].actor is some(actor) and @groups[at].takers.has(actor) { return true }

  var queue: List<Size> = [at], asked = BitSet.new(), done = 0
  var asker = Map<Size, Size>()
  while queue.get(done) is some(group) {
    done += 1
    effort.steps_left -= 10 * @steps_per_set()
    var unasked = copy @groups[group].takers
    unasked.remove_all(asked)
    asked.add_all(unasked)
    for actor in unasked.iter() {
      effort.steps_left -= 10
      asker[actor] = group
      if @group_of_actor[actor] is some(holder) and holder != at {
        queue.push(holder)
      } else {
        @reassign(at, actor, asker)
        return true
      }
    }
  }

  false
}

// Gives a free actor to the group that asked for them, and that group's old actor to the one that
// asked for them, and so on back to the group at `at`.
fn Search.reassign(edit self, at: Size, free: Size, asker: Map<Size, Size>) {
  if @groups[at].actor.take() is some(former) { @group_of_actor[former] = none }
  var freed: Size? = free
  while freed is some(actor) {
    group = asker.get(actor) else panic("each actor on the way was asked for")
    @group_of_actor[actor] = group
    freed = replace(edit @groups[group].actor, actor)
  }
}

// The steps that it takes to go through a set of actors.
fn Search.steps_per_set(self) -> Int {
  @group_of_actor.size / allowance_for(@clashes.size).actors_per_step + 1
}
