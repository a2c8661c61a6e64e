import random

fn puzzle_of(
  parts: Size,
  clash: fn(Size, Size) -> Bool,
  leads: Size,
  can_take: fn(Size, Size) -> Bool,
) -> Puzzle {
  var clashes = List.filled(parts, BitSet.new()), takers = List.filled(parts, BitSet.new())
  for part in 0..parts {
    for earlier in 0..part {
      if not clash(earlier, part) { continue }
      clashes[part].add(earlier)
      clashes[earlier].add(part)
    }

    for lead in 0..leads {
      if can_take(lead, part) { takers[part].add(lead) }
    }
  }

  Puzzle { clashes, takers, leads }
}

fn random_puzzle(seed: u32, parts: Size, leads: Size) -> Puzzle {
  var rng = random.new(seed), other = random.new(Int(seed) + 1)
  (crowding, freedom) = (rng.below(11), rng.below(11))
  puzzle_of(parts, (_, _) => rng.below(10) < crowding, leads, (_, _) => other.below(10) < freedom)
}

fn fits(puzzle: Puzzle, earlier: [Size], actor: Size) -> Bool {
  part = earlier.size
  (actor >= puzzle.leads or puzzle.takers[part].has(actor))
    and puzzle.clashes[part].list().all(other => earlier.get(other) != actor)
}

// Tries every actor for every part.
fn fewest_extras(puzzle: Puzzle, so_far: [Size] = [], extras: Size = 0) -> Int {
  if so_far.size == puzzle.clashes.size { return extras }
  var fewest = puzzle.clashes.size
  for actor in 0..=puzzle.leads + extras {
    if not fits(puzzle, so_far, actor) { continue }
    fewest =
      min(fewest, fewest_extras(puzzle, so_far + [actor], max(extras, actor + 1 - puzzle.leads)))
  }

  fewest
}

// Checks all that an answer promises apart from being the smallest, and returns how many it hires.
fn hires(puzzle: Puzzle, answer: Answer) -> Int {
  expect answer.actors.size == puzzle.clashes.size
  var extras = 0
  for part, actor in answer.actors {
    expect fits(puzzle, answer.actors[..part], actor) and actor <= puzzle.leads + extras
    extras = max(extras, actor + 1 - puzzle.leads)
  }

  expect extras >= min(puzzle.idle, answer.actors.size)
  max(extras - puzzle.idle, 0)
}

// The search has to be finished within its usual steps.
fn exact_hires(puzzle: Puzzle) -> Int {
  answer = solve(puzzle)
  expect answer.is_smallest
  hires(puzzle, answer)
}

test "nobody is hired who could be done without, in any small puzzle" {
  for seed in 0..1500 {
    puzzle = Puzzle { ..random_puzzle(u32(seed), seed % 9, seed % 4), idle: max(seed % 7 - 3, 0) }
    expect exact_hires(puzzle) == max(fewest_extras(puzzle) - puzzle.idle, 0)
  }
}

type Few = Int where 0 <= it <= 12

test "a company that's hidden in 30 parts is found" (seed: u32, leads: Few, extras: Few) {
  // The first parts all clash, so each needs its own actor. No two of one actor's parts do.
  size = max(leads + extras, 1)
  var rng = random.new(seed), other = random.new(Int(seed) + 1)
  var order = List.filled_by(30, part => part)
  rng.shuffle(edit order)
  puzzle = puzzle_of(
    30,
    (a, b) => order[a] % size != order[b] % size
      and (max(order[a], order[b]) < size or rng.below(3) > 0),
    leads,
    (lead, part) => order[part] % size == lead or other.below(3) == 0,
  )
  expect exact_hires(puzzle) == size - leads
}

test "two actors are enough where taking the parts in order would hire fifteen" {
  expect exact_hires(puzzle_of(30, (a, b) => a % 2 != b % 2 and a / 2 != b / 2, 0, (_, _) => true))
    == 2
}

test "six rings of five parts need three actors each, however many are leads" {
  leads = each(0, 9, 17)
  rings =
    puzzle_of(30, (a, b) => a / 5 != b / 5 or b - a is 1 | 4, leads, (lead, part) => lead != part)
  expect exact_hires(rings) == 18 - leads
}

test "twenty leads can't fill a scene of twenty-one, and that's soon seen" {
  scene = puzzle_of(30, (a, _) => a >= 9, 20, (lead, part) => (lead + part) % 7 != 0)
  expect exact_hires(scene) == 1
}

test "an answer that's cut short still keeps the rules, and says so unless it's the smallest" (
  seed: u32,
  leads: Few,
  idle: Few,
  steps: u16,
) {
  puzzle = Puzzle { ..random_puzzle(seed, 31, leads), idle }
  (hurried, thorough) = (solve(puzzle, steps), solve(puzzle))
  expect thorough.is_smallest and hires(puzzle, hurried) >= hires(puzzle, thorough)
  expect not hurried.is_smallest or hires(puzzle, hurried) == hires(puzzle, thorough)
}

// Parts in a ring clash with those that are less than `reach` away. The smallest company can be
// worked out, but a search may have to try a vast number of plans to rule out a smaller one.
test "a search of any size ends with its steps, and says so unless it has the smallest company" {
  (leads, steps) = (each(0, 5), each(0, 2_000, 100_000))
  for parts in 20..=32 {
    for reach in 2..=14 {
      ring = puzzle_of(parts, (a, b) => min(b - a, a + parts - b) < reach, leads, (_, _) => true)
      answer = solve(ring, steps)
      expect hires(ring, answer) == max(parts.ceil_div(parts / reach) - leads, 0)
        or not answer.is_smallest
    }
  }
}

test "a search that's cut short doesn't claim to have found the smallest" {
  puzzle = puzzle_of(32, (a, b) => a % 2 != b % 2 and a / 2 != b / 2, 0, (_, _) => true)
  (hurried, thorough) = (solve(puzzle, max_steps: 0), solve(puzzle))
  expect hires(puzzle, hurried) == 16 and not hurried.is_smallest
  expect hires(puzzle, thorough) == 2 and thorough.is_smallest
}
