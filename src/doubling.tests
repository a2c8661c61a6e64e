import ./drafts { Length, Person, Step, Swap }

const ann = 0
const bob = 1

fn judged(steps: [Step], gap: Size) -> Verdict { verdict(drafts.play_of(steps), ann, bob, gap) }

const there_and_back: List<Step> = [
  :enter(:ann),
  :say(:ann, 3),
  :exit(:ann),
  :call(:cy, 6),
  :enter(:bob),
  :say(:bob, 1),
  :exeunt,
  :call(:cy, 4),
  :enter(:ann),
]

test "a change of exactly the gap is enough, and one word less isn't" {
  back = Change { from: bob, to: ann, last_seen: 5, next_seen: 8, words: 4 }
  expect judged(there_and_back, 4) == :can_double(back)
  expect judged(there_and_back, 5) == :too_tight(back)
}

test "of two changes that tie, the first is shown" {
  steps: List<Step> = [:enter(:ann), :exeunt, :enter(:bob), :exeunt, :enter(:ann)]
  expect judged(steps, 0) is :can_double(some(Change { next_seen: 2, words: 0, .. }))
}

test "passing in the doorway is a meeting, though nothing is said" {
  steps: List<Step> = [:enter(:ann), :say(:ann, 2), :enter(:bob), :exit(:ann), :say(:bob, 2)]
  expect judged(steps, 0) == :shares_stage
  expect meetings(drafts.play_of(steps), ann, bob)
    == [Stretch { first_beat: 2, end_beat: 3, start: 2, end: 2 }]
  expect tightest_change(drafts.play_of(steps), ann, bob) is none
}

test "parts that meet have a change only between their appearances apart" {
  steps: List<Step> = [
    :enter(:ann),
    :exit(:ann),
    :call(:cy, 5),
    :enter(:bob),
    :enter(:ann),
    :exeunt,
    :call(:cy, 1),
    :enter(:bob),
  ]
  expect tightest_change(drafts.play_of(steps), ann, bob)
    == Change { from: ann, to: bob, last_seen: 0, next_seen: 3, words: 5 }
}

test "a forgotten entrance doesn't hide a meeting" {
  expect judged([:enter(:ann), :say(:bob, 1)], 0) == :shares_stage
}

test "a voice from offstage needs the actor, but no costume" {
  expect judged([:enter(:ann), :call(:bob, 1)], 0) == :heard_offstage(1)
  expect judged([:enter(:ann), :exeunt, :call(:bob, 3), :enter(:bob)], 3) is :can_double(_)
}

test "a part that's never seen needs no change" {
  expect judged([:enter(:ann), :name(:ann, :bob)], 1000) == :can_double(none)
  expect judged([], 1000) == :can_double(none)
}

test "the verdict agrees with following the actor" (steps: List<Step>, gap: Length) {
  expect (judged(steps, gap) is :can_double(_)) == drafts.can_one_actor_play(steps, :ann, :bob, gap)
}

test "it does so for every short play" {
  choices: List<Step> = [
    :enter(:ann),
    :enter(:bob),
    :exeunt,
    :say(:ann, 1),
    :call(:bob, 1),
    :say(:cy, 2),
  ]
  for steps in drafts.short_plays(choices, 5) {
    expect (judged(steps, 2) is :can_double(_)) == drafts.can_one_actor_play(steps, :ann, :bob, 2)
  }
}

test "the meetings are where they were written" (steps: List<Step>) {
  staged = drafts.play_of(steps)
  expect drafts.as_runs(staged, meetings(staged, ann, bob))
    == drafts.runs(steps, event => event.shows(:ann) and event.shows(:bob))
}

fn found_change(steps: [Step]) -> Swap? {
  staged = drafts.play_of(steps)
  change = try tightest_change(staged, ann, bob)
  start = staged.beats[change.last_seen].end
  Swap {
    from: Person.all[change.from],
    left: staged.line_of(change.departure(staged)),
    back: staged.line_of(change.next_seen),
    start,
    end: start + change.words,
  }
}

test "the tightest change is the least of all the changes, even for parts that meet" (
  steps: List<Step>,
) {
  expect found_change(steps) == drafts.tightest_change(steps, :ann, :bob)
}

test "so it is in every short play" {
  choices: List<Step> = [
    :enter(:ann),
    :enter(:bob),
    :exit(:ann),
    :exeunt,
    :say(:bob, 1),
    :say(:cy, 2),
  ]
  for steps in drafts.short_plays(choices, 5) {
    expect found_change(steps) == drafts.tightest_change(steps, :ann, :bob)
  }
}
