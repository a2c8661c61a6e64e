import ./drafts { Person, Step }
import ./typing { four_parts }

fn outline(play: Play, found: [Change]) -> List<Text> {
  found.map(change => {
    (left, back) = (play.line_of(change.departure(play)), play.line_of(change.next_seen))
    "{change.words}: {play.name(change.from)} {left} to {play.name(change.to)} {back}"
  })
}

test "each change is listed in the play's order, and the first of the tightest is chosen" {
  play = drafts.play_from(four_parts)
  there_and_back = changes(play, [0, 1])
  expect outline(play, there_and_back)
    == ["0: ANN 3 to DI 4", "0: DI 6 to ANN 7", "6: ANN 10 to DI 15"]
  expect tightest(there_and_back) == there_and_back[0]
}

test "an actor has no changes if any two of their parts share the stage" {
  expect changes(drafts.play_from(four_parts), [0, 1, 2]) == []
}

// Follows the actor through the model's events.
fn expected(steps: [Step], parts: [Person]) -> List<Text> {
  events = drafts.events_of(steps)
  seen = events.map(event => parts.filter(who => event.shows(who)))
  if seen.any(worn => worn.size > 1) { return [] }
  var listed = List<Text>()
  for at, back in events {
    last = seen[..at].find_last_where(worn => worn != []) else continue
    if seen[last] is [from] and seen[at] is [to] and from != to {
      left = if events[last].on_stage.has(from) { events[last + 1] } else { events[last] }
      words = events[last + 1..at].sum(event => event.words.size)
      listed.push("{words}: {from.in_capitals} {left.line} to {to.in_capitals} {back.line}")
    }
  }

  listed
}

test "the changes are where they were written, and a pair's tightest is the chart's" (
  steps: List<Step>,
) {
  play = drafts.play_of(steps)
  expect outline(play, changes(play, [0, 1, 2])) == expected(steps, Person.all)
  expect outline(play, changes(play, [0, 1])) == expected(steps, [:ann, :bob])
  if doubling.meetings(play, 0, 1) == [] {
    expect tightest(changes(play, [0, 1])) == doubling.tightest_change(play, 0, 1)
  }
}

test "so they are for three parts in every short play" {
  choices: List<Step> = [:enter(:ann), :exeunt, :say(:bob, 1), :say(:cy, 2), :call(:ann, 1)]
  for steps in drafts.short_plays(choices, 5) {
    play = drafts.play_of(steps)
    expect outline(play, changes(play, [0, 1, 2])) == expected(steps, Person.all)
  }
}
