import ./drafts { Length, Person, Step }

fn agrees_with_model(steps: [Step], gap: Size) -> Bool {
  found = Clashes.new(drafts.play_of(steps), gap)
  [(Person.ann, Person.bob), (:cy, :ann), (:bob, :cy)].all(
    ((a, b)) => found.has(Int(a), Int(b)) != drafts.can_one_actor_play(steps, a, b, gap)
  )
}

test "two parts clash exactly when one actor couldn't follow both" (
  steps: List<Step>,
  gap: Length,
) {
  expect agrees_with_model(steps, gap)
}

test "so they do in every short play" {
  choices: List<Step> = [
    :enter(:ann),
    :enter(:bob),
    :exeunt,
    :say(:ann, 1),
    :call(:bob, 1),
    :say(:cy, 2),
  ]
  gap = each(0, 2)
  for steps in drafts.short_plays(choices, 4) { expect agrees_with_model(steps, gap) }
}
