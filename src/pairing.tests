import ./drafts { Length, Person, Step }

test "the partners are those whom one actor could follow through the play" (
  steps: List<Step>,
  who: Person,
  gap: Length,
) {
  found = partners(drafts.play_of(steps), Int(who), gap)
  expect found.map(other => Person.all[other]) == drafts.partners(steps, who, gap)
}

test "a voice has partners, and someone who is only talked about has none" {
  staged = drafts.play_of([:name(:ann, :cy), :call(:bob, 1)])
  expect partners(staged, 0, 9) == [1] and partners(staged, 1, 9) == [0]
  expect partners(staged, 2, 9) == []
}
