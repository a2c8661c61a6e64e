import ./drafts { Person, Step }

fn ranges(found: [Stretch]) -> List<(Int, Int)> {
  found.map(stretch => (Int(stretch.start), Int(stretch.end)))
}

test "a silence ends with a word or an exit, but not with a shrug or a new scene" {
  staged = drafts.play_of([
    :enter(:ann),
    :say(:bob, 2),
    :say(:ann, 1),
    :say(:bob, 3),
    :say(:ann, 0),
    :heading,
    :say(:bob, 2),
    :exit(:ann),
    :enter(:ann),
    :say(:bob, 2),
  ])
  expect ranges(Part.new(staged, 0).silences) == [(3, 8), (0, 2), (8, 10)]
}

test "crossing the stage without a word is an appearance, and not a silence" {
  ann = Part.new(drafts.play_of([:say(:bob, 2), :enter(:ann), :exit(:ann)]), 0)
  expect ranges(ann.appearances) == [(2, 2)] and ann.silences == []
}

test "a name is gossip only while its owner is away" {
  staged = drafts.play_of([
    :name(:bob, :ann),
    :enter(:ann),
    :name(:bob, :ann),
    :exeunt,
    :name(:ann, :ann),
    :name(:cy, :ann),
  ])
  expect ranges(Part.new(staged, 0).gossip) == [(0, 2), (6, 8)]
}

test "a part agrees with a count of each word" (steps: List<Step>, who: Person) {
  part = Part.new(drafts.play_of(steps), Int(who))
  model = drafts.word_by_word(steps, who)
  expect part.spoken == model.count("s") + model.count("c")
  expect part.listening == model.count("l") and part.talked_about == model.count("t")
  expect part.silences.sum(silence => silence.words()) == model.count("l")
  expect part.silences.all(
    silence => model[silence.start..silence.end] == "l".repeat(silence.words())
  )
  expect part.gossip.sum(talk => talk.words()) == model.count("t")
}

test "silences and gossip are where they were written, with the longest silence first" (
  steps: List<Step>,
  who: Person,
) {
  staged = drafts.play_of(steps)
  part = Part.new(staged, Int(who))
  expect drafts.as_runs(staged, part.silences) == drafts.silences(steps, who)
  expect drafts.as_runs(staged, part.gossip)
    == drafts.runs(steps, event => event.letter(who) == "t")
}
