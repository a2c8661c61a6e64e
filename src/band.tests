import ./drafts { Person, Step }

table letter(presence: Presence) -> Str {
  :speaking     => "s"
  :calling      => "c"
  :listening    => "l"
  :talked_about => "t"
  :absent       => "."
}

type SmallScale = Int where 1 <= it <= 12

test "a speech is shared among the columns that it crosses" {
  staged = drafts.play_of([:enter(:ann), :say(:ann, 6), :say(:bob, 1), :say(:ann, 2)])
  expect column_count(staged, 4) == 3
  expect columns(staged, 0, :speaking, 4, 0, 3) == [4, 3, 1]
  expect columns(staged, 0, :listening, 4, 1, 3) == [1, 0]
}

test "columns and totals agree with a count of each word" (
  steps: List<Step>,
  who: Person,
  scale: SmallScale,
) {
  staged = drafts.play_of(steps)
  model = drafts.word_by_word(steps, who)
  expect staged.words == model.size
  for presence in Presence.all {
    counts = columns(staged, Int(who), presence, scale, 0, column_count(staged, scale))
    expect total(staged, Int(who), presence) == model.count(letter(presence))
    expect counts.sum() == model.count(letter(presence))
    for column, words in counts {
      expect words == model[column * scale..].first_bytes(scale).count(letter(presence))
    }
  }
}
