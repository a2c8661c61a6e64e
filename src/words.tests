fn said(text: Str) -> Text { spoken(text).map(word => word.of(text)).join("|") }

test "punctuation isn't a word" {
  expect said("Well, who's there?") == "Well|who's|there"
  expect said("... — ?!") == ""
  expect said("") == ""
}

test "a hyphen joins words, and a dash or an ellipsis parts them" {
  expect said("my mother-in-law") == "my|mother-in-law"
  expect said("I—no--well...yes…perhaps") == "I|no|well|yes|perhaps"
  expect said("1,000 at 9:30 o’clock") == "1,000|at|9:30|o’clock"
}

test "accents stay in their words" {
  expect said("Zoe\u{308}'s café, Иван") == "Zoe\u{308}'s|café|Иван"
}

test "nothing in brackets is spoken" {
  expect said("Yes (she lies (badly)) I did [sits\ndown] once") == "Yes|I|did|once"
  expect said("one(aside)two") == "one|two"
}

test "a bracket that's never closed ends at a blank line" {
  text = "Yes (she\nlies\n\nI did"
  expect said(text) == "Yes|I|did"
  expect brackets(text).map(bracket => (bracket.inside(text), bracket.is_closed))
    == [("she\nlies", false)]
}

test "words are in order, and never empty or overlapping" (text: Text) {
  var end = 0
  for word in spoken(text) {
    expect end <= word.start and not word.of(text).is_blank()
    end = word.end
  }
}
