import ./drafts { Person, Step }

test "a new draft keeps the place, the gap and the chosen parts, and judges them again" {
  var earlier = App.open("[Enter ANN and BOB]\nANN: One\nBOB: Two", gap: 1)
  earlier.toggle_choice()
  earlier.highlight_by(1)
  earlier.toggle_choice()
  earlier.go_to(2)
  expect earlier.pair?.verdict == :shares_stage

  var later = App.open("[Enter BOB]\n[Exit BOB]\nCY (off): Hush\n[Enter ANN]")
  later.resume_from(earlier)
  expect later.chosen == [2, 0] and later.highlighted == 0 and later.beat().cue.line == 3
  expect later.gap == 1 and later.pair?.verdict is some(:can_double(_))
}

test "a new draft may have lost the place and the chosen parts" {
  var earlier = App.open("[Enter ANN and BOB]\nANN: One\nBOB: Two")
  earlier.highlight_by(1)
  earlier.toggle_choice()
  earlier.go_to(2)

  var later = App.open("# Nothing yet")
  later.resume_from(earlier)
  expect later.chosen == [] and later.place.beat == 0 and later.partners == []
}

test "two chosen parts that a new draft makes into one are one choice" {
  var earlier = App.open("[Enter A. SMITH and SMITH]\nA. SMITH: One\nSMITH: Two")
  earlier.toggle_choice()
  earlier.highlight_by(1)
  earlier.toggle_choice()
  expect earlier.chosen == [0, 1]

  var later = App.open("[Enter A SMITH]\nA SMITH: One")
  later.resume_from(earlier)
  expect later.chosen == [0] and later.pair is none
}

test "the first silence is the longest, even if the cursor is at the start of another" {
  var app =
    App.open("[Enter ANN and BOB]\nBOB: One two\nANN: Oh\nBOB: One two three\nANN: Oh\nBOB: One")
  app.next_silence()
  expect app.notice == "Silence 1 of 3: 3 words."
}

test "from anywhere, s goes through each part's silences in turn, from the longest" (
  passage: List<Step>,
  start: u8,
) {
  // With everyone on stage from the top, there are silences that begin together.
  opening = Step.direction(:enter([:ann, :bob, :cy], :verb_first), none)
  steps = [opening] + passage + [opening, :say(:ann, 1), :say(:bob, 2), :say(:cy, 3), :say(:ann, 4)]
  var app = App.open(drafts.source_of(steps))
  app.go_to(start % app.play.beats.size)
  for who in Person.all {
    expected = drafts.silences(steps, who)
    for press in 0..=expected.size {
      app.next_silence()
      expect app.beat().cue.line == expected[press % expected.size].0
    }

    app.highlight_by(1)
  }
}
