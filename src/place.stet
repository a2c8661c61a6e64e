// The reader's place in the play, which is kept when the zoom changes.
import ./play { Play }
import ./script
import ./words

// `offset` counts bytes in the beat's text, so that a place doesn't depend on how that's wrapped.
pub data Place { beat: Size, offset: Size = 0 }

// Returns where the word is that has `word` others before it.
pub fn Place.of_word(play: Play, word: Size) -> Place {
  require word < play.words

  at = play.beats.partition_point(beat => beat.end <= word)
  beat = play.beats[at]
  Place { beat: at, offset: words.spoken(beat.cue.text)[word - beat.start].start }
}

// Returns how many words are spoken before this place.
pub fn Place.word(self, play: Play) -> Size {
  beat = play.beats[@beat]
  if beat.start == beat.end { return beat.start }
  beat.start + words.spoken(beat.cue.text).count(span => span.end <= @offset)
}

test "only spoken words count toward a place" {
  staged = Play.new(script.parse("A: One two\n[A pause]\nA: (low) three four"))
  places = [
    Place { beat: 0, offset: 4 },
    Place { beat: 1, offset: 2 },
    Place { beat: 2, offset: 12 },
  ]
  expect places.map(place => place.word(staged)) == [1, 2, 3]
  for word in 0..4 { expect Place.of_word(staged, word).word(staged) == word }
}
