// Measures a character's part in spoken words, as a whole or in the columns of a chart.
import ./cast { Id }
import ./play { Beat, Play, Presence }

// How many words a column of the chart stands for.
pub type Scale = Size where it >= 1

// The words of the whole play during which someone is, say, listening.
pub spec fn words_while(beats: [Beat], who: Id, presence: Presence) -> Int {
  beats.sum(beat => if beat.presence(who) == presence { beat.end - beat.start } else { 0 })
}

// The same, for just the words in `from..to`.
pub spec fn words_within(beats: [Beat], who: Id, presence: Presence, from: Int, to: Int) -> Int {
  beats.sum(beat => share(beat, who, presence, from, to))
}

spec fn share(beat: Beat, who: Id, presence: Presence, from: Int, to: Int) -> Int {
  if beat.presence(who) == presence { max(min(beat.end, to) - max(beat.start, from), 0) } else { 0 }
}

pub fn total(play: Play, who: Id, presence: Presence) -> Size {
  claim result == words_while(play.beats, who, presence)

  count(play, who, presence, 0, play.words)
}

pub fn count(play: Play, who: Id, presence: Presence, from: Size, to: Size) -> Size {
  require from <= to
  claim result == words_within(play.beats, who, presence, from, to)

  var words: Size = 0, at = play.beats.partition_point(beat => beat.end <= from)
  while at < play.beats.size and play.beats[at].start < to {
    invariant words == words_within(play.beats[..at], who, presence, from, to)

    beat = play.beats[at]
    if beat.presence(who) == presence { words += min(beat.end, to) - max(beat.start, from) }
    at += 1
  }

  words
}

// The last column may be only partly filled. A play with no words still gets one.
pub fn column_count(play: Play, scale: Scale) -> Size {
  claim result >= 1 and result * scale >= play.words
  claim result == 1 or (result - 1) * scale < play.words

  max(play.words.ceil_div(scale), 1)
}

// Returns the count for each of the columns in `first..end`.
pub fn columns(
  play: Play,
  who: Id,
  presence: Presence,
  scale: Scale,
  first: Size,
  end: Size,
) -> List<Size> {
  require first <= end
  claim result.size == end - first
  claim every i, words in result {
    words == words_within(play.beats, who, presence, (first + i) * scale, (first + i + 1) * scale)
  }

  // Word totals are the same at every zoom.
  claim if first == 0 and end * scale >= play.words {
    result.sum() == words_while(play.beats, who, presence)
  }

  var counts = List<Size>()
  for column in first..end {
    invariant counts.sum() == words_within(play.beats, who, presence, first * scale, column * scale)

    counts.push(count(play, who, presence, column * scale, (column + 1) * scale))
  }

  counts
}
