// Lays out the script as rows of dialogue. Only the beats near the reader's place are laid out, so
// a key takes as long in a long play as in a short one.
import unicode
import extra/tui { Run, Style, StyledRange }
import /src/place { Place }
import /src/play { Beat, Play }
import /src/script { Speech }
import /src/styles
import /src/words

// `place` is where the row's text begins. The cursor skips a row that has none.
pub data Row { runs: List<Run> = [], place: Place? = none }

// Speeches line up after a column of names this wide. A longer name gets a row of its own.
const name_width = 11

fn rows_of(play: Play, at: Size, width: Size) -> List<Row> {
  beat = play.beats[at]
  indent = min(name_width, width / 3)
  margin = Run { text: " ".repeat(indent) }
  var rows = List<Row>(), offset: Size = 0
  for runs in wrapped(styled(beat), width - indent) {
    var trimmed = copy runs
    tui.trim_row_end(edit trimmed)
    rows.push(Row { runs: [margin] + trimmed, place: Place { beat: at, offset } })
    offset += runs.sum(run => run.text.size)
  }

  label = label_of(play, beat)
  if tui.display_width(label.text) < indent {
    rows[0].runs[0] = Run { ..label, text: unicode.pad_end(label.text, indent) }
  } else {
    rows.insert(0, Row { runs: [label] })
  }

  for flag in beat.flags {
    for runs in wrapped(
      [Run { text: "! {play.describe(flag)}", style: styles.warning }],
      width - indent,
    ) {
      rows.push(Row { runs: [margin] + runs })
    }
  }

  // The sentences of one direction stay together.
  next = play.beats.get(at + 1)
  if next is some(other) and other.cue.line != beat.cue.line { rows.push(Row {}) }
  rows
}

// Even an empty text gets a row.
fn wrapped(runs: [Run], width: Size) -> List<List<Run>> {
  rows = tui.wrap(runs, max(width, 1))
  if rows.is_empty() { [[]] } else { rows }
}

fn label_of(play: Play, beat: Beat) -> Run {
  match beat.cue.action {
    :speech(speech) => Run {
      text: play.names(speech.speakers),
      style: styles.name_of(speech.speakers[0]),
    }
    :enter(_) => Run { text: "→", style: styles.strong }
    :exit(_) | :exit_all_but(_) => Run { text: "←", style: styles.strong }
    :heading | :business | :miscast(_) => Run { text: "" }
  }
}

// The runs have the same bytes as the cue's text, apart from spaces in place of line breaks.
fn styled(beat: Beat) -> List<Run> {
  text = beat.cue.text
  match beat.cue.action {
    :speech(speech) => tui.styled_runs(text, highlights(beat, speech))
    :heading => [Run { text, style: Style { bold: true, underline: true } }]
    :business | :miscast(_) => [
      Run { text: text.replace("\n", " "), style: Style { italic: true, dim: true } },
    ]
    :enter(_) | :exit(_) | :exit_all_but(_) => [
      Run { text: text.replace("\n", " "), style: Style { italic: true } },
    ]
  }
}

fn highlights(beat: Beat, speech: Speech) -> List<StyledRange> {
  asides = words.brackets(beat.cue.text).map(bracket => {
    StyledRange {
      start: bracket.span.start,
      end: bracket.span.end,
      style: Style { italic: true, dim: true },
    }
  })

  names = speech.mentions
    .filter(mention => beat.presence(mention.who) is :talked_about)
    .map(mention => {
      StyledRange {
        start: mention.span.start,
        end: mention.span.end,
        style: Style { ..styles.of(mention.who), underline: true },
      }
    })

  asides + names
}

// Some rows of the script, with the cursor on one of them.
pub data Excerpt { rows: List<Row>, cursor: Size }

// Returns at least `reach` rows on each side of this place, as far as the script has them.
pub fn around(play: Play, place: Place, width: Size, reach: Size) -> Excerpt {
  var rows = rows_of(play, place.beat, width)
  var cursor = rows.find_last_where(
    row => row.place is some(start) and start.offset <= place.offset
  ) else panic("a beat's text begins at offset 0")
  for at in reverse 0..place.beat {
    if cursor >= reach { break }
    earlier = rows_of(play, at, width)
    cursor += earlier.size
    rows = earlier + rows
  }

  for at in place.beat + 1..play.beats.size {
    if rows.size - cursor > reach { break }
    rows += rows_of(play, at, width)
  }

  Excerpt { rows, cursor }
}

// Returns the place that's this many rows further down, or up if that's negative. It goes on past
// rows that have no place, and stops at either end of the script.
pub fn moved(play: Play, place: Place, width: Size, distance: Int) -> Place {
  var reached = place, travelled = 0
  while travelled < distance.abs() {
    rows = rows_of(play, reached.beat, width)
    stops = rows.filter_map(row => row.place)
    current = stops.count(stop => stop.offset <= reached.offset) - 1
    travelled += 1
    if stops.get(current + distance.sign()) is some(stop) {
      reached = stop
    } else {
      beat = reached.beat + distance.sign()
      if not 0 <= beat < play.beats.size { break }
      neighbor = rows_of(play, beat, width).filter_map(row => row.place)
      reached = if distance > 0 { neighbor[0] } else { neighbor[neighbor.size - 1] }
      travelled += rows.size - stops.size
    }
  }

  reached
}
