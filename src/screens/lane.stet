// The row below the chart's axis. It measures the highlighted part's silences, or once two parts
// are chosen, their meetings and tightest change.
import extra/tui { Frame, Style }
import /src/app { App }
import /src/pairing { Pair }
import /src/styles
import ./grid { Grid, mark_width }

pub fn draw(edit frame: Frame, app: App, grid: Grid, y: Int) {
  if app.pair is some(pair) {
    draw_pair(edit frame, app, grid, y, pair.value)
  } else {
    draw_silences(edit frame, app, grid, y)
  }
}

fn draw_pair(edit frame: Frame, app: App, grid: Grid, y: Int, pair: Pair) {
  frame.put(
    mark_width,
    y,
    if pair.meetings.is_empty() { "tightest change" } else { "together" },
    styles.strong,
  )
  if pair.tightest is some(change) {
    start = app.play.beats[change.last_seen].end
    style = if change.words < app.gap { styles.warning } else { styles.good }
    draw_measure(edit frame, grid, y, start, start + change.words, style)
  }

  for meeting in pair.meetings {
    (first, last) = grid.columns_of(meeting.start, meeting.end)
    for column in max(first, grid.first)..min(last + 1, grid.end) {
      frame.put(grid.x(column), y, "▀", styles.warning)
    }
  }
}

fn draw_silences(edit frame: Frame, app: App, grid: Grid, y: Int) {
  part = app.parts.get(app.highlighted) else return
  style = styles.of(app.highlighted)
  frame.put(mark_width, y, "silent", style)

  // The longest is drawn last, on top of any that share a column with it. Of the rest, those that
  // are too short to measure at this zoom are left out.
  for rank, silence in reverse part.silences {
    (first, last) = grid.columns_of(silence.start, silence.end)
    if rank == 0 or last - first >= 2 {
      draw_measure(edit frame, grid, y, silence.start, silence.end, style)
    }
  }
}

// Draws a line along the words in `start..end`, with their number on it if there's room.
fn draw_measure(edit frame: Frame, grid: Grid, y: Int, start: Size, end: Size, style: Style) {
  (first, last) = grid.columns_of(start, end)
  (from, to) = (max(first, grid.first), min(last + 1, grid.end))
  for column in from..to {
    glyph = if first == last {
      "↔"
    } else if column == first {
      "├"
    } else if column == last {
      "┤"
    } else {
      "─"
    }

    frame.put(grid.x(column), y, glyph, style)
  }

  label = " {(end - start).with_commas()} "
  spare = to - from - label.size
  if spare >= 2 { frame.put(grid.x(from + spare / 2), y, label, style) }
}
