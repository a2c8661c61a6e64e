// The zoomed-out view: a band for each character, measured in spoken words.
import extra/term_ui as ui
import extra/tui { Frame, Key, Run, Style }
import /src/app { App }
import /src/band { words_within }
import /src/cast { Id }
import /src/play { Beat, Play, Presence }
import /src/styles
import ./details
import ./grid { Grid, mark_width }
import ./lane

table Shade    | glyph: Str | meaning: Str {
  speaking     | "█"        | "speaks"
  interjecting | "▓"        | "a little"
  calling      | "~"        | "offstage"
  listening    | "░"        | "listens"
  talked_about | "•"        | "talked about"
  crossing     | "¦"        | "passes"
}

// The scenes and the cursor go above the bands, and the axis and the lane below.
const rows_above = 2
const rows_below = 2

// The axis has a number at every so many columns.
const tick_spacing = 10

// A scene that has less room than this for its title is only ticked.
const min_title_width = 4

pub fn show(edit app: App, grid: Grid) {
  ui.canvas((edit frame) => draw(edit frame, app, grid))
  show_legend()
  details.show(app)
  ui.on_event(event => event is :key(key, :plain) and press(edit app, key, grid))
}

fn press(edit app: App, key: Key, grid: Grid) -> Bool {
  leap = max(grid.width / 4, 1)
  match key {
    :left | :char('h') => move(edit app, grid, -1)
    :right | :char('l') => move(edit app, grid, 1)
    :page_up => move(edit app, grid, -leap)
    :page_down => move(edit app, grid, leap)
    :up | :char('k') => app.highlight_by(-1)
    :down | :char('j') => app.highlight_by(1)
    :char(' ') => app.toggle_choice()
    :enter => app.zoom = :dialogue
    else => return false
  }

  true
}

fn move(edit app: App, grid: Grid, columns: Int) {
  column = (grid.cursor + columns).clamp(0, grid.count - 1)
  if column != grid.cursor { app.go_to_word(column * grid.scale) }
}

fn draw(edit frame: Frame, app: App, grid: Grid) {
  cast_size = app.parts.size
  room = max(frame.rows - rows_above - rows_below, 1)
  spacing = if 2 * cast_size - 1 <= room { 2 } else { 1 }
  shown = min(cast_size, room)
  top = max(min(app.highlighted - shown / 2, cast_size - shown), 0)
  axis = rows_above + max((shown - 1) * spacing + 1, 0)

  for y in rows_above..axis { frame.put(grid.x(grid.cursor), y, "│", styles.muted) }
  draw_top(edit frame, app, grid)
  for who in top..top + shown {
    draw_part(edit frame, app, grid, who, rows_above + (who - top) * spacing)
  }

  draw_axis(edit frame, grid, axis)
  lane.draw(edit frame, app, grid, axis + 1)

  below = cast_size - top - shown
  if top > 0 {
    frame.put(mark_width, rows_above - 1, "↑ {top} more", styles.muted)
  }

  if below > 0 { frame.put(mark_width, axis, "↓ {below} more", styles.muted) }
}

fn draw_top(edit frame: Frame, app: App, grid: Grid) {
  // Going backward, each scene's title is cut where the next one begins.
  var limit = grid.end
  for beat in reverse app.play.beats {
    column = grid.column_of(beat.start)
    if not beat.flags.is_empty() and grid.shows(column) {
      frame.put(grid.x(column), 1, "!", styles.warning)
    }

    start = max(column, grid.first)
    if beat.cue.action is :heading and start < limit {
      mark = if column < grid.first { "‹" } else { "▏" }
      room = limit - start - 1
      is_legible = room >= min(tui.display_width(beat.cue.text), min_title_width)
      title = if is_legible { tui.truncate(beat.cue.text, room) } else { "" }
      frame.put(grid.x(start), 0, "{mark}{title}", styles.plain)
      limit = start
    }
  }

  frame.put(
    grid.x(grid.cursor),
    1,
    "▼",
    if app.beat().flags.is_empty() { styles.strong } else { styles.warning },
  )
  frame.put(grid.left - grid.number_width, 1, grid.right_aligned("words"), styles.muted)
  frame.put(grid.right(), 0, grid.right_aligned("longest"), styles.muted)
  frame.put(grid.right(), 1, grid.right_aligned("silence"), styles.muted)
}

fn draw_axis(edit frame: Frame, grid: Grid, y: Int) {
  for column in grid.first.round_up(tick_spacing)..grid.end by tick_spacing {
    frame.put(grid.x(column), y, "╵{(column * grid.scale).with_commas()}", styles.muted)
  }
}

fn draw_part(edit frame: Frame, app: App, grid: Grid, who: Id, y: Int) {
  part = app.parts[who]
  if app.chosen.has(who) { frame.put(0, y, "●", styles.strong) }
  if app.partners.has(who) and not app.chosen.has(who) { frame.put(0, y, "✓", styles.good) }
  name_style = Style { ..styles.name_of(who), reverse: who == app.highlighted }
  frame.put(mark_width, y, tui.truncate(app.play.name(who), grid.name_width), name_style)
  frame.put(
    grid.left - grid.number_width,
    y,
    grid.right_aligned(part.spoken.with_commas()),
    styles.plain,
  )
  if part.silences.first() is some(longest) {
    frame.put(grid.right(), y, grid.right_aligned(longest.words().with_commas()), styles.muted)
  }

  // An appearance during which nothing is said has no width, so it needs a mark of its own.
  for appearance in part.appearances {
    column = grid.column_of(appearance.start)
    if appearance.words() == 0 and grid.shows(column) {
      frame.put(grid.x(column), y, Shade.crossing.glyph, styles.of(who))
    }
  }

  for at, found in shades(app.play.value, who, grid) {
    if found is some(shade) { frame.put(grid.left + at, y, shade.glyph, styles.of(who)) }
  }
}

// Returns a shade for each column on the screen, or none where the part is absent.
fn shades(play: Play, who: Id, grid: Grid) -> List<Shade?> {
  claim result.size == grid.end - grid.first
  claim every at, shade in result {
    is_shaded(
      shade,
      play.beats,
      who,
      (grid.first + at) * grid.scale,
      (grid.first + at + 1) * grid.scale,
    )
  }

  counts = Presence.all.map(
    presence => band.columns(play, who, presence, grid.scale, grid.first, grid.end)
  )
  List.filled_by(grid.end - grid.first, at => shade_of(presence => counts[Int(presence)][at]))
}

// A column with any speech in it shows speech. One shows talk only if the part is neither on stage
// nor heard for any of its words.
spec fn is_shaded(shade: Shade?, beats: [Beat], who: Id, from: Int, to: Int) -> Bool {
  speaks = words_within(beats, who, :speaking, from, to) > 0
  is_there = speaks
    or words_within(beats, who, :calling, from, to) > 0
    or words_within(beats, who, :listening, from, to) > 0
  is_named = words_within(beats, who, :talked_about, from, to) > 0
  (shade is some(:speaking | :interjecting)) == speaks
    and (shade is some(:talked_about)) == (is_named and not is_there)
    and (shade is none) == not (is_named or is_there)
}

// Speech comes first, so that even a line of one word is never lost by zooming out.
fn shade_of(words: fn(Presence) -> Size) -> Shade? {
  if words(:speaking) > 0 {
    if 2 * words(:speaking) >= Presence.all.sum(presence => words(presence)) {
      :speaking
    } else {
      :interjecting
    }
  } else if words(:calling) > 0 {
    :calling
  } else if words(:listening) > 0 {
    :listening
  } else if words(:talked_about) > 0 {
    :talked_about
  } else {
    none
  }
}

fn show_legend() {
  runs = Shade.all.flat_map(shade => [
    Run { text: "  {shade.glyph} " },
    Run { text: shade.meaning, style: styles.muted },
  ])
  ui.styled_text(runs, wraps: false)
}
