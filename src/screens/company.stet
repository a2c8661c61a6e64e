// The casting plan: a row for each actor, and below those a panel that has all of one actor's parts
// and changes.
import extra/term_ui as ui
import extra/tui { Frame, Key, Run, Style }
import /src/app { App }
import /src/plan { Conflict, Member, Plan }
import /src/styles
import /src/wardrobe
import /src/wording

const words_title = "words"
const change_title = "tightest change"

pub fn show(edit app: App, plan: Plan) {
  ui.column(padding: (1, 0), () => show_summary(app, plan))
  ui.with_size((columns, height) => {
    // The actors get at most half of the screen, and each half has a row of titles.
    rows = rows_of(plan)
    above = min(rows.size + 1, height / 2)
    room = max(height - above - 1, 1)
    panel = panel_of(app, max(columns - 2, 1))
    top = min(app.panel_top, max(panel.size - room, 0))
    ui.canvas(height: :fixed(above), (edit frame) => draw_actors(edit frame, app, plan, rows))
    ui.canvas((edit frame) => draw_panel(edit frame, panel, top, room))
    ui.on_event(event => event is :key(key, :plain) and press(edit app, key, plan, top, room))
  })
}

fn press(edit app: App, key: Key, plan: Plan, top: Size, room: Size) -> Bool {
  match key {
    :up | :char('k') => app.highlight_actor(app.highlighted_actor - 1)
    :down | :char('j') => app.highlight_actor(app.highlighted_actor + 1)
    :home => app.highlight_actor(0)
    :end => app.highlight_actor(plan.members.size - 1)
    :page_down | :char(' ') => app.panel_top = top + room
    :page_up | :char('b') => app.panel_top = max(top - room, 0)
    :char('c') => app.read_tightest_change()
    :char('f') => app.read_next_flag()
    :char('a') | :escape => app.hide_company()
    else => return false
  }

  true
}

fn show_summary(app: App, plan: Plan) {
  ui.text(wording.sentence(app, plan), style: styles.strong)
  for warning in wording.warnings(app, plan) { ui.label(warning.text, style: warning.style) }
}

// An actor has a row, and another if their parts can't double.
data Row { actor: Size, conflict: Conflict? = none }

fn rows_of(plan: Plan) -> List<Row> {
  var rows = List<Row>()
  for actor, member in plan.members {
    rows.push(Row { actor })
    if member.conflict is some(conflict) { rows.push(Row { actor, conflict }) }
  }

  rows
}

fn draw_actors(edit frame: Frame, app: App, plan: Plan, rows: [Row]) {
  cursor = rows.find_where(row => row.actor == app.highlighted_actor) else return
  room = max(frame.rows - 1, 1)
  top = max(min(cursor - (room - 1) / 2, rows.size - room), 0)
  shown = rows[top..].first_items(room)

  longest = plan.members.map(member => tui.display_width(member.name)).max() else 0
  name_width = min(longest, frame.columns / 4)
  left = name_width + 4
  titles = "{numbers(app, words_title, change_title)}parts"
  frame.put(left, 0, titles, styles.muted)
  more = count_hidden("↑", rows[..top]) + count_hidden("↓", rows[top + shown.size..])
  frame.put(frame.columns - tui.display_width(more), 0, more, styles.muted)

  for at, row in shown {
    y = at + 1
    if row.conflict is some(conflict) {
      frame.put(4, y, fitted(wording.why_not(app, conflict), frame.columns - 4), styles.warning)
      continue
    }

    member = plan.members[row.actor]
    is_highlighted = row.actor == app.highlighted_actor
    if is_highlighted { frame.put(0, y, "▶", styles.strong) }
    frame.put(2, y, fitted(member.name, name_width), Style { bold: true, reverse: is_highlighted })
    frame.put(left, y, fitted(summary_of(app, member), frame.columns - left), styles.plain)
  }
}

fn count_hidden(arrow: Str, rows: [Row]) -> Text {
  count = rows.count(row => row.conflict is none)
  if count == 0 { "" } else { " {arrow} {count} more " }
}

fn fitted(text: Str, width: Int) -> Text { tui.truncate(text, max(width, 0)) }

fn summary_of(app: App, member: Member) -> Text {
  words = member.parts.sum(who => app.parts[who].spoken)
  change =
    wardrobe.tightest(member.changes).map(tightest => tightest.words.with_noun("word", "words"))
  "{numbers(app, words.with_commas(), change else "no change")}{wording.parts_of(app, member)}"
}

// Lines up the two columns that come before the parts.
fn numbers(app: App, words: Str, change: Str) -> Text {
  width = max(app.play.words.with_commas().size, words_title.size)
  "{words.pad_start(width)}  {change.pad_end(change_title.size)}  "
}

fn panel_of(app: App, width: Size) -> List<List<Run>> {
  member = app.actor() else return []
  wording.lines_about(app, member).flat_map(runs => tui.wrap(runs, width))
}

fn draw_panel(edit frame: Frame, panel: [List<Run>], top: Size, room: Size) {
  shown = panel[top..].first_items(room)
  frame.put(0, 0, "─".repeat(frame.columns), styles.muted)
  if shown.size < panel.size {
    place = " rows {top + 1} to {top + shown.size} of {panel.size}, by PgUp and PgDn "
    frame.put(1, 0, place, styles.plain)
  }

  for at, runs in shown { frame.put_row(1, at + 1, runs) }
}
