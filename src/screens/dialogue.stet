// The closest zoom: the script as dialogue, with the people on stage in the margin.
import extra/term_ui as ui
import extra/tui { Frame, Key, Run }
import /src/app { App }
import /src/cast { Id }
import ./page
import ./styles

const margin_width = 23
const cursor_width = 2

// Longer lines than this are hard to read.
const max_page_width = 90

pub fn show(edit app: App) {
  ui.with_size((columns, rows) => {
    margin = min(margin_width, columns / 3)
    width = (columns - margin - cursor_width - 2).clamp(1, max_page_width)
    ui.row(height: :fill, () => {
      ui.canvas(
        width: :fixed(cursor_width + width + 1),
        (edit frame) => draw_page(edit frame, app, width),
      )
      ui.separator()
      ui.column(width: :fixed(margin), padding: (1, 0), () => show_margin(app))
    })

    ui.on_event(event => event is :key(key, :plain) and press(edit app, key, width, rows))
  })
}

fn press(edit app: App, key: Key, width: Size, height: Size) -> Bool {
  screenful = max(height - 3, 1)
  distance = match key {
    :down | :char('j') => 1
    :up | :char('k') => -1
    :page_down | :char(' ') => screenful
    :page_up | :char('b') => -screenful
    else => return false
  }

  app.place = page.moved(app.play.value, app.place, width, distance)
  true
}

// The cursor stays a little above the middle, and the script moves past it.
fn draw_page(edit frame: Frame, app: App, width: Size) {
  excerpt = page.around(app.play.value, app.place, width, frame.rows)
  top = max(min(excerpt.cursor - frame.rows * 2 / 5, excerpt.rows.size - frame.rows), 0)
  for y, row in excerpt.rows[top..].first_items(frame.rows) {
    if row.place?.beat == app.place.beat { frame.put(0, y, "│", styles.muted) }
    frame.put_row(cursor_width, y, row.runs)
  }

  frame.put(0, excerpt.cursor - top, "▶", styles.strong)
}

fn show_margin(app: App) {
  beat = app.beat()
  margin_row([Run { text: "On stage", style: styles.strong }], "words")
  if beat.on_stage.is_empty() { ui.label("  nobody", style: styles.muted) }
  for who in beat.on_stage.value { show_person(app, who) }

  :speech(speech) = beat.cue.action else return
  away = speech.speakers.filter(who => not beat.on_stage.has(who))
  show_group(app, if speech.is_offstage { "Offstage" } else { "Not entered" }, away)

  var named = List<Id>()
  for mention in speech.mentions {
    if beat.presence(mention.who) is :talked_about { _ = named.push_unique(mention.who) }
  }

  show_group(app, "Talked about", named)
}

fn show_group(app: App, title: Str, people: [Id]) {
  if people.is_empty() { return }
  ui.label("")
  ui.label(title, style: styles.strong)
  for who in people { show_person(app, who) }
}

fn show_person(app: App, who: Id) {
  is_speaking = app.beat().presence(who) is :speaking | :calling
  mark = Run { text: if is_speaking { "» " } else { "  " } }
  name = Run {
    text: app.play.name(who),
    style: if is_speaking { styles.name_of(who) } else { styles.of(who) },
  }

  margin_row([mark, name], app.parts[who].spoken.with_commas())
}

fn margin_row(take left: List<Run>, right: Str) {
  ui.row(gap: 1, () => {
    ui.styled_text(left, wraps: false, width: :fill)
    ui.label(right, style: styles.muted)
  })
}
