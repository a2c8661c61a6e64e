// The closest zoom: the script as dialogue, with the people on stage in the margin.
import extra/term_ui as ui
import extra/tui { Frame, Key }
import /src/app { App }
import /src/styles
import ./margin
import ./page

const max_margin_width = 23
const cursor_width = 2

// Longer lines than this are hard to read.
const max_page_width = 90

pub fn show(edit app: App) {
  ui.with_size((columns, rows) => {
    margin_width = min(max_margin_width, columns / 3)
    width = (columns - margin_width - cursor_width - 2).clamp(1, max_page_width)
    ui.row(height: :fill, () => {
      ui.canvas(
        width: :fixed(cursor_width + width + 1),
        (edit frame) => draw_page(edit frame, app, width),
      )
      ui.separator()
      ui.column(width: :fixed(margin_width), padding: (1, 0), () => margin.show(app, rows))
    })

    ui.on_event(event => event is :key(key, :plain) and press(edit app, key, width, rows))
  })
}

fn press(edit app: App, key: Key, width: Size, height: Size) -> Bool {
  if key is :char('p') {
    app.margin_turns += 1
    return true
  }

  screenful = max(height - 3, 1)
  distance = match key {
    :down | :char('j') => 1
    :up | :char('k') => -1
    :page_down | :char(' ') => screenful
    :page_up | :char('b') => -screenful
    else => return false
  }

  app.place = page.moved(app.play.value, app.place, width, distance)
  true
}

// The cursor stays a little above the middle, and the script moves past it.
fn draw_page(edit frame: Frame, app: App, width: Size) {
  excerpt = page.around(app.play.value, app.place, width, frame.rows)
  top = max(min(excerpt.cursor - frame.rows * 2 / 5, excerpt.rows.size - frame.rows), 0)
  for y, row in excerpt.rows[top..].first_items(frame.rows) {
    if row.place?.beat == app.place.beat { frame.put(0, y, "│", styles.muted) }
    frame.put_row(cursor_width, y, row.runs)
  }

  frame.put(0, excerpt.cursor - top, "▶", styles.strong)
}
