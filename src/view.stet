// What surrounds every zoom: the top and bottom rows, and the keys that work everywhere.
import extra/term_ui as ui
import extra/tui { Key, Style }
import ./app { App }
import ./screens/dialogue
import ./screens/styles

pub fn show(edit app: App) {
  ui.intercept_keys(_ => {
    app.notice.clear()
    false
  })

  show_header(app)
  dialogue.show(edit app)
  show_footer(app)
  ui.on_event(event => event is :key(key, :plain) and press(edit app, key))
}

fn press(edit app: App, key: Key) -> Bool {
  match key {
    :home => app.go_to(0)
    :end => app.go_to(app.play.beats.size - 1)
    :char('[') => app.previous_scene()
    :char(']') => app.next_scene()
    :char('f') => app.next_flag()
    :char('q') => ui.quit()
    else => return false
  }

  true
}

fn show_header(app: App) {
  flags = app.play.beats.sum(beat => beat.flags.size)
  word = app.place.word(app.play.value)
  ui.row(gap: 2, padding: (1, 0), style: Style { reverse: true }, () => {
    ui.label(app.play.title else "Untitled", style: styles.strong, width: :fill)
    if flags > 0 {
      ui.label("! {flags.with_noun("flag", "flags")}", style: styles.strong)
    }

    ui.label("line {app.beat().cue.line}")
    ui.label("{word.with_commas()} of {app.play.words.with_commas()} words")
  })
}

fn show_footer(app: App) {
  if not app.notice.is_empty() { return ui.label(" {app.notice}", style: styles.strong) }
  ui.label(" ↑↓ read  [ ] scene  f flag  q quit", style: styles.muted)
}
