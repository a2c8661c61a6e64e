// What surrounds every zoom: the top and bottom rows, and the keys that work everywhere.
import extra/term_ui as ui
import extra/tui { Key, Style }
import ./app { App }
import ./screens/chart
import ./screens/company
import ./screens/dialogue
import ./screens/gap_dialog
import ./screens/grid { Grid }
import ./screens/help
import ./styles

const gap_step = 10

pub fn show(edit app: App) {
  ui.intercept_keys(event => {
    app.notice.clear()
    if event is not :key(:char('p'), :plain) { app.margin_turns = 0 }
    false
  })

  ui.with_size((columns, _) => {
    grid = Grid.new(app, columns)
    show_header(app, grid)
    planned = copy app.company
    if planned is some(plan) {
      company.show(edit app, plan.value)
    } else {
      if app.zoom is :dialogue { dialogue.show(edit app) } else { chart.show(edit app, grid) }
      ui.on_event(event => event is :key(key, :plain) and press_at_any_zoom(edit app, key, grid))
    }

    show_footer(app)
    ui.on_event(event => event is :key(key, :plain) and press(edit app, key))
  })

  gap_dialog.show(edit app)
  help.show(edit app)
}

fn press_at_any_zoom(edit app: App, key: Key, grid: Grid) -> Bool {
  match key {
    :char('-' | '_') => app.zoom = app.zoom.further(grid.fit)
    :char('+' | '=') => app.zoom = app.zoom.closer(grid.fit)
    :char('z') => app.zoom = if app.zoom is :dialogue { :whole_play } else { :dialogue }
    :home => app.go_to(0)
    :end => app.go_to(app.play.beats.size - 1)
    :char('[') => app.previous_scene()
    :char(']') => app.next_scene()
    :char('f') => app.next_flag()
    :char('s') => app.next_silence()
    :char('t') => app.next_gossip()
    :char('m') => app.next_meeting()
    :char('c') => app.go_to_change()
    :char('a') => app.show_company()
    :escape => app.clear_choice()
    else => return false
  }

  true
}

fn press(edit app: App, key: Key) -> Bool {
  match key {
    :char('g') => app.typed_gap = ""
    :char('<' | ',') => app.adjust_gap(-gap_step)
    :char('>' | '.') => app.adjust_gap(gap_step)
    :char('?') => app.is_showing_help = true
    :char('q') => ui.quit()
    else => return false
  }

  true
}

fn show_header(app: App, grid: Grid) {
  flags = app.play.flag_count()
  word = app.place.word(app.play.value)
  ui.row(gap: 2, padding: (1, 0), style: Style { reverse: true }, () => {
    ui.label(app.play.title else "Untitled", style: styles.strong, width: :fill)
    if flags > 0 {
      ui.label("! {flags.with_noun("flag", "flags")}", style: styles.strong)
    }

    if app.zoom is not :dialogue and app.company is none {
      ui.label("{grid.scale.with_commas()} per column")
    }

    ui.label("line {app.beat().cue.line}")
    ui.label("{word.with_commas()} of {app.play.words.with_commas()} words")
  })
}

fn show_footer(app: App) {
  if not app.notice.is_empty() { return ui.label(" {app.notice}", style: styles.strong) }
  hints = if app.company is not none {
    "↑↓ actor  PgUp PgDn more  c change  g gap  r reload  a back  ? help"
  } else if app.zoom is :dialogue {
    "↑↓ read  - + zoom  z whole play  [ ] scene  f flag  ? help  q quit"
  } else if app.pair is not none {
    "←→ move  m meeting  c change  g gap  Esc clear  - + zoom  z read  ? help"
  } else {
    "←→↑↓ move  Space choose  s silence  t talk  - + zoom  z read  ? help  q quit"
  }

  ui.label(" {hints}", style: styles.muted)
}
