// Lists the keys.
import extra/term_ui as ui
import extra/tui
import /src/app { App }
import /src/styles

const keys: List<(Str, Str)> = [
  ("- +", "zoom out and in"),
  ("z", "switch between the dialogue and the whole play"),
  ("↑ ↓ j k", "read on, or in the chart, highlight a part"),
  ("← → h l", "move along the chart, where Enter reads the line"),
  ("PgUp PgDn", "move further, or with Home and End, to either end"),
  ("[ ]", "previous and next scene"),
  ("p", "in the dialogue, page through a crowded margin"),
  ("f", "next flagged line"),
  ("s", "the highlighted part's silences, the longest first"),
  ("t", "the next time that they're talked about while absent"),
  ("Space", "in the chart, choose a part. Esc clears the choice"),
  ("m", "the two chosen parts' next meeting"),
  ("c", "each end of their tightest costume change"),
  ("a", "the company, where ↑ ↓ highlight an actor. a goes back"),
  ("PgUp PgDn", "in the company, page through an actor's changes"),
  ("c", "in the company, read an actor's tightest change"),
  ("g < >", "type the gap that a change needs, or move it by ten"),
  ("r", "read the script again after an edit"),
  ("q", "quit"),
]

pub fn show(edit app: App) {
  if not app.is_showing_help { return }
  ui.dialog("help", "Keys", width: :fixed(70), () => {
    for (key, meaning) in keys {
      ui.row(gap: 1, () => {
        ui.label(key, style: styles.strong, width: :fixed(10))
        ui.text(meaning, width: :fill)
      })
    }

    ui.label("")
    ui.label("In the chart, ● is chosen, and ✓ could double. Esc closes this.", style: styles.muted)
    for key in [tui.Key.escape, :enter, :char('?'), :char('q')] {
      if ui.is_pressed(key) { app.is_showing_help = false }
    }
  })
}
