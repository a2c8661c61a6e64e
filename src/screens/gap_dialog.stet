// Asks how many words a costume change needs.
import extra/term_ui as ui
import /src/app { App }
import /src/styles

pub fn show(edit app: App) {
  if app.typed_gap is none { return }
  ui.dialog("gap", "Gap for a costume change", () => {
    ui.text(
      "How many words must be spoken between leaving as one part and entering as the other? A minute is about 150."
    )
    ui.label("")
    if edit app.typed_gap is some(typed)
        and ui.text_input("words", edit typed, placeholder: "{app.gap}") {
      app.accept_typed_gap()
    }

    ui.label(
      if app.notice.is_empty() { "Enter set  Esc cancel" } else { app.notice },
      style: styles.muted,
    )
    if ui.is_pressed(:escape) { app.typed_gap = none }
  })
}
