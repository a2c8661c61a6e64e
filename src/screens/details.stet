// The rows below the chart, which say in words what it shows.
import unicode
import extra/term_ui as ui
import extra/tui { Run }
import /src/app { App }
import /src/cast { Id }
import ./styles

const height = 3

pub fn show(app: App) {
  ui.canvas(height: :fixed(1), (edit frame) => {
    frame.put(0, 0, "─".repeat(frame.columns), styles.muted)
    frame.put(1, 0, " {tui.truncate(quotation(app), max(frame.columns - 4, 0))} ", styles.plain)
  })

  ui.column(height: :fixed(height), padding: (1, 0), () => {
    if not app.parts.is_empty() { show_part(app, app.highlighted) }
  })
}

// Returns the script from the cursor to the end of its beat, on one line.
fn quotation(app: App) -> Text {
  cue = app.beat().cue
  text = unicode.words(cue.text[app.place.offset..]).join(" ")
  :speech(speech) = cue.action else return "[{text}]"
  "{app.play.names(speech.speakers)}: {if app.place.offset > 0 { "…" } else { "" }}{text}"
}

fn show_part(app: App, who: Id) {
  part = app.parts[who]
  line([
    name(app, who),
    plain(
      " says {in_words(part.spoken)}, hears {part.listening.with_commas()}, and is talked about for {part.talked_about.with_commas()}."
    ),
  ])
  if part.silences.first() is some(longest) {
    line([
      plain(
        "Longest silence: {in_words(longest.words())}, from line {app.play.line_of(longest.first_beat)}."
      ),
    ])
  } else {
    line([
      plain(if part.appearances.is_empty() { "Never on stage." } else { "Never silent on stage." }),
    ])
  }
}

fn line(take runs: List<Run>) { ui.styled_text(runs, wraps: false) }

fn plain(text: Str) -> Run { Run { text } }

fn name(app: App, who: Id) -> Run { Run { text: app.play.name(who), style: styles.name_of(who) } }

fn in_words(count: Int) -> Text {
  "{count.with_commas()} {if count == 1 { "word" } else { "words" }}"
}
