// The rows below the chart, which say in words what it shows.
import unicode
import extra/term_ui as ui
import extra/tui { Run }
import /src/app { App }
import /src/cast { Id }
import /src/pairing { Pair }
import /src/styles
import /src/wording { name, plain }

pub fn show(app: App) {
  ui.canvas(height: :fixed(1), (edit frame) => {
    frame.put(0, 0, "─".repeat(frame.columns), styles.muted)
    frame.put(1, 0, " {tui.truncate(quotation(app), max(frame.columns - 4, 0))} ", styles.plain)
  })

  ui.column(padding: (1, 0), () => {
    if app.pair is some(pair) {
      show_verdict(app, pair.value)
      show_meetings(app, pair.value)
      show_change(app, pair.value)
      if pair.verdict is not :can_double(_) { warn_of_ticks(app) }
    } else if not app.parts.is_empty() {
      show_part(app, app.highlighted)
      show_partners(app)
    }
  })
}

// Returns the script from the cursor to the end of its beat, on one line.
fn quotation(app: App) -> Text {
  cue = app.beat().cue
  text = unicode.words(cue.text[app.place.offset..]).join(" ")
  :speech(speech) = cue.action else return "[{text}]"
  "{app.play.names(speech.speakers)}: {if app.place.offset > 0 { "…" } else { "" }}{text}"
}

fn show_part(app: App, who: Id) {
  part = app.parts[who]
  line([
    name(app, who),
    plain(
      " says {part.spoken.with_noun("word", "words")}, hears {part.listening.with_commas()}, and is talked about for {part.talked_about.with_commas()}."
    ),
  ])
  if part.silences.first() is some(longest) {
    line([
      plain(
        "Longest silence: {longest.words().with_noun("word", "words")}, from line {app.play.line_of(longest.first_beat)}."
      ),
    ])
  } else {
    line([
      plain(if part.appearances.is_empty() { "Never on stage." } else { "Never silent on stage." }),
    ])
  }
}

fn show_partners(app: App) {
  partners: Text = if app.partners.is_empty() {
    "nobody"
  } else {
    app.partners.map(who => app.play.name(who)).join(", ")
  }

  line([
    plain("With a gap of {app.gap.with_noun("word", "words")}, "),
    name(app, app.subject()),
    plain(" could double with {partners}."),
  ])
  if not app.partners.is_empty() { warn_of_flags(app) }
}

fn show_verdict(app: App, pair: Pair) {
  answer = if pair.verdict is :can_double(_) {
    Run {
      text: " can double",
      style: if app.play.flag_count() == 0 { styles.good } else { styles.plain },
    }
  } else {
    Run { text: " can't double", style: styles.warning }
  }

  ui.styled_text([
    name(app, pair.a),
    plain(" and "),
    name(app, pair.b),
    answer,
    plain(": {wording.reason(app, pair.verdict)}."),
  ])
  if pair.verdict is :can_double(_) { warn_of_flags(app) }
}

// This has a row to itself, so that a long sentence can't cut it off.
fn warn_of_flags(app: App) {
  if wording.flag_warning(app) is some(warning) { ui.label(warning, style: styles.warning) }
}

// The first choice's partners stay ticked, even while the two that are chosen can't double.
fn warn_of_ticks(app: App) {
  if not app.partners.is_empty() and app.play.flag_count() > 0 {
    ui.label("A ✓ may be wrong while the script has a flag.", style: styles.warning)
  }
}

fn show_meetings(app: App, pair: Pair) {
  if pair.meetings.is_empty() { return line([plain("They never meet.")]) }
  each_one = pair.meetings.map(
    meeting => "line {app.play.line_of(meeting.first_beat)} ({meeting.words().with_noun("word", "words")})"
  )
  line([plain("{pair.meetings.size.with_noun("meeting", "meetings")}: {each_one.join(", ")}.")])
}

fn show_change(app: App, pair: Pair) {
  change = pair.tightest else return line([plain("No change from one to the other.")])
  ui.styled_text([plain("Tightest change: ")] + wording.describe(app, change))
}

// This is cut off at the edge of the screen. The verdict and the change wrap instead.
fn line(take runs: List<Run>) { ui.styled_text(runs, wraps: false) }
