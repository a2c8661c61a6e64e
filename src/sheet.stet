// The whole casting plan as plain text for the wardrobe, in the words of the company's screen.
import extra/tui { Run }
import ./app { App }
import ./plan { Plan }
import ./wording

pub fn text(app: App) -> Text {
  planned = Plan.new(app.play.value, app.gap)
  title = if app.play.title is some(written) and not written.is_empty() {
    written
  } else {
    "Untitled"
  }

  var sheet = line([Run { text: title }]) + line([Run { text: wording.sentence(app, planned) }])
  for warning in wording.warnings(app, planned) { sheet.add(line([warning])) }
  for member in planned.members {
    sheet.add("\n")
    for runs in wording.lines_about(app, member) { sheet.add(line(runs)) }
  }

  sheet
}

// A control character from the script becomes a ?, so that it can't color or split the line.
fn line(runs: [Run]) -> Text { "{tui.format_runs(runs, :plain)}\n" }
