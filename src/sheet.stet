// The sheet: the whole casting plan as plain text, for the wardrobe. This lays one out, and knows
// an earlier one by that layout.
import io
import extra/tui { Run }
import ./app { App }
import ./plan { Plan }
import ./wording

pub fn text(app: App) -> Text {
  planned = Plan.new(app.play.value, app.gap)
  title = if app.play.title is some(written) and not written.is_empty() {
    written
  } else {
    "Untitled"
  }

  var sheet = line([Run { text: title }]) + line([Run { text: wording.sentence(app, planned) }])
  for warning in wording.warnings(app, planned) { sheet.add(line([warning])) }
  for member in planned.members {
    sheet.add("\n")
    for runs in wording.lines_about(app, member) { sheet.add(line(runs)) }
  }

  sheet
}

// A control character from the script becomes a ?, so that it can't color or split the line.
fn line(runs: [Run]) -> Text { "{tui.format_runs(runs, :plain)}\n" }

// A company's sentence has three numbers and a few words, and is always shorter than this.
const max_sentence_bytes = 200

// Whether a file's second line is a company's sentence. The file may be too large to hold in
// memory, and so may its first line.
pub fn is_sheet(take file: io.Reader) -> Bool {
  while file.fill(1) > 0 and not file.buffered().has('\n') { file.skip(file.buffered().size) }
  _ = file.read_line()
  second = file.read_line(max_sentence_bytes) catch io.Error { reason: :too_large, .. } { none }
  second?.utf8() is some(written) and is_sentence(written)
}

// Whether this is the sentence of some company.
fn is_sentence(line: Str) -> Bool {
  [actors, parts, gap] =
    line.words().filter_map(word => word.replace(",", "").parse_digits(10)) else return false
  line == wording.sentence_for(actors, parts, gap)
}
