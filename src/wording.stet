// The sentences about doubling and casting, which are the same on the screens and on the sheet.
import extra/tui { Run }
import ./app { App }
import ./cast { Id }
import ./doubling { Change, Verdict }
import ./plan { Conflict, Member, Plan }
import ./styles
import ./wardrobe

pub fn sentence(app: App, plan: Plan) -> Text {
  sentence_for(plan.members.size, plan.members.sum(member => member.parts.size), app.gap)
}

// An earlier sheet is known by this sentence, so sheets that have been saved depend on its wording.
pub fn sentence_for(actors: Int, parts: Int, gap: Int) -> Text {
  cast = "{actors.with_noun("actor", "actors")} for {parts.with_noun("part", "parts")}"
  "{cast}, with a gap of {gap.with_noun("word", "words")}."
}

// Each has a line of its own, below the sentence.
pub fn warnings(app: App, plan: Plan) -> List<Run> {
  var found = List<Run>()
  if flag_warning(app) is some(text) { found.push(Run { text, style: styles.warning }) }

  stuck = plan.members.count(member => member.conflict is not none)
  if stuck > 0 {
    text = "{stuck.with_noun("actor", "actors")} can't double."
    found.push(Run { text, style: styles.warning })
  }

  if not plan.is_smallest {
    found.push(Run { text: "A smaller company may be possible." })
  }

  found
}

// Returns all that there is to say about an actor, with nothing cut off.
pub fn lines_about(app: App, member: Member) -> List<List<Run>> {
  var lines: List<List<Run>> = [
    [Run { text: member.name, style: styles.strong }, Run { text: ": {parts_of(app, member)}" }],
  ]
  if member.conflict is some(conflict) {
    lines.push([Run { text: why_not(app, conflict), style: styles.warning }])
  }

  if wardrobe.tightest(member.changes) is some(change) {
    lines.push([Run { text: "Tightest change: " }] + describe(app, change))
    count = member.changes.size.with_noun("change", "changes")
    lines.push([Run { text: "{count}, in the play's order:", style: styles.muted }])
  }

  for change in member.changes {
    mark: Str = if change.words < app.gap { "! Under the gap: " } else { "  " }
    lines.push([Run { text: mark, style: styles.warning }] + describe(app, change))
  }

  lines
}

pub fn parts_of(app: App, member: Member) -> Text {
  if member.parts.is_empty() { return "no part" }
  member.parts
    .map(who => "{if member.given.has(who) { "+" } else { "" }}{app.play.name(who)}")
    .join(", ")
}

pub fn why_not(app: App, conflict: Conflict) -> Text {
  (a, b) = (app.play.name(conflict.a), app.play.name(conflict.b))
  "{a} and {b} can't double: {reason(app, conflict.verdict)}."
}

pub fn reason(app: App, verdict: Verdict) -> Text {
  gap = app.gap.with_noun("word", "words")
  match verdict {
    :shares_stage => "they share the stage"
    :heard_offstage(beat) => "both are needed at line {app.play.line_of(beat)}, one as a voice"
    :too_tight(_) => "a change is under the gap of {gap}"
    :can_double(some(_)) => "every change leaves the gap of {gap}"
    :can_double(none) => "no change is needed"
  }
}

// Any flag may hide a meeting.
pub fn flag_warning(app: App) -> Text? {
  flags = app.play.flag_count()
  if flags > 0 { "Check the {flags.with_noun("flag", "flags")} first." } else { none }
}

pub fn describe(app: App, change: Change) -> List<Run> {
  [
    plain("{change.words.with_noun("word", "words")}, from "),
    name(app, change.from),
    plain(" (line {app.play.line_of(change.departure(app.play.value))}) to "),
    name(app, change.to),
    plain(" (line {app.play.line_of(change.next_seen)})."),
  ]
}

pub fn plain(text: Str) -> Run { Run { text } }

pub fn name(app: App, who: Id) -> Run {
  Run { text: app.play.name(who), style: styles.name_of(who) }
}
