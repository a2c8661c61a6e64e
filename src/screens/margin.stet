// Beside the dialogue: who is on stage, and who else is heard or talked about.
import extra/term_ui as ui
import extra/tui { Run }
import /src/app { App }
import /src/cast { Id }
import /src/play { Beat }
import /src/styles

// A crowded margin has them in this order, so that the speakers come first and no group is split.
table Group    | title: Str {
  offstage     | "Offstage"
  unentered    | "Not entered"
  on_stage     | "On stage"
  talked_about | "Talked about"
}

// An empty stage has one entry, for nobody.
data Entry { group: Group, who: Id? }

pub fn show(app: App, rows: Size) {
  beat = app.beat()
  all_pages = pages(beat, rows)
  page = all_pages[app.margin_turns % all_pages.size]
  for at, entry in page {
    title = Run { text: entry.group.title, style: styles.strong }
    if at == 0 {
      show_row([title], "words")
    } else if entry.group != page[at - 1].group {
      ui.label("")
      ui.styled_text([title], wraps: false)
    }

    if entry.who is some(who) {
      show_person(app, who)
    } else {
      ui.label("  nobody", style: styles.muted)
    }
  }

  left_out = all_pages.sum(other => head_count(other)) - head_count(page)
  if left_out > 0 {
    ui.label("+{left_out.with_commas()} more", style: styles.muted)
  }
}

fn head_count(page: [Entry]) -> Int { page.count(entry => entry.who is not none) }

// If there's more than one page, each leaves a row for the count of those who aren't on it.
fn pages(beat: Beat, rows: Size) -> List<List<Entry>> {
  // However crowded the stage is, the pages list as on stage exactly those who are.
  claim every who: Id {
    beat.on_stage.has(who) == any page in result { page.has(Entry { group: :on_stage, who }) }
  }

  listed = entries(beat)
  if fitting(listed, rows) == listed.size { return [listed] }

  ordered = listed.sorted_by(
    entry => (not (entry.who is some(who) and is_speaking(beat, who)), Int(entry.group))
  )
  var found = List<List<Entry>>(), start = 0
  while start < ordered.size {
    invariant every entry: Entry {
      ordered[..start].has(entry) == any page in found { page.has(entry) }
    }

    end = start + max(fitting(ordered[start..], rows - 1), 1)
    found.push(ordered[start..end])
    start = end
  }

  found
}

// Returns how many of these entries fit, along with their titles and a blank row between groups.
fn fitting(listed: [Entry], rows: Int) -> Size {
  var used = 1
  for at, entry in listed {
    used += if at > 0 and entry.group != listed[at - 1].group { 3 } else { 1 }
    if used > rows { return at }
  }

  listed.size
}

fn entries(beat: Beat) -> List<Entry> {
  claim every who: Id {
    result.has(Entry { group: :on_stage, who }) == beat.on_stage.has(who)
  }

  var listed = beat.on_stage.map(who => Entry { group: :on_stage, who })
  if listed.is_empty() { listed.push(Entry { group: :on_stage, who: none }) }

  :speech(speech) = beat.cue.action else return listed
  away = speech.speakers.filter(who => not beat.on_stage.has(who))
  listed += away.filter(who => speech.offstage.has(who)).map(who => Entry { group: :offstage, who })
  listed += away
    .filter(who => not speech.offstage.has(who))
    .map(who => Entry { group: :unentered, who })

  var named = List<Id>()
  for mention in speech.mentions {
    if beat.presence(mention.who) is :talked_about { _ = named.push_unique(mention.who) }
  }

  listed + named.map(who => Entry { group: :talked_about, who })
}

fn is_speaking(beat: Beat, who: Id) -> Bool { beat.presence(who) is :speaking | :calling }

fn show_person(app: App, who: Id) {
  speaks = is_speaking(app.beat(), who)
  mark = Run { text: if speaks { "» " } else { "  " } }
  name = Run {
    text: app.play.name(who),
    style: if speaks { styles.name_of(who) } else { styles.of(who) },
  }

  show_row([mark, name], app.parts[who].spoken.with_commas())
}

fn show_row(take left: List<Run>, right: Str) {
  ui.row(gap: 1, () => {
    ui.styled_text(left, wraps: false, width: :fill)
    ui.label(right, style: styles.muted)
  })
}
