import ./doubling
import ./drafts { Person, Step }
import ./pairing
import ./plan { Plan }
import ./typing {
  cursor_row, down, end, escape, home, margin, page_down, page_up, sample, screen_after, up,
}
import ./zoom { Zoom }

test "the margin follows the cursor" {
  source = "[Enter ANN and BOB]\nANN: Where is Cy?\n[Exit BOB]\nCY (off): Here"
  expect margin(screen_after(source, "j"))
    == ["On stage words", "» ANN 3", "BOB 0", "Talked about", "CY 1"]
  expect margin(screen_after(source, end)) == ["On stage words", "ANN 3", "Offstage", "» CY 1"]
}

test "one speaker's offstage mark doesn't excuse another" {
  source = "[Enter ANN]\nBOB (off) and CY: Help."
  screen = screen_after(source, "f")
  expect screen.contains("! 1 flag") and screen.contains("! CY speaks but isn't on stage")
  expect screen.contains("0 of 1 words")
  expect margin(screen)
    == ["On stage words", "ANN 0", "Offstage", "» BOB 1", "Not entered", "» CY 1"]
}

test "a mark after the last name or the colon is for every speaker" {
  line = each("BOB and CY (off): Help.", "BOB and CY: (off) Help.", "BOB (off) and CY (off): Help.")
  expect screen_after("[Enter ANN]\n{line}", "f").contains("Nothing is flagged.")
}

test "the margin lists who is on stage in a drawn play, and who else is heard or named" (
  steps: List<Step>,
  choice: u8,
) {
  events = drafts.events_of(steps + [:heading])
  event = events[choice % events.size]
  away = event.speakers.filter(who => not event.on_stage.has(who))
  var named = List<Person>(), expected: List<Text> = ["On stage words"]
  for who in event.named {
    if event.letter(who) == "t" { _ = named.push_unique(who) }
  }

  if event.on_stage == [] { expected.push("nobody") }
  groups = [
    ("", event.on_stage),
    ("Offstage", away.filter(who => event.offstage.has(who))),
    ("Not entered", event.unentered()),
    ("Talked about", named),
  ]
  for (title, people) in groups {
    if title != "" and people != [] { expected.push(title) }
    for who in people {
      total = events.filter(other => other.speakers.has(who)).sum(other => other.words.size)
      expected.push(
        "{if event.speakers.has(who) { "» " } else { "" }}{who.in_capitals} {total.with_commas()}"
      )
    }
  }

  var state = App.open(drafts.source_of(steps + [:heading]))
  state.go_to(choice % events.size)
  expect margin(typing.type_into(edit state, "")) == expected
}

test "a margin that has no room for everyone says so" {
  crowd = "[Enter {List.filled_by(30, number => "GUARD {number}").join(", ")}]"
  rows = margin(screen_after(crowd, ""))
  expect rows[1] == "GUARD 0 0" and rows[rows.size - 1] == "+10 more"
}

test "a margin that just fits is in order of entrance, and has one page" {
  names = List.filled_by(21, number => "GUARD {number}")
  source = "[Enter {names.join(", ")}]\nGUARD 20: Halt"
  expect margin(screen_after(source, "{end}{each("", "p")}"))
    == ["On stage words"] + names[..20].map(name => "{name} 0") + ["» GUARD 20 1"]
}

test "a crowded margin shows the speaker first, counts the rest and pages through them" {
  names = List.filled_by(26, at => "P{"{Char(u8(65 + at))}".repeat(2)}")
  source = "[Enter {names.join(", ")}]\nPZZ: Where is Zed?\nAlias: ZED ="
  rows = names.map(name => "{name} 0")
  first = screen_after(source, end)
  expect margin(first) == ["On stage words", "» PZZ 3"] + rows[..19] + ["+7 more"]

  second = screen_after(source, "{end}p")
  expect margin(second) == ["On stage words"] + rows[19..25] + ["Talked about", "ZED 0", "+20 more"]
  expect cursor_row(second) == "▶ PZZ Where is Zed?"
  expect screen_after(source, "{end}pp") == first
  expect screen_after(source, "{end}pk") == screen_after(source, "{end}k")
  expect screen_after(source, "?").contains("page through a crowded margin")
}

// What someone in a crowd is doing at one speech, and where the margin should list them.
table Role     | title: Str     | speaks: Bool {
  listening    | "On stage"     | false
  speaking     | "On stage"     | true
  calling      | "Offstage"     | true
  away         | "Not entered"  | true
  talked_about | "Talked about" | false
}

// So many people in a row who have one role.
data Troupe { role: Role, count: TroupeSize }
type TroupeSize = Int where 1 <= it <= 15
type Crowd = List<Troupe> where it.size <= 6
type ScreenHeight = Int where 5 <= it <= 40

// Returns a script that ends at that speech.
fn crowd_scene(roles: [Role]) -> Text {
  var source = "", speakers = List<Text>(), speech = ""
  for at, role in roles {
    if role.title == "On stage" { source.add("[Enter P{at}]\n") }
    if role.speaks {
      speakers.push("P{at}{if role is :calling { " (off)" } else { "" }}")
    }

    if role is :talked_about {
      source.add("Alias: P{at} =\n")
      speech.add(" P{at}!")
    }
  }

  "{source}{speakers.join(" and ")}:{speech}"
}

// Returns each person in the margin as its title, any speaker's mark and their name.
fn listed(rows: [Text]) -> List<Text> {
  var people = List<Text>(), title = ""
  for row in rows {
    if row.starts_with("P") or row.starts_with("»") {
      people.push("{title}: {row.cut_last(' ').0}")
    } else {
      title = row.trim_suffix(" words")
    }
  }

  people
}

test "paging shows everyone in any crowd once, the speakers first, and counts who is left out" (
  crowd: Crowd,
  is_speaker_on: Bool,
  height: ScreenHeight,
) {
  roles = crowd.flat_map(troupe => List.filled(troupe.count, troupe.role))
    + [if is_speaker_on { Role.speaking } else { Role.away }]
  everyone = List.filled_by(
    roles.size,
    at => "{roles[at].title}: {if roles[at].speaks { "» " } else { "" }}P{at}",
  )

  var state = App.open(crowd_scene(roles)), seen = List<Text>()
  opening = typing.type_into(edit state, end, (80, height))
  place = state.place
  var screen = copy opening
  for _ in 0..=everyone.size {  // An empty stage may have a page to itself.
    rows = margin(screen)
    left_out = everyone.size - listed(rows).size
    expect rows.filter(row => row.starts_with("+"))
      == if left_out == 0 { [] } else { ["+{left_out} more"] }
    expect left_out == 0 or rows[rows.size - 1].starts_with("+")
    seen += listed(rows)
    screen = typing.type_into(edit state, "p", (80, height))
    expect state.place == place
    if screen == opening { break }
  }

  expect seen.sorted() == everyone.sorted()
  if listed(margin(opening)).size < everyone.size {
    expect seen.map(person => not person.contains("»")).is_sorted()
  }
}

test "f goes to a flagged line, which says what's wrong" {
  screen = screen_after(sample, "f")
  expect cursor_row(screen) == "▶ TOM Very far abroad."
  expect screen.contains("! TOM speaks but isn't on stage") and screen.contains("! 1 flag")
  expect margin(screen).last_items(2)[0] == "Not entered"
  expect screen_after("[Enter A]", "f").contains("Nothing is flagged.")
}

test "the keys in README.md's first play give the verdict and the plan that it shows" {
  choose_two = "fz{"{down.repeat(3)} ".repeat(2)}"
  expect screen_after(sample, choose_two)
    .contains("POSTMAN and INSPECTOR can double: every change leaves the gap of 150 words.")
  expect screen_after(sample, "{choose_two}a{down}").contains("New 2: +OTTO, +POSTMAN")
}

test "brackets move between scenes" {
  expect cursor_row(screen_after(sample, "]]")) == "▶ Night"
  expect cursor_row(screen_after(sample, "]]jj[[")) == "▶ Afternoon"
  expect screen_after(sample, "]]]").contains("There's no later scene.")
}

test "every row of a speech that's taller than the screen can be read" {
  source = "A: {List.filled_by(60, line => "verse {line}").join("\n")}\nB: Done"
  expect cursor_row(screen_after(source, down.repeat(45))) == "▶ verse 45"
  expect cursor_row(screen_after(source, "{end}{down}{up}{up}")) == "▶ verse 58"
  expect cursor_row(screen_after(source, "  b")) == "▶ verse 19"
}

test "? shows the keys, and Esc puts them away" {
  expect screen_after(sample, "?").contains("next flagged line")
  expect screen_after(sample, "?{escape}") == screen_after(sample, "")
}

test "q, ? and Enter put the keys away too, and the program goes on running" {
  var state = App.open(sample), session = ui.Session.new((80, 24))
  session.send_keys("?{each("q", "?", "\r")}")
  frame = session.render((edit provider) => with ui.View = edit provider { show(edit state) })
  expect frame.text() == screen_after(sample, "") and not session.has_quit()
}

test "the keys for the zoom and the gap work with or without Shift" {
  (usual, other) = each(("-", "_"), ("+", "="), ("<", ","), (">", "."))
  expect screen_after(sample, "--{other}") == screen_after(sample, "--{usual}")
  expect screen_after(sample, "--{other}") != screen_after(sample, "--")
}

test "the dialogue says what the gap has become" {
  var state = App.open(sample, gap: 995)
  expect typing.type_into(edit state, ".").contains("The gap is 1,005 words.")
}

const all_keys: List<Str> = [
  "z",
  "-",
  "+",
  " ",
  "j",
  "k",
  "h",
  "l",
  "f",
  "s",
  "t",
  "m",
  "c",
  "p",
  "a",
  "<",
  ">",
  "[",
  "]",
  "\r",
  escape,
  "g2\r",
  "?",
  end,
  home,
  page_up,
  page_down,
]

type Columns = Int where 0 <= it <= 100
type Rows = Int where 0 <= it <= 30

test "any keys work on any play and screen, and what's shown is never stale" (
  steps: List<Step>,
  choices: List<u8>,
  columns: Columns,
  rows: Rows,
) {
  var state = App.open(drafts.source_of(steps + [:heading]), gap: 2)
  for choice in choices.first_items(40) {
    _ = typing.type_into(edit state, all_keys[choice % all_keys.size], (columns, rows))
    expect state.partners == pairing.partners(state.play.value, state.subject(), state.gap)
    expected: doubling.Verdict? = if state.chosen is [a, b] {
      doubling.verdict(state.play.value, a, b, state.gap)
    } else {
      none
    }

    expect state.pair?.verdict == expected
    if state.company is some(shown) { expect shown.value == Plan.new(state.play.value, state.gap) }
  }
}

test "every key works on an odd script" {
  source = each(
    "# Only a heading",
    "#",
    "[]",
    "A:",
    "Alias: A = B\nstray",
    "[Enter A and B]\nActor: 李 \x1b[31m = A, B, \u{2028}C\nActor: {"x".repeat(300)} =",
    "李: 你好 \x1b[31m\u{2028}é\u{301} (李",
    "A: {"x".repeat(300)}",
  )
  size = each((1, 1), (12, 5), (80, 24))
  var state = App.open(source)
  for start in [Zoom.dialogue, :chart(1), :whole_play] {
    for key in all_keys {
      (state.zoom, state.is_showing_help) = (start, false)
      state.hide_company()
      _ = typing.type_into(edit state, key, size)
      expect state.place.word(state.play.value) <= state.play.words
    }
  }

  for key in all_keys {
    state.is_showing_help = false
    state.show_company()
    _ = typing.type_into(edit state, key, size)
  }
}

test "a label that has only a direction under it is shown" {
  (people, is_flagged) = each(("ANN", true), ("ANN and BOB", false))
  screen = screen_after("[Enter {people}]\nANN: Who?\nBOB:\n[He stares at her.]", "")
  expect screen.contains("  BOB        [He stares at her.]")
  expect screen.contains("! BOB speaks but isn't on stage") == is_flagged
}
