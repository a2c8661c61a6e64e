import /src/drafts { Length, Person, Step, Swap }
import /src/typing { band_of, page_down, row_of, sample, screen_after }

const scene = """
  [Enter ANN]
  ANN: Bob is late.
  BOB (offstage): Coming!
  [Enter BOB]
  BOB: Here I am.
  ANN: So.
  [Exeunt. Enter CY. Exit CY]
  BOB (offstage): Bye.
  """

test "a band is shaded for speaking, listening and being talked about" {
  screen = screen_after(scene, "z")
  expect band_of(screen, "ANN") == "███░░░░█"
  expect band_of(screen, "BOB") == "•••~███░~"
}

test "someone who crosses the stage in silence leaves a mark" {
  expect band_of(screen_after(scene, "z"), "CY") == "│       ¦"
}

test "one word among many isn't lost" {
  source = "[Enter ANN and BOB]\nANN: {"la ".repeat(5000)}\nBOB: No.\nANN: {"la ".repeat(5000)}"
  expect band_of(screen_after(source, "z"), "BOB").count("▓") == 1
}

test "word totals are the same at every zoom and size" {
  screen = screen_after(sample, "{"-".repeat(each(1..=6))}]", size: each((80, 24), (132, 50)))
  totals = ["VERA", "NELL", "POSTMAN", "TOM", "MRS PIKE", "INSPECTOR", "OTTO"].map(
    name => row_of(screen, name).cut(' ').0.to_int()
  )
  expect totals == [320, 11, 37, 97, 103, 82, 81]
  expect screen.contains("of 731 words")
}

test "zooming keeps the place" {
  expect screen_after(sample, "f{each("zz", "---+++", "z\r", "------++++++")}")
    == screen_after(sample, "f")
}

test "moving along the chart and zooming in goes to that word" {
  source = "A: {List.filled_by(40, line => "verse {line}").join("\n")}"
  expect screen_after(source, "--llllll{each("l", "llh")}\r").contains("▶            verse 7 ")
}

test "PgDn moves along a long scene, whose title stays in sight" {
  var app = App.open("# Morning\n[Enter ANN and BOB]\nANN: {"la ".repeat(1200)}")
  expect typing.type_into(edit app, "-").contains(" 1 per column")
  expect typing.type_into(edit app, "").contains("▏Morning")
  for word in [12, 24, 36] {
    expect typing.type_into(edit app, page_down).contains(" {word} of 1,200 words")
  }

  expect typing.type_into(edit app, "").contains("‹Morning")
  expect typing.type_into(edit app, "js").contains("Silence 1 of 1: 1,200 words.")
}

test "a large cast scrolls" {
  source = List.filled_by(50, number => "[Enter GUARD {number}]").join("\n")
  expect screen_after(source, "z").contains("↓ ")
    and not screen_after(source, "z").contains("GUARD 49")
  expect screen_after(source, "z{"j".repeat(60)}").contains("GUARD 49")
}

test "a scene's title is cut to fit, or left out if too little would be left" {
  source = "# Morning\nA: {"la ".repeat(6)}\n# Noon\nA: la la la\n# II\nA: la la la"
  expect screen_after(source, "z").contains("▏Morn…▏  ▏II")
}

// What a reader can make of the chart from the screen alone.
data Reading {
  rows: List<Text>,
  left: Int,  // The screen column at which the bands begin.
  width: Int,
  scale: Int,
  count: Int,  // The columns in the whole play.
  first: Int,  // The one at `left`.
}

fn position(row: Str, text: Str) -> Int {
  (before, some(_)) = row.cut_text(text) else panic("{text} isn't in {row}")
  before.char_count()
}

// `word` is where the cursor is, in a play of `total` words.
fn read_chart(screen: Str, word: Int, total: Int) -> Reading {
  rows = screen.lines().map(row => row.pad_end(200))
  header = rows[0].cut_text(" per column").0.words().list()
  scale = header[header.size - 1].to_int() else panic("there's no scale in {rows[0]}")
  left = position(rows[2], "words ") + "words ".size
  count = max(total.ceil_div(scale), 1)
  first = min(word / scale, count - 1) - (position(rows[2], "▼") - left)
  Reading { rows, left, width: position(rows[2], " silence") - left, scale, count, first }
}

fn Reading.row(self, name: Str) -> Text {
  @rows.first_where(row => row.char_list()[2..].starts_with(name.char_list()))
    else panic("{name} has no row")
}

// Returns what's in the band's part of this row, with a blank for the cursor's line.
fn Reading.cells(self, row: Str) -> List<Text> {
  row.char_list()[@left..@left + @width].map(char => if char == '│' { " " } else { "{char}" })
}

fn Reading.column_of(self, word: Int) -> Int { min(word / @scale, @count - 1) }

// The rule in NOTES.md, for a column that has these letters for its words.
fn expected_cell(letters: Str, is_crossed: Bool) -> Text {
  if letters.has('s') {
    return if 2 * letters.count("s") < letters.size { "▓" } else { "█" }
  }

  if letters.has('c') { return "~" }
  if letters.has('l') { return "░" }
  if letters.has('t') { return "•" }
  if is_crossed { "¦" } else { " " }
}

type Repeats = Int where 1 <= it <= 5
type ZoomSteps = Int where 1 <= it <= 4
type ScreenWidth = Int where 70 <= it <= 100

// Where the reader is, and how they look at the play. It's repeated to make it long enough to
// scroll.
data Outlook {
  repeats: Repeats,
  place: u8,
  zoom_steps: ZoomSteps,
  columns: ScreenWidth,
  gap: Length,
}

// Returns the play's steps, and the chart after these keys.
fn Outlook.show(self, passage: [Step], keys: Str) -> (List<Step>, Reading) {
  steps = List.filled(@repeats, passage + [:heading]).join([])
  events = drafts.events_of(steps)
  (at, total) = (@place % events.size, events[events.size - 1].end())
  var app = App.open(drafts.source_of(steps), @gap)
  app.go_to(at)
  screen = typing.type_into(edit app, "{"-".repeat(@zoom_steps)}{keys}", (@columns, 24))
  expect screen.contains(" {events[at].start.with_commas()} of {total.with_commas()} words")
  (steps, read_chart(screen, events[at].start, total))
}

test "each cell of a band on the screen is shaded for its own words, at any zoom and place" (
  passage: List<Step>,
  outlook: Outlook,
) {
  (steps, chart) = outlook.show(passage, "")
  expect chart.first >= 0 and (chart.first == 0 or chart.first + chart.width <= chart.count)
  for who in Person.all {
    letters = drafts.word_by_word(steps, who)
    crossings = drafts
      .runs(steps, event => event.shows(who))
      .filter(((_, start, end)) => start == end)
      .map(((_, start, _)) => chart.column_of(start))
    row = chart.row(who.in_capitals)
    for at, cell in chart.cells(row) {
      column = chart.first + at
      words = letters[min(column * chart.scale, letters.size)..].first_bytes(chart.scale)
      expect cell == expected_cell(words, crossings.has(column))
    }

    total = row.cut_text(who.in_capitals).1?.words().first()
    expect total == (letters.count("s") + letters.count("c")).with_commas()[..]
  }

  // The axis counts the same words.
  axis = chart.rows[8].char_list()
  for at in 0..min(chart.width, chart.count - chart.first) {
    if (chart.first + at) % 10 == 0 {
      number = ((chart.first + at) * chart.scale).with_commas()
      expect axis[chart.left + at..].starts_with("╵{number} ".char_list())
    }
  }
}

test "the whole play fits on the screen" (passage: List<Step>, outlook: Outlook) {
  (_, chart) = outlook.show(passage, "zz")
  expect chart.first == 0 and chart.count <= chart.width
}

test "the ticks are beside the parts that one actor could follow" (
  passage: List<Step>,
  outlook: Outlook,
  who: Person,
  is_chosen: Bool,
) {
  keys = "{"j".repeat(Int(who))}{if is_chosen { " jk" } else { "" }}"
  (steps, chart) = outlook.show(passage, keys)
  ticked = Person.all.filter(other => chart.row(other.in_capitals).starts_with("✓"))
  expect ticked == drafts.partners(steps, who, outlook.gap)
}

test "two chosen parts are marked as together in just the columns where they meet" (
  passage: List<Step>,
  outlook: Outlook,
) {
  (steps, chart) = outlook.show(passage, " j ")
  meetings = drafts.runs(steps, event => event.shows(:ann) and event.shows(:bob))
  for at, cell in chart.cells(
    chart.row(if meetings == [] { "tightest change" } else { "together" })
  ) {
    is_together = meetings.any(
      ((_, start, end)) => chart.column_of(start)
        <= chart.first + at
        <= chart.column_of(max(end - 1, start))
    )
    expect (cell == "▀") == is_together
  }
}

test "two chosen parts' verdict, meetings and change are the ones that were written" (
  passage: List<Step>,
  outlook: Outlook,
) {
  (steps, chart) = outlook.show(passage, " j ")
  text = chart.rows.join(" ").words().list().join(" ")
  can_double = drafts.can_one_actor_play(steps, :ann, :bob, outlook.gap)
  expect text.contains("ANN and BOB {if can_double { "can" } else { "can't" }} double")

  meetings = drafts.runs(steps, event => event.shows(:ann) and event.shows(:bob))
  if meetings.first() is some((line, start, end)) {
    count = meetings.size.with_noun("meeting", "meetings")
    expect text.contains("{count}: line {line} ({(end - start).with_noun("word", "words")})")
  } else {
    expect text.contains("They never meet.")
  }

  if drafts.tightest_change(steps, :ann, :bob) is some(Swap { from, left, back, start, end }) {
    to = if from is :ann { "BOB" } else { "ANN" }
    ends = "from {from.in_capitals} (line {left}) to {to} (line {back})"
    expect text.contains("Tightest change: {(end - start).with_noun("word", "words")}, {ends}.")
  } else {
    expect text.contains("No change from one to the other.")
  }
}

// Whether a measure has its ends at these words, as far as they're on the screen.
fn Reading.measures(self, row: Str, start: Int, end: Int) -> Bool {
  (first, last) = (@column_of(start), @column_of(max(end - 1, start)))
  ends = if first == last { [(first, "↔"), (last, "↔")] } else { [(first, "├"), (last, "┤")] }
  cells = @cells(row)
  ends.all(
    ((column, glyph)) => not 0 <= column - @first < @width or cells[column - @first] == glyph
  )
}

test "the longest silence and the tightest change are measured under their own words" (
  passage: List<Step>,
  outlook: Outlook,
) {
  (steps, alone) = outlook.show(passage, "")
  longest = drafts.silences(steps, :ann).first()
  if longest is some((_, start, end)) { expect alone.measures(alone.row("silent"), start, end) }

  // With no entrances or shared lines, there's no meeting to be drawn over the change.
  (apart, paired) = outlook.show(passage.filter(step => step is :say(_, _) | :call(_, _)), " j ")
  if drafts.tightest_change(apart, :ann, :bob) is some(change) {
    expect paired.measures(paired.row("tightest change"), change.start, change.end)
  }
}

test "each flag is counted, and marked above its column" (passage: List<Step>, outlook: Outlook) {
  (steps, chart) = outlook.show(passage, "")
  events = drafts.events_of(steps)
  count = events.sum(event => event.flag_count())
  expect chart.rows[0].contains("! {count.with_noun("flag", "flags")}") == (count > 0)

  flagged =
    events.filter(event => event.flag_count() > 0).map(event => chart.column_of(event.start))
  for at, cell in chart.cells(chart.rows[2]) {
    expect cell == "▼" or (cell == "!") == flagged.has(chart.first + at)
  }
}
