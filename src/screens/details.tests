import /src/drafts { Length, Step }
import /src/typing { cursor_row, escape, row_of, sample, screen_after }

test "the highlighted part is summed up, with its longest silence" {
  screen = screen_after(sample, "zjj")
  expect screen.contains("NELL says 11 words, hears 720, and is talked about for 0.")
  expect screen.contains("Longest silence: 702 words, from line 18.")
  expect row_of(screen, "NELL").ends_with(" 702") and row_of(screen, "silent").contains("─ 702 ─")
}

test "s steps through the silences, from the longest" {
  source = "[Enter ANN and BOB]\nBOB: Short.\nANN: Yes.\nBOB: This is longer.\nANN: Yes."
  expect screen_after(source, "zs").contains("─ BOB: This is longer. ─")

  // That silence begins as she enters.
  expect screen_after(source, "zss").contains("─ [Enter ANN and BOB] ─")
  expect screen_after(source, "zsss").contains("─ BOB: This is longer. ─")
}

test "t steps through the speeches that name someone who's absent" {
  expect cursor_row(screen_after(sample, "zjt\r")).starts_with("▶ VERA Whichever is loudest.")
  expect cursor_row(screen_after(sample, "zjtt\r")) == "▶ VERA Otto is alive."
}

test "it says when there's nothing to go to" {
  expect screen_after("[Enter ANN]\nANN: Hm.", "zs").contains("ANN is never silent on stage.")
  expect screen_after("[Enter ANN]\nANN: Hm.", "zt").contains("ANN is never named while absent.")
}

const relay = """
  [Enter ANN]
  ANN: I'm off. [Exit]
  CY (offstage): One two three.
  [Enter BOB and CY]
  BOB: Here.
  [Exit CY]
  [Enter CY]
  [Exeunt]
  DI (offstage): One two three four.
  [Enter ANN]
  DI (offstage): Godot!
  Alias: GODOT =
  """

// The rows are ANN, CY, BOB, DI and GODOT.
fn relay_after(keys: Str, gap: Size) -> Text {
  var app = App.open(relay, gap)
  typing.type_into(edit app, "z{keys}")
}

test "two parts that can double, and their tightest change" {
  screen = relay_after(" jj ", gap: 3)
  expect screen.contains("ANN and BOB can double: every change leaves the gap of 3 words.")
  expect screen.contains("They never meet.")
  expect screen.contains("Tightest change: 3 words, from ANN (line 2) to BOB (line 4).")
  expect row_of(screen, "tightest change") == "├─┤"
}

test "a part that's only a voice needs no change" {
  expect relay_after("j jj ", gap: 9).contains("CY and DI can double: no change is needed.")
  expect relay_after("j jj c", gap: 9).contains("There's no change between these parts.")
}

test "each reason that two parts can't double" {
  expect relay_after(" jj ", gap: 4)
    .contains("ANN and BOB can't double: a change is under the gap of 4 words.")
  expect relay_after(" jjj ", gap: 0)
    .contains("ANN and DI can't double: both are needed at line 11, one as a voice.")
  expect relay_after("j j ", gap: 0).contains("CY and BOB can't double: they share the stage.")
}

test "m steps through the meetings" {
  expect relay_after("j j ", gap: 0).contains("2 meetings: line 4 (1 word), line 7 (0 words).")
  expect row_of(relay_after("j j ", gap: 0), "together") == "▀▀"
  expect relay_after("j j mm", gap: 0).contains("─ [Enter CY] ─")
  expect relay_after("m", gap: 0).contains("First choose two parts")
}

test "c goes to each end of the tightest change" {
  expect relay_after(" jj c", gap: 0).contains("─ [Exit] ─")
  expect relay_after(" jj cc", gap: 0).contains("─ [Enter BOB and CY] ─")
}

test "the first choice's partners stay ticked while the second is looked for" {
  screen = relay_after(each("", " jjj"), gap: 3)
  expect screen.contains("ANN could double with CY, BOB.") and screen.contains("✓ BOB")
  expect relay_after("", gap: 4).contains("ANN could double with nobody.")
}

test "a choice can be replaced, let go or cleared" {
  expect relay_after(" j j ", gap: 3).contains("ANN and BOB")
  expect relay_after(" jj kk ", gap: 3).contains("BOB could double with ANN, DI.")
  expect not relay_after(" j {escape}", gap: 3).contains("●")
}

test "someone who stays behind meets whoever comes on next" {
  source = """
    [Enter ANN and BOB]
    ANN: Wait here.
    [ANN exits, BOB stays.]
    ANN (offstage): One two three.
    [Enter CY]
    CY: Hello.
    [Exeunt]
    """
  var app = App.open(source, gap: 3)
  chart = typing.type_into(edit app, "zj j ")
  expect chart.contains("BOB and CY can't double: they share the stage.")
  expect chart.contains("1 meeting: line 5 (1 word).")
  expect screen_after(source, "zj").contains("Longest silence: 6 words")
  expect typing.margin(screen_after(source, "jjjjj")) == ["On stage words", "BOB 0", "» CY 1"]

  flagged = screen_after(source, "f")
  expect cursor_row(flagged).contains("ANN exits, BOB stays.")
  expect flagged.contains("! it isn't clear who enters or exits") and flagged.contains("! 1 flag")
}

test "someone with a full stop in their name has one band, and comes and goes" {
  source = """
    [Enter HIGGINS and COL. PICKERING]
    COL. PICKERING: Good morning.
    [Exit COL. PICKERING]
    HIGGINS: Gone.
    """
  expect App.open(source).play.cast.names == ["HIGGINS", "COL. PICKERING"]
  expect screen_after(source, "f").contains("Nothing is flagged.")
  expect typing.margin(screen_after(source, "j"))
    == ["On stage words", "HIGGINS 1", "» COL. PICKERING 2"]
  expect typing.margin(screen_after(source, "jjj")) == ["On stage words", "» HIGGINS 1"]

  chart = screen_after(source, "z j ", (100, 24))
  expect row_of(chart, "HIGGINS").starts_with("1 ")
  expect row_of(chart, "COL. PICKERING").starts_with("2 ")
  expect chart.contains("HIGGINS and COL. PICKERING can't double: they share the stage.")
  expect chart.contains("1 meeting: line 1 (2 words).")
}

test "an alias line, even a later one, keeps a silent part's name whole" {
  source = "[Enter ANN and LT. COLE]\nANN: At ease.\nAlias: LT. COLE ="
  expect App.open(source).play.cast.names == ["ANN", "LT. COLE"]
  expect screen_after(source, "f").contains("Nothing is flagged.")

  chart = screen_after(source, "zj")
  expect chart.contains("LT. COLE says 0 words") and chart.contains("Longest silence: 2 words")
}

// BOB walks in on ANN, unless `entrance` is flagged or left out. The rows are ANN, CY and BOB.
fn intrusion_after(entrance: Str, keys: Str) -> Text {
  source = """
    [Enter ANN]
    ANN: One two.
    {entrance}ANN: Three.
    [Exeunt]
    [Enter CY]
    CY: Four five six.
    [Exit]
    [Enter BOB]
    BOB: Seven.
    """
  var app = App.open(source, gap: 3)
  typing.type_into(edit app, keys).words().list().join(" ")
}

test "a sentence that says parts can double is followed by a warning, while there's a flag" {
  unclear = "[BOB slowly enters.]\n"
  expect intrusion_after(unclear, "f").contains("! 1 flag line 3 ")

  alone = intrusion_after(unclear, "z")
  expect alone.contains("✓ BOB")
  expect alone.contains("ANN could double with BOB. Check the 1 flag first.")

  paired = intrusion_after(unclear, "z jj ")
  expect paired.contains(
    "can double: every change leaves the gap of 3 words. Check the 1 flag first."
  )
  expect paired.contains("Tightest change: 3 words")
  expect intrusion_after(unclear.repeat(3), "z").contains("BOB. Check the 3 flags first.")
}

test "the warning goes once the flag is mended" {
  expect intrusion_after("", "z jj ").contains("gap of 3 words. They never meet.")
  expect intrusion_after("", "z").contains("ANN could double with BOB. ←→")
  expect intrusion_after("[BOB enters.]\n", "z j ")
    .contains("ANN and BOB can't double: they share the stage. 1 meeting")
}

// Parts that are only heard, so that they can double with anyone who is offstage.
data Voices { count: VoiceCount, name_length: NameLength }
type VoiceCount = Int where 0 <= it <= 30
type NameLength = Int where 1 <= it <= 200

fn Voices.lines(self) -> Text {
  List.filled_by(@count, at => "\n{"O".repeat(@name_length)} {at} (off): Oh").join("")
}

table Choice | keys: Str {
  next       | "j"
  previous   | "k"
  choose     | " "
  next_too   | "j "
}

test "whatever says that parts can double has a warning exactly when the script has a flag" (
  passage: List<Step>,
  voices: Voices,
  gap: Length,
  choices: List<Choice>,
) {
  steps = passage + [:exeunt]
  flags = drafts.events_of(steps).sum(event => event.flag_count())
  var app = App.open(drafts.source_of(steps) + voices.lines(), gap)
  for keys in ["z"] + choices.first_items(8).map(choice => choice.keys) {
    frame = typing.frame_after(edit app, keys)
    screen = frame.text().words().list().join(" ")
    has_sentence = if app.pair is none { app.partners != [] } else { screen.contains("can double") }
    warning = "Check the {flags.with_noun("flag", "flags")} first."
    expect screen.contains(warning) == (has_sentence and flags > 0)

    // The ticks stay while two parts are chosen who can't double.
    is_bare_tick = screen.contains("✓") and not has_sentence
    if is_bare_tick or flags == 0 { expect screen.contains("A ✓ may be wrong") == (flags > 0) }

    green = frame.runs().join([]).filter(run => run.style.color == styles.good.color)
    expect green.any(run => run.text.contains("double"))
      == (screen.contains("can double") and flags == 0)
  }
}
