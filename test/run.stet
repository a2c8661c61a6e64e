// Types into the built program, PROGRAM, on a terminal of its own, and checks what it draws.
// It also checks the sheets that the program saves with no terminal.
import exec
import io
import net
import random
import settings
import tasks
import extra/tui

// Keys to type, and text that has to appear before the next are typed.
type Exchange = (Str, Str)

// Plays the program's output on `screen`, which is a terminal emulator, until that shows `text`.
fn wait_for(terminal: net.Conn, edit screen: tui.Pane, text: Str) {
  while not screen.frame(0).text().contains(text) {
    output = tasks.limit_waits(60s, () => terminal.next()) catch _ { none }
    _ = screen.push(output else panic("it didn't show {text}, but {screen.frame(0).text()}"))
  }
}

// Opens `source`, and saves `redraft` over it before any r is typed.
fn converse(source: Str, exchanges: [Exchange], redraft: Str = "") {
  program = settings.program("PROGRAM") else panic("PROGRAM isn't set")
  options = exec.Start {
    input: :terminal,
    output: :terminal,
    rows: 24,
    columns: 80,
    input_permit: exec.any_input(),
  }

  io.save("scene.txt", source)
  :started(child) = exec.start("{program} scene.txt", options) else panic("it didn't start")
  terminal = Exec.stream(child, :input) else panic("it has no terminal")
  var screen = tui.Pane.new(80, 24, 0)
  for (keys, text) in exchanges {
    if keys == "r" { io.save("scene.txt", redraft) }
    terminal.add(keys.bytes)
    wait_for(terminal, edit screen, text)
  }

  terminal.add("q".bytes)

  // Read to the end, since it can't end while the terminal's buffer is full.
  while tasks.limit_waits(60s, () => terminal.next()) is not none {}
  if not exec.wait_for_end(child) is :exited(0) { panic("it didn't end cleanly") }
}

// Returns the lines of the sheet for `source`.
fn saved_sheet(source: Str, gap: Int = 0, timeout: Duration = 60s) -> List<Text> {
  program = settings.text("PROGRAM") else panic("PROGRAM isn't set")
  io.save("scene.txt", source)
  run = exec.run("{program} scene.txt --gap {gap} --sheet plan.txt", timeout: timeout)
  if run.status is not :exited(0) { panic("it didn't save the sheet") }
  if not run.unchecked_output.is_empty() or not run.error.is_empty() { panic("it printed") }
  io.read_text("plan.txt").lines().map(line => "{line}")
}

fn check_sheets() {
  // One actor plays all of the guards.
  lines = saved_sheet(epic())
  last = "  0 words, from GUARD 98 (line 52947) to GUARD 99 (line 52949)."
  if lines.size != 6 + 999 or lines[lines.size - 1] != last { panic("the sheet isn't whole") }

  if saved_sheet(tangle())[2] != "A smaller company may be possible." {
    panic("the sheet doesn't say that the search was cut short")
  }
}

// Casting 30 parts or fewer has to take less time than this.
const few_seconds = 10s

fn check_small_casts() {
  for (voices, words, actors) in [(29, 17, 15), (27, 17, 14), (26, 20, 13)] {
    sentence = saved_sheet(rounds(voices, words), 150, few_seconds)[1]
    if sentence != "{actors} actors for {voices} parts, with a gap of 150 words." {
      panic("the sheet says {sentence}")
    }
  }

  start = Clock.monotonic()
  converse(rounds(29, 17), [("", "On stage"), ("a", "15 actors for 29 parts")])
  if Clock.monotonic() - start > few_seconds { panic("the company was slow to be shown") }
}

// Each takes most of a second to settle, and has to be settled however many actors are chosen.
fn check_settled_casts() {
  for (voices, words, chosen, actors) in [(25, 17, 0, 13), (29, 22, 0, 10), (24, 19, 500, 512)] {
    onlookers = List.filled_by(chosen, at => "Actor: A{at} = P{at}\n[Enter P{at}]\n").join("")
    lines = saved_sheet(onlookers + rounds(voices, words), 150, few_seconds)
    if not lines[1].starts_with("{actors} actors") or lines[2] != "" {
      panic("the sheet says {lines[1]} {lines[2]}")
    }
  }
}

// Returns a play in which each voice has the stage alone in turn, twice round.
fn rounds(voices: Size, words: Size) -> Text {
  turns = List.filled_by(voices, at => {
    "[Enter VOICE {at + 1}]\nVOICE {at + 1}: {"Word. ".repeat(words)}\n[Exit]\n"
  })

  turns.join("").repeat(2)
}

// Returns a million words, which is some thirty Hamlets. A hundred guards take turns at soliloquies
// of a thousand words.
fn epic() -> Text {
  var source = ""
  for scene in 0..1000 {
    guard = "GUARD {scene % 100}"
    speech = "{guard}: {"Halt! ".repeat(20)}\n"
    source.add("# Scene {scene}\n[Enter {guard}]\n{speech.repeat(50)}[Exit]\n")
  }

  source
}

// Returns a play of 120 parts, in which about half of the pairs meet.
fn tangle() -> Text {
  var source = "", rng = random.new(1)
  for a in 0..120 {
    for b in 0..a {
      if rng.below(2) == 0 { source.add("[Enter P{a} and P{b}]\n[Exeunt]\n") }
    }
  }

  source
}

fn main() {
  converse(
    "[Enter ANN]\nANN: Hello?\nBOB: Here",
    [("", "On stage"), ("f", "Not entered"), ("r", "Offstage"), ("z", "1 █░")],
    redraft: "[Enter ANN]\nANN: Hello?\nBOB (offstage): Here",
  )
  converse(epic(), [
    ("", "0 of 1,000,000 words"),
    ("z", "GUARD 0 says 10,000 words"),
    (" jj ", "Tightest change: 1,000 words, from GUARD 0 (line 53) to GUARD 2 (line 108)."),
    ("a", "2 actors for 100 parts, with a gap of 150 words."),
    ("", "499 changes, in the play's order:"),
  ])

  // The last of a thousand to enter speaks, and the others are paged through.
  crowd = List.filled_by(1000, number => "GUARD {number}").join(" and ")
  converse("[Enter {crowd}]\nGUARD 999: Halt!", [
    ("", "+980 more"),
    ("\x1b[F", "» GUARD 999"),
    ("p".repeat(49), "│   GUARD 998"),
    ("a", "1,000 actors for 1,000 parts"),
    ("\x1b[F", "New 1000: +GUARD 999"),
  ])

  // The plan follows a reload, and a search that's too long to finish says so.
  relay = "[Enter ANN]\n[Exeunt]\n[Enter BOB]\nBOB: Here"
  converse(
    "{relay}\nActor: Jo = ANN",
    [("", "On stage"), ("ag0\r", "Jo: ANN, +BOB"), ("r", "2 actors for 2 parts, with a gap of 0")],
    redraft: "{relay}\nActor: Jo = only ANN",
  )
  converse(tangle(), [("", "On stage"), ("ag0\r", "gap of 0 words.\n A smaller company may be")])

  // A total and a silence that have seven digits are shown whole.
  monologue = "[Enter ANN and BOB]\n{"ANN: {"On! ".repeat(1000)}\n".repeat(1000)}"
  converse(monologue, [("", "On stage"), ("z", "1,000,000 █"), ("", "░ 1,000,000")])

  check_sheets()
  check_settled_casts()
  check_small_casts()
}
