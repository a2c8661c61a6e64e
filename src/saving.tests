// These tests run the real main with --sheet.
import file_details
import io
import server/scenarios { CommandResult, read_file, read_file_bytes, run_command, write_file }
import ./app { App }
import ./drafts
import ./main
import ./sheet
import ./typing { four_parts }

// Runs a test's commands on a simulated machine that has a script and no terminal.
fn with_play(commands: fn()) {
  scenarios.run(main.main, autostart: false, files: [("play.txt", four_parts)], commands)
}

fn sheet_at(gap: Size) -> Text { sheet.text(App.open(four_parts, gap)) }

fn cant_write(reason: Str) -> CommandResult {
  CommandResult { exit_code: 1, stderr: "onstage: can't write the sheet: {reason}\n" }
}

test "--sheet saves the plan without a word, and replaces an earlier one" with scenarios {
  with_play(() => {
    expect run_command("play.txt --gap 0 --sheet plan.txt") == CommandResult {}
    expect read_file("plan.txt") == sheet_at(0)

    expect run_command("--sheet plan.txt play.txt") == CommandResult {}
    expect read_file("plan.txt") == """
      Untitled
      4 actors for 4 parts, with a gap of 150 words.

      New 1: +ANN

      New 2: +DI

      New 3: +BOB

      New 4: +CY

      """
  })
}

test "--help has --sheet" with scenarios {
  with_play(() => { expect run_command("--help").stdout.contains("--sheet FILE") })
}

test "no folder is made for the sheet" with scenarios {
  with_play(() => {
    names = io.list_names(".")
    expect run_command("play.txt --sheet nowhere/plan.txt")
      == cant_write(`"nowhere/plan.txt": no such file or folder`)
    expect io.list_names(".") == names
  })
}

test "a script that can't be opened leaves the sheet alone" with scenarios {
  (script, message) = each(
    ("missing.txt", `can't read the script: "missing.txt": no such file or folder`),
    ("empty.txt", "the script has no lines or directions"),
  )
  with_play(() => {
    write_file("empty.txt", "")
    expect run_command("play.txt --gap 0 --sheet plan.txt") == CommandResult {}
    expect run_command("{script} --sheet plan.txt")
      == CommandResult { exit_code: 1, stderr: "onstage: {message}\n" }
    expect read_file("plan.txt") == sheet_at(0)
  })
}

test "the sheet never replaces the script, by any name" with scenarios {
  with_play(() => {
    file_details.make_symlink("play.txt", "soft.txt")
    file_details.make_hard_link("play.txt", "hard.txt")
    expect run_command("play.txt --sheet {each("play.txt", "./play.txt", "soft.txt", "hard.txt")}")
      == cant_write("it would replace the script")
    expect read_file("play.txt") == four_parts
  })
}

const not_a_sheet = "it would replace a file that isn't an earlier sheet"

test "swapping the two names changes neither file" with scenarios {
  with_play(() => {
    expect run_command("play.txt --gap 0 --sheet plan.txt") == CommandResult {}
    expect run_command("plan.txt --gap 0 --sheet play.txt") == cant_write(not_a_sheet)
    expect read_file("play.txt") == four_parts and read_file("plan.txt") == sheet_at(0)
  })
}

test "the sheet doesn't replace another draft, a note or a file that isn't UTF-8" with scenarios {
  held: List<u8> = each(concat([four_parts]), concat(["Buy milk"]), [0xff, 0xfe, '\n', 0xe9, '\n'])
  with_play(() => {
    write_file("draft.txt", held)
    expect run_command("--sheet draft.txt play.txt") == cant_write(not_a_sheet)
    expect read_file_bytes("draft.txt") == held
  })
}

test "the sheet replaces an empty file, and each kind of earlier sheet" with scenarios {
  earlier: Text = each(
    "",
    "Two Doors\n2 actors for 4 parts, with a gap of 0 words.\n\nNew 1: +ANN, +CY\n",
    "Untitled\n2 actors for 4 parts, with a gap of 0 words.\nCheck the 1 flag first.\n",
    "{"A long title. ".repeat(10_000)}\n2 actors for 4 parts, with a gap of 0 words.\n",
    "{sheet_at(150)}Ask Jo about the hats.",
    "Untitled\n0 actors for 0 parts, with a gap of 0 words.\n",
    "Untitled\n1 actor for 1 part, with a gap of 1 word.\n",
    "Untitled\n1 actor for 1 part, with a gap of 15,000 words.\n",
  )
  with_play(() => {
    write_file("plan.txt", earlier)
    expect run_command("play.txt --gap 0 --sheet plan.txt") == CommandResult {}
    expect read_file("plan.txt") == sheet_at(0)
  })
}

fn counted(count: Size, noun: Str) -> Text {
  "{count.with_commas()} {noun}{if count == 1 { "" } else { "s" }}"
}

// What a file has where a sheet has the company's sentence.
type Likeness = same | quoted | continued | cut_short | reworded | wrong_plural | negative | blank

data Held { actors: Size, parts: Size, gap: Size, likeness: Likeness }

fn Held.line(self) -> Text {
  (actors, parts, gap) = (counted(@actors, "actor"), counted(@parts, "part"), counted(@gap, "word"))
  sentence = "{actors} for {parts}, with a gap of {gap}."
  match @likeness {
    :same => sentence
    :quoted => "ANN: {sentence}"
    :continued => "{sentence} Too many!"
    :cut_short => sentence.trim_suffix(".")
    :reworded => sentence.replace("gap", "cap")
    :wrong_plural => sentence.replace(actors, "1 actors")
    :negative => "-1{sentence}"
    :blank => ""
  }
}

type LineNumber = Int where 1 <= it <= 3

test "a file that holds anything is replaced exactly when its second line is a company's sentence" (
  held: Held,
  line_number: LineNumber,
  title: Text,
  ends_in_crlf: Bool,
  rest: List<u8>?,
) with scenarios {
  newline = if ends_in_crlf { "\r\n" } else { "\n" }
  above = "{title.replace("\n", " ")}{newline}".repeat(line_number - 1)
  bytes = concat([above, held.line(), if rest is none { "" } else { newline }, rest else []])
  with_play(() => {
    write_file("other.txt", bytes)
    ran = run_command("play.txt --gap 0 --sheet other.txt")
    if bytes.is_empty() or (line_number == 2 and held.likeness is :same) {
      expect ran == CommandResult {} and read_file("other.txt") == sheet_at(0)
    } else {
      expect ran == cant_write(not_a_sheet) and read_file_bytes("other.txt") == bytes
    }
  })
}

test "any sheet that the program saves can be saved over" (
  title: Text,
  steps: List<drafts.Step>,
  gap: Size,
) with scenarios {
  with_play(() => {
    write_file("draft.txt", "{drafts.source_of(steps)}\n\n# The end\nTitle: {title}")
    expect run_command("draft.txt --gap {gap} --sheet plan.txt") == CommandResult {}
    expect run_command("play.txt --gap 0 --sheet plan.txt") == CommandResult {}
    expect read_file("plan.txt") == sheet_at(0)
  })
}

test "a full disk is reported, and leaves the earlier sheet whole" with scenarios {
  with_play(() => {
    write_file("plan.txt", sheet_at(0))
    scenarios.main_host().edit_disk(disk => disk.free_bytes = 20)
    expect run_command("play.txt --sheet plan.txt") == cant_write(`"plan.txt": the disk is full`)
    expect read_file("plan.txt") == sheet_at(0)
  })
}

test "whatever fails, the sheet is the earlier one or the new one" with scenarios {
  with_play(() => {
    write_file("plan.txt", sheet_at(150))
    scenarios.check_all_or_nothing("play.txt --gap 0 --sheet plan.txt")
  })
}

test "two runs at once leave the sheet of one of them" with scenarios {
  with_play(
    () => scenarios.check_concurrent(
      "play.txt --gap 0 --sheet plan.txt",
      "play.txt --sheet plan.txt",
    )
  )
}
