// These tests run the real main on a fake terminal. Time is simulated, so waiting takes no time.
import sockets { FakeSignals }
import system { FakeDisk, FakeEnv, FakeLog, FakeStdin, FakeStdout }
import unix { FakeTerminal }

const scene = "[Enter ANN]\nANN: Hello?"

fn disk_with_scene() -> FakeDisk {
  var disk = FakeDisk.new()
  disk.files["scene.txt"] = copy scene.bytes
  disk
}

with Env = FakeEnv { arguments: ["scene.txt"] },
  Fs, Disk, FileInfo, FileControl = disk_with_scene(),
  Log = FakeLog.new(),
  Signals = FakeSignals.new(),
  Stdin = FakeStdin { input: [], stays_open: true },
  Stdout, Console = FakeStdout.new(),
  Terminal = FakeTerminal.new()

test "q quits, and the terminal is put back" {
  // If the q were lost, the program would rightly keep running.
  run_as_written()
  Stdin.after(1s, "j")
  Stdin.after(2s, "q")
  expect main() == 0 and Terminal.mode is :normal
  expect Stdout.out.contains("Hello?")
}

test "Ctrl-C isn't a success" {
  run_as_written()
  Stdin.after(1s, "\x03")
  expect main() == 130
}

test "the terminal is put back after SIGTERM" {
  run_as_written()  // If the signal were lost, the program would rightly keep running.
  Signals.after(1s, :term)
  _ = main()
  expect Terminal.mode is :normal and Signals.exit_signal == :term
}

test "it says so if there's no terminal" {
  Terminal.attached = false
  expect main() == 1 and Log.lines.any(line => line.contains("can't use the terminal"))
}

test "it says why it can't open a script" {
  (contents, reason) =
    each((none, "no such file"), (some([u8(0xff)]), "UTF-8"), (some([u8('\n')]), "no lines"))
  _ = Fs.files.swap_remove("scene.txt")
  if contents is some(bytes) { Fs.files["scene.txt"] = bytes }
  expect main() == 1 and Log.lines.any(line => line.contains(reason))
}

test "r reads the script again" {
  run_as_written()
  var state = open("scene.txt", 150)
  Fs.files["scene.txt"] = copy "{scene} Is anyone there?".bytes
  reload(edit state, "scene.txt")
  expect state.play.words == 4 and state.notice == "Reloaded."

  _ = Fs.files.swap_remove("scene.txt")
  reload(edit state, "scene.txt")
  expect state.play.words == 4 and state.notice.contains("Not reloaded: can't read the script")
}

test "--gap sets the gap" with Env = FakeEnv { arguments: ["scene.txt", "--gap", "42"] } {
  run_as_written()
  Stdin.after(1s, "z")
  Stdin.after(2s, "q")
  expect main() == 0 and Stdout.out.contains("With a gap of 42 words")
}

test "a negative gap is refused" with Env = FakeEnv { arguments: ["scene.txt", "--gap=-1"] } {
  expect main() == 2
}
