// These tests run the real main on a fake terminal. Time is simulated, so waiting takes no time.
import sockets { FakeSignals }
import system { FakeDisk, FakeEnv, FakeLog, FakeStdin, FakeStdout }
import unix { FakeTerminal }

const own_stock = "neutral e\nending genitive | n | weak | of the _\nnoun nalle | teddy\n"

with Env = FakeEnv { vars: Map.of_pairs([("HOME", "home")]), arguments: [] },
  Fs, Disk, FileInfo, FileControl = FakeDisk.new(),
  Log = FakeLog.new(),
  Signals = FakeSignals.new(),
  Stdin = FakeStdin { input: [], stays_open: true },
  Stdout, Console = FakeStdout.new(),
  Terminal = FakeTerminal.new()

test "Esc quits, and the terminal is put back" {
  // If the Esc were lost, the program would rightly keep running.
  run_as_written()
  Stdin.after(1s, "x\r")
  Stdin.after(2s, "\x1b")
  expect main() == 0 and Terminal.mode is :normal
  expect Stdout.out.contains("Not quite")
}

test "Ctrl-C isn't a success" {
  run_as_written()
  Stdin.after(1s, "\x03")
  expect main() == 130
}

test "the terminal is put back after SIGTERM" {
  run_as_written()  // If the signal were lost, the program would rightly keep running.
  Signals.after(1s, :term)
  _ = main()
  expect Terminal.mode is :normal and Signals.exit_signal == :term
}

test "it says so if there's no terminal" {
  Terminal.attached = false
  expect main() == 1 and Log.lines.any(line => line.contains("can't use the terminal"))
}

test "the stock comes from the config folder, or from a file that's named" {
  run_as_written()
  if each(true, false) {
    Fs.files["home/.config/finnish-endings/stock.txt"] = copy own_stock.bytes
  } else {
    Fs.files["mine.txt"] = copy own_stock.bytes
    Env.arguments = ["mine.txt"]
  }

  Stdin.after(1s, "nallen\r")
  Stdin.after(2s, "\x1b")
  expect main() == 0 and Stdout.out.contains("Right!")
}

test "there's a notice only if the file was named and doesn't exist" {
  run_as_written()
  (is_named, exists) = (each(true, false), each(true, false))
  path = if is_named { "wrods.txt" } else { "home/.config/finnish-endings/stock.txt" }
  if is_named { Env.arguments = ["wrods.txt"] }
  if exists { Fs.files[path] = copy own_stock.bytes }
  Stdin.after(1s, "\x1b")
  expect main() == 0
  expect Stdout.out.contains("doesn't exist yet") == (is_named and not exists)
}

test "the first edit makes the config folder" {
  run_as_written()
  Stdin.after(1s, "\ta# mine\r")
  Stdin.after(2s, "\x03")
  expect main() == 130
  expect Fs.files.get("home/.config/finnish-endings/stock.txt") is some(saved)
    and saved.contains("\n# mine\n")
}

test "a stock that won't load is reported by its line" {
  run_as_written()
  Fs.files["mine.txt"] = copy "{own_stock}noun Nalle | Teddy".bytes
  Env.arguments = ["mine.txt"]
  expect main() == 1 and Log.lines.any(line => line.contains("mine.txt: line 4: "))
}

test "a line that was saved as Latin-1 is reported by its number" {
  run_as_written()
  latin1_umlaut: List<u8> = [0xe4]
  Fs.files["mine.txt"] = concat([own_stock, "noun k", latin1_umlaut, "si | hand"])
  Env.arguments = ["mine.txt"]
  expect main() == 1 and Log.lines.any(line => line.contains("mine.txt: line 4: "))
}
