// These tests run the real main on a fake terminal. Time is simulated, so waiting takes no time.
import sockets { FakeSignals }
import system { FakeDisk, FakeEnv, FakeLog, FakeStdin, FakeStdout }
import unix { FakeTerminal }
import ./samples { older_text }
import ./stock_text { built_in }

const own_stock = "neutral e\nending genitive | n | weak | of the _\nnoun nalle | teddy\n"

with Env = FakeEnv { vars: Map.of_pairs([("HOME", "home")]), arguments: [] },
  Fs, Disk, FileInfo, FileControl = FakeDisk.new(),
  Log = FakeLog.new(),
  Signals = FakeSignals.new(),
  Stdin = FakeStdin { input: [], stays_open: true },
  Stdout, Console = FakeStdout.new(),
  Terminal = FakeTerminal.new()

test "Esc quits, and the terminal is put back" {
  // If the Esc were lost, the program would rightly keep running.
  run_as_written()
  Stdin.after(1s, "x\r")
  Stdin.after(2s, "\x1b")
  expect main() == 0 and Terminal.mode is :normal
  expect Stdout.out.contains("Not quite")
}

test "Ctrl-C isn't a success" {
  run_as_written()
  Stdin.after(1s, "\x03")
  expect main() == 130
}

test "the terminal is put back after SIGTERM" {
  run_as_written()  // If the signal were lost, the program would rightly keep running.
  Signals.after(1s, :term)
  _ = main()
  expect Terminal.mode is :normal and Signals.exit_signal == :term
}

test "it says so if there's no terminal" {
  Terminal.attached = false
  expect main() == 1 and Log.lines.any(line => line.contains("can't use the terminal"))
}

test "the stock comes from the config folder, or from a file that's named" {
  run_as_written()
  if each(true, false) {
    Fs.files["home/.config/finnish-endings/stock.txt"] = copy own_stock.bytes
  } else {
    Fs.files["mine.txt"] = copy own_stock.bytes
    Env.arguments = ["mine.txt"]
  }

  Stdin.after(1s, "nallen\r")
  Stdin.after(2s, "\x1b")
  expect main() == 0 and Stdout.out.contains("Right!")
}

test "there's a notice only if the file was named and doesn't exist" {
  run_as_written()
  (is_named, exists) = (each(true, false), each(true, false))
  path = if is_named { "wrods.txt" } else { "home/.config/finnish-endings/stock.txt" }
  if is_named { Env.arguments = ["wrods.txt"] }
  if exists { Fs.files[path] = copy own_stock.bytes }
  Stdin.after(1s, "\x1b")
  expect main() == 0
  expect Stdout.out.contains("doesn't exist yet") == (is_named and not exists)
}

test "the first edit makes the config folder" {
  run_as_written()
  Stdin.after(1s, "\ta# mine\r")
  Stdin.after(2s, "\x03")
  expect main() == 130
  expect Fs.files.get("home/.config/finnish-endings/stock.txt") is some(saved)
    and saved.contains("\n# mine\n")
}

test "XDG_CONFIG_HOME comes before HOME, unless it's empty" {
  run_as_written()
  (config, folder) = each(("config", "config"), ("", "home/.config"))
  Env.vars["XDG_CONFIG_HOME"] = config
  Stdin.after(1s, "\ta# mine\r")
  Stdin.after(2s, "\x03")
  expect main() == 130 and Fs.files.keys() == ["{folder}/finnish-endings/stock.txt"]
}

test "with no config folder, a file has to be named" {
  Env.vars.clear()
  expect main() == 2 and Stdout.out.is_empty() and Terminal.mode is :normal
  expect Log.lines == ["endings: HOME: it isn't set, so name a file for the stock"]
}

test "a folder that's named as the stock is refused before the screen is taken over" {
  run_as_written()
  io.make_folders("words")
  Env.arguments = ["words"]
  expect main() == 1 and Stdout.out.is_empty() and Terminal.mode is :normal
  expect Log.lines == ["endings: can't read the stock: \"words\": it's a folder"]
}

test "a stock that won't load is reported by its line" {
  run_as_written()
  Fs.files["mine.txt"] = copy "{own_stock}noun Nalle | Teddy".bytes
  Env.arguments = ["mine.txt"]
  expect main() == 1 and Log.lines.any(line => line.contains("mine.txt: line 4: "))
}

test "a line that was saved as Latin-1 is reported by its number" {
  run_as_written()
  latin1_umlaut: List<u8> = [0xe4]
  Fs.files["mine.txt"] = concat([own_stock, "noun k", latin1_umlaut, "si | hand"])
  Env.arguments = ["mine.txt"]
  expect main() == 1 and Log.lines.any(line => line.contains("mine.txt: line 4: "))
}

test "the chosen ending is asked first, with or without a named file" {
  run_as_written()
  Fs.files["mine.txt"] = copy built_in().bytes
  Env.arguments = each("--only partitive", "--only partitive mine.txt", "mine.txt --only=partitive")
    .words()
    .map(word => Text(word))
  Stdin.after(1s, "\x1b")
  expect main() == 0
  expect Stdout.out.contains("Only: partitive") and Stdout.out.contains("some of the ")
}

const older_endings =
  "inessive, elative, illative, adessive, ablative, allative, genitive, essive, translative"

test "a name that's empty or unknown is refused before the screen is taken over" {
  run_as_written()
  (names, problem) = each(
    ("dative", "\"dative\" isn't an ending"),
    ("inessive,", "a name is empty"),
    ("", "a name is empty"),
  )
  Env.arguments = ["--only", names]
  expect main() == 2 and Stdout.out.is_empty() and Terminal.mode is :normal
  expect Log.lines
    == ["endings: --only: {problem}. The stock's endings are {older_endings}, partitive"]
}

test "the names are those of the stock that was loaded" {
  run_as_written()
  Fs.files["older.txt"] = copy older_text.bytes
  Env.arguments = ["--only", "partitive", "older.txt"]
  expect main() == 2 and Stdout.out.is_empty()
  problem = "\"partitive\" isn't an ending"
  expect Log.lines == ["endings: --only: {problem}. The stock's endings are {older_endings}"]
}

test "the choice isn't saved with an edit, and is gone at the next run" {
  run_as_written()
  Env.arguments = ["--only", "essive"]
  Stdin.after(1s, "\t\x1b[Fanoun työ | work\r")
  Stdin.after(2s, "\x03")
  expect main() == 130 and Stdout.out.contains("Only: essive")
  expect Fs.files["home/.config/finnish-endings/stock.txt"] == "{built_in()}noun työ | work\n"

  Env.arguments = []
  Stdout.out.clear()
  Stdin.after(1s, "\x1b")
  expect main() == 0 and Stdout.out.contains("0 of 0 right") and not Stdout.out.contains("Only:")
}

test "the help describes --only" {
  run_as_written()
  Env.arguments = ["--help"]
  _ = cli.read<Options>("endings", prints_help: false) catch e {
    expect e.help.any(line => "{line}".contains("--only NAMES"))
    return
  }

  panic("it didn't ask for help")
}
