// These tests run the real main on a fake terminal. Time is simulated, so waiting takes no time.
import sockets { FakeSignals }
import system { FakeDisk, FakeEnv, FakeLog, FakeStdin, FakeStdout }
import unix { FakeTerminal }
import ./fixtures { sample_lots, sample_transfers }

fn disk_with_sample() -> FakeDisk {
  var disk = FakeDisk.new()
  disk.files["lots.csv"] = copy sample_lots.bytes
  disk.files["transfers.csv"] = copy sample_transfers.bytes
  disk
}

with Env = FakeEnv { vars: Map(), arguments: ["lots.csv", "transfers.csv"] },
  Fs, Disk, FileInfo, FileControl = disk_with_sample(),
  Log = FakeLog.new(),
  Signals = FakeSignals.new(),
  Stdin = FakeStdin { input: [], stays_open: true },
  Stdout, Console = FakeStdout.new(),
  Terminal = FakeTerminal.new()

test "q quits, and the terminal is put back" {
  // If the q were lost, the program would rightly keep running.
  run_as_written()
  Stdin.after(2s, "q")
  expect main() == 0 and Terminal.mode is :normal
  expect Stdout.out.contains("Y-101")
}

test "Ctrl-C isn't a success" {
  run_as_written()
  Stdin.after(1s, "\x03")
  expect main() == 130
}

test "the terminal is put back after SIGTERM" {
  run_as_written()  // If the signal were lost, the program would rightly keep running.
  Signals.after(1s, :term)
  _ = main()
  expect Terminal.mode is :normal and Signals.exit_signal == :term
}

test "it says so if there's no terminal" {
  Terminal.attached = false
  expect main() == 1 and Log.lines.any(line => line.contains("can't use the terminal"))
}

test "a mistake in the records is reported with its file and line" {
  Fs.files["transfers.csv"] = copy "from,to,kg\nY-101,R-999,5".bytes
  expect main() == 1
  expect Log.lines == [`towel-tracer: "transfers.csv", line 2: there's no lot called "R-999"`]
}

test "a loop is reported with its file and line" {
  Fs.files["transfers.csv"] = copy "from,to,kg\nD-301,D-302,5\nD-302,D-301,5".bytes
  expect main() == 1
  expect Log.lines == [
    `towel-tracer: "transfers.csv", line 3: this transfer is on a loop (D-302 → D-301 → D-302): `
      + "give the reworked lot a new name",
  ]
}

test "a mistake in the lots names that file" {
  Fs.files["lots.csv"] = copy "lot,stage,kg,customer\nY,yarn,1,\nY,yarn,1,".bytes
  expect main() == 1
  expect Log.lines == [`towel-tracer: "lots.csv", line 3: Y is listed twice`]
}

test "marking and printing leave the records as they were" {
  run_as_written()
  Stdin.after(1s, "/401\rbsapp")
  Stdin.after(2s, "q")
  expect main() == 0
  expect Fs.files["lots.csv"] == sample_lots and Fs.files["transfers.csv"] == sample_transfers
  expect Fs.files.keys().sorted()
    == ["affected-D-301.2.txt", "affected-D-301.txt", "lots.csv", "transfers.csv"]
}

test "a missing file is reported" {
  _ = Fs.files.swap_remove("lots.csv")
  expect main() == 1
  expect Log.lines == [`towel-tracer: can't read "lots.csv": no such file or folder`]
}

test "a file that isn't UTF-8 is refused, with no line" {
  // Windows-1252 has one byte for the ô.
  row = concat(["C-408,carton,46,H", [u8(0xf4)], "tel Alpin"])
  Fs.files["lots.csv"] = sample_lots.bytes.replace("C-408,carton,46,Alpine Spa", row)
  expect main() == 1
  expect Log.lines == [`towel-tracer: can't read "lots.csv": it isn't UTF-8 text`]
}

// A terminal sends Alt and a key as Esc and that key, with no pause between them.
test "moving back a word in the search box doesn't mark the carton bad" {
  run_as_written()
  Stdin.after(1s, "/C-406")
  Stdin.after(2s, "\x1bb")
  Stdin.after(3s, "\r/D-303\rapq")
  expect main() == 0
  expect io.read_text("affected-D-303.txt").contains("C-406    46 kg  good  Alpine Spa")
}

// These end in the search box, on a carton in the list, and on the page after a carton's.
const places: List<Text> = ["/C-406", "/C-407\r", "/C-406\r\r\x1b[D"]

test "no letter is a command while Alt is held" {
  run_as_written()
  Stdin.after(1s, each(places))
  Stdin.after(2s, "\x1b{each("abcdefghijklmnopqrstuvwxyz".char_list())}")
  Stdin.after(3s, "\r/D-303\rapq")
  expect main() == 0
  expect Fs.files.keys().sorted() == ["affected-D-303.txt", "lots.csv", "transfers.csv"]
  expect io.read_text("affected-D-303.txt").lines()[4..]
    == ["C-406    46 kg  good  Alpine Spa", "C-407    46 kg        Linen & Co"]
}
