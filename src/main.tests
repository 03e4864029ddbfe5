// These tests run the real main on a fake terminal. Time is simulated, so waiting takes no time.
import sockets { FakeSignals }
import system { FakeDisk, FakeEnv, FakeLog, FakeStdin, FakeStdout }
import unix { FakeTerminal }
import ./fixtures { example_file, example_sheet, file_with_notes, heading }

fn disk_with_inventory() -> FakeDisk {
  var disk = FakeDisk.new()
  disk.files["bin.csv"] = concat([heading, "gear,12,20DP,8mm,1\ngear,60,20DP,1/2 hex,1\n"])
  disk
}

with Env = FakeEnv { vars: Map(), arguments: ["bin.csv"] },
  Fs, Disk = disk_with_inventory(),
  Log = FakeLog.new(),
  Signals = FakeSignals.new(),
  Stdin = FakeStdin { input: [], stays_open: true },
  Stdout, Console = FakeStdout.new(),
  Terminal = FakeTerminal.new()

test "q quits, and the terminal is put back" {
  // If the q were lost, the program would rightly keep running.
  run_as_written()
  Stdin.after(1s, "5\r")
  Stdin.after(2s, "q")
  expect main() == 0 and Terminal.mode is :normal
  expect Stdout.out.contains("exact")
}

test "the example prints the sheet that README.md shows" {
  run_as_written()
  Fs.files["bin.csv"] = copy example_file
  Stdin.after(1s, "60\rp")
  expect main() == 0 and Console.print.calls.map(call => call.args.t).join("\n") == example_sheet
}

test "Ctrl-C isn't a success" {
  run_as_written()
  Stdin.after(1s, "\x03")
  expect main() == 130
}

test "the terminal is put back after SIGTERM" {
  run_as_written()  // If the signal were lost, the program would rightly keep running.
  Signals.after(1s, :term)
  _ = main()
  expect Terminal.mode is :normal and Signals.exit_signal == :term
}

test "it says so if there's no terminal" {
  Terminal.attached = false
  expect main() == 1 and Log.lines.any(line => line.contains("can't use the terminal"))
}

test "it says so if the inventory is missing" {
  Fs.files.clear()
  expect main() == 1
  expect Log.lines == [`gearbox: can't read the inventory: "bin.csv": no such file or folder`]
}

test "a mistake in the inventory is reported by its line, before the screen opens" {
  Fs.files["bin.csv"] = concat([heading, "gear,12,20DP,hex,1\nbelt,60,5mm,hex,1\n"])
  expect main() == 1 and Stdout.out.is_empty()
  expect Log.lines
    == ["gearbox: can't read the inventory: line 3: the kind has to be gear or sprocket"]
}

test "a file is read even if its notes are full of another separator" {
  run_as_written()
  (separator, in_notes) = each((";", ","), (",", ";"), ("\t", ","))
  cells = file_with_notes.split(';').map(cell => cell.replace(",", in_notes))
  Fs.files["bin.csv"] = concat([cells.join(separator)])
  Stdin.after(1s, "5\rp")
  expect main() == 0 and Stdout.out.contains("2 kinds of part on hand")
  expect Console.print.calls[0].args.t == "Ratio      5:1, exactly the target"
  expect Console.print.calls[2].args.t.contains("12T (8 mm) drives 60T (8 mm)")
}

test "a mistake among such notes is reported by its own line" {
  Fs.files["bin.csv"] = concat([file_with_notes.replace("60", "sixty")])
  message = "line 4: teeth has to be a whole number from 3 to 10000"
  expect main() == 1 and Log.lines == ["gearbox: can't read the inventory: {message}"]
}

test "a file that isn't UTF-8 is reported by its line" {
  degree_sign: [u8; 1] = [0xb0]  // in Windows-1252
  Fs.files["bin.csv"] = concat([
    "kind,teeth,size,hole,count,note\ngear,12,20DP,hex,1,\ngear,60,20DP,hex,1,14.5",
    degree_sign,
    "\n",
  ])
  expect main() == 1
  expect Log.lines == [
    "gearbox: can't read the inventory: line 3: the text isn't UTF-8, so save the file as UTF-8",
  ]
}

test "broken CSV is reported like any other mistake" {
  start = heading + "gear,12,20DP,hex,1\n"
  (text, message) = each(
    (start + "gear,60,20DP,hex\n", "line 3: the row has to have as many cells as the heading"),
    (start + "gear,60,20DP,\"hex,1\n", "line 3: a quote isn't closed"),
    (start + "gear,60,20DP,hex,1\r", "line 3: a line has to end in LF or CR LF, and not CR alone"),
    ("count," + start, "line 1: two columns have the same name"),
  )
  Fs.files["bin.csv"] = concat([text])
  expect main() == 1 and Log.lines == ["gearbox: can't read the inventory: {message}"]
}

test "a line of spaces is a mistake, but an empty line isn't" {
  run_as_written()
  (above, below) = (heading + "gear,12,20DP,hex,1\n", "\ngear,60,20DP,hex,1\n")
  Fs.files["bin.csv"] = concat([above, "   ", below])
  message = "line 3: the row has to have as many cells as the heading"
  expect main() == 1 and Log.lines == ["gearbox: can't read the inventory: {message}"]

  Fs.files["bin.csv"] = concat([above, below])
  Stdin.after(1s, "5\rq")
  expect main() == 0 and Stdout.out.contains("2 kinds of part on hand")
}

test "a file with no part's row is refused" {
  Fs.files["bin.csv"] = concat([
    each("kind,teeth,size,hole,count,\"note\ngear,12,20DP,1/2\",2\n", heading, "{heading}\n,,,,\n"),
  ])
  Terminal.attached = false  // Otherwise a file that's accepted would wait for keys.
  expect main() == 1
  expect Log.lines
    == ["gearbox: can't read the inventory: line 1: the file lists no parts below its heading"]
}

test "a file whose only part has a count of 0 opens the picker" {
  run_as_written()
  Fs.files["bin.csv"] = concat([heading, "gear,12,20DP,8mm,0\n"])
  Stdin.after(1s, "5\rq")
  expect main() == 0 and Stdout.out.contains("0 kinds of part on hand")
}

test "p prints the selection after the screen has closed, even if the output is redirected" {
  run_as_written()
  Terminal.has_piped_output = each(false, true)
  Stdin.after(1s, "5\r\x1b[Bp")
  expect main() == 0 and Terminal.mode is :normal

  printed = """
    Ratio      1:5, -96% from the target of 5:1
    Direction  the output turns the opposite way to the motor
    Stage 1    20DP gears: 60T (1/2 hex) drives 12T (8 mm), 1:5
               shafts 1.800 in (45.72 mm) apart
    """
  expect Stdout.out.ends_with("{printed}\n")
}

test "keys that arrive along with p don't change what's printed" {
  run_as_written()
  Stdin.after(1s, "5\rp" + each("\x1b[Bp", "t0.2\rp", "q"))
  expect main() == 0 and Console.print.calls.size == 4
  expect Console.print.calls[0].args.t == "Ratio      5:1, exactly the target"
}

test "neither q nor Ctrl-C prints a sheet, even if p comes straight after" {
  run_as_written()
  (key, exit_code) = each(("q", 0), ("\x03", 130))
  Stdin.after(1s, "5\r{key}p")
  expect main() == exit_code and Console.print never called
}
