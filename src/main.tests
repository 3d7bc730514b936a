// How the program starts and ends. The other tests of the whole program are in end_to_end/.
import sockets { FakeSignals }
import system { FakeDisk, FakeEnv, FakeLog, FakeStdin, FakeStdout }
import unix { FakeTerminal }
import server/scenarios { read_file, run_command }
import ./samples { two_tests }
import ./end_to_end/machine { class_file, is_untouched, on_machine, open_class, open_window }

test "Ctrl-C isn't a success" with scenarios {
  on_machine(() => {
    window = open_window()
    window.type_text("\x03")
    expect window.wait_for_exit(5s) == 130 and read_file(class_file) is none
  })
}

test "Ctrl-C drops points that are half typed" with scenarios {
  on_machine(() => {
    window = open_class(two_tests())
    window.type_text("9\x03")
    expect window.wait_for_exit(5s) == 130 and is_untouched(two_tests())
  })
}

test "it says so if there's no terminal" with scenarios {
  on_machine(() => {
    result = run_command(class_file)
    expect result.exit_code == 1 and result.stderr.contains("can't use the terminal")
  })
}

test "the terminal is put back after q, and after SIGTERM"
    with Env = FakeEnv { vars: Map(), arguments: [class_file] },
      Fs, Disk, FileInfo, FileControl = FakeDisk.new(),
      Log = FakeLog.new(),
      Signals = FakeSignals.new(),
      Stdin = FakeStdin { input: [], stays_open: true },
      Stdout, Console = FakeStdout.new(),
      Terminal = FakeTerminal.new() {
  run_as_written()  // If the key or the signal were lost, the program would rightly keep running.
  Stdin.after(1s, "q")
  expect main() == 0 and Terminal.mode is :normal

  Signals.after(1s, :term)
  _ = main()
  expect Terminal.mode is :normal and Signals.exit_signal == :term
}

expect class_name("classes/Algebra 1.json") == "Algebra 1"
