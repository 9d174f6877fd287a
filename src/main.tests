// A simulated child has no extra descriptors, so the scripts in test/ try the runs that start one.
import exec
import server/scenarios { CommandResult, read_file, run_command }

test "a window and a command are required" with scenarios {
  scenarios.run(main, autostart: false, () => {
    for arguments in [
      "migrate",
      "--window 1h",
      "--window 0s migrate",
      "--window 60 migrate",
      "--window 1h --inspected migrate",
    ] {
      expect run_command(arguments).exit_code == 2
    }

    expect Exec.calls.is_empty() and run_command("--help").stdout.contains("--window TIME")
  })
}

test "--kill-after needs a time above zero" with scenarios {
  scenarios.run(main, autostart: false, () => {
    for time in ["0s", "-1s", "60", "soon"] {
      result = run_command("--window 1m --kill-after {time} echo started")
      expect result.exit_code == 2 and result.stdout == "" and result.stderr.contains("kill-after")
    }

    expect Exec.calls.is_empty() and run_command("--help").stdout.contains("--kill-after TIME")
  })
}

test "a command that can't be started is named" with scenarios {
  scenarios.run(main, autostart: false, () => {
    Exec.only_scripts = true
    Exec.register("/proc/self/exe", exec.Script { steps: [] })  // the relays
    expect run_command("--window 1h migrate --all") == CommandResult {
      exit_code: 2,
      stderr: "safepoint: can't start migrate: no such file or folder\n",
    }
  })
}

test "the command isn't started without its relays" with scenarios {
  scenarios.run(main, autostart: false, () => {
    Exec.only_scripts = true
    result = run_command("--window 1h migrate")
    expect result.exit_code == 2 and result.stderr.contains("its output can't be relayed")
    expect not Exec.calls.has(["migrate"])
  })
}

const died_inside = "safepoint journal 1\n" + `{"sections":["tables","users"]}` + "\n"

test "nothing starts while the journal has an unfinished section" with scenarios {
  scenarios.run(main, autostart: false, files: [("log", died_inside)], () => {
    result = run_command("--window 1h --journal log migrate")
    expect result.exit_code == 4 and result.stderr.contains("protected section tables > users")
    expect Exec.calls.is_empty() and read_file("log") == died_inside
  })
}

test "nothing starts if the journal can't be read" with scenarios {
  scenarios.run(
    main,
    autostart: false,
    files: [("notes", "hello"), ("log", died_inside + "?\n")],
    () => {
      expect run_command("--window 1h --journal notes migrate")
        == CommandResult { exit_code: 2, stderr: "safepoint: notes isn't a journal\n" }
      expect run_command("--window 1h --journal log --inspected migrate")
        == CommandResult { exit_code: 2, stderr: "safepoint: log is damaged at line 3\n" }
      expect run_command("--window 1h --journal missing/log migrate").exit_code == 2
      expect Exec.calls.is_empty()
    },
  )
}

test "a note that runs on from another line is damage, even with no newline" with scenarios {
  (lines, number): (List<Str>, Int) = each(
    (
      [`{"done":"a","sections":[]}`, `{"done":"b","sections":[]}`, `{"undone":"b"}{"undone":"a"}`],
      4,
    ),
    ([`{"sections":["swap"]}{"undone":"a"}`], 2),
  )

  contents = "safepoint journal 1\n" + lines.join("\n")
  scenarios.run(main, autostart: false, files: [("log", contents)], () => {
    expect run_command("--window 1m --journal log echo ran")
      == CommandResult { exit_code: 2, stderr: "safepoint: log is damaged at line {number}\n" }
    expect Exec.calls.is_empty() and read_file("log") == contents
  })
}

test "a note that can't be told from a torn entry isn't dropped without a word" with scenarios {
  scenarios.run(main, autostart: false, files: [("log", died_inside + `{"undone":"a"`)], () => {
    result = run_command("--window 1h --journal log migrate")
    expect result.stderr.lines()[0]
      == `safepoint: dropping the journal's unfinished last line: {"undone":"a"`
    expect result.exit_code == 4 and read_file("log") == died_inside
    expect not run_command("--window 1h --journal log migrate").stderr.contains("dropping")
  })
}

test "an inspection names a step that the command may have undone unheard" with scenarios {
  lines: List<Str> = [
    "safepoint journal 1",
    `{"sections":["cutover"]}`,
    `{"done":"create","sections":["cutover"]}`,
    `{"done":"copy","sec`,
  ]
  scenarios.run(main, autostart: false, files: [("log", lines.join("\n"))], () => {
    result = run_command("--window 1m --journal log echo ran")
    expect result.exit_code == 4 and Exec.calls.is_empty()
    expect result.stderr.lines().filter(line => line.contains("check:"))
      == ["  check: create, which the journal has as done"]
  })
}
