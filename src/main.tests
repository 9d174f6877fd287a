// A simulated child has no extra descriptors, so the scripts in test/ try the runs that start one.
import exec
import server/scenarios { CommandResult, run_command }

test "a window and a command are required" with scenarios {
  scenarios.run(main, autostart: false, () => {
    for arguments in ["migrate", "--window 1h", "--window 0s migrate", "--window 60 migrate"] {
      expect run_command(arguments).exit_code == 2
    }

    expect Exec.calls.is_empty() and run_command("--help").stdout.contains("--window TIME")
  })
}

test "a command that can't be started is named" with scenarios {
  scenarios.run(main, autostart: false, () => {
    Exec.only_scripts = true
    expect run_command("--window 1h migrate --all") == CommandResult {
      exit_code: 2,
      stderr: "safepoint: can't start migrate: no such file or folder\n",
    }
  })
}
