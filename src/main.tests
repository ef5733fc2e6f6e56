// These tests run the real main on a simulated machine.
import server/scenarios { CommandResult, read_file, run_command, write_file }

fn with_tool(scene: fn()) {
  files = [("terms", "\u{feff}let rate = $2.50\r\n"), ("job", "print \"Due:\", rate * 1000")]
  scenarios.run(main, autostart: false, files: files.map(x => (x.0, x.1.bytes)), scene)
}

test "files run in order, as one script" with scenarios {
  with_tool(() => {
    expect run_command("terms job") == CommandResult { stdout: "Due: $2,500.00\n" }
    expect run_command("job terms")
      == CommandResult { exit_code: 1, stderr: "job:1: `rate` isn't defined\n" }
  })
}

test "a script with a mistake prints nothing but the mistake" with scenarios {
  with_tool(() => {
    write_file("bad", "print 1\nprint 1 / 0\n")
    expect run_command("terms job bad")
      == CommandResult { exit_code: 1, stderr: "bad:2: this divides by zero\n" }
  })
}

test "a wrong command line, or a file that can't be read, exits with 2" with scenarios {
  with_tool(() => {
    expect run_command("x")
      == CommandResult { exit_code: 2, stderr: "stretch: \"x\": no such file or folder\n" }
    expect run_command("").exit_code == 2
    expect run_command("--help").stdout.contains("usage")
  })
}

const example: [(Str, [u8])] = embed "../examples/cedar-creek/"

test "the example prints the report that's kept beside it" with scenarios {
  scenarios.run(main, autostart: false, files: example, () => {
    expected = read_file("report.txt") else panic("the example has a report")
    expect run_command("terms.stretch owners.stretch parcels.csv agreements.csv")
      == CommandResult { stdout: expected }
  })
}
