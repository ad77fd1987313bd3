// These tests run the real main on a simulated machine.
import server/scenarios { CommandResult, run_command }

test "a seed chooses the town, and has to be a number" with scenarios {
  scenarios.run(main, autostart: false, () => {
    expect run_command("--seed 7").stdout.contains("The mine")
    expect run_command("--seed 7") == run_command("--seed 7")
    expect run_command("--seed 7") != run_command("--seed 8")
    expect run_command("--seed seven").exit_code == 2
  })
}

test "each line is answered, until quit or the end of the input" with scenarios {
  scenarios.run(main, autostart: false, () => {
    var session = Session.new(7)
    expected = session.opening() + session.answer("read 1900")
    expect run_command("--seed 7", input: "read 1900\r\nquit\nhelp\n")
      == CommandResult { stdout: expected }
    expect run_command("--seed 7", input: "\nread 1900") == CommandResult { stdout: expected }
  })
}
