// These tests run the real main on a simulated machine.
import server/scenarios { run_command }

test "a seed chooses the town, and has to be a number" with scenarios {
  scenarios.run(main, autostart: false, () => {
    expect run_command("--seed 7").stdout.contains("The mine")
    expect run_command("--seed 7") == run_command("--seed 7")
    expect run_command("--seed 7") != run_command("--seed 8")
    expect run_command("--seed seven").exit_code == 2
  })
}
