// These tests run the real main on a simulated machine.
import server/scenarios { CommandResult, run_command }

fn with_tool(scene: fn()) { scenarios.run(main, autostart: false, scene) }

test "the toy prints its estimates and then its tones" with scenarios {
  with_tool(() => {
    result = run_command("toy --flakiness 0 upper=3 center=3 lower=3 flanks=3 edge=3")
    expect result.exit_code == 0 and result.stdout.count("estimate ") == toy.steps
    expect result.stdout.ends_with("\nfinal mode1=90.00 mode2=180.00 mode5=340.00\n")
  })
}

test "the toy falls over" with scenarios {
  with_tool(() => {
    torn = run_command("toy --flakiness 0 upper=3 center=4 lower=3 flanks=3 edge=3")
    expect torn.exit_code == 134 and not torn.stdout.contains("final")
    expect run_command("toy --flakiness 100 upper=3 center=3 lower=3 flanks=3 edge=3").exit_code
      == 1
    expect run_command("toy upper=3") == CommandResult {
      exit_code: 2,
      stderr: "platetune: the toy needs ZONE=MM for each of upper, center, lower, flanks, edge\n",
    }
  })
}
