// What counts as a simulator's final tones.
import exec { Script }
import server/scenarios { run_command }
import ../main { Pipes, tune_command, with_tool }
import ../pty { Ptys }
import ./plans { PlanFile, Tone, Zone, top, tops, write_plan }
import ./reports { reports_in }
import ./saved { finished_flat, in_doubt, write_trials }
import ./simulators { blowing_up }

with Ptys = Pipes {}

test "a simulator that prints in bold under tmux hasn't crashed" with scenarios {
  with_tool(() => {
    write_plan(PlanFile { zones: top(2, 2), jobs: 3 })
    Exec.register("sim", Script { steps: [:stdout("\u{1b}[1mfinal\u{1b}[m\u{f} tap=100\r\n")] })
    expect run_command(tune_command).stderr
      == "trial 1  top=2.00  0.0 cents off, the best so far\nthe targets are met\n"
  })
}

test "tones are found behind a progress line, in any order and among other words" with scenarios {
  with_tool(() => {
    write_plan(PlanFile {
      tones: [Tone { name: "low", hz: 100 }, Tone { name: "high", hz: 200 }],
      zones: [
        Zone { name: "edge", min_mm: 2.8, max_mm: 2.8, mark: "e" },
        Zone { name: "center", min_mm: 3.65, max_mm: 3.65, mark: "c" },
      ],
      layout: [" e", "ece"],
      tolerance_cents: 17.25,
    })

    line = "50%\r\u{1b}[1mfinal\u{1b}[0m high=202 (converged) low=99"
    Exec.register("sim", Script { steps: [:stdout(line)] })
    result = run_command(tune_command)
    expect result.exit_code == 1 and result.stderr.ends_with("has been tried or is forbidden\n")
    expect result.stdout == """
      Thickness map, from trial 1. It MISSES the tolerance of 17.25 cents.

            2.80
       2.80 3.65 2.80

      Zone    Carve to       Allowed
      edge     2.80 mm  2.80 to 2.80
      center   3.65 mm  3.65 to 3.65

      Tone  Simulated    Target  Cents
      low     99.0 Hz  100.0 Hz  -17.4
      high   202.0 Hz  200.0 Hz  +17.2

      Trials: 1 finished, 0 cut short, 0 killed at a limit, 0 failed.
      Repeatable crashes: 0.

      """
  })
}

test "a plate whose simulation blew up after its final line isn't the one to carve" with scenarios {
  with_tool(() => {
    write_plan(PlanFile { zones: top(2, 4), jobs: 1, first_plates: tops([2, 3]) })
    Exec.register("sim", Script {
      steps: [:stdout("final tap=nan\nfinal tap=100\nfinal mesh saved\n")],
    })

    Exec.register("sim", blowing_up(), ["top=2.00"])
    result = run_command(tune_command)
    expect result.exit_code == 0 and result.stdout.starts_with("Thickness map, from trial 3. Every")
    expect result.stdout.contains("top    3.00 mm")
      and result.stdout.ends_with("2 failed.\nRepeatable crashes: 1.\n")
    expect reports_in(result.stderr)[0]
      == "trial 1  top=2.00  failed (no final tones: final tap=nan)"
  })
}

test "a check that blows up doesn't pass" with scenarios {
  with_tool(() => {
    write_plan(PlanFile { zones: top(2, 2.1), max_trials: 2, max_rechecks: 0 })
    write_trials([finished_flat(200), in_doubt(210)])
    Exec.register("sim", blowing_up())
    expect run_command(tune_command).stderr
      .ends_with("down: failed (no final tones: final tap=nan)\n")
  })
}
