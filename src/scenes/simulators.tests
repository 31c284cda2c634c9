// What a scene's simulator may do, and how it was started.
import exec { Script, ScriptStep }

// Prints an estimate every 100 ms, and then the same frequency as its final one.
pub fn steady(hertz: Int, estimates: Int = 4) -> Script {
  var steps = List<ScriptStep>()
  for _ in 0..estimates {
    steps.extend([:sleep(100ms), :stdout("estimate tap={hertz}\r\n")])
  }

  steps.push(:stdout("final tap={hertz}\r\n"))
  Script { steps }
}

// It sits at 150 Hz for a second, and then jumps to its final frequency.
pub fn slow_starter(hertz: Int) -> Script {
  sitting = steady(150, estimates: 10).steps[..20]
  Script { steps: sitting + steady(hertz, estimates: 1).steps }
}

// It looks perfect until it falls over.
pub fn crashing() -> Script { Script { ..steady(100), code: 3 } }

// It fails as a simulator does when its license server is down.
pub fn unlicensed(after: Duration = 100ms) -> Script {
  Script { steps: [:sleep(after), :stderr("no license\n")], code: 1 }
}

pub fn blowing_up() -> Script {
  Script { steps: [:stdout("final tap=100\nfinal tap=nan\n")] }
}

pub fn hanging() -> Script {
  Script { steps: [:stdout("final tap=100\r\n"), :sleep(24h)], ignores_signals: true }
}

pub fn starts_of(calls: [List<Text>], plate: Str) -> Int {
  calls.count(words => words == ["sim", plate])
}
