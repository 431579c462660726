// Helpers for command_*.tests, which run the real main on a simulated machine.
import server/scenarios { CommandResult, run_command }

pub const too_far = "reachable, but the memory limit was reached before a shortest recipe was found"

// The scene can run any number of commands.
pub fn with_command(scene: fn()) { scenarios.run(main, autostart: false, scene) }

pub fn expect_output(arguments: Str, check: fn(Str) -> Bool) {
  with_command(() => {
    outcome = run_command(arguments)
    expect outcome.exit_code == 0 and outcome.stderr == ""
    expect check(outcome.stdout)
  })
}

pub fn expect_refusal(arguments: Str, message: Str) {
  with_command(() => {
    expect run_command(arguments)
      == CommandResult { exit_code: 2, stderr: "permgroup: {message}\n" }
  })
}

// Point p is called labels[p].
pub fn as_cycles(labels: [Int], images: [Int]) -> Text {
  var text = "", seen = Set<Int>()
  for start, image in images {
    if image == start or seen.has(start) { continue }
    var cycle = List<Text>(), point = start
    while not seen.has(point) {
      seen.add(point)
      cycle.push("{labels[point]}")
      point = images[point]
    }

    text.add("({cycle.join(" ")})")
  }

  if text.is_empty() { "()" } else { text }
}
