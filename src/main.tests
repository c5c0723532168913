// Helpers for the tests in src/command/, which run the real main on a simulated machine.
import server/scenarios { run_command }

pub fn with_tool(scene: fn()) { scenarios.run(main, autostart: false, scene) }

// Checks that nothing is printed but one line of error, which names the option.
pub fn expect_refusal(arguments: Str, option: Str) {
  result = run_command(arguments)
  expect result.exit_code == 2 and result.stdout == ""
  expect result.stderr.lines().size == 1 and result.stderr.contains(option)
}

// Returns every sort that the program reads, as it's typed.
pub fn all_sorts() -> List<Text> { Sort.all.map(sort => sort.name.replace("_", "-")) }
