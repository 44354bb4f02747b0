// Runs the real main, and the real Go code, on a simulated machine.
import server/scenarios { CommandResult, run_command }
import ../main

pub fn with_tool(scene: fn()) { scenarios.run(main.main, autostart: false, scene) }

// Checks all that's printed for a worksheet, and the exit code. If any equations get no single
// answer, `need_a_look` says how many, as in "2 of 3".
pub fn check_key(sheet: Str, key: Str, need_a_look: Str? = none) {
  var expected = CommandResult { stdout: key }
  if need_a_look is some(count) {
    expected.exit_code = 1
    expected.stderr = "balance: equations that need a look: {count}\n"
  }

  with_tool(() => { expect run_command("", input: sheet) == expected })
}
