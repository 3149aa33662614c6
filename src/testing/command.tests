// Runs the real main on a simulated machine. A test that uses these needs `with scenarios`.
import server/scenarios { CommandResult, run_command }
import ../main

pub fn with_tool(scene: fn()) { scenarios.run(main.main, autostart: false, scene) }

pub fn expect_report(chart: [u8], report: Str, exit_code: Int = 0) {
  with_tool(() => {
    expect run_command("", input: chart) == CommandResult { exit_code, stdout: report }
  })
}

pub fn expect_refusal(chart: Str, first_line: Str) {
  with_tool(() => {
    run = run_command("", input: chart)
    expect run.exit_code == 3 and run.stdout.is_empty()
    expect run.stderr.lines()[0] == first_line
  })
}
