// Runs the real main on a simulated machine, for other modules' tests.
import server/scenarios { CommandResult, run_command, write_file }
import ./main

// Inspects a banner that has these text files, and other files of these sizes. `limits` and
// `weights` are the contents of the two JSON files.
pub fn inspected(
  texts: [(Str, Str)],
  sizes: [(Str, Size)],
  limits: Str,
  weights: Str? = none,
  arguments: Str = "ad --limits limits.json",
) -> CommandResult {
  var run = CommandResult {}
  scenarios.run(main.main, autostart: false, () => {
    for (path, text) in texts { write_file("ad/{path}", text) }
    for (path, size) in sizes { write_file("ad/{path}", path.repeat(size).first_bytes(size)) }
    write_file("limits.json", limits)
    if weights is some(text) { write_file("weights.json", text) }
    run = run_command(arguments + if weights is none { "" } else { " --weights weights.json" })
  })

  run
}
