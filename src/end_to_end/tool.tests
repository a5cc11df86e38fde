// Runs the real main on a simulated machine, for main.tests and the other tests in this folder.
import server/scenarios { CommandResult, read_file, run_command }
import ./trees { small }
import /src/main
import /src/samples

// The machine starts with two outlines, in the files "small" and "washer".
pub fn with_tool(scene: fn()) {
  scenarios.run(
    main.main,
    autostart: false,
    files: [("small", small), ("washer", samples.washer)],
    scene,
  )
}

// Runs one command on a machine of its own.
pub fn run_once(arguments: Str, input: Str) -> CommandResult {
  var result = CommandResult {}
  with_tool(() => { result = run_command(arguments, input: input) })
  result
}

pub fn page_in(folder: Str, page: Int) -> Text {
  read_file("{folder}/page-00{page}.svg") else panic("page {page} is missing")
}
