// What the tests in this folder share. They run the real main on a simulated machine.
import server/scenarios { CommandResult, run_command, write_file }
import ../main

pub fn with_tool(scene: fn()) { scenarios.run(main.main, autostart: false, scene) }

// Runs `check` on the file s.txt.
pub fn run_check(statuses: Str) -> CommandResult {
  write_file("s.txt", statuses)
  run_command("check s.txt")
}

// Runs a command on the files s.txt and r.txt.
pub fn run_on(command: Str, statuses: Str, receipts: [u8], options: Str = "") -> CommandResult {
  write_file("s.txt", statuses)
  write_file("r.txt", receipts)
  run_command("{command} s.txt r.txt {options}")
}

pub fn refusal(reason: Str) -> CommandResult {
  CommandResult { exit_code: 1, stderr: "receipts: refused: {reason}\n" }
}

pub fn bad_input(message: Str) -> CommandResult {
  CommandResult { exit_code: 2, stderr: "receipts: {message}\n" }
}

pub fn warned(texts: [Text]) -> Text { texts.map(text => "receipts: warning: {text}\n").join("") }

pub const chain = """
  statuses: sent failed delivered
  failed supersedes sent
  delivered supersedes failed
  """

pub const with_read = """
  statuses: sent failed delivered read
  failed supersedes sent
  delivered supersedes failed
  read supersedes delivered
  read means delivered
  """

pub const three_regions = """
  regions: eu us ap
  eu invoice 1/2 1 delivered
  us invoice 2/2 1 failed
  ap invoice 2/2 2 sent
  ap invoice 2/2 2 delivered
  us offer 1/1 1 failed
  eu offer 1/1 1 sent

  """
