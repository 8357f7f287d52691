// These tests run the real main on a simulated machine.
import server/scenarios { CommandResult, run_command, start_command, write_file }

const chain = """
  statuses: sent failed delivered
  failed supersedes sent
  delivered supersedes failed
  """

fn with_tool(scene: fn()) {
  scenarios.run(main, autostart: false, files: [("chain", chain)], scene)
}

test "check prints each pair's combination" with scenarios {
  with_tool(() => {
    expect run_command("check chain") == CommandResult {
      stdout: """
        Every pair of statuses has one combination.

        status     means      with:  sent       failed     delivered
        sent       pending           sent       failed     delivered
        failed     failed            failed     failed     delivered
        delivered  delivered         delivered  delivered  delivered

        """,
    }
  })
}

test "an unusable definition exits with 1, and names the pair" with scenarios {
  with_tool(() => {
    write_file(
      "fork",
      "statuses: sent failed delivered\nfailed supersedes sent\ndelivered supersedes sent",
    )
    expect run_command("check fork") == CommandResult {
      exit_code: 1,
      stderr: "receipts: refused: failed and delivered have no single combination: no status covers both\n",
    }
  })
}

test "a warning goes to standard error, and doesn't stop the command" with scenarios {
  with_tool(() => {
    write_file("lone", "statuses: sent")
    ran = run_command("check lone")
    expect ran.exit_code == 0 and ran.stdout.starts_with("Every pair")
    expect ran.stderr
      == "receipts: warning: no status means delivered, so no message ever will be\n"
  })
}

test "a file that's missing or has a mistake exits with 2" with scenarios {
  with_tool(() => {
    write_file("typo", "statuses: sent\nsent supersedes queued")
    expect run_command("check typo") == CommandResult {
      exit_code: 2,
      stderr: "receipts: typo:2: the status queued hasn't been declared\n",
    }

    expect run_command("check x")
      == CommandResult { exit_code: 2, stderr: "receipts: x: no such file or folder\n" }
  })
}

test "a reader that goes away ends the tool with 141" with scenarios {
  with_tool(() => {
    process = start_command("check chain")
    process.close_output()
    expect process.wait_for_exit(1m) == 141
  })
}
