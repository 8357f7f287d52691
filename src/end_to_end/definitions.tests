// Definitions that are accepted, refused or warned about.
import server/scenarios { CommandResult }
import ./tool { chain, refusal, run_check, run_on, warned, with_tool }

test "check prints each pair's combination" with scenarios {
  with_tool(() => {
    expect run_check(chain) == CommandResult {
      stdout: """
        Every pair of statuses has one combination.

        status     means      with:  sent       failed     delivered
        sent       pending           sent       failed     delivered
        failed     failed            failed     failed     delivered
        delivered  delivered         delivered  delivered  delivered

        """,
    }
  })
}

test "an unusable definition exits with 1, and names the pair" with scenarios {
  with_tool(() => {
    fork = "statuses: sent failed delivered\nfailed supersedes sent\ndelivered supersedes sent"
    expect run_check(fork)
      == refusal("failed and delivered have no single combination: no status covers both")
  })
}

test "a refusal names the first pair that nothing covers" with scenarios {
  statuses = """
    statuses: sent failed expired delivered
    failed supersedes sent
    expired supersedes sent
    delivered supersedes failed

    """
  with_tool(() => {
    expect run_check(statuses)
      == refusal("failed and expired have no single combination: no status covers both")
  })
}

test "a refusal names two covers of a pair, if neither is the least" with scenarios {
  statuses = """
    statuses: sent failed delivered disputed refunded settled
    failed supersedes sent
    delivered supersedes sent
    disputed supersedes failed delivered
    refunded supersedes failed delivered
    settled supersedes disputed refunded

    """
  why = "disputed and refunded cover both, and neither is below the other"
  with_tool(() => {
    expect run_on("merge", statuses, "regions: eu\neu a 1/1 1 sent\n")
      == refusal("failed and delivered have no single combination: {why}")
  })
}

test "a refusal names the step that closes the first circle" with scenarios {
  statuses = """
    statuses: sent failed delivered
    failed supersedes sent
    delivered supersedes failed
    sent supersedes delivered
    failed supersedes failed

    """
  with_tool(() => {
    expect run_on("simulate", statuses, "regions: eu\neu a 1/1 1 sent\n")
      == refusal("sent and delivered supersede each other")
  })
}

test "a warning goes to standard error, and doesn't stop the command" with scenarios {
  with_tool(() => {
    ran = run_check("statuses: sent")
    expect ran.exit_code == 0 and ran.stdout.starts_with("Every pair")
    expect ran.stderr
      == "receipts: warning: no status means delivered, so no message ever will be\n"
  })
}

test "a definition that can deliver nothing still gets its whole table" with scenarios {
  statuses = """
    statuses: sent failed expired lost
    failed supersedes sent
    expired supersedes sent
    lost supersedes failed
    lost supersedes expired
    expired means failed
    lost means failed

    """
  with_tool(() => {
    expect run_check(statuses) == CommandResult {
      stdout: """
        Every pair of statuses has one combination.

        status   means    with:  sent     failed  expired  lost
        sent     pending         sent     failed  expired  lost
        failed   failed          failed   failed  lost     lost
        expired  failed          expired  lost    expired  lost
        lost     failed          lost     lost    lost     lost

        """,
      stderr: warned(["no status means delivered, so no message ever will be"]),
    }
  })
}

test "a delivery that's meant to be taken back doesn't hide one that isn't" with scenarios {
  statuses = """
    statuses: sent delivered disputed read
    delivered supersedes sent
    read supersedes delivered
    disputed supersedes read
    """
  receipts = "regions: eu\neu a 1/1 1 delivered\neu a 1/1 1 read\n"
  with_tool(() => {
    expect run_on("merge", statuses, receipts) == CommandResult {
      stdout: "a: pending\n  part 1/1: attempt 1 read\n",
      stderr: warned([
        "disputed supersedes delivered, so a delivered message can stop being delivered",
        "read supersedes delivered, so a delivered message can stop being delivered",
      ]),
    }
  })
}

test "one pair that combines into a delivery doesn't hide another" with scenarios {
  statuses = """
    statuses: net_ack phone_ack bounced delivered
    delivered supersedes net_ack phone_ack bounced
    bounced means failed
    """
  receipts = "regions: eu\neu a 1/1 1 net_ack\neu a 1/1 1 bounced\n"
  with_tool(() => {
    risk = "combine into delivered, so a part can be delivered with no receipt that says so"
    expect run_on("merge", statuses, receipts) == CommandResult {
      stdout: "a: delivered\n  part 1/1: attempt 1 delivered\n",
      stderr: warned([
        "net_ack and phone_ack {risk}",
        "net_ack and bounced {risk}",
        "phone_ack and bounced {risk}",
      ]),
    }
  })
}

test "every command warns that failures can combine into a pending status" with scenarios {
  forgetful = """
    statuses: sent failed expired undeliverable delivered
    failed supersedes sent
    expired supersedes sent
    undeliverable supersedes failed expired
    delivered supersedes undeliverable
    expired means failed
    """
  with_tool(() => {
    receipts = "regions: eu\neu a 1/1 1 failed\neu a 1/1 1 expired\n"
    stderr = warned(["undeliverable supersedes failed, so a failed message can go back to pending"])
    expect run_on("merge", forgetful, receipts)
      == CommandResult { stdout: "a: pending\n  part 1/1: attempt 1 undeliverable\n", stderr }

    for ran in [run_check(forgetful), run_on("simulate", forgetful, receipts)] {
      expect ran.exit_code == 0 and ran.stderr == stderr
    }
  })
}
