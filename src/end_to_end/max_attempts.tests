// What `--max-attempts` refuses, and the failures that it makes final.
import server/scenarios { CommandResult }
import ../samples
import ./tool { bad_input, chain, run_on, warned, with_tool }

const with_rejected = """
  statuses: sent delivered failed rejected
  delivered supersedes sent
  failed supersedes sent
  rejected supersedes delivered
  rejected supersedes failed
  rejected means failed
  """

const rejected_warning =
  warned(["rejected supersedes delivered, so a delivered message can stop being delivered"])

const retried = """
  regions: eu us
  eu offer 1/1 1 failed
  us offer 1/1 2 failed
  eu offer 1/1 3 failed
  eu code 1/1 1 failed
  us code 1/1 2 failed

  """

test "a file with an attempt above the limit is never merged" with scenarios {
  with_tool(() => {
    options = each("--max-attempts 2", "--max-attempts 02 --final")
    expect run_on(each("merge", "simulate"), with_rejected, retried, options) == CommandResult {
      exit_code: 2,
      stderr: "{rejected_warning}receipts: r.txt:4: attempt 3 is beyond the limit of 2\n",
    }
  })
}

test "a limit that couldn't be an attempt is a bad option" with scenarios {
  with_tool(() => {
    command = each("merge", "simulate")
    for limit in ["0", "-1", "+3", "1.5", "three", "9223372036854775808"] {
      expect run_on(command, with_rejected, "regions: eu us\n", "--final --max-attempts {limit}")
        == bad_input("--max-attempts has to be a whole number, from 1 up (see --help)")
    }
  })
}

test "without --final, a limit that's kept changes no output" with scenarios {
  with_tool(() => {
    expect run_on("merge", with_rejected, retried, "--max-attempts 3") == CommandResult {
      stdout: """
        code: failed
          part 1/1: attempt 1 failed, attempt 2 failed
        offer: failed
          part 1/1: attempt 1 failed, attempt 2 failed, attempt 3 failed

        """,
      stderr: rejected_warning,
    }

    expect run_on("simulate", with_rejected, retried, "--max-attempts 3")
      == run_on("simulate", with_rejected, retried)
  })
}

test "a failure is final once its last attempt has failed" with scenarios {
  with_tool(() => {
    expect run_on("merge", with_rejected, retried, "--final --max-attempts 3") == CommandResult {
      stdout: """
        code: failed, open
          part 1/1: attempt 1 failed, attempt 2 failed
        offer: failed, final
          part 1/1: attempt 1 failed, attempt 2 failed, attempt 3 failed
        final: 0 delivered, 1 failed, 0 pending; open: 0 delivered, 1 failed, 0 pending

        """,
      stderr: rejected_warning,
    }
  })
}

test "one part that has run out of attempts is enough" with scenarios {
  receipts = """
    regions: eu us
    us offer 2/3 2 rejected
    eu offer 1/3 1 delivered
    eu offer 2/3 2 sent
    eu offer 2/3 1 failed
    us offer 2/3 1 failed

    """
  with_tool(() => {
    expect run_on("merge", with_rejected, receipts, "--final --max-attempts 2") == CommandResult {
      stdout: """
        offer: failed, final
          part 1/3: attempt 1 delivered
          part 2/3: attempt 1 failed, attempt 2 rejected
          no receipt for 1 part
        final: 0 delivered, 1 failed, 0 pending; open: 0 delivered, 0 failed, 0 pending

        """,
      stderr: rejected_warning,
    }
  })
}

test "a message that hasn't run out of attempts is final or open as before" with scenarios {
  receipts = """
    regions: eu us
    eu a 1/1 1 failed
    us a 1/1 2 delivered
    eu b 1/1 1 failed
    us b 1/1 2 sent
    eu c 1/1 1 failed
    eu d 1/2 1 failed
    eu d 1/2 2 delivered
    us d 2/2 1 failed
    closed: c

    """
  with_tool(() => {
    expect run_on("merge", with_rejected, receipts, "--final --max-attempts 2") == CommandResult {
      stdout: """
        a: delivered, open
          part 1/1: attempt 1 failed, attempt 2 delivered
          part 1 can be taken back by rejected
        b: pending, open
          part 1/1: attempt 1 failed, attempt 2 sent
        c: failed, final
          part 1/1: attempt 1 failed
        d: failed, open
          part 1/2: attempt 1 failed, attempt 2 delivered
          part 2/2: attempt 1 failed
        final: 0 delivered, 1 failed, 0 pending; open: 1 delivered, 1 failed, 1 pending

        """,
      stderr: rejected_warning,
    }
  })
}

test "a failure stays open while a late receipt within the limit could undo it" with scenarios {
  with_tool(() => {
    (statuses, earlier, late, derived) = each(
      (chain, "eu a 1/1 1 failed\n", "2 delivered", "delivered"),
      (with_rejected, "eu a 1/1 1 sent\n", "1 delivered", "delivered"),
      (with_rejected, "", "1 delivered", "delivered"),
      (samples.disputes, "eu a 1/1 1 failed\n", "2 disputed", "pending"),
    )
    receipts = "regions: eu\n{earlier}eu a 1/1 2 failed\n"
    options = "--final --max-attempts 2"
    expect run_on("merge", statuses, receipts, options).stdout.starts_with("a: failed, open\n")

    joined = run_on("merge", statuses, "{receipts}eu a 1/1 {late}\n", options)
    expect joined.stdout.starts_with("a: {derived}, ")
  })
}

test "each region calls a failure final as soon as its attempts have run out" with scenarios {
  receipts = "regions: eu us\neu offer 1/1 1 sent\nus offer 1/1 1 failed\neu code 1/1 1 sent\n"
  options = "--final --max-attempts 1 --loss 0 --repeats 0 --crashes 0 --partitions 0"
  with_tool(() => {
    expect run_on("simulate", with_rejected, receipts, options) == CommandResult {
      stdout: """
        packets: 13 sent, 0 lost at random, 0 repeated

        code: pending, open
          part 1/1: attempt 1 sent
          history:
            eu   80 ms  part 1 attempt 1  sent  -> pending
            us  160 ms  part 1 attempt 1  sent  -> pending

        offer: failed, final
          part 1/1: attempt 1 failed
          history:
            eu   40 ms  part 1 attempt 1  sent    -> pending
            eu  240 ms  part 1 attempt 1  failed  -> failed
            us   40 ms  part 1 attempt 1  failed  -> failed
          final:
            eu  240 ms  failed
            us   40 ms  failed

        All regions agree after 240 ms. The run ends after 380 ms.
        final: 0 delivered, 1 failed, 0 pending; open: 0 delivered, 0 failed, 1 pending

        """,
      stderr: rejected_warning,
    }
  })
}
