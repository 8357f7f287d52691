// What `merge` and `simulate` print without `--final`.
import server/scenarios { CommandResult }
import ./tool { bad_input, chain, run_check, run_on, three_regions, with_tool }

test "merge prints the same text for the receipts backward and repeated" with scenarios {
  with_tool(() => {
    receipts: List<Text> = [
      "eu b 3/3 10 sent",
      "eu b 3/3 9 failed",
      "eu b 1/3 1 delivered",
      "eu a 1/1 1 delivered",
      "eu a 1/1 1 failed",
    ]
    expected = """
      a: delivered
        part 1/1: attempt 1 delivered
      b: pending
        part 1/3: attempt 1 delivered
        part 3/3: attempt 9 failed, attempt 10 sent
        no receipt for 1 part

      """
    for listed in [receipts, receipts.reversed() + receipts] {
      file = "regions: eu\n" + listed.join("\n") + "\n"
      expect run_on("merge", chain, file) == CommandResult { stdout: expected }
    }
  })
}

const two_parts = """
  regions: eu us
  eu a 1/2 1 delivered
  us a 2/2 1 failed
  us a 2/2 2 delivered

  """

test "simulate prints the faults, and each region's history" with scenarios {
  with_tool(() => {
    expect run_on("simulate", chain, two_parts, "--crashes 1") == CommandResult {
      stdout: """
        packets: 23 sent, 1 lost at random, 3 repeated
        us is cut off from 26 to 346 ms
        us is down from 89 to 583 ms

        a: delivered
          part 1/2: attempt 1 delivered
          part 2/2: attempt 1 failed, attempt 2 delivered
          history:
            eu   40 ms  part 1 attempt 1  delivered  -> pending
            eu  640 ms  part 2 attempt 1  failed     -> failed
            eu  640 ms  part 2 attempt 2  delivered  -> delivered
            us   40 ms  part 2 attempt 1  failed     -> failed
            us   80 ms  part 2 attempt 2  delivered  -> pending
            us  660 ms  part 1 attempt 1  delivered  -> delivered

        All regions agree after 660 ms. The run ends after 771 ms.

        """,
    }
  })
}

test "simulate runs three regions with its default faults, from files with CR LF" with scenarios {
  statuses = "{chain}\n".replace("\n", "\r\n")
  with_tool(() => {
    expect run_on("simulate", statuses, three_regions.replace("\n", "\r\n")) == CommandResult {
      stdout: """
        packets: 79 sent, 8 lost at random, 8 repeated
        ap is down from 28 to 348 ms
        eu is cut off from 33 to 525 ms
        ap is down from 97 to 591 ms

        invoice: delivered
          part 1/2: attempt 1 delivered
          part 2/2: attempt 1 failed, attempt 2 delivered
          history:
            eu   40 ms  part 1 attempt 1  delivered  -> pending
            eu  640 ms  part 2 attempt 1  failed     -> failed
            eu  740 ms  part 2 attempt 2  sent       -> pending
            eu  740 ms  part 2 attempt 2  delivered  -> delivered
            us   40 ms  part 2 attempt 1  failed     -> failed
            us  640 ms  part 1 attempt 1  delivered  -> failed
            us  720 ms  part 2 attempt 2  sent       -> pending
            us  720 ms  part 2 attempt 2  delivered  -> delivered
            ap  600 ms  part 1 attempt 1  delivered  -> pending
            ap  600 ms  part 2 attempt 1  failed     -> failed
            ap  640 ms  part 2 attempt 2  sent       -> pending
            ap  660 ms  part 2 attempt 2  delivered  -> delivered

        offer: failed
          part 1/1: attempt 1 failed
          history:
            eu   60 ms  part 1 attempt 1  sent    -> pending
            eu  640 ms  part 1 attempt 1  failed  -> failed
            us  260 ms  part 1 attempt 1  failed  -> failed
            ap  600 ms  part 1 attempt 1  sent    -> pending
            ap  600 ms  part 1 attempt 1  failed  -> failed

        All regions agree after 740 ms. The run ends after 1035 ms.

        """,
    }
  })
}

test "regions that agree early are said to, however long their senders go on retrying"
    with scenarios {
  with_tool(() => {
    printed = run_on("simulate", chain, two_parts, "--loss 90").stdout
    expect printed.contains("8640 ms  part") and printed.contains("All regions agree after 8640 ms")
  })
}

test "simulate ends with what merge prints, whatever the seed" (seed: Int) with scenarios {
  with_tool(() => {
    ran = run_on("simulate", chain, two_parts, "--loss 50 --crashes 5 --seed {seed}")
    expect ran.exit_code == 0 and ran.stdout.contains(run_on("merge", chain, two_parts).stdout)
  })
}

test "simulate runs nothing by a refused definition, or on a network that loses everything"
    with scenarios {
  with_tool(() => {
    fork = "statuses: failed delivered"
    expect run_on("simulate", fork, two_parts) == run_check(fork)
    expect run_on("simulate", chain, two_parts, "--loss 100")
      == bad_input("--loss must be 0 to 99 (see --help)")
  })
}
