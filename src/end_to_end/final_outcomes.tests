// Closings, and what `--final` adds to `merge` and `simulate`.
import server/scenarios { CommandResult }
import ./tool { chain, run_on, three_regions, warned, with_read, with_tool }

test "an outcome is final if it's closed, or every part has a lasting delivery" with scenarios {
  receipts = """
    regions: eu us
    eu code 1/1 1 delivered
    us code 1/1 2 failed
    eu invoice 1/2 1 read
    us invoice 2/2 1 failed
    eu offer 1/1 1 failed
    us promo 1/2 1 delivered
    closed: invoice

    """
  with_tool(() => {
    expect run_on("merge", with_read, receipts, "--final") == CommandResult {
      stdout: """
        code: delivered, final
          part 1/1: attempt 1 delivered, attempt 2 failed
        invoice: failed, final
          part 1/2: attempt 1 read
          part 2/2: attempt 1 failed
        offer: failed, open
          part 1/1: attempt 1 failed
        promo: pending, open
          part 1/2: attempt 1 delivered
          no receipt for 1 part
        final: 1 delivered, 1 failed, 0 pending; open: 0 delivered, 1 failed, 1 pending

        """,
    }
  })
}

test "statuses that combine into a lasting delivery are final" with scenarios {
  statuses = """
    statuses: sent handset network delivered
    handset supersedes sent
    network supersedes sent
    delivered supersedes handset network
    """
  receipts = """
    regions: eu us
    eu a 1/1 1 handset
    us a 1/1 1 network
    eu b 1/1 1 handset
    us b 1/1 2 network

    """
  with_tool(() => {
    expect run_on("merge", statuses, receipts, "--final") == CommandResult {
      stdout: """
        a: delivered, final
          part 1/1: attempt 1 delivered
        b: pending, open
          part 1/1: attempt 1 handset, attempt 2 network
        final: 1 delivered, 0 failed, 0 pending; open: 0 delivered, 0 failed, 1 pending

        """,
      stderr: warned([
        "handset and network combine into delivered, so a part can be delivered with no receipt that says so",
      ]),
    }
  })
}

test "an open delivery says what can take it back" with scenarios {
  statuses = """
    statuses: sent delivered read recalled disputed confirmed
    delivered supersedes sent
    read supersedes sent
    disputed supersedes delivered
    recalled supersedes read
    confirmed supersedes disputed recalled
    read means delivered
    confirmed means delivered
    """
  receipts = """
    regions: eu us
    eu a 1/3 1 confirmed
    us a 3/3 1 read
    eu a 2/3 1 sent
    us a 2/3 2 delivered
    eu b 1/1 1 delivered
    us b 1/1 2 read
    eu c 1/1 1 delivered
    us c 1/1 1 read
    us c 1/1 2 disputed
    eu d 1/1 1 delivered
    eu e 1/1 1 delivered
    us e 1/1 1 disputed
    closed: d

    """
  with_tool(() => {
    expect run_on("merge", statuses, receipts, "--final") == CommandResult {
      stdout: """
        a: delivered, open
          part 1/3: attempt 1 confirmed
          part 2/3: attempt 1 sent, attempt 2 delivered
          part 3/3: attempt 1 read
          part 2 can be taken back by disputed
        b: delivered, open
          part 1/1: attempt 1 delivered, attempt 2 read
          part 1 can be taken back by recalled
        c: delivered, final
          part 1/1: attempt 1 confirmed, attempt 2 disputed
        d: delivered, final
          part 1/1: attempt 1 delivered
        e: pending, open
          part 1/1: attempt 1 disputed
        final: 2 delivered, 0 failed, 0 pending; open: 2 delivered, 0 failed, 1 pending

        """,
      stderr: warned([
        "recalled and disputed combine into confirmed, so a part can be delivered with no receipt that says so",
        "recalled supersedes read, so a delivered message can stop being delivered",
        "disputed supersedes delivered, so a delivered message can stop being delivered",
      ]),
    }
  })
}

test "--final counts the messages even if there are none" with scenarios {
  with_tool(() => {
    expect run_on("merge", with_read, "regions: eu\n", "--final") == CommandResult {
      stdout: "final: 0 delivered, 0 failed, 0 pending; open: 0 delivered, 0 failed, 0 pending\n",
    }
  })
}

const scattered_closings = """
  closed: late Ghost late zed
  regions: eu us
  eu late 1/1 1 failed
  eu half 1/2 1 delivered
  regions: us eu
  us late 1/1 1 delivered
  closed: half late # not other
  us other 1/1 1 failed

  """

test "closings count wherever they stand, even with no receipt" with scenarios {
  with_tool(() => {
    expect run_on("merge", with_read, scattered_closings, "--final") == CommandResult {
      stdout: """
        Ghost: pending, final
          no receipts
        half: pending, final
          part 1/2: attempt 1 delivered
          no receipt for 1 part
        late: delivered, final
          part 1/1: attempt 1 delivered
        other: failed, open
          part 1/1: attempt 1 failed
        zed: pending, final
          no receipts
        final: 1 delivered, 0 failed, 3 pending; open: 0 delivered, 1 failed, 0 pending

        """,
    }
  })
}

test "without --final, closings change no output" with scenarios {
  with_tool(() => {
    expect run_on("merge", with_read, scattered_closings) == CommandResult {
      stdout: """
        half: pending
          part 1/2: attempt 1 delivered
          no receipt for 1 part
        late: delivered
          part 1/1: attempt 1 delivered
        other: failed
          part 1/1: attempt 1 failed

        """,
    }

    unclosed = scattered_closings.lines().filter(line => not line.starts_with("closed:"))
    expect run_on("simulate", with_read, scattered_closings)
      == run_on("simulate", with_read, unclosed.join("\n") + "\n")
  })
}

test "simulate --final prints when each region first called an outcome final" with scenarios {
  statuses = """
    statuses: failed delivered disputed confirmed
    delivered supersedes failed
    disputed supersedes delivered
    confirmed supersedes disputed
    confirmed means delivered
    """
  receipts = """
    regions: eu us
    eu a 1/1 1 delivered
    us b 1/1 1 failed
    eu c 1/1 1 confirmed
    closed: b ghost

    """
  with_tool(() => {
    expect run_on("simulate", statuses, receipts, "--final --crashes 1") == CommandResult {
      stdout: """
        packets: 35 sent, 2 lost at random, 4 repeated
        us is cut off from 26 to 346 ms
        us is down from 89 to 583 ms

        a: delivered, open
          part 1/1: attempt 1 delivered
          part 1 can be taken back by disputed
          history:
            eu   60 ms  part 1 attempt 1  delivered  -> delivered
            us  660 ms  part 1 attempt 1  delivered  -> delivered

        b: failed, final
          part 1/1: attempt 1 failed
          history:
            eu  660 ms  part 1 attempt 1  failed  -> failed
            us   80 ms  part 1 attempt 1  failed  -> failed
          final:
            eu  1120 ms  failed
            us  1040 ms  failed

        c: delivered, final
          part 1/1: attempt 1 confirmed
          history:
            eu   60 ms  part 1 attempt 1  confirmed  -> delivered
            us  660 ms  part 1 attempt 1  confirmed  -> delivered
          final:
            eu   60 ms  delivered
            us  660 ms  delivered

        ghost: pending, final
          no receipts
          final:
            eu  660 ms  pending
            us  660 ms  pending

        All regions agree after 660 ms. The run ends after 1123 ms.
        final: 1 delivered, 1 failed, 1 pending; open: 1 delivered, 0 failed, 0 pending

        """,
      stderr: warned([
        "disputed supersedes delivered, so a delivered message can stop being delivered",
      ]),
    }
  })
}

test "a seed and the faults decide every packet and time, with closings too" with scenarios {
  receipts = "{three_regions}closed: offer ghost\n"
  options = "--final --seed 7 --loss 60 --repeats 30 --crashes 3 --partitions 2"
  with_tool(() => {
    expect run_on("simulate", "{chain}\n", receipts, options) == CommandResult {
      stdout: """
        packets: 258 sent, 155 lost at random, 33 repeated
        ap is down from 74 to 427 ms
        ap is cut off from 149 to 730 ms
        us is down from 209 to 593 ms
        us is down from 261 to 614 ms
        ap is cut off from 282 to 545 ms

        ghost: pending, final
          no receipts
          final:
            eu  1340 ms  pending
            us  1460 ms  pending
            ap  1440 ms  pending

        invoice: delivered, final
          part 1/2: attempt 1 delivered
          part 2/2: attempt 1 failed, attempt 2 delivered
          history:
            eu   440 ms  part 1 attempt 1  delivered  -> pending
            eu   760 ms  part 2 attempt 2  delivered  -> delivered
            eu  1120 ms  part 2 attempt 1  failed     -> delivered
            us   680 ms  part 2 attempt 1  failed     -> failed
            us   740 ms  part 1 attempt 1  delivered  -> failed
            us  1020 ms  part 2 attempt 2  delivered  -> delivered
            ap    60 ms  part 2 attempt 2  delivered  -> pending
            ap  1040 ms  part 1 attempt 1  delivered  -> delivered
            ap  1240 ms  part 2 attempt 1  failed     -> delivered
          final:
            eu   760 ms  delivered
            us  1020 ms  delivered
            ap  1040 ms  delivered

        offer: failed, final
          part 1/1: attempt 1 failed
          history:
            eu   700 ms  part 1 attempt 1  sent    -> pending
            eu  1340 ms  part 1 attempt 1  failed  -> failed
            us   740 ms  part 1 attempt 1  sent    -> pending
            us  1260 ms  part 1 attempt 1  failed  -> failed
            ap  1040 ms  part 1 attempt 1  sent    -> pending
            ap  1440 ms  part 1 attempt 1  failed  -> failed
          final:
            eu  2320 ms  failed
            us  2020 ms  failed
            ap  2120 ms  failed

        All regions agree after 1440 ms. The run ends after 3360 ms.
        final: 1 delivered, 1 failed, 1 pending; open: 0 delivered, 0 failed, 0 pending

        """,
    }
  })
}

test "simulate --final has every line of merge --final, whatever the seed" (seed: Int)
    with scenarios {
  with_tool(() => {
    merged = run_on("merge", with_read, scattered_closings, "--final").stdout
    options = "--final --loss 50 --crashes 5 --seed {seed}"
    ran = run_on("simulate", with_read, scattered_closings, options)
    expect ran.exit_code == 0
    expect ran.stdout.lines().filter(line => merged.lines().has(line)) == merged.lines()
  })
}
