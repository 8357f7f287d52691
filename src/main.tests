// These tests run the real main on a simulated machine.
import system { FakeDisk, FakeEnv, FakeLog, FakeStdout }
import unix { FakeStderr }
import server/scenarios { CommandResult, run_command, start_command, write_file }
import ./samples

const chain = """
  statuses: sent failed delivered
  failed supersedes sent
  delivered supersedes failed
  """

fn with_tool(scene: fn()) { scenarios.run(main, autostart: false, scene) }

// Runs `check` on the file s.txt.
fn run_check(statuses: Str) -> CommandResult {
  write_file("s.txt", statuses)
  run_command("check s.txt")
}

// Runs a command on the files s.txt and r.txt.
fn run_on(command: Str, statuses: Str, receipts: [u8], options: Str = "") -> CommandResult {
  write_file("s.txt", statuses)
  write_file("r.txt", receipts)
  run_command("{command} s.txt r.txt {options}")
}

fn refusal(reason: Str) -> CommandResult {
  CommandResult { exit_code: 1, stderr: "receipts: refused: {reason}\n" }
}

fn bad_input(message: Str) -> CommandResult {
  CommandResult { exit_code: 2, stderr: "receipts: {message}\n" }
}

fn warned(texts: [Text]) -> Text { texts.map(text => "receipts: warning: {text}\n").join("") }

test "check prints each pair's combination" with scenarios {
  with_tool(() => {
    expect run_check(chain) == CommandResult {
      stdout: """
        Every pair of statuses has one combination.

        status     means      with:  sent       failed     delivered
        sent       pending           sent       failed     delivered
        failed     failed            failed     failed     delivered
        delivered  delivered         delivered  delivered  delivered

        """,
    }
  })
}

test "an unusable definition exits with 1, and names the pair" with scenarios {
  with_tool(() => {
    fork = "statuses: sent failed delivered\nfailed supersedes sent\ndelivered supersedes sent"
    expect run_check(fork)
      == refusal("failed and delivered have no single combination: no status covers both")
  })
}

test "a warning goes to standard error, and doesn't stop the command" with scenarios {
  with_tool(() => {
    ran = run_check("statuses: sent")
    expect ran.exit_code == 0 and ran.stdout.starts_with("Every pair")
    expect ran.stderr
      == "receipts: warning: no status means delivered, so no message ever will be\n"
  })
}

test "a delivery that's meant to be taken back doesn't hide one that isn't" with scenarios {
  statuses = """
    statuses: sent delivered disputed read
    delivered supersedes sent
    read supersedes delivered
    disputed supersedes read
    """
  receipts = "regions: eu\neu a 1/1 1 delivered\neu a 1/1 1 read\n"
  with_tool(() => {
    expect run_on("merge", statuses, receipts) == CommandResult {
      stdout: "a: pending\n  part 1/1: attempt 1 read\n",
      stderr: warned([
        "disputed supersedes delivered, so a delivered message can stop being delivered",
        "read supersedes delivered, so a delivered message can stop being delivered",
      ]),
    }
  })
}

test "one pair that combines into a delivery doesn't hide another" with scenarios {
  statuses = """
    statuses: net_ack phone_ack bounced delivered
    delivered supersedes net_ack phone_ack bounced
    bounced means failed
    """
  receipts = "regions: eu\neu a 1/1 1 net_ack\neu a 1/1 1 bounced\n"
  with_tool(() => {
    risk = "combine into delivered, so a part can be delivered with no receipt that says so"
    expect run_on("merge", statuses, receipts) == CommandResult {
      stdout: "a: delivered\n  part 1/1: attempt 1 delivered\n",
      stderr: warned([
        "net_ack and phone_ack {risk}",
        "net_ack and bounced {risk}",
        "phone_ack and bounced {risk}",
      ]),
    }
  })
}

test "every command warns that failures can combine into a pending status" with scenarios {
  forgetful = """
    statuses: sent failed expired undeliverable delivered
    failed supersedes sent
    expired supersedes sent
    undeliverable supersedes failed expired
    delivered supersedes undeliverable
    expired means failed
    """
  with_tool(() => {
    receipts = "regions: eu\neu a 1/1 1 failed\neu a 1/1 1 expired\n"
    stderr = warned(["undeliverable supersedes failed, so a failed message can go back to pending"])
    expect run_on("merge", forgetful, receipts)
      == CommandResult { stdout: "a: pending\n  part 1/1: attempt 1 undeliverable\n", stderr }

    for ran in [run_check(forgetful), run_on("simulate", forgetful, receipts)] {
      expect ran.exit_code == 0 and ran.stderr == stderr
    }
  })
}

test "a file that's missing or has a mistake exits with 2" with scenarios {
  with_tool(() => {
    expect run_check("statuses: sent\nsent supersedes queued")
      == bad_input("s.txt:2: the status queued hasn't been declared")
    expect run_command("check x") == bad_input("x: no such file or folder")
  })
}

test "merge prints the same text for the receipts backward and repeated" with scenarios {
  with_tool(() => {
    receipts: List<Text> = [
      "eu b 3/3 10 sent",
      "eu b 3/3 9 failed",
      "eu b 1/3 1 delivered",
      "eu a 1/1 1 delivered",
      "eu a 1/1 1 failed",
    ]
    expected = """
      a: delivered
        part 1/1: attempt 1 delivered
      b: pending
        part 1/3: attempt 1 delivered
        part 3/3: attempt 9 failed, attempt 10 sent
        no receipt for 1 part

      """
    for listed in [receipts, receipts.reversed() + receipts] {
      file = "regions: eu\n" + listed.join("\n") + "\n"
      expect run_on("merge", chain, file) == CommandResult { stdout: expected }
    }
  })
}

test "a mistake among the receipts exits with 2, and nothing is merged" with scenarios {
  with_tool(() => {
    expect run_on("merge", chain, "regions: eu\neu a 1/1 1 sent\neu a 1/1 1 lost\n")
      == bad_input("r.txt:3: the status lost hasn't been declared")
  })
}

test "receipts after a stray line break aren't lost in a comment" with scenarios {
  with_tool(() => {
    receipts = "regions: eu\neu a 1/1 1 failed  # at first\reu a 1/1 1 delivered\n"
    expect run_on("merge", chain, receipts)
      == bad_input("r.txt:2: a line has to end with LF or CR LF")
  })
}

test "a definition isn't accepted because a stray line break hides its circle" with scenarios {
  with_tool(() => {
    expect run_check("{chain}  # late\rsent supersedes delivered\n")
      == bad_input("s.txt:3: a line has to end with LF or CR LF")
  })
}

const via_carrier = """
  statuses: sent delivered_to_carrier delivered
  delivered_to_carrier supersedes sent
  delivered supersedes delivered_to_carrier
  """

fn cut_short(line_number: Int) -> CommandResult {
  why = "the last line has no line ending, so the file may be cut short"
  bad_input("r.txt:{line_number}: {why}")
}

test "a receipts file that's cut short delivers nothing" with scenarios {
  with_tool(() => {
    statuses = "{via_carrier}\n"
    expect run_on("merge", statuses, "regions: eu\neu a 1/1 1 delivered") == cut_short(2)
    expect run_on("simulate", statuses, "regions: eu us\neu a 1/1 1 sent\n# second bat")
      == cut_short(3)
  })
}

test "a receipts file is only merged if it's cut between lines, whichever byte it's cut at"
    with scenarios {
  whole =
    "\u{feff}regions: eu é\r\n\n# 📨\n  é 請 1/12 10 delivered_to_carrier  # a\neu b 1/1 1 sent\n"
  with_tool(() => {
    for size in "\u{feff}r".size..=whole.size {
      kept = whole.bytes[..size]
      for command in ["merge", "simulate"] {
        ran = run_on(command, via_carrier, kept)
        if kept.last() == '\n' {
          expect ran.exit_code == 0
        } else {
          expect ran == cut_short(kept.count(byte => byte == '\n') + 1)
        }
      }
    }
  })
}

test "a definition needs no last line ending, and receipts may end with CR LF" with scenarios {
  with_tool(() => {
    expect run_on("merge", via_carrier, "regions: eu\r\neu a 1/1 1 delivered_to_carrier\r\n")
      == CommandResult { stdout: "a: pending\n  part 1/1: attempt 1 delivered_to_carrier\n" }
  })
}

test "joined logs may repeat a region, but one line may not" with scenarios {
  with_tool(() => {
    statuses = "{via_carrier}\n"
    monday = "regions: eu us\neu a 1/2 1 delivered\nus a 2/2 1 sent\n"
    tuesday = "regions: us ap eu\nap a 2/2 1 delivered\neu b 1/1 1 sent\n"
    expect run_on("merge", statuses, monday + tuesday) == CommandResult {
      stdout: """
        a: delivered
          part 1/2: attempt 1 delivered
          part 2/2: attempt 1 delivered
        b: pending
          part 1/1: attempt 1 sent

        """,
    }

    expect run_on("merge", statuses, "regions: eu us\neu a 1/1 1 sent\nregions: us us\n")
      == bad_input("r.txt:3: the region us is declared twice")
  })
}

const two_parts = """
  regions: eu us
  eu a 1/2 1 delivered
  us a 2/2 1 failed
  us a 2/2 2 delivered

  """

test "simulate prints the faults, and each region's history" with scenarios {
  with_tool(() => {
    expect run_on("simulate", chain, two_parts, "--crashes 1") == CommandResult {
      stdout: """
        packets: 23 sent, 1 lost at random, 3 repeated
        us is cut off from 26 to 346 ms
        us is down from 89 to 583 ms

        a: delivered
          part 1/2: attempt 1 delivered
          part 2/2: attempt 1 failed, attempt 2 delivered
          history:
            eu   40 ms  part 1 attempt 1  delivered  -> pending
            eu  640 ms  part 2 attempt 1  failed     -> failed
            eu  640 ms  part 2 attempt 2  delivered  -> delivered
            us   40 ms  part 2 attempt 1  failed     -> failed
            us   80 ms  part 2 attempt 2  delivered  -> pending
            us  660 ms  part 1 attempt 1  delivered  -> delivered

        All regions agree after 660 ms. The run ends after 771 ms.

        """,
    }
  })
}

test "regions that agree early are said to, however long their senders go on retrying"
    with scenarios {
  with_tool(() => {
    printed = run_on("simulate", chain, two_parts, "--loss 90").stdout
    expect printed.contains("8640 ms  part") and printed.contains("All regions agree after 8640 ms")
  })
}

test "simulate ends with what merge prints, whatever the seed" (seed: Int) with scenarios {
  with_tool(() => {
    ran = run_on("simulate", chain, two_parts, "--loss 50 --crashes 5 --seed {seed}")
    expect ran.exit_code == 0 and ran.stdout.contains(run_on("merge", chain, two_parts).stdout)
  })
}

test "simulate runs nothing by a refused definition, or on a network that loses everything"
    with scenarios {
  with_tool(() => {
    fork = "statuses: failed delivered"
    expect run_on("simulate", fork, two_parts) == run_check(fork)
    expect run_on("simulate", chain, two_parts, "--loss 100")
      == bad_input("--loss must be 0 to 99 (see --help)")
  })
}

const with_read = """
  statuses: sent failed delivered read
  failed supersedes sent
  delivered supersedes failed
  read supersedes delivered
  read means delivered
  """

const scattered_closings = """
  closed: late Ghost late zed
  regions: eu us
  eu late 1/1 1 failed
  eu half 1/2 1 delivered
  regions: us eu
  us late 1/1 1 delivered
  closed: half late # not other
  us other 1/1 1 failed

  """

test "without --final, closings change no output" with scenarios {
  with_tool(() => {
    expect run_on("merge", with_read, scattered_closings) == CommandResult {
      stdout: """
        half: pending
          part 1/2: attempt 1 delivered
          no receipt for 1 part
        late: delivered
          part 1/1: attempt 1 delivered
        other: failed
          part 1/1: attempt 1 failed

        """,
    }

    unclosed = scattered_closings.lines().filter(line => not line.starts_with("closed:"))
    expect run_on("simulate", with_read, scattered_closings)
      == run_on("simulate", with_read, unclosed.join("\n") + "\n")
  })
}

test "a region can't be called closed:" with scenarios {
  with_tool(() => {
    expect run_on("merge", with_read, "regions: eu closed:\neu a 1/1 1 failed\n")
      == bad_input("r.txt:1: a region can't be called closed:")
  })
}

test "an outcome is final if it's closed, or every part has a lasting delivery" with scenarios {
  receipts = """
    regions: eu us
    eu code 1/1 1 delivered
    us code 1/1 2 failed
    eu invoice 1/2 1 read
    us invoice 2/2 1 failed
    eu offer 1/1 1 failed
    us promo 1/2 1 delivered
    closed: invoice

    """
  with_tool(() => {
    expect run_on("merge", with_read, receipts, "--final") == CommandResult {
      stdout: """
        code: delivered, final
          part 1/1: attempt 1 delivered, attempt 2 failed
        invoice: failed, final
          part 1/2: attempt 1 read
          part 2/2: attempt 1 failed
        offer: failed, open
          part 1/1: attempt 1 failed
        promo: pending, open
          part 1/2: attempt 1 delivered
          no receipt for 1 part
        final: 1 delivered, 1 failed, 0 pending; open: 0 delivered, 1 failed, 1 pending

        """,
    }
  })
}

test "an open delivery says what can take it back" with scenarios {
  statuses = """
    statuses: sent delivered read recalled disputed confirmed
    delivered supersedes sent
    read supersedes sent
    disputed supersedes delivered
    recalled supersedes read
    confirmed supersedes disputed recalled
    read means delivered
    confirmed means delivered
    """
  receipts = """
    regions: eu us
    eu a 1/3 1 confirmed
    us a 3/3 1 read
    eu a 2/3 1 sent
    us a 2/3 2 delivered
    eu b 1/1 1 delivered
    us b 1/1 2 read
    eu c 1/1 1 delivered
    us c 1/1 1 read
    us c 1/1 2 disputed
    eu d 1/1 1 delivered
    eu e 1/1 1 delivered
    us e 1/1 1 disputed
    closed: d

    """
  with_tool(() => {
    expect run_on("merge", statuses, receipts, "--final") == CommandResult {
      stdout: """
        a: delivered, open
          part 1/3: attempt 1 confirmed
          part 2/3: attempt 1 sent, attempt 2 delivered
          part 3/3: attempt 1 read
          part 2 can be taken back by disputed
        b: delivered, open
          part 1/1: attempt 1 delivered, attempt 2 read
          part 1 can be taken back by recalled
        c: delivered, final
          part 1/1: attempt 1 confirmed, attempt 2 disputed
        d: delivered, final
          part 1/1: attempt 1 delivered
        e: pending, open
          part 1/1: attempt 1 disputed
        final: 2 delivered, 0 failed, 0 pending; open: 2 delivered, 0 failed, 1 pending

        """,
      stderr: warned([
        "recalled and disputed combine into confirmed, so a part can be delivered with no receipt that says so",
        "recalled supersedes read, so a delivered message can stop being delivered",
        "disputed supersedes delivered, so a delivered message can stop being delivered",
      ]),
    }
  })
}

test "closings count wherever they stand, even with no receipt" with scenarios {
  with_tool(() => {
    expect run_on("merge", with_read, scattered_closings, "--final") == CommandResult {
      stdout: """
        Ghost: pending, final
          no receipts
        half: pending, final
          part 1/2: attempt 1 delivered
          no receipt for 1 part
        late: delivered, final
          part 1/1: attempt 1 delivered
        other: failed, open
          part 1/1: attempt 1 failed
        zed: pending, final
          no receipts
        final: 1 delivered, 0 failed, 3 pending; open: 0 delivered, 1 failed, 0 pending

        """,
    }
  })
}

test "statuses that combine into a lasting delivery are final" with scenarios {
  statuses = """
    statuses: sent handset network delivered
    handset supersedes sent
    network supersedes sent
    delivered supersedes handset network
    """
  receipts = """
    regions: eu us
    eu a 1/1 1 handset
    us a 1/1 1 network
    eu b 1/1 1 handset
    us b 1/1 2 network

    """
  with_tool(() => {
    expect run_on("merge", statuses, receipts, "--final") == CommandResult {
      stdout: """
        a: delivered, final
          part 1/1: attempt 1 delivered
        b: pending, open
          part 1/1: attempt 1 handset, attempt 2 network
        final: 1 delivered, 0 failed, 0 pending; open: 0 delivered, 0 failed, 1 pending

        """,
      stderr: warned([
        "handset and network combine into delivered, so a part can be delivered with no receipt that says so",
      ]),
    }
  })
}

test "--final counts the messages even if there are none" with scenarios {
  with_tool(() => {
    expect run_on("merge", with_read, "regions: eu\n", "--final") == CommandResult {
      stdout: "final: 0 delivered, 0 failed, 0 pending; open: 0 delivered, 0 failed, 0 pending\n",
    }
  })
}

test "a closing needs an id" with scenarios {
  with_tool(() => {
    receipts = "regions: eu\neu a 1/1 1 failed\nclosed: # a\n"
    expect run_on("merge", with_read, receipts, "--final")
      == bad_input("r.txt:3: expected a message after `closed:`")
  })
}

test "simulate --final prints when each region first called an outcome final" with scenarios {
  statuses = """
    statuses: failed delivered disputed confirmed
    delivered supersedes failed
    disputed supersedes delivered
    confirmed supersedes disputed
    confirmed means delivered
    """
  receipts = """
    regions: eu us
    eu a 1/1 1 delivered
    us b 1/1 1 failed
    eu c 1/1 1 confirmed
    closed: b ghost

    """
  with_tool(() => {
    expect run_on("simulate", statuses, receipts, "--final --crashes 1") == CommandResult {
      stdout: """
        packets: 35 sent, 2 lost at random, 4 repeated
        us is cut off from 26 to 346 ms
        us is down from 89 to 583 ms

        a: delivered, open
          part 1/1: attempt 1 delivered
          part 1 can be taken back by disputed
          history:
            eu   60 ms  part 1 attempt 1  delivered  -> delivered
            us  660 ms  part 1 attempt 1  delivered  -> delivered

        b: failed, final
          part 1/1: attempt 1 failed
          history:
            eu  660 ms  part 1 attempt 1  failed  -> failed
            us   80 ms  part 1 attempt 1  failed  -> failed
          final:
            eu  1120 ms  failed
            us  1040 ms  failed

        c: delivered, final
          part 1/1: attempt 1 confirmed
          history:
            eu   60 ms  part 1 attempt 1  confirmed  -> delivered
            us  660 ms  part 1 attempt 1  confirmed  -> delivered
          final:
            eu   60 ms  delivered
            us  660 ms  delivered

        ghost: pending, final
          no receipts
          final:
            eu  660 ms  pending
            us  660 ms  pending

        All regions agree after 660 ms. The run ends after 1123 ms.
        final: 1 delivered, 1 failed, 1 pending; open: 1 delivered, 0 failed, 0 pending

        """,
      stderr: warned([
        "disputed supersedes delivered, so a delivered message can stop being delivered",
      ]),
    }
  })
}

test "simulate --final has every line of merge --final, whatever the seed" (seed: Int)
    with scenarios {
  with_tool(() => {
    merged = run_on("merge", with_read, scattered_closings, "--final").stdout
    options = "--final --loss 50 --crashes 5 --seed {seed}"
    ran = run_on("simulate", with_read, scattered_closings, options)
    expect ran.exit_code == 0
    expect ran.stdout.lines().filter(line => merged.lines().has(line)) == merged.lines()
  })
}

const with_rejected = """
  statuses: sent delivered failed rejected
  delivered supersedes sent
  failed supersedes sent
  rejected supersedes delivered
  rejected supersedes failed
  rejected means failed
  """

const rejected_warning =
  warned(["rejected supersedes delivered, so a delivered message can stop being delivered"])

const retried = """
  regions: eu us
  eu offer 1/1 1 failed
  us offer 1/1 2 failed
  eu offer 1/1 3 failed
  eu code 1/1 1 failed
  us code 1/1 2 failed

  """

test "a file with an attempt above the limit is never merged" with scenarios {
  with_tool(() => {
    options = each("--max-attempts 2", "--max-attempts 02 --final")
    expect run_on(each("merge", "simulate"), with_rejected, retried, options) == CommandResult {
      exit_code: 2,
      stderr: "{rejected_warning}receipts: r.txt:4: attempt 3 is beyond the limit of 2\n",
    }
  })
}

test "a limit that couldn't be an attempt is a bad option" with scenarios {
  with_tool(() => {
    command = each("merge", "simulate")
    for limit in ["0", "-1", "+3", "1.5", "three", "9223372036854775808"] {
      expect run_on(command, with_rejected, "regions: eu us\n", "--final --max-attempts {limit}")
        == bad_input("--max-attempts has to be a whole number, from 1 up (see --help)")
    }
  })
}

test "without --final, a limit that's kept changes no output" with scenarios {
  with_tool(() => {
    expect run_on("merge", with_rejected, retried, "--max-attempts 3") == CommandResult {
      stdout: """
        code: failed
          part 1/1: attempt 1 failed, attempt 2 failed
        offer: failed
          part 1/1: attempt 1 failed, attempt 2 failed, attempt 3 failed

        """,
      stderr: rejected_warning,
    }

    expect run_on("simulate", with_rejected, retried, "--max-attempts 3")
      == run_on("simulate", with_rejected, retried)
  })
}

test "a failure is final once its last attempt has failed" with scenarios {
  with_tool(() => {
    expect run_on("merge", with_rejected, retried, "--final --max-attempts 3") == CommandResult {
      stdout: """
        code: failed, open
          part 1/1: attempt 1 failed, attempt 2 failed
        offer: failed, final
          part 1/1: attempt 1 failed, attempt 2 failed, attempt 3 failed
        final: 0 delivered, 1 failed, 0 pending; open: 0 delivered, 1 failed, 0 pending

        """,
      stderr: rejected_warning,
    }
  })
}

test "one part that has run out of attempts is enough" with scenarios {
  receipts = """
    regions: eu us
    us offer 2/3 2 rejected
    eu offer 1/3 1 delivered
    eu offer 2/3 2 sent
    eu offer 2/3 1 failed
    us offer 2/3 1 failed

    """
  with_tool(() => {
    expect run_on("merge", with_rejected, receipts, "--final --max-attempts 2") == CommandResult {
      stdout: """
        offer: failed, final
          part 1/3: attempt 1 delivered
          part 2/3: attempt 1 failed, attempt 2 rejected
          no receipt for 1 part
        final: 0 delivered, 1 failed, 0 pending; open: 0 delivered, 0 failed, 0 pending

        """,
      stderr: rejected_warning,
    }
  })
}

test "a message that hasn't run out of attempts is final or open as before" with scenarios {
  receipts = """
    regions: eu us
    eu a 1/1 1 failed
    us a 1/1 2 delivered
    eu b 1/1 1 failed
    us b 1/1 2 sent
    eu c 1/1 1 failed
    eu d 1/2 1 failed
    eu d 1/2 2 delivered
    us d 2/2 1 failed
    closed: c

    """
  with_tool(() => {
    expect run_on("merge", with_rejected, receipts, "--final --max-attempts 2") == CommandResult {
      stdout: """
        a: delivered, open
          part 1/1: attempt 1 failed, attempt 2 delivered
          part 1 can be taken back by rejected
        b: pending, open
          part 1/1: attempt 1 failed, attempt 2 sent
        c: failed, final
          part 1/1: attempt 1 failed
        d: failed, open
          part 1/2: attempt 1 failed, attempt 2 delivered
          part 2/2: attempt 1 failed
        final: 0 delivered, 1 failed, 0 pending; open: 1 delivered, 1 failed, 1 pending

        """,
      stderr: rejected_warning,
    }
  })
}

test "a failure stays open while a late receipt within the limit could undo it" with scenarios {
  with_tool(() => {
    (statuses, earlier, late, derived) = each(
      (chain, "eu a 1/1 1 failed\n", "2 delivered", "delivered"),
      (with_rejected, "eu a 1/1 1 sent\n", "1 delivered", "delivered"),
      (with_rejected, "", "1 delivered", "delivered"),
      (samples.disputes, "eu a 1/1 1 failed\n", "2 disputed", "pending"),
    )
    receipts = "regions: eu\n{earlier}eu a 1/1 2 failed\n"
    options = "--final --max-attempts 2"
    expect run_on("merge", statuses, receipts, options).stdout.starts_with("a: failed, open\n")

    joined = run_on("merge", statuses, "{receipts}eu a 1/1 {late}\n", options)
    expect joined.stdout.starts_with("a: {derived}, ")
  })
}

test "each region calls a failure final as soon as its attempts have run out" with scenarios {
  receipts = "regions: eu us\neu offer 1/1 1 sent\nus offer 1/1 1 failed\neu code 1/1 1 sent\n"
  options = "--final --max-attempts 1 --loss 0 --repeats 0 --crashes 0 --partitions 0"
  with_tool(() => {
    expect run_on("simulate", with_rejected, receipts, options) == CommandResult {
      stdout: """
        packets: 13 sent, 0 lost at random, 0 repeated

        code: pending, open
          part 1/1: attempt 1 sent
          history:
            eu   80 ms  part 1 attempt 1  sent  -> pending
            us  160 ms  part 1 attempt 1  sent  -> pending

        offer: failed, final
          part 1/1: attempt 1 failed
          history:
            eu   40 ms  part 1 attempt 1  sent    -> pending
            eu  240 ms  part 1 attempt 1  failed  -> failed
            us   40 ms  part 1 attempt 1  failed  -> failed
          final:
            eu  240 ms  failed
            us   40 ms  failed

        All regions agree after 240 ms. The run ends after 380 ms.
        final: 0 delivered, 1 failed, 0 pending; open: 0 delivered, 0 failed, 1 pending

        """,
      stderr: rejected_warning,
    }
  })
}

test "a reader that goes away ends the tool with 141" with scenarios {
  with_tool(() => {
    write_file("s.txt", chain)
    process = start_command("check s.txt")
    process.close_output()
    expect process.wait_for_exit(1m) == 141
  })
}

const unusual = "a word has an unusual space in it"

test "an unseen space doesn't turn a comment's words into closed ids" with scenarios {
  receipts =
    "regions: eu\neu a 1/1 1 failed\neu b 1/1 1 failed\nclosed: a\u{a0}# still waiting for b\n"
  with_tool(() => {
    expect run_on("merge", chain, receipts, "--final") == bad_input("r.txt:4: {unusual}: U+00A0")
  })
}

test "either file's first unusual space is named, unless the line has a control character"
    with scenarios {
  with_tool(() => {
    receipts = "regions: eu\neu a 1/1 1 failed\neu a\u{200b} 1/1\u{a0}2 delivered\n"
    expect run_on("simulate", chain, receipts) == bad_input("r.txt:3: {unusual}: U+200B")
    expect run_on("merge", chain, "regions: eu\nclosed: a\u{a0} b\u{7}\n")
      == bad_input("r.txt:2: a word has a control character in it")

    statuses = "statuses: sent delivered\u{202f}\ndelivered\u{202f} supersedes sent\n"
    expect run_check(statuses) == bad_input("s.txt:1: {unusual}: U+202F")
  })
}

test "a comment may have unusual spaces, and a file may begin with a byte-order mark"
    with scenarios {
  receipts = """
    \u{feff}regions: eu
    eu café#1 1/1 1 failed
    eu b 1/1 1 failed
    closed: café#1 #\u{a0}still waiting\u{200b} for b

    """
  with_tool(() => {
    statuses = "\u{feff}{chain}\n# by\u{3000}hand\n"
    expect run_on("merge", statuses, receipts, "--final") == CommandResult {
      stdout: """
        b: failed, open
          part 1/1: attempt 1 failed
        café#1: failed, final
          part 1/1: attempt 1 failed
        final: 0 delivered, 1 failed, 0 pending; open: 0 delivered, 1 failed, 0 pending

        """,
    }
  })
}

test "the hint for a mistyped closing shows how to write one" with scenarios {
  with_tool(() => {
    expect run_on("merge", chain, "regions: eu\neu a 1/1 1 failed\nclosed:a\n", "--final")
      == bad_input(
        "r.txt:3: expected `regions: A B ...`, `closed: MESSAGE ...` or `REGION MESSAGE PART/PARTS ATTEMPT STATUS`"
      )
  })
}

const two_risks = """
  statuses: delivered disputed refunded
  disputed supersedes delivered
  refunded supersedes disputed
  """

test "losing any one warning exits with 3, and all else is still printed"
    with Fs, Disk, FileInfo, FileControl = FakeDisk.new(),
      Env = FakeEnv { arguments: ["check", "s.txt"] },
      Stdout, Console = FakeStdout.new(),
      Stderr = FakeStderr.new(),
      Log = FakeLog.new() {
  Fs.files["s.txt"] = copy two_risks.bytes
  is_first_lost = each(true, false)
  if not is_first_lost { Stderr.write.answer_next(:done) }
  Stderr.write.answer_next(:failed(:full))

  expect main() == 3
  expect Stderr.write.calls.size == 2
  expect Stdout.out == report.combinations(definition.parse(two_risks)).bytes
}
