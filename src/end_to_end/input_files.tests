// Files that have mistakes or unusual characters, or are cut short or joined.
import server/scenarios { CommandResult, run_command }
import ./tool { bad_input, chain, run_check, run_on, with_read, with_tool }

test "a file that's missing or has a mistake exits with 2" with scenarios {
  with_tool(() => {
    expect run_check("statuses: sent\nsent supersedes queued")
      == bad_input("s.txt:2: the status queued hasn't been declared")
    expect run_command("check x") == bad_input("x: no such file or folder")
  })
}

test "a mistake among the receipts exits with 2, and nothing is merged" with scenarios {
  with_tool(() => {
    expect run_on("merge", chain, "regions: eu\neu a 1/1 1 sent\neu a 1/1 1 lost\n")
      == bad_input("r.txt:3: the status lost hasn't been declared")
  })
}

test "a status has to be written in the case that it was declared in" with scenarios {
  with_tool(() => {
    expect run_on("merge", "{chain}\n", "regions: eu\neu a 1/1 1 sent\neu a 1/1 1 Delivered\n")
      == bad_input("r.txt:3: the status Delivered hasn't been declared")
  })
}

test "a message's lines have to agree on its number of parts" with scenarios {
  receipts = "regions: eu us\neu a 1/2 1 delivered\nus a 1/1 1 delivered\n"
  with_tool(() => {
    expect run_on("merge", "{chain}\n", receipts)
      == bad_input("r.txt:3: an earlier line gives a 2 parts")
  })
}

test "a region can't be called closed:" with scenarios {
  with_tool(() => {
    expect run_on("merge", with_read, "regions: eu closed:\neu a 1/1 1 failed\n")
      == bad_input("r.txt:1: a region can't be called closed:")
  })
}

test "a closing needs an id" with scenarios {
  with_tool(() => {
    receipts = "regions: eu\neu a 1/1 1 failed\nclosed: # a\n"
    expect run_on("merge", with_read, receipts, "--final")
      == bad_input("r.txt:3: expected a message after `closed:`")
  })
}

test "the hint for a mistyped closing shows how to write one" with scenarios {
  with_tool(() => {
    expect run_on("merge", chain, "regions: eu\neu a 1/1 1 failed\nclosed:a\n", "--final")
      == bad_input(
        "r.txt:3: expected `regions: A B ...`, `closed: MESSAGE ...` or `REGION MESSAGE PART/PARTS ATTEMPT STATUS`"
      )
  })
}

test "receipts after a stray line break aren't lost in a comment" with scenarios {
  with_tool(() => {
    receipts = "regions: eu\neu a 1/1 1 failed  # at first\reu a 1/1 1 delivered\n"
    expect run_on("merge", chain, receipts)
      == bad_input("r.txt:2: a line has to end with LF or CR LF")
  })
}

test "a definition isn't accepted because a stray line break hides its circle" with scenarios {
  with_tool(() => {
    expect run_check("{chain}  # late\rsent supersedes delivered\n")
      == bad_input("s.txt:3: a line has to end with LF or CR LF")
  })
}

const unusual = "a word has an unusual space in it"

test "an unseen space doesn't turn a comment's words into closed ids" with scenarios {
  receipts =
    "regions: eu\neu a 1/1 1 failed\neu b 1/1 1 failed\nclosed: a\u{a0}# still waiting for b\n"
  with_tool(() => {
    expect run_on("merge", chain, receipts, "--final") == bad_input("r.txt:4: {unusual}: U+00A0")
  })
}

test "either file's first unusual space is named, unless the line has a control character"
    with scenarios {
  with_tool(() => {
    receipts = "regions: eu\neu a 1/1 1 failed\neu a\u{200b} 1/1\u{a0}2 delivered\n"
    expect run_on("simulate", chain, receipts) == bad_input("r.txt:3: {unusual}: U+200B")
    expect run_on("merge", chain, "regions: eu\nclosed: a\u{a0} b\u{7}\n")
      == bad_input("r.txt:2: a word has a control character in it")

    statuses = "statuses: sent delivered\u{202f}\ndelivered\u{202f} supersedes sent\n"
    expect run_check(statuses) == bad_input("s.txt:1: {unusual}: U+202F")
  })
}

test "a comment may have unusual spaces, and a file may begin with a byte-order mark"
    with scenarios {
  receipts = """
    \u{feff}regions: eu
    eu café#1 1/1 1 failed
    eu b 1/1 1 failed
    closed: café#1 #\u{a0}still waiting\u{200b} for b

    """
  with_tool(() => {
    statuses = "\u{feff}{chain}\n# by\u{3000}hand\n"
    expect run_on("merge", statuses, receipts, "--final") == CommandResult {
      stdout: """
        b: failed, open
          part 1/1: attempt 1 failed
        café#1: failed, final
          part 1/1: attempt 1 failed
        final: 0 delivered, 1 failed, 0 pending; open: 0 delivered, 1 failed, 0 pending

        """,
    }
  })
}

const via_carrier = """
  statuses: sent delivered_to_carrier delivered
  delivered_to_carrier supersedes sent
  delivered supersedes delivered_to_carrier
  """

fn cut_short(line_number: Int) -> CommandResult {
  why = "the last line has no line ending, so the file may be cut short"
  bad_input("r.txt:{line_number}: {why}")
}

test "a receipts file that's cut short delivers nothing" with scenarios {
  with_tool(() => {
    statuses = "{via_carrier}\n"
    expect run_on("merge", statuses, "regions: eu\neu a 1/1 1 delivered") == cut_short(2)
    expect run_on("simulate", statuses, "regions: eu us\neu a 1/1 1 sent\n# second bat")
      == cut_short(3)
  })
}

test "a receipts file is only merged if it's cut between lines, whichever byte it's cut at"
    with scenarios {
  whole =
    "\u{feff}regions: eu é\r\n\n# 📨\n  é 請 1/12 10 delivered_to_carrier  # a\neu b 1/1 1 sent\n"
  with_tool(() => {
    for size in "\u{feff}r".size..=whole.size {
      kept = whole.bytes[..size]
      for command in ["merge", "simulate"] {
        ran = run_on(command, via_carrier, kept)
        if kept.last() == '\n' {
          expect ran.exit_code == 0
        } else {
          expect ran == cut_short(kept.count(byte => byte == '\n') + 1)
        }
      }
    }
  })
}

test "a definition needs no last line ending, and receipts may end with CR LF" with scenarios {
  with_tool(() => {
    expect run_on("merge", via_carrier, "regions: eu\r\neu a 1/1 1 delivered_to_carrier\r\n")
      == CommandResult { stdout: "a: pending\n  part 1/1: attempt 1 delivered_to_carrier\n" }
  })
}

test "joined logs may repeat a region, but one line may not" with scenarios {
  with_tool(() => {
    statuses = "{via_carrier}\n"
    monday = "regions: eu us\neu a 1/2 1 delivered\nus a 2/2 1 sent\n"
    tuesday = "regions: us ap eu\nap a 2/2 1 delivered\neu b 1/1 1 sent\n"
    expect run_on("merge", statuses, monday + tuesday) == CommandResult {
      stdout: """
        a: delivered
          part 1/2: attempt 1 delivered
          part 2/2: attempt 1 delivered
        b: pending
          part 1/1: attempt 1 sent

        """,
    }

    expect run_on("merge", statuses, "regions: eu us\neu a 1/1 1 sent\nregions: us us\n")
      == bad_input("r.txt:3: the region us is declared twice")
  })
}
