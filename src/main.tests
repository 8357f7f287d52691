// How main ends when its output or a warning is lost. Its other tests are in end_to_end/.
import system { FakeDisk, FakeEnv, FakeLog, FakeStdout }
import unix { FakeStderr }
import server/scenarios { start_command, write_file }
import ./end_to_end/tool { chain, with_tool }

test "a reader that goes away ends the tool with 141" with scenarios {
  with_tool(() => {
    write_file("s.txt", chain)
    process = start_command("check s.txt")
    process.close_output()
    expect process.wait_for_exit(1m) == 141
  })
}

const two_risks = """
  statuses: delivered disputed refunded
  disputed supersedes delivered
  refunded supersedes disputed
  """

test "losing any one warning exits with 3, and all else is still printed"
    with Fs, Disk, FileInfo, FileControl = FakeDisk.new(),
      Env = FakeEnv { arguments: ["check", "s.txt"] },
      Stdout, Console = FakeStdout.new(),
      Stderr = FakeStderr.new(),
      Log = FakeLog.new() {
  Fs.files["s.txt"] = copy two_risks.bytes
  is_first_lost = each(true, false)
  if not is_first_lost { Stderr.write.answer_next(:done) }
  Stderr.write.answer_next(:failed(:full))

  expect main() == 3
  expect Stderr.write.calls.size == 2
  expect Stdout.out == report.combinations(definition.parse(two_risks)).bytes
}
