import ./definition
import ./feed
import ./report
import ./samples

// Each has one LF. Programs that convert endings twice, or print in pages, write the odd ones.
const endings: List<Text> = ["\n", "\r\n", "\r\r\n", "\n\r", "\n\u{c}"]

// Everything else at which Unicode says that an editor has to start a new line.
const stray_breaks: List<Text> = ["\r", "\u{b}", "\u{c}", "\u{85}", "\u{2028}", "\u{2029}"]

// Ends each line in each way. All that a person sees as lines are read, or the file is rejected.
fn expect_no_line_is_lost<T: Equal>(
  plain: Str,
  parse: fn(Str) -> T fails Mistake | definition.Refused,
) {
  all = plain.lines()
  number = each(1..all.size)
  before = all[..number].join("\n") + each("", " ", " #", " # a\tnote, \u{200f}הערה")
  after = all[number..].join("\n")
  for ending in endings { expect parse(before + ending + after) == parse(plain) }
  for stray in stray_breaks {
    var found: Mistake? = none
    _ = parse(before + stray + after) catch Mistake(mistake) { found = mistake }
    expect found == Mistake { line_number: number, message: "a line has to end with LF or CR LF" }
  }
}

test "however a line of a definition ends, the next isn't lost" {
  expect_no_line_is_lost(samples.disputes, text => report.combinations(definition.parse(text)))
}

test "however a line of receipts ends, the next isn't lost" {
  plain = """
    # Monday
    regions: eu
    regions: us
    eu a 1/2 1 failed
    us a 2/2 1 read
    """
  expect_no_line_is_lost(plain, text => feed.parse(samples.statuses(), "{text}\n").arrivals)
}
