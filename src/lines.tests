import ./definition
import ./feed
import ./report
import ./samples

// Each has one LF. Programs that convert endings twice, or print in pages, write the odd ones.
const endings: List<Text> = ["\n", "\r\n", "\r\r\n", "\n\r", "\n\u{c}"]

// Everything else at which Unicode says that an editor has to start a new line.
const stray_breaks: List<Text> = ["\r", "\u{b}", "\u{c}", "\u{85}", "\u{2028}", "\u{2029}"]

// Ends each line in each way. All that a person sees as lines are read, or the file is rejected.
fn expect_no_line_is_lost<T: Equal>(
  plain: Str,
  parse: fn(Str) -> T fails Mistake | definition.Refused,
) {
  all = plain.lines()
  number = each(1..all.size)
  before = all[..number].join("\n") + each("", " ", " #", " # a\tnote, \u{200f}הערה")
  after = all[number..].join("\n")
  for ending in endings { expect parse(before + ending + after) == parse(plain) }
  for stray in stray_breaks {
    var found: Mistake? = none
    _ = parse(before + stray + after) catch Mistake(mistake) { found = mistake }
    expect found == Mistake { line_number: number, message: "a line has to end with LF or CR LF" }
  }
}

test "however a line of a definition ends, the next isn't lost" {
  expect_no_line_is_lost(samples.disputes, text => report.combinations(definition.parse(text)))
}

test "however a line of receipts ends, the next isn't lost" {
  plain = """
    # Monday
    regions: eu
    regions: us
    eu a 1/2 1 failed
    us a 2/2 1 read
    """
  expect_no_line_is_lost(plain, text => feed.parse(samples.statuses(), "{text}\n").arrivals)
}

// By code point, as the owner listed them.
const unusual_spaces: List<Text> = [
  "00A0", "1680", "2000", "2001", "2002", "2003", "2004", "2005", "2006", "2007", "2008", "2009",
  "200A", "200B", "202F", "205F", "2060", "3000", "FEFF",
]

fn char_of(hex: Str) -> Char {
  Char.of(u32(hex.parse_digits(16) else panic("it's hex"))) else panic("it's a character")
}

fn unusual_space(line_number: Int, hex: Str) -> Mistake {
  Mistake { line_number, message: "a word has an unusual space in it: U+{hex}" }
}

// Puts each unusual space at each place in an ASCII file, with and without a byte-order mark.
fn expect_no_space_is_missed<T: Equal>(
  plain: Str,
  parse: fn(Str) -> T fails Mistake | definition.Refused,
) {
  hex = each(unusual_spaces)
  start = each("", byte_order_mark)
  for at in 0..plain.size {
    before = plain[..at]
    text = "{start}{before}{char_of(hex)}{plain[at..]}"
    is_in_comment = before.split('\n').last()?.has('#') == true
    if is_in_comment or text == byte_order_mark + plain {
      expect parse(text) == parse(plain)
    } else {
      var found: Mistake? = none
      _ = parse(text) catch Mistake(mistake) { found = mistake }
      expect found == unusual_space(before.count("\n") + 1, hex)
    }
  }
}

test "an unusual space is a mistake anywhere in a definition, except in a comment" {
  plain = "statuses: a b # c d\n\na supersedes b\n# e\na means failed"
  expect_no_space_is_missed(plain, text => report.combinations(definition.parse(text)))
}

test "an unusual space is a mistake anywhere among receipts, except in a comment" {
  plain = "# a\nregions: eu\n\neu a 1/2 1 failed\nclosed: a # not b\n"
  expect_no_space_is_missed(plain, text => feed.parse(samples.statuses(), text))
}

test "a word may hold any other character that's safe to print" {
  unusual = unusual_spaces.map(hex => char_of(hex))
  for code in 0x21..=0xffff {
    c = Char.of(u32(code)) else continue
    if c.is_unsafe_to_print() or unusual.has(c) { continue }
    expect Line.of(1, "a{c}").words == ["a{c}"]
  }
}
