// What both input files share: lines of words, comments, and lists of names.

// Something that's wrong with an input file, as a whole or on one line.
pub data Mistake { line_number: Int?, message: Text }

pub data Line { number: Int, words: List<Text> }

pub fn Line.mistake(self, take message: Text) -> Mistake {
  Mistake { line_number: @number, message }
}

// The words of a line, up to the first that begins with #, which starts a comment.
pub spec fn words_of(source: [u8]) -> List<List<u8>> {
  words = source.word_list()
  words[..words.find_where(word => word.starts_with("#")) else words.size]
}

pub spec fn spell(texts: [Text], words: [List<u8>]) -> Bool {
  texts.size == words.size and every at in 0..words.size { texts[at].bytes == words[at] }
}

pub const byte_order_mark = "\u{feff}"

// This drops one byte-order mark from the start. A second is left in the first word.
pub fn split(text: Str) -> List<Str> { text.lines() }

// True if an editor could show the text as several lines, though `split` took it for one.
fn has_stray_break(source: Str) -> Bool {
  for c in source.trim().chars {
    if c is '\r' | '\u{b}' | '\u{c}' | '\u{85}' | '\u{2028}' | '\u{2029}' { return true }
  }

  false
}

// True for a character that looks like a space, or like nothing, but doesn't end a word.
fn is_unusual_space(c: Char) -> Bool {
  c is '\u{a0}' | '\u{1680}' | '\u{2000}'..='\u{200b}' | '\u{202f}' | '\u{205f}' | '\u{2060}'
    | '\u{3000}' | '\u{feff}'
}

spec fn has_unusual_space(word: Str) -> Bool {
  any c in word.chars.remaining() { is_unusual_space(c) }
}

// True if none of the line's words has an unusual space. Its comment may.
pub spec fn is_plainly_spaced(source: Str) -> Bool {
  every word: Text {
    if words_of(source).has(word.bytes) { not has_unusual_space(word) }
  }
}

pub fn Line.of(number: Int, source: Str) -> Line {
  claim if succeeds { spell(result.words, words_of(source)) }
  claim if succeeds { is_plainly_spaced(source) }

  var line = Line { number, words: [] }

  // What follows such a break would be lost in a comment, or taken for more of a declaration.
  if has_stray_break(source) { fail line.mistake("a line has to end with LF or CR LF") }

  var first_space: Char? = none
  spec all = source.bytes.word_list()
  for word in source.words() {
    invariant line.words.size <= all.size and _rest.remaining() == all[line.words.size..]
    invariant every at in 0..line.words.size {
      line.words[at].bytes == all[at] and not all[at].starts_with("#")
    }

    invariant if first_space is none {
      every done in line.words { not has_unusual_space(done) }
    }

    if word.starts_with("#") { break }

    for c in word.chars {
      invariant if first_space is none and has_unusual_space(word) { has_unusual_space(_rest) }

      // Names are printed as they are, so none may be able to control a terminal.
      if c.is_unsafe_to_print() { fail line.mistake("a word has a control character in it") }
      if is_unusual_space(c) and first_space is none { first_space = c }
    }

    line.words.push(word)
  }

  // It would make a name look like another, or a comment's words into more of the line.
  if first_space is some(space) {
    fail line.mistake("a word has an unusual space in it: U+{Int(space).hex(4).upper_ascii()}")
  }

  line
}

// Names that a file declares. The rest of the program refers to each by its position.
pub type Names { kind: Text, pub readonly all: List<Text> = [], positions: Map<Text, Size> = Map() }
  claim every at, name in @all { @positions.get(name) == at }
  claim every name, at in @positions { at < @all.size and @all[at] == name }

pub fn Names.new(take kind: Text) -> Names { Names { kind } }

pub fn Names.has(self, name: Str) -> Bool { @positions.has(name) }

pub fn Names.declare(edit self, line: Line, name: Str) {
  claim fails == ((old @all).has(name) or line.words.first() == name)
  claim if succeeds { @all == old @all + [name] }

  // A later line that began with this name would be taken for another declaration.
  if line.words.first() == name { fail line.mistake("a {@kind} can't be called {name}") }
  if @has(name) { fail line.mistake("the {@kind} {name} is declared twice") }
  @positions[name] = @all.size
  @all.push(name)
}

pub fn Names.find(self, line: Line, name: Str) -> Size {
  claim succeeds == @all.has(name)
  claim if succeeds { result < @all.size and @all[result] == name }

  @positions.get(name) else fail line.mistake("the {@kind} {name} hasn't been declared")
}
