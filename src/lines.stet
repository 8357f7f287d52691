// What both input files share: lines of words, comments, and lists of names.

// Something that's wrong with an input file, as a whole or on one line.
pub data Mistake { line_number: Int?, message: Text }

pub data Line { number: Int, words: List<Text> }

pub fn Line.mistake(self, take message: Text) -> Mistake {
  Mistake { line_number: @number, message }
}

// Passes on each line that has words. A word that begins with # starts a comment.
pub fn each_line(text: Str, handle: fn(Line) fails Mistake) {
  for index, source in text.trim_prefix("\u{feff}").lines() {
    var line = Line { number: index + 1, words: [] }
    for word in source.words() {
      if word.starts_with("#") { break }

      // Names are printed as they are, so none may be able to control a terminal.
      if word.char_list().any(c => c.is_unsafe_to_print()) {
        fail line.mistake("a word has a control character in it")
      }

      line.words.push(word)
    }

    if not line.words.is_empty() { handle(line) }
  }
}

// Names that a file declares. The rest of the program refers to each by its position.
pub type Names { kind: Text, pub readonly all: List<Text> = [], positions: Map<Text, Size> = Map() }

pub fn Names.new(take kind: Text) -> Names { Names { kind } }

pub fn Names.declare(edit self, line: Line, name: Str) {
  if @positions.has(name) { fail line.mistake("the {@kind} {name} is declared twice") }
  @positions[name] = @all.size
  @all.push(name)
}

pub fn Names.find(self, line: Line, name: Str) -> Size {
  @positions.get(name) else fail line.mistake("the {@kind} {name} hasn't been declared")
}
