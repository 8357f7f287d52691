// What the lines of a definition say, for the claims in definition.stet. None of this runs.
import ./lines
import ./ranking { Step }

pub spec fn declared_by(source: Str) -> List<List<u8>> {
  words = lines.words_of(source)
  if words.size > 0 and words[0] == "statuses:" { words[1..] } else { [] }
}

pub spec fn line_says(source: Str, subject: Str, verb: Str, object: Str) -> Bool {
  words = lines.words_of(source)
  words.size > 2
    and words[0] != "statuses:"
    and words[0] == subject.bytes
    and words[1] == verb.bytes
    and any at in 2..words.size { words[at] == object.bytes }
}

// True if some line reads "SUBJECT VERB ...", with the object among the rest of its words.
pub spec fn says(file: [Str], subject: Str, verb: Str, object: Str) -> Bool {
  any source in file { line_says(source, subject, verb, object) }
}

pub spec fn are_its_names(file: [Str], names: [Text]) -> Bool {
  lines.spell(names, file.flat_map(source => declared_by(source)))
}

pub spec fn has_step(names: [Text], steps: [Step], high: Str, low: Str) -> Bool {
  any step in steps {
    step.higher < names.size
      and step.lower < names.size
      and names[step.higher] == high
      and names[step.lower] == low
  }
}

// True if the steps are all that the file gives, and no others.
pub spec fn are_its_steps(file: [Str], names: [Text], steps: [Step]) -> Bool {
  (every step in steps { step.higher < names.size and step.lower < names.size })
    and every high: Text, low: Text {
      has_step(names, steps, high, low) == says(file, high, "supersedes", low)
    }
}
