// Finds a supplier's own words in a text, by comparing it with the private questions.
import ./wording { Word, words_of }

// A supplier can be known by how it writes, but fewer words than this may match by chance.
const passage_size = 8

// Some words of a private question, and the id of the supplier that asked it.
pub data OwnWords { asker: Text, words: Text }

// Words that a supplier only quoted from a public text aren't its own, and a correction may need
// them. Each question is kept as its `plain` words.
pub type Sources { questions: List<OwnWords>, public: List<Text> }

// Each private question comes after its asker.
pub fn Sources.new(private: [(Text, Text)], take public: List<Text>) -> Sources {
  questions = private.map(((asker, text)) => OwnWords { asker, words: plain(words_of(text)) })
  Sources { questions, public }
}

// Whether the text has all of a question that isn't public. A short one has to be the whole text.
pub fn Sources.is_repeated_in(self, text: [Word]) -> Bool {
  words = plain(text)
  var repeated = Set<Text>()
  for question in @questions {
    asked = question.words
    if words == asked or (asked.words().count() >= passage_size and words.contains(asked)) {
      repeated.add(asked)
    }
  }

  repeated.any(asked => not @public.any(source => plain(words_of(source)).contains(asked)))
}

// Each passage of the text that's in a question and isn't public, in the order of the questions.
pub fn Sources.passages_in(self, text: [Word]) -> List<OwnWords> {
  plain_text = plain(text)
  var suspects = Set<Text>()
  for passage in passages(plain_text) { suspects.add(passage) }
  for source in @public {
    plain_source = plain(words_of(source))
    for passage in passages(plain_source) { suspects.swap_remove(passage) }
  }

  var found = Set<OwnWords>()
  for question in @questions {
    for words in passages(question.words) {
      if suspects.has(words) { found.add(OwnWords { asker: question.asker, words }) }
    }
  }

  found.into_list()
}

// The same, with each asker's passages joined where they follow on from each other in the text.
pub fn Sources.runs_in(self, text: [Word]) -> List<OwnWords> {
  var by_asker = Map<Text, Set<Text>>()
  for copied in @passages_in(text) {
    by_asker.get_or_insert(copied.asker, Set()).add(copied.words)
  }

  plain_text = plain(text)
  all = passages(plain_text)
  var found = Set<OwnWords>()
  for asker, theirs in by_asker {
    for words in runs(all, theirs) { found.add(OwnWords { asker, words }) }
  }

  found.into_list()
}

fn runs(all: [Str], wanted: Set<Text>) -> List<Text> {
  var found = List<Text>()
  for i, passage in all {
    if not wanted.has(passage) { continue }
    if i > 0 and wanted.has(all[i - 1]) {
      found[found.size - 1].add(" {passage.cut_last(' ').1 else never}")
    } else {
      found.push(passage)
    }
  }

  found
}

// Each `passage_size` words in a row. They're borrowed, since there are about as many as words.
fn passages(plain_text: Str) -> List<Str> {
  var spaces = List<Int>()
  for at, byte in plain_text.bytes {
    if byte == ' ' { spaces.push(at) }
  }

  List.filled_by(
    max(0, spaces.size - passage_size),
    i => plain_text[spaces[i] + 1..spaces[i + passage_size]],
  )
}

// Each word has one space before it and one after, so that a search finds only whole words.
fn plain(words: [Word]) -> Text {
  var text = " "
  for word in words {
    text.add(word.letters)
    text.push(' ')
  }

  text
}
