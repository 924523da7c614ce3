// Finds a supplier's own words in a text, by comparing it with the private questions.
import unicode
import ./wording { words_of }

// A supplier can be known by how it writes, but fewer words than this may match by chance.
const passage_size = 8

// Whether the text has all of a private question, whose words aren't in a row in anything that's
// public. A short question has to be the whole text.
pub fn repeats(text: Str, private: [Text], public: [Text]) -> Bool {
  words = plain_words(text)
  var repeated = Set<Text>()
  for question in private {
    asked = plain_words(question)
    if words == asked or (asked.words().count() >= passage_size and words.contains(asked)) {
      repeated.add(asked)
    }
  }

  repeated.any(asked => not public.any(source => plain_words(source).contains(asked)))
}

// A reply such as "Yes." is nobody's own. This counts as a reader would, so "it's" is one word.
pub fn is_a_word_or_two(text: Str) -> Bool {
  unicode.words(text).count(word => not words_of(word).is_empty()) <= 2
}

// Returns a passage of the text that's in a private question, and in nothing that's public.
pub fn copied_passage(text: Str, private: [Text], public: [Text]) -> Text? {
  suspects = unpublished_passages(text, public)
  for question in private {
    if passages(question).first_where(it => suspects.has(it)) is some(found) { return found }
  }

  none
}

// Finds every such passage, given each private question after its asker. Returns each asker with
// their words, where passages that follow on from each other are joined.
pub fn copied_runs(text: Str, private: [(Text, Text)], public: [Text]) -> List<(Text, Text)> {
  suspects = unpublished_passages(text, public)
  var copied = Map<Text, Set<Text>>()
  for (asker, question) in private {
    for passage in passages(question) {
      if suspects.has(passage) { copied.get_or_insert(asker, Set()).add(passage) }
    }
  }

  var found = Set<(Text, Text)>()
  for asker, theirs in copied {
    for run in runs(text, theirs) { found.add((asker, run)) }
  }

  found.into_list()
}

fn runs(text: Str, wanted: Set<Text>) -> List<Text> {
  all = passages(text)
  var found = List<Text>()
  for i, passage in all {
    if not wanted.has(passage) { continue }
    if i > 0 and wanted.has(all[i - 1]) {
      found[found.size - 1].add(" {passage.cut_last(' ').1 else never}")
    } else {
      found.push(passage)
    }
  }

  found
}

fn unpublished_passages(text: Str, public: [Text]) -> Set<Text> {
  var found = Set.of(passages(text))
  for source in public {
    for passage in passages(source) { found.swap_remove(passage) }
  }

  found
}

fn passages(text: Str) -> List<Text> {
  plain = plain_words(text)
  words = plain.words().list()
  List.filled_by(max(0, words.size - passage_size + 1), i => words[i..i + passage_size].join(" "))
}

// Each word has one space before it and one after, so that a search finds only whole words.
fn plain_words(text: Str) -> Text {
  var plain = " "
  for word in words_of(text) { plain.add("{word.letters} ") }

  plain
}
