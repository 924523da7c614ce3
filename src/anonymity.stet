// Catches the slips by which a published answer would give a bidder away. It can't catch a hint,
// such as a port that only one of them uses, so the buyer still has to read what they publish.
import text_search
import unicode

// An address counts as a contact's name.
pub type NameKind = company | former_company | contact
pub data Name { kind: NameKind, text: Text }

// People leave these off the end of a company's name. They're written here with no dots or spaces.
const legal_forms: List<Text> = [
  "ab", "ag", "andco", "andcompany", "aps", "as", "berhad", "bhd", "bv", "bvba", "ca", "cia", "cie",
  "co", "company", "coop", "coopca", "corp", "corporation", "decv", "eirl", "etcie", "gmbh", "inc",
  "incorporated", "kg", "lda", "limited", "llc", "llp", "ltd", "ltda", "nv", "oy", "plc", "pte",
  "pty", "pvt", "sa", "saa", "sac", "sagl", "sarl", "sas", "sasu", "scoops", "sderl", "sdn", "se",
  "sl", "spa", "srl", "tbk", "ycia",
]

// And these off its start.
const openings: List<Text> = ["pt", "the"]

// No answer can do without these, so they only name a company along with its legal form.
const trade_words: List<Text> = ["beans", "cacao", "cacau", "chocolate", "cocoa", "kakao"]

// Returns the first of the names that's in the text, whatever its case, accents and punctuation.
pub fn first_named(text: Str, names: [Name]) -> Text? {
  words = plain_words(text)
  names.first_where(name => spellings(name).any(spelling => words.contains(spelling)))?.text
}

// One word only counts as a company's present name. The buyer can change that, but not a former
// one or a contact's, so a contact who is just "May" would keep that word out of every answer.
fn spellings(name: Name) -> List<Text> {
  words = plain_words(name.text).words().list().map(word => Text(word))
  ways = if name.kind is :contact { [words] } else { ways_to_write_company(words) }
  ways
    .filter(way => way.size > 1 or name.kind is :company)
    .filter(way => way.any(word => not trade_words.has(word)))
    .map(way => " {way.join(" ")} ")
}

// Without its legal form, with it, and with it as one word, as in "SA" for "S.A.".
fn ways_to_write_company(words: [Text]) -> List<List<Text>> {
  name = if words.size > 1 and openings.has(words[0]) { words[1..] } else { words }

  // A name can end in several, as in "GmbH & Co. KG".
  var at = name.size
  while legal_form_start(name[..at]) is some(start) { at = start }
  if at == name.size { return [name] }
  [name[..at], name, name[..at] + [name[at..].join("")]]
}

// More than one letter has to be left, or "A.C.A." would come down to the word "a".
fn legal_form_start(words: [Text]) -> Int? {
  for at in 1..words.size {
    if words[..at].join("").char_count() > 1 and legal_forms.has(words[at..].join("")) { return at }
  }

  none
}

// A supplier can be known by how it writes, but fewer words than this may match by chance.
const passage_size = 8

// Whether the text has all of the question. A short one has to be the whole text.
pub fn repeats(text: Str, question: Str) -> Bool {
  (words, asked) = (plain_words(text), plain_words(question))
  words == asked or (asked.words().count() >= passage_size and words.contains(asked))
}

// Returns a passage of the text that's in a private question, and in nothing that's public.
pub fn copied_passage(text: Str, private: [Text], public: [Text]) -> Text? {
  var suspects = Set.of(passages(text))
  for source in public {
    for passage in passages(source) { suspects.swap_remove(passage) }
  }

  for question in private {
    if passages(question).first_where(it => suspects.has(it)) is some(found) { return found }
  }

  none
}

fn passages(text: Str) -> List<Text> {
  plain = plain_words(text)
  words = plain.words().list()
  List.filled_by(max(0, words.size - passage_size + 1), i => words[i..i + passage_size].join(" "))
}

// Each word has one space before it and one after, so that a search finds only whole words.
fn plain_words(text: Str) -> Text {
  var words = " "
  for character in text_search.fold("{text} ").chars {
    if unicode.is_letter(character) or unicode.is_digit(character) {
      words.push_char(character)
    } else if not words.ends_with(" ") {
      words.push(' ')
    }
  }

  words
}
