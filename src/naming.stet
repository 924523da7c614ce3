// Finds a bidder's name in a text, however either is spelled.
import ./wording { Word, joined, letter_count, with_initials_joined, words_of }

pub type NameKind = company | former_company | contact | address
pub data Name { kind: NameKind, text: Text }

// People leave these off the end of a company's name. They're written here with no dots or spaces.
const legal_forms: List<Text> = [
  "ab", "ag", "andco", "andcompany", "aps", "as", "berhad", "bhd", "bv", "bvba", "ca", "cia", "cie",
  "co", "company", "coop", "coopca", "corp", "corporation", "decv", "eirl", "etcie", "gmbh", "inc",
  "incorporated", "kg", "lda", "limited", "llc", "llp", "ltd", "ltda", "nv", "oy", "plc", "pte",
  "pty", "pvt", "sa", "saa", "sac", "sagl", "sarl", "sas", "sasu", "scoops", "sderl", "sdn", "se",
  "sl", "spa", "srl", "tbk", "ycia",
]

// And these off its start.
const openings: List<Text> = ["pt", "the"]

// No answer can do without these, so they only name a company along with its legal form.
const trade_words: List<Text> = ["beans", "cacao", "cacau", "chocolate", "cocoa", "kakao"]

// Returns the first of the names that a text has, whatever its case, accents and punctuation.
pub fn first_named(words: [Word], names: [Name]) -> Text? {
  names.first_where(name => spellings(name).any(spelling => wording.has(words, spelling)))?.text
}

// Returns each name that a text has, with the words that it has. That's all of them if
// `first_named` would find the name, and otherwise each telling word by itself.
pub fn mentions(words: [Word], names: [Name]) -> List<(Name, Text)> {
  var found = List<(Name, Text)>()
  for name in names {
    if spellings(name).first_where(spelling => wording.has(words, spelling)) is some(whole) {
      found.push((name, joined(whole, " ")))
      continue
    }

    for letters in telling_words(name) {
      if wording.has(words, [Word { letters }]) { found.push((name, letters)) }
    }
  }

  found
}

// Initials are telling even if they're short, where they're all that a name has, as in "A.C.A.".
fn telling_words(name: Name) -> Set<Text> {
  if name.kind is :address { return Set() }
  long = with_initials_joined(words_of(name.text))
    .filter(word => letter_count(word.letters) >= 4 and not legal_forms.has(word.letters))
  initials = ways_to_write(name)
    .filter(way => way.size == 1 and way[0].is_initials and letter_count(way[0].letters) > 1)
    .map(way => way[0])
  Set.of((long + initials).map(word => word.letters)).filter(word => not trade_words.has(word))
}

// One word only counts as a company's present name. The buyer can change that, but not a former
// one or a contact's, so a contact who is just "May" would keep that word out of every answer.
fn spellings(name: Name) -> List<List<Word>> {
  ways_to_write(name)
    .filter(way => way.size > 1 or name.kind is :company)
    .filter(way => way.any(word => not trade_words.has(word.letters)))
}

fn ways_to_write(name: Name) -> List<List<Word>> {
  words = words_of(name.text)
  ways = if name.kind is :contact | :address { [words] } else { ways_to_write_company(words) }
  ways.map(way => with_initials_joined(way))
}

// Without its legal form, with it, and with it as one word, as in "SdnBhd" for "Sdn. Bhd.".
fn ways_to_write_company(words: [Word]) -> List<List<Word>> {
  name = if words.size > 1 and openings.has(words[0].letters) { words[1..] } else { words }

  // A name can end in several, as in "GmbH & Co. KG".
  var at = name.size
  while legal_form_start(name[..at]) is some(start) { at = start }
  if at == name.size { return [name] }
  [name[..at], name, name[..at] + [Word { letters: joined(name[at..], "") }]]
}

// More than one letter has to be left, or "A. Ltd" would come down to the word "a". A name that's
// one run of initials has to keep three, or "S. A. C. O." would come down to "SA".
fn legal_form_start(words: [Word]) -> Int? {
  fewest = if with_initials_joined(words).size == 1 { 3 } else { 2 }
  for at in 1..words.size {
    is_form = legal_forms.has(joined(words[at..], ""))
    if is_form and joined(words[..at], "").char_count() >= fewest { return at }
  }

  none
}
