// Catches the slips by which a published answer would give a bidder away. It can't catch a hint,
// such as a port that only one of them uses, so the buyer still has to read what they publish.
import text_search
import unicode

// People leave these off a company's name. "S.A." is two words here.
const legal_forms: List<Text> = [
  "ag", "b v", "bv", "gmbh", "inc", "limited", "llc", "ltd", "ltda", "plc",
  "s a", "s a c", "s a r l", "s a s", "sa", "sac", "sarl", "sas", "co",
]

// Returns the first of the names that's in the text, whatever its case, accents and punctuation.
pub fn first_named(text: Str, names: [Text]) -> Text? {
  words = plain_words(text)
  names.first_where(name => {
    wanted = without_legal_form(plain_words(name))
    not wanted.is_blank() and words.contains(wanted)
  })
}

// A supplier can be known by how it writes. Any question may contain a very short one by chance, so
// that has to be the whole text.
pub fn repeats(text: Str, question: Str) -> Bool {
  (words, asked) = (plain_words(text), plain_words(question))
  words == asked or (asked.words().count() >= 8 and words.contains(asked))
}

// Each word has one space before it and one after, so that a search finds only whole words.
fn plain_words(text: Str) -> Text {
  var words = " "
  for character in text_search.fold("{text} ").chars {
    if unicode.is_letter(character) or unicode.is_digit(character) {
      words.push_char(character)
    } else if not words.ends_with(" ") {
      words.push(' ')
    }
  }

  words
}

// A name can end in two, as in "Co., Ltd.", so "co" is tried last.
fn without_legal_form(take name: Text) -> Text {
  for form in legal_forms {
    if name.strip_suffix(" {form} ") is some(rest) and not rest.is_blank() { name = "{rest} " }
  }

  name
}
