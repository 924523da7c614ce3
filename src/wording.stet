// Splits a text into the words that it's compared by. The dots in initials are dropped here, so
// "S.A." is the one word "sa" to every check.
import text_search
import unicode

// `letters` are in lower case, with no accents, and `gap` is what came before them. A word may be
// initials if it had dots, is in capitals, or is one letter, apart from the "s" of "it's".
pub data Word { letters: Text, gap: Text = " ", is_initials: Bool = false }

pub fn words_of(text: Str) -> List<Word> {
  var words = List<Word>(), gap = " ", letters = "", follows_letter = false
  for character in fold_but_capitals("{text} ").chars {
    if unicode.is_letter(character) or unicode.is_digit(character) {
      letters.push_char(character)
      continue
    }

    if not letters.is_empty() {
      is_letter = is_one_letter(letters)
      if is_letter and follows_letter and gap == "." {
        edit last = words[words.size - 1]
        last.letters.add(letters.lower_ascii())
        last.is_initials = true
      } else {
        is_tail = gap is "'" | ".'"
        is_initials = (is_letter and not is_tail) or letters.bytes.all(byte => byte is 'A'..='Z')
        words.push(Word { letters: letters.lower_ascii(), gap, is_initials })
      }

      follows_letter = is_letter
      letters.clear()
      gap.clear()
    }

    gap.push_char(character)
  }

  words
}

fn fold_but_capitals(text: Str) -> Text {
  var folded = "", start = 0
  for at, byte in text.bytes {
    if byte is not 'A'..='Z' { continue }
    folded.add(text_search.fold(text[start..at]))
    folded.push(byte)
    start = at + 1
  }

  folded + text_search.fold(text[start..])
}

pub fn letter_count(word: Str) -> Int {
  var count = 0
  for character in word.chars {
    if unicode.is_letter(character) { count += 1 }
  }

  count
}

// This counts as a reader would, so "it's" is one word.
pub fn is_a_word_or_two(text: Str) -> Bool {
  unicode.words(text).count(word => not words_of(word).is_empty()) <= 2
}

fn is_one_letter(word: Str) -> Bool { word.char_count() == 1 and letter_count(word) == 1 }

pub fn joined(words: [Word], separator: Str) -> Text {
  words.map(word => word.letters[..]).join(separator)
}

// Makes one word of "J. B." too. That's for a name, since "plan B. A bid" has no initials.
pub fn with_initials_joined(name: [Word]) -> List<Word> {
  var words = List<Word>(), follows_letter = false
  for word in name {
    is_letter = word.is_initials and is_one_letter(word.letters)
    if is_letter and follows_letter and word.gap.replace(".", "").is_blank() {
      words[words.size - 1].letters.add(word.letters)
    } else {
      words.push(word)
    }

    follows_letter = is_letter
  }

  words
}

// Whether the text has these words in a row. Its initials may be grouped in another way, so
// "S. A. C. O." has "SACO", and "HM" has "H&M". But "U.S.A." doesn't have "SA".
pub fn has(text: [Word], name: [Word]) -> Bool {
  first_byte = name.first()?.letters.bytes.first()
  for at, word in text {
    if word.letters.bytes.first() != first_byte { continue }
    is_tail = is_one_letter(word.letters) and not word.is_initials
    if not is_tail and starts_with(text[at..], name) { return true }
  }

  false
}

// Walks both a byte at a time. A word may end on just one side only among the text's initials.
fn starts_with(text: [Word], name: [Word]) -> Bool {
  var at = 0, used = 0  // the text's word, and how much of it has been matched
  for wanted in name {
    if used > 0 and used < text[at].letters.size and not text[at].is_initials { return false }
    for i, byte in wanted.letters.bytes {
      if used == text[at].letters.size {
        next = text.get(at + 1) else return false
        if i > 0 and not (text[at].is_initials and next.is_initials) { return false }
        (at, used) = (at + 1, 0)
      }

      if text[at].letters[used] != byte { return false }
      used += 1
    }
  }

  used == text[at].letters.size
}
