const names: List<Name> = [
  Name { kind: :company, text: "Río Verde S.A." },
  Name { kind: :company, text: "Kuapa Co., Ltd." },
  Name { kind: :address, text: "ama@asante.example" },
  Name { kind: :company, text: "A.C.A. Ltd" },
  Name { kind: :company, text: "AG" },
  Name { kind: :company, text: "???" },
]

test "a name is found however it's typed" {
  text = each("Rio Verde asked", "as RÍO\nVERDE’s letter says", "(rio-verde)", "Río Verde S.A.")
  expect first_named(text, names) == "Río Verde S.A."
}

expect first_named("Ask Kuapa.", names) == "Kuapa Co., Ltd."
expect first_named("Ask A.C.A. today.", names) == "A.C.A. Ltd"
expect first_named("Write to Ama@Asante.example.", names) == "ama@asante.example"

test "part of a word or of a name isn't a name" {
  expect first_named(each("Cabo Verde", "a scenario, verde or not", "in bags", "?", ""), names)
    is none
}

test "a question is repeated if only its punctuation differs, or if a long one is pasted in" {
  long = "Can we deliver our first lot from Tema in May?"
  expect repeats("why jute", ["Why jute?"], [])
  expect repeats("A bidder asks: {long}", [long], [])
  expect not repeats("Why jute and not sisal?", ["Why jute?"], [])
  expect not repeats("Can the first lot arrive in May?", [long], [])
}

// ## Dots in initials

type Verdict = passed | warned | refused

fn verdict(text: Str, kind: NameKind, name: Str) -> Verdict {
  known = [Name { kind, text: name }]
  if first_named(text, known) is not none { return :refused }
  if mentions(words_of(text), known).is_empty() { :passed } else { :warned }
}

fn spelled(initials: Str, gap: Str, last: Str = "") -> Text {
  letters: List<Text> = List.filled_by(initials.size, i => initials[i..i + 1])
  "{letters.join(gap)}{last}"
}

// There are few, and they overlap, so that a drawn text often has a drawn name or part of one.
table Piece | letters: Str | is_initials: Bool {
  s         | "S"          | true
  a         | "A"          | true
  sa        | "SA"         | true
  co        | "CO"         | true
  usa       | "USA"        | true
  saco      | "SACO"       | true
  cacao     | "Cacao"      | false
  limited   | "Ltd"        | false
}

table Gap  | text: Str {
  space    | " "
  hyphen   | "-"
  and_sign | " & "
  owning   | "'s "
}

type Dots = no_dots | between | after_each
type Phrase = List<(Piece, Gap, Dots)> where 1 <= it.size <= 4

fn written(phrase: Phrase, keeps_dots: Bool) -> Text {
  var text = ""
  for (piece, gap, dots) in phrase {
    if piece.is_initials and keeps_dots and dots is not :no_dots {
      text.add(spelled(piece.letters, ".", if dots is :after_each { "." } else { "" }))
    } else {
      text.add(piece.letters)
    }

    text.add(gap.text)
  }

  text
}

test "the dots in initials never decide, in a name or in a text" (name: Phrase, other: Phrase) {
  for kind in NameKind.all {
    for text in [name, other] {
      right = verdict(written(text, false), kind, written(name, false))
      for (in_text, in_name) in [(true, false), (false, true), (true, true)] {
        pair = (written(text, in_text), written(name, in_name))
        expect (pair, verdict(pair.0, kind, pair.1)) == (pair, right)
      }
    }
  }
}

fn ways_to_spell(initials: Str) -> List<Text> {
  (first, rest) = (initials[..initials.size / 2], initials[initials.size / 2..])
  [
    initials,
    spelled(initials, "."),
    spelled(initials, ".", "."),
    spelled(initials, ". ", "."),
    spelled(initials, " "),
    spelled(initials.lower_ascii(), ".", "."),
    "{spelled(first, ".", ".")} {spelled(rest, ".", ".")}",
    spelled(initials, "-"),
    spelled(initials, "/"),
    spelled(initials, "&"),
  ]
}

const sentences: List<Text> = [
  "*", "Ask * today.", "It's a * lot.", "That's plan B. * asked.", "*'s bags", "Selon l'*, oui.",
  "Prices_*.pdf", "* A bidder asked.",
]

// Whatever is between the letters, a rival would read the name.
test "a name is caught however it and the text spell its initials" {
  (style, initials): (Str, Str) = each(
    ("*", "SACO"),
    ("*", "ACA"),
    ("* Cocoa", "JB"),
    ("Cacao *", "SA"),
    ("Cacao *", "SARL"),
    ("* Ito", "KT"),
  )
  for name in ways_to_spell(initials).map(it => style.replace("*", it)) {
    for mention in ways_to_spell(initials).map(it => style.replace("*", it)) {
      for text in sentences.map(it => it.replace("*", mention)) {
        expect (name, text, verdict(text, :company, name)) == (name, text, :refused)
        for kind in [NameKind.former_company, :contact] {
          expect (name, text, verdict(text, kind, name)) != (name, text, :passed)
        }
      }
    }
  }
}

test "initials aren't found across ordinary words, or inside other initials" {
  (text, inside): (Str, List<Text>) = each(
    ("No, it's a firm date.", ["ITS", "ITSA", "SA", "SACO"]),
    ("I’m a buyer, and this is a test.", ["IM", "MA", "ISA", "MASA"]),
    ("Not from the U.S.A. at a guess.", ["US", "SA", "SACO", "USAG", "ATA"]),
  )
  for initials in inside {
    for name in [initials, spelled(initials, ".", "."), spelled(initials, ". ", ".")] {
      for kind in NameKind.all { expect (name, verdict(text, kind, name)) == (name, :passed) }
    }
  }
}

test "nor do the dots decide whether a question is copied" {
  (ours, theirs) = (each("USA", "U.S.A."), each("USA", "U.S.A."))
  expect repeats("From the {ours}", ["From the {theirs}?"], [])
  question: Text = "Hello. May we ship from the {theirs} in June? Thanks"
  expect copied_passage("So may we ship from the {ours} in June?", [question], [])
    == "may we ship from the usa in june"
  expect copied_passage("Can we ship from the {ours} in June?", [question], []) is none
}
