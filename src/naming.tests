import server/scenarios
import ./bidders
import ./cast { rename }
import ./main { play }
import ./scene {
  add_bidder, file, march, matches_in, new_answer, new_draft, open_tender, publishing,
  tender_with_documents, verdict,
}
import ./suppliers

const some_names: List<Name> = [
  Name { kind: :company, text: "Río Verde S.A." },
  Name { kind: :company, text: "Kuapa Co., Ltd." },
  Name { kind: :address, text: "ama@asante.example" },
  Name { kind: :company, text: "A.C.A. Ltd" },
  Name { kind: :company, text: "AG" },
  Name { kind: :company, text: "???" },
]

test "a name is found however it's typed" {
  text = each("Rio Verde asked", "as RÍO\nVERDE’s letter says", "(rio-verde)", "Río Verde S.A.")
  expect first_named(words_of(text), some_names) == "Río Verde S.A."
}

expect first_named(words_of("Ask Kuapa."), some_names) == "Kuapa Co., Ltd."
expect first_named(words_of("Ask A.C.A. today."), some_names) == "A.C.A. Ltd"
expect first_named(words_of("Write to Ama@Asante.example."), some_names) == "ama@asante.example"

test "part of a word or of a name isn't a name" {
  expect first_named(
    words_of(each("Cabo Verde", "a scenario, verde or not", "in bags", "?", "")),
    some_names,
  ) is none
}

// ## Dots in initials

type Finding = passed | warned | refused

fn finding(text: Str, kind: NameKind, name: Str) -> Finding {
  known = [Name { kind, text: name }]
  if first_named(words_of(text), known) is not none { return :refused }
  if mentions(words_of(text), known).is_empty() { :passed } else { :warned }
}

fn spelled(initials: Str, gap: Str, last: Str = "") -> Text {
  letters: List<Text> = List.filled_by(initials.size, i => initials[i..i + 1])
  "{letters.join(gap)}{last}"
}

// There are few, and they overlap, so that a drawn text often has a drawn name or part of one.
table Piece | letters: Str | is_initials: Bool {
  s         | "S"          | true
  a         | "A"          | true
  sa        | "SA"         | true
  co        | "CO"         | true
  usa       | "USA"        | true
  saco      | "SACO"       | true
  cacao     | "Cacao"      | false
  limited   | "Ltd"        | false
}

table Gap  | text: Str {
  space    | " "
  hyphen   | "-"
  and_sign | " & "
  owning   | "'s "
}

type Dots = no_dots | between | after_each
type Phrase = List<(Piece, Gap, Dots)> where 1 <= it.size <= 4

fn written(phrase: Phrase, keeps_dots: Bool) -> Text {
  var text = ""
  for (piece, gap, dots) in phrase {
    if piece.is_initials and keeps_dots and dots is not :no_dots {
      text.add(spelled(piece.letters, ".", if dots is :after_each { "." } else { "" }))
    } else {
      text.add(piece.letters)
    }

    text.add(gap.text)
  }

  text
}

test "the dots in capital initials never decide, in a name or in a text" (
  name: Phrase,
  other: Phrase,
) {
  for kind in NameKind.all {
    for text in [name, other] {
      right = finding(written(text, false), kind, written(name, false))
      for (in_text, in_name) in [(true, false), (false, true), (true, true)] {
        pair = (written(text, in_text), written(name, in_name))
        expect (pair, finding(pair.0, kind, pair.1)) == (pair, right)
      }
    }
  }
}

fn ways_to_spell(initials: Str) -> List<Text> {
  (first, rest) = (initials[..initials.size / 2], initials[initials.size / 2..])
  [
    initials,
    spelled(initials, "."),
    spelled(initials, ".", "."),
    spelled(initials, ". ", "."),
    spelled(initials, " "),
    spelled(initials.lower_ascii(), ".", "."),
    "{spelled(first, ".", ".")} {spelled(rest, ".", ".")}",
    spelled(initials, "-"),
    spelled(initials, "/"),
    spelled(initials, "&"),
  ]
}

const sentences: List<Text> = [
  "*", "Ask * today.", "It's a * lot.", "That's plan B. * asked.", "*'s bags", "Selon l'*, oui.",
  "Prices_*.pdf", "* A bidder asked.",
]

// Whatever is between the letters, a rival would read the name.
test "a name is caught however it and the text spell its initials" {
  (style, initials): (Str, Str) = each(
    ("*", "SACO"),
    ("*", "ACA"),
    ("* Cocoa", "JB"),
    ("Cacao *", "SA"),
    ("Cacao *", "SARL"),
    ("* Ito", "KT"),
  )
  for name in ways_to_spell(initials).map(it => style.replace("*", it)) {
    for mention in ways_to_spell(initials).map(it => style.replace("*", it)) {
      for text in sentences.map(it => it.replace("*", mention)) {
        expect (name, text, finding(text, :company, name)) == (name, text, :refused)
        for kind in [NameKind.former_company, :contact] {
          expect (name, text, finding(text, kind, name)) != (name, text, :passed)
        }
      }
    }
  }
}

test "initials aren't found across ordinary words, or inside other initials" {
  (text, inside): (Str, List<Text>) = each(
    ("No, it's a firm date.", ["ITS", "ITSA", "SA", "SACO"]),
    ("I’m a buyer, and this is a test.", ["IM", "MA", "ISA", "MASA"]),
    ("Not from the U.S.A. at a guess.", ["US", "SA", "SACO", "USAG", "ATA"]),
  )
  for initials in inside {
    for name in [initials, spelled(initials, ".", "."), spelled(initials, ". ", ".")] {
      for kind in NameKind.all { expect (name, finding(text, kind, name)) == (name, :passed) }
    }
  }
}

// ## Which names count in an answer

test "an answer is refused for a bidder's name without its Corp, a former name, or a pasted contact"
    with scenarios {
  play(() => {
    s = open_tender()
    _ = add_bidder(s, "Sambirano Agro Corp.")
    rename(s.buyer, s.asante.id, "Volta Beans")
    s.buyer.send(Server.suppliers.add_contact(s.rio.id, "Yaw\u{a0}Boateng", "yaw@example.com"))
    names: [Str] = ["Sambirano Agro", "Asante Cocoa Ltd", "Yaw Boateng"]
    expect names.filter(name => verdict(s, "As {name} asked, yes.") != :names_a_bidder) == []
  })
}

// How cocoa traders' names are written in their own countries. Keep this apart from the code's
// list.
const styles: List<Text> = [
  "* Ltd", "* Limited", "* Co., Ltd.", "* Company Limited", "* & Co.", "* and Company", "* Corp.",
  "* Corporation", "*, Inc.", "* Incorporated", "* L.L.C.", "* LLP", "* P.L.C.", "* (Pty) Ltd",
  "* Pte. Ltd.", "* Pvt. Ltd.", "* Sdn. Bhd.", "* Berhad", "PT * Tbk", "The * Company", "* AG",
  "* GmbH & Co. KG", "* SE", "* B.V.", "* N.V.", "* BVBA", "* A/S", "* ApS", "* AB", "* Oy",
  "* S.p.A.", "* S.r.l.", "* S.L.", "* Lda.", "* S.à r.l.", "* Sagl", "* et Cie", "* SASU",
  "* SCOOPS", "* COOP-CA", "* S.A.C.", "* S.A.A.", "* E.I.R.L.", "* C.A.", "* Cía. Ltda.",
  "* y Cía. S.A.S.", "* S.A. de C.V.", "* S. de R.L.",
]

test "a company is known without its legal form, before and after it's renamed" with scenarios {
  set_time_limit(5m)
  play(() => {
    s = open_tender()
    var missed = List<Text>()
    for i, style in styles {
      name = style.replace("*", "Kokoo {i}")
      id = add_bidder(s, name)
      if verdict(s, "Ask Kokoo {i} today.") != :names_a_bidder { missed.push(name) }
      rename(s.buyer, id, "Second {i}")
      rename(s.buyer, id, "Third {i}")
      for known in ["Kokoo", "Second", "Third"] {
        if verdict(s, "Ask {known} {i} today.") != :names_a_bidder {
          missed.push("{name}: {known}")
        }
      }
    }

    expect missed == []
  })
}

test "a contact is known whatever is between their two names" with scenarios {
  gap: Str = each(" ", "  ", "\t", "\u{a0}", "\u{202f}", "\u{3000}", ".", ",")
  play(() => {
    s = open_tender()
    s.buyer.send(Server.suppliers.add_contact(s.rio.id, "Yaw{gap}Boateng", "yb@example.com"))
    expect verdict(s, "Ask Yaw Boateng.") == :names_a_bidder
  })
}

test "an answer can mention cacao and São Paulo, though Paulo Sá and Cacao S.A. take part"
    with scenarios {
  play(() => {
    s = open_tender()
    s.buyer.send(
      Server.suppliers.add_contact(add_bidder(s, "Cacao S.A."), "Paulo Sá", "ps@example.com")
    )
    texts: [Str] = ["Fine cacao only.", "Samples go to São Paulo."]
    expect texts.filter(text => verdict(s, text) == :names_a_bidder) == []
    expect verdict(s, "Ask Cacao SA.") == :names_a_bidder
      and verdict(s, "Ask Paulo Sa.") == :names_a_bidder
  })
}

// A buyer can't overrule a refusal, and can't always do without a word.
test "no name keeps the trade's own words, or a first name, out of an answer" with scenarios {
  set_time_limit(5m)
  play(() => {
    s = open_tender()
    words: [Str] = ["Cocoa", "Cacao", "Kakao", "Cacau", "Chocolate", "Beans", "Cocoa Beans"]
    for i, style in styles { _ = add_bidder(s, style.replace("*", words[i % words.size])) }
    for i, surname in ["", "Sá", "Co", "Ag", "Oy", "Se"] {
      s.buyer.send(Server.suppliers.add_contact(s.rio.id, "May {surname}", "c{i}@example.com"))
    }

    expect words.filter(word => verdict(s, "Ship the {word} soon.") == :names_a_bidder) == []
    expect verdict(s, "You may ship in May.") != :names_a_bidder
  })
}

test "renaming a company frees any word that its name ruled out" with scenarios {
  set_time_limit(5m)
  play(() => {
    s = open_tender()
    for i, style in styles + ["*"] {
      name = style.replace("*", "Ghana")
      rename(s.buyer, add_bidder(s, name), "Kokoo {i}")
    }

    expect verdict(s, "Ship from the Ghana coast.") != :names_a_bidder
    expect verdict(s, "Ask Ghana Ltd.") == :names_a_bidder
  })
}

// ## A bidder's initials

test "a bidder is named, though the dots in its ending differ" with scenarios {
  (name, text): (Str, Str) = each(
    ("Cacao SA", "Cacao S.A. asked about bags."),
    ("Cacao SA", "Cacao S.A.'s question was about bags."),
    ("Cacao BV", "Cacao B.V. asked."),
    ("Cacao S.A. de C.V.", "Cacao SA de CV asked."),
  )
  play(() => {
    s = open_tender()
    _ = add_bidder(s, name)
    expect verdict(s, text) == :names_a_bidder
    expect s.publish(:minor, "Fine cacao only.") succeeds
  })
}

test "a bidder is named in a file's name or in the terms, though the dots in its ending differ"
    with scenarios {
  play(() => {
    s = open_tender()
    id = add_bidder(s, "Cacao SA")
    expect verdict(s, "See the file.", changes: [:add(file("Cacao S.A. prices.pdf"))])
      == :names_a_bidder
    draft = new_draft(s.buyer, "Butter", march(9), "Cacao S.A. asked about bags.")
    expect s.buyer.send(Server.bidders.review(draft, [id])).matches.map(it => (it.place, it.words))
      == [(:description, "cacao sa")]
  })
}

test "S.A.C.O. is one word, which isn't in “it's a”, and is only warned of once it's renamed"
    with scenarios {
  play(() => {
    s = open_tender()
    id = add_bidder(s, "S.A.C.O.")
    harmless: [Str] = ["No, it's a firm date.", "There’s a limit of 7.5%.", "Not from the U.S.A."]
    naming: [Str] = ["S.A.C.O. asked.", "SACO asked."]
    for text in harmless { expect s.publish(:minor, text) succeeds }
    for text in naming { expect verdict(s, text) == :names_a_bidder }

    rename(s.buyer, id, "Société Africaine de Cacao")
    for text in harmless { expect s.publish(:minor, text) succeeds }
    for text in naming {
      expect verdict(s, text) == :warned
      accepted = matches_in(s, text)
      expect accepted.map(it => it.words) == ["saco"]
      expect s.buyer.send(publishing(s.id, new_answer(:minor, text), accepted: accepted)) succeeds
    }
  })
}

test "a short former name is only warned of if it was in capitals" with scenarios {
  play(() => {
    s = tender_with_documents()
    (oro, aca) = (add_bidder(s, "Oro"), add_bidder(s, "ACA"))
    expect verdict(s, "Oro asked.") == :names_a_bidder
    expect verdict(s, "Aca asked.") == :names_a_bidder

    rename(s.buyer, oro, "Volta Ltd")
    rename(s.buyer, aca, "Kumasi Ltd")
    expect verdict(s, "Oro asked.") == :passed
    for text in ["ACA asked.", "A.C.A. asked.", "Aca asked."] {
      expect (text, matches_in(s, text).map(it => it.words)) == (text, ["aca"])
    }
  })
}
