// Cocoa beans has Asante Cocoa Ltd (Ama Owusu) and Río Verde S.A. (Luis Paredes) as its bidders.
import calls { Seen }
import tasks
import test_tabs { BrowserTab, css }
import server/scenarios { checkpoint, wait }
import ./answers { NewAnswer }
import ./bidders
import ./cast { add_supplier, invited, rename }
import ./main { play }
import ./questions
import ./scene {
  Scene, add_bidder, add_to_draft, file, id_of, invite, march, matches_in, new_answer, new_draft,
  open_tender, publishing, replacing, tender_with_documents, verdict, withdrawing,
}
import ./screens { choose_bidders, dialog_text, write_answer }
import ./suppliers
import ./tenders

// ## Refusals

test "a buyer who leaves in a supplier's words or name is told, and keeps their typing"
    with scenarios, test_tabs {
  play(() => {
    s = open_tender()
    _ = s.asante.contact.send(Server.questions.ask(s.id, "May we ship from Tema?"))
    tab = s.buyer.open_tab("/publish/{s.id}")
    tab.type("Reworded question", "May we ship from Tema?")
    tab.type("Answer", "Yes, asante cocoa may.")
    tab.click("No, it only clarifies")
    tab.click("Publish to every bidder")
    expect tab.has_text(css(".field-error"), "a supplier's own words")

    tab.type("Reworded question", "Which ports may be used?")
    tab.click("Publish to every bidder")
    expect tab.texts(css(".field-error"))
      == ["This names Asante Cocoa Ltd, which would tell the others who is bidding."]
    expect tab.value("Answer") == "Yes, asante cocoa may." and not tab.is_visible("Publish now")
  })
}

test "an answer that names a bidder is refused even if it skips the review" with scenarios {
  play(() => {
    s = open_tender()
    for name in ["Rio Verde", "Luis Paredes", "ama@example.com"] {
      expect s.publish(:minor, "Ask {name}.") fails e and e.message.contains("who is bidding")
      in_question = NewAnswer { ..new_answer(:minor), question: "May {name} bid?" }
      expect s.buyer.send(publishing(s.id, in_question)) fails e
        and e.message.contains("who is bidding")
    }
  })
}

test "what's refused can't be accepted" with scenarios, test_tabs {
  play(() => {
    (s, text) = (open_tender(), "Asante Cocoa may.")
    tab = write_answer(s, text)
    tab.click("Publish to every bidder")
    expect tab.has_text(css(".field-error"), "who is bidding") and tab.count(css("dialog")) == 0

    word = matches_in(s, "Asante may.")[0]
    accepted = [word, Match { ..word, words: "asante cocoa" }]
    expect s.buyer.send(publishing(s.id, new_answer(:minor, text), accepted: accepted)) fails e
      and e.message.contains("who is bidding")
  })
}

test "an answer is refused for a name in its text, then in a file's name, then for a copied passage"
    with scenarios {
  play(() => {
    s = tender_with_documents()
    question: Text = "Can we deliver our first lot from Tema in May?"
    _ = s.asante.contact.send(Server.questions.ask(s.id, "Hello. {question} Thanks"))
    var answer = NewAnswer { question, text: "Rio Verde may.", weight: :minor }
    var changes: List<NewChange> = [:add(file("Luis Paredes.pdf"))]
    expect s.buyer.send(Server.answers.review(s.id, changes, answer)) fails e
      and e.message == "This names Río Verde S.A., which would tell the others who is bidding."
      and e.field == "text"

    answer.text = "Yes."
    expect s.buyer.send(Server.answers.review(s.id, changes, answer)) fails e
      and e.message
        == "“Luis Paredes.pdf” names Luis Paredes, which would tell the others who is bidding."
      and e.field is none

    changes = [:add(file("Ports.pdf"))]
    expect s.buyer.send(Server.answers.review(s.id, changes, answer)) fails e
      and e.message
        == "These are a supplier's own words, which could give it away: “can we deliver our first lot from tema”. Reword them."
      and e.field == "question"

    expect verdict(s, "Yes.", "Is May allowed?", changes) == :passed
  })
}

test "a refusal of the reworded question comes first, and in each part a name comes first"
    with scenarios {
  play(() => {
    s = open_tender()
    (own, naming): (Text, Text) = ("May we ship early?", "Is Rio Verde bidding?")
    for question in [own, naming] {
      _ = s.asante.contact.send(Server.questions.ask(s.id, question))
    }

    expect verdict(s, own, naming) == :names_a_bidder
    expect verdict(s, naming, own) == :own_words("question")
    expect verdict(s, naming) == :names_a_bidder
    expect verdict(s, own, changes: [:add(file("Rio Verde.pdf"))]) == :own_words("text")
  })
}

// ## Warnings

const amas_question: Text =
  "Dear Sirs, can we deliver our first 400 tonnes from Tema in May? Kind regards"

test "a buyer is warned of a short name, a surname, or part of a private question"
    with scenarios, test_tabs {
  (text, quote): (Str, Str) = each(
    ("As Asante asked, jute is fine.", "“asante”"),
    ("Dear Ms Owusu, jute is fine.", "“owusu”"),
    (
      "You asked: can we deliver our first 400 tonnes from Tema in May? Yes.",
      "“can we deliver our first 400 tonnes from tema in may”",
    ),
  )
  play(() => {
    s = open_tender()
    _ = s.asante.contact.send(Server.questions.ask(s.id, amas_question))
    tab = write_answer(s, text)
    tab.click("Publish to every bidder")
    expect tab.has_text(css("dialog"), quote)
  })
}

test "a buyer is warned of terms that name the bidders" with scenarios, test_tabs {
  play(() => {
    s = open_tender()
    id = new_draft(s.buyer, "Butter", march(9), "Sent to Asante Cocoa Ltd and Río Verde S.A.")
    tab = choose_bidders(s, id, ["Asante Cocoa Ltd", "Río Verde S.A."])
    for quote in ["“asante cocoa”", "“rio verde”"] { expect tab.has_text(css("dialog"), quote) }
  })
}

fn warnings_in(tab: BrowserTab) -> List<Text> {
  dialog_text(tab).split_text(" • ").list()[1..].map(line => Text(line))
}

fn answer_texts(s: Scene) -> List<Text> {
  s.rio.contact.send(Server.answers.list(s.id)).map(answer => Text(answer.text))
}

test "a buyer goes back from a warning, and then accepts it" with scenarios, test_tabs {
  play(() => {
    (s, text) = (open_tender(), "As ASANTE asked, Ms Owusu may use jute.")
    wait(30s)
    (since, tab) = (checkpoint(), write_answer(s, text))
    tab.click("Publish to every bidder")
    expect warnings_in(tab) == [
      "The answer has “asante”, from the name of Asante Cocoa Ltd",
      "The answer has “owusu”, from Ama Owusu, a contact of Asante Cocoa Ltd",
    ]
    tab.click("Go back")
    wait(30s)
    expect answer_texts(s) == [] and since.outgoing_calls("MAIL").is_empty()
    expect tab.value("Answer") == text

    tab.click("Publish to every bidder")
    tab.click("Accept and send")
    for firm in [s.asante, s.rio] {
      board = firm.contact.open_tab("/tenders/{s.id}/answers")
      expect board.texts(css(".answer :is(header > span, .written)"))
        == ["Answer 1", "Is a later delivery allowed?", text]
    }

    expect matches_in(s, "Cocoa may ship from Rio in limited lots.") == []
  })
}

test "each copied passage is quoted whole, with who asked it" with scenarios, test_tabs {
  play(() => {
    s = open_tender()
    for _ in 0..2 {
      _ = s.asante.contact.send(Server.questions.ask(s.id, amas_question))
    }

    _ = s.rio.contact.send(Server.questions.ask(s.id, "Hi. Do you take 62.5 kg bags of sisal?"))
    expect matches_in(s, "Our first 400 tonnes from Tema in June.") == []

    text = """
      Do you take 62.5 kg bags of sisal? No. Dear Sirs, can we deliver our first 400 what?
      Our first 400 tonnes from Tema in May? Yes.
      """
    tab = write_answer(s, text)
    tab.click("Publish to every bidder")
    expect warnings_in(tab) == [
      "The answer has “dear sirs can we deliver our first 400”, from a private question by Asante Cocoa Ltd",
      "The answer has “our first 400 tonnes from tema in may”, from a private question by Asante Cocoa Ltd",
      "The answer has “do you take 62 5 kg bags of sisal”, from a private question by Río Verde S.A.",
    ]

    // Once they're published, those words are public.
    _ = s.buyer.send(publishing(s.id, new_answer(:minor, text), accepted: matches_in(s, text)))
    expect matches_in(s, text) == []
  })
}

test "a match that arises while the warning is open has to be accepted too"
    with scenarios, test_tabs {
  play(() => {
    (s, ruth) = (open_tender(), invited("ruth").0)
    newcomer = add_supplier(ruth, "Sambirano Export Ltd")
    text = "Asante and Sambirano beans both qualify."
    tab = write_answer(s, text)
    tab.click("Publish to every bidder")
    of_asante = "The answer has “asante”, from the name of Asante Cocoa Ltd"
    expect warnings_in(tab) == [of_asante]

    invite(ruth, s.id, [newcomer])
    tab.click("Accept and send")
    expect answer_texts(s) == [] and tab.has_text(css("dialog"), "Nothing was sent")
    expect warnings_in(tab)
      == [of_asante, "The answer has “sambirano”, from the name of Sambirano Export Ltd"]
    tab.click("Accept and send")
    expect answer_texts(s) == [text]
  })
}

test "accepting one match doesn't cover another, even of the same word" with scenarios {
  play(() => {
    s = open_tender()
    _ = add_bidder(s, "Owusu Asante Exports")
    answer = NewAnswer { ..new_answer(:minor, "Owusu, for Asante."), question: "For Asante?" }
    matches = s.buyer.send(Server.answers.review(s.id, [], answer)).matches
    expect matches.size == 6
    for left_out in matches {
      publish = publishing(s.id, answer, accepted: matches.filter(it => it != left_out))
      expect s.buyer.send(publish) fails e and e.code == "ask_again"
    }

    expect s.buyer.send(publishing(s.id, answer, accepted: matches)) == 1
  })
}

test "a buyer who goes back from a warning about the terms still has a draft"
    with scenarios, test_tabs {
  play(() => {
    s = open_tender()
    id = new_draft(
      s.buyer,
      "Butter, for Luis",
      march(9),
      "Sent to Asante Cocoa Ltd and Río Verde S.A.",
    )
    wait(30s)
    (since, tab) = (checkpoint(), choose_bidders(s, id, ["Asante Cocoa Ltd", "Río Verde S.A."]))
    expect warnings_in(tab) == [
      "The description has “asante cocoa”, from the name of Asante Cocoa Ltd",
      "The title has “luis”, from Luis Paredes, a contact of Río Verde S.A.",
      "The description has “rio verde”, from the name of Río Verde S.A.",
    ]
    tab.click("Go back")
    wait(30s)
    expect since.outgoing_calls("MAIL").is_empty()
    tab.click("Edit draft")
    tab.type("Title", "Butter")
    tab.click("Save")
    expect tab.is_visible("Butter") and tab.is_visible("Draft")
  })
}

test "inviting a supplier warns of each answer that names it, even one that's just been published"
    with scenarios, test_tabs {
  play(() => {
    s = open_tender()
    _ = s.publish(:minor, "Sambirano beans qualify.")
    id = add_supplier(s.buyer, "Volta")
    rename(s.buyer, id, "Sambirano Export Ltd")
    tab = choose_bidders(s, s.id, ["Sambirano Export Ltd"])
    of_first = "Answer 1 has “sambirano”, from the name of Sambirano Export Ltd"
    expect warnings_in(tab) == [of_first]

    _ = s.publish(:minor, "So do Volta beans.")
    tab.click("Accept and send")
    expect s.buyer.send(Server.bidders.list(s.id)).size == 2
    expect warnings_in(tab)
      == [of_first, "Answer 2 has “volta”, from Volta, a former name of Sambirano Export Ltd"]
    tab.click("Accept and send")
    expect s.buyer.send(Server.bidders.list(s.id)).size == 3
    expect s.buyer.send(Server.bidders.review(s.id, [id])).matches == []
  })
}

test "if an answer and an invitation that match are sent at once, only the first goes out unasked"
    with scenarios {
  set_time_limit(5m)
  play(() => {
    s = open_tender()
    id = add_supplier(s.buyer, "Sambirano Export Ltd")
    seen = Seen.of(s.buyer.send(Server.tenders.overview(s.id)).terms)
    both = [
      s.buyer.new_call(publishing(s.id, new_answer(:minor, "Sambirano beans qualify."))),
      s.buyer.new_call(Server.bidders.invite(s.id, seen, [], [], [id])),
    ]
    statuses = simulate(only: [], () => tasks.map_index(2, i => both[i].send().status()))
    expect statuses.sorted() == [200, 400]
  })
}

// ## Files' names

test "a file's name is refused or warned of as an answer's text is, and its inside isn't read"
    with scenarios {
  play(() => {
    s = tender_with_documents()
    answer = new_answer(:material)
    for is_new in [true, false] {
      bring = [file("Asante_Cocoa_prices.xlsx"), file("Owusu notes {is_new}.pdf")].map(new => {
        if is_new { NewChange.add(new) } else { :replace(id_of(s.buyer, s.id, "Prices.xlsx"), new) }
      })

      matches = s.buyer.send(Server.answers.review(s.id, [bring[1]], answer)).matches
      expect matches.map(it => (it.place, it.words))
        == [(:file("Owusu notes {is_new}.pdf"), "owusu")]

      forged = Match {
        ..matches[0],
        place: :file("Asante_Cocoa_prices.xlsx"),
        words: "asante cocoa",
      }

      expect s.buyer.send(publishing(s.id, answer, changes: [bring[0]], accepted: [forged])) fails e
        and e.message
          == "“Asante_Cocoa_prices.xlsx” names Asante Cocoa Ltd, which would tell the others who is bidding."
      expect s.buyer.send(publishing(s.id, answer, changes: [bring[1]])) fails e
        and e.code == "ask_again"
      expect s.buyer.send(publishing(s.id, answer, changes: [bring[1]], accepted: matches)) succeeds
    }

    contents: List<List<u8>> = [concat(["Asante Cocoa Ltd"])]
    notes = publishing(s.id, answer, changes: [:add(file("Notes.txt", 16))], contents: contents)
    expect s.buyer.send(notes) == 3
    expect s.publish(:material, changes: [withdrawing(s, "Owusu notes true.pdf")]) == 4
  })
}

test "inviting a supplier warns of each version whose name points to it" with scenarios, test_tabs {
  play(() => {
    s = open_tender().with_draft()
    for name in ["Asante_Cocoa_prices.xlsx", "Paredes.pdf"] { add_to_draft(s.buyer, s.id, name) }
    expect invite(s.buyer, s.id, [s.asante.id]) fails e and e.code == "ask_again"
    tab = choose_bidders(s, s.id, ["Asante Cocoa Ltd"])
    expect dialog_text(tab).contains(
      "away: • The file name “Asante_Cocoa_prices.xlsx” has “asante cocoa”, from the name of Asante Cocoa Ltd"
    )
    tab.click("Accept and send")

    _ = s.publish(:material, changes: [replacing(s, "Paredes.pdf", "Walls.pdf")])
    expect invite(s.buyer, s.id, [s.rio.id]) fails e and e.code == "ask_again"
    later = choose_bidders(s, s.id, ["Río Verde S.A."])
    for words in [
      "The board doesn't read inside a file.",
      "• Paredes.pdf, version 1, 18 bytes (no longer current) • Walls.pdf, version 2, 40 bytes",
      "The file name “Paredes.pdf” has “paredes”, from Luis Paredes, a contact of Río Verde S.A.",
    ] {
      expect dialog_text(later).contains(words)
    }
  })
}

// ## What goes out when nothing has been accepted
// These skip the page, and their words are sorted by hand from the rule.

// Gives the supplier two former names and three contacts, none of whom joins.
fn give_history(s: Scene, id: Str) {
  rename(s.buyer, id, "Volta")
  rename(s.buyer, id, "The Nosy Cacao Company Limited")
  rename(s.buyer, id, "Sol y Mar GmbH")
  for (contact, login) in [("Hery Raköto-Bé", "trade"), ("Kofi", "km"), ("Li Wu", "lw")] {
    s.buyer.send(Server.suppliers.add_contact(id, contact, "{login}@example.com"))
  }
}

const telling_words: List<Text> = [
  "Sambirano", "SAMBIRANO’s", "export", "Volta", "(nosy)", "Hery", "Rakoto", "raköto", "Kofi",
]

const harmless_words: List<Text> = [
  "Sol", "Mar", "Bé", "Wu", "2000", "Limited", "Company", "GmbH", "cacao", "beans", "The", "trade",
  "example", "exports", "Voltage", "Sambi rano",
]

test "an answer goes out unasked only if neither part has a word of a bidder's names"
    with scenarios {
  set_time_limit(5m)
  play(() => {
    s = open_tender()
    give_history(s, add_bidder(s, "Sambirano Beans Export 2000 Ltd"))
    for word in telling_words + harmless_words {
      text: Text = "We hear that {word} will do."
      for answer in [new_answer(:minor, text), NewAnswer { ..new_answer(:minor), question: text }] {
        is_out = s.buyer.post_call(publishing(s.id, answer)).status() == 200
        expect (word, is_out) == (word, harmless_words.has(word))
      }
    }

    expect s.rio.contact.send(Server.answers.list(s.id)).size == harmless_words.size * 2
  })
}

test "an invitation goes out unasked only if nothing public points to that supplier"
    with scenarios {
  set_time_limit(5m)
  place: Str = each("title", "description", "question", "text")
  play(() => {
    s = open_tender()
    newcomer = add_supplier(s.buyer, "Sambirano Beans Export 2000 Ltd")
    give_history(s, newcomer)
    whole_names: List<Text> = ["sol y mar", "Li Wu", "lw@example.com"]
    for word in telling_words + whole_names + harmless_words {
      id = new_draft(s.buyer, put(word, place, "title"), march(9), put(word, place, "description"))
      invite(s.buyer, id, [s.rio.id])
      (question, text) = (put(word, place, "question"), put(word, place, "text"))
      _ = s.buyer.send(publishing(id, NewAnswer { question, text, weight: :minor }, march(9)))

      _ = invite(s.buyer, id, [s.asante.id, newcomer]) catch _ {}
      invited_count = s.buyer.send(Server.bidders.list(id)).size
      expect (word, invited_count) == (word, if harmless_words.has(word) { 3 } else { 1 })
    }
  })
}

fn put(word: Str, wanted: Str, place: Str) -> Text {
  if place == wanted { "About {word} today" } else { "Nothing special" }
}
