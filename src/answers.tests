import test_tabs { css }
import server/scenarios { becomes_true, day, move_clock }
import ./acknowledgments
import ./cast { rename }
import ./main { play }
import ./scene {
  add_bidder, invite, march, new_answer, new_draft, open_tender, publishing, tender_with_documents,
  verdict, withdrawing,
}
import ./suppliers

test "one reworded answer settles two questions, and reaches every bidder"
    with scenarios, test_tabs {
  play(() => {
    s = open_tender()
    move_clock(day * 3)
    _ = s.asante.contact.send(Server.questions.ask(s.id, "May we ship from Tema in bulk?"))
    tab = s.buyer.open_tab("/tenders/{s.id}/questions")
    tab.click("Answer for everyone")
    _ = s.rio.contact.send(Server.questions.ask(s.id, "Must we use jute bags?"))
    _ = s.rio.contact.send(Server.questions.ask(s.id, "Who pays the duty?"))
    boards = [s.asante, s.rio].map(firm => firm.contact.open_tab("/tenders/{s.id}/answers"))

    scenarios.wait(3s)
    tab.click(css(".choice .written", text: "Must we use jute bags?"))
    tab.type("Reworded question", "How must the beans be packed?")
    tab.type("Answer", "In jute bags.")
    tab.click("Publish to every bidder")
    expect not tab.is_visible("Publish now")
    tab.click("No, it only clarifies")
    expect tab.texts(css(".effect")) == ["The closing date stays Wednesday 10 March 2027."]
    tab.click("Yes, it's material")
    expect tab.texts(css(".effect"))
      == ["The closing date moves from Wednesday 10 March 2027 to Thursday 11 March 2027."]
    tab.click("Publish to every bidder")
    expect tab.is_visible("Publish to 2 suppliers?")
    tab.click("Publish now")

    for board in boards {
      expect becomes_true(5s, () => board.has_text(css("aside"), "Thursday 11 March 2027"))
      expect board.texts(css(".answer :is(header > span, .written)"))
        == ["Answer 1", "Material", "How must the beans be packed?", "In jute bags."]
    }

    expect s.asante.contact.send(Server.questions.list(s.id))[0].status == :answered(1)
    expect tab.texts(css("[role=tab] .badge")) == ["1"]
    boards[1].visit("/tenders/{s.id}/questions")
    expect boards[1].texts(css(".question :is(.written, .status)"))
      == ["Who pays the duty?", "Not answered", "Must we use jute bags?", "Answer 1"]
  })
}

test "the closing date follows the latest material answer of its own tender" with scenarios {
  play(() => {
    s = open_tender()
    other = new_draft(s.buyer, "Butter", march(9))
    _ = s.publish(:material)
    expect s.closing() == march(10)
    move_clock(day * 5)  // to Saturday
    _ = s.publish(:minor)
    expect s.closing() == march(10)
    _ = s.publish(:material)
    expect s.closing() == march(12)
    move_clock(day * 6)  // to the new closing date, which is after the original one
    expect s.publish(:material) == 4
    expect s.closing() == march(19)
    expect s.buyer.send(Server.tenders.overview(other)).closing == march(9)
  })
}

test "an answer just after Swiss midnight counts for the new day" with scenarios {
  play(() => {
    s = open_tender()
    move_clock(day * 2 + 14h + 30m)  // It's still Wednesday in UTC.
    _ = s.publish(:material)
    expect s.closing() == march(11)
  })
}

test "a draft can't be answered, and a supplier can't publish" with scenarios {
  play(() => {
    s = open_tender()
    draft = new_draft(s.buyer, "Butter", march(9))
    expect s.buyer.send(publishing(draft, new_answer(:minor))) fails e
      and e.message == "Invite the suppliers before you answer them."
    expect s.rio.contact.send(publishing(s.id, new_answer(:material))) fails e
      and e.kind is :forbidden
  })
}

test "the board has the newest answer first, and can be searched" with scenarios, test_tabs {
  play(() => {
    s = open_tender()
    _ = s.publish(:material, "Deliver to Zürich.")
    _ = s.publish(:minor, "Samples go to Zürich.")
    _ = s.publish(:material, "Quote in francs.")
    (tab, numbers) = (s.rio.contact.open_tab("/tenders/{s.id}/answers"), css(".answer .eyebrow"))
    expect tab.texts(numbers) == ["Answer 3", "Answer 2", "Answer 1"]
    expect tab.texts(css("#answer-1 header time")) == ["Mon 1 Mar, 10:00"]
    tab.type("Search the answers", "zurich")
    expect tab.texts(numbers) == ["Answer 2", "Answer 1"]
    tab.click("Material only")
    expect tab.texts(numbers) == ["Answer 1"]
  })
}

test "a buyer who leaves in a supplier's words or name is told, and keeps their typing"
    with scenarios, test_tabs {
  play(() => {
    s = open_tender()
    _ = s.asante.contact.send(Server.questions.ask(s.id, "May we ship from Tema?"))
    tab = s.buyer.open_tab("/publish/{s.id}")
    tab.type("Reworded question", "May we ship from Tema?")
    tab.type("Answer", "Yes, asante cocoa may.")
    tab.click("No, it only clarifies")
    tab.click("Publish to every bidder")
    expect tab.has_text(css(".field-error"), "a supplier's own words")

    tab.type("Reworded question", "Which ports may be used?")
    tab.click("Publish to every bidder")
    expect tab.texts(css(".field-error"))
      == ["This names Asante Cocoa Ltd, which would tell the others who is bidding."]
    expect tab.value("Answer") == "Yes, asante cocoa may." and not tab.is_visible("Publish now")
  })
}

test "an answer that names a bidder is refused even if it skips the review" with scenarios {
  play(() => {
    s = open_tender()
    for name in ["Rio Verde", "Luis Paredes", "ama@example.com"] {
      expect s.publish(:minor, "Ask {name}.") fails e and e.message.contains("who is bidding")
      in_question = NewAnswer { ..new_answer(:minor), question: "May {name} bid?" }
      expect s.buyer.send(publishing(s.id, in_question)) fails e
        and e.message.contains("who is bidding")
    }
  })
}

test "a correction is a new answer, with five weekdays and an acknowledgment of its own"
    with scenarios, test_tabs {
  play(() => {
    s = open_tender()
    s.rio.contact.send(Server.acknowledgments.add(s.id, s.publish(:material, "In 60 kg bags.")))
    move_clock(day * 7)
    tab = s.buyer.open_tab("/tenders/{s.id}/answers")
    tab.click("Correct answer 1")
    expect tab.value("Answer") == "In 60 kg bags."
    tab.type("Answer", "In 65 kg bags.")
    tab.click("Publish to every bidder")
    tab.click("Publish now")
    expect tab.is_visible("Correct answer 2") and not tab.is_visible("Correct answer 1")

    board = s.rio.contact.open_tab("/tenders/{s.id}/answers")
    expect board.texts(css(".answer :is(a, p)"))
      == ["Corrects answer 1", "In 65 kg bags.", "Corrected by answer 2", "In 60 kg bags."]
    expect board.texts(css(".reminder a")) == ["Answer 2"]
    expect s.closing() == march(15)
  })
}

test "each mention of an answer leads to that answer on the Answers tab" with scenarios, test_tabs {
  play(() => {
    s = tender_with_documents()
    asked = s.asante.contact.send(Server.questions.ask(s.id, "Why?"))
    move_clock(day * 3)
    first = NewAnswer { ..new_answer(:material), question_ids: [asked] }
    _ = s.buyer.send(publishing(s.id, first, march(11)))
    second = NewAnswer { ..new_answer(:material), corrects: 1 }
    _ = s.buyer.send(publishing(s.id, second, march(11), [withdrawing(s, "Prices.xlsx")]))

    links = [
      ("questions", css(".question a", text: "Answer 1"), 1),
      ("questions", css(".closing a", text: "Answer 1"), 1),
      ("answers", css("a", text: "Corrects answer 1"), 1),
      ("questions", css(".reminder a", text: "Answer 2"), 2),
      ("answers", css("a", text: "Corrected by answer 2"), 2),
      ("documents", css("a", text: "Withdrawn by answer 2"), 2),
    ]
    tab = s.asante.contact.open_tab("/")
    for (section, link, number) in links {
      tab.visit("/tenders/{s.id}/{section}")
      tab.click(link)
      expect tab.address().ends_with("/tenders/{s.id}/answers#answer-{number}")
      expect tab.texts(css("#answer-{number} .eyebrow")) == ["Answer {number}"]
    }
  })
}

test "a material answer isn't corrected quietly, or twice over" with scenarios {
  play(() => {
    s = open_tender()
    quiet = NewAnswer { ..new_answer(:minor), corrects: s.publish(:material) }
    expect s.buyer.send(publishing(s.id, quiet)) fails e and e.message.contains("material too")
    correct = publishing(s.id, NewAnswer { ..quiet, weight: :material })
    expect s.buyer.send(correct) == 2
    expect s.buyer.send(correct) fails e and e.message.contains("already been corrected")
  })
}

test "private words stay out of an answer's text too, but public ones may be used again"
    with scenarios {
  play(() => {
    s = open_tender()
    long: Text = "Can we deliver our first lot from Tema in May?"
    _ = s.asante.contact.send(Server.questions.ask(s.id, long))
    expect s.publish(:minor, "{long} Yes.") fails e and e.message.contains("own words")

    correction = NewAnswer { ..new_answer(:minor), corrects: s.publish(:minor) }
    _ = s.asante.contact.send(Server.questions.ask(s.id, correction.question))
    expect s.buyer.send(publishing(s.id, correction)) == 2
  })
}

test "a question isn't published just by leaving off its greeting" with scenarios {
  play(() => {
    s = open_tender()
    question: Text = "Can we deliver our first lot of forty tonnes from Guayaquil in May?"
    _ = s.rio.contact.send(Server.questions.ask(s.id, "Dear Ruth,\n{question}\nRegards, Luis"))
    pasted = NewAnswer { ..new_answer(:minor), question }
    expect s.buyer.send(publishing(s.id, pasted)) fails e and e.message.contains("own words")
  })
}

test "a reworded question may have any passage of a private one, short of eight words"
    with scenarios {
  set_time_limit(5m)
  play(() => {
    s = open_tender()
    private: Text = "Hello. We load at Tema, in 62.5 kg\nbags. Will you take those? Thanks, Ama"
    _ = s.asante.contact.send(Server.questions.ask(s.id, private))
    words = private.replace("62.5", "62 5").words().list()
    for start in 0..words.size {
      for end in start + 1..=words.size {
        question: Text = "One bidder asks: {words[start..end].join(" ").upper_ascii()} (shortened)"
        review = Server.answers.review(s.id, [], NewAnswer { ..new_answer(:minor), question })
        expect s.buyer.post_call(review).contains("own words") == (end - start >= 8)
      }
    }
  })
}

test "a supplier can't stop the buyer from using public words, by quoting them" with scenarios {
  play(() => {
    s = open_tender()
    (title, description, question, text): (Text, Text, Text, Text) = (
      "Fine cocoa beans for the main crop of next year",
      "Bids go by courier to our office in Kilchberg.",
      "How long before shipment does each sample have to arrive?",
      "Each sample has to arrive ten days before its lot is shipped.",
    )
    id = new_draft(s.buyer, title, march(9), description)
    invite(s.buyer, id, [s.rio.id])
    _ = s.buyer.send(publishing(id, NewAnswer { question, text, weight: :minor }, march(9)))
    for public in [title, description, question, text] {
      _ = s.rio.contact.send(Server.questions.ask(id, public))
      _ = s.rio.contact.send(Server.questions.ask(id, "You write: {public} Really?"))
      again = NewAnswer { question: public, text: public, weight: :minor }
      expect s.buyer.send(Server.answers.review(id, [], again)).matches == []
    }

    // The buyer's own papers aren't in the app, and an answer may need their exact words.
    clause: Text = "Beans shall be packed in new jute bags of food grade."
    _ = s.rio.contact.send(Server.questions.ask(id, "Clause 4 says: {clause} Is sisal allowed?"))
    expect s.buyer.send(Server.answers.review(id, [], new_answer(:minor, "No. {clause}"))) succeeds
  })
}

// ## Which names count

test "a bidder isn't named without its Corp, by a former name, or by a pasted contact"
    with scenarios {
  play(() => {
    s = open_tender()
    _ = add_bidder(s, "Sambirano Agro Corp.")
    rename(s.buyer, s.asante.id, "Volta Beans")
    s.buyer.send(Server.suppliers.add_contact(s.rio.id, "Yaw\u{a0}Boateng", "yaw@example.com"))
    names: [Str] = ["Sambirano Agro", "Asante Cocoa Ltd", "Yaw Boateng"]
    expect names.filter(name => verdict(s, "As {name} asked, yes.") != :names_a_bidder) == []
  })
}

// How cocoa traders' names are written in their own countries. Keep this apart from the code's
// list.
const styles: List<Text> = [
  "* Ltd", "* Limited", "* Co., Ltd.", "* Company Limited", "* & Co.", "* and Company", "* Corp.",
  "* Corporation", "*, Inc.", "* Incorporated", "* L.L.C.", "* LLP", "* P.L.C.", "* (Pty) Ltd",
  "* Pte. Ltd.", "* Pvt. Ltd.", "* Sdn. Bhd.", "* Berhad", "PT * Tbk", "The * Company", "* AG",
  "* GmbH & Co. KG", "* SE", "* B.V.", "* N.V.", "* BVBA", "* A/S", "* ApS", "* AB", "* Oy",
  "* S.p.A.", "* S.r.l.", "* S.L.", "* Lda.", "* S.à r.l.", "* Sagl", "* et Cie", "* SASU",
  "* SCOOPS", "* COOP-CA", "* S.A.C.", "* S.A.A.", "* E.I.R.L.", "* C.A.", "* Cía. Ltda.",
  "* y Cía. S.A.S.", "* S.A. de C.V.", "* S. de R.L.",
]

test "a company is known without its legal form, before and after it's renamed" with scenarios {
  set_time_limit(5m)
  play(() => {
    s = open_tender()
    var missed = List<Text>()
    for i, style in styles {
      name = style.replace("*", "Kokoo {i}")
      id = add_bidder(s, name)
      if verdict(s, "Ask Kokoo {i} today.") != :names_a_bidder { missed.push(name) }
      rename(s.buyer, id, "Second {i}")
      rename(s.buyer, id, "Third {i}")
      for known in ["Kokoo", "Second", "Third"] {
        if verdict(s, "Ask {known} {i} today.") != :names_a_bidder {
          missed.push("{name}: {known}")
        }
      }
    }

    expect missed == []
  })
}

test "a contact is known whatever is between their two names" with scenarios {
  gap: Str = each(" ", "  ", "\t", "\u{a0}", "\u{202f}", "\u{3000}", ".", ",")
  play(() => {
    s = open_tender()
    s.buyer.send(Server.suppliers.add_contact(s.rio.id, "Yaw{gap}Boateng", "yb@example.com"))
    expect verdict(s, "Ask Yaw Boateng.") == :names_a_bidder
  })
}

test "an answer can mention cacao and São Paulo, though Paulo Sá and Cacao S.A. take part"
    with scenarios {
  play(() => {
    s = open_tender()
    s.buyer.send(
      Server.suppliers.add_contact(add_bidder(s, "Cacao S.A."), "Paulo Sá", "ps@example.com")
    )
    texts: [Str] = ["Fine cacao only.", "Samples go to São Paulo."]
    expect texts.filter(text => verdict(s, text) == :names_a_bidder) == []
    expect verdict(s, "Ask Cacao SA.") == :names_a_bidder
      and verdict(s, "Ask Paulo Sa.") == :names_a_bidder
  })
}

// A buyer can't overrule a refusal, and can't always do without a word.
test "no name keeps the trade's own words, or a first name, out of an answer" with scenarios {
  set_time_limit(5m)
  play(() => {
    s = open_tender()
    words: [Str] = ["Cocoa", "Cacao", "Kakao", "Cacau", "Chocolate", "Beans", "Cocoa Beans"]
    for i, style in styles { _ = add_bidder(s, style.replace("*", words[i % words.size])) }
    for i, surname in ["", "Sá", "Co", "Ag", "Oy", "Se"] {
      s.buyer.send(Server.suppliers.add_contact(s.rio.id, "May {surname}", "c{i}@example.com"))
    }

    expect words.filter(word => verdict(s, "Ship the {word} soon.") == :names_a_bidder) == []
    expect verdict(s, "You may ship in May.") != :names_a_bidder
  })
}

test "renaming a company frees any word that its name ruled out" with scenarios {
  set_time_limit(5m)
  play(() => {
    s = open_tender()
    for i, style in styles + ["*"] {
      name = style.replace("*", "Ghana")
      rename(s.buyer, add_bidder(s, name), "Kokoo {i}")
    }

    expect verdict(s, "Ship from the Ghana coast.") != :names_a_bidder
    expect verdict(s, "Ask Ghana Ltd.") == :names_a_bidder
  })
}

// ## Words that aren't a supplier's own

test "a short sentence from the terms can be an answer, though a supplier has asked it"
    with scenarios {
  play(() => {
    first = open_tender()
    (question, text) = ("Which currency do you pay in?", "Payment is in Swiss francs.")
    s = first.with_draft(
      description: "We buy 40 tonnes. Payment is in Swiss francs. Bids go to our office."
    ).opened()
    other = first.with_draft(description: "Prepayment is in Swiss francs.").opened()
    for id in [s.id, other.id] {
      _ = s.asante.contact.send(Server.questions.ask(id, "Payment is in Swiss francs?"))
    }

    expect s.buyer.send(publishing(s.id, NewAnswer { question, text, weight: :minor })) == 1
    expect verdict(other, text, question) == :own_words("text")
  })
}

test "an answer can be Yes, though a supplier has asked that" with scenarios {
  play(() => {
    s = open_tender()
    for question in ["Yes?", "From Takoradi?", "Is May fine?"] {
      _ = s.asante.contact.send(Server.questions.ask(s.id, question))
    }

    yes = NewAnswer { question: "Is jute allowed?", text: "Yes.", weight: :minor }
    expect s.buyer.send(publishing(s.id, yes)) == 1
    expect verdict(s, "No.", "From Takoradi?") == :own_words("question")
    expect verdict(s, "Is May fine?", "When?") == :own_words("text")
    _ = add_bidder(s, "Olam")
    expect verdict(s, "Olam.") == :names_a_bidder
  })
}

// The supplier asks each run of these words, and all but the first and the last are public.
test "a question is a supplier's own just if it isn't public, or a text of a word or two"
    with scenarios {
  set_time_limit(5m)
  place = each(0..4)
  play(() => {
    words = "So each lot has to reach Basel by rail before May then".words().list()
    var public: List<Text> = ["Butter", "None", "What?", "Nothing."]
    public[place] = "Note: {words[1..words.size - 1].join(", ")}. Thanks."
    s = open_tender().with_draft(public[0], description: public[1]).opened()
    _ = s.buyer.send(publishing(s.id, NewAnswer {
      question: public[2],
      text: public[3],
      weight: :minor,
    }))

    for start in 0..words.size {
      for end in start + 1..=words.size {
        run = words[start..end].join(" ")
        _ = s.rio.contact.send(Server.questions.ask(s.id, "{run.upper_ascii()}?"))
        is_own = start == 0 or end == words.size
        expect (run, verdict(s, "Not at all.", "{run}?"))
          == (run, if is_own { :own_words("question") } else { :passed })
        expect (run, verdict(s, "{run}.", "Why?"))
          == (run, if is_own and end - start > 2 { :own_words("text") } else { :passed })
      }
    }
  })
}

test "words aren't public across two places, and a short text's are counted as a reader would"
    with scenarios {
  play(() => {
    s = open_tender().with_draft("Butter for Basel", description: "By rail only.").opened()
    short: [Str] = ["It's fine", "About 7.5%", "Food-grade jute", "Yes - both", "The U.S.A."]
    own: [Str] = ["Basel by rail", "Up to 9", "Is\u{a0}May\u{a0}fine", "Is\nJune\nfine"]
    for text in short + own {
      _ = s.rio.contact.send(Server.questions.ask(s.id, "{text}?"))
      expect (text, verdict(s, text, "Why?"))
        == (text, if own.has(text) { :own_words("text") } else { :passed })
    }
  })
}
