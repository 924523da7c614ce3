import test_tabs { css }
import server/scenarios { becomes_true, day, move_clock }
import ./acknowledgments
import ./main { play }
import ./scene {
  march, new_answer, new_draft, open_tender, publishing, tender_with_documents, withdrawing,
}

test "one reworded answer settles two questions, and reaches every bidder"
    with scenarios, test_tabs {
  play(() => {
    s = open_tender()
    move_clock(day * 3)
    _ = s.asante.contact.send(Server.questions.ask(s.id, "May we ship from Tema in bulk?"))
    tab = s.buyer.open_tab("/tenders/{s.id}/questions")
    tab.click("Answer for everyone")
    _ = s.rio.contact.send(Server.questions.ask(s.id, "Must we use jute bags?"))
    _ = s.rio.contact.send(Server.questions.ask(s.id, "Who pays the duty?"))
    boards = [s.asante, s.rio].map(firm => firm.contact.open_tab("/tenders/{s.id}/answers"))

    scenarios.wait(3s)
    tab.click(css(".choice .written", text: "Must we use jute bags?"))
    tab.type("Reworded question", "How must the beans be packed?")
    tab.type("Answer", "In jute bags.")
    tab.click("Publish to every bidder")
    expect not tab.is_visible("Publish now")
    tab.click("No, it only clarifies")
    expect tab.texts(css(".effect")) == ["The closing date stays Wednesday 10 March 2027."]
    tab.click("Yes, it's material")
    expect tab.texts(css(".effect"))
      == ["The closing date moves from Wednesday 10 March 2027 to Thursday 11 March 2027."]
    tab.click("Publish to every bidder")
    expect tab.is_visible("Publish to 2 suppliers?")
    tab.click("Publish now")

    for board in boards {
      expect becomes_true(5s, () => board.has_text(css("aside"), "Thursday 11 March 2027"))
      expect board.texts(css(".answer :is(header > span, .written)"))
        == ["Answer 1", "Material", "How must the beans be packed?", "In jute bags."]
    }

    expect s.asante.contact.send(Server.questions.list(s.id))[0].status == :answered(1)
    expect tab.texts(css("[role=tab] .badge")) == ["1"]
    boards[1].visit("/tenders/{s.id}/questions")
    expect boards[1].texts(css(".question :is(.written, .status)"))
      == ["Who pays the duty?", "Not answered", "Must we use jute bags?", "Answer 1"]
  })
}

test "the closing date follows the latest material answer of its own tender" with scenarios {
  play(() => {
    s = open_tender()
    other = new_draft(s.buyer, "Butter", march(9))
    _ = s.publish(:material)
    expect s.closing() == march(10)
    move_clock(day * 5)  // to Saturday
    _ = s.publish(:minor)
    expect s.closing() == march(10)
    _ = s.publish(:material)
    expect s.closing() == march(12)
    move_clock(day * 6)  // to the new closing date, which is after the original one
    expect s.publish(:material) == 4
    expect s.closing() == march(19)
    expect s.buyer.send(Server.tenders.overview(other)).closing == march(9)
  })
}

test "an answer just after Swiss midnight counts for the new day" with scenarios {
  play(() => {
    s = open_tender()
    move_clock(day * 2 + 14h + 30m)  // It's still Wednesday in UTC.
    _ = s.publish(:material)
    expect s.closing() == march(11)
  })
}

test "a draft can't be answered, and a supplier can't publish" with scenarios {
  play(() => {
    s = open_tender()
    draft = new_draft(s.buyer, "Butter", march(9))
    expect s.buyer.send(publishing(draft, new_answer(:minor))) fails e
      and e.message == "Invite the suppliers before you answer them."
    expect s.rio.contact.send(publishing(s.id, new_answer(:material))) fails e
      and e.kind is :forbidden
  })
}

test "the board has the newest answer first, and can be searched" with scenarios, test_tabs {
  play(() => {
    s = open_tender()
    _ = s.publish(:material, "Deliver to Zürich.")
    _ = s.publish(:minor, "Samples go to Zürich.")
    _ = s.publish(:material, "Quote in francs.")
    (tab, numbers) = (s.rio.contact.open_tab("/tenders/{s.id}/answers"), css(".answer .eyebrow"))
    expect tab.texts(numbers) == ["Answer 3", "Answer 2", "Answer 1"]
    expect tab.texts(css("#answer-1 header time")) == ["Mon 1 Mar, 10:00"]
    tab.type("Search the answers", "zurich")
    expect tab.texts(numbers) == ["Answer 2", "Answer 1"]
    tab.click("Material only")
    expect tab.texts(numbers) == ["Answer 1"]
  })
}

test "a correction is a new answer, with five weekdays and an acknowledgment of its own"
    with scenarios, test_tabs {
  play(() => {
    s = open_tender()
    s.rio.contact.send(Server.acknowledgments.add(s.id, s.publish(:material, "In 60 kg bags.")))
    move_clock(day * 7)
    tab = s.buyer.open_tab("/tenders/{s.id}/answers")
    tab.click("Correct answer 1")
    expect tab.value("Answer") == "In 60 kg bags."
    tab.type("Answer", "In 65 kg bags.")
    tab.click("Publish to every bidder")
    tab.click("Publish now")
    expect tab.is_visible("Correct answer 2") and not tab.is_visible("Correct answer 1")

    board = s.rio.contact.open_tab("/tenders/{s.id}/answers")
    expect board.texts(css(".answer :is(a, p)"))
      == ["Corrects answer 1", "In 65 kg bags.", "Corrected by answer 2", "In 60 kg bags."]
    expect board.texts(css(".reminder a")) == ["Answer 2"]
    expect s.closing() == march(15)
  })
}

test "each mention of an answer leads to that answer on the Answers tab" with scenarios, test_tabs {
  play(() => {
    s = tender_with_documents()
    asked = s.asante.contact.send(Server.questions.ask(s.id, "Why?"))
    move_clock(day * 3)
    first = NewAnswer { ..new_answer(:material), question_ids: [asked] }
    _ = s.buyer.send(publishing(s.id, first, march(11)))
    second = NewAnswer { ..new_answer(:material), corrects: 1 }
    _ = s.buyer.send(publishing(s.id, second, march(11), [withdrawing(s, "Prices.xlsx")]))

    links = [
      ("questions", css(".question a", text: "Answer 1"), 1),
      ("questions", css(".closing a", text: "Answer 1"), 1),
      ("answers", css("a", text: "Corrects answer 1"), 1),
      ("questions", css(".reminder a", text: "Answer 2"), 2),
      ("answers", css("a", text: "Corrected by answer 2"), 2),
      ("documents", css("a", text: "Withdrawn by answer 2"), 2),
    ]
    tab = s.asante.contact.open_tab("/")
    for (section, link, number) in links {
      tab.visit("/tenders/{s.id}/{section}")
      tab.click(link)
      expect tab.address().ends_with("/tenders/{s.id}/answers#answer-{number}")
      expect tab.texts(css("#answer-{number} .eyebrow")) == ["Answer {number}"]
    }
  })
}

test "a material answer isn't corrected quietly, or twice over" with scenarios {
  play(() => {
    s = open_tender()
    quiet = NewAnswer { ..new_answer(:minor), corrects: s.publish(:material) }
    expect s.buyer.send(publishing(s.id, quiet)) fails e and e.message.contains("material too")
    correct = publishing(s.id, NewAnswer { ..quiet, weight: :material })
    expect s.buyer.send(correct) == 2
    expect s.buyer.send(correct) fails e and e.message.contains("already been corrected")
  })
}

test "an answer that's sent with any other closing date is refused" with scenarios {
  play(() => {
    s = open_tender()
    move_clock(day * 3)
    for (weight, right) in [(Weight.minor, 10), (Weight.material, 11)] {
      for date in 9..=12 {
        if date == right { continue }
        expect s.buyer.send(publishing(s.id, new_answer(weight), march(date))) fails e
          and e.code == "ask_again"
      }
    }

    expect s.buyer.send(publishing(s.id, new_answer(:material), march(11))) == 1
  })
}
