import test_tabs { css }
import server/scenarios { becomes_true, wait }
import ./cast { new_contact, rename }
import ./main { play }
import ./scene { open_tender }

test "a question reaches the buyer and the asker's colleagues, but no rival"
    with scenarios, test_tabs {
  play(() => {
    s = open_tender()
    address: Text = "/tenders/{s.id}/questions"
    (ama, buyer) = (s.asante.contact.open_tab(address), s.buyer.open_tab(address))
    ama.type("Your question", "May we ship from Tema?")
    ama.click("Ask privately")
    expect ama.value("Your question") == ""

    expect becomes_true(5s, () => buyer.is_visible("May we ship from Tema?"))
    expect buyer.has_text(css(".byline"), "Ama Owusu, Asante Cocoa Ltd")
    expect becomes_true(5s, () => buyer.texts(css("[role=tab] .badge")) == ["1"])
    colleague = new_contact(s.buyer, s.asante.id, "Kofi Mensah")
    expect colleague.open_tab(address).is_visible("May we ship from Tema?")
    rival = s.rio.contact.open_tab(address)
    expect rival.is_visible("Your company hasn't asked anything.")
    expect rival.count(css("[role=tab] .badge")) == 0
  })
}

test "a buyer can't answer by renaming a supplier, or by naming a contact"
    with scenarios, test_tabs {
  play(() => {
    s = open_tender()
    _ = s.asante.contact.send(Server.questions.ask(s.id, "Bulk?"))
    rename(s.buyer, s.asante.id, "Yes, bulk is fine for you")
    kofi = new_contact(s.buyer, s.asante.id, "Kofi (bulk is fine)")
    _ = kofi.send(Server.questions.ask(s.id, "Bags?"))

    tab = kofi.open_tab("/tenders/{s.id}/questions")
    expect not tab.screen().contains("is fine")
    expect tab.is_visible("kofi@example.com")
    expect tab.texts(css(".byline")).map(it => Text(it.cut_text(" · ").0))
      == ["Asked by ama@example.com", "Asked by you"]
  })
}

test "a buyer sets a question aside and reopens it, and its asker withdraws it"
    with scenarios, test_tabs {
  play(() => {
    s = open_tender()
    _ = s.asante.contact.send(Server.questions.ask(s.id, "What did you pay last year?"))
    address: Text = "/tenders/{s.id}/questions"
    (ama, buyer) = (s.asante.contact.open_tab(address), s.buyer.open_tab(address))
    buyer.click("Set aside")
    expect becomes_true(5s, () => ama.is_visible("Set aside without an answer"))
    buyer.click("Reopen")
    wait(3s)
    ama.click("Withdraw")
    ama.click("Withdraw it")
    expect becomes_true(5s, () => buyer.texts(css(".question footer")) == ["Withdrawn"])
  })
}

test "the server refuses whatever the Questions tab doesn't offer" with scenarios {
  play(() => {
    s = open_tender()
    (ama, luis) = (s.asante.contact, s.rio.contact)
    id = ama.send(Server.questions.ask(s.id, "Why?"))
    withdraw = Server.questions.withdraw(s.id, id)
    expect s.buyer.send(Server.questions.ask(s.id, "Why?")) fails e and e.kind is :forbidden
    expect s.buyer.send(withdraw) fails e and e.kind is :forbidden
    expect luis.send(withdraw) fails e and e.kind is :not_found
    expect ama.send(Server.questions.set_aside(s.id, id)) fails e and e.kind is :forbidden

    ama.send(withdraw)
    expect s.buyer.send(Server.questions.reopen(s.id, id)) fails e
      and e.message == "That question has been withdrawn."
  })
}

test "a question is asked once, whatever the network does" with scenarios, test_tabs {
  play(() => {
    s = open_tender()
    tab = s.asante.contact.open_tab("/tenders/{s.id}/questions")
    tab.type("Your question", "May we ship from Tema?")
    tab.set_network(each(:lost_request(1), :lost_reply(1), :repeat(5s)))
    tab.click("Ask privately")
    wait(45s)
    expect s.buyer.send(Server.questions.list(s.id)).size == 1
  })
}

test "a supplier who floods the board is stopped, and its rivals aren't" with scenarios {
  set_time_limit(2m)
  play(() => {
    s = open_tender()
    asking = Server.questions.ask(s.id, "Why?")
    for _ in 0..200 { _ = s.asante.contact.send(asking) }
    expect s.asante.contact.send(asking) fails e and e.message.contains("up to 200 questions")
    _ = s.rio.contact.send(asking)
  })
}
