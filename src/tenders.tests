import test_tabs { css, open_blank_tab }
import server/scenarios { anonymous, becomes_true, day, move_clock }
import ./cast { signed_in }
import ./main { play }
import ./questions
import ./scene { invite, march, new_draft, open_tender }
import ./screens { sign_in_by_form }

test "a buyer drafts a tender, corrects it, and deletes it" with scenarios, test_tabs {
  play(() => {
    tab = signed_in("admin").open_tab("/")
    tab.click("New tender")
    tab.type("Title", "Cocoa beans")
    tab.type("Closing date", "2027-02-28")
    tab.click("Create draft")
    expect tab.is_visible("That date has already passed in Switzerland.")
    tab.type("Closing date", "2027-03-12")
    tab.click("Create draft")
    expect tab.is_visible("Cocoa beans") and tab.is_visible("Draft")

    tab.click("Edit draft")
    tab.type("Closing date", "2027-03-19")
    tab.click("Save")
    expect tab.has_text(css("aside"), "Friday 19 March 2027")

    tab.click("Edit draft")
    tab.click("Delete draft")
    tab.click("Delete")
    expect tab.is_visible("Start a tender, and then invite suppliers to ask about it.")
  })
}

test "a supplier lists only its own tenders, with open ones first" with scenarios, test_tabs {
  play(() => {
    s = open_tender()
    _ = new_draft(s.buyer, "Vanilla", march(4))
    for (title, closing) in [("Sugar", 2), ("Butter", 3)] {
      invite(s.buyer, new_draft(s.buyer, title, march(closing)), [s.asante.id])
    }

    move_clock(day * 2)
    cards = css(".tender-card :is(h2, .stage)")
    expect s.buyer.open_tab("/").texts(cards)
      == ["Butter", "Open", "Cocoa beans", "Open", "Vanilla", "Draft", "Sugar", "Closed"]
    expect s.rio.contact.open_tab("/").texts(cards) == ["Cocoa beans", "Open"]
  })
}

test "a tender is hidden from whoever isn't invited" with scenarios {
  play(() => {
    s = open_tender()
    butter = new_draft(s.buyer, "Butter", march(9))
    invite(s.buyer, butter, [s.asante.id])
    expect s.rio.contact.send(Server.tenders.overview(butter)) fails e and e.kind is :not_found
    expect anonymous().send(Server.tenders.overview(butter)) fails e and e.kind is :signed_out
  })
}

test "the terms are fixed once a supplier is invited" with scenarios {
  play(() => {
    s = open_tender()
    terms = s.buyer.send(Server.tenders.overview(s.id)).terms
    sooner = Terms { ..terms, original_closing: march(2) }
    expect s.buyer.send(Server.tenders.update(s.id, Edit.of(terms, sooner))) fails e
      and e.message.contains("these terms are fixed")
    expect s.buyer.send(Server.tenders.delete(s.id, Seen.of(terms))) fails e
      and e.message.contains("these terms are fixed")
  })
}

test "the page shows the closing date, and each answer that moved it" with scenarios, test_tabs {
  play(() => {
    s = open_tender()
    _ = s.publish(:material)
    move_clock(day * 3)
    _ = s.publish(:material)
    move_clock(day * 5)
    _ = (s.publish(:material), s.publish(:material))
    move_clock(day * 2)
    _ = s.publish(:minor)
    _ = s.rio.contact.send(Server.questions.ask(s.id, "Why?"))

    tab = s.rio.contact.open_tab("/")
    expect tab.texts(css(".counts > *"))
      == ["5 answers, 4 material", "1 question waiting", "4 not acknowledged"]
    expect tab.texts(css(".deadline > *")) == [
      "Bids close",
      "Tuesday 16 March 2027",
      "3 weekdays left after today",
      "Moved from Wed 10 Mar",
    ]

    tab.click("Cocoa beans")
    expect tab.texts(css(".closing-date")) == ["Tuesday 16 March 2027"]
    expect tab.texts(css(".history dt"))
      == ["Original date", "Answer 2 moved it to", "Answer 3 moved it to"]
    expect tab.texts(css(".history dd")) == ["Wed 10 Mar", "Thu 11 Mar", "Tue 16 Mar"]
    expect tab.texts(css(".calendar .months")) == ["March"]
    expect tab.texts(css(".calendar .weekend")) == ["6", "7", "13", "14", "20", "21"]
    expect tab.texts(css(".calendar .answered")) == ["1", "4", "9"]
    expect tab.texts(css(".calendar .counted")) == ["10", "11", "12", "15", "16"]
    expect tab.texts(css(".calendar .today")) == ["11"]
    expect tab.texts(css(".calendar .last")) == ["16"]
    tab.resize(390, 800)
    expect tab.texts(css(".closing-line")) == ["Closing date: Tuesday 16 March 2027"]
  })
}

test "a supplier abroad is told when bids close by their own clock" with scenarios, test_tabs {
  (zone, local) =
    each(("America/Guayaquil", "Wed 10 Mar, 17:59"), ("Pacific/Port_Moresby", "Thu 11 Mar, 08:59"))
  play(() => {
    (s, tab) = (open_tender(), open_blank_tab())
    tab.set_time_zone(zone)
    tab.visit("/tenders/{s.id}/answers")
    sign_in_by_form(tab, "luis", "a-password")
    expect tab.is_visible("{local} where you are")
    expect tab.texts(css(".closing-date")) == ["Wednesday 10 March 2027"]
  })
}

test "a page that's left open closes at Swiss midnight" with scenarios, test_tabs {
  play(() => {
    s = open_tender()
    move_clock(day * 9 + 13h + 58m)
    tab = s.rio.contact.open_tab("/tenders/{s.id}/questions")
    expect tab.is_visible("Today is the last day") and tab.is_visible("Ask privately")
    move_clock(2m)
    expect becomes_true(10s, () => tab.is_visible("Bids closed"))
    expect not tab.is_visible("Ask privately")
  })
}

test "the countdown skips the weekend" with scenarios, test_tabs {
  play(() => {
    s = open_tender()
    for closing in [5, 7, 8] {
      invite(s.buyer, new_draft(s.buyer, "Sugar", march(closing)), [s.rio.id])
    }

    move_clock(day * 4)  // to Friday 5 March
    expect s.rio.contact.open_tab("/").texts(css(".deadline small")) == [
      "Today is the last day",
      "Closes this weekend",
      "1 weekday left after today",
      "3 weekdays left after today",
    ]
  })
}
