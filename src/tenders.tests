import test_tabs { css }
import server/scenarios { anonymous, day, move_clock }
import ./account { signed_in }
import ./main { play }
import ./scene { invite, march, new_draft, open_tender }

test "a buyer drafts a tender, corrects it, and deletes it" with scenarios, test_tabs {
  play(() => {
    tab = signed_in("admin").open_tab("/")
    tab.click("New tender")
    tab.type("Title", "Cocoa beans")
    tab.type("Closing date", "2027-02-28")
    tab.click("Create draft")
    expect tab.is_visible("That date has already passed in Switzerland.")
    tab.type("Closing date", "2027-03-12")
    tab.click("Create draft")
    expect tab.is_visible("Cocoa beans") and tab.is_visible("Draft")

    tab.click("Edit draft")
    tab.type("Closing date", "2027-03-19")
    tab.click("Save")
    expect tab.has_text(css("aside"), "Friday 19 March 2027")

    tab.click("Edit draft")
    tab.click("Delete draft")
    tab.click("Delete")
    expect tab.is_visible("Start a tender, and then invite suppliers to ask about it.")
  })
}

test "a supplier lists only its own tenders, with open ones first" with scenarios, test_tabs {
  play(() => {
    s = open_tender()
    _ = new_draft(s.buyer, "Vanilla", march(4))
    for (title, closing) in [("Sugar", 2), ("Butter", 3)] {
      invite(s.buyer, new_draft(s.buyer, title, march(closing)), [s.asante.id])
    }

    move_clock(day * 2)
    cards = css(".tender-card :is(h2, .stage)")
    expect s.buyer.open_tab("/").texts(cards)
      == ["Butter", "Open", "Cocoa beans", "Open", "Vanilla", "Draft", "Sugar", "Closed"]
    expect s.rio.contact.open_tab("/").texts(cards) == ["Cocoa beans", "Open"]
  })
}

test "a tender is hidden from whoever isn't invited" with scenarios {
  play(() => {
    s = open_tender()
    butter = new_draft(s.buyer, "Butter", march(9))
    invite(s.buyer, butter, [s.asante.id])
    expect s.rio.contact.send(Server.tenders.overview(butter)) fails e and e.kind is :not_found
    expect anonymous().send(Server.tenders.overview(butter)) fails e and e.kind is :signed_out
  })
}

test "the terms are fixed once a supplier is invited" with scenarios {
  play(() => {
    s = open_tender()
    terms = s.buyer.send(Server.tenders.overview(s.id)).terms
    sooner = Terms { ..terms, original_closing: march(2) }
    expect s.buyer.send(Server.tenders.update(s.id, Edit.of(terms, sooner))) fails e
      and e.message.contains("these terms are fixed")
    expect s.buyer.send(Server.tenders.delete(s.id, Seen.of(terms))) fails e
      and e.message.contains("these terms are fixed")
  })
}
