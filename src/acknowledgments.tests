import test_tabs { css }
import server/scenarios { becomes_true, day, move_clock }
import ./bidders
import ./cast { new_contact, new_firm }
import ./main { play }
import ./scene { invite, open_tender }

test "a supplier is led to each material answer, and acknowledges it" with scenarios, test_tabs {
  play(() => {
    s = open_tender()
    _ = (s.publish(:material), s.publish(:minor), s.publish(:material))
    s.rio.contact.send(Server.acknowledgments.add(s.id, 1))
    tab = s.asante.contact.open_tab("/")
    expect tab.texts(css(".standing")) == ["2 not acknowledged"]
    tab.click("Cocoa beans")
    expect tab.texts(css(".reminder a")) == ["Answer 1", "Answer 3"]
    expect tab.count(css(".answer button")) == 2

    tab.click("Acknowledge answer 3")
    expect tab.texts(css("#answer-3 .receipt")) == ["Acknowledged by you on Mon 1 Mar, 10:00"]
    expect tab.texts(css(".reminder a")) == ["Answer 1"]
    tab.click("Acknowledge answer 1")
    tab.click("Tenders")
    expect tab.texts(css(".standing")) == ["All acknowledged"]
  })
}

test "the buyer sees who is up to date, until the next material answer" with scenarios, test_tabs {
  play(() => {
    s = open_tender()
    _ = (s.publish(:material), s.publish(:minor), s.publish(:material))
    s.asante.contact.send(Server.acknowledgments.add(s.id, 1))
    move_clock(day)
    for firm in [s.asante, s.rio] { firm.contact.send(Server.acknowledgments.add(s.id, 3)) }
    invite(s.buyer, s.id, [new_firm(s.buyer, "Sambirano", "Hery Rakoto").id])

    tab = s.buyer.open_tab("/tenders/{s.id}/bidders")
    expect tab.texts(css("thead th")) == ["Supplier", "Status", "Answer 1", "Answer 3"]
    expect tab.texts(css("tbody tr > *")).chunks(4).map(row => row.join(" | ")) == [
      "Asante Cocoa Ltd | Up to date | Mon 1 Mar | Tue 2 Mar",
      "Río Verde S.A. | 1 missing | Missing | Tue 2 Mar",
      "Sambirano | 2 missing | Missing | Missing",
    ]
    expect tab.is_visible("1 of 3 suppliers up to date")
    _ = s.publish(:material)
    expect becomes_true(5s, () => tab.is_visible("0 of 3 suppliers up to date"))
  })
}

test "a colleague's later acknowledgment doesn't replace the first" with scenarios {
  play(() => {
    s = open_tender()
    acknowledge = Server.acknowledgments.add(s.id, s.publish(:material))
    s.asante.contact.send(acknowledge)
    kofi = new_contact(s.buyer, s.asante.id, "Kofi Mensah")
    kofi.send(acknowledge)
    expect kofi.send(Server.acknowledgments.own(s.id)).map(it => it.person) == ["ama@example.com"]
    expect s.buyer.send(Server.bidders.list(s.id))[0].receipts.map(it => it.person) == ["Ama Owusu"]
  })
}

test "only an invited supplier acknowledges, and only a published material answer" with scenarios {
  play(() => {
    s = open_tender()
    _ = (s.publish(:material), s.publish(:minor))
    for number in [0, 2, 3] {
      expect s.rio.contact.send(Server.acknowledgments.add(s.id, number)) fails e
        and e.message == "Only a material answer can be acknowledged."
    }

    outsider = new_firm(s.buyer, "Sambirano", "Hery Rakoto").contact
    expect outsider.send(Server.acknowledgments.add(s.id, 1)) fails e and e.kind is :not_found
    expect s.buyer.send(Server.acknowledgments.add(s.id, 1)) fails e and e.kind is :forbidden
  })
}
