import test_tabs { css }
import server/scenarios { becomes_true }
import ./acknowledgments
import ./cast { new_contact, set_disabled }
import ./main { play }
import ./questions
import ./scene { open_tender }
import ./suppliers

test "a contact sees which address asked and acknowledged for their company"
    with scenarios, test_tabs {
  play(() => {
    s = open_tender()
    impostor = new_contact(s.buyer, s.asante.id, "Ruth Keller")
    _ = impostor.send(Server.questions.ask(s.id, "Bulk is fine for you."))
    impostor.send(Server.acknowledgments.add(s.id, s.publish(:material)))

    tab = s.asante.contact.open_tab("/tenders/{s.id}/questions")
    expect tab.texts(css(".byline")) == ["Asked by ruth@example.com · now"]
    tab.visit("/tenders/{s.id}/answers")
    expect tab.texts(css(".receipt")) == ["Acknowledged by ruth@example.com on Mon 1 Mar, 10:00"]
  })
}

test "a contact's list has who has joined, marks who is disabled, and has no typed name"
    with scenarios, test_tabs {
  play(() => {
    s = open_tender()
    s.buyer.send(Server.suppliers.add_contact(s.asante.id, "Bulk", "bulk-is-fine@example.com"))
    ruth = new_contact(s.buyer, s.asante.id, "Ruth Keller")
    for contact in [ruth, s.asante.contact] { _ = contact.send(Server.questions.ask(s.id, "Why?")) }
    ruth.send(Server.acknowledgments.add(s.id, s.publish(:material)))

    (tab, rows) = (s.asante.contact.open_tab("/"), css(".person > :is(div, .badge)"))
    tab.click("Colleagues")
    expect tab.texts(rows) == ["ama@example.com", "ruth@example.com"]
    for login in ["bulk-is-fine", "ruth"] { set_disabled(s.buyer, login, true) }
    expect becomes_true(
      5s,
      () => tab.texts(rows) == ["ama@example.com", "ruth@example.com", "Disabled"],
    )
    expect not tab.screen().contains("Keller")

    tab.visit("/tenders/{s.id}/questions")
    expect tab.texts(css(".byline")) == ["Asked by ruth@example.com · now", "Asked by you · now"]
    tab.visit("/tenders/{s.id}/answers")
    expect tab.has_text(css(".receipt"), "Acknowledged by ruth@example.com")
    expect s.rio.contact.open_tab("/colleagues").texts(rows) == ["luis@example.com"]
    expect s.buyer.send(Server.colleagues.list()) == []
  })
}

test "each contact can tell who did everything for their company, and sees nobody else"
    with scenarios {
  set_time_limit(5m)
  leaver: Str = each("nobody", "ama", "kofi", "luis")
  play(() => {
    s = open_tender()
    s.buyer.send(Server.suppliers.add_contact(s.asante.id, "Yaw", "yaw@example.com"))
    teams = [
      [("ama", s.asante.contact), ("kofi", new_contact(s.buyer, s.asante.id, "Kofi Mensah"))],
      [("luis", s.rio.contact), ("ruth", new_contact(s.buyer, s.rio.id, "Ruth Keller"))],
    ]
    for team in teams {
      for (_, contact) in team {
        _ = contact.send(Server.questions.ask(s.id, "Why?"))
        contact.send(Server.acknowledgments.add(s.id, s.publish(:material)))
      }
    }

    if leaver != "nobody" { set_disabled(s.buyer, leaver, true) }
    for team in teams {
      for (reader, contact) in team {
        if reader == leaver { continue }
        expected: List<Text> =
          team.map(((name, _)) => if name == reader { "you" } else { "{name}@example.com" })
        expect contact.send(Server.questions.list(s.id)).map(it => it.asker) == expected
        expect contact.send(Server.acknowledgments.own(s.id)).map(it => it.person) == expected
        expect contact.send(Server.colleagues.list()).map(it => (it.email, it.is_disabled))
          == team.map(((name, _)) => (Text("{name}@example.com"), name == leaver))
      }
    }
  })
}
