import calls { Edit }
import test_tabs
import server/scenarios { day, move_clock }
import ./bidders
import ./main { play }
import ./people
import ./scene { Scene, invite, march, new_draft, open_tender }
import ./suppliers { Company }

test "a buyer downloads the record in order, and a supplier can't" with scenarios, test_tabs {
  play(() => {
    s = open_tender()
    move_clock(day * 3)
    _ = s.publish(:material)
    move_clock(1h)
    s.rio.contact.send(Server.acknowledgments.add(s.id, 1))
    move_clock(1h)
    _ = s.asante.contact.send(Server.questions.ask(s.id, "=1+1"))

    tab = s.buyer.open_tab("/tenders/{s.id}/bidders")
    tab.click("Download record")
    expect csv.rows(tab.downloads()[0].text(), ',')[1..].map(row => row.join("|")) == [
      "2027-03-01 10:00|Invited|Asante Cocoa Ltd|||",
      "2027-03-01 10:00|Invited|Río Verde S.A.|||",
      "2027-03-04 10:00|Published answer 1, material|||What are the terms?\nIn jute bags.|Closes 2027-03-11",
      "2027-03-04 11:00|Acknowledged answer 1|Río Verde S.A.|Luis Paredes||",
      "2027-03-04 12:00|Asked|Asante Cocoa Ltd|Ama Owusu|'=1+1|Not answered",
    ]
    expect s.rio.contact.send(Server.record.sheet(s.id)) fails e and e.kind is :forbidden
  })
}

fn rename_asante(s: Scene, was: Str, name: Str) {
  change = Edit.of(Company { name: was, country: "" }, Company { name, country: "" })
  _ = s.buyer.send(Server.suppliers.update(s.asante.id, change))
}

test "a closed tender keeps the names that it closed with, and an open one follows a change"
    with scenarios {
  play(() => {
    s = open_tender()
    later = new_draft(s.buyer, "Butter", march(31))
    invite(s.buyer, later, [s.asante.id, s.rio.id])
    _ = s.asante.contact.send(Server.questions.ask(s.id, "Why?"))
    s.asante.contact.send(Server.acknowledgments.add(s.id, s.publish(:material)))
    move_clock(day * 9 + 13h + 59m)  // to the last minute
    rename_asante(s, "Asante Cocoa Ltd", "Ashanti")
    sheet = s.buyer.send(Server.record.sheet(s.id))
    expect csv.rows(sheet, ',').count(row => row[2] == "Ashanti") == 3

    move_clock(1m)
    for (was, name) in [("Ashanti", "Volta"), ("Volta", "Zuarungu")] {
      rename_asante(s, was, name)
      expect s.buyer.send(Server.record.sheet(s.id)) == sheet
      expect s.buyer.send(Server.bidders.list(s.id)).map(it => it.name)
        == ["Ashanti", "Río Verde S.A."]
      expect s.buyer.send(Server.bidders.list(later)).map(it => it.name) == ["Río Verde S.A.", name]
      move_clock(day)
    }
  })
}

test "nothing that's done to a contact changes a closed tender's record" with scenarios {
  play(() => {
    s = open_tender()
    _ = s.asante.contact.send(Server.questions.ask(s.id, "Why?"))
    move_clock(day * 10)
    sheet = s.buyer.send(Server.record.sheet(s.id))
    ama = s.buyer.send(Server.suppliers.list())[0].contacts[0].id
    expect s.buyer.send(
      Server.suppliers.add_contact(s.asante.id, "Abena", "ama@example.com")
    ) fails e and e.code == "taken"
    expect s.buyer.send(Server.people.withdraw(ama)) fails e and e.code == "in_use"
    s.buyer.send(Server.people.set_disabled(ama, true))
    expect s.buyer.send(Server.record.sheet(s.id)) == sheet
  })
}
