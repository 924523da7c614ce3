import test_tabs
import server/scenarios { day, move_clock }
import ./main { play }
import ./scene { open_tender }

test "a buyer downloads the record in order, and a supplier can't" with scenarios, test_tabs {
  play(() => {
    s = open_tender()
    move_clock(day * 3)
    _ = s.publish(:material)
    move_clock(1h)
    s.rio.contact.send(Server.acknowledgments.add(s.id, 1))
    move_clock(1h)
    _ = s.asante.contact.send(Server.questions.ask(s.id, "=1+1"))

    tab = s.buyer.open_tab("/tenders/{s.id}/bidders")
    tab.click("Download record")
    expect csv.rows(tab.downloads()[0].text(), ',')[1..].map(row => row.join("|")) == [
      "2027-03-01 10:00|Invited|Asante Cocoa Ltd|||",
      "2027-03-01 10:00|Invited|Río Verde S.A.|||",
      "2027-03-04 10:00|Published answer 1, material|||What are the terms?\nIn jute bags.|Closes 2027-03-11",
      "2027-03-04 11:00|Acknowledged answer 1|Río Verde S.A.|Luis Paredes||",
      "2027-03-04 12:00|Asked|Asante Cocoa Ltd|Ama Owusu|'=1+1|Not answered",
    ]
    expect s.rio.contact.send(Server.record.sheet(s.id)) fails e and e.kind is :forbidden
  })
}
