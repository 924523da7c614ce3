import test_tabs { css }
import server/scenarios
import ./acknowledgments
import ./main { play }
import ./questions
import ./scene { open_tender }
import ./suppliers { new_contact }

test "a contact sees which address asked and acknowledged for their company"
    with scenarios, test_tabs {
  play(() => {
    s = open_tender()
    impostor = new_contact(s.buyer, s.asante.id, "Ruth Keller")
    _ = impostor.send(Server.questions.ask(s.id, "Bulk is fine for you."))
    impostor.send(Server.acknowledgments.add(s.id, s.publish(:material)))

    tab = s.asante.contact.open_tab("/tenders/{s.id}/questions")
    expect tab.texts(css(".byline")) == ["Asked by ruth@example.com · now"]
    tab.visit("/tenders/{s.id}/answers")
    expect tab.texts(css(".receipt")) == ["Acknowledged by ruth@example.com on Mon 1 Mar, 10:00"]
  })
}
