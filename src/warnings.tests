// Cocoa beans has Asante Cocoa Ltd (Ama Owusu) and Río Verde S.A. (Luis Paredes) as its bidders.
import test_tabs { BrowserTab, css, role }
import server/scenarios
import ./main { play }
import ./questions
import ./scene { Scene, march, open_tender }
import ./tenders { Terms }

const amas_question: Text =
  "Dear Sirs, can we deliver our first 400 tonnes from Tema in May? Kind regards"

// Leaves the confirmation open.
fn write_answer(s: Scene, text: Str) -> BrowserTab {
  tab = s.buyer.open_tab("/publish/{s.id}")
  tab.type("Reworded question", "Is a later delivery allowed?")
  tab.type("Answer", text)
  tab.click("No, it only clarifies")
  tab.click("Publish to every bidder")
  tab
}

// So does this.
fn choose_bidders(s: Scene, tender_id: Str, names: [Str]) -> BrowserTab {
  tab = s.buyer.open_tab("/tenders/{tender_id}/bidders")
  for name in names {
    tab.type("Suppliers to invite", name)
    tab.click(role(:option, name: name))
  }

  tab.click("Invite")
  tab
}

fn draft_about(s: Scene, description: Str, title: Str = "Butter") -> Text {
  s.buyer.send(Server.tenders.create(Terms { title, description, original_closing: march(9) }))
}

test "a buyer is warned of a short name, a surname, or part of a private question"
    with scenarios, test_tabs {
  (text, quote): (Str, Str) = each(
    ("As Asante asked, jute is fine.", "“asante”"),
    ("Dear Ms Owusu, jute is fine.", "“owusu”"),
    (
      "You asked: can we deliver our first 400 tonnes from Tema in May? Yes.",
      "“can we deliver our first 400 tonnes from tema in may”",
    ),
  )
  play(() => {
    s = open_tender()
    _ = s.asante.contact.send(Server.questions.ask(s.id, amas_question))
    expect write_answer(s, text).has_text(css("dialog"), quote)
  })
}

test "a buyer is warned of terms that name the bidders" with scenarios, test_tabs {
  play(() => {
    s = open_tender()
    id = draft_about(s, "Sent to Asante Cocoa Ltd and Río Verde S.A.")
    tab = choose_bidders(s, id, ["Asante Cocoa Ltd", "Río Verde S.A."])
    for quote in ["“asante cocoa”", "“rio verde”"] { expect tab.has_text(css("dialog"), quote) }
  })
}
