// What people do on the page, in more than one feature's scenes.
import test_tabs { BrowserTab, role }
import ./answers { Weight }
import ./scene { Scene }

pub fn sign_in_by_form(tab: BrowserTab, name: Str, password: Str) {
  tab.type("Email", "{name}@example.com")
  tab.type("Password", password)
  tab.click("Sign in")
}

// Leaves the confirmation open.
pub fn write_answer(s: Scene, text: Str, weight: Weight = :minor) -> BrowserTab {
  tab = s.buyer.open_tab("/publish/{s.id}")
  tab.type("Reworded question", "Is a later delivery allowed?")
  tab.type("Answer", text)
  tab.click(if weight is :minor { "No, it only clarifies" } else { "Yes, it's material" })
  tab.click("Publish to every bidder")
  tab
}

// So does this.
pub fn choose_bidders(s: Scene, tender_id: Str, names: [Str]) -> BrowserTab {
  tab = s.buyer.open_tab("/tenders/{tender_id}/bidders")
  for name in names {
    tab.type("Suppliers to invite", name)
    tab.click(role(:option, name: name))
  }

  tab.click("Invite")
  tab
}
