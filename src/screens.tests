// What people do on the page, in more than one feature's scenes.
import test_tabs { BrowserTab, css, role }
import ./answers { Weight }
import ./scene { Scene }

pub fn sign_in_by_form(tab: BrowserTab, name: Str, password: Str) {
  tab.type("Email", "{name}@example.com")
  tab.type("Password", password)
  tab.click("Sign in")
}

// Fills in the form, and doesn't send it. `settles` is the id of a private question.
pub fn write_answer(
  s: Scene,
  text: Str,
  weight: Weight = :minor,
  settles: Text? = none,
) -> BrowserTab {
  query: Text = if settles is some(id) { "?question={id}" } else { "" }
  tab = s.buyer.open_tab("/publish/{s.id}{query}")
  tab.type("Reworded question", "Is a later delivery allowed?")
  tab.type("Answer", text)
  tab.click(if weight is :minor { "No, it only clarifies" } else { "Yes, it's material" })
  tab
}

pub fn choose_file(tab: BrowserTab, button: Str, name: Str, bytes: [u8]) {
  tab.add_file(name, "application/octet-stream", bytes)
  tab.type(button, name)
}

// Presses Invite, and leaves the confirmation open.
pub fn choose_bidders(s: Scene, tender_id: Str, names: [Str]) -> BrowserTab {
  tab = s.buyer.open_tab("/tenders/{tender_id}/bidders")
  for name in names {
    tab.type("Suppliers to invite", name)
    tab.click(role(:option, name: name))
  }

  tab.click("Invite")
  tab
}

pub fn dialog_text(tab: BrowserTab) -> Text { tab.texts(css("dialog p"))[0] }
