// The steps under "Running a tender" in README.md. If a label changes here, change it there too.
import test_tabs { BrowserTab, css, open_tab, role }
import server/scenarios { checkpoint, wait }
import ./cast { mailed_code, signed_in }
import ./main { play }
import ./screens { sign_in_by_form }

// Returns the contact's tab, once they've signed in.
fn add_and_join(buyer: BrowserTab, company: Str, name: Str, login: Str) -> BrowserTab {
  buyer.click("New supplier")
  buyer.type("Company name", company)
  buyer.click("Save")
  since = checkpoint()
  buyer.click("Add a contact for {company}")
  buyer.type("Their name", name)
  buyer.type("Their email", "{login}@example.com")
  buyer.click("Send invitation")

  tab = open_tab("/reset#{mailed_code(login, since)}", browser: login)
  tab.type("Password", "another-long-password")
  tab.click("Set password")
  tab.click("Sign in with it")
  sign_in_by_form(tab, login, "another-long-password")
  tab
}

test "README.md's example runs as shown" with scenarios, test_tabs {
  set_time_limit(2m)
  play(() => {
    buyer = signed_in("admin").open_tab("/")
    buyer.click("Suppliers")
    ama = add_and_join(buyer, "Asante Cocoa Ltd", "Ama Owusu", "ama")
    luis = add_and_join(buyer, "Río Verde S.A.", "Luis Paredes", "luis")

    buyer.click("Tenders")
    buyer.click("New tender")
    buyer.type("Title", "Cocoa beans")
    buyer.type("Closing date", "2027-03-02")
    buyer.click("Create draft")
    for name in ["Asante Cocoa Ltd", "Río Verde S.A."] {
      buyer.type("Suppliers to invite", name)
      buyer.click(role(:option, name: name))
    }

    buyer.click("Invite")
    buyer.click("Send invitations")
    wait(5s)
    ama.click("Cocoa beans")
    ama.click("Ask a question")
    ama.type("Your question", "Can we ship from Tema in bulk?")
    ama.click("Ask privately")

    wait(5s)
    buyer.click(css("[role=tab]", text: "Questions 1"))
    buyer.click("Answer for everyone")
    buyer.type("Reworded question", "How must the beans be packed?")
    buyer.type("Answer", "In jute bags.")
    buyer.click("Yes, it's material")
    buyer.click("Publish to every bidder")
    buyer.click("Publish now")

    luis.click("Cocoa beans")
    expect luis.is_visible("In jute bags.")
    expect not luis.screen().contains("Tema") and not luis.screen().contains("Ama")
    expect luis.texts(css(".history :is(dt, dd)"))
      == ["Original date", "Tue 2 Mar", "Answer 1 moved it to", "Mon 8 Mar"]
    luis.click("Acknowledge answer 1")
    buyer.click("Bidders")
    expect buyer.is_visible("1 of 2 suppliers up to date")
  })
}
