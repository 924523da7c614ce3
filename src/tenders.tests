import test_tabs { css }
import server/scenarios
import ./account { signed_in }
import ./main { play }

test "a buyer starts a tender, but not one that has already closed" with scenarios, test_tabs {
  play(() => {
    tab = signed_in("admin").open_tab("/")
    tab.click("New tender")
    tab.type("Title", "Cocoa beans")
    tab.type("Closing date", "2027-02-28")
    tab.click("Create draft")
    expect tab.is_visible("That date has already passed in Switzerland.")

    tab.type("Closing date", "2027-03-12")
    tab.click("Create draft")
    expect tab.texts(css(".tender-card > *")) == ["Cocoa beans", "Closes Friday 12 March 2027"]
  })
}
