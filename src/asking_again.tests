// What a buyer sees if things change while they read a confirmation.
import test_tabs { BrowserTab, css, role }
import server/scenarios { checkpoint, day, move_clock, wait }
import ../share/dates
import ./answers { Weight }
import ./bidders
import ./cast { add_supplier, invited }
import ./documents
import ./main { play }
import ./questions
import ./scene {
  add_to_draft, id_of, invite, link_to, march, names, new_draft, open_tender, tender_with_documents,
}
import ./screens { choose_bidders, choose_file, dialog_text, write_answer }

test "a confirmation that's left open over midnight is shown again with the new date"
    with scenarios, test_tabs {
  play(() => {
    s = open_tender()
    move_clock(day * 3 + 13h + 55m)  // to 23:55 on Thursday
    tab = write_answer(s, "In jute bags.", :material)
    tab.click("Publish to every bidder")
    expect tab.has_text(css("dialog"), "to Thursday 11 March 2027")
    move_clock(10m)
    tab.click("Publish now")
    expect s.rio.contact.send(Server.answers.list(s.id)).size == 0

    expect tab.has_text(css("dialog"), "from Wednesday 10 March 2027 to Friday 12 March 2027")
    tab.click("Publish now")
    expect s.rio.contact.send(Server.answers.list(s.id)).size == 1 and s.closing() == march(12)
  })
}

type Meanwhile = nothing | midnight | material_answer

// It starts on a Tuesday, a Wednesday, a Friday, a Saturday or a Sunday.
test "whatever happens while a buyer reads, the last date that they confirm is the one they get"
    with scenarios, test_tabs {
  set_time_limit(5m)
  (days, weight, meanwhile) = (each(1, 2, 4, 5, 6), each(Weight.all), each(Meanwhile.all))
  play(() => {
    s = open_tender()
    move_clock(day * days + 13h + 55m)
    tab = write_answer(s, "In sisal.", weight)
    tab.click("Publish to every bidder")
    first = dialog_text(tab)
    match meanwhile {
      :nothing => wait(1m)
      :midnight => move_clock(10m)
      :material_answer => _ = s.publish(:material)
    }

    tab.click("Publish now")
    again = tab.texts(css("dialog p")).first()
    if again is not none { tab.click("Publish now") }
    expect s.buyer.send(Server.answers.list(s.id)).count(it => it.text == "In sisal.") == 1

    // The sentence ends with the date that will hold.
    outcome: Text = "{dates.long(s.closing())}."
    expect (again else first).contains(outcome)
    expect (again is none) == first.contains(outcome)
  })
}

test "an answer that has to be confirmed three times goes out once, with its file"
    with scenarios, test_tabs {
  set_time_limit(5m)
  play(() => {
    s = tender_with_documents()
    move_clock(day * 2 + 13h + 55m)
    tab = write_answer(s, "Yes, as listed.", :material)
    choose_file(tab, "Replace Prices.xlsx", "Prices B.xlsx", "second")
    tab.click("Publish to every bidder")
    for (pause, date) in [(10m, "Thursday 11 March"), (day, "Friday 12 March")] {
      move_clock(pause)
      tab.click("Publish now")
      expect dialog_text(tab).starts_with("Nothing was sent") and dialog_text(tab).contains(date)
    }

    tab.click("Publish now")
    expect tab.texts(css(".changes li")).size == 1 and not tab.screen().contains("saved")
    expect s.rio.contact.send(Server.answers.list(s.id)).size == 1
    expect s.rio.contact.get(link_to(s.rio.contact, s.id, "Prices B.xlsx")).body == "second"
  })
}

test "a buyer is asked again if a colleague swaps a document for one with the same name and size"
    with scenarios, test_tabs {
  play(() => {
    (s, ruth) = (open_tender(), invited("ruth").0)
    id = new_draft(s.buyer, "Butter", march(9))
    for name in ["Contract.pdf", "Annex.pdf"] { add_to_draft(s.buyer, id, name, "first") }
    wait(30s)
    (since, tab) = (checkpoint(), choose_bidders(s, id, ["Asante Cocoa Ltd"]))
    listing =
      "They get these documents: • Annex.pdf, version 1, 5 bytes • Contract.pdf, version 1, 5 bytes"
    expect dialog_text(tab).ends_with(listing)
    expect tab.has_text(css("dialog"), "Check each one's contents and its author's details")

    ruth.send(Server.documents.remove(id, id_of(ruth, id, "Contract.pdf")))
    add_to_draft(ruth, id, "Contract.pdf", "other")
    wait(30s)
    tab.click("Send invitations")
    wait(30s)
    expect ruth.send(Server.bidders.list(id)) == [] and since.outgoing_calls("MAIL").is_empty()
    expect tab.has_text(css("dialog"), "Nothing was sent")
    expect dialog_text(tab).ends_with(listing)
    tab.click("Send invitations")
    expect names(s.asante.contact, id) == ["Annex.pdf", "Contract.pdf"]
  })
}

test "a buyer who goes back when asked again keeps their choice, and starts afresh"
    with scenarios, test_tabs {
  set_time_limit(5m)
  in_chromium = each(false, true)
  play(() => {
    s = tender_with_documents()
    _ = add_supplier(s.buyer, "Sambirano Export Ltd")
    tab = choose_bidders(s, s.id, ["Sambirano Export Ltd"])
    if in_chromium { expect tab.bounding_box("Send invitations").width > 0.0 }
    _ = s.publish(:minor, "Sambirano beans qualify.")
    tab.click("Send invitations")
    warning = "Answer 1 has “sambirano”, from the name of Sambirano Export Ltd"
    expect dialog_text(tab).starts_with("Nothing was sent") and dialog_text(tab).contains(warning)

    tab.click("Go back")
    expect s.buyer.send(Server.bidders.list(s.id)).size == 2
    expect tab.has_text(css("form"), "Sambirano Export Ltd")
    tab.click("Invite")
    expect tab.is_visible("Invite Sambirano Export Ltd?") and dialog_text(tab).contains(warning)
    expect not dialog_text(tab).contains("Nothing was sent")

    tab.click("Accept and send")
    wait(5s)
    expect s.buyer.send(Server.bidders.list(s.id)).size == 3 and doubts(tab) == []
  })
}

// ## What the page says afterwards

// Any word of text that's unsaved, or that may be.
fn doubts(tab: BrowserTab) -> List<Text> {
  lines: List<Text> = tab.screen().lines().map(line => Text(line))
  lines.filter(line => line.contains("saved") or line.contains("had typed"))
}

test "an answer that's confirmed again after midnight isn't said to be lost"
    with scenarios, test_tabs {
  play(() => {
    s = open_tender()
    move_clock(day * 3 + 13h + 55m)  // to 23:55 on Thursday
    tab = write_answer(s, "Jute.", :material)
    tab.click("Publish to every bidder")
    move_clock(10m)
    for _ in 0..2 { tab.click("Publish now") }
    expect s.rio.contact.send(Server.answers.list(s.id)).size == 1 and s.closing() == march(12)
    expect doubts(tab) == []
  })
}

test "an answer that another overtook isn't said to be lost, and its text stays if the buyer cancels"
    with scenarios, test_tabs {
  set_time_limit(5m)
  confirms = each(true, false)
  play(() => {
    s = open_tender()
    move_clock(day * 3)
    tab = write_answer(s, "Jute.")
    tab.click("Publish to every bidder")
    _ = s.publish(:material)
    tab.click("Publish now")
    expect tab.has_text(css("dialog"), "Nothing was sent")

    // This moves the test to Chromium, which has doubted a save where the simulated browser didn't.
    expect tab.bounding_box("Publish now").width > 0.0
    tab.click(css("dialog button", text: if confirms { "Publish now" } else { "Cancel" }))
    expect s.rio.contact.send(Server.answers.list(s.id)).size == if confirms { 2 } else { 1 }
    if confirms { expect doubts(tab) == [] } else { expect tab.value("Answer") == "Jute." }
  })
}

// What stops the first confirmation. The last is a refusal, and the others ask again.
type Setback = nothing | midnight | material_answer | new_match | withdrawn_question
type Reaction = confirms | goes_back | reloads

test "whatever stops an answer, its text stays until it's published, and then nothing doubts that"
    with scenarios, test_tabs {
  set_time_limit(5m)
  (setback, reaction) = (each(Setback.all), each(Reaction.all))
  play(() => {
    (s, text) = (open_tender(), "Sambirano beans qualify.")
    newcomer = add_supplier(s.buyer, "Sambirano Export")
    asked = s.asante.contact.send(Server.questions.ask(s.id, "Why?"))
    move_clock(day * 3 + 13h + 55m)
    tab = write_answer(s, text, if setback is :midnight { :material } else { :minor }, asked)
    tab.click("Publish to every bidder")
    match setback {
      :nothing => {}
      :midnight => move_clock(10m)
      :material_answer => _ = s.publish(:material)
      :new_match => invite(s.buyer, s.id, [newcomer])
      :withdrawn_question => s.asante.contact.send(Server.questions.withdraw(s.id, asked))
    }

    (decline, accept) = (css("dialog button:first-of-type"), css("dialog button:last-of-type"))
    if setback is not :nothing { tab.click(accept) }
    if setback is :withdrawn_question {
      wait(5s)
      tab.click(css(".choice .written"))
      tab.click("Publish to every bidder")
    }

    if reaction is not :confirms {
      if reaction is :goes_back { tab.click(decline) } else { tab.reload() }
      wait(5s)
      expect tab.value("Answer") == text
      expect not s.buyer.send(Server.answers.list(s.id)).any(it => it.text == text)
      tab.click("Publish to every bidder")
    }

    tab.click(accept)
    wait(5s)
    expect s.buyer.send(Server.answers.list(s.id)).count(it => it.text == text) == 1
    expect doubts(tab) == []
    tab.visit("/publish/{s.id}?question={asked}")
    expect tab.value("Answer") == "" and doubts(tab) == []
  })
}

test "an invitation that's confirmed again with a search left in its field isn't said to be lost"
    with scenarios, test_tabs {
  set_time_limit(5m)
  play(() => {
    s = open_tender()
    _ = add_supplier(s.buyer, "Sambirano Export")
    tab = s.buyer.open_tab("/tenders/{s.id}/bidders")
    tab.type("Suppliers to invite", "Sambirano")
    tab.click(role(:option, name: "Sambirano Export"))
    tab.type("Suppliers to invite", "Volta")
    tab.click("Invite")
    _ = s.publish(:minor, "Sambirano beans qualify.")
    tab.click("Send invitations")
    tab.click("Accept and send")
    wait(5s)
    expect s.buyer.send(Server.bidders.list(s.id)).size == 3 and doubts(tab) == []
  })
}
