import calls { Edit, Seen }
import tasks
import test_tabs { BrowserTab, css }
import server/scenarios { anonymous, count_files_containing, day, move_clock, wait }
import ./cast { set_disabled }
import ./main { play }
import ./scene {
  add_to_draft, file, id_of, invite, link_to, march, names, new_draft, open_tender, replacing,
  tender_with_documents, upload_of, withdrawing,
}
import ./tenders { Terms }

test "the first invitation fixes a draft's documents, and opens them to just who is invited"
    with scenarios {
  play(() => {
    s = open_tender()
    (id, ama, luis) = (new_draft(s.buyer, "Butter", march(9)), s.asante.contact, s.rio.contact)
    for name in ["Contract.pdf", "Annex.pdf", "Old.pdf"] { add_to_draft(s.buyer, id, name) }
    links = names(s.buyer, id).map(name => link_to(s.buyer, id, name))
    expect links.map(link => s.buyer.get(link).status()) == [200, 200, 200]
    s.buyer.send(Server.documents.remove(id, id_of(s.buyer, id, "Old.pdf")))
    expect links.map(link => ama.get(link).status()) == [404, 404, 404]

    invite(s.buyer, id, [s.asante.id])
    expect names(ama, id) == ["Annex.pdf", "Contract.pdf"]
    expect links.map(link => ama.get(link).status()) == [200, 200, 404]
    expect ama.get(links[0]).body == "Inside Annex.pdf"
    expect add_to_draft(s.buyer, id, "Late.pdf") fails e and e.message.contains("Publish an answer")
    expect s.buyer.send(Server.documents.remove(id, id_of(ama, id, "Annex.pdf"))) fails e
      and e.message.contains("Publish an answer")

    for missing in ["/files/{id}/nothing", "/files/{s.id}/nothing", "/files/nothing/nothing"] {
      expect luis.get(links[0]) == luis.get(missing)
    }

    expect luis.get("/files/{s.id}/{id_of(ama, id, "Annex.pdf")}").status() == 404
    expect anonymous().get(links[0]).status() == 401
    set_disabled(s.buyer, "ama", true)
    expect ama.get(links[0]).status() == 401
  })
}

test "a draft refuses a file by name, and says why" with scenarios {
  play(() => {
    s = open_tender()
    id = new_draft(s.buyer, "Butter", march(9))
    for name in ["Spécification.pdf", "é".repeat(100)] { add_to_draft(s.buyer, id, name, "1") }
    refusals: List<(Text, Text, Text)> = [
      ("Empty.pdf", "", "“Empty.pdf” is empty."),
      (" ", "1", "A file has no name. Give it one."),
      ("é".repeat(101), "1", "“{"é".repeat(101)}” has a name of over 100 characters."),
      (
        "SPÉCIFICATION.PDF",
        "1",
        "“SPÉCIFICATION.PDF” has a name that's taken, by “Spécification.pdf”.",
      ),
    ]
    for (name, text, message) in refusals {
      expect add_to_draft(s.buyer, id, name, text.bytes) fails e and e.message == message
    }

    // A Mac writes an accent as a character of its own.
    expect add_to_draft(s.buyer, id, "Spe\u{301}cification.pdf") fails e
      and e.message.contains("taken")
    for n in 3..=10 { add_to_draft(s.buyer, id, "{n}.pdf") }
    expect add_to_draft(s.buyer, id, "11.pdf") fails e
      and e.message == "“11.pdf” doesn't fit, since a draft has up to 10 documents."
    expect names(s.buyer, id).size == 10
  })
}

test "of files that are added at once, only those that fit are kept" with scenarios {
  set_time_limit(5m)
  (count, second): (Int, Str) = each((0, "A.PDF"), (9, "b.pdf"))
  play(() => {
    s = open_tender()
    id = new_draft(s.buyer, "Butter", march(9))
    for n in 0..count { add_to_draft(s.buyer, id, "{n}.pdf") }
    both = ["a.pdf", second].map(
      name => s.buyer.new_call(Server.documents.add(id, name, upload_of("1")))
    )
    statuses = simulate(only: [], () => tasks.map_index(2, i => both[i].send().status()))
    expect statuses.sorted() == [200, 400] and names(s.buyer, id).size == count + 1
  })
}

test "a draft's documents outlast an edit, and go when it's deleted" with scenarios {
  play(() => {
    s = open_tender()
    id = new_draft(s.buyer, "Butter", march(9))
    add_to_draft(s.buyer, id, "Contract.pdf")
    terms = s.buyer.send(Server.tenders.overview(id)).terms
    edited =
      s.buyer.send(Server.tenders.update(id, Edit.of(terms, Terms { ..terms, title: "Sugar" })))
    expect s.buyer.get(link_to(s.buyer, id, "Contract.pdf")).body == "Inside Contract.pdf"
    expect count_files_containing("Inside Contract.pdf") == 1

    s.buyer.send(Server.tenders.delete(id, Seen.of(edited)))
    wait(10m)
    expect count_files_containing("Inside Contract.pdf") == 0
  })
}

test "a file of any kind is saved under its name, and never shown" with scenarios {
  play(() => {
    s = open_tender()
    id = new_draft(s.buyer, "Butter", march(9))
    files: List<(Text, Text, Text)> = [
      ("Notes.html", "<script>alert(1)</script>", "Notes.html"),
      ("Logo.svg", `<svg xmlns="http://www.w3.org/2000/svg" onload="alert(1)"/>`, "Logo.svg"),
      ("../a\r\nb.txt", "No browser sends such a name", ".._a__b.txt"),
      ("Map.gif", "GIF89a, and then a picture", "Map.gif"),
      ("Spécification \"B\" %22.pdf", "%PDF-1.7", "Sp%C3%A9cification%20%22B%22%20%2522.pdf"),
    ]
    for (name, text, encoded) in files {
      add_to_draft(s.buyer, id, name, text.bytes)
      reply = s.buyer.get(link_to(s.buyer, id, name))
      expect reply.body == text and reply.header("content-type") == "application/octet-stream"
      expect reply.header("x-content-type-options") == "nosniff"
      disposition = reply.header("content-disposition")
      expect disposition.starts_with("attachment;") and disposition.ends_with("UTF-8''{encoded}")
    }
  })
}

// Each row of a table on the Documents tab, with a bar between its cells.
fn rows_in(tab: BrowserTab, part: Str) -> List<Text> {
  cells = tab.texts(css(".{part} tbody tr > *"))
  if cells.is_empty() { return [] }
  cells.chunks(tab.count(css(".{part} thead th"))).map(row => row.join("|"))
}

test "a buyer adds and removes a draft's documents, and a supplier reads what's left"
    with scenarios, test_tabs {
  set_time_limit(5m)
  play(() => {
    s = open_tender()
    id = new_draft(s.buyer, "Butter", march(9))
    tab = s.buyer.open_tab("/tenders/{id}/bidders")
    tab.click("Documents")
    expect tab.is_visible("This tender has no current documents.")
    chosen: List<Text> = ["Contract.pdf", "annex.pdf", "Old.pdf"]
    for name in chosen { tab.add_file(name, "application/pdf", name) }
    tab.add_file("Huge.pdf", "application/pdf", List.filled(10_000_001, u8(1)))
    tab.drop_files(css(".drop-zone p"), chosen + ["Huge.pdf"])
    expect tab.has_text(css(".uploads"), "“Huge.pdf” is over 10,000,000 bytes.")
    tab.click("Remove Old.pdf")
    expect tab.texts(css(".file")) == ["annex.pdf", "Contract.pdf"]

    move_clock(day)
    invite(s.buyer, id, [s.asante.id])
    for reader in [s.asante.contact, s.buyer] {
      board = reader.open_tab("/tenders/{id}/documents")
      expect rows_in(board, "current-documents") == [
        "annex.pdf|1|9 bytes|Mon 1 Mar|With the terms",
        "Contract.pdf|1|12 bytes|Mon 1 Mar|With the terms",
      ]
      expect not board.screen().contains("Old.pdf") and not board.is_visible("Add documents")
      expect reader.get(board.attribute("annex.pdf", "href") else never).body == "annex.pdf"
    }
  })
}

test "the Documents tab sets ended versions apart, and each answer shows its own changes"
    with scenarios, test_tabs {
  play(() => {
    s = tender_with_documents()
    move_clock(day * 3)
    _ = s.publish(:material, changes: [
      replacing(s, "Specification.pdf", "Spec B.pdf"),
      :add(file("Route.pdf", 1_500)),
    ])
    move_clock(day)
    _ = s.publish(:minor)
    _ = s.publish(:material, changes: [
      withdrawing(s, "Route.pdf"),
      replacing(s, "Spec B.pdf", "A spec.pdf"),
    ])

    tab = s.rio.contact.open_tab("/tenders/{s.id}/documents")
    expect rows_in(tab, "current-documents") == [
      "A spec.pdf|3|40 bytes|Fri 5 Mar|From answer 3",
      "Prices.xlsx|1|18 bytes|Mon 1 Mar|With the terms",
    ]
    expect rows_in(tab, "ended-documents") == [
      "Route.pdf|1|1.5 kB|Thu 4 Mar|From answer 1 Withdrawn by answer 3",
      "Spec B.pdf|2|40 bytes|Thu 4 Mar|From answer 1 Replaced by answer 3",
      "Specification.pdf|1|24 bytes|Mon 1 Mar|With the terms Replaced by answer 1",
    ]

    tab.click("A spec.pdf")
    expect tab.address().ends_with("/documents")  // It's saved, and the page stays.
    tab.click("From answer 3")
    expect tab.address().ends_with("/answers#answer-3")
    expect tab.texts(css("#answer-1 .changes li")) == [
      "Replaces Specification.pdf with Spec B.pdf, version 2 Replaced by answer 3",
      "Adds Route.pdf, version 1 Withdrawn by answer 3",
    ]
    expect tab.count(css("#answer-2 .changes")) == 0
    expect tab.texts(css("#answer-3 .changes li")) == [
      "Withdraws Route.pdf, version 1 Withdrawn by answer 3",
      "Replaces Spec B.pdf with A spec.pdf, version 3",
    ]
    expect tab.attribute("Spec B.pdf", "href") == link_to(s.buyer, s.id, "Spec B.pdf")
  })
}
