import tasks
import test_tabs { css }
import server/scenarios {
  TestClient, becomes_true, checkpoint, count_files_containing, day, kill, move_clock, start, wait,
}
import ./answers { NewAnswer, Weight }
import ./cast { invited, new_firm }
import ./main { play }
import ./scene {
  Scene, add_to_draft, bytes_of, file, id_of, invite, link_to, march, new_answer, new_draft,
  open_tender, publishing, replacing, tender_with_documents, withdrawing,
}
import ./screens { choose_file, dialog_text, write_answer }
import ./tenders

fn refusal(s: Scene, weight: Weight, changes: List<NewChange>) -> Text {
  number = s.publish(weight, changes: changes) catch e { return e.message }
  "It's answer {number}."
}

fn listing(reader: TestClient, tender_id: Str) -> List<Text> {
  reader.send(Server.documents.list(tender_id)).map(it => {
    line_for(it.name, it.version, it.brought_by else 0, match it.ending {
      some(:replaced(number)) => ", replaced by {number}"
      some(:withdrawn(number)) => ", withdrawn by {number}"
      none => ""
    })
  })
}

fn line_for(name: Str, version: Int, brought_by: Int, ending: Str) -> Text {
  "{name} v{version} from {brought_by}{ending}"
}

fn owed(s: Scene, contact: TestClient) -> List<Int> {
  :supplier(numbers) = contact.send(Server.tenders.overview(s.id)).standing else never
  numbers
}

test "a replacement is material, and everyone can download both versions" with scenarios {
  play(() => {
    s = tender_with_documents()
    move_clock(day * 3)
    changes = [replacing(s, "Specification.pdf", "Spécification B.pdf")]
    expect refusal(s, :minor, changes)
      == "Bids may rest on “Specification.pdf”, so an answer that replaces or withdraws it is material."
    expect s.publish(:material, changes: changes) == 1 and s.closing() == march(11)

    move_clock(day)
    late = new_firm(s.buyer, "Sambirano Export Ltd", "Hery Rakoto")
    invite(s.buyer, s.id, [late.id])
    for contact in [s.asante.contact, s.rio.contact, late.contact] {
      expect listing(contact, s.id) == [
        "Prices.xlsx v1 from 0",
        "Spécification B.pdf v2 from 1",
        "Specification.pdf v1 from 0, replaced by 1",
      ]
      reply = contact.get(link_to(contact, s.id, "Spécification B.pdf"))
      expect reply.bytes() == bytes_of(file("Spécification B.pdf"))
      expect reply.header("content-disposition").ends_with("''Sp%C3%A9cification%20B.pdf")
      expect contact.get(link_to(contact, s.id, "Specification.pdf")).body
        == "Inside Specification.pdf"
      expect owed(s, contact) == [1]
    }
  })
}

test "a minor answer adds a document, a correction leaves it, and a material one withdraws it"
    with scenarios {
  play(() => {
    (s, _) = (tender_with_documents(), move_clock(day * 4))
    expect refusal(s, :minor, [:add(file("prices.XLSX"))])
      == "“prices.XLSX” has a name that's taken, by “Prices.xlsx”."
    expect s.publish(:minor, changes: [:add(file("Route.pdf"))]) == 1
    expect s.closing() == march(10) and owed(s, s.rio.contact) == []
    expect s.buyer.send(publishing(s.id, NewAnswer { ..new_answer(:minor), corrects: 1 })) == 2
    expect listing(s.rio.contact, s.id)[1] == "Route.pdf v1 from 1"

    expect refusal(s, :minor, [withdrawing(s, "Route.pdf")]).ends_with("is material.")
    expect s.publish(:material, changes: [withdrawing(s, "Route.pdf")]) == 3
      and s.closing() == march(12)
    expect listing(s.rio.contact, s.id)[1] == "Route.pdf v1 from 1, withdrawn by 3"
    expect s.rio.contact.get(link_to(s.buyer, s.id, "Route.pdf")).bytes()
      == bytes_of(file("Route.pdf"))
    expect refusal(s, :material, [replacing(s, "Route.pdf", "Route.pdf")])
      == "“Route.pdf” has already been withdrawn by answer 3. Read that answer first."
  })
}

test "one wrong change stops the whole answer, and leaves no file and no mail" with scenarios {
  set_time_limit(5m)
  play(() => {
    s = tender_with_documents()
    other = new_draft(s.buyer, "Butter", march(9))
    add_to_draft(s.buyer, other, "Secret.pdf")
    wait(30s)
    (since, before, map) =
      (checkpoint(), listing(s.rio.contact, s.id), NewChange.add(file("Map.pdf")))
    prices = withdrawing(s, "Prices.xlsx")
    refused: List<(List<NewChange>, Text)> = [
      ([:add(file("Empty.pdf", 0))], "“Empty.pdf” is empty."),
      ([:add(file("MAP.pdf"))], "“MAP.pdf” has a name that's taken, by “Map.pdf”."),
      (
        [prices, replacing(s, "Prices.xlsx", "B.xlsx")],
        "“Prices.xlsx” is changed twice in this answer.",
      ),
      ([:withdraw(id_of(s.buyer, other, "Secret.pdf"))], "There's no such document."),
      (
        [prices] + List.filled_by(4, i => NewChange.add(file("{i}.pdf"))),
        "An answer can make up to 5 changes to the documents.",
      ),
    ]
    for (more, message) in refused { expect refusal(s, :material, [map] + more) == message }

    large = [map, :add(file("Large.pdf", 10_000_001))]
    expect s.buyer.send(Server.answers.review(s.id, large, new_answer(:minor))) fails e
      and e.message == "“Large.pdf” is over 10,000,000 bytes."
    expect refusal(s, :minor, large) == "That file is too large."  // Stet stops reading it.
    none_or_empty: List<List<List<u8>>> = [[], [[]]]
    for contents in none_or_empty {
      publish = publishing(s.id, new_answer(:minor), changes: [map], contents: contents)
      expect s.buyer.send(publish) fails e and e.message.contains("aren't those that were listed")
    }

    wait(10m)
    expect s.rio.contact.send(Server.answers.list(s.id)) == []
      and listing(s.rio.contact, s.id) == before
    expect since.outgoing_calls("MAIL").is_empty() and count_files_containing("Map.pdfMap.pdf") == 0
    expect s.publish(:minor, changes: [map, :add(file("Large.pdf", 10_000_000))]) == 1
  })
}

test "if two buyers replace one version at once, just one of them does" with scenarios {
  set_time_limit(5m)
  play(() => {
    (s, ruth) = (tender_with_documents(), invited("ruth").0)
    both = [(s.buyer, "A.xlsx"), (ruth, "B.xlsx")].map(((buyer, name)) => {
      buyer.new_call(publishing(s.id, new_answer(:material), changes: [
        replacing(s, "Prices.xlsx", name),
      ]))
    })

    statuses = simulate(only: [], () => tasks.map_index(2, i => both[i].send().status()))
    expect statuses.sorted() == [200, 400] and ruth.send(Server.answers.list(s.id)).size == 1
    expect listing(s.rio.contact, s.id) == [
      if statuses[0] == 200 { "A.xlsx v2 from 1" } else { "B.xlsx v2 from 1" },
      "Prices.xlsx v1 from 0, replaced by 1",
      "Specification.pdf v1 from 0",
    ]
  })
}

test "an answer and its files appear together and once, even if the server crashes or its disk fails"
    with scenarios {
  set_time_limit(5m)
  play(() => {
    s = tender_with_documents()
    changes = [replacing(s, "Prices.xlsx", "B.xlsx"), :add(file("Map.pdf"))]
    publish = publishing(s.id, new_answer(:material), changes: changes)
    same_call = s.buyer.with_header("idempotency-key", "first-answer")
    _ = simulate(() => same_call.post_call(publish))
    count = s.rio.contact.send(Server.answers.list(s.id)).size
    expect listing(s.rio.contact, s.id).size == 2 + 2 * count

    expect same_call.send(publish) == 1
    kill()
    start([])
    expect listing(s.rio.contact, s.id).size == 4
    for new in new_files(changes) {
      expect s.rio.contact.get(link_to(s.rio.contact, s.id, new.name)).bytes() == bytes_of(new)
    }
  })
}

// ## A plain model, from the rules in NOTES.md

type Pick = Int where 0 <= it <= 7
type Step = add(name: Pick) | replace(row: Pick, name: Pick) | withdraw(row: Pick)
data Row { name: Text, version: Int, brought_by: Int, ending: Text = "", bytes: List<u8> }

const some_names: List<Text> = ["a", "A", "b", "c", "d", "e", "f", "Prices.xlsx"]

// Returns none if the answer is refused.
fn model(rows: [Row], steps: [Step], number: Int, is_material: Bool) -> List<Row>? {
  var after: List<Row> = rows
  for i, step in steps {
    var version = 1
    if step is :replace(pick, _) | :withdraw(pick) {
      edit row = after[pick % rows.size]
      if row.ending != "" or not is_material { return none }
      row.ending = if step is :withdraw(_) {
        ", withdrawn by {number}"
      } else {
        ", replaced by {number}"
      }

      version = row.version + 1
    }

    if step is :add(pick) | :replace(_, pick) {
      bytes = bytes_of(file(some_names[pick], number * 10 + i))
      after.push(Row { name: some_names[pick], version, brought_by: number, bytes })
    }
  }

  current = after.filter(row => row.ending == "").map(row => row.name.lower_ascii())
  if steps.size > 5 or Set.of(current).size < current.size { none } else { after }
}

fn compare_with_model(answers: [(Bool, List<Step>)]) {
  s = open_tender(["Prices.xlsx", "b"])
  var rows: List<Row> = ["Prices.xlsx", "b"].map(name => Row {
    name,
    version: 1,
    brought_by: 0,
    bytes: concat(["Inside ", name]),
  })

  var number = 1
  for (is_material, steps) in answers {
    // Ids sort by age, as the rows do.
    ids = s.buyer.send(Server.documents.list(s.id)).map(it => it.id).sorted()
    changes = List<NewChange>.filled_by(steps.size, i => match steps[i] {
      :add(name) => :add(file(some_names[name], number * 10 + i))
      :replace(row, name) => :replace(ids[row % ids.size], file(some_names[name], number * 10 + i))
      :withdraw(row) => :withdraw(ids[row % ids.size])
    })

    answer = new_answer(if is_material { :material } else { :minor })
    status = s.buyer.post_call(publishing(s.id, answer, changes: changes)).status()
    expected = model(rows, steps, number, is_material)
    expect status == if expected is none { 400 } else { 200 }
    if expected is some(after) { (rows, number) = (after, number + 1) }
  }

  sorted = rows.sorted_by(row => row.name.lower_ascii())
  for contact in [s.asante.contact, s.rio.contact] {
    expect listing(contact, s.id)
      == sorted.map(it => line_for(it.name, it.version, it.brought_by, it.ending))
    expect contact.send(Server.documents.list(s.id))
        .map(it => contact.get("/files/{s.id}/{it.id}").bytes())
      == sorted.map(row => row.bytes)
  }
}

type Few = List<Step> where it.size <= 3
type Series = List<(Bool, Few)> where it.size <= 12

test "any series of answers leaves the documents that the model does" (answers: Series)
    with scenarios {
  set_time_limit(5m)
  play(
    () => compare_with_model(
      answers.map(((is_material, steps)) => (is_material, steps.map(step => step)))
    )
  )
}

test "one answer can make five changes, swap two names, or use one that it frees" with scenarios {
  play(() => compare_with_model([
    (true, [:replace(0, 2), :replace(1, 7)]),
    (true, [:add(2), :withdraw(2), :add(0), :replace(3, 7), :add(3)]),
    (false, [:add(4), :add(5), :add(6)]),
  ]))
}

// ## On the page

test "a buyer withdraws, replaces and adds in one answer, and confirms each"
    with scenarios, test_tabs {
  play(() => {
    s = tender_with_documents()
    tab = write_answer(s, "Yes, as listed.")
    choose_file(tab, "Add documents", "Wrong.pdf", "wrong")
    tab.click("Undo: Adds Wrong.pdf (5 bytes)")
    tab.click("Withdraw Prices.xlsx")
    choose_file(tab, "Replace Specification.pdf", "Spécification B.pdf", "second")
    choose_file(tab, "Add documents", "Owusu notes.pdf", "a note")
    tab.click("Publish to every bidder")
    expect tab.has_text(css(".field-error"), "replaces or withdraws it is material")

    tab.click("Yes, it's material")
    tab.click("Publish to every bidder")
    expect dialog_text(tab).cut_text("once it's published. ").1
      == [
        "The board doesn't read inside a file. Check each one's contents and its author's details.",
        "This could give a bidder away:",
        "• The file name “Owusu notes.pdf” has “owusu”, from Ama Owusu, a contact of Asante Cocoa Ltd",
        "It changes the documents:",
        "• Withdraws Prices.xlsx, version 1",
        "• Replaces Specification.pdf, version 1, with Spécification B.pdf (6 bytes)",
        "• Adds Owusu notes.pdf (6 bytes)",
      ].join(" ")
    expect listing(s.rio.contact, s.id).size == 2 and count_files_containing("a note") == 0

    tab.click("Accept and send")
    expect tab.texts(css(".changes li")).size == 3
    for (name, text) in [("Spécification B.pdf", "second"), ("Owusu notes.pdf", "a note")] {
      expect s.rio.contact.get(link_to(s.rio.contact, s.id, name)).body == text
    }
  })
}

test "a buyer whose colleague replaced it first is told why, and keeps their text"
    with scenarios, test_tabs {
  play(() => {
    s = tender_with_documents()
    tab = write_answer(Scene { ..s, buyer: invited("ruth").0 }, "Yes, as listed.", :material)
    choose_file(tab, "Replace Prices.xlsx", "Prices.xlsx", "mine")
    tab.click("Publish to every bidder")
    _ = s.publish(:material, changes: [replacing(s, "Prices.xlsx", "Prices.xlsx")])
    tab.click("Publish now")
    expect tab.is_visible(
      "“Prices.xlsx” has already been replaced by answer 1. Read that answer first."
    )
    expect tab.value("Answer") == "Yes, as listed."
    expect becomes_true(5s, () => tab.is_visible("That version is no longer current."))
    expect s.rio.contact.send(Server.answers.list(s.id)).size == 1
    expect listing(s.rio.contact, s.id) == [
      "Prices.xlsx v1 from 0, replaced by 1",
      "Prices.xlsx v2 from 1",
      "Specification.pdf v1 from 0",
    ]
  })
}

test "the page names a file that's empty or too large, and publishes nothing"
    with scenarios, test_tabs {
  set_time_limit(5m)
  (size, message): (Int, Str) =
    each((0, "“Second.pdf” is empty."), (10_000_001, "“Second.pdf” is over 10,000,000 bytes."))
  play(() => {
    s = tender_with_documents()
    tab = write_answer(s, "Yes, as listed.")
    choose_file(tab, "Add documents", "Map.pdf", "a map")
    choose_file(tab, "Add documents", "Second.pdf", List.filled(size, u8(1)))
    tab.click("Publish to every bidder")
    expect tab.is_visible(message) and tab.count(css("dialog")) == 0
    expect s.rio.contact.send(Server.answers.list(s.id)) == []
  })
}

test "a file that's chosen before the close and confirmed after it never goes out"
    with scenarios, test_tabs {
  play(() => {
    s = tender_with_documents()
    move_clock(day * 9 + 13h + 55m)
    tab = write_answer(s, "Yes, as listed.")
    choose_file(tab, "Add documents", "Late.pdf", "too late")
    tab.click("Publish to every bidder")
    move_clock(10m)
    tab.click("Publish now")
    expect tab.screen().contains("This tender closed on Wednesday 10 March 2027")
    wait(10m)
    expect listing(s.rio.contact, s.id).size == 2 and count_files_containing("too late") == 0
  })
}
