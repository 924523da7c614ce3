import test_tabs { css }
import server/scenarios { TestClient, anonymous, checkpoint, day, kill, move_clock, start, wait }
import ./answers { NewAnswer }
import ./bidders
import ./cast { new_contact, new_firm, rename, set_disabled }
import ./documents
import ./main { play }
import ./people
import ./revisions { NewChange }
import ./scene {
  Scene, add_to_draft, file, id_of, invite, link_to, march, new_answer, new_draft, open_tender,
  publishing, replacing, tender_with_documents, withdrawing,
}
import ./suppliers
import ./tenders

test "a buyer downloads the record in order, and a supplier can't" with scenarios, test_tabs {
  play(() => {
    s = open_tender()
    move_clock(day * 3)
    _ = s.publish(:material)
    move_clock(1h)
    s.rio.contact.send(Server.acknowledgments.add(s.id, 1))
    move_clock(1h)
    _ = s.asante.contact.send(Server.questions.ask(s.id, "=1+1"))

    tab = s.buyer.open_tab("/tenders/{s.id}/bidders")
    tab.click("Download record")
    expect csv.rows(tab.downloads()[0].text(), ',')[1..].map(row => row.join("|")) == [
      "2027-03-01 10:00|Invited|Asante Cocoa Ltd|||",
      "2027-03-01 10:00|Invited|Río Verde S.A.|||",
      "2027-03-04 10:00|Published answer 1, material|||What are the terms?\nIn jute bags.|Closes 2027-03-11",
      "2027-03-04 11:00|Acknowledged answer 1|Río Verde S.A.|Luis Paredes||",
      "2027-03-04 12:00|Asked|Asante Cocoa Ltd|Ama Owusu|'=1+1|Not answered",
    ]
    expect s.rio.contact.send(Server.record.sheet(s.id)) fails e and e.kind is :forbidden
  })
}

test "a closed tender keeps the names that it closed with, and an open one follows a change"
    with scenarios {
  play(() => {
    s = open_tender()
    later = new_draft(s.buyer, "Butter", march(31))
    invite(s.buyer, later, [s.asante.id, s.rio.id])
    _ = s.asante.contact.send(Server.questions.ask(s.id, "Why?"))
    s.asante.contact.send(Server.acknowledgments.add(s.id, s.publish(:material)))
    move_clock(day * 9 + 13h + 59m)  // to the last minute
    rename(s.buyer, s.asante.id, "Ashanti")
    sheet = s.buyer.send(Server.record.sheet(s.id))
    expect csv.rows(sheet, ',').count(row => row[2] == "Ashanti") == 3

    move_clock(1m)
    for name in ["Volta", "Zuarungu"] {
      rename(s.buyer, s.asante.id, name)
      expect s.buyer.send(Server.record.sheet(s.id)) == sheet
      expect s.buyer.send(Server.bidders.list(s.id)).map(it => it.name)
        == ["Ashanti", "Río Verde S.A."]
      expect s.buyer.send(Server.bidders.list(later)).map(it => it.name) == ["Río Verde S.A.", name]
      move_clock(day)
    }
  })
}

test "nothing that's done to a contact changes a closed tender's record" with scenarios {
  play(() => {
    s = open_tender()
    _ = s.asante.contact.send(Server.questions.ask(s.id, "Why?"))
    move_clock(day * 10)
    sheet = s.buyer.send(Server.record.sheet(s.id))
    ama = s.buyer.send(Server.suppliers.list())[0].contacts[0].id
    expect s.buyer.send(
      Server.suppliers.add_contact(s.asante.id, "Abena", "ama@example.com")
    ) fails e and e.code == "taken"
    expect s.buyer.send(Server.people.withdraw(ama)) fails e and e.code == "in_use"
    s.buyer.send(Server.people.set_disabled(ama, true))
    expect s.buyer.send(Server.record.sheet(s.id)) == sheet
  })
}

fn document_lines(s: Scene) -> List<Text> {
  rows = csv.rows(s.buyer.send(Server.record.sheet(s.id)), ',')
  rows.filter(row => row[1].starts_with("Document")).map(row => "{row[0]}|{row[1]}|{row[4]}")
}

fn add_note(s: Scene) {
  contents: List<List<u8>> = [concat(["abc"])]
  changes: List<NewChange> = [:add(file("Note.txt", 3))]
  _ = s.buyer.send(publishing(s.id, new_answer(:minor), changes: changes, contents: contents))
}

test "the record has each version that went out, and each withdrawal" with scenarios {
  play(() => {
    s = open_tender().with_draft()
    for name in ["Prices.xlsx", "Old.pdf"] { add_to_draft(s.buyer, s.id, name, "1") }
    s.buyer.send(Server.documents.remove(s.id, id_of(s.buyer, s.id, "Old.pdf")))
    expect document_lines(s) == []

    for firm in [s.rio, s.asante] {
      move_clock(1h)
      invite(s.buyer, s.id, [firm.id])
    }

    add_note(s)
    move_clock(1h)
    _ = s.publish(:material, changes: [
      replacing(s, "Prices.xlsx", "B"),
      withdrawing(s, "Note.txt"),
    ])
    expect document_lines(s) == [
      "2027-03-01 11:00|Document sent with the terms|Prices.xlsx, version 1, 1 byte, SHA-256 6b86b273ff34fce19d6b804eff5a3f5747ada4eaa22f1d49c01e52ddb7875b4b",
      "2027-03-01 12:00|Document added by answer 1|Note.txt, version 1, 3 bytes, SHA-256 ba7816bf8f01cfea414140de5dae2223b00361a396177a9cb410ff61f20015ad",
      "2027-03-01 13:00|Document replaced by answer 2|B, version 2, 40 bytes, SHA-256 0bd73af61dd00a2be7bdcdff73d6efb3a88ef386ee53fe3edcce98813c1387d8\nIn place of Prices.xlsx",
      "2027-03-01 13:00|Document withdrawn by answer 2|Note.txt, version 1",
    ]
  })
}

test "the documents and the record outlast closing and a restart" with scenarios {
  play(() => {
    s = tender_with_documents()
    add_note(s)
    (ama, sheet) = (s.asante.contact, s.buyer.send(Server.record.sheet(s.id)))
    links = ["Note.txt", "Prices.xlsx", "Specification.pdf"].map(name => link_to(ama, s.id, name))
    move_clock(day * 10)
    kill()
    start([])
    expect links.map(link => ama.get(link).body)
      == ["abc", "Inside Prices.xlsx", "Inside Specification.pdf"]
    expect s.buyer.send(Server.record.sheet(s.id)) == sheet
  })
}

test "the buyer's record is these very bytes, with a latecomer and each kind of line"
    with scenarios {
  play(() => {
    s = open_tender().with_draft()
    (ama, luis) = (s.asante.contact, s.rio.contact)
    add_to_draft(s.buyer, s.id, "Prices.xlsx", "1")
    expect s.buyer.send(Server.record.sheet(s.id))
      == "\u{feff}Swiss time,Event,Supplier,Person,Text,Outcome\r\n"

    invite(s.buyer, s.id, [s.rio.id])
    asked = luis.send(Server.questions.ask(s.id, "Is jute allowed?"))
    luis.send(Server.questions.withdraw(s.id, luis.send(Server.questions.ask(s.id, "Why?"))))
    add_note(s)
    move_clock(day * 3)
    correction = NewAnswer { ..new_answer(:material), question_ids: [asked], corrects: 1 }
    changes = [replacing(s, "Prices.xlsx", "B"), withdrawing(s, "Note.txt")]
    luis.send(
      Server.acknowledgments.add(
        s.id,
        s.buyer.send(publishing(s.id, correction, march(11), changes: changes)),
      )
    )

    move_clock(1h)
    invite(s.buyer, s.id, [s.asante.id])
    s.buyer.send(Server.questions.set_aside(s.id, ama.send(Server.questions.ask(s.id, "=\"é\""))))
    _ = ama.send(Server.questions.ask(s.id, "When?"))
    expect s.buyer.send(Server.record.sheet(s.id)).split_text("\r\n").list() == [
      "\u{feff}Swiss time,Event,Supplier,Person,Text,Outcome",
      "2027-03-01 10:00,Invited,Río Verde S.A.,,,",
      "2027-03-01 10:00,Document sent with the terms,,,\"Prices.xlsx, version 1, 1 byte, SHA-256 6b86b273ff34fce19d6b804eff5a3f5747ada4eaa22f1d49c01e52ddb7875b4b\",Replaced by answer 2",
      "2027-03-01 10:00,Asked,Río Verde S.A.,Luis Paredes,Is jute allowed?,Answer 2",
      "2027-03-01 10:00,Asked,Río Verde S.A.,Luis Paredes,Why?,Withdrawn",
      "\"2027-03-01 10:00\",\"Published answer 1\",\"\",\"\",\"What are the terms?\nIn jute bags.\",\"Closes 2027-03-10\"",
      "2027-03-01 10:00,Document added by answer 1,,,\"Note.txt, version 1, 3 bytes, SHA-256 ba7816bf8f01cfea414140de5dae2223b00361a396177a9cb410ff61f20015ad\",Withdrawn by answer 2",
      "\"2027-03-04 10:00\",\"Published answer 2, material, correcting answer 1\",\"\",\"\",\"What are the terms?\nIn jute bags.\",\"Closes 2027-03-11\"",
      "\"2027-03-04 10:00\",\"Document replaced by answer 2\",\"\",\"\",\"B, version 2, 40 bytes, SHA-256 0bd73af61dd00a2be7bdcdff73d6efb3a88ef386ee53fe3edcce98813c1387d8\nIn place of Prices.xlsx\",\"\"",
      "2027-03-04 10:00,Document withdrawn by answer 2,,,\"Note.txt, version 1\",",
      "2027-03-04 10:00,Acknowledged answer 2,Río Verde S.A.,Luis Paredes,,",
      "2027-03-04 11:00,Invited,Asante Cocoa Ltd,,,",
      `"2027-03-04 11:00","Asked","Asante Cocoa Ltd","Ama Owusu","'=""é""","Set aside"`,
      "2027-03-04 11:00,Asked,Asante Cocoa Ltd,Ama Owusu,When?,Not answered",
      "",
    ]
  })
}

// ## A supplier's record

fn own_lines(contact: TestClient, id: Str) -> List<Text> {
  csv.rows(contact.send(Server.record.own(id)), ',')[1..].map(row => row.join("|"))
}

// The Text of each line in the buyer's record whose Event is `what`.
fn buyers_texts(s: Scene, what: Str) -> List<Text> {
  rows = csv.rows(s.buyer.send(Server.record.sheet(s.id)), ',')
  rows.filter(row => row[1] == what).map(row => row[4])
}

// What a record of `tender_with_documents` starts with, for a supplier that's invited at that time.
// `outcome` is the specification's.
fn opening_lines(s: Scene, outcome: Str, at: Str = "2027-03-01 10:00") -> List<Text> {
  [specification, prices] = buyers_texts(s, "Document sent with the terms") else never
  [
    "{at}|Invited|||",
    "{at}|Document sent with the terms||{specification}|{outcome}",
    "{at}|Document sent with the terms||{prices}|",
  ]
}

// Ends at 08:30 on Friday 5 March.
fn first_week() -> Scene {
  s = tender_with_documents()
  move_clock(23h)
  asked = s.asante.contact.send(Server.questions.ask(s.id, "May we ship in May?"))
  move_clock(2h)
  _ = s.rio.contact.send(Server.questions.ask(s.id, "Is jute allowed?"))
  move_clock(47h)
  answer = NewAnswer { ..new_answer(:material), question_ids: [asked] }
  changes = [replacing(s, "Specification.pdf", "Spécification B.pdf")]
  _ = s.buyer.send(publishing(s.id, answer, march(11), changes: changes))
  move_clock(22h + 30m)
  s.asante.contact.send(Server.acknowledgments.add(s.id, 1))
  s
}

fn first_answers_lines(s: Scene) -> List<Text> {
  [answer] = buyers_texts(s, "Published answer 1, material") else never
  [replaced] = buyers_texts(s, "Document replaced by answer 1") else never
  [
    "2027-03-04 10:00|Published answer 1, material||{answer}|Closes 2027-03-11",
    "2027-03-04 10:00|Document replaced by answer 1||{replaced}|",
  ]
}

test "a supplier's record starts with its invitation and the draft's documents" with scenarios {
  play(() => {
    s = tender_with_documents()
    sheet = s.asante.contact.send(Server.record.own(s.id))
    expect sheet.starts_with("\u{feff}Swiss time,Event,Person,Text,Outcome\r\n")
    lines = own_lines(s.asante.contact, s.id)
    expect lines == opening_lines(s, "")
    expect lines[1].contains("|Specification.pdf, ") and lines[2].contains("|Prices.xlsx, ")
  })
}

test "a supplier's record has every answer, and just its own questions and acknowledgments"
    with scenarios {
  play(() => {
    s = first_week()
    expect own_lines(s.asante.contact, s.id)
      == opening_lines(s, "Replaced by answer 1")
        + ["2027-03-02 09:00|Asked|ama@example.com|May we ship in May?|Answer 1"]
        + first_answers_lines(s)
        + ["2027-03-05 08:30|Acknowledged answer 1|ama@example.com||"]

    // Downloading acknowledges nothing, and mails nobody.
    wait(1m)
    (sheet, since) = (s.buyer.send(Server.record.sheet(s.id)), checkpoint())
    expect own_lines(s.rio.contact, s.id)
      == opening_lines(s, "Replaced by answer 1")
        + ["2027-03-02 11:00|Asked|luis@example.com|Is jute allowed?|Not answered"]
        + first_answers_lines(s)
    wait(1m)
    expect s.rio.contact.send(Server.tenders.overview(s.id)).standing == :supplier([1])
    expect since.outgoing_calls("MAIL").is_empty()
    expect s.buyer.send(Server.record.sheet(s.id)) == sheet
  })
}

test "a latecomer's record dates the draft's documents by its own invitation" with scenarios {
  play(() => {
    s = first_week()
    late = new_firm(s.buyer, "Sambirano", "Hery Rakoto")
    invite(s.buyer, s.id, [late.id])
    expect own_lines(late.contact, s.id)
      == first_answers_lines(s) + opening_lines(s, "Replaced by answer 1", "2027-03-05 08:30")
  })
}

// The Event, the file's name and the Outcome of each of a record's lines about a document.
fn outcomes(sheet: Str) -> List<Text> {
  csv.rows(sheet, ',')
    .filter(row => row[1].starts_with("Document"))
    .map(row => "{row[1]}|{row[row.size - 2].cut(',').0}|{row[row.size - 1]}")
}

fn all_records(s: Scene, late: TestClient) -> List<Text> {
  [s.buyer.send(Server.record.sheet(s.id))]
    + [s.rio.contact, late].map(contact => contact.send(Server.record.own(s.id)))
}

test "every record says which answer replaced or withdrew a version, also after closing"
    with scenarios {
  play(() => {
    s = tender_with_documents()
    _ = s.publish(:material, changes: [
      replacing(s, "Prices.xlsx", "Prices B.xlsx"),
      withdrawing(s, "Specification.pdf"),
    ])
    move_clock(day)
    late = new_firm(s.buyer, "Sambirano Export Ltd", "Hery Rakoto")
    invite(s.buyer, s.id, [late.id])
    expect own_lines(late.contact, s.id)[4..].map(line => line.cut_text("||").0)
      == List.filled(2, "2027-03-02 10:00|Document sent with the terms")

    terms: List<Text> = [
      "Document sent with the terms|Specification.pdf|Withdrawn by answer 1",
      "Document sent with the terms|Prices.xlsx|Replaced by answer 1",
    ]
    var changes: List<Text> = [
      "Document replaced by answer 1|Prices B.xlsx|",
      "Document withdrawn by answer 1|Specification.pdf|",
    ]
    expect all_records(s, late.contact).map(it => outcomes(it))
      == [terms + changes, terms + changes, changes + terms]

    _ = s.publish(:material, changes: [replacing(s, "Prices B.xlsx", "Prices C.xlsx")])
    changes[0].add("Replaced by answer 2")
    latest: List<Text> = ["Document replaced by answer 2|Prices C.xlsx|"]
    records = all_records(s, late.contact)
    expect records.map(it => outcomes(it))
      == [terms + changes + latest, terms + changes + latest, changes + terms + latest]
    move_clock(day * 10)
    expect all_records(s, late.contact) == records
  })
}

test "a file that's added under a withdrawn one's name is version 1, and has no Outcome"
    with scenarios {
  play(() => {
    s = tender_with_documents()
    _ = s.publish(:material, changes: [withdrawing(s, "Prices.xlsx")])
    _ = s.publish(:minor, changes: [:add(file("Prices.xlsx"))])
    records = [s.buyer.send(Server.record.sheet(s.id)), s.rio.contact.send(Server.record.own(s.id))]
    for record in records {
      expect outcomes(record).filter(line => line.contains("|Prices.xlsx|")) == [
        "Document sent with the terms|Prices.xlsx|Withdrawn by answer 1",
        "Document withdrawn by answer 1|Prices.xlsx|",
        "Document added by answer 2|Prices.xlsx|",
      ]
      expect record.contains("Prices.xlsx, version 1, 40 bytes")
    }
  })
}

test "colleagues get the same record, and it keeps the address of one who is disabled"
    with scenarios {
  play(() => {
    s = tender_with_documents()
    (ama, kofi) = (s.asante.contact, new_contact(s.buyer, s.asante.id, "Kofi Mensah"))
    first = kofi.send(Server.questions.ask(s.id, "Why?"))
    second = kofi.send(Server.questions.ask(s.id, "When?"))
    kofi.send(Server.questions.withdraw(s.id, first))
    s.buyer.send(Server.questions.set_aside(s.id, second))
    number = s.publish(:material)
    for contact in [kofi, ama] { contact.send(Server.acknowledgments.add(s.id, number)) }
    expect own_lines(ama, s.id)[3..] == [
      "2027-03-01 10:00|Asked|kofi@example.com|Why?|Withdrawn",
      "2027-03-01 10:00|Asked|kofi@example.com|When?|Set aside",
      "2027-03-01 10:00|Published answer 1, material||What are the terms?\nIn jute bags.|Closes 2027-03-10",
      "2027-03-01 10:00|Acknowledged answer 1|kofi@example.com||",
    ]
    sheet = ama.send(Server.record.own(s.id))
    expect kofi.send(Server.record.own(s.id)) == sheet

    set_disabled(s.buyer, "kofi", true)
    expect kofi.post_call(Server.record.own(s.id)).status() == 401
    expect ama.send(Server.record.own(s.id)) == sheet

    // Inviting him afresh would take him off the list that his address comes from.
    expect s.buyer.send(
      Server.suppliers.add_contact(s.asante.id, "Kofi", "kofi@example.com")
    ) fails _
    expect ama.send(Server.record.own(s.id)) == sheet
  })
}

test "a question of two lines is one cell, which Excel won't take for a formula" with scenarios {
  play(() => {
    s = tender_with_documents()
    _ = s.rio.contact.send(Server.questions.ask(s.id, "=1+1, \"fèves\"\nor not?"))
    cell: Text = "'=1+1, \"fèves\"\nor not?"
    expect csv.rows(s.rio.contact.send(Server.record.own(s.id)), ',')[4..]
      == [["2027-03-01 10:00", "Asked", "luis@example.com", cell, "Not answered"]]
    expect buyers_texts(s, "Asked") == [cell]
  })
}

test "to a contact who isn't invited, a tender has no record, as if it didn't exist"
    with scenarios {
  play(() => {
    s = tender_with_documents()
    (id, ama, luis) = (new_draft(s.buyer, "Butter", march(10)), s.asante.contact, s.rio.contact)
    missing = ama.post_call(Server.record.own("nothing"))
    expect missing.status() == 404 and ama.post_call(Server.record.own(id)) == missing

    invite(s.buyer, id, [s.asante.id])
    expect own_lines(ama, id) == ["2027-03-01 10:00|Invited|||"]
    expect luis.post_call(Server.record.own(id)) == missing
    expect anonymous().post_call(Server.record.own(id)).status() == 401
    expect s.buyer.post_call(Server.record.own(id)).status() == 403
  })
}

test "a contact downloads the same file before and after closing, on a phone too"
    with scenarios, test_tabs {
  play(() => {
    s = first_week()
    move_clock(day * 6 + 15h + 25m)  // to 23:55 on Thursday 11 March
    ama = s.asante.contact
    tab = ama.open_tab("/tenders/{s.id}/answers")
    expect tab.texts(css(".stage")) == ["Open"]
    tab.click("Download record")
    [saved] = tab.downloads() else never
    expect saved.name == "Cocoa beans.csv"
    expect saved.body == concat([ama.send(Server.record.own(s.id))])
    expect saved.body.starts_with([0xEF, 0xBB, 0xBF])
    tab.close()

    move_clock(9h)
    kill()
    start([])
    phone = ama.open_tab("/tenders/{s.id}/documents")
    phone.resize(390, 800)
    expect phone.texts(css(".stage")) == ["Closed"]
    phone.click("Download record")
    expect phone.downloads() == [saved, saved]  // The list is the whole browser's.
  })
}

test "a supplier's buttons fit on a small phone" with scenarios, test_tabs {
  play(() => {
    s = tender_with_documents()
    phone = s.asante.contact.open_tab("/tenders/{s.id}/answers")
    phone.resize(320, 640)
    boxes = ["Download record", "Ask a question"].map(label => phone.bounding_box(label))
    expect boxes.all(box => box.x >= 0.0 and box.width > 0.0 and box.x + box.width <= 320.0)
    expect not boxes[0].overlaps(boxes[1])
  })
}

// ## Against the buyer's record

type Contact = ama | kofi | luis
type Fate = waits | withdrawn | set_aside | answered

type Step =
  | ask(Contact, Fate)
  | acknowledge(Contact)
  | correct
  | replace_a_document
  | invite_rio
  | next_day

type Steps = List<Step> where it.size <= 12

// Works out a supplier's record from the buyer's, as someone would by hand.
fn cut_down(sheet: Str, company: Str) -> List<Text> {
  rows = csv.rows(sheet, ',')[1..].filter(row => row[2] == "" or row[2] == company)
  with_terms = rows.filter(row => row[1] == "Document sent with the terms")
  var lines = List<Text>()
  for row in rows {
    [at, what, _, name, text, outcome] = row else never
    if with_terms.has(row) { continue }
    person: Text = if name == "" { "" } else { "{name.cut(' ').0.lower_ascii()}@example.com" }
    lines.push("{at}|{what}|{person}|{text}|{outcome}")
    if what == "Invited" {
      lines.append(with_terms.map(it => "{at}|{it[1]}||{it[4]}|{it[5]}"))
    }
  }

  lines
}

// Río Verde is invited late. The tender closes on 31 March, so it's open throughout.
fn compare_with_buyers(steps: [Step]) {
  s = open_tender().with_draft(closing: march(31))
  for name in ["Contract.pdf", "0.pdf"] { add_to_draft(s.buyer, s.id, name) }
  invite(s.buyer, s.id, [s.asante.id])
  contacts = [s.asante.contact, new_contact(s.buyer, s.asante.id, "Kofi Mensah"), s.rio.contact]
  var is_rio_in = false, latest = 0, replaced = 0
  for step in steps {
    if step is :ask(:luis, _) | :acknowledge(:luis) and not is_rio_in { continue }
    match step {
      :ask(who, fate) => {
        id = contacts[Int(who)].send(Server.questions.ask(s.id, "Why?"))
        answer = NewAnswer { ..new_answer(:minor), question_ids: [id] }
        match fate {
          :waits => {}
          :withdrawn => contacts[Int(who)].send(Server.questions.withdraw(s.id, id))
          :set_aside => s.buyer.send(Server.questions.set_aside(s.id, id))
          :answered => _ = s.buyer.send(publishing(s.id, answer, march(31)))
        }
      }
      :acknowledge(who) => if latest > 0 {
        contacts[Int(who)].send(Server.acknowledgments.add(s.id, latest))
      }
      :correct => {
        answer = NewAnswer {
          ..new_answer(:material),
          corrects: if latest > 0 { latest } else { none },
        }

        latest = s.buyer.send(publishing(s.id, answer, march(31)))
      }
      :replace_a_document => {
        latest =
          s.publish(:material, changes: [replacing(s, "{replaced}.pdf", "{replaced + 1}.pdf")])
        replaced += 1
      }
      :invite_rio => {
        invite(s.buyer, s.id, [s.rio.id])
        is_rio_in = true
      }
      :next_day => move_clock(day)
    }
  }

  invite(s.buyer, s.id, [s.rio.id])
  sheet = s.buyer.send(Server.record.sheet(s.id))
  for i, company in ["Asante Cocoa Ltd", "Asante Cocoa Ltd", "Río Verde S.A."] {
    expect own_lines(contacts[i], s.id) == cut_down(sheet, company)
  }
}

test "whatever happens, a supplier's record is the buyer's, cut down" (steps: Steps)
    with scenarios {
  set_time_limit(5m)
  play(() => compare_with_buyers(steps))
}

test "a supplier's record is the buyer's, cut down, when a latecomer and its rival do the same things"
    with scenarios {
  play(() => compare_with_buyers([
    :ask(:ama, :answered),
    :replace_a_document,
    :next_day,
    :invite_rio,
    :ask(:kofi, :waits),
    :ask(:kofi, :waits),
    :ask(:luis, :answered),
    :acknowledge(:luis),
    :acknowledge(:kofi),
    :acknowledge(:ama),
    :correct,
    :acknowledge(:ama),
  ]))
}
