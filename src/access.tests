import calls { Edit, Seen }
import server/access_test { Customer }
import server/request_search
import server/scenarios { Reply, TestClient, anonymous, checkpoint, day, move_clock }
import server/two_worlds
import ./acknowledgments
import ./answers { NewAnswer }
import ./bidders
import ./cast { Firm, accept, invited, new_contact, new_firm, rename, set_disabled, signed_in }
import ./documents
import ./main { play }
import ./people
import ./questions
import ./record
import ./revisions { NewChange }
import ./scene {
  Scene, add_to_draft, file, id_of, invite, link_to, march, new_answer, new_draft, open_tender,
  publishing, upload_of,
}
import ./suppliers
import ./tenders { Terms }

// This fails if a supplier can see or change what's another's, or use what's only for buyers. It
// finds each export by itself, including any that's added later.
test "each route keeps suppliers apart" with scenarios {
  set_time_limit(5m)
  access_test.run(play, set_up_supplier, [:shared("/_calls/reset/*")])
}

test "no request breaks a rule or panics" (seed: request_search.Seed) with scenarios {
  set_time_limit(5m)
  request_search.run(play, seed, set_up_supplier)
}

// These play a scene twice, changing only a secret. They fail if any route then sends an
// outsider something different, even a count or a refusal.
test "a supplier can't tell that a rival is invited, asks and acknowledges" with scenarios {
  set_time_limit(5m)
  two_worlds.run(play, worlds => {
    s = open_tender(["Prices.xlsx"])
    (rival, number) = (new_firm(s.buyer, "Sambirano", "Hery Rakoto"), s.publish(:material))
    _ = worlds.secretly(owner: s.buyer, outsiders: [s.rio.contact, anonymous()], () => {
      invite(s.buyer, s.id, [rival.id])
      rival.contact.send(Server.acknowledgments.add(s.id, number))
      rival.contact.post_call(Server.questions.ask(s.id, "May we ship from Nosy Be?"))
    })

    _ = s.rio.contact.send(Server.questions.ask(s.id, "May we ship early?"))
    try_to_change(s, s.rio.contact, "Prices.xlsx")
  })
}

test "a supplier can't tell whether a rival asked for an answer, or nobody did" with scenarios {
  set_time_limit(5m)
  two_worlds.run(play, worlds => {
    s = open_tender()
    asked = s.asante.contact.send(Server.questions.ask(s.id, "May we ship from Tema?"))
    unasked = new_answer(:material)
    _ = worlds.secretly_either(
      owner: s.asante.contact,
      outsiders: [s.rio.contact],
      () => s.buyer.post_call(publishing(s.id, NewAnswer { ..unasked, question_ids: [asked] })),
      () => s.buyer.post_call(publishing(s.id, unasked)),
    )
  })
}

test "a supplier can't tell what a buyer calls its company or its people" with scenarios {
  set_time_limit(5m)
  two_worlds.run(play, worlds => {
    s = open_tender()
    (number, since) = (s.publish(:material), checkpoint())
    _ = worlds.secretly_either(
      owner: s.buyer,
      outsiders: [s.asante.contact],
      () => describe_asante(s, "Yes, bulk is fine for you"),
      () => describe_asante(s, "No, use bags"),
    )

    kofi = accept("kofi", since)
    _ = kofi.send(Server.questions.ask(s.id, "Bulk?"))
    kofi.send(Server.acknowledgments.add(s.id, number))
  })
}

test "a supplier can't tell who joins, acts or is disabled for a rival" with scenarios {
  set_time_limit(5m)
  two_worlds.run(
    play,
    worlds => {
      s = open_tender()
      number = s.publish(:material)
      _ = worlds.secretly(owner: s.buyer, outsiders: [s.rio.contact], () => {
        ruth = new_contact(s.buyer, s.asante.id, "Ruth Keller")
        _ = ruth.send(Server.questions.ask(s.id, "Bulk?"))
        ruth.send(Server.acknowledgments.add(s.id, number))
        set_disabled(s.buyer, "ruth", true)
        s.buyer.post_call(Server.suppliers.add_contact(s.asante.id, "Yaw", "yaw@example.com"))
      })
    },
    except: ["POST /_calls/account/sign_in"],  // The test would try that with Ruth's password.
  )
}

test "a supplier can't tell that it has a contact who hasn't joined" with scenarios {
  set_time_limit(5m)
  two_worlds.run(play, worlds => {
    s = open_tender()
    s.asante.contact.send(Server.acknowledgments.add(s.id, s.publish(:material)))
    adding = Server.suppliers.add_contact(s.asante.id, "Bulk", "bulk-is-fine@example.com")
    _ = worlds.secretly(
      owner: s.buyer,
      outsiders: [s.asante.contact],
      () => s.buyer.post_call(adding),
    )
  })
}

test "a latecomer can't tell from the documents that a rival has had them for a day"
    with scenarios {
  set_time_limit(5m)
  two_worlds.run(play, worlds => {
    s = open_tender().with_draft()
    add_to_draft(s.buyer, s.id, "Contract.pdf")
    link = link_to(s.buyer, s.id, "Contract.pdf")
    _ = worlds.secretly(owner: s.buyer, outsiders: [s.rio.contact], () => {
      invite(s.buyer, s.id, [s.asante.id])
      s.asante.contact.get(link)
    })

    try_to_change(s, s.rio.contact, "Contract.pdf")
    move_clock(day)
    invite(s.buyer, s.id, [s.rio.id])
    worlds.also_get([link])
  })
}

test "a supplier sees no sign of a draft's file, or of one in an answer that's refused"
    with scenarios {
  set_time_limit(5m)
  two_worlds.run(play, worlds => {
    s = open_tender(["Prices.xlsx"])
    draft = new_draft(s.buyer, "Butter", march(10))
    changes: List<NewChange> = [:replace(id_of(s.buyer, s.id, "Prices.xlsx"), file("Next.xlsx"))]
    _ = worlds.secretly(owner: s.buyer, outsiders: [s.rio.contact, anonymous()], () => {
      expect s.buyer.send(publishing(s.id, new_answer(:minor), changes: changes)) fails _
      s.buyer.post_call(Server.documents.add(draft, "Contract.pdf", upload_of("secret")))
    })

    try_to_change(s, s.rio.contact, "Prices.xlsx")
    _ = s.buyer.send(publishing(s.id, new_answer(:material), changes: changes))
  })
}

// The tests can't make these calls up.
fn try_to_change(s: Scene, contact: TestClient, name: Str) {
  id = id_of(s.buyer, s.id, name)
  for reply in [
    contact.post_call(Server.documents.add(s.id, name, upload_of("mine"))),
    contact.post_call(Server.documents.remove(s.id, id)),
    contact.post_call(publishing(s.id, new_answer(:material), changes: [:replace(id, file(name))])),
  ] {
    expect reply.status() == 403
  }
}

// Puts the words in each field that a buyer fills in about one supplier.
fn describe_asante(s: Scene, words: Str) -> Reply {
  rename(s.buyer, s.asante.id, words, country: words)
  s.buyer.post_call(Server.suppliers.add_contact(s.asante.id, words, "kofi@example.com"))
}

const only_for_buyers: List<Text> = [
  "/_calls/people/*",
  "/_calls/suppliers/*",
  "/_calls/bidders/*",
  "/_calls/record/* except /_calls/record/own",
  "/_calls/tenders/create",
  "/_calls/tenders/update",
  "/_calls/tenders/delete",
  "/_calls/answers/publish",
  "/_calls/answers/review",
  "/_calls/questions/set_aside",
  "/_calls/questions/reopen",
  "/_calls/documents/add",
  "/_calls/documents/remove",
]

// What a buyer may use comes after `except`, so that a route that's added later is refused too.
const only_for_admins = """
  /_calls/people/* except /_calls/people/list /_calls/people/withdraw /_calls/people/set_disabled
  """

// This is called for each of two suppliers, on one server.
fn set_up_supplier(name: Str) -> Customer {
  admin = signed_in("admin")
  firm = new_firm(admin, "{name} coco", name)
  rename(admin, firm.id, "{name} cocoa")
  withdraw_contact(admin, firm, name)
  signed_out = new_contact(admin, firm.id, "old-{name}")
  expect signed_out.post("/_calls/sign_out", "").status() == 204

  // Buyers are mailed about every supplier, so they mustn't be taken for one supplier's people.
  initial = name.first_bytes(1)
  ((buyer, _), (leaver, leaver_id)) =
    (invited("buyer-{initial}", :buyer), invited("left-{initial}", :buyer))
  admin.send(Server.people.set_role(invited("demoted-{initial}", :admin).1, :buyer))
  scrap_draft(admin, name)
  hold_tender(admin, firm, name)
  Customer {
    people: [firm.contact],
    staff: [copy admin, copy buyer],
    staff_only: only_for_buyers,
    refused: [(signed_out, "/_calls/account/my_name"), (buyer, only_for_admins)],
    leavers: [(leaver, admin.new_call(Server.people.set_disabled(leaver_id, true)))],
  }
}

fn withdraw_contact(buyer: TestClient, firm: Firm, name: Str) {
  buyer.send(Server.suppliers.add_contact(firm.id, "typo-{name}", "typo-{name}@example.com"))
  contacts = buyer.send(Server.suppliers.list()).flat_map(it => it.contacts)
  buyer.send(Server.people.withdraw((contacts.first_where(it => it.is_invited) else never).id))
}

fn scrap_draft(buyer: TestClient, name: Str) {
  id = new_draft(buyer, "Butter from {name}", march(30))
  add_to_draft(buyer, id, "Old {name}land.pdf")
  buyer.send(Server.documents.remove(id, buyer.send(Server.documents.list(id))[0].id))
  terms = buyer.send(Server.tenders.overview(id)).terms
  later = Terms { ..terms, original_closing: march(31) }
  _ = buyer.send(Server.tenders.update(id, Edit.of(terms, later)))
  buyer.send(Server.tenders.delete(id, Seen.of(later)))
}

// The name isn't a word by itself here, since the search can't replay the accepting of a warning.
fn hold_tender(buyer: TestClient, firm: Firm, name: Str) {
  id = new_draft(buyer, "Beans from {name}land", march(31))
  add_to_draft(buyer, id, "Prices for {name}land.xlsx")
  expect buyer.send(Server.bidders.review(id, [firm.id])).matches == []
  invite(buyer, id, [firm.id])
  expect firm.contact.get(link_to(firm.contact, id, "Prices for {name}land.xlsx")).status() == 200
  early = firm.contact.send(Server.questions.ask(id, "May {name} ship early?"))
  buyer.send(Server.questions.set_aside(id, early))
  buyer.send(Server.questions.reopen(id, early))

  late = firm.contact.send(Server.questions.ask(id, "May {name} ship late?"))
  answer = new_answer(:material, "See the {name}land annex.")
  number = buyer.send(publishing(id, NewAnswer { ..answer, question_ids: [late] }, march(31)))
  changes: List<NewChange> = [
    :replace(
      id_of(buyer, id, "Prices for {name}land.xlsx"),
      file("New prices for {name}land.xlsx"),
    ),
    :add(file("Map of {name}land.pdf")),
  ]
  _ = buyer.send(Server.answers.review(id, changes, answer))
  _ = buyer.send(publishing(id, answer, march(31), changes: changes))
  _ = buyer.send(publishing(id, answer, march(31), changes: [
    :withdraw(id_of(buyer, id, "Map of {name}land.pdf")),
  ]))
  firm.contact.send(Server.acknowledgments.add(id, number))
  correction = NewAnswer { ..answer, corrects: number }
  _ = buyer.send(Server.answers.review(id, [], correction))
  _ = buyer.send(publishing(id, correction, march(31)))
  expect firm.contact.send(Server.record.own(id)).contains("May {name} ship late?")
}
