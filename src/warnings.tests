// Cocoa beans has Asante Cocoa Ltd (Ama Owusu) and Río Verde S.A. (Luis Paredes) as its bidders.
import test_tabs { BrowserTab, css, role }
import server/scenarios
import ./answers { NewAnswer, add_bidder, rename }
import ./main { play }
import ./questions
import ./scene { Scene, invite, march, new_answer, open_tender }
import ./suppliers { Company }
import ./tenders { Terms }
import ./bidders

const amas_question: Text =
  "Dear Sirs, can we deliver our first 400 tonnes from Tema in May? Kind regards"

// Leaves the confirmation open.
fn write_answer(s: Scene, text: Str) -> BrowserTab {
  tab = s.buyer.open_tab("/publish/{s.id}")
  tab.type("Reworded question", "Is a later delivery allowed?")
  tab.type("Answer", text)
  tab.click("No, it only clarifies")
  tab.click("Publish to every bidder")
  tab
}

// So does this.
fn choose_bidders(s: Scene, tender_id: Str, names: [Str]) -> BrowserTab {
  tab = s.buyer.open_tab("/tenders/{tender_id}/bidders")
  for name in names {
    tab.type("Suppliers to invite", name)
    tab.click(role(:option, name: name))
  }

  tab.click("Invite")
  tab
}

fn draft_about(s: Scene, description: Str, title: Str = "Butter") -> Text {
  s.buyer.send(Server.tenders.create(Terms { title, description, original_closing: march(9) }))
}

test "a buyer is warned of a short name, a surname, or part of a private question"
    with scenarios, test_tabs {
  (text, quote): (Str, Str) = each(
    ("As Asante asked, jute is fine.", "“asante”"),
    ("Dear Ms Owusu, jute is fine.", "“owusu”"),
    (
      "You asked: can we deliver our first 400 tonnes from Tema in May? Yes.",
      "“can we deliver our first 400 tonnes from tema in may”",
    ),
  )
  play(() => {
    s = open_tender()
    _ = s.asante.contact.send(Server.questions.ask(s.id, amas_question))
    expect write_answer(s, text).has_text(css("dialog"), quote)
  })
}

test "a buyer is warned of terms that name the bidders" with scenarios, test_tabs {
  play(() => {
    s = open_tender()
    id = draft_about(s, "Sent to Asante Cocoa Ltd and Río Verde S.A.")
    tab = choose_bidders(s, id, ["Asante Cocoa Ltd", "Río Verde S.A."])
    for quote in ["“asante cocoa”", "“rio verde”"] { expect tab.has_text(css("dialog"), quote) }
  })
}

// ## What goes out when nothing has been accepted
// These skip the page, and their words are sorted by hand from the rule.

// Gives the supplier two former names and three contacts, none of whom joins.
fn give_history(s: Scene, id: Str, name: Str) {
  rename(s, id, name, "Volta")
  rename(s, id, "Volta", "The Nosy Cacao Company Limited")
  rename(s, id, "The Nosy Cacao Company Limited", "Sol y Mar GmbH")
  for (contact, login) in [("Hery Raköto-Bé", "trade"), ("Kofi", "km"), ("Li Wu", "lw")] {
    s.buyer.send(Server.suppliers.add_contact(id, contact, "{login}@example.com"))
  }
}

const telling_words: List<Text> = [
  "Sambirano", "SAMBIRANO’s", "export", "Volta", "(nosy)", "Hery", "Rakoto", "raköto", "Kofi",
]

const harmless_words: List<Text> = [
  "Sol", "Mar", "Bé", "Wu", "2000", "Limited", "Company", "GmbH", "cacao", "beans", "The", "trade",
  "example", "exports", "Voltage", "Sambi rano",
]

test "an answer goes out unasked only if neither part has a word of a bidder's names"
    with scenarios {
  set_time_limit(5m)
  play(() => {
    (s, name) = (open_tender(), "Sambirano Beans Export 2000 Ltd")
    give_history(s, add_bidder(s, name), name)
    for word in telling_words + harmless_words {
      text: Text = "We hear that {word} will do."
      for answer in [new_answer(:minor, text), NewAnswer { ..new_answer(:minor), question: text }] {
        is_out = s.buyer.post_call(Server.answers.publish(s.id, answer)).status() == 200
        expect (word, is_out) == (word, harmless_words.has(word))
      }
    }

    expect s.rio.contact.send(Server.answers.list(s.id)).size == harmless_words.size * 2
  })
}

test "an answer goes out unasked only if it has under eight words in a row of a private question"
    with scenarios {
  set_time_limit(5m)
  play(() => {
    s = open_tender()
    _ = s.asante.contact.send(Server.questions.ask(s.id, amas_question))
    words = amas_question.words().list()
    for start in 0..words.size {
      for end in start + 1..=words.size {
        answer = new_answer(:minor, "You asked: {words[start..end].join(" ").upper_ascii()} (cut)")
        is_out = s.buyer.post_call(Server.answers.publish(s.id, answer)).status() == 200
        expect (start, end, is_out) == (start, end, end - start < 8)
      }
    }
  })
}

test "an invitation goes out unasked only if nothing public points to that supplier"
    with scenarios {
  set_time_limit(5m)
  place: Str = each("title", "description", "question", "text")
  play(() => {
    (s, name) = (open_tender(), "Sambirano Beans Export 2000 Ltd")
    newcomer = s.buyer.send(Server.suppliers.add(Company { name, country: "" }))
    give_history(s, newcomer, name)
    whole_names: List<Text> = ["sol y mar", "Li Wu", "lw@example.com"]
    for word in telling_words + whole_names + harmless_words {
      id = draft_about(s, put(word, place, "description"), put(word, place, "title"))
      invite(s.buyer, id, [s.rio.id])
      (question, text) = (put(word, place, "question"), put(word, place, "text"))
      _ = s.buyer.send(Server.answers.publish(id, NewAnswer { question, text, weight: :minor }))

      _ = invite(s.buyer, id, [s.asante.id, newcomer]) catch _ {}
      invited_count = s.buyer.send(Server.bidders.list(id)).size
      expect (word, invited_count) == (word, if harmless_words.has(word) { 3 } else { 1 })
    }
  })
}

fn put(word: Str, wanted: Str, place: Str) -> Text {
  if place == wanted { "About {word} today" } else { "Nothing special" }
}
