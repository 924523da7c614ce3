import server/scenarios
import ./answers { NewAnswer }
import ./main { play }
import ./questions
import ./scene {
  add_bidder, invite, march, new_answer, new_draft, open_tender, publishing, verdict,
}

fn one_question(text: Str) -> Sources { Sources([("asante", text)], []) }

test "a question is repeated if only its punctuation differs, or if a long one is pasted in" {
  long = "Can we deliver our first lot from Tema in May?"
  expect one_question("Why jute?").is_repeated_in(words_of("why jute"))
  expect one_question(long).is_repeated_in(words_of("A bidder asks: {long}"))
  expect not one_question("Why jute?").is_repeated_in(words_of("Why jute and not sisal?"))
  expect not one_question(long).is_repeated_in(words_of("Can the first lot arrive in May?"))
}

test "the dots in initials don't decide whether a question is copied" {
  (ours, theirs) = (each("USA", "U.S.A."), each("USA", "U.S.A."))
  expect one_question("From the {theirs}?").is_repeated_in(words_of("From the {ours}"))
  question: Text = "Hello. May we ship from the {theirs} in June? Thanks"
  expect one_question(question).passages_in(words_of("So may we ship from the {ours} in June?"))
    == [OwnWords { asker: "asante", words: "may we ship from the usa in june" }]
  expect one_question(question).passages_in(words_of("Can we ship from the {ours} in June?")) == []
}

// ## In an answer

test "private words stay out of an answer's text too, but public ones may be used again"
    with scenarios {
  play(() => {
    s = open_tender()
    long: Text = "Can we deliver our first lot from Tema in May?"
    _ = s.asante.contact.send(Server.questions.ask(s.id, long))
    expect s.publish(:minor, "{long} Yes.") fails e and e.message.contains("own words")

    correction = NewAnswer { ..new_answer(:minor), corrects: s.publish(:minor) }
    _ = s.asante.contact.send(Server.questions.ask(s.id, correction.question))
    expect s.buyer.send(publishing(s.id, correction)) == 2
  })
}

test "a question isn't published just by leaving off its greeting" with scenarios {
  play(() => {
    s = open_tender()
    question: Text = "Can we deliver our first lot of forty tonnes from Guayaquil in May?"
    _ = s.rio.contact.send(Server.questions.ask(s.id, "Dear Ruth,\n{question}\nRegards, Luis"))
    pasted = NewAnswer { ..new_answer(:minor), question }
    expect s.buyer.send(publishing(s.id, pasted)) fails e and e.message.contains("own words")
  })
}

test "a reworded question may have any passage of a private one, short of eight words"
    with scenarios {
  set_time_limit(5m)
  play(() => {
    s = open_tender()
    private: Text = "Hello. We load at Tema, in 62.5 kg\nbags. Will you take those? Thanks, Ama"
    _ = s.asante.contact.send(Server.questions.ask(s.id, private))
    words = private.replace("62.5", "62 5").words().list()
    for start in 0..words.size {
      for end in start + 1..=words.size {
        question: Text = "One bidder asks: {words[start..end].join(" ").upper_ascii()} (shortened)"
        review = Server.answers.review(s.id, [], NewAnswer { ..new_answer(:minor), question })
        expect s.buyer.post_call(review).contains("own words") == (end - start >= 8)
      }
    }
  })
}

test "a supplier can't stop the buyer from using public words, by quoting them" with scenarios {
  play(() => {
    s = open_tender()
    (title, description, question, text): (Text, Text, Text, Text) = (
      "Fine cocoa beans for the main crop of next year",
      "Bids go by courier to our office in Kilchberg.",
      "How long before shipment does each sample have to arrive?",
      "Each sample has to arrive ten days before its lot is shipped.",
    )
    id = new_draft(s.buyer, title, march(9), description)
    invite(s.buyer, id, [s.rio.id])
    _ = s.buyer.send(publishing(id, NewAnswer { question, text, weight: :minor }, march(9)))
    for public in [title, description, question, text] {
      _ = s.rio.contact.send(Server.questions.ask(id, public))
      _ = s.rio.contact.send(Server.questions.ask(id, "You write: {public} Really?"))
      again = NewAnswer { question: public, text: public, weight: :minor }
      expect s.buyer.send(Server.answers.review(id, [], again)).matches == []
    }

    // The buyer's own papers aren't in the app, and an answer may need their exact words.
    clause: Text = "Beans shall be packed in new jute bags of food grade."
    _ = s.rio.contact.send(Server.questions.ask(id, "Clause 4 says: {clause} Is sisal allowed?"))
    expect s.buyer.send(Server.answers.review(id, [], new_answer(:minor, "No. {clause}"))) succeeds
  })
}

test "an answer goes out unasked only if it has under eight words in a row of a private question"
    with scenarios {
  set_time_limit(5m)
  play(() => {
    s = open_tender()
    private: Text = "Dear Sirs, can we deliver our first 400 tonnes from Tema in May? Kind regards"
    _ = s.asante.contact.send(Server.questions.ask(s.id, private))
    words = private.words().list()
    for start in 0..words.size {
      for end in start + 1..=words.size {
        answer = new_answer(:minor, "You asked: {words[start..end].join(" ").upper_ascii()} (cut)")
        is_out = s.buyer.post_call(publishing(s.id, answer)).status() == 200
        expect (start, end, is_out) == (start, end, end - start < 8)
      }
    }
  })
}

// ## Words that aren't a supplier's own

test "a short sentence from the terms can be an answer, though a supplier has asked it"
    with scenarios {
  play(() => {
    first = open_tender()
    (question, text) = ("Which currency do you pay in?", "Payment is in Swiss francs.")
    s = first.with_draft(
      description: "We buy 40 tonnes. Payment is in Swiss francs. Bids go to our office."
    ).opened()
    other = first.with_draft(description: "Prepayment is in Swiss francs.").opened()
    for id in [s.id, other.id] {
      _ = s.asante.contact.send(Server.questions.ask(id, "Payment is in Swiss francs?"))
    }

    expect s.buyer.send(publishing(s.id, NewAnswer { question, text, weight: :minor })) == 1
    expect verdict(other, text, question) == :own_words("text")
  })
}

test "an answer can be Yes, though a supplier has asked that" with scenarios {
  play(() => {
    s = open_tender()
    for question in ["Yes?", "From Takoradi?", "Is May fine?"] {
      _ = s.asante.contact.send(Server.questions.ask(s.id, question))
    }

    yes = NewAnswer { question: "Is jute allowed?", text: "Yes.", weight: :minor }
    expect s.buyer.send(publishing(s.id, yes)) == 1
    expect verdict(s, "No.", "From Takoradi?") == :own_words("question")
    expect verdict(s, "Is May fine?", "When?") == :own_words("text")
    _ = add_bidder(s, "Olam")
    expect verdict(s, "Olam.") == :names_a_bidder
  })
}

// The supplier asks each run of these words, and all but the first and the last are public.
test "a question is a supplier's own just if it isn't public, or a text of a word or two"
    with scenarios {
  set_time_limit(5m)
  place = each(0..4)
  play(() => {
    words = "So each lot has to reach Basel by rail before May then".words().list()
    var public: List<Text> = ["Butter", "None", "What?", "Nothing."]
    public[place] = "Note: {words[1..words.size - 1].join(", ")}. Thanks."
    s = open_tender().with_draft(public[0], description: public[1]).opened()
    _ = s.buyer.send(publishing(s.id, NewAnswer {
      question: public[2],
      text: public[3],
      weight: :minor,
    }))

    for start in 0..words.size {
      for end in start + 1..=words.size {
        run = words[start..end].join(" ")
        _ = s.rio.contact.send(Server.questions.ask(s.id, "{run.upper_ascii()}?"))
        is_own = start == 0 or end == words.size
        expect (run, verdict(s, "Not at all.", "{run}?"))
          == (run, if is_own { :own_words("question") } else { :passed })
        expect (run, verdict(s, "{run}.", "Why?"))
          == (run, if is_own and end - start > 2 { :own_words("text") } else { :passed })
      }
    }
  })
}

test "words aren't public across two places, and a short text's are counted as a reader would"
    with scenarios {
  play(() => {
    s = open_tender().with_draft("Butter for Basel", description: "By rail only.").opened()
    short: [Str] = ["It's fine", "About 7.5%", "Food-grade jute", "Yes - both", "The U.S.A."]
    own: [Str] = ["Basel by rail", "Up to 9", "Is\u{a0}May\u{a0}fine", "Is\nJune\nfine"]
    for text in short + own {
      _ = s.rio.contact.send(Server.questions.ask(s.id, "{text}?"))
      expect (text, verdict(s, text, "Why?"))
        == (text, if own.has(text) { :own_words("text") } else { :passed })
    }
  })
}
