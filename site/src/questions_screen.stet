// The private questions. A supplier asks and follows its own here, and a buyer sees them all.
import drafts
import editing { Draft }
import icons { Icon }
import widgets/dialog
import widgets/relative_time { RelativeTime }
import ../../src/account
import ../../src/questions { ListedQuestion, QuestionText, Status }
import ./answer_links
import ./tender_layout { TenderLayout }
import ../../src/tenders

view QuestionsScreen(id: Text) at "/tenders/{id}/questions" in TenderLayout {
  live tender = await Server.tenders.overview(id)
  live asked = await Server.questions.list(id)
  live is_buyer = await Server.account.is_buyer()
  live is_open = @tender.stage is :open
  live groups = [
    ("Waiting for an answer", @asked.filter(it => it.status is :waiting)),
    ("Dealt with", @asked.filter(it => it.status is not :waiting).reversed()),
  ]

  if @is_open and not @is_buyer { <AskForm tender_id={id}/> }
  if @asked.is_empty() {
    <p class="empty">
      if @is_buyer {
        "No supplier has asked anything."
      } else {
        "Your company hasn't asked anything."
      }
    </p>
  }
  for (heading, group) in @groups if not group.is_empty() key heading {
    <h2 class="eyebrow">{heading}</h2>
    for question in group {
      <QuestionCard tender_id={id} question={question}>
        if @is_open and @is_buyer {
          <BuyerButtons tender_id={id} question={question}/>
        } else if @is_open and question.status is :waiting {
          <WithdrawButton tender_id={id} question_id={question.id}/>
        }
      </QuestionCard>
    }
  }
}

view AskForm(tender_id: Text) {
  var draft = Draft<QuestionText>.blank()

  <form
    class="card"
    edits={edit @draft}
    key={tender_id}
    on.submit={
      _ = await Server.questions.ask(tender_id, form)
      form.reset()
    }
  >
    <div>
      <label>"Your question" <textarea rows="3" value={edit @draft} required></textarea></label>
    </div>
    <drafts.Autosave name="question"/>
    <div class="row">
      <button class="primary"><Icon name={icons.lock}/>"Ask privately"</button>
      <small class="muted">
        "The buyer rewords it, and answers everyone without saying who asked."
      </small>
    </div>
  </form>
}

view QuestionCard(tender_id: Text, question: ListedQuestion, children: view()) {
  <article class="card stack question">
    <p class="written">{question.text}</p>
    <Byline question={question}/>
    <footer class="row">
      <StatusLabel tender_id={tender_id} status={question.status}/>
      <div class="row end">children()</div>
    </footer>
  </article>
}

pub view Byline(question: ListedQuestion) {
  <small class="muted byline">
    if question.supplier is some(supplier) {
      "{question.asker}, {supplier}"
    } else {
      "Asked by {question.asker}"
    }
    " · " <RelativeTime at={question.asked_at} is_past={true}/>
  </small>
}

view StatusLabel(tender_id: Text, status: Status) {
  match status {
    :waiting => <span class="status warning">"Not answered"</span>
    :withdrawn => <span class="status">"Withdrawn"</span>
    :set_aside => <span class="status">"Set aside without an answer"</span>
    :answered(number) => <a class="status success" href={answer_links.address(tender_id, number)}>
      "Answer {number}"
    </a>
  }
}

view BuyerButtons(tender_id: Text, question: ListedQuestion) {
  if question.status is :waiting {
    <button class="ghost" on.click={await Server.questions.set_aside(tender_id, question.id)}>
      "Set aside"
    </button>
    <a class="button" href="/publish/{tender_id}?question={question.id}">"Answer for everyone"</a>
  } else if question.status is :set_aside {
    <button class="ghost" on.click={await Server.questions.reopen(tender_id, question.id)}>
      "Reopen"
    </button>
  }
}

view WithdrawButton(tender_id: Text, question_id: Text) {
  fn withdraw() {
    if await dialog.confirm("Withdraw this question?", accept: "Withdraw it", decline: "Keep it") {
      await Server.questions.withdraw(tender_id, question_id)
    }
  }

  <button class="ghost" on.click={await withdraw()}>"Withdraw"</button>
}
