// Where a buyer rewords private questions, and answers them for everyone.
import drafts
import editing { Draft }
import icons { Icon }
import router
import time { Date }
import widgets/toasts
import ../../share/closing
import ../../share/dates
import ../../src/answers { NewAnswer, Review }
import ../../src/bidders
import ../../src/documents
import ../../src/questions { ListedQuestion }
import ../../src/tenders
import ./asking_again
import ./change_picker { ChangePicker, Planned }
import ./confirmation
import ./layout { Shell }
import ./questions_screen { Byline }

view PublishScreen(
  id: Text,
  question: Text? = none,
  corrects: Int? = none,
) at "/publish/{id}" in Shell {
  live tender = await Server.tenders.overview(id)
  live asked = await Server.questions.list(id)
  live invited = await Server.bidders.list(id)
  live published = await Server.answers.list(id)
  live versions = await Server.documents.list(id)
  live earlier = @published.first_where(answer => answer.number == corrects)
  live heading = if @earlier is some(answer) {
    "Correct answer {answer.number}"
  } else {
    "Publish an answer"
  }

  live draft_name = "answer {question else ""} {corrects else 0}"
  var planned: List<Planned> = []
  live attempts = asking_again.attempts()
  var draft = Draft<NewAnswer>.blank().preset((edit new) => {
    if question is some(question_id) { new.question_ids.set([question_id]) }
    if @earlier is some(answer) {
      new.corrects.set(answer.number)
      new.question.set(answer.question)
      new.text.set(answer.text)
      if answer.is_material { new.weight.set(:material) }
    }
  })

  fn is_confirmed(review: Review, is_repeat: Bool) -> Bool {
    await confirmation.ask(
      "Publish to {@invited.size.with_noun("supplier", "suppliers")}?",
      "{effect(review.old_closing, review.new_closing)} An answer can't be changed once it's published.",
      "Publish now",
      review.matches,
      is_repeat,
      change_picker.listing_of(@planned),
    )
  }

  <title>{@heading}</title>
  <hgroup><h1>{@heading}</h1><p>{@tender.terms.title}</p></hgroup>
  <form
    class="composer"
    edits={edit @draft}
    key={@draft_name}
    on.submit={
      is_repeat = @attempts.begin(event.handle)
      (changes, files) = (@planned.map(it => it.change), @planned.filter_map(it => it.file))
      review = await Server.answers.review(id, changes, form)
      if not await is_confirmed(review, is_repeat) { return }
      number = await Server.answers.publish(
        id, review.matches, review.new_closing, changes, files, form,
      ) catch e {
        return @attempts.ask_again_after(e)
      }

      form.reset()
      toasts.show("Answer {number} is published to every bidder.", kind: :success)
      router.push("/tenders/{id}/answers")
    }
  >
    <QuestionPicker asked={@asked} ticked={edit @draft.question_ids}/>
    <section class="card stack">
      <h2 class="eyebrow"><Icon name={icons.megaphone}/>"What every bidder reads"</h2>
      <AnswerFields answer={edit @draft}/>
      <ChangePicker listed={@versions} planned={edit @planned}/>
      if @draft.weight.value() is some(weight) {
        moved = closing.after_answer(@tender.closing, @tender.today, weight is :material)
        <p class="alert effect" class.warning={weight is :material} role="status">
          {effect(@tender.closing, moved)}
        </p>
      }
      <drafts.Autosave name={@draft_name}/>
      <change_picker.Progress/>
      <footer class="row">
        <button class="primary">"Publish to every bidder"</button>
        <button
          type="button"
          on.click={
            form.reset()
            router.push("/tenders/{id}/questions")
          }
        >
          "Cancel"
        </button>
      </footer>
    </section>
  </form>
}

fn effect(old_closing: Date, new_closing: Date) -> Text {
  if new_closing != old_closing {
    "The closing date moves from {dates.long(old_closing)} to {dates.long(new_closing)}."
  } else {
    "The closing date stays {dates.long(old_closing)}."
  }
}

// A ticked question stays listed if someone else deals with it, so that it can be unticked.
view QuestionPicker(asked: List<ListedQuestion>, edit ticked: Draft<List<Text>>) {
  live ticked_ids = @ticked.value() else []
  live offered = asked.filter(it => it.status is :waiting or @ticked_ids.has(it.id))

  <section class="stack private">
    <h2 class="eyebrow"><Icon name={icons.lock}/>"What only buyers see"</h2>
    <p class="muted">
      if @offered.is_empty() {
        "No questions are waiting, but you can answer one of your own."
      } else {
        "Tick each private question that this answers, if any."
      }
    </p>
    for question in @offered {
      <label class="choice">
        <input type="checkbox" value={question.id} checked={edit @ticked}/>
        <span>
          <span class="written">{question.text}</span>
          <Byline question={question}/>
          if question.status is not :waiting {
            <small class="danger">"This is no longer waiting."</small>
          }
        </span>
      </label>
    }
  </section>
}

view AnswerFields(edit answer: Draft<NewAnswer>) {
  <div>
    <label>
      "Reworded question"
      <textarea rows="2" value={edit @answer.question} required></textarea>
    </label>
    <small class="muted">
      "Leave out whatever points to the asker, such as an origin, a port or a volume."
    </small>
  </div>
  <div>
    <label>"Answer" <textarea rows="6" value={edit @answer.text} required></textarea></label>
  </div>
  <fieldset class="weights">
    <legend>"Could this answer change a bid?"</legend>
    <label class="choice">
      <input type="radio" value="material" checked={edit @answer.weight}/>
      "Yes, it's material"
    </label>
    <label class="choice">
      <input type="radio" value="minor" checked={edit @answer.weight}/> "No, it only clarifies"
    </label>
  </fieldset>
}
