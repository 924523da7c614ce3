// A tender's published answers, which are the same for everyone.
import icons { Icon }
import text_search
import ../../src/acknowledgments
import ../../src/answers { PublishedAnswer }
import ../../src/documents
import ../../src/tenders
import ./acknowledging { Acknowledgment }
import ./answer_links
import ./document_links { ChangeList }
import ./layout { SwissTime }
import ./tender_layout { TenderLayout }

view AnswersScreen(
  id: Text,
  edit search: Text = "",
  edit only_material: Bool = false,
) at "/tenders/{id}/answers" in TenderLayout {
  live published = await Server.answers.list(id)
  live tender = await Server.tenders.overview(id)
  live receipts = await Server.acknowledgments.own(id)
  live versions = await Server.documents.list(id)
  live shown = @published
    .filter(answer => (answer.is_material or not @only_material) and matches(answer, @search))
    .reversed()

  if @published.is_empty() {
    <p class="empty">
      "Nothing has been published yet. Each answer appears here for every bidder at once."
    </p>
    return
  }
  <div class="row filters">
    <input
      type="search"
      aria-label="Search the answers"
      placeholder="Search the answers"
      value={edit @search}
    />
    <label>
      <input type="checkbox" role="switch" checked={edit @only_material}/> "Material only"
    </label>
  </div>
  if @shown.is_empty() { <p class="empty">"No answer matches."</p> }
  for answer in @shown {
    corrected_by = @published.first_where(later => later.corrects == answer.number)?.number
    <AnswerCard tender_id={id} answer={answer} corrected_by={corrected_by}>
      <ChangeList tender_id={id} changes={answer.changes} listed={@versions}/>
      if answer.is_material and @tender.standing is :supplier(_) {
        <footer class="row">
          <Acknowledgment tender={@tender} number={answer.number} receipts={@receipts}/>
        </footer>
      }
      if @tender.stage is :open and @tender.standing is :buyer(_, _) and corrected_by is none {
        <footer>
          <a class="button small" href="/publish/{id}?corrects={answer.number}">
            <Icon name={icons.pencil}/>"Correct answer {answer.number}"
          </a>
        </footer>
      }
    </AnswerCard>
  }
}

fn matches(answer: PublishedAnswer, search: Str) -> Bool {
  search.words().all(word => text_search.contains("{answer.question} {answer.text}", word))
}

view AnswerCard(tender_id: Text, answer: PublishedAnswer, corrected_by: Int?, children: view()) {
  <article
    id={answer_links.anchor(answer.number)}
    class="card stack answer"
    class.material={answer.is_material}
    class.corrected={corrected_by is not none}
  >
    <header class="row">
      <span class="eyebrow">"Answer {answer.number}"</span>
      if answer.is_material {
        <span class="badge warning"><Icon name={icons.flag}/>"Material"</span>
      }
      if answer.corrects is some(number) {
        <a class="badge" href={answer_links.address(tender_id, number)}>
          "Corrects answer {number}"
        </a>
      }
      if corrected_by is some(number) {
        <a class="badge danger" href={answer_links.address(tender_id, number)}>
          "Corrected by answer {number}"
        </a>
      }
      <small class="muted end"><SwissTime at={answer.published_at}/></small>
    </header>
    <h2 class="written">{answer.question}</h2>
    <p class="written">{answer.text}</p>
    children()
  </article>
}
