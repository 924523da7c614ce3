// The first screen, which lists the tenders that the user may see.
import icons { Icon }
import ../../share/dates
import ../../src/account
import ../../src/tenders { Overview }
import ./acknowledging { StandingLabel }
import ./closing_card
import ./layout { Shell }
import ./tender_layout { StageBadge }

view TendersScreen() at "/" in Shell {
  live listed = await Server.tenders.list()
  live is_buyer = await Server.account.is_buyer()

  <title>"Tenders"</title>
  <header>
    <h1>"Tenders"</h1>
    if @is_buyer {
      <a class="button primary" href="/new-tender"><Icon name={icons.plus}/>"New tender"</a>
    }
  </header>
  if @listed.is_empty() {
    <p class="empty">
      if @is_buyer {
        "Start a tender, and then invite suppliers to ask about it."
      } else {
        "You haven't been invited to a tender yet."
      }
    </p>
  }
  <div class="stack">
    for tender in @listed { <TenderCard tender={tender}/> }
  </div>
}

view TenderCard(tender: Overview) {
  live section = if tender.stage is :draft { "bidders" } else { "answers" }

  <article class="card tender-card">
    <div class="stack">
      <div class="row">
        <h2><a href="/tenders/{tender.id}/{@section}">{tender.terms.title}</a></h2>
        <StageBadge stage={tender.stage}/>
      </div>
      <p class="row counts">
        <span class="muted">
          if tender.answer_count == 0 {
            "No answers"
          } else {
            "{tender.answer_count.with_noun("answer", "answers")}, {tender.material.size} material"
          }
        </span>
        if tender.stage is :open and tender.waiting_count > 0 {
          <span class="status warning">
            "{tender.waiting_count.with_noun("question", "questions")} waiting"
          </span>
        }
        if not tender.material.is_empty() { <StandingLabel standing={tender.standing}/> }
      </p>
    </div>
    <div class="deadline">
      <span class="eyebrow">
        if tender.stage is :closed { "Bids closed" } else { "Bids close" }
      </span>
      <strong>{dates.long(tender.closing)}</strong>
      if tender.stage is :open { <small>{closing_card.time_left(tender)}</small> }
      if tender.closing != tender.terms.original_closing {
        <small class="warning">"Moved from {dates.short(tender.terms.original_closing)}"</small>
      }
    </div>
  </article>
}
