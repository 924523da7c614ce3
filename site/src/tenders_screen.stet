// The first screen, which lists the tenders that the user may see.
import icons { Icon }
import ../../share/dates
import ../../src/account
import ../../src/tenders { Overview }
import ./layout { Shell }
import ./tender_layout { StageBadge }

view TendersScreen() at "/" in Shell {
  live listed = await Server.tenders.list()
  live is_buyer = await Server.account.is_buyer()

  <title>"Tenders"</title>
  <header>
    <h1>"Tenders"</h1>
    if @is_buyer {
      <a class="button primary" href="/new-tender"><Icon name={icons.plus}/>"New tender"</a>
    }
  </header>
  if @listed.is_empty() {
    <p class="empty">
      if @is_buyer {
        "Start a tender, and then invite suppliers to ask about it."
      } else {
        "You haven't been invited to a tender yet."
      }
    </p>
  }
  for tender in @listed { <TenderCard tender={tender}/> }
}

view TenderCard(tender: Overview) {
  <article class="card tender-card">
    <div class="row">
      <h2>
        <a href="/tenders/{tender.id}/{if tender.stage is :draft { "bidders" } else { "answers" }}">
          {tender.terms.title}
        </a>
      </h2>
      <StageBadge stage={tender.stage}/>
    </div>
    <p class="muted">"Closes {dates.long(tender.closing)}"</p>
  </article>
}
