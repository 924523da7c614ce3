// The first screen, which lists the tenders that the user may see.
import icons { Icon }
import ../../share/dates
import ../../src/tenders { ListedTender }
import ./layout { Shell }
import ../../src/account

view TendersScreen() at "/" in Shell {
  live listed = await Server.tenders.list()
  live is_buyer = await Server.account.is_buyer()

  <title>"Tenders"</title>
  <header>
    <h1>"Tenders"</h1>
    if @is_buyer {
      <a class="button primary" href="/new-tender"><Icon name={icons.plus}/>"New tender"</a>
    }
  </header>
  if @listed.is_empty() {
    <p class="empty">
      if @is_buyer {
        "Start a tender, and then invite suppliers to ask about it."
      } else {
        "You haven't been invited to a tender yet."
      }
    </p>
  }
  for tender in @listed { <TenderCard tender={tender}/> }
}

view TenderCard(tender: ListedTender) {
  <article class="card tender-card">
    <h2>{tender.title}</h2>
    <p class="muted">"Closes {dates.long(tender.closing)}"</p>
  </article>
}
