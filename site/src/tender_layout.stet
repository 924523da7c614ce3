// What each of a tender's screens has: its title, its tabs and its closing date.
import icons { Icon }
import ../../share/dates
import ../../src/tenders { Overview, Stage }
import ./layout { Shell }

pub view TenderLayout(id: Text, children: view()) at "/tenders/{id}" in Shell {
  live tender = await Server.tenders.overview(id)

  <title>{@tender.terms.title}</title>
  <header>
    <div class="row tender-title">
      <h1>{@tender.terms.title}</h1>
      <StageBadge stage={@tender.stage}/>
    </div>
    if @tender.stage is :draft {
      <a class="button" href="/drafts/{id}"><Icon name={icons.pencil}/>"Edit draft"</a>
    }
  </header>
  <div class="with-aside">
    <div class="stack">children()</div>
    <aside class="stack">
      <p class="card">"Closes {dates.long(@tender.closing)}"</p>
      <About tender={@tender}/>
    </aside>
  </div>
}

pub view StageBadge(stage: Stage) {
  match stage {
    :open => <span class="badge success stage">"Open"</span>
    :draft => <span class="badge stage">"Draft"</span>
    :closed => <span class="badge stage"><Icon name={icons.lock}/>"Closed"</span>
  }
}

view About(tender: Overview) {
  if not tender.terms.description.is_blank() {
    <section class="card stack">
      <h2 class="eyebrow">"About this tender"</h2>
      <p class="written">{tender.terms.description}</p>
    </section>
  }
}
