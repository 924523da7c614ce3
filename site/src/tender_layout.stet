// What each of a tender's screens has: its title, its tabs and its closing date.
import icons { Icon }
import router
import widgets/tabs
import ../../share/dates
import ../../src/account
import ../../src/record
import ../../src/tenders { Overview, Stage }
import ./acknowledging { Reminder }
import ./closing_card { ClosingCard }
import ./layout { Shell }

pub view TenderLayout(id: Text, children: view()) at "/tenders/{id}" in Shell {
  live tender = await Server.tenders.overview(id)
  live is_buyer = await Server.account.is_buyer()

  <title>{@tender.terms.title}</title>
  <header>
    <div class="row tender-title">
      <h1>{@tender.terms.title}</h1>
      <StageBadge stage={@tender.stage}/>
      // On a phone, the closing card is below the whole screen.
      <p class="narrow-only closing-line">"Closing date: {dates.long(@tender.closing)}"</p>
    </div>
    <div class="row"><Buttons tender={@tender} is_buyer={@is_buyer}/></div>
  </header>
  <Reminder tender={@tender}/>
  <div class="with-aside">
    <div>
      <SectionTabs tender={@tender} is_buyer={@is_buyer}/>
      <tabs.Panel id="sections" class="stack">children()</tabs.Panel>
    </div>
    <aside class="stack">
      <ClosingCard tender={@tender}/>
      <About tender={@tender}/>
    </aside>
  </div>
}

view Buttons(tender: Overview, is_buyer: Bool) {
  fn download() {
    sheet = if is_buyer {
      await Server.record.sheet(tender.id)
    } else {
      await Server.record.own(tender.id)
    }

    Files.download(Files.from_bytes("{tender.terms.title}.csv", "text/csv", sheet))
  }

  if tender.stage is :draft {
    <a class="button" href="/drafts/{tender.id}"><Icon name={icons.pencil}/>"Edit draft"</a>
  } else {
    <button
      class="ghost"
      data-tip={
        if is_buyer {
          "For buyers only, since it says who asked what"
        } else {
          "Every answer, with what your company asked and acknowledged"
        }
      }
      on.click={await download()}
    >
      <Icon name={icons.download}/>"Download record"
    </button>
  }
  if tender.stage is :open and is_buyer {
    <a class="button primary" href="/publish/{tender.id}">
      <Icon name={icons.megaphone}/>"Publish an answer"
    </a>
  } else if tender.stage is :open and current_section() is :answers {
    <a class="button" href="/tenders/{tender.id}/questions">
      <Icon name={icons.lock}/>"Ask a question"
    </a>
  }
}

type Section = answers | documents | questions | bidders

fn current_section() -> Section {
  Section.from_name(router.segments().get(2) else "") else :answers
}

view SectionTabs(tender: Overview, is_buyer: Bool) {
  <tabs.Tabs
    id="sections"
    aria-label="Sections"
    items={Section.all.filter(section => is_buyer or section is not :bidders)}
    selected={current_section()}
    on.select={router.push("/tenders/{tender.id}/{value.name}")}
  >
    view label(section) {
      match section {
        :answers => "Answers"
        :documents => "Documents"
        :questions => {
          if is_buyer { "Questions" } else { "Your questions" }
          if tender.waiting_count > 0 {
            <span class="badge warning">"{tender.waiting_count}"</span>
          }
        }
        :bidders => "Bidders"
      }
    }
  </tabs.Tabs>
}

pub view StageBadge(stage: Stage) {
  match stage {
    :open => <span class="badge success stage">"Open"</span>
    :draft => <span class="badge stage">"Draft"</span>
    :closed => <span class="badge stage"><Icon name={icons.lock}/>"Closed"</span>
  }
}

view About(tender: Overview) {
  if not tender.terms.description.is_blank() {
    <section class="card stack">
      <h2 class="eyebrow">"About this tender"</h2>
      <p class="written">{tender.terms.description}</p>
    </section>
  }
}
