// What a supplier has acknowledged, and what it still has to.
import icons { Icon }
import ../../src/acknowledgments { Receipt }
import ../../src/tenders { Overview, Standing }
import ./answer_links
import ./layout { SwissTime }

pub view StandingLabel(standing: Standing) {
  match standing {
    :buyer(up_to_date, invited) => {
      <span
        class="status standing"
        class.success={up_to_date == invited}
        class.warning={up_to_date < invited}
      >
        "{up_to_date} of {invited.with_noun("supplier", "suppliers")} up to date"
      </span>
    }
    :supplier([]) => <span class="status standing success">"All acknowledged"</span>
    :supplier(unacknowledged) => <span class="status standing warning">
      "{unacknowledged.size} not acknowledged"
    </span>
  }
}

// Leads a supplier to each answer that's waiting for it.
pub view Reminder(tender: Overview) {
  :supplier(numbers) = tender.standing else return

  if tender.stage is :open and not numbers.is_empty() {
    <div class="alert warning reminder" role="status">
      <strong>"Please read and acknowledge:"</strong>
      for number in numbers {
        <a href={answer_links.address(tender.id, number)}>"Answer {number}"</a>
      }
    </div>
  }
}

// Goes under a material answer, for a supplier.
pub view Acknowledgment(tender: Overview, number: Int, receipts: List<Receipt>) {
  if receipts.first_where(it => it.number == number) is some(receipt) {
    <span class="success receipt">
      <Icon name={icons.circle_check}/>
      <span>"Acknowledged by {receipt.person} on " <SwissTime at={receipt.at}/></span>
    </span>
  } else if tender.stage is :open {
    <button
      class="primary"
      aria-label="Acknowledge answer {number}"
      on.click={await Server.acknowledgments.add(tender.id, number)}
    >
      "Acknowledge"
    </button>
    <small class="muted">"This could change your bid. Tell the buyer that you've read it."</small>
  } else {
    <span class="warning">"Not acknowledged before the tender closed"</span>
  }
}
