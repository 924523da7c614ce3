// The closing date, and how it came to be that day.
import locale
import time { Date, TimeOfDay }
import ../../share/closing
import ../../share/dates
import ../../src/tenders { Overview }
import ./answer_links

pub view ClosingCard(tender: Overview) {
  <section class="card closing">
    <header>
      <h2 class="eyebrow">
        if tender.stage is :closed { "Bids closed" } else { "Bids close" }
      </h2>
      <p class="closing-date">{dates.long(tender.closing)}</p>
      <small>"At the end of the day, Swiss time"</small>
      if local_deadline(tender.closing) is some(local) { <small>"{local} where you are"</small> }
      if tender.stage is :open { <p class="time-left">{time_left(tender)}</p> }
    </header>
    <div class="stack">
      <Calendar tender={tender}/>
      <History tender={tender}/>
    </div>
  </section>
}

pub fn time_left(tender: Overview) -> Text {
  left = closing.weekdays_left(tender.today, tender.closing)
  if tender.today == tender.closing {
    "Today is the last day"
  } else if left == 0 {
    "Closes this weekend"
  } else {
    "{left.with_noun("weekday", "weekdays")} left after today"
  }
}

// Returns none if the reader's clock shows Swiss time anyway.
fn local_deadline(date: Date) -> Text? {
  deadline = try locale.moment_at(date, try TimeOfDay.of(23, 59, 0), dates.swiss_zone_name)
  if locale.utc_offset(deadline) == locale.utc_offset(deadline, dates.swiss_zone_name) {
    return none
  }

  "{dates.short(try locale.local_date(deadline))}, {locale.moment_time(deadline)}"
}

view History(tender: Overview) {
  <dl class="history">
    <div><dt>"Original date"</dt><dd>{dates.short(tender.terms.original_closing)}</dd></div>
    for (number, date) in moves(tender) key number {
      <div>
        <dt>
          <a href={answer_links.address(tender.id, number)}>"Answer {number}"</a>
          " moved it to"
        </dt>
        <dd>{dates.short(date)}</dd>
      </div>
    }
  </dl>
}

// The number of each answer that moved the date, and where it moved it to.
fn moves(tender: Overview) -> List<(Int, Date)> {
  var date = tender.terms.original_closing, found = List<(Int, Date)>()
  for answer in tender.material {
    moved = closing.closing_date(date, [answer.date])
    if moved != date { found.push((answer.number, moved)) }
    date = moved
  }

  found
}

// Draws the closing week and the two before it, with the five weekdays that follow the latest
// material answer.
view Calendar(tender: Overview) {
  live first = tender.closing.monday().plus_days(-14) else tender.closing.monday()
  live days = List.filled_by(21, offset => @first.plus_days(offset)).filter_map(day => day)
  live months =
    @days.filter(day => day == @first or day.day == 1).map(day => locale.month_name(day.month))
  live latest = tender.material.map(answer => answer.date).max()

  <div class="calendar" role="img" aria-label="The weeks up to {dates.long(tender.closing)}">
    <div class="months">{@months.join(" – ")}</div>
    for name in dates.weekday_names { <b>{name.first_bytes(2)}</b> }
    for day in @days key "{day}" {
      <span
        data-tip={dates.long(day)}
        class.weekend={not closing.is_weekday(day)}
        class.today={day == tender.today}
        class.answered={tender.material.any(answer => answer.date == day)}
        class.counted={is_counted(day, @latest)}
        class.last={day == tender.closing}
      >
        "{day.day}"
      </span>
    }
  </div>
  if @days.any(day => is_counted(day, @latest)) {
    <small class="legend"><span>"Material answer"</span><span>"Five weekdays"</span></small>
  }
}

fn is_counted(day: Date, latest_answer: Date?) -> Bool {
  latest = latest_answer else return false
  closing.is_weekday(day) and latest < day <= closing.five_weekdays_after(latest)
}
