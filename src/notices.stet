// Who hears each piece of news about a tender. A notice is queued in the change that causes it, so
// a crash can't leave anyone out. letters.stet words it, and delivery.stet sends it.
import json { Json }
import server/backend { Tx }
import server/jobs
import ./roles { Role }
import ./state { State }

pub type News = invited | asked | answered(number: Int) | catching_up

pub data Notice { user_id: Text, tender_id: Text, news: News }
Notice is Json { is_saved = true }

pub data Notices {}

pub Notices is jobs.Queue {
  name = "notices"
  Value = Notice
}

pub fn announce_invitation(db: State, edit tx: Tx, tender_id: Str, supplier_id: Str) {
  queue(edit tx, db.contacts_of(supplier_id), tender_id, :invited)
}

pub fn announce_question(edit tx: Tx, tender_id: Str) {
  buyers = tx.members.list().items.filter(member => member.role >= Role.buyer.rank())
  queue(edit tx, buyers.map(buyer => buyer.id), tender_id, :asked)
}

pub fn announce_answer(db: State, edit tx: Tx, tender_id: Str, number: Int) {
  queue(edit tx, bidders_contacts(db, tender_id), tender_id, :answered(number))
}

// For a contact who has just joined or been enabled again, and so may have missed some mail.
pub fn catch_up(db: State, edit tx: Tx, user_id: Str) {
  for tender_id in open_tenders(db, user_id, tx.now) {
    queue(edit tx, [user_id], tender_id, :catching_up)
  }
}

fn open_tenders(db: State, user_id: Str, now: Moment) -> List<Text> {
  claim every id: Text {
    result.has(id)
      == (db.tenders.row(id) is not none
        and works_for_bidder(db, id, user_id)
        and not db.has_closed(id, now))
  }

  supplier_id = db.contacts.get(user_id) else return []
  tender_ids = db.tenders.all().keys()
  tender_ids.filter(id => db.invitations.has((id, supplier_id)) and not db.has_closed(id, now))
}

fn bidders_contacts(db: State, tender_id: Str) -> List<Text> {
  claim every id in result { works_for_bidder(db, tender_id, id) }
  claim every id: Text {
    if works_for_bidder(db, tender_id, id) { result.has(id) }
  }

  db.invited_to(tender_id).flat_map(supplier_id => db.contacts_of(supplier_id))
}

spec fn works_for_bidder(db: State, tender_id: Str, user_id: Str) -> Bool {
  db.contacts.row(user_id) is some(own) and db.invitations.row((tender_id, own)) is not none
}

fn queue(edit tx: Tx, user_ids: [Text], tender_id: Str, news: News) {
  for user_id in user_ids {
    Notices {}.add(edit tx, user_id, Notice { user_id, tender_id, news })
  }
}
