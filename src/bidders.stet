// The suppliers who are invited to a tender. Only buyers may know who they are.
import calls { Seen }
import fields
import server/backend { Staff, Tx, User }
import ../share/confirming
import ./access
import ./acknowledgments { Receipt }
import ./documents { Version }
import ./notices
import ./roles { Role }
import ./state { Document, State, database }
import ./tenders { Terms }
import ./versions { Entry }
import ./wording_check { Match }

// `missing_count` is how many material answers it hasn't acknowledged.
pub data Bidder { key id: Text, name: Text, missing_count: Int, receipts: List<Receipt> }
pub Bidder is fields.Fields

export query list(buyer: Staff, db: State, tender_id: Text) -> List<Bidder> {
  claim if buyer.role >= Role.buyer.rank() and db.tenders.row(tender_id) is not none {
    succeeds and is_permutation(result.map(bidder => bidder.id), db.invited_to(tender_id))
  }

  claim if succeeds {
    every bidder in result {
      bidder.missing_count == db.unacknowledged(tender_id, bidder.id).size
    }
  }

  // The page says "Up to date" for a count of 0.
  claim if succeeds {
    every bidder in result {
      (bidder.missing_count == 0) == db.is_up_to_date(tender_id, bidder.id)
    }
  }

  user = User.of_staff(buyer)
  access.bidders(db, user, tender_id).map(((id, name)) => Bidder {
    id,
    name,
    missing_count: db.unacknowledged(tender_id, id).size,
    receipts: acknowledgments.receipts(db, user, [], tender_id, id),
  })
}

// What a buyer is shown before an invitation goes out. `documents` has every version.
pub data Review { matches: List<Match>, documents: List<Version> }

export query review(buyer: Staff, tender_id: Text, supplier_ids: List<Text>) -> Review {
  (db, user) = (database.state(), User.of_staff(buyer))
  Review {
    matches: wording_check.of_invitation(db, database.members(), user, tender_id, supplier_ids),
    documents: documents.list(user, db, tender_id),
  }
}

// The first invitation fixes the terms, so they have to be the ones that the buyer was looking at.
// `accepted` and `version_ids` are what they've confirmed.
export mutation invite(
  buyer: Staff,
  edit db: State,
  edit tx: Tx,
  tender_id: Text,
  seen: Seen<Terms>,
  accepted: List<Match>,
  version_ids: List<Text>,
  supplier_ids: List<Text>,
) {
  claim if succeeds {
    wording_check.of_invitation(
      old db,
      old tx.members,
      User.of_staff(buyer),
      tender_id,
      supplier_ids,
    ) returns matches and every found in matches { accepted.has(found) }
  }

  // The newcomers get just the versions that the buyer confirmed.
  claim if succeeds {
    every id: Text {
      version_ids.has(id)
        == any version: Document { version.id == id and db.has_version(tender_id, version) }
    }
  }

  user = User.of_staff(buyer)
  seen.check_unchanged(Terms(access.tender(db, user, tender_id)))
  tenders.check_not_closed(db, user, tender_id, tx.now)
  if supplier_ids.is_empty() { fail calls.invalid("Choose a supplier to invite.") }
  matches = wording_check.of_invitation(db, tx.members, user, tender_id, supplier_ids)
  wording_check.check_accepted(matches, accepted)
  check_confirmed(access.documents(db, user, tender_id), version_ids)
  for supplier_id in supplier_ids {
    invariant every key: (Text, Text) {
      (key.0 == tender_id and db.suppliers.has(key.1) and db.invitations.row(key) == tx.now)
        or db.invitations.row(key) == (old db).invitations.row(key)
    }

    if not db.suppliers.has(supplier_id) { fail calls.not_found("There's no such supplier.") }
    if db.invitations.has((tender_id, supplier_id)) { continue }
    db.invitations.insert((tender_id, supplier_id), tx.now)
    notices.announce_invitation(db, edit tx, tender_id, supplier_id)
  }
}

// Each upload has an id of its own, so this notices a different file with the same name and size.
fn check_confirmed(history: [Entry], version_ids: [Text]) {
  claim succeeds == every id: Text {
    version_ids.has(id) == any entry in history { entry.document.id == id }
  }

  if Set.of(history.map(entry => entry.document.id)) != Set.of(version_ids) {
    fail calls.invalid("The documents have changed. Check them first.")
      .with_code(confirming.ask_again)
  }
}
