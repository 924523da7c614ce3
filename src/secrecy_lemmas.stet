// Each of these lists has the same items in both stores, and they're in order, so it's the same
// list.
part of secrecy

proof fn same_answers(a: State, b: State, user: User, own: Str, id: Text) {
  require look_alike(a, b, user, own)
  claim if access.answers(a, user, id) returns x and access.answers(b, user, id) returns y {
    identical(x, y)
  }

  if access.answers(a, user, id) returns x and access.answers(b, user, id) returns y {
    same_members_sorted(x, y, (p, q) => p.number < q.number)
  }
}

proof fn same_questions(a: State, b: State, user: User, own: Str, id: Text) {
  require look_alike(a, b, user, own)
  claim if access.questions(a, user, id) returns x and access.questions(b, user, id) returns y {
    identical(x, y)
  }

  if access.questions(a, user, id) returns x and access.questions(b, user, id) returns y {
    same_members_sorted(x, y, (p, q) => p.id < q.id)
  }
}

proof fn same_acknowledgments(a: State, b: State, user: User, own: Str, id: Text) {
  require look_alike(a, b, user, own)
  claim if access.acknowledgments(a, user, id, own) returns x
      and access.acknowledgments(b, user, id, own) returns y {
    identical(x, y)
  }

  if access.acknowledgments(a, user, id, own) returns x
      and access.acknowledgments(b, user, id, own) returns y {
    same_members_sorted(x, y, (p, q) => p.0.2 < q.0.2)
  }
}

proof fn same_tender_ids(a: State, b: State, user: User, own: Str) {
  require look_alike(a, b, user, own)
  claim if access.tender_ids(a, user) returns x and access.tender_ids(b, user) returns y {
    identical(x, y)
  }

  if access.tender_ids(a, user) returns x and access.tender_ids(b, user) returns y {
    same_members_sorted(x, y, (p, q) => p < q)
  }
}

proof fn same_material(a: State, b: State, user: User, own: Str, id: Text) {
  require look_alike(a, b, user, own), takes_part(a, user, id)
  claim if a.material_numbers(id) returns x and b.material_numbers(id) returns y { identical(x, y) }

  if a.material_numbers(id) returns x and b.material_numbers(id) returns y {
    same_members_sorted(x, y, (p, q) => p < q)
  }
}

proof fn same_unacknowledged(a: State, b: State, user: User, own: Str, id: Text) {
  require look_alike(a, b, user, own), takes_part(a, user, id)
  claim if a.unacknowledged(id, own) returns x and b.unacknowledged(id, own) returns y {
    identical(x, y)
  }

  if a.unacknowledged(id, own) returns x and b.unacknowledged(id, own) returns y {
    same_members_sorted(x, y, (p, q) => p < q)
  }
}

proof fn same_closing_date(a: State, b: State, user: User, own: Str, id: Text) {
  require look_alike(a, b, user, own)
  claim if takes_part(a, user, id)
      and a.closing_date(id) returns x
      and b.closing_date(id) returns y {
    x == y
  }

  if takes_part(a, user, id) and a.closing_date(id) returns x and b.closing_date(id) returns y {
    prove a.is_too_late(id, x) == b.is_too_late(id, x)
    prove a.is_too_late(id, y) == b.is_too_late(id, y)
  }
}

proof fn same_overview(a: State, b: State, user: User, own: Str, now: Now, id: Text) {
  require look_alike(a, b, user, own)
  claim if tenders.overview(user, a, now, id) returns x
      and tenders.overview(user, b, now, id) returns y {
    x == y
  }

  if takes_part(a, user, id) {
    same_answers(a, b, user, own, id)
    same_questions(a, b, user, own, id)
    same_material(a, b, user, own, id)
    same_unacknowledged(a, b, user, own, id)
    same_closing_date(a, b, user, own, id)
  }
}

proof fn same_overviews(a: State, b: State, user: User, own: Str, now: Now) {
  require look_alike(a, b, user, own)
  claim if tenders.overviews(user, a, now) returns x and tenders.overviews(user, b, now) returns y {
    identical(x, y)
  }

  if tenders.overviews(user, a, now) returns x and tenders.overviews(user, b, now) returns y {
    same_tender_ids(a, b, user, own)
    ids = access.tender_ids(a, user)
    prove x.size == y.size
    prove every i in 0..x.size { identical(x[i], y[i]) } by {
      same_overview(a, b, user, own, now, ids[i])
    }
  }
}
