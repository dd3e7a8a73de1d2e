// An order as a list shows it, and the queues that the staff work from.
import time
import server/backend { User }
import ../share/chart { Measurements }
import ../share/pricing { Money }
import ../share/rounds
import ../share/rounds { Round }
import ../share/style { Look }
import ./access
import ./account
import ./gown
import ./gown { Gown, Terms }
import ./order { Status }
import ./quotes { Quote }
import ./state { State }

// `total` is the price in its terms, plus each round that its bride has approved. Once a gown is
// cut, `fits` is what it fits now.
pub data Summary {
  key id: Text,
  bride: Text,
  email: Text,
  style: Text,
  look: Look,
  wedding: time.Date,
  terms: Terms,
  total: Money?,
  fits: Measurements?,
}

pub fn Summary.new(db: State, of: Gown) -> Summary {
  terms = of.terms()
  total = terms.quote.map(quote => rounds.total(quote.price.total, of.order.rounds))
  Summary {
    id: of.id,
    bride: account.name_of(db, of.bride_id),
    email: of.order.email,
    style: of.design.name,
    look: of.look,
    wedding: of.order.wedding,
    terms,
    total,
    fits: of.order.fits(),
  }
}

// Every order that `user` may see, in the order that they were placed.
pub fn all(db: State, user: User) -> List<Summary> {
  claim succeeds and every it in result { is_as_saved(db, it) }
  claim succeeds and result.map(it => it.id) == access.order_ids(db, user)
  claim succeeds and are_as_placed(result)
  claim succeeds
    and if user.role > 0 {
      every id: Text {
        if gown.saved(db, id) is not none { lists(result, id) }
      }
    }

  access.order_ids(db, user).map(id => Summary(db, gown.find(db, user, id)))
}

// The sort is stable, so gowns for the same day stay in the order that they were placed.
pub fn queue(listed: [Summary], statuses: [Status]) -> List<Summary> {
  // A queue has each order with one of those statuses, and no other, soonest wedding first.
  claim is_permutation(result, listed.filter(it => statuses.has(it.terms.status)))
  claim every i in 1..result.size {
    result[i - 1].wedding.day_number() <= result[i].wedding.day_number()
  }

  // Gowns for the same day keep their order.
  claim if are_as_placed(listed) { is_in_turn(result) }

  listed.filter(it => statuses.has(it.terms.status)).sorted_by(it => it.wedding.day_number())
}

// ## What the claims mean

// Whether `listed` has each saved order with one of these statuses once, and no other, in turn.
pub spec fn is_queue_of(db: State, listed: [Summary], statuses: [Status]) -> Bool {
  is_in_turn(listed)
    and every it in listed { is_as_saved(db, it) and statuses.has(it.terms.status) }
    and every id: Text {
      if gown.saved(db, id) is some(found) and statuses.has(found.status()) { lists(listed, id) }
    }
}

// The prover uses this wherever a query makes a queue from every order.
proof fn makes_a_queue(db: State, listed: [Summary], statuses: [Status], queued: [Summary]) {
  about is_queue_of(db, queued, statuses), are_as_placed(listed)

  require every it in listed { is_as_saved(db, it) }
  require every id: Text {
    if gown.saved(db, id) is not none { lists(listed, id) }
  }

  require is_permutation(queued, listed.filter(it => statuses.has(it.terms.status)))
  require is_in_turn(queued)

  claim is_queue_of(db, queued, statuses)
}

spec fn lists(listed: [Summary], id: Str) -> Bool {
  any it in listed { it.id == id }
}

// An order's id sorts after those of earlier orders.
spec fn are_as_placed(listed: [Summary]) -> Bool {
  every j in 0..listed.size {
    every i in 0..j { listed[i].id < listed[j].id }
  }
}

pub spec fn is_as_saved(db: State, shown: Summary) -> Bool {
  gown.saved(db, shown.id) is some(found)
    and shown.bride == (db.names.row(found.bride_id) else "")
    and shown.email == found.order.email
    and shown.style == found.design.name
    and shown.look == found.look
    and shown.wedding == found.order.wedding
    and shown.terms.id == shown.id
    and gown.is_current(db, shown.terms)
    and is_total(shown.total, shown.terms.quote, found.order.rounds)
    and shown.fits == found.order.fits()
}

spec fn is_total(shown: Money?, quote: Quote?, approved: [Round]) -> Bool {
  price = quote?.price else return shown is none
  shown?.units == price.total.units + approved.sum(round => round.charge.units)
}

// The soonest wedding is first, and of two on the same day, the order that was placed first.
spec fn is_in_turn(listed: [Summary]) -> Bool {
  every j in 0..listed.size {
    every i in 0..j {
      listed[i].wedding < listed[j].wedding
        or (listed[i].wedding == listed[j].wedding and listed[i].id < listed[j].id)
    }
  }
}
