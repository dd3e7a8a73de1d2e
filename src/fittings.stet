// A fitter measures a bride.
import calls { Seen }
import server/backend { User }
import ../share/chart { Measurements }
import ./gown
import ./gown { Terms }
import ./quotes { Fitting }
import ./state { State }

export mutation measure(user: User, edit db: State, seen: Seen<Terms>, body: Measurements) {
  var found = gown.find_to(db, user, seen.value.id, :measure)
  seen.check_unchanged(found.terms())
  found.order.fitting = Fitting { number: (found.order.fitting?.number else 0) + 1, body }
  found.save(edit db)
}
