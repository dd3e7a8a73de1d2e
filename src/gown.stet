// An order together with its style, as the queries and mutations work with it.
import calls
import server/backend { Tx, User }
import server/private_rows { Private }
import ../share/chart { Allowances, Chart, Measurements }
import ../share/rounds { Cutting }
import ../share/sizing
import ../share/sizing { Fit }
import ../share/style { Design, Look }
import ./access
import ./access { FoundOrder }
import ./history
import ./history { Happening }
import ./order { Action, Order, Status, TryOn, wrong_step }
import ./quotes { Fitting, Quote }
import ./row_specs { is_row }
import ./state { State, Style }

// `design` is the style as it's listed now, which may no longer have this gown's `look`.
pub data Gown {
  id: Text,
  bride_id: Text,
  order: Order,
  look: Look,
  design: Design,
  first_limits: Allowances,
}

fn Gown.new(db: State, found: FoundOrder) -> Gown {
  Style { design, first_look, first_limits, .. } =
    db.styles.get(found.order.style_id) else panic("a style is never removed")
  look = found.order.look else first_look
  Gown { id: found.id, bride_id: found.bride_id, order: found.order, look, design, first_limits }
}

// A Gown has a copy of its whole chart, so go through a long list of them one at a time.
pub fn find(db: State, user: User, id: Str) -> Gown { Gown(db, access.order(db, user, id)) }

// The gown that's saved under an id, whoever's it is. Only claims can ask this.
pub spec fn saved(db: State, id: Str) -> Gown? {
  stored = try db.orders.row(id)
  order = try stored.read(private_rows.read_as(stored.owner))
  style = try db.styles.row(order.style_id)
  look = order.look else style.first_look
  Gown {
    id,
    bride_id: stored.owner,
    order,
    look,
    design: style.design,
    first_limits: style.first_limits,
  }
}

// Fails, with the reason, unless `user` may do `action` to this gown now.
pub fn find_to(db: State, user: User, id: Str, action: Action) -> Gown {
  gown = find(db, user, id)
  if access.refusal(user, gown.bride_id, action) is some(reason) { fail calls.forbidden(reason) }
  if wrong_step(gown.status(), action) is some(reason) { fail calls.invalid(reason) }
  gown
}

// What `find_to` would allow, so that the page offers just that.
pub fn Gown.actions_for(self, user: User) -> List<Action> {
  status = @status()
  Action.all.filter(action => {
    access.refusal(user, @bride_id, action) is none and wrong_step(status, action) is none
  })
}

pub fn Gown.status(self) -> Status { @order.status(@design.chart) }

pub fn Gown.cutting(self) -> Cutting? { @order.cutting(@first_limits) }

pub fn Gown.save(self, edit db: State, edit tx: Tx, what: Happening) {
  db.orders.put(@id, Private(@bride_id, @order))
  history.record(edit db, edit tx, @id, @bride_id, what)

  // The proofs of `State.rules` are far quicker for knowing this.
  prove db.orders.row(@id) is some(now) and is_row(now, @bride_id, @order)
}

// A decision comes with the terms that its maker was looking at, and is refused if they've changed.
// The status can come back to what it was, so the counts show if the bride has answered since, or
// if the order has been restored.
pub data Terms {
  key id: Text,
  status: Status,
  quote: Quote?,
  answer_count: Int,
  try_on: TryOn? = none,
  restore_count: Int = 0,
}

pub fn Gown.terms(self) -> Terms {
  Terms {
    id: @id,
    status: @status(),
    quote: @order.quote(@design.chart),
    answer_count: @order.answer_count,
    try_on: @order.try_on,
    restore_count: @order.restore_count,
  }
}

// Whether a screen with these terms still shows the gown as it's saved.
pub spec fn is_current(db: State, shown: Terms) -> Bool {
  saved(db, shown.id) is some(found)
    and shown.status == found.order.status(found.design.chart)
    and shown.quote == found.order.quote(found.design.chart)
    and shown.answer_count == found.order.answer_count
    and shown.try_on == found.order.try_on
    and shown.restore_count == found.order.restore_count
}

// Whether `warning` is the bride's latest figures if they differ from those of the try-on that's
// shown, and is otherwise none.
pub spec fn is_newer_figures_warning(db: State, shown: Terms, warning: Measurements?) -> Bool {
  db.orders.row(shown.id) is some(stored) and any latest: Measurements? {
    history.are_her_latest(db, stored.owner, latest)
      and if latest == shown.try_on?.round.body { warning is none } else { warning == latest }
  }
}

// ## What editing a chart does to a gown

pub proof fn editing_a_chart(gown: Gown, chart: Chart, fitting: Fitting) {
  require gown.order.fitting == fitting

  spec order = gown.order.after_edit(gown.design.chart, chart)
  spec edited = Gown { ..gown, order, design: Design { ..gown.design, chart } }
  spec keeps_her_size = is_same_size(
    sizing.suggest(gown.design.chart, fitting.body),
    sizing.suggest(chart, fitting.body),
  )

  // A confirmed gown stays confirmed if she keeps her size, and otherwise goes on hold.
  claim if gown.status() is :confirmed {
    if keeps_her_size { edited.status() is :confirmed } else { edited.status() is :to_reconfirm }
  }

  // No edit takes a gown off hold.
  claim if gown.status() is :to_reconfirm { edited.status() is :to_reconfirm }

  // If she keeps her size, she keeps her price and status, and no open screen goes out of date.
  claim if keeps_her_size { edited.terms() == gown.terms() }
}

// A size is its name and its three figures. This spells them out, so that nothing else that a Fit
// may come to hold can put a gown on hold.
spec fn is_same_size(a: Fit, b: Fit) -> Bool {
  match (a, b) {
    (:standard(one), :standard(other)) => one.name == other.name
      and one.fits.bust == other.fits.bust
      and one.fits.waist == other.fits.waist
      and one.fits.hips == other.fits.hips
    (:custom, :custom) => true
    else => false
  }
}
