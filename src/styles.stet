// The gown styles, which the cutter lists and brides choose from.
import calls { Edit }
import unicode
import server/backend { Tx, User }
import ../share/chart { Chart, ChartSize, SizeName, Sizes }
import ../share/style { Design }
import ./access
import ./gown
import ./notices
import ./state { State, Style }

pub data ListedStyle { key id: Text, design: Design, is_retired: Bool }

fn ListedStyle.new(id: Str, style: Style) -> ListedStyle {
  ListedStyle { id, design: style.design, is_retired: style.is_retired }
}

export query list(user: User, db: State) -> List<ListedStyle> {
  var styles = List<ListedStyle>()
  for row in db.styles.all() { styles.push(ListedStyle(row.key(), row.value())) }

  styles.retain(style => not style.is_retired or access.is_staff(user))
  styles.sorted_by(style => (style.is_retired, unicode.name_key(style.design.name)))
}

// A bride may open a retired style too, since she may have ordered it.
export query one(_user: User, db: State, id: Text) -> ListedStyle { ListedStyle(id, find(db, id)) }

export mutation add(user: User, edit db: State, edit tx: Tx, design: Design) -> Text {
  access.check_can_cut(user)
  id = tx.new_id()
  check_name_is_free(db, id, design.name)
  db.styles.insert(id, Style(design))
  id
}

export mutation update(
  user: User,
  edit db: State,
  edit tx: Tx,
  id: Text,
  design: Edit<Design>,
) -> Design {
  access.check_can_cut(user)
  saved = find(db, id)
  var edited = design.over(saved.design)
  edited.chart.sizes = with_saved_spellings(edited.chart.sizes, saved.design.chart.sizes)
  check_name_is_free(db, id, edited.name)
  tell_brides_put_on_hold(db, user, edit tx, id, edited.chart)
  db.styles.put(id, Style { ..saved, design: edited })
  edited
}

// A bride can't see a stray space, so that doesn't rename her size and put her gown on hold.
fn with_saved_spellings(typed: [ChartSize], saved: [ChartSize]) -> Sizes {
  Sizes.of(typed.map(row => ChartSize { ..row, name: saved_spelling(row.name, saved) }))
    else fail calls.invalid("Two sizes' names differ only in their spaces.")
}

fn saved_spelling(name: SizeName, saved: [ChartSize]) -> SizeName {
  if saved.any(row => row.name == name) { return name }
  saved.first_where(row => unicode.words(row.name) == unicode.words(name))?.name else name
}

// Call this before the new chart is saved.
fn tell_brides_put_on_hold(db: State, user: User, edit tx: Tx, style_id: Str, new_chart: Chart) {
  // So nothing in an order can stop the edit.
  claim never fails

  for id in access.order_ids(db, user) {
    found = gown.find(db, user, id)
    if found.order.style_id != style_id or found.status() is not :confirmed { continue }
    if found.order.status(new_chart) is :to_reconfirm {
      notices.add(edit tx, found.bride_id, found.id, :chart_changed)
    }
  }
}

export mutation set_retired(user: User, edit db: State, id: Text, is_retired: Bool) {
  access.check_can_cut(user)
  db.styles.put(id, Style { ..find(db, id), is_retired })
}

pub fn find(db: State, id: Str) -> Style {
  db.styles.get(id) else fail calls.not_found("There's no such style.")
}

fn check_name_is_free(db: State, id: Str, name: Str) {
  for row in db.styles.all() {
    if row.key() != id and unicode.name_key(row.value().design.name) == unicode.name_key(name) {
      fail calls.invalid("Another style has that name.", field: "design.name")
    }
  }
}
