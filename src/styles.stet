// The gown styles, which the cutter lists and brides choose from.
import calls { Edit }
import unicode
import server/backend { Tx, User }
import ../share/chart { ChartSize, SizeName, Sizes }
import ../share/style { Design }
import ./access
import ./holds
import ./holds { ChartEdit }
import ./notices
import ./state { State, Style }

pub data ListedStyle { key id: Text, design: Design, is_retired: Bool }

fn ListedStyle.new(id: Str, style: Style) -> ListedStyle {
  ListedStyle { id, design: style.design, is_retired: style.is_retired }
}

export query list(user: User, db: State) -> List<ListedStyle> {
  var styles = List<ListedStyle>()
  for row in db.styles.all() { styles.push(ListedStyle(row.key(), row.value())) }

  styles.retain(style => not style.is_retired or access.is_staff(user))
  styles.sorted_by(style => (style.is_retired, unicode.name_key(style.design.name)))
}

// A bride may open a retired style too, since she may have ordered it.
export query one(_user: User, db: State, id: Text) -> ListedStyle { ListedStyle(id, find(db, id)) }

export mutation add(user: User, edit db: State, edit tx: Tx, design: Design) -> Text {
  access.check_can_cut(user)
  id = tx.new_id()
  check_name_is_free(db, id, design.name)
  db.styles.insert(id, Style(design))
  id
}

export mutation update(
  user: User,
  edit db: State,
  edit tx: Tx,
  id: Text,
  design: Edit<Design>,
) -> Design {
  access.check_can_cut(user)
  saved = find(db, id)
  var edited = design.over(saved.design)
  edited.chart.sizes = with_saved_spellings(edited.chart.sizes, saved.design.chart.sizes)
  check_name_is_free(db, id, edited.name)
  entry_id = tx.new_id()
  chart_edit = ChartEdit {
    style_id: id,
    old_chart: saved.design.chart,
    new_chart: edited.chart,
    at: tx.now,
    by_id: tx.user_id,
    entry_id,
  }

  held = chart_edit.save_holds(user, edit db)
  spec with_holds = db
  db.styles.put(id, Style { ..saved, design: edited })
  proof holds.queues_no_gown(chart_edit, old db, with_holds, db)
  for hold in held {
    notices.add(edit tx, hold.bride_id, hold.order_id, :chart_changed)
  }

  edited
}

// A bride can't see a stray space, so that doesn't rename her size and put her gown on hold.
fn with_saved_spellings(typed: [ChartSize], saved: [ChartSize]) -> Sizes {
  Sizes.of(typed.map(row => ChartSize { ..row, name: saved_spelling(row.name, saved) }))
    else fail calls.invalid("Two sizes' names differ only in their spaces.")
}

fn saved_spelling(name: SizeName, saved: [ChartSize]) -> SizeName {
  if saved.any(row => row.name == name) { return name }
  saved.first_where(row => unicode.words(row.name) == unicode.words(name))?.name else name
}

export mutation set_retired(user: User, edit db: State, id: Text, is_retired: Bool) {
  access.check_can_cut(user)
  db.styles.put(id, Style { ..find(db, id), is_retired })
}

pub fn find(db: State, id: Str) -> Style {
  db.styles.get(id) else fail calls.not_found("There's no such style.")
}

fn check_name_is_free(db: State, id: Str, name: Str) {
  for row in db.styles.all() {
    if row.key() != id and unicode.name_key(row.value().design.name) == unicode.name_key(name) {
      fail calls.invalid("Another style has that name.", field: "design.name")
    }
  }
}
