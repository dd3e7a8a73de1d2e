// The gown styles, which the cutter lists and brides choose from.
import server/backend { User }
import ../share/style { Design }
import ./access
import ./state { State }

pub data ListedStyle { key id: Text, design: Design, is_retired: Bool }

export query list(user: User, db: State) -> List<ListedStyle> {
  var styles = List<ListedStyle>()
  for row in db.styles.all() {
    style = row.value()
    if not style.is_retired or access.is_staff(user) {
      styles.push(ListedStyle { id: row.key(), design: style.design, is_retired: style.is_retired })
    }
  }

  styles
}
