// Starts the server, which embeds the built page. Its settings are HOST, PORT, HOSTS, DATA,
// STET_BEHIND_PROXY, ADMIN_EMAIL, ADMIN_PASSWORD and those in mail_settings.stet.

import cores
import settings
import system
import server/backend
import server/built_page
import server/compression
import server/config
import server/earlier_pages
import server/http
import server/members
import server/private_rows
import server/saved_state
import ./access
import ./catch_up
import ./cutting
import ./decisions
import ./fittings
import ./history
import ./orders
import ./people
import ./privacy
import ./routes
import ./state { database }
import ./styles
import ./try_ons

// No query or mutation can look inside an order without asking access.unlock.
claim never uses private_rows.read_as except [access.unlock, catch_up.all_gowns, state.State.rules]
claim never uses private_rows.Private.read_for_index

// Only these can look inside one at all. Before you list another, add it to privacy.stet.
claim never uses access.unlock except [
  cutting.bench, cutting.mark_cut, cutting.mark_done, cutting.mark_ready,
  fittings.diary, fittings.measure, fittings.confirm, fittings.question,
  history.of_order,
  orders.list, orders.one, orders.place, orders.move_date, orders.cancel, orders.restore,
  styles.update,
  try_ons.record, try_ons.approve, try_ons.decline,
]

// Roles are given in these two places, and each claims that it takes an admin.
claim never uses members.set_role except [people.set_role, people.Invitation.save]

// Any other way to disable an admin would have to withdraw the staff's invitations too.
claim never uses members.disable except [people.set_disabled]

// An account is let back in, or removed, only by these, and each claims who may.
claim never uses members.enable except [people.set_disabled]

claim never uses members.withdraw_invitation except [
  people.withdraw,
  people.withdraw_staff_invitations,
]

claim never uses members.remove_account except [people.withdraw, people.withdraw_staff_invitations]

fn main() {
  system.private_file_modes()  // so that this machine's other users can't read what it saves
  host = settings.host("HOST") else "127.0.0.1"
  port = settings.port("PORT") else 8080
  routes.config().validate(host)  // so that a bad setting stops it before it upgrades the data
  var page = built_page.load()
  with saved_state.Store = database.open(state.store_options) {
    // After a deploy, a returning visitor then downloads only what has changed in the scripts.
    earlier_pages.remember(edit page, database.upload_folder().path)
    people.add_first_admin()
    catch_up.all_gowns()

    // Up to four cores serve requests. They share what's provided above, and each has its own
    // copy of anything that's created inside this call (stet doc SERVICE.cores).
    cores.each(config.core_count(port), _ => {
      http.serve(
        host,
        port,
        routes.config(),
        routes.identify,
        backend.error_response,
        store: database.upkeep(),
        router => {
          routes.add(edit router)

          router.public_page("GET /*", page)
          router.health("/healthz", () => true)
        },
        order: compression.Gzipped(),
      )
    })
  }
}
