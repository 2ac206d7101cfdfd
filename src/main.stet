// Starts the server, which embeds the built page. Its settings are HOST, PORT, HOSTS, DATA,
// STET_BEHIND_PROXY, ADMIN_EMAIL, ADMIN_PASSWORD and those in mail_settings.stet.

import cores
import settings
import system
import server/backend
import server/built_page
import server/compression
import server/config
import server/earlier_pages
import server/http
import server/members
import server/private_rows
import server/saved_state
import ./access
import ./history
import ./invitations
import ./people
import ./privacy
import ./routes
import ./state { database }
import ./upgrade

// Only access.history can look inside a saved message, and only history.list calls it. This doesn't
// cover a copy of the text that's made as it's sent.
claim never uses private_rows.read_as except [access.history]
claim never uses access.history except [history.list]

// Each of these two claims that it takes an admin to make someone more than a member.
claim never uses members.set_role except [people.NewRole.save, invitations.Invitation.save]

// That one claims that it takes all of the member's listings off the list, withdraws their
// invitations, and keeps `State.disabled` in step.
claim never uses members.disable except [people.DisableOrEnable.save]
claim never uses members.enable except [people.DisableOrEnable.save]

fn main() {
  system.private_file_modes()  // so that this machine's other users can't read what it saves
  host = settings.host("HOST") else "127.0.0.1"
  port = settings.port("PORT") else 8080
  routes.config().validate(host)  // so that a bad setting stops it before it upgrades the data
  var page = built_page.load()
  with saved_state.Store = database.open(state.store_options) {
    // After a deploy, a returning visitor then downloads only what has changed in the scripts.
    earlier_pages.remember(edit page, database.upload_folder().path)
    upgrade.fill_in_older_data()
    people.add_first_admin()

    // Up to four cores serve requests. They share what's provided above, and each has its own
    // copy of anything that's created inside this call (stet doc SERVICE.cores).
    cores.each(config.core_count(port), _ => {
      http.serve(
        host,
        port,
        routes.config(),
        routes.identify,
        backend.error_response,
        store: database.upkeep(),
        router => {
          routes.add(edit router)

          router.public_page("GET /*", page)
          router.health("/healthz", () => true)
        },
        order: compression.Gzipped(),
      )
    })
  }
}
