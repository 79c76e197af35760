// Starts the server, which embeds the built page. Its settings are HOST, PORT, HOSTS, DATA,
// STET_BEHIND_PROXY, ADMIN_EMAIL, ADMIN_PASSWORD and those in mail_settings.stet.

import cores
import settings
import system
import server/backend
import server/built_page
import server/compression
import server/config
import server/earlier_pages
import server/http
import server/members
import server/password_reset
import server/private_rows
import server/saved_state
import ./access
import ./account
import ./decisions
import ./people
import ./privacy
import ./routes
import ./state { database }

// Apart from the rules, only access.unseal can look inside a row that has prices in it, and it only
// does for a manager.
claim never uses private_rows.read_as except [access.unseal, state.State.rules]

// Only these functions add an account or enable one, and each has a claim about who may use it.
// package.stet rules out the library's other ways, apart from the admin in the server's settings.
claim never uses password_reset.invite except [people.Invitation.save]
claim never uses members.enable except [people.set_disabled]

// Nobody joins by themselves.
claim never uses backend.sign_up_with_code

fn main() { serve(routes.config()) }

// A test can pass lower limits on each request, which a small mill is enough to reach.
fn serve(http_config: http.Config) {
  system.private_file_modes()  // so that this machine's other users can't read what it saves
  host = settings.host("HOST") else "127.0.0.1"
  port = settings.port("PORT") else 8080
  http_config.validate(host)  // so that a bad setting stops it before it upgrades the data
  var page = built_page.load()
  with saved_state.Store = database.open(state.store_options) {
    // After a deploy, a returning visitor then downloads only what has changed in the scripts.
    earlier_pages.remember(edit page, database.upload_folder().path)
    people.add_first_admin()

    // Up to four cores serve requests. They share what's provided above, and each has its own
    // copy of anything that's created inside this call (stet doc SERVICE.cores).
    cores.each(config.core_count(port), _ => {
      http.serve(
        host,
        port,
        http_config,
        routes.identify,
        backend.error_response,
        store: database.upkeep(),
        router => {
          routes.add(edit router)

          router.public_page("GET /*", page)
          router.health("/healthz", () => true)
        },
        order: compression.Gzipped(),
      )
    })
  }
}
