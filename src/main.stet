// Starts the server, which embeds the built page. Its settings are HOST, PORT, HOSTS, DATA,
// STET_BEHIND_PROXY, ADMIN_EMAIL, ADMIN_PASSWORD and those in mail_settings.stet.

import cores
import settings
import system
import server/backend
import server/built_page
import server/compression
import server/config
import server/earlier_pages
import server/http
import server/private_rows
import server/saved_state
import ./access
import ./people
import ./publishing
import ./routes
import ./secrecy  // so that it's proved with the program
import ./seeking
import ./state { database }

// Only these functions can look inside a private row.
claim never uses private_rows.read_as except [
  access.own,
  access.route_so_far,
  access.versions_so_far,
  access.heading,
  access.is_next_number,
  state.State.rules,
  state.State.invariants,
]

// Any other way to test a number would let a seeker guess without a pause.
claim never uses access.is_next_number except [seeking.try_number]

// Nothing else moves a walk, and the claims of these two say exactly when they do.
claim never uses state.State.save_walk except [seeking.start, seeking.try_number]

// The same goes for a published course.
claim never uses state.State.save_edition except [
  publishing.publish,
  publishing.mark_gone,
  publishing.close_stop,
]

// Nor can another file's route get round those, by trying a number or publishing on its own.
claim never uses seeking.try_number except [seeking.add_routes]
claim never uses publishing.publish except [publishing.add_routes]

fn main() {
  system.private_file_modes()  // so that this machine's other users can't read what it saves
  host = settings.host("HOST") else "127.0.0.1"
  port = settings.port("PORT") else 8080
  routes.config().validate(host)  // so that a bad setting stops it before it upgrades the data
  var page = built_page.load()
  with saved_state.Store = database.open(state.store_options) {
    // After a deploy, a returning visitor then downloads only what has changed in the scripts.
    earlier_pages.remember(edit page, database.upload_folder().path)
    people.add_first_admin()

    // Up to four cores serve requests. They share what's provided above, and each has its own
    // copy of anything that's created inside this call (stet doc SERVICE.cores).
    cores.each(config.core_count(port), _ => {
      http.serve(
        host,
        port,
        routes.config(),
        routes.identify,
        backend.error_response,
        store: database.upkeep(),
        router => {
          routes.add(edit router)

          router.public_page("GET /*", page)
          router.health("/healthz", () => true)
        },
        order: compression.Gzipped(),
      )
    })
  }
}
