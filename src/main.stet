// Starts the server, which embeds the built page. Its settings are HOST, PORT, HOSTS, DATA,
// STET_BEHIND_PROXY, ADMIN_EMAIL, ADMIN_PASSWORD, CALLS_PER_SECOND and those in mail_settings.stet.

import cores
import settings
import system
import server/backend
import server/built_page
import server/compression
import server/config
import server/earlier_pages
import server/http
import server/private_rows
import server/saved_state
import ./access
import ./driving
import ./people
import ./referee
import ./robots
import ./routes
import ./secrecy  // so that its proofs are part of the program
import ./starting
import ./state { database }
import ./true_order  // for its proofs too

// No other code can open a secret.
claim never uses private_rows.read_as except [
  access.own,
  access.robots_exit,
  access.exit_after_finish,
  access.unseal,
  state.State.rules,
]

// Two of those don't ask who wants to know. So a robot's exit is only opened to drive that robot,
// and the sealed moves only to play their round.
claim never uses access.robots_exit except [robots.take_turns]
claim never uses robots.take_turns except [referee.carry_on]
claim never uses access.unseal except [referee.carry_on]

// There are three ways to learn a secret without opening it: compare it with another, index it, or
// compare it with a guess.
claim never uses state.State.move_rows except [access.own_move, access.unseal, state.State.rules]

claim never uses state.State.exit_rows except [
  access.own_exit,
  access.robots_exit,
  access.exit_after_finish,
  access.unseal,
  state.State.rules,
]

claim never uses private_rows.Private.read_for_index

claim never uses private_rows.Private.new except [
  starting.line_up,
  driving.choose,
  robots.take_turns,
]

fn main() {
  system.private_file_modes()  // so that this machine's other users can't read what it saves
  host = settings.host("HOST") else "127.0.0.1"
  port = settings.port("PORT") else 8080
  routes.config().validate(host)  // so that a bad setting stops it before it upgrades the data
  var page = built_page.load()
  with saved_state.Store = database.open(state.store_options) {
    // After a deploy, a returning visitor then downloads only what has changed in the scripts.
    earlier_pages.remember(edit page, database.upload_folder().path)
    people.add_first_admin()

    // Up to four cores serve requests. They share what's provided above, and each has its own
    // copy of anything that's created inside this call (stet doc SERVICE.cores).
    cores.each(config.core_count(port), _ => {
      http.serve(
        host,
        port,
        routes.config(),
        routes.identify,
        backend.error_response,
        store: database.upkeep(),
        router => {
          routes.add(edit router)

          router.public_page("GET /*", page)
          router.health("/healthz", () => true)
        },
        order: compression.Gzipped(),
      )
    })
  }
}
