// Miles Before Parking, a real-time trucking game. game/ has its rules, state.stet has the stored
// data, world.stet plays the stored game, and api/ has the routes. NOTES.md lists what must always
// hold.

import cores
import settings
import system
import server/auth
import server/config
import server/http
import server/jobs
import server/members
import server/rules
import server/saved_state
import ./api/accounts
import ./api/highway
import ./api/history
import ./api/loads
import ./api/rigs
import ./game/luck { Luck }
import ./privacy
import ./state { database }
import ./world

// Whichever route gives an order, it has first caught the game up, in the same change.
claim before world.give_order(_, _, _) inside saved_state.Database.write {
  world.catch_up returned _
}

fn add_routes(edit router: http.Router<Text>) {
  accounts.add_routes(edit router)
  highway.add_routes(edit router)
  history.add_routes(edit router)
  loads.add_routes(edit router)
  rigs.add_routes(edit router)
  router.health("/healthz", () => true)
  router.background(
    () => jobs.when_due(database, s => s.games.times(it => it.next_tick), world.tick)
  )
}

fn sign_in(request: http.SignInRequest) -> auth.SignIn<Text> {
  members.identify_caller(request, database.members())
}

// HOSTS lists the names that the server answers to, DATA is the folder for its data, and PACE is
// how many minutes of the game pass in a real one.
fn main() {
  system.private_file_modes()  // so that this machine's other users can't read what it saves
  host = settings.host("HOST") else "127.0.0.1"
  port = settings.port("PORT") else 8080
  pace = settings.int("PACE", 1, 1440) else 1

  http_config = http.Config { max_body: 65_536 }

  // Check the settings and take the port first, since opening the data may upgrade it or change the
  // game's pace, and that can't be undone.
  http_config.validate(host)
  config.reserve_port(host, port)
  with saved_state.Store = database.open() {
    luck = Luck { seed: Random.below(1 << 62) }
    database.change(rules.no_caller(), (state, tx) => {
      tx.allow_when_full()
      world.open(edit state, tx.now, luck, pace)
    })

    cores.each(config.core_count(port), _ => {
      http.serve(
        host,
        port,
        http_config,
        sign_in,
        http.coded_errors,
        add_routes,
        store: database.upkeep(),
      )
    })
  }
}
