// Tries the built server, on real sockets and files. PROGRAM is its path, and URL its address.
import exec
import json { Json }
import settings
import tasks
import unix
import web

data Login is Json { name: Text, password: Text }
data Joined is Json { token: Text }
data Rig is Json { name: Text, margin: Int? = none }
data Entry { from: Text, to: Text }
data Logbook is Json { entries: List<Entry> }

// As many steps as a route may have, each across the whole map.
fn longest_route(margin: Str) -> Text {
  steps =
    List.filled_by(100, i => if i % 2 == 0 { `{"go":"port_ansel"}` } else { `{"go":"cinder_bay"}` })
  `{"route":[` + steps.join(",") + `],"margin":` + margin + "}"
}

// Starts the server, and waits until it says that it's ready.
fn start() -> exec.Child {
  program = settings.program("PROGRAM") else panic("PROGRAM isn't set")
  options = exec.Start {
    output: :pipe,
    error: :inherit,
    settings: [exec.EnvVar { name: "PACE", value: "1440" }],
    overrides: exec.any_environment(),
  }

  :started(server) = exec.start(program, options) else panic("the server didn't start")
  if Exec.stream(server, :output)?.next() is none { panic("the server didn't start") }
  server
}

fn main() {
  url = settings.url("URL") else panic("URL isn't set")
  var api = web.Client { site: web.site(url) }, server = start()
  login = Login { name: "ann", password: "a long password" }
  token = api.post_json<Joined>("/join", json.encode(login)).token
  api.auth = web.bearer_from_secret(copy token, url)
  rig = api.post_json<Rig>("/rig", json.encode(Rig { name: "Mule" }))

  for margin in ["null", "180"] {
    if api.post_json<Logbook>("/rig/forecast", longest_route(margin)).entries.size < 1000 {
      panic("the forecast is cut short")
    }
  }

  _ = api.request("/rig/route", web.Request { method: "PUT", body: :json(longest_route("60")) })

  // The orders are really on the disk, and the game goes on while the server is down.
  _ = exec.stop(server, :kill, 0s)
  _ = tasks.sleep(15s)  // six hours of the game
  server = start()
  _ = tasks.sleep(2s)
  if api.get_json<Rig>("/rig") != Rig { ..rig, margin: 60 } { panic("the rig is lost") }
  [newer, older, ..] =
    api.get_json<Logbook>("/rig/logbook").entries else panic("the rig hasn't moved")
  if older.to != newer.from { panic("the logbook has a gap") }

  // On Windows, :term is a kill.
  stopped = exec.stop(server, :term, 10s)
  if stopped is not :exited(0) and Process.system() is not :windows {
    panic("the server didn't stop cleanly")
  }
}
