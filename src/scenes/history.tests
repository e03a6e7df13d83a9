// What a player comes back to, and how they page through it.
import json
import server/scenarios { Reply, TestClient, day, kill, move_clock, start, stored_rows, wait }
import ./helpers {
  first_night, go, laps, late_arrival, race_to_town, route_of, skip, town_or_silos, trucker,
  with_margin, with_server,
}

test "the fourth rig into a lot of three comes back to its logbook, its bills and the story"
    with scenarios {
  with_server(() => {
    players = race_to_town()

    // It all happens while the server is down.
    kill()
    move_clock(6h)
    start([])
    wait(3s)
    expect players.map(player => player.get("/rig/nights").int_at("nights.size")) == [1, 0, 0, 0]

    ann = players[0]
    story = ann.get("/rig/nights").text_at("nights.0.story")
    expect ann.get("/rig/nights").json_at("nights.0.stopped_short") == "false"
    expect story.contains("had gone 1 min earlier") and story.ends_with("a space at Twin Silos.")
    earnings = ann.get("/rig/earnings")
    expect earnings.int_at("balance") == -160
    expect earnings.text_at("payments.0.remark") == "Fuel for 160 miles."

    newest = ann.get("/rig/logbook?limit=3")
    oldest = ann.get("/rig/logbook?cursor={newest.text_at("next")}")
    expect newest.text_at("entries.0.duty") == "driving" and oldest.int_at("entries.size") == 1
    driven = [0, 1, 2].sum(i => newest.int_at("entries.{i}.minutes"))
    expect oldest.int_at("entries.0.minutes") + driven + newest.int_at("current.minutes") == 364
  })
}

test "a player comes back to an account of where their driver stopped short" with scenarios {
  with_server(() => {
    ann = trucker("ann")
    far_and_back = route_of([go("cinder_bay"), go("juniper")])
    _ = ann.put("/rig/route", with_margin(far_and_back, "180"))
    skip(11h)

    nights = ann.get("/rig/nights")
    expect nights.int_at("nights.size") == 1 and nights.json_at("nights.0.stopped_short") == "true"
    expect nights.text_at("nights.0.story").contains("You stopped short with ")
    expect nights.text_at("nights.0.parked") == ann.get("/rig").text_at("doing.from")
  })
}

// Each of a player's lists, and the name of its lines in a reply and in the store.
table Records | lines: Str {
  logbook     | "entries"
  earnings    | "payments"
  nights      | "nights"
}

fn lines_in(page: Reply, list: Records) -> List<Text> {
  List.filled_by(page.int_at("{list.lines}.size"), it => page.json_at("{list.lines}.{it}"))
}

// Follows each reply's `next` to the end of a list, and returns each page's lines. The game goes on
// for `pause` between pages.
fn pages(player: TestClient, list: Records, limit: Int, pause: Duration = 0s) -> List<List<Text>> {
  var found = List<List<Text>>(), cursor = ""
  loop {
    reply = player.get("/rig/{list.name}?limit={limit}&cursor={cursor}")
    found.push(lines_in(reply, list))
    expect found.size <= 50
    cursor = json.parse(reply.body).at("next").opt_text() else return found
    skip(pause)
  }
}

// One field of each of some lines.
fn texts_at(lines: [Text], field: Str) -> List<Text> {
  lines.map(line => json.parse(line).at(field).text())
}

test "a player can page through all of their records, newest first" with scenarios {
  with_server(() => {
    ann = trucker("ann")

    // She finds Marrow City full three times, and on the second night falls back to Twin Silos.
    steps = late_arrival(first_night)
      + late_arrival(first_night + day, town_or_silos)
      + late_arrival(first_night + day * 2)
    _ = ann.put("/rig/route", route_of(steps))
    skip(day * 4)

    earnings = pages(ann, :earnings, 2)
    payments = earnings.flat_map(page => page)
    expect earnings.map(page => page.size) == [2, 2, 2, 1]
    expect texts_at(payments, "kind")
      == ["ticket", "fuel", "fuel", "fuel", "ticket", "fuel", "fuel"]
    expect texts_at(payments, "at").reversed().is_sorted() and Set.of(payments).size == 7
    expect payments.sum(line => json.parse(line).at("amount").int())
      == ann.get("/rig").int_at("balance")

    nights = pages(ann, :nights, 2)
    expect nights.map(page => page.size) == [2, 1]
    expect texts_at(nights.flat_map(page => page), "parked")
      == ["2027-03-04T01:00:00Z", "2027-03-03T01:35:00Z", "2027-03-02T01:00:00Z"]

    // Each line of the logbook ends where the one above it begins, back to the rig's first minute.
    entries = pages(ann, :logbook, 2).flat_map(page => page)
    expect [ann.get("/rig").text_at("doing.from")] + texts_at(entries, "from")
      == texts_at(entries, "to") + ["2027-03-01T09:00:00Z"]
  })
}

test "a page has 50 lines, unless it's asked for with a limit from 1 to 500" with scenarios {
  with_server(() => {
    ann = trucker("ann")
    _ = ann.put("/rig/route", route_of(laps(3)))
    skip(day * 14)
    [whole] = pages(ann, :logbook, 500) else panic("it fits on one page")
    expect 50 < whole.size < 500 and whole.size == stored_rows("entries").size

    first = ann.get("/rig/logbook")
    expect lines_in(first, :logbook) == whole[..50] and not first.text_at("next").is_empty()
    for limit in [0, 501] { expect ann.get("/rig/logbook?limit={limit}").status() == 400 }
  })
}

type Days = Int where 0 <= it <= 5
type Limit = Int where 1 <= it <= 6

test "pages of any size give each line once, though more are written meanwhile" (
  list: Records,
  days: Days,
  limit: Limit,
) with scenarios {
  with_server(() => {
    (ann, bo) = (trucker("ann"), trucker("bo"))
    steps = List.filled_by(8, it => late_arrival(first_night + day * it)).flat_map(night => night)
    for player in [ann, bo] { _ = player.put("/rig/route", route_of(steps)) }

    skip(day * days)
    [whole] = pages(ann, list, 500) else panic("it fits on one page")
    expect whole.size + pages(bo, list, 500)[0].size == stored_rows(list.lines).size

    in_pages = pages(ann, list, limit, pause: 12h)
    expect in_pages.flat_map(page => page) == whole
    expect in_pages.size == max(whole.size.ceil_div(limit), 1)
  })
}
