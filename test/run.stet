// Runs the built server with a district of a real size, and checks these things in turn:
// - After a kill, its totals, transfers and customer counts are right, so nothing was lost.
// - A loss is withheld while the moved houses are unread, and is given once they're read.
// - Thousands of new meters are projected rightly, within five times an ordinary balance's time.
// - The largest total that fits in 64 bits is given, and a larger one gets 422.
// - It stops cleanly when it's asked to.
//
// The program's path is in PROGRAM, and its address is in URL.
import exec
import json
import settings
import tasks
import unix
import web

const token = "a-token-for-this-test-only"
const customers = 5000
const moves = 100

// Starts the server, and waits until it says that it's ready.
fn start() -> exec.Child {
  program = settings.program("PROGRAM") else panic("PROGRAM isn't set")
  options = exec.Start {
    output: :pipe,
    error: :inherit,
    env: [
      exec.Variable { name: "SUPERVISOR_TOKENS", value: "sam:{token}" },
      exec.Variable { name: "TECHNICIAN_TOKENS", value: "tess:another-{token}" },
    ],
    overrides: exec.any_environment(),
  }

  :started(server) = exec.start(program, options) else panic("the server didn't start")
  if Exec.stream(server, :output)?.next() is none { panic("the server didn't start") }
  server
}

// Day 0 is 2024-01-01, as in the other tests.
fn day(n: Int) -> Text { "{Moment.from_seconds(1_704_067_200) + 24h * n}" }

fn post(api: web.Client, path: Url, take body: json.Writer) {
  _ = api.post_json<json.RawJson>(path, body.finish())
}

// Adds a meter that counts this many liters over the whole test.
fn add_meter(api: web.Client, id: Str, take pipe: json.Writer, liters: Int) {
  post(api, "/meters", json.object().put("id", id).object("measures", pipe))
  post(api, "/meters/{id}/readings", json.object().put("at", day(0)).put("liters", 0))
  post(api, "/meters/{id}/readings", json.object().put("at", day(moves)).put("liters", liters))
}

fn supply_into(section: Str) -> json.Writer {
  json.object().put("kind", "supply").put("into", section)
}

// The estate changes zone every day, so each of its meters is divided at every move. South has no
// supply, and gets its water through the link. North leaks 1,000 liters a day.
fn add_district(api: web.Client) {
  for zone in ["north", "south"] {
    post(api, "/zones", json.object().put("id", zone).put("name", zone))
  }

  for section in ["trunk", "estate"] {
    post(
      api,
      "/sections",
      json.object().put("id", section).put("name", section).put("zone", "north"),
    )
  }

  for n in 0..moves {
    post(
      api,
      "/sections/estate/moves",
      json.object().put("at", day(n)).put("zone", if n % 2 == 0 { "north" } else { "south" }),
    )
  }

  _ = tasks.map_index(customers, 32, n => {
    add_meter(
      api,
      "house-{n}",
      json.object().put("kind", "customer").put("from", "estate"),
      300 * moves,
    )
  })

  used = 300 * moves * customers
  add_meter(
    api,
    "link",
    json.object().put("kind", "link").put("from", "trunk").put("into", "estate"),
    used,
  )
  for n in 1..moves {
    post(
      api,
      "/meters/link/readings",
      json.object().put("at", day(n)).put("liters", 300 * n * customers),
    )
  }

  add_meter(api, "works", supply_into("trunk"), used + 1000 * moves)
}

data Figure is json.Json { liters: Int }
data Shortfall is json.Json { reason: Text, meters: List<Text> }

data Balance is json.Json {
  incomplete: Shortfall?,
  loss: Figure?,
  customers: Int,
  loss_per_customer_day: Figure?,
  supplied: Figure,
  transferred_in: Figure,
  transferred_out: Figure,
  consumed: Figure,
}

fn Balance.unaccounted(self) -> Int {
  @supplied.liters + @transferred_in.liters - @transferred_out.liters - @consumed.liters
}

fn balance(api: web.Client, zone: Str, from: Int = 0) -> Balance {
  api.get_json<Balance>("/zones/{zone}/balance?from={day(from)}&to={day(moves)}")
}

// Once the houses are read at the estate's last move, south is known to have lost nothing since.
fn check_last_day(api: web.Client) {
  _ = tasks.map_index(customers, 32, n => {
    reading = json.object().put("at", day(moves - 1)).put("liters", 300 * (moves - 1))
    post(api, "/meters/house-{n}/readings", reading)
  })

  south = balance(api, "south", from: moves - 1)
  if south.loss?.liters != 0 { panic("south's loss is wrong") }
  if south.loss_per_customer_day?.liters != 0 { panic("south's rate is wrong") }
}

// 9,223 of the largest readings fit in 64 bits, and one more doesn't.
fn check_largest_total(api: web.Client) {
  largest = 999_999_999_999_999
  post(api, "/zones", json.object().put("id", "sea").put("name", "sea"))
  post(api, "/sections", json.object().put("id", "bay").put("name", "bay").put("zone", "sea"))
  _ = tasks.map_index(9223, 32, n => add_meter(api, "river-{n}", supply_into("bay"), largest))
  if balance(api, "sea").loss?.liters != 9223 * largest { panic("the largest total is wrong") }

  add_meter(api, "rain", supply_into("bay"), largest)
  reply = api.send("/zones/sea/balance?from={day(0)}&to={day(moves)}", web.Request {})
  :response(refusal) = reply else panic("the server didn't answer")
  if refusal.status != 422 or not refusal.full_body().contains(`"error":"too_large"`) {
    panic("a total that's too large wasn't refused")
  }
}

data Provisional is json.Json { status: Text, projected_liters: Int }

// The quickest of three tries, so that a busy machine doesn't decide it.
fn time_to_get(api: web.Client, path: Url) -> Duration {
  var quickest = 1h
  for _ in 0..3 {
    started = Clock.monotonic()
    _ = api.get_json<Provisional>(path)
    quickest = min(quickest, Clock.monotonic() - started)
  }

  quickest
}

// As many new meters as old join the estate, and are read once. Each needs the median of the old.
fn check_new_meters(api: web.Client) {
  _ = tasks.map_index(customers, 32, n => {
    pipe = json.object().put("kind", "customer").put("from", "estate")
    post(api, "/meters", json.object().put("id", "new-{n}").object("measures", pipe))
    post(api, "/meters/new-{n}/readings", json.object().put("at", day(0)).put("liters", 0))
  })

  ordinary: Url = "/zones/south/balance?from={day(moves - 1)}&to={day(moves)}"
  provisional: Url = "/zones/south/balance?from={day(moves - 1)}&to={day(moves)}&provisional=true"
  if api.get_json<Provisional>(provisional)
      != Provisional { status: "provisional", projected_liters: 300 * customers } {
    panic("the new meters' projection is wrong")
  }

  if time_to_get(api, provisional) > time_to_get(api, ordinary) * 5 {
    panic("a provisional balance takes far longer than an ordinary one")
  }
}

fn main() {
  url = settings.url("URL") else panic("URL isn't set")
  api = web.Client { site: web.site(url), auth: web.bearer_from_secret(Text(token), url) }
  var server = start()
  add_district(api)

  _ = exec.stop(server, :kill, 0s)
  server = start()
  (north, south) = (balance(api, "north"), balance(api, "south"))
  if north.unaccounted() != 1000 * moves or south.unaccounted() != 0 { panic("a total is wrong") }

  // No house was read at a move, and their usage could explain north's leak, or hide one in south.
  for zone in [north, south] {
    why = zone.incomplete else panic("both balances should be incomplete")
    if zone.loss is not none or why.reason != "uncertain_transfer" or why.meters.size != customers {
      panic("a loss should wait for the houses' readings")
    }
  }

  transferred = 300 * customers * moves / 2
  if north.transferred_out.liters != transferred or south.transferred_in.liters != transferred {
    panic("the transfer is wrong")
  }

  // The estate's last move took it south.
  if north.customers != 0 or south.customers != customers { panic("a customer count is wrong") }

  check_last_day(api)
  check_new_meters(api)
  check_largest_total(api)

  // On Windows, :term is a kill.
  stopped = exec.stop(server, :term, 10s)
  if stopped is not :exited(0) and Process.system() is not :windows {
    panic("the server didn't stop cleanly")
  }
}
