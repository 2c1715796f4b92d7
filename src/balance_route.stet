// The route for a zone's balance.
import error
import server/http { Request }
import server/verbs { Verbs }
import ./access { Supervisor }
import ./balance_reply { BalanceJson }
import ./ids { ZoneId }
import ./requests { Time }
import ./state { database }

pub fn add_routes(edit router: http.Router<Text>) { router.read("GET /zones/:id/balance", show) }

// A query's Bool would also take other words, such as "yes".
type Flag = Text where it == "true" or it == "false", "must be true or false"

data BalanceQuery is http.Query { from: Time, to: Time, provisional: Flag = "false" }

fn show(_: Supervisor, request: Request, id: ZoneId, query: BalanceQuery) -> BalanceJson {
  period = requests.checked_period(query.from, query.to)
  database.read(request, state => {
    if not state.zones.has(id) { fail error.not_found() }
    balance_reply.report(state, id, period, query.provisional == "true")
  })
}
