# District Water Balance Service

This HTTP service helps a water utility find leaks. The utility divides its pipes into *sections*,
and groups those into *zones*. A zone's *balance* compares the water that entered it in a period
with the water that left it or reached customers, and the difference is its *loss*.

Technicians send in meter readings. They also report valve *moves*, each of which shifts a section
and its customers into another zone. The service follows those moves, however late they're reported,
so that water passed between zones isn't mistaken for a leak. Supervisors read the balances, and
open and close leak investigations.

Read "Limits and warnings" below before you act on a balance. NOTES.md has the rules that must
always hold, and the finer points of the routes.

## Running it

Build the server and start it. Each of the two settings lists people as `name:token`, separated by
commas. For real use, choose random tokens of at least 16 bytes.

    stet build
    export SUPERVISOR_TOKENS=sam:sams-example-token TECHNICIAN_TOKENS=tess:tess-example-token
    tmp/main

It listens on 127.0.0.1:8080, unless you set `HOST` or `PORT`. It saves its data in the folder
data/, unless you set `DATA`.

## A first balance

In this example, the meter `works` supplies a trunk main. The trunk feeds Mill Lane through the
meter `tee`, and Mill Lane has one house. Start with no data, and run these commands in another
shell. Sam, the supervisor, enters the network. Tess, the technician, sends the readings and reports
a move.

    sam()  { curl -s -H 'Authorization: Bearer sams-example-token' "127.0.0.1:8080$@"; echo; }
    tess() { curl -s -H 'Authorization: Bearer tess-example-token' "127.0.0.1:8080$@"; echo; }

    sam /zones --json '{"id":"north","name":"North"}'
    sam /zones --json '{"id":"south","name":"South"}'
    sam /sections --json '{"id":"trunk","name":"Trunk main","zone":"north"}'
    sam /sections --json '{"id":"mill","name":"Mill Lane","zone":"north"}'
    sam /meters --json '{"id":"works","measures":{"kind":"supply","into":"trunk"}}'
    sam /meters --json '{"id":"tee","measures":{"kind":"link","from":"trunk","into":"mill"}}'
    sam /meters --json '{"id":"house","measures":{"kind":"customer","from":"mill"}}'

    tess /meters/works/readings --json '{"at":"2026-06-01T00:00:00Z","liters":0}'
    tess /meters/works/readings --json '{"at":"2026-06-05T00:00:00Z","liters":1000}'
    tess /meters/tee/readings --json '{"at":"2026-06-01T00:00:00Z","liters":0}'
    tess /meters/tee/readings --json '{"at":"2026-06-05T00:00:00Z","liters":800}'
    tess /meters/house/readings --json '{"at":"2026-06-01T00:00:00Z","liters":0}'
    tess /meters/house/readings --json '{"at":"2026-06-05T00:00:00Z","liters":800}'
    tess /sections/mill/moves --json '{"at":"2026-06-04T00:00:00Z","zone":"south","valve":"V17"}'

    sam '/zones/north/balance?from=2026-06-01T00:00:00Z&to=2026-06-05T00:00:00Z'

The works supplied 1,000 liters and the house used 800, so the network lost 200. For the last of the
four days, Mill Lane was in south, and its water crossed the boundary through the tee. Nobody read
the tee or the house at the move, so the readings don't say which zone lost the water. The reply has
`"status":"incomplete"`, no loss, and
`"incomplete":{"reason":"uncertain_transfer","meters":["house","tee"]}`. Send those readings, and
ask again:

    tess /meters/tee/readings --json '{"at":"2026-06-04T00:00:00Z","liters":600}'
    tess /meters/house/readings --json '{"at":"2026-06-04T00:00:00Z","liters":600}'

    sam '/zones/north/balance?from=2026-06-01T00:00:00Z&to=2026-06-05T00:00:00Z'
    sam '/zones/south/balance?from=2026-06-01T00:00:00Z&to=2026-06-05T00:00:00Z'

North's `transferred_out` and south's `transferred_in` are now both exactly 200 liters, and neither
zone counts them as loss. North has
`"loss":{"liters":200,"is_estimate":false,"least":200,"most":200}`, and south lost 0. Both are
`measured`. The house ended the period in south, so south has `"customers":1` and
`"loss_per_customer_day":{"liters":0,"is_estimate":false,"least":0,"most":0}`, and north has
`"customers":0` and `"loss_per_customer_day":null`.

## Routes

Supervisors may use every route, and technicians may use those marked T.

| Route | | Body or query |
|-|-|-|
| `POST /zones` | | `id`, `name` |
| `POST /sections` | | `id`, `name`, and the `zone` that it's in until its first move |
| `POST /meters`, `PUT /meters/:id` | | `id` (POST only), `measures`, optional `installed_at` and `removed_at` |
| `POST /meters/:id/readings` | T | `at`, `liters` |
| `POST /sections/:id/moves` | T | `at`, `zone`, optional `valve` |
| `DELETE /meters/:id/readings/:at`, `DELETE /sections/:id/moves/:at` | | withdraws a mistake |
| `GET /zones`, `/meters`, `/meters/:id`, `/meters/:id/readings`, `/sections/:id`, `/sections/:id/moves` | T | |
| `GET /sections` | T | optional `zone` and `at`, for a zone's sections at any moment |
| `GET /zones/:id/balance` | | `from`, `to`, optional `provisional` (`true` or `false`) |
| `POST /investigations` | | `zone`, `from`, `to`, `note` |
| `POST /investigations/:id/close` | | `note` |
| `GET /investigations`, `/investigations/:id` | | the list takes `zone` and `status` (`open` or `closed`) |

`measures` has a `kind` and names sections: a `supply` flows `into` one, a `customer` or an `export`
takes `from` one, and a `link` runs `from` one `into` another. A link is a transfer whenever its
sections are in different zones.

**A withdrawal is remembered for good.** If a technician sends the same reading or move again, it
gets 409 with the error `withdrawn`, though a supervisor can still enter it. NOTES.md says what a
retry under an `idempotency-key` gets. A withdrawal that was made before the server began to
remember them blocks nothing.

**To keep one edit from undoing another,** send the `ETag` of `GET /meters/:id` back as the
`If-Match` of the `PUT`. If the meter's description is no longer that one, it gets 412 with the
error `outdated_tag`, and changes nothing. With `If-Match: *`, or without the header, it isn't
checked.

Times are written as in RFC 3339. A time in a body or a query has to be in the years 0000 to 9999 in
UTC, or the request gets 400, with the name of the `field`. A list has `items` and `next`, and takes
`limit` and `cursor`. A refusal has an `error` code and a `message`. `GET /healthz` needs no token.

## Reading a balance

A balance has five totals, and its loss is worked out from them:

    loss = supplied + transferred_in - transferred_out - exported - consumed

Each figure has `liters`, `is_estimate`, and `least` and `most`, which bound what the readings
allow. `meters` has an entry for what each meter counted. The `status` is one of these four:

- `measured`: every figure comes straight from readings.
- `estimated`: a move, or an end of the period, fell between two readings, so their usage was
  divided in proportion to time.
- `provisional`: some customer's use was projected, even if by 0 liters, as described below.
- `incomplete`: `loss` is null, and `incomplete` has the `meters` that need readings and a `reason`.
  With `missing_readings`, some meter's readings don't cover the time that it counts for, and its
  total is null too. With `uncertain_transfer`, the *boundary estimates* leave the loss too much in
  doubt, as below.

A boundary estimate is an estimated entry for a link between zones, or for a meter that moved into
or out of the zone during the period and wasn't read at that move. Letting those range over their
bounds, with every other entry left as it is, gives a lowest and a highest loss.
- A loss above zero is only shown if there's a lowest, and it's at least half of that loss.
- A loss of zero or below is only shown if the highest is zero or below too.

## Loss per customer per day

To compare zones and periods of different sizes, every balance has two more fields.

- `customers` counts the zone's customer meters that are in service at `to`, read or not. One
  installed at that moment counts, and one removed at it doesn't. A valve move at that very moment
  belongs to the next period, so its section's customers still count in the zone that they're
  leaving, though `GET /sections` already lists it in the new one.
- `loss_per_customer_day` is the loss and its bounds, each divided by `customers` and by the
  period's exact length in days of 24 hours, and rounded down, so -33.3 is -34. It's null if `loss`
  is null, if `customers` is 0, or if one of its numbers doesn't fit in 64 bits.

## A provisional balance

With `provisional=true`, a customer's use is projected for up to 364 days after their last reading.
To go on with the example, suppose that the tee is read at both ends of July's first ten days, but
the house is only read at their start:

    tess /meters/house/readings --json '{"at":"2026-07-01T00:00:00Z","liters":6000}'
    tess /meters/tee/readings --json '{"at":"2026-07-01T00:00:00Z","liters":6000}'
    tess /meters/tee/readings --json '{"at":"2026-07-11T00:00:00Z","liters":8500}'

    sam '/zones/south/balance?from=2026-07-01T00:00:00Z&to=2026-07-11T00:00:00Z&provisional=true'

The reply has `"status":"provisional"`, `"projected_liters":2000` and
`"loss":{"liters":500,"is_estimate":true,"least":null,"most":2500}`. With `"customers":1`, that's
`"loss_per_customer_day":{"liters":50,"is_estimate":true,"least":null,"most":250}`. The house's
entry has `"projection":{"basis":"own_average","liters":2000}`, and a null `most`, since nothing
caps it. The basis is the first of these that applies:

| Basis | Its readings span | Its dial advances |
|-|-|-|
| `last_year` | 364 days or more | as it did 364 days earlier |
| `own_average` | 28 days or more | at its average, in whole liters a day |
| `section_median` | less | at the lower median of those averages, over its section's customers |

Any other missing reading still gives `missing_readings`. If a projected meter moved into or out of
the zone in the period, and wasn't read at that move, there's no lowest loss. So the balance is
`uncertain_transfer` unless even the highest is zero or below.

## Limits and warnings

### Any balance

**A pipe with no meter in service is taken to be shut,** even between a meter's removal and its
replacement's installation. Water that passes then can show as a `measured` loss. If the pipe was
open, enter a meter with no readings for that time, which makes the balance incomplete.

**Up to half of a loss that's shown can still be transfer, and the true loss can be larger.** The
rule about boundary estimates only makes sure of the other half.

**`uncertain_transfer` can withhold a real leak,** even one that the readings prove. A boundary
estimate's bounds include any doubt at the period's ends, and can be wider than they need to be.

**An estimate at either end of a period can show a leak that isn't there, or hide one.** Unless it's
a boundary estimate, its doubt only shows in the loss's `least` and `most`.

**Usage is divided over a gap of any length, so a mistyped year can give an estimated leak.** If a
house's reading for the start of a period is dated ten years too early, its use is spread over those
years. The balance is then `estimated` instead of `incomplete`, and nearly all of that use is loss.

**Rounding can look like a leak in a period of hours or less.** Each estimated or projected dial is
rounded down to a whole liter. For 100 houses that use 270 liters a day and leak nothing, the five
minutes after their last reading show a provisional loss of 267 liters per customer per day.

**A customer who was there for only part of the period counts in full or not at all,** going by
where they are at its end. So a zone that gained customers shows too small a loss per customer per
day, and one that lost some shows too large a one.

### Provisional balances

**`own_average` and `section_median` ignore the seasons.** A house that was read in winter is
projected too low for summer, which looks like a leak, and the other way around can hide one.

**`last_year` ignores the seasons too if the readings are sparse.** Last year's use is divided
evenly between its readings, so a house that's read once a year is projected at the same rate all
year.

**A large customer's new meter gets its section's median.** If a factory's meter is replaced on a
street of houses, the factory is projected as a house, and the rest of its use looks like a leak.

**Removed and stuck meters count in that median.** A meter that was replaced because it had stopped
can bring the median down to 0, and then its replacement is projected to use nothing.

### The data and its size

**Don't replace the data folder while the server runs.** The server doesn't notice, and goes on
saving to the old folder, so whatever it acknowledges from then on is missing after a restart.

**An earlier release refuses the data once anything has been withdrawn,** if it's a release from
before withdrawals were remembered. So take a backup before you upgrade from one, in case you need
to go back.

All rows are kept in memory. With 110,000 meters and 550,000 readings, the server took under 100 MB
and started in a second, and a balance of 100,000 meters took a second. A balance also takes about
2.5 s for each million pairs of a meter and a move of its section in the period, and gets 504
after 30 s. A provisional balance of 20,000 meters, half of them new, took 0.16 s, and an ordinary
one 0.09 s.

## What's proved, and what's tested

A proof covers every case that its claim describes, and a test covers only those that it tries.
`stet prove --thorough` checks the proofs, and `stet test --thorough --scripts` runs the tests.

These are proved of every balance, provisional or not, from the stored rows to the fields of the
reply (see src/guarantees.stet and src/balance_reply.stet):
- Each total covers every meter that counts for the zone, once, for just the moments that it does. A
  section is where its latest move put it. Usage between readings is divided in proportion to time,
  and after a customer's last reading it's projected as above.
- Loss is what entered less what left. Whatever the dials truly did between readings, the true
  totals and the true loss are from `least` to `most`, and those that aren't estimates are exact.
- If a zone's supply, export and customer meters were read (or rightly projected) at the period's
  ends and at any removal, then at least half of any loss that it's shown above zero is real, and if
  it's shown zero or less it lost nothing. That holds however its valves moved, and asks nothing of
  a meter with a boundary estimate. Without those readings, an estimated or provisional loss can
  still show a leak that isn't there, or hide one.
- Over all of the zones, as much is transferred in as out, to the liter, and the other totals add up
  to what they would with no moves. That's if no zone's total is null.
- A move changes nothing in the balance for a period that ended by its moment.
- A balance is incomplete, with no loss, in just the two cases under "Reading a balance". It gives
  the reason, and names every meter that lacks readings, or else every one with a boundary estimate.
- A total is an estimate exactly when one of its meters wasn't read as it started or stopped
  counting. A complete balance is `estimated` exactly when it has such a total and no projection.
- An entry with a figure has a `projection` exactly when it runs past its meter's readings. Then
  it's a customer's, `provisional=true` was given, and the balance is `provisional` or `incomplete`.
- A balance that lacks no readings is the same with `provisional=true` as without.
- `customers` counts just the meters described above, once each. `loss_per_customer_day` is the
  reply's loss divided as above, and is null in just those three cases. It's an estimate exactly
  when the loss is, and is only above zero if the loss is.
- A balance that has been worked out is only refused if one of its numbers is too large for 64 bits,
  and never because of `loss_per_customer_day`.

These are proved of every route (see src/state_rules.stet):
- Only a caller who was signed in as a supervisor opens or closes an investigation, or withdraws or
  changes a stored reading or move. An investigation only changes by being closed, once.
- Every withdrawal is remembered for good, and only a supervisor can store that reading or move
  again. That leaves out withdrawals made by a release that didn't remember them.
- No meter runs backward, or is read while it's out of service.
- Zones, sections and meters are never removed, and sections, moves and meters only name zones and
  sections that exist.

The server also checks those rules on every change, apart from what sections and moves name.

The proofs stop at these points:
- "True" means that meters are accurate and were read correctly, and that water only crosses a
  boundary through a meter. The service can't tell if that's so.
- They take the store's word for what it holds, and in what order. The rules about routes hold from
  an empty store on, and nothing goes back over rows that were saved some other way.
- They're about calls that return. That a balance doesn't panic or run out of time is only tested.

These are only tested:
- Each token gets its own role, and a stranger is refused. Only a supervisor sees balances and
  investigations, adds zones and sections, or adds and changes meters.
- Valid requests are accepted and stored as they were sent, a repeat counts once, and a withdrawal
  takes only the reading or move that it names.
- A technician's report is only refused as `withdrawn` if it repeats one that was.
- A meter's tag changes just when its description does, and a `PUT` with an outdated one changes
  nothing, even in a race.
- A time outside the years 0000 to 9999 is refused, and older data that has one still opens.
- What was acknowledged survives crashes, power loss and simultaneous requests.
- A balance is for the zone, period and `provisional` that were asked for, and `projected_liters`
  adds up over the zones.
- The lists, such as `GET /sections`, have the right items, and replies have the right JSON and
  status codes.

The tests also enter generated towns through the routes, and compare their balances with a
step-by-step model.
