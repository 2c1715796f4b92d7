// What several routes share: pages of a list, times, and the usual refusals.
import error
import json { Json }
import server/http
import server/store
import ./period { Period }

pub type PageSize = Int where 1 <= it <= 1000
pub data Paging is http.Query { cursor: Text = "", limit: PageSize = 100 }

// `next` is the cursor of the following page.
pub data Listing<T: Owned> { items: List<T>, next: Text? }
pub Listing<T: Json + Owned> is Json { writes_null = true }

pub fn Listing.new(take page: store.Page<T>) -> Listing<T> {
  Listing { items: page.items, next: page.next }
}

const start_of_year_0 = Moment.from_seconds(-62_167_219_200)
const end_of_year_9999 = Moment.from_seconds(253_402_300_800)

// A time in a body or a query, which a reply can give back as RFC 3339. Stored rows and the paths
// that name them take any Moment, since older data may have others.
pub type Time = Moment
  where start_of_year_0 <= it < end_of_year_9999, "must be in the years 0000 to 9999 in UTC"

pub fn id_taken() -> error.Error { error.conflict("that id is in use", code: "id_taken") }

// Refuses a body whose `field` names something that isn't stored.
pub fn check_known(field: Literal, is_known: Bool) {
  if not is_known {
    fail error.with_field(error.new(422, "doesn't exist", code: "unknown_id"), field)
  }
}

pub fn checked_period(from: Moment, to: Moment) -> Period {
  if to <= from {
    fail error.with_field(error.bad_request("must be after `from`"), "to")
  }

  Period { from, to }
}

// How far ahead of the server's clock a technician's may be.
const clock_allowance = 5m

// Readings and moves are reports of what happened, so one in the future is a mistake.
pub fn check_has_happened(at: Moment, now: Moment) {
  if at > now + clock_allowance {
    fail error.with_field(error.new(422, "is in the future", code: "in_future"), "at")
  }
}
