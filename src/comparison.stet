// The area manager's comparison of stores.
import error
import json { Json }
import server/db { Tx }
import server/http
import server/row_ids { Id }
import server/verbs { Verbs }
import ./access { AtStore, Login, Manager, Store, Stores }
import ./calendar { Day, Period }
import ./figures { Figures }
import ./items { Item }
import ./ledger
import ./missed { hundredths }
import ./reports

pub fn add_routes(edit router: http.Router<Login>) {
  router.with(http.Options { time_limit: 120s }, group => group.query("GET /comparison", compare))
}

type Percent = Decimal(2)

// A day in `figures` and `open_days` is one item's day. A percent is none if it's a share of
// nothing, or of so little that it's too large to hold.
data Standing {
  id: Id<Stores>,
  name: Text,
  loss_percent: Percent?,    // Of sales, in yen.
  waste_percent: Percent?,   // Of the units that were sold or discarded.
  missed_percent: Percent?,  // Of the units that were sold or missed.
  open_days: Int,
  figures: Figures,
}

Standing is Json { writes_null = true }

fn percent(part: Int, whole: Int) -> Percent? {
  claim never panics

  if whole == 0 { return none }
  Percent.units(try part.mul_div(100_00, whole, :half_up))
}

fn standing(at: AtStore, edit tx: Tx, period: Period) -> Standing {
  var totals = Figures {}, open_days = 0
  for item in tx.all<Item>("select * from {ledger.items_recorded_in(at, period)}") {
    history = ledger.history(at, edit tx, item, period)
    totals.add(figures.assess(history, period), calendar.whole_day)
    open_days += figures.count_open(history, period)
  }

  Standing {
    id: at.store.id,
    name: at.store.name,
    loss_percent: percent(totals.loss_yen.units, totals.sales_yen * hundredths),
    waste_percent: percent(totals.discarded, totals.sold + totals.discarded),
    missed_percent: percent(totals.missed.units, totals.sold * hundredths + totals.missed.units),
    open_days,
    figures: totals,
  }
}

// A store that sold nothing is the worst if it lost money or had an empty shelf, whose loss may be
// unknown. One with nothing to show comes last.
fn Standing.badness(self) -> Int {
  if @loss_percent is some(share) { return share.units }
  if @figures.loss_yen > 0 or @figures.empty_hours > 0 { Int.max_value() } else { -1 }
}

data Wanted is http.Query { from: Day? = none, to: Day? = none, store: List<Int> = [] }
data Comparison is Json { from: Day, to: Day, stores: List<Standing> }

// Lists the stores that are named, or else all of them, with the worst first.
fn compare(manager: Manager, edit tx: Tx, wanted: Wanted) -> Comparison {
  period = reports.period_of(wanted.from, wanted.to)
  var rows = access.all_stores(manager).read_only()
  if not wanted.store.is_empty() { rows = rows.where("id = any({wanted.store})") }
  found = tx.all<Store>("select * from {rows} order by id")
  if found.size < Set.of(wanted.store).size { fail error.not_found() }

  var standings = List<Standing>()
  for store in found {
    standings.push(standing(access.visit(manager, store), edit tx, period))
  }

  standings.sort_by(store => -store.badness())
  Comparison { from: period.from, to: period.to, stores: standings }
}
