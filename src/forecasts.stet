// The economists' reports. Each reads one snapshot of the database, and saves nothing.
import server/db { Tx }
import server/http
import server/verbs { Verbs }
import ./access { Economist }
import ./denominations
import ./history
import ./ledger
import ./life { Life }
import ./wire

pub fn add_routes(edit router: http.Router<Text>) {
  router.query("GET /denominations/:id/life", show_life)
}

fn show_life(economist: Economist, edit tx: Tx, id: Int) -> Life {
  policy = denominations.find(edit tx, id).policy
  circulating = ledger.read_books(edit tx, id).circulating
  past = history.read(edit tx, economist, id, circulating, wire.today())
  life.estimate(past.circulation, past.destroyed, policy.assumed_life_days)
}
