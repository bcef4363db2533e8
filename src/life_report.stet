// The report on how long a denomination's notes last.
import server/db { Tx }
import server/http
import server/verbs { Verbs }
import ./access { Economist }
import ./denominations
import ./history
import ./ledger
import ./life { Life }
import ./wire

pub fn add_routes(edit router: http.Router<access.Login>) {
  router.query("GET /denominations/:id/life", show_life)
}

fn show_life(economist: Economist, edit tx: Tx, id: Int) -> Life {
  policy = denominations.find(edit tx, id).policy
  circulating = ledger.read_books(edit tx, economist, id).circulating
  history.read(edit tx, economist, id, circulating, wire.today()).life(policy.assumed_life_days)
}
