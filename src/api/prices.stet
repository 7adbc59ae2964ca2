// The current price list. A stay has its own copy of what was agreed, so this never changes one.
import error
import server/db { Tx }
import server/http
import server/verbs { Verbs }
import /src/access { Farmer }
import /src/core/money { Prices }
import /src/storage

pub fn add_routes(edit router: http.Router<Text>) {
  router.query("GET /prices", show_prices)
  router.change("PUT /prices", set_prices)
}

fn show_prices(farmer: Farmer, edit tx: Tx) -> Prices {
  error.found(storage.prices(farmer, edit tx))
}

fn set_prices(farmer: Farmer, edit tx: Tx, prices: Prices) -> Prices {
  storage.save_prices(farmer, edit tx, prices)
  prices
}
