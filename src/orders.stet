// The routes for the order.
import server/db
import server/http { SignedIn }
import server/verbs { Verbs }
import ./inventory
import ./order { Order }

pub fn add_routes(edit router: http.Router<Text>) { router.read("GET /order", draft) }

fn draft(user: SignedIn<Text>, request: http.Request) -> Order {
  stock = db.snapshot(tx => inventory.load(user, edit tx))
  request.compute(() => order.build(stock))
}
