// The sync command.
import ./catalog { Catalog }
import ./folder { Folder }
import ./intake
import ./ledger { Ledger }
import ./storefront { Storefront }

pub fn run(stockroom: Folder, goods: Catalog, shops: [Storefront; 2]) -> Ledger {
  var books = stockroom.load()
  uncounted = intake.catch_up(goods, shops, edit books)
  stockroom.save(books)
  for order in uncounted {
    Log.line(
      "stockroom: site {order.site.label} canceled order {order.id} from before `init`. Use `receive` if its goods are in stock."
    )
  }

  books
}
