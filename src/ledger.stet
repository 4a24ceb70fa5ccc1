// All that's kept between runs. It's saved as one file, so the counts always match the place that
// has been reached in each site's events.
import json { Json }
import ./catalog { count_of }
import ./offers { Listing, offered }
import ./stock { Stock }
import ./storefront { EventNumber }

// A site's own name, and the last of its events that has been counted.
pub data Feed { store: Text, last_event: EventNumber }

pub data Ledger {
  feeds: [Feed; 2],  // in the order of Site
  stock: Stock,
  listings: List<Listing>,
}

pub Ledger is Json { is_saved = true }

// Whether this quantity is set aside for the listing, and the stock covers every offer of its
// items.
pub spec fn Ledger.has_room_for(self, listing: Listing, quantity: Int) -> Bool {
  quantity <= listing.ceiling
    and (any kept in @listings { identical(kept, listing) })
    and every item, _ in listing.parts { offered(@listings, item) <= count_of(@stock.counts, item) }
}
