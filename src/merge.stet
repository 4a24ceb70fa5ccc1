// Merges a new reading of a site's listings with what the ledger knew of them.
import shlex
import system
import ./catalog { Catalog, max_quantity }
import ./offers { Listing }
import ./site { Site }
import ./storefront { Listed, Snapshot, read_number, refusal }

// Whether `now` holds all that the site shows. Only a product that uses no stock is left out.
pub spec fn holds_shown(goods: Catalog, site: Site, shown: [Listed], now: [Listing]) -> Bool {
  every listed in shown {
    goods.is_ignored(listed.sku) or any kept in now { holds_listed(kept, site, listed) }
  }
}

spec fn holds_listed(kept: Listing, site: Site, listed: Listed) -> Bool {
  read_number(listed.version) is some(version)
    and listed.on_offer() is some(quantity)
    and kept.holds(site, listed.sku, version, quantity)
}

// Whether `now` holds all that the site held before, whether or not it's still listed.
pub spec fn holds_earlier(
  goods: Catalog,
  site: Site,
  shown: [Listed],
  earlier: [Listing],
  now: [Listing],
) -> Bool {
  every known in earlier {
    known.site != site
      or known.ceiling == 0
      or goods.is_ignored(known.sku)
      or is_relisted(known, shown)
      or any kept in now { kept.keeps(known) }
  }
}

// Whether `now` has the site's listings of ignored products just as they were.
pub spec fn keeps_ignored(goods: Catalog, site: Site, earlier: [Listing], now: [Listing]) -> Bool {
  every known in earlier {
    known.site != site
      or not goods.is_ignored(known.sku)
      or any kept in now { identical(kept, known) }
  }
}

// It takes both the shop's word and a version that has gone back.
spec fn is_relisted(known: Listing, shown: [Listed]) -> Bool {
  known.may_be_relisted and any listed in shown {
    listed.sku == known.sku
      and read_number(listed.version) is some(version)
      and version < known.version
  }
}

// Whether a listing counts as the items that the catalog gives, or else as those that it did
// before.
pub spec fn has_its_parts(goods: Catalog, earlier: [Listing], listing: Listing) -> Bool {
  if goods.products.get(listing.sku) is some(parts) {
    identical(listing.parts, parts)
  } else {
    any known in earlier {
      known.site == listing.site
        and known.sku == listing.sku
        and identical(known.parts, listing.parts)
    }
  }
}

spec fn is_as_shown(listing: Listing, shown: [Listed]) -> Bool {
  not listing.is_missing and any listed in shown {
    listed.sku == listing.sku
      and read_number(listed.version) == listing.version
      and listed.on_offer() == listing.quantity
  }
}

spec fn is_as_before(listing: Listing, earlier: [Listing]) -> Bool {
  listing.is_missing and any known in earlier {
    known.site == listing.site
      and known.sku == listing.sku
      and known.version == listing.version
      and known.quantity == listing.quantity
  }
}

// A site's listings, along with the earlier ones that are missing from the snapshot, but none of an
// ignored product. `returned` has how many of each product the site's new cancellations gave back.
pub fn listings(
  goods: Catalog,
  site: Site,
  snapshot: Snapshot,
  earlier: [Listing],
  returned: Map<Text, Size>,
) -> List<Listing> {
  proved require snapshot.lists_each_once()
  claim if succeeds { holds_shown(goods, site, snapshot.listings, result) }
  claim if succeeds {
    holds_earlier(goods, site, snapshot.listings, earlier, result)
  }

  claim if succeeds {
    every listing in result { not listing.may_be_relisted }
  }

  claim if succeeds {
    every listing in result {
      listing.site == site and has_its_parts(goods, earlier, listing)
    }
  }

  // A later version frees units, so none is made up.
  claim if succeeds {
    every listing in result {
      is_as_shown(listing, snapshot.listings) or is_as_before(listing, earlier)
    }
  }

  var current = as_shown(goods, site, snapshot)
  for at, known in earlier {
    invariant every sku, listing in current {
      listing.sku == sku
        and listing.site == site
        and has_its_parts(goods, earlier, listing)
        and not listing.may_be_relisted
        and (is_as_shown(listing, snapshot.listings) or is_as_before(listing, earlier))
    }

    invariant has_all(goods, site, snapshot.listings, current)
    invariant every done in earlier[..at] {
      done.site != site
        or done.ceiling == 0
        or goods.is_ignored(done.sku)
        or is_relisted(done, snapshot.listings)
        or (current.get(done.sku) is some(kept) and kept.keeps(done))
    }

    if known.site != site or goods.is_ignored(known.sku) { continue }
    if edit current.get(known.sku) is some(listing) {
      // A product that was deleted and listed again may have started its versions afresh. That's
      // accepted if the old listing was missing and held nothing, or on the shop's word.
      if known.is_missing and known.ceiling == 0 { continue }
      if known.may_be_relisted and not listing.is_missing and listing.version < known.version {
        continue
      }

      listing.follow(known) catch e {
        command = system.unquoted_line(forget_command(snapshot.store, known.sku))
        fail refusal("{e}. If you listed it again, run `{command}`")
      }
    } else {
      parts = goods.products.get(known.sku) else known.parts
      current[known.sku] = known.as_missing(parts, returned.get(known.sku) else 0)
    }
  }

  current.values()
}

// The listings of a site that's down. It may still be selling, so they hold what they did.
pub fn unread(goods: Catalog, site: Site, earlier: [Listing]) -> List<Listing> {
  claim holds_earlier(goods, site, [], earlier, result)
  claim keeps_ignored(goods, site, earlier, result)
  claim every listing in result {
    listing.site == site and has_its_parts(goods, earlier, listing)
  }

  earlier
    .filter(known => known.site == site)
    .map(known => known.with_parts(goods.products.get(known.sku) else known.parts))
}

// As it has to be typed, whatever is in the names.
fn forget_command(site_name: Str, sku: Str) -> Text {
  start = if site_name.starts_with("-") or sku.starts_with("-") { "forget --" } else { "forget" }
  "{start} {shlex.join([site_name, sku])}"
}

spec fn has_all(goods: Catalog, site: Site, shown: [Listed], by_sku: Map<Text, Listing>) -> Bool {
  every listed in shown {
    goods.is_ignored(listed.sku)
      or (by_sku.get(listed.sku) is some(kept) and holds_listed(kept, site, listed))
  }
}

fn as_shown(goods: Catalog, site: Site, snapshot: Snapshot) -> Map<Text, Listing> {
  proved require snapshot.lists_each_once()
  claim if succeeds { has_all(goods, site, snapshot.listings, result) }
  claim if succeeds {
    every sku, listing in result {
      listing.sku == sku
        and listing.site == site
        and has_its_parts(goods, [], listing)
        and not listing.may_be_relisted
        and is_as_shown(listing, snapshot.listings)
    }
  }

  var by_sku = Map<Text, Listing>()
  for listed in snapshot.listings {
    parts = goods.parts_of(listed.sku) else continue
    quantity = listed.on_offer()
      else fail refusal("its listing of {listed.sku} needs a quantity from 0 to {max_quantity}")
    version = read_number(listed.version)
      else fail refusal("its listing of {listed.sku} needs a whole number as its version")
    by_sku[listed.sku] = Listing(site, listed.sku, parts, version, quantity)
  }

  by_sku
}
