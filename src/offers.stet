// What the storefronts have on offer, and how far that may be raised.
//
// A sale takes the same units from a listing as from the stock. So if the listings and the stock
// are taken at the same point in each site's orders, later sales don't change how many units are
// free.
import json { Json }
import ./catalog { Parts, Quantity, add_units, count_of, max_quantity, most_from, units_in }
import ./site { Site }

// One product on one site.
pub type Listing {
  pub readonly site: Site,
  pub readonly sku: Text,
  pub readonly parts: Parts,
  pub readonly version: Int,
  pub readonly quantity: Quantity,  // what the site showed at this version
  // The most that the site may come to offer. It's above `quantity` after a raise that wasn't
  // confirmed, which can still arrive for as long as the version stays the same.
  pub readonly ceiling: Quantity,
  // The site has stopped listing it. That withdraws nothing, since it may come back as it was.
  pub readonly is_missing: Bool = false,
  // At the last division it held more than its share, and its lowering wasn't confirmed.
  pub is_stuck: Bool = false,
  // The shop has run `forget`, so the next reading may show a new listing at an older version.
  pub may_be_relisted: Bool = false,
} where quantity <= ceiling

pub Listing is Json

pub fn Listing.new(
  site: Site,
  sku: Str,
  parts: Parts,
  version: Int,
  quantity: Quantity,
) -> Listing {
  Listing { site, sku, parts, version, quantity, ceiling: quantity }
}

pub fn Listing.is_for(self, site: Site, sku: Str) -> Bool { @site == site and @sku == sku }

// Whether this is the same listing, and still holds as much unless the site has moved it on.
pub spec fn Listing.holds(self, site: Site, sku: Text, version: Int, quantity: Int) -> Bool {
  @site == site
    and @sku == sku
    and (@version > version or (@version == version and @ceiling >= quantity))
}

pub spec fn Listing.keeps(self, earlier: Listing) -> Bool {
  @holds(earlier.site, earlier.sku, earlier.version, earlier.ceiling)
}

pub spec fn all_kept(was: [Listing], now: [Listing]) -> Bool {
  now.size == was.size and every at, listing in now {
    listing.keeps(was[at]) and identical(listing.parts, was[at].parts)
  }
}

pub data OutOfDate { sku: Text }

pub OutOfDate is Shown {
  fn text(self) -> LogLine {
    "its version of {@sku} is older than one that it gave before"
  }
}

// Carries over what was known of a listing that has just been read again.
pub fn Listing.follow(edit self, earlier: Listing) {
  claim fails == (old @version < earlier.version)

  // A raise counts as on offer until the site shows a later version.
  claim if succeeds and @version == earlier.version {
    @ceiling == max(old @ceiling, earlier.ceiling)
  } else {
    @ceiling == old @ceiling
  }

  claim identical(self, Listing { ..old self, ceiling: @ceiling, is_stuck: @is_stuck })

  if @version < earlier.version { fail OutOfDate { sku: @sku } }
  if @version == earlier.version { @ceiling = max(@ceiling, earlier.ceiling) }
  @is_stuck = earlier.is_stuck
}

// What's known of a listing that a reading has left out. `returned` is how many of it have been
// canceled since the last reading, which the site may have put back on offer unseen.
pub fn Listing.as_missing(self, parts: Parts, returned: Int) -> Listing {
  require returned >= 0
  claim result.keeps(self) and result.version == @version
  claim result.ceiling == min(@ceiling + returned, max_quantity)

  Listing {
    ..self,
    parts,
    ceiling: min(@ceiling + returned, max_quantity),
    is_missing: true,
    may_be_relisted: false,
  }
}

pub fn Listing.with_parts(self, parts: Parts) -> Listing { Listing { ..self, parts } }

// For claims: all that `forget` does to a listing that isn't missing.
pub spec fn Listing.as_forgotten(self) -> Listing { Listing { ..self, may_be_relisted: true } }

// Records a write that the site has confirmed. No other write to the old version can succeed now.
pub fn Listing.confirm(edit self, version: Int, quantity: Quantity) {
  proved require version > @version

  self = Listing { ..self, version, quantity, ceiling: quantity }
}

// Whether it may come to offer more than `target`, and so has to be written to.
pub fn Listing.is_above(self, target: Quantity) -> Bool {
  claim result == (@ceiling > target)

  target < @ceiling
}

// What to write so that the listing offers no more than `target`. Writing the same quantity again
// is how a raise that's still on its way is called off.
pub fn Listing.withdrawal(self, target: Quantity) -> Quantity {
  require @is_above(target)
  claim result <= @quantity and result <= target

  min(target, @quantity)
}

// The most units of an item that these listings may be offering, alone and inside bundles.
pub spec fn offered(listings: [Listing], item: Text) -> Int {
  listings.sum(listing => listing.ceiling * units_in(listing.parts, item))
}

// The units of each item that nobody is offering. It's negative where too many are on offer.
pub fn free_units(counts: Map<Text, Int>, listings: [Listing]) -> Map<Text, Int> {
  claim every item: Text {
    count_of(result, item) == count_of(counts, item) - offered(listings, item)
  }

  var free = copy counts
  for listing in listings { add_units(edit free, listing.parts, -listing.ceiling) }
  free
}

// Lifts each listing's ceiling as near to its target as the free units allow, and returns the
// positions of those to raise to their ceilings. That includes any whose last raise wasn't
// confirmed and is within its target, since a write to the same version takes that one's place.
pub fn reserve(
  counts: Map<Text, Int>,
  edit listings: List<Listing>,
  targets: [Quantity],
) -> List<Size> {
  require targets.size == listings.size
  claim listings.size == (old listings).size

  // Nothing that's set aside is released, and nothing more is set aside than the stock has.
  claim every at, listing in listings {
    listing.ceiling >= (old listings)[at].ceiling
      and identical(listing, Listing { ..(old listings)[at], ceiling: listing.ceiling })
  }

  claim every item: Text {
    offered(listings, item) <= max(count_of(counts, item), offered(old listings, item))
  }

  // Each listing gets its target and no more, unless one of its items has run out.
  claim every at, listing in listings {
    listing.ceiling <= max(targets[at], (old listings)[at].ceiling)
      and (listing.ceiling == (old listings)[at].ceiling or result.has(at))
  }

  claim every at, listing in listings {
    listing.ceiling >= targets[at] or any item, units in listing.parts {
      count_of(counts, item) - offered(listings, item) < units
    }
  }

  claim every i in 1..result.size { result[i - 1] < result[i] }
  claim every at in result {
    at < listings.size
      and listings[at].quantity < listings[at].ceiling <= targets[at]
      and every item, _ in listings[at].parts { offered(listings, item) <= count_of(counts, item) }
  }

  var free = free_units(counts, listings), raised = List<Size>()
  for at, target in targets {
    invariant every item: Text {
      count_of(free, item) == count_of(counts, item) - offered(listings, item)
    }

    invariant every done in raised {
      done < at and every item, _ in listings[done].parts { count_of(free, item) >= 0 }
    }

    invariant every done in 0..at {
      listings[done].ceiling >= targets[done]
        or any item, units in listings[done].parts { count_of(free, item) < units }
    }

    edit listing = listings[at]
    extra = min(target - listing.ceiling, most_from(free, listing.parts))
    if extra > 0 {
      listing.ceiling += extra
      add_units(edit free, listing.parts, -extra)
    }

    has_room = listing.parts.all((item, _) => (free.get(item) else 0) >= 0)
    if listing.quantity < listing.ceiling <= target and has_room { raised.push(at) }
  }

  raised
}
