// The stockroom's folder, which holds the shop's catalog.json and this program's ledger.json.
import io
import json
import ./catalog { Catalog }
import ./failure { Failure }
import ./ledger { Ledger }

// Other runs are kept out for as long as this value lives.
pub type Folder { path: Path, _lock: io.Lock }

pub fn open(path: Path) -> Folder {
  claim never uses files except [io.lock]

  lock = io.lock("{path}/", wait: 1m) catch e {
    if e.reason is :busy {
      fail Failure.local("another run is still using the stockroom")
    }

    fail Failure.local("{e}")
  }

  Folder { path, _lock: lock }
}

pub fn Folder.read_catalog(self) -> Catalog {
  source = io.read("{@path}/catalog.json") catch e { fail Failure.local("{e}") }
  catalog.parse(source) catch e { fail Failure.local("catalog.json: {e}") }
}

// A ledger that's missing or damaged is never taken for an empty one, which would lose orders.
pub fn Folder.load(self) -> Ledger {
  claim if succeeds {
    last io.read(_, _) returned contents
      and json.decode_saved<Ledger>(contents) returns read
      and identical(read, result)
  }

  source = io.read("{@path}/ledger.json") catch e {
    if e.reason is :missing {
      fail Failure.local("there's no ledger.json, so run `init` first")
    }

    fail Failure.local("{e}")
  }

  books = json.decode_saved<Ledger>(source) catch e { fail Failure.local("ledger.json: {e}") }
  for item, _ in books.stock.counts {
    if not books.stock.is_in_range(item) {
      fail Failure.local("ledger.json: the count of {item} is out of range")
    }
  }

  books
}

pub fn Folder.create(self, ledger: Ledger) {
  // It never replaces a ledger, which would lose the count and what's held.
  claim never uses files except [io.save_new]
  claim if succeeds { io.save_new returned _ }
  claim before io.save_new(_, contents, _) { json.spells(contents, ledger) }

  io.save_new("{@path}/ledger.json", json.encode(ledger)) catch e {
    if e.reason is :exists {
      fail Failure.local("this stockroom already has a ledger.json")
    }

    fail Failure.local("{e}")
  }
}

pub fn Folder.save(self, ledger: Ledger) {
  claim if succeeds { io.save returned _ }
  claim before io.save(_, contents, durable) { durable and json.spells(contents, ledger) }

  io.save("{@path}/ledger.json", json.encode(ledger)) catch e { fail Failure.local("{e}") }
}
