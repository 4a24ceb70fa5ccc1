// `init`, and the files that every command reads.
import server/scenarios {
  Behavior, CommandResult, Peers, read_file, remove_file, run_command, set_peer, set_peer_behavior,
  write_file,
}
import ../main
import ./catalogs { mug_shop }
import ./fake_sites { Sites }
import ./steps { deliver, quantities, refusal, site_settings, succeed, use_catalog, with_catalog }

with scenarios, Peers = Sites.new()

test "init starts a ledger with no stock, and never replaces one" {
  with_catalog(() => {
    expect run_command("counts") == refusal(2, "there's no ledger.json, so run `init` first")
    expect run_command("init")
      == CommandResult { stdout: "Counting orders from now on at north and south.\n" }
    expect run_command("counts")
      == CommandResult { stdout: "Item  In stock\nmug          0\ntea          0\n" }
    expect run_command("init") == refusal(2, "this stockroom already has a ledger.json")
  })
}

test "init needs two different stores that answer" {
  with_catalog(() => {
    set_peer("south", :status(500))
    expect run_command("init").exit_code == 3

    set_peer_behavior("south", Behavior { body: `{"store":"north","last_event":0,"listings":[]}` })
    expect run_command("init") == refusal(2, `both URLs lead to the store north`)
    expect read_file("ledger.json") is none
  })
}

test "init refuses a product that the catalog lacks, since it can't count what that holds" {
  with_catalog(() => {
    Peers.list("south", "pair", 1)
    complaint = `"pair" isn't in the catalog, so add it there or list it as ignored`
    expect run_command("init") == refusal(3, "can't read site B: {complaint}")
    expect read_file("ledger.json") is none
  })
}

test "a bad catalog or a damaged ledger is refused" {
  with_catalog(() => {
    write_file("ledger.json", `{"feeds":[`)
    damaged = run_command("counts")
    expect damaged.exit_code == 2 and damaged.stderr.starts_with("stockroom: ledger.json: ")

    write_file("catalog.json", `{"items":["mug","mug"]}`)
    expect run_command("counts") == refusal(2, `catalog.json: "mug" is named twice`)
  })
}

test "only init and sync need the sites' settings, and every command needs the catalog" {
  settings = site_settings().join(" ")
  main.install([], [], () => {
    use_catalog(mug_shop)
    succeed("{settings} init")
    deliver("mug", 20)
    succeed("{settings} sync")

    deliver("mug", 5)
    expect run_command("counts") == CommandResult { stdout: "Item  In stock\nmug         25\n" }

    saved = read_file("ledger.json")
    expect run_command("sync") == refusal(2, "STORE_A_URL: it isn't set")
    expect read_file("ledger.json") == saved

    remove_file("catalog.json")
    outcome = run_command("counts")
    expect outcome.exit_code == 2 and outcome.stderr.contains("catalog.json")
  })
}

test "a ledger from before listings could go missing is read, with what it holds" {
  with_catalog(() => {
    feeds = `"feeds":[{"store":"north","last_event":0},{"store":"south","last_event":0}]`
    stock = `"stock":{"counts":{"mug":10},"orders":[]}`
    raise = `{"site":"b","sku":"mug","parts":{"mug":1},"version":1,"quantity":0,"ceiling":7}`
    write_file("ledger.json", "\{{feeds},{stock},\"listings\":[{raise}]}")
    Peers.deliver("mug", 10)
    Peers.set_presence("south", "mug", :removed)
    expect run_command("sync").exit_code == 1 and quantities("mug") == [3, 0]
  })
}
