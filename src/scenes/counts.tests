// `receive` and `write-off`, and the range of a count.
import server/scenarios {
  CommandResult, Peers, check_all_or_nothing, check_concurrent, read_file, run_command, write_file,
}
import ./fake_sites { Sites }
import ./steps {
  announce, counts, deliver, refusal, rows, succeed, synced_rows, with_ledger, with_mug_shop,
}

with scenarios, Peers = Sites.new()

test "deliveries and losses change the count" {
  with_ledger(() => {
    expect run_command("receive mug 10").stdout == "The count of mug is now 10. Run `sync` next.\n"
    succeed("write-off mug 3")
    expect counts() == [7, 0]
  })
}

test "a count can go below zero, and each sync warns of it until a delivery makes it up" {
  with_mug_shop(() => {
    Peers.deliver("mug", -25)
    expect run_command("write-off mug 25")
      == CommandResult { stdout: "The count of mug is now -5. Run `sync` next.\n" }

    outcome = run_command("sync")
    expect outcome.exit_code == 0 and rows(outcome) == ["mug 0 0", "mug -5 0"]
    expect outcome.stderr == "stockroom: the stock of mug is 5 short of what has been ordered\n"

    deliver("mug", 8)
    expect synced_rows() == ["mug 2 1", "mug 3 3"]
  })
}

test "a delivery of a bundle, of nothing or of too much is refused" {
  with_ledger(() => {
    succeed("receive mug 1")
    expect run_command("receive set 1") == refusal(2, "the catalog has no item named set")
    expect run_command("receive mug 0").exit_code == 2
    expect run_command("write-off mug -1").exit_code == 2
    expect run_command("receive mug 1000000000")
      == refusal(2, "the stock can't hold more than 1000000000 of an item")
    expect counts() == [1, 0]
  })
}

test "two changes to the count at once are both kept" {
  with_ledger(() => check_concurrent("receive mug 5", "write-off mug 2", reads: ["counts"]))
}

test "whatever fails, a delivery is recorded whole or not at all" {
  with_ledger(() => check_all_or_nothing("receive mug 5", reads: ["counts"]))
}

test "a count that's out of range is refused, whether it's in the ledger or an order leads to it" {
  with_ledger(() => {
    empty = read_file("ledger.json") else panic("init saves a ledger")
    write_file("ledger.json", empty.replace(`"counts":{}`, `"counts":{"tea":-9223372036854775808}`))
    expect run_command("sync") == refusal(2, "ledger.json: the count of tea is out of range")

    write_file("ledger.json", empty.replace(`"counts":{}`, `"counts":{"tea":-1000000000000000000}`))
    announce("north", "1", "tea", 1)
    outcome = run_command("sync")
    expect outcome.exit_code == 3 and outcome.stderr.contains("takes a count out of range")
  })
}
