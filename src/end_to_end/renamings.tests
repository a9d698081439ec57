// The command rename-vessel.
import server/scenarios { power_loss, read_file_bytes, run_command, write_file }
import ../main {
  after_b, catches, check_transcript, failure, pipe_in, with_empty_store, with_store,
}
import ../samples { caught_by, landed, local, log_of }

test "a renamed vessel is shown under one name, even in a log that comes later" with scenarios {
  cleans_up = each(false, true)
  with_empty_store(() => {
    write_file("all.log", log_of([
      landed("north", 1, [("Aroha", "tuna", 500), ("Aroha", "wahoo", 20), ("Moana", "tuna", 70)]),
      landed("north", 2, [("Arhoa", "tuna", 40), ("Arhoa", "wahoo", -20)]),
      landed("south", 1, [("Arhoa", "tuna", 5), ("Tiare", "tuna", 100)]),
    ]))
    expect catches("rename-vessel Arhoa Aroha") == "renamed Arhoa to Aroha\n"
    if cleans_up { _ = catches("cleanup") }

    expect catches("ingest all.log") == "added 3 commits, skipped 0 repeats\n"
    expect run_command("s rename-vessel Moana Arhoa")
      == failure(1, "Arhoa is itself shown as Aroha")
    expect catches("rename-vessel Aroha Tiare") == "renamed Aroha to Tiare\n"
    expect catches("totals") == """
      register,vessel,species,kg
      north,Moana,tuna,70
      north,Tiare,tuna,540
      south,Tiare,tuna,105

      """

    expect catches("publish June") == "June: north at 2, south at 1\n"
    if cleans_up { _ = catches("cleanup") }

    expect catches("totals --snapshot June --by vessel") == "vessel,kg\nMoana,70\nTiare,645\n"
  })
}

test "a slip is mended even after cleanup, and no published snapshot changes" with scenarios {
  with_store(() => {
    _ = catches("ingest b.log")
    joined = "vessel,kg\nb star,610\n"
    check_transcript(
      [
        ("publish May", "May: a at 3, b at 2\n"),
        ("rename-vessel 'a star' 'b star'", "renamed a star to b star\n"),
        ("totals --by vessel", joined),
        ("publish May", "May: a at 3, b at 2\n"),
        ("totals --snapshot May", after_b),
        ("publish June", "June: a at 3, b at 2\n"),
        ("rename-vessel 'a star' 'a star'", "renamed a star to a star\n"),
        ("totals", after_b),
        ("totals --snapshot June --by vessel", joined),
      ],
      after_each: () => power_loss(),
    )
  })
}

test "commits are compared as they were logged, whatever is renamed" with scenarios {
  with_store(() => {
    expect catches("rename-vessel -- 'a star' -x") == "renamed a star to -x\n"
    expect catches("ingest a.log") == "added 0 commits, skipped 3 repeats\n"
    respelled = log_of(caught_by("-x", [local("a", 1, 500)]))
    expect pipe_in(respelled).exit_code == 1
  })
}

test "a renaming that's refused or repeated leaves the store as it was" with scenarios {
  with_store(() => {
    _ = catches("rename-vessel A B")
    manifest = read_file_bytes("s/manifest")
    expect catches("rename-vessel A B") == "renamed A to B\n"
    expect catches("rename-vessel B B") == "renamed B to B\n"
    expect run_command("s rename-vessel B A") == failure(1, "A is itself shown as B")
    for names in ["", "A", "A B C", "'' B", "A ''", "'A ' B", "A ' B'", "A 'B\tC'"] {
      expect run_command("s rename-vessel {names}").exit_code == 2
    }

    expect read_file_bytes("s/manifest") == manifest
  })
}
