// The command withdraw. write_offs.tests has the cases at written-off versions.
import server/scenarios { read_file_bytes, run_command, write_file }
import ../logs { Name }
import ../main {
  after_b, before_b, catches, failure, maybe_clean_up, run_all, send, with_empty_store, with_store,
}
import ../samples { caught_by, local, log_of, part }

fn north_log(partner: Name) -> Text {
  commits = [
    local("north", 1, 500),
    part("north", 2, -200, "move-1", partner),
    local("north", 3, 40),
  ]
  log_of(caught_by("Aroha", commits))
}

test "a part with a misspelled partner is withdrawn, and the right logs come in" with scenarios {
  cleans_up = each(false, true)
  with_empty_store(() => {
    south = [part("south", 1, 200, "move-1", "north"), local("south", 2, 30)]
    write_file("south.log", log_of(caught_by("Moana", south)))
    write_file("north.log", north_log("suoth"))
    write_file("north-corrected.log", north_log("south"))
    expect catches("ingest north.log") == "added 3 commits, skipped 0 repeats\n"
    if cleans_up { _ = catches("cleanup") }

    expect run_command("s withdraw north 1")
      == failure(1, "north version 1 has already been read, so it can't be withdrawn")
    expect catches("withdraw north 2") == "withdrew north version 2\n"
    if cleans_up { _ = catches("cleanup") }

    expect catches("withdraw north 2") == "nothing to withdraw\n"
    expect catches("report") == """
      register  reading point  latest received
      north                 1                3

      Missing from north:
        version 2
        This holds north at 1.

      """

    expect catches("ingest south.log north-corrected.log") == "added 3 commits, skipped 2 repeats\n"
    expect catches("totals")
      == "register,vessel,species,kg\nnorth,Aroha,tuna,340\nsouth,Moana,tuna,230\n"
  })
}

test "a withdrawn line counts as added if it's sent again" with scenarios {
  with_store(() => {
    report = catches("report")
    _ = catches("withdraw a {each(2, 3)}")
    expect catches("ingest a.log") == "added 1 commit, skipped 2 repeats\n"
    expect catches("report") == report
    _ = catches("ingest b.log")
    expect catches("totals") == after_b
  })
}

test "a forgotten register leaves the report, and stays in an earlier snapshot" with scenarios {
  with_store(() => {
    report = catches("report")
    send([local("-x", 30, 9)])
    expect catches("publish May") == "May: -x at 0, a at 1\n"
    expect catches("withdraw -- -x 30") == "withdrew -x version 30\n"
    maybe_clean_up()

    expect catches("report") == report
    run_all(["publish May", "publish June"])
    expect catches("snapshots") == "May: -x at 0, a at 1\nJune: a at 1\n"
    expect catches("totals --snapshot May") == before_b
  })
}

test "a withdrawal that's refused or finds nothing leaves the store as it was" with scenarios {
  with_store(() => {
    manifest = read_file_bytes("s/manifest")
    expect run_command("s withdraw a 1").exit_code == 1
    for place in ["a 4", "b 1", "z 1"] {
      expect catches("withdraw {place}") == "nothing to withdraw\n"
    }

    for place in ["", "a", "a 0", "a -2", "a 2.0", "a two", "a 2 3", "'' 2", "'a ' 2"] {
      expect run_command("s withdraw {place}").exit_code == 2
    }

    expect read_file_bytes("s/manifest") == manifest
  })
}
