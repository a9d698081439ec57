// The commands write-off, write-off-joint and losses, and what happens when a lost log turns up.
import server/scenarios { read_file_bytes, run_command, write_file }
import ../logs { Commit, Name }
import ../main {
  catches, check_transcript, failure, run_all, send, with_empty_store, with_machine, with_store,
}
import ../samples { caught_by, local, log_of, part }

// North's versions 2 to 4 are written off, and version 2 has turned up with a misspelled partner.
fn with_slip(scene: fn()) {
  with_empty_store(() => {
    sent: List<(Text, Name, List<Commit>)> = [
      ("north", "Aroha", [local("north", 1, 500), local("north", 5, 40)]),
      ("east", "Tiare", [part("east", 1, 50, "move-2", "north")]),
      ("slip", "Aroha", [part("north", 2, -200, "move-1", "suoth")]),
      ("corrected", "Aroha", [part("north", 2, -200, "move-1", "south")]),
      ("south", "Moana", [part("south", 1, 200, "move-1", "north"), local("south", 2, 30)]),
    ]
    for (log, vessel, commits) in sent {
      write_file("{log}.log", log_of(caught_by(vessel, commits)))
    }

    expect catches("ingest north.log east.log") == "added 3 commits, skipped 0 repeats\n"
    expect catches("write-off north 2 4") == "wrote off 3 versions\n"
    expect catches("ingest slip.log") == "added 1 commit, skipped 0 repeats\n"
    scene()
  })
}

test "a lost log is written off, and counts when it turns up" with scenarios {
  with_machine(() => {
    north = [local("north", 1, 500), local("north", 5, 40)]
    south = [part("south", 1, 200, "move-1", "north"), local("south", 2, 30)]
    found = [
      part("north", 2, -200, "move-1", "south"),
      part("north", 3, -50, "move-2", "east"),
      local("north", 4, 7),
    ]
    write_file("north.log", log_of(caught_by("Aroha", north)))
    write_file("south.log", log_of(caught_by("Moana", south)))
    write_file("found.log", log_of(caught_by("Aroha", found)))

    header = "register,vessel,species,kg\n"
    check_transcript([
      ("init", ""),
      ("ingest north.log south.log", "added 4 commits, skipped 0 repeats\n"),
      ("losses", "Nothing is written off.\n"),
      ("write-off north 1 4", "wrote off 3 versions\n"),
      ("write-off-joint move-1", "wrote off move-1\n"),
      ("publish May", "May: north at 5, south at 2\n"),
      ("ingest found.log", "added 3 commits, skipped 0 repeats\n"),
      ("losses --snapshot May", "north versions 2 to 4\nmove-1 (south version 1)\n"),
      ("totals", header + "north,Aroha,tuna,347\nsouth,Moana,tuna,230\n"),
      ("totals --snapshot May", header + "north,Aroha,tuna,540\nsouth,Moana,tuna,30\n"),
      ("losses", "move-2 (north version 3)\n"),
      ("write-off-joint move-1", "wrote off move-1\n"),
    ])

    expect run_command("s publish May") == failure(1, "May is already published, with other losses")
  })
}

test "a slip at a written-off version is withdrawn, and no snapshot changes" with scenarios {
  with_slip(() => {
    without_move = "register,kg\nnorth,540\n"
    with_slip_listed = "north versions 3 to 4\nmove-1 (north version 2)\n"
    check_transcript(
      [
        ("publish May", "May: east at 0, north at 5\n"),
        ("withdraw north 2", "withdrew north version 2\n"),
        ("withdraw north 2", "nothing to withdraw\n"),
        ("losses", "north versions 2 to 4\n"),
        ("totals --by register", without_move),
        ("ingest corrected.log south.log", "added 3 commits, skipped 0 repeats\n"),
        ("totals --by register", "register,kg\nnorth,340\nsouth,230\n"),
      ],
      after_each: () => {
        expect catches("totals --snapshot May --by register") == without_move
        expect catches("losses --snapshot May") == with_slip_listed
      },
    )

    expect run_command("s withdraw north 2")
      == failure(1, "north version 2 has already been read, so it can't be withdrawn")
  })
}

test "the report says that a part may be in the written-off versions" with scenarios {
  with_slip(() => {
    expect catches("withdraw north 2") == "withdrew north version 2\n"
    expect catches("ingest corrected.log south.log") == "added 3 commits, skipped 0 repeats\n"
    expect catches("report") == """
      register  reading point  latest received
      east                  0                1
      north                 5                5
      south                 2                2

      Missing from north:
        in its written-off versions or after version 5, its part of:
          move-2 (east version 1)
        This holds east at 0.

      """
  })
}

test "losses are listed in runs by register, and then by id" with scenarios {
  with_store(() => {
    send([local("d", 5, 1), local("-x", Int.max_value(), 1), part("c", 2, 1, "t0", "b")])
    expect catches("write-off d 4 4") == "wrote off 1 version\n"
    expect catches("write-off d 2 5") == "wrote off 2 versions\n"
    expect catches("write-off -- -x 7 {Int.max_value()}")
      == "wrote off 9,223,372,036,854,775,800 versions\n"
    run_all(["write-off-joint t1", "write-off-joint t0", "write-off c 1 1"])
    send([part("b", 2, 1, "t0", "c")])
    expect catches("losses") == """
      -x versions 7 to 9223372036854775806
      c version 1
      d versions 2 to 4
      t0 (b version 2, c version 2)
      t1 (a version 2)

      """
  })
}

test "a write-off that's refused or finds nothing leaves the store as it was" with scenarios {
  with_store(() => {
    _ = catches("ingest b.log")
    manifest = read_file_bytes("s/manifest")
    expect catches("write-off a 1 3") == "wrote off 0 versions\n"
    expect run_command("s write-off a 1 4")
      == failure(1, "a version 4 is beyond the latest received, 3")
    expect run_command("s write-off z 1 1")
      == failure(1, "z version 1 is beyond the latest received, 0")
    expect run_command("s write-off-joint t1")
      == failure(1, "every part of t1 has arrived, so it can't be written off")
    expect run_command("s write-off-joint t2") == failure(1, "no joint transaction is named t2")
    expect run_command("s losses --snapshot May") == failure(1, "no snapshot is named May")

    for operands in ["", "a 1", "a 0 1", "a 3 2", "z 9 8", "a 1 2.0", "a 1 2 3", "'a ' 1 2"] {
      expect run_command("s write-off {operands}").exit_code == 2
    }

    for id in ["", "''", "t1 t2"] { expect run_command("s write-off-joint {id}").exit_code == 2 }
    expect read_file_bytes("s/manifest") == manifest
  })
}
