// A store that the first release made still opens, and takes the commands that came later.
import server/scenarios { run_command, write_file }
import ../main { catches, maybe_clean_up, with_machine }
import ../samples { caught_by, local, log_of }

// The first release made this from example/ and an early commit of east's.
const first_store = embed "../golden/"

fn with_first_store(scene: fn()) {
  with_machine(() => {
    for (name, contents) in first_store { write_file("s/{name}", contents) }
    scene()
  })
}

test "a store from the first release has the same snapshots, and knows its commits" with scenarios {
  with_first_store(() => {
    maybe_clean_up()

    expect catches("snapshots")
      == "May: east at 1, north at 1\nJune: east at 2, north at 3, south at 1\n"
    expect catches("totals --snapshot May")
      == "register,vessel,species,kg\neast,Tiare,wahoo,80\nnorth,Aroha,tuna,500\n"
    expect catches("totals --snapshot June --by vessel")
      == "vessel,kg\nAroha,250\nMoana,200\nTiare,130\n"
    expect catches("report").ends_with("Missing from east:\n  version 3\n  This holds east at 2.\n")

    write_file(
      "old.log",
      `{"register":"north","version":1,"changes":[{"vessel":"Aroha","species":"tuna","kg":500}]}`,
    )
    expect catches("ingest old.log") == "added 0 commits, skipped 1 repeat\n"
  })
}

test "a commit can be withdrawn from a store that the first release made" with scenarios {
  with_first_store(() => {
    maybe_clean_up()

    expect run_command("s withdraw east 2").exit_code == 1
    expect catches("withdraw east 4") == "withdrew east version 4\n"
    expect catches("report").ends_with("Nothing is held back.\n")

    write_file("east.log", log_of(caught_by("Tiare", [local("east", 3, 1), local("east", 4, 1)])))
    expect catches("ingest east.log") == "added 2 commits, skipped 0 repeats\n"
    expect catches("totals --by vessel") == "vessel,kg\nAroha,250\nMoana,200\nTiare,132\n"
  })
}

test "a version can be written off in a store that the first release made" with scenarios {
  with_first_store(() => {
    expect catches("write-off east 1 4") == "wrote off 1 version\n"
    maybe_clean_up()

    expect catches("losses") == "east version 3\n"
    expect catches("losses --snapshot {each("May", "June")}") == "Nothing is written off.\n"
    expect catches("publish July") == "July: east at 4, north at 3, south at 1\n"
  })
}

test "a vessel can be renamed in a store that the first release made" with scenarios {
  with_first_store(() => {
    _ = catches("rename-vessel Aroha Tiare")
    maybe_clean_up()

    expect catches("totals --by vessel") == "vessel,kg\nMoana,200\nTiare,380\n"
    expect catches("totals --snapshot May --by vessel") == "vessel,kg\nAroha,500\nTiare,80\n"
    expect catches("totals --snapshot June --by vessel")
      == "vessel,kg\nAroha,250\nMoana,200\nTiare,130\n"
  })
}
