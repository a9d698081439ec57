// Wrong command lines, and output that nobody reads.
import server/scenarios { run_command, start_command }
import ../main { catches, with_store }

test "a wrong command line exits with 2" with scenarios {
  with_store(() => {
    expect run_command(each("", "s", "s ingest", "s publish ''", "s totals --by island")).exit_code
      == 2
    expect run_command("--help").stdout.contains("usage")
  })
}

test "--snapshot can only be given once" with scenarios {
  command = each("totals", "losses")
  options = each(
    "--snapshot May --snapshot July",
    "--snapshot July --snapshot May",
    "--snapshot=May --snapshot May",
  )
  with_store(() => {
    _ = catches("publish May")
    outcome = run_command("s {command} {options}")
    expect outcome.exit_code == 2 and outcome.stdout == "" and outcome.stderr.contains("--snapshot")
  })
}

test "a reader that goes away ends the tool with 141" with scenarios {
  with_store(() => {
    process = start_command("s totals")
    process.close_output()
    expect process.wait_for_exit(1m) == 141
  })
}
