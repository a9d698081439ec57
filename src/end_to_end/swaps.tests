// A command stays with the store that it began with, even if another takes its place.
import file_details
import io
import sim
import server/scenarios { CommandResult, main_host, run_command, start_command, wait }
import ../main { before_b, catches, copy_into, files_in, with_gap, with_store }
import ../samples { local, log_of }

// One of each command that writes. They all succeed on the store that `with_gap` makes.
const writes: List<Text> = [
  "init",
  "ingest b.log",
  "withdraw a 2",
  "write-off a 1 9",
  "write-off-joint t1",
  "rename-vessel 'a star' Rua",
  "publish June",
  "cleanup",
]

fn link(name: Str, target: Str) {
  here = io.Folder.open_to_edit(".")
  here.remove(name)
  file_details.make_symlink_below(here, name, target)
}

type Swap = link | folders

test "a command writes to one store only, whenever another takes its place" with scenarios {
  set_time_limit(120s)
  command = each(writes)
  swap = each(Swap.all)
  with_gap(() => {
    first = files_in("s")
    output = catches(command)
    finished = files_in("s")
    for step in ["init", "ingest c.log", "publish May"] { _ = run_command("other {step}") }
    second = files_in("other")

    for operation in 1..Int.max_value() {
      (data, began, other) = ("data{operation}", "first{operation}", "second{operation}")
      copy_into(if swap is :link { began } else { data }, first)
      copy_into(other, second)
      if swap is :link { main_host().run_function(() => link(data, began)) }

      (outcome, swapped) = sim.pause_at_file_operation(
        operation,
        1m,
        () => run_command("{data} {command}"),
        _ => main_host().run_function(() => if swap is :link {
          link(data, other)
        } else {
          io.rename("./{data}", "./{began}")
          io.rename("./{other}", "./{data}")
        }),
      )

      if swapped is none { break }

      // Before its first operation, the command hasn't begun.
      if operation == 1 { continue }
      expect (operation, files_in(data)) == (operation, second)
      expect outcome == CommandResult { stdout: output } and files_in(began) == finished
    }
  })
}

test "a log that's slow to come goes into the store that the command began with" with scenarios {
  with_store(() => {
    _ = run_command("other init")
    second = files_in("other")
    process = start_command("s ingest -")
    wait(1s)
    main_host().run_function(() => {
      io.rename("s", "first")
      io.rename("other", "s")
    })

    process.type_text(log_of([local("c", 1, 9)]))
    process.close_input()
    expect process.wait_for_exit(1m) == 0
    expect files_in("s") == second
    expect run_command("first totals").stdout == before_b + "c,c star,tuna,9\n"
  })
}
