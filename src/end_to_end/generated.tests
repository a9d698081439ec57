// Generated commands and logs, whose answers are compared with the model and with plain sums.
import csv
import server/scenarios { CommandResult, power_loss, run_command }
import ../logs { Change, Commit }
import ../main { catches, failure, run_all, send, with_empty_store }
import ../model { Events, Island, Model, VesselName, Withdrawal }
import ../totals { Column }

type Step =
  | send_one(u8)          // any one commit, which may be early or a repeat
  | send_log(Island, u8)  // the start of a register's log
  | withdraw(u8)          // any one commit, which may have been read or never sent
  | write_off(u8)         // a register's versions up to any one commit's
  | write_off_joint(u8)   // any one commit's transaction
  | rename(from: VesselName, to: VesselName)
  | publish
  | cleanup
  | lose_power

type Steps = List<Step> where it.size <= 12

fn total_rows(options: Str) -> List<List<Text>> {
  copy csv.rows(catches("totals {options}"), ',')[1..]
}

fn answer_to(withdrawal: Withdrawal, commit: Commit) -> CommandResult {
  place = "{commit.register} version {commit.version}"
  match withdrawal {
    :withdrawn => CommandResult { stdout: "withdrew {place}\n" }
    :already_read => failure(1, "{place} has already been read, so it can't be withdrawn")
    :nothing => CommandResult { stdout: "nothing to withdraw\n" }
  }
}

table Label | text: Str {
  plain     | "Aroha"
  lower     | "aroha"
  longer    | "Aroha II"
  quoted    | `Rua, "Two"`
  accented  | "Mōana"
}

data Landing { vessel: Label, species: Label, kg: Int }

type Landings = List<Landing> where it.size <= 6
type Grouping = List<Column> where 1 <= it.size <= 3

test "any run of commands agrees with the model" (events: Events, steps: Steps) with scenarios {
  commits = model.commits_of(events)
  with_empty_store(() => {
    var delivered = Model {}, published = List<(List<List<Text>>, Text)>()
    send_the_rest = Island.all.map(island => Step.send_log(island, 255))
    for step in steps + send_the_rest + [:cleanup] {
      var sent = List<Commit>()
      match step {
        :send_one(index) => if not commits.is_empty() {
          sent.push(commits[Int(index) % commits.size])
        }
        :send_log(island, end) =>
          sent = commits.filter(each => each.register == island.name and each.version <= end)
        :withdraw(index) => if not commits.is_empty() {
          commit = commits[Int(index) % commits.size]
          expect run_command("s withdraw {commit.register} {commit.version}")
            == answer_to(delivered.withdraw(commit.register, commit.version), commit)
        }
        :write_off(index) => if not commits.is_empty() {
          commit = commits[Int(index) % commits.size]
          outcome = run_command("s write-off {commit.register} 1 {commit.version}")
          if delivered.write_off(commit.register, 1, commit.version) is some(count) {
            expect outcome.stdout
              == "wrote off {count} version{if count == 1 { "" } else { "s" }}\n"
          } else {
            expect outcome.exit_code == 1
          }
        }
        :write_off_joint(index) => if not commits.is_empty() {
          id = commits[Int(index) % commits.size].joint?.id else "unknown"
          expect run_command("s write-off-joint {id}").exit_code
            == if delivered.write_off_joint(id) { 0 } else { 1 }
        }
        :rename(from, to) => expect run_command("s rename-vessel {from.name} {to.name}").exit_code
          == if delivered.rename(from, to) { 0 } else { 1 }
        :publish => {
          _ = catches("publish p{published.size}")
          published.push((delivered.totals(delivered.latest()), delivered.losses()))
        }
        :cleanup => _ = catches("cleanup")
        :lose_power => power_loss()
      }

      if not sent.is_empty() { send(sent) }
      for commit in sent { delivered.deliver(commit) }
      expect total_rows("") == delivered.totals(delivered.latest())
      expect catches("losses") == delivered.losses()
      if published.last() is some((rows, _)) {
        expect total_rows("--snapshot p{published.size - 1}") == rows
      }

      // Moving a catch never makes or loses any, so a split transaction would show here.
      expect not catches("totals --by species").contains("moved")
    }

    expect catches("report").ends_with("Nothing is held back.\n")
    for number, (rows, losses) in published {
      expect total_rows("--snapshot p{number}") == rows
      expect catches("losses --snapshot p{number}") == losses
    }
  })
}

test "the printed totals are the sums of the logs' weights, by any columns" (
  north: Landings,
  south: Landings,
  columns: Grouping,
) with scenarios {
  var commits = List<Commit>(), sums = Map<List<Text>, i128>()
  for (register, landings) in [("north", north), ("south", south)] {
    changes = landings.map(each => Change {
      vessel: each.vessel.text,
      species: each.species.text,
      kg: each.kg,
    })

    for index, some_changes in changes.chunks(4).list() {
      commits.push(Commit { register, version: index + 1, changes: copy some_changes })
    }

    for change in changes {
      names: List<Text> = columns.map(column => match column {
        :register => "{register}"
        :vessel => "{change.vessel}"
        :species => "{change.species}"
      })

      sums.get_or_insert(names, 0) += change.kg
    }
  }

  expected = sums.filter_map((names, kg) => if kg == 0 { none } else { names + ["{kg}"] }).sorted()
  by = columns.map(column => "--by {column.name}").join(" ")
  with_empty_store(() => {
    send(commits.reversed())
    expect total_rows(by) == expected

    run_all(["publish May", "cleanup"])
    expect total_rows("--snapshot May {by}") == expected
  })
}
