// Parses a commit of north's that has these fields too.
fn north(fields: Str) -> Commit { parse_commit(`{"register":"north",` + fields + `}`) }

fn refusal(fields: Str) -> Text {
  _ = north(fields) catch e { return "{e}" }
  "accepted"
}

const tuna = `{"vessel":"Te Aroha","species":"tuna","kg":500}`
const wahoo = `{"vessel":"Te Aroha","species":"wahoo","kg":-20}`

fn with_changes(changes: Str) -> Text { `"version":1,"changes":[` + changes + `]` }

fn with_joint(id: Str, registers: Str) -> Text {
  with_changes("") + `,"joint":{"id":"` + id + `","registers":[` + registers + `]}`
}

test "a line is read as a commit" {
  expect north(with_changes(tuna)) == Commit {
    register: "north",
    version: 1,
    changes: [Change { vessel: "Te Aroha", species: "tuna", kg: 500 }],
  }

  expect north(with_joint("t1", `"north","south"`)).joint
    == JointMark { id: "t1", registers: ["north", "south"] }
}

test "a line that makes no sense is refused" {
  expect refusal(`"version":0,"changes":[]`).contains("version")
  expect refusal(`"version":1`).contains("changes")
  expect refusal(with_changes("") + `,"jiont":{}`).contains("jiont")
  expect refusal(with_changes(tuna.replace("500", each("1.5", "9223372036854775808"))))
    .contains("kg")
  expect refusal(with_joint("t1", `"north"`)).contains("at least two registers")
  expect refusal(with_joint("t1", `"north","north"`)).contains("a register twice")
  expect refusal(with_joint("t1", `"east","south"`)).contains("the register that commits it")
}

test "a name can't be empty, padded or unsafe to print" {
  name = each("", " Moana", "Moana ", `Mo\tana`, `Mo\nana`, `\u001b[2J`, `Moana\u00a0`)
  expect refusal(with_changes(tuna.replace("Te Aroha", name))).contains("must not be empty")
}

test "a line that was cut short is refused" {
  line = `{"register":"north",` + with_joint("t1", `"north","south"`) + `}`
  expect parse_commit(line.bytes[..each(0..line.size)]) fails json.Error { .. }
}

test "a fingerprint ignores order, and nothing else" {
  expect north(with_changes("{tuna},{wahoo}")).fingerprint()
    == north(with_changes("{wahoo},{tuna}")).fingerprint()
  expect north(with_joint("t1", `"north","south"`)).fingerprint()
    == north(with_joint("t1", `"south","north"`)).fingerprint()

  different: List<Text> = [
    with_changes(""),
    with_changes(tuna),
    with_changes("{tuna},{tuna}"),
    with_changes(tuna.replace("500", "501")),
    with_changes(tuna.replace("tuna", "opah")),
    with_changes(tuna.replace("Te Aroha", "Moana")),
    with_joint("t1", `"north","south"`),
    with_joint("t2", `"north","south"`),
    with_joint("t1", `"north","east"`),
  ]
  expect Set.of(different.map(fields => north(fields).fingerprint())).size == different.size
}

test "fingerprints that stores have saved stay valid" {
  expect north(with_joint("t1", `"south","north"`).replace("[]", "[{wahoo},{tuna}]")).fingerprint()
    == xxh.xxh64("Te Aroha\ttuna\t500\nTe Aroha\twahoo\t-20\n\tt1\tnorth\tsouth")
}
