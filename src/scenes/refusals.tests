// A request with a mistake is refused with its reason, and changes nothing.
import server/scenarios { CommandResult, read_file_bytes, run_command }
import ./desk { bad_line, batch_prints, failure, prints, with_desk, with_no_book }

const not_tons = "must be a number of tons, such as 1200, 12.5 or 2500/3"

fn refused(message: Str) -> CommandResult { failure(2, "{message} (see --help)") }

test "a mistake is refused, and changes nothing" with scenarios {
  with_desk(() => {
    before = read_file_bytes("desk/pages")
    expect run_command("desk withdraw 9") == failure(1, "there's no live offer 9")
    expect run_command("dsek add 1 1") == failure(3, `"dsek/pages": no such file or folder`)
    expect run_command("desk init").exit_code == 3
    for words in ["add -1 5", "add 1 0.00001", "add 1e15 1", "best -1", "best 1/0", "withdraw 0"] {
      expect run_command("desk {words}").exit_code == 2
    }

    expect read_file_bytes("desk/pages") == before
  })
}

test "a batch with a mistake does nothing, and confirms nothing" with scenarios {
  with_desk(() => {
    before = prints("desk list")
    expect run_command("desk batch", input: "add 1 1\nwithdraw 2\nwithdraw 2\n")
      == failure(1, "there's no live offer 2")
    for (line, message) in [
      ("add", "FIXED is missing"),
      ("add 1", "RATE is missing"),
      ("add 1 2 3", "the word 3 doesn't belong there"),
      ("add -1 2", "FIXED must be at least 0"),
      ("withdraw", "OFFER is missing"),
      ("withdraw 0", "OFFER must be at least 1"),
      ("best", "TONS is missing"),
      ("best 1/0", "TONS {not_tons}"),
      ("best 1 tons", "the word tons doesn't belong there"),
      ("init", "a batch has no command init"),
    ] {
      expect run_command("desk batch", input: "add 1 1\n\n{line}\n") == bad_line(3, message)
    }

    expect prints("desk list") == before
  })
}

test "bad limits are refused, and use up no number" with scenarios {
  (words, message) = each(
    ("--min 5 --max 4.9999", "--min is above --max"),
    ("--max 0 --min 1/3", "--min is above --max"),
    ("--min 1 --min 1", "--min was given twice"),
    ("--min 0 --min 5", "--min was given twice"),
    ("--max 5 --min 1 --max 6", "--max was given twice"),
    ("--min", "--min needs a value after it"),
    ("--min 1 --max", "--max needs a value after it"),
    ("--min --max 5", "--min needs a value after it"),
    ("--max -1", "--max {not_tons}"),
    ("--max 1/0", "--max {not_tons}"),
    ("--min inf", "--min {not_tons}"),
    ("--max 9223372036854775808", "--max is out of range"),
    ("--most 5", "the word --most doesn't belong there"),
  )
  with_desk(() => {
    before = read_file_bytes("desk/pages")
    expect run_command("desk add 1 1 {words}") is CommandResult { exit_code: 2, stdout: "", .. }
    expect run_command("desk batch", input: "add 1 1\nadd 1 1 {words}\n") == bad_line(2, message)
    expect read_file_bytes("desk/pages") == before
  })
}

test "--whole is refused twice, with a value or with another command" with scenarios {
  (words, message) = each(
    ("stretches --whole --whole", "the word --whole doesn't belong there"),
    ("stretches --whole 1", "the word 1 doesn't belong there"),
    ("stretches --whole=true", `the word "--whole=true" doesn't belong there`),
    ("stretches --whole=false", `the word "--whole=false" doesn't belong there`),
    ("stretches --whole=", `the word "--whole=" doesn't belong there`),
    ("--whole stretches", "a batch has no command --whole"),
    ("init --whole", "a batch has no command init"),
    ("add 1 1 --whole", "the word --whole doesn't belong there"),
    ("withdraw 1 --whole", "the word --whole doesn't belong there"),
    ("best 5 --whole", "the word --whole doesn't belong there"),
    ("list --whole", "the word --whole doesn't belong there"),
    ("batch --whole", "a batch has no command batch"),
    ("check --whole", "a batch has no command check"),
  )
  with_desk(() => {
    before = read_file_bytes("desk/pages")
    expect run_command("desk {words}") is CommandResult { exit_code: 2, stdout: "", .. }
    expect run_command("desk batch", input: "withdraw 1\n{words}\n") == bad_line(2, message)
    expect read_file_bytes("desk/pages") == before
  })
}

table Slot | label: Str | before: Str             | after: Str {
  fixed    | "FIXED"    | "add"                   | "1 --max 5"
  rate     | "RATE"     | "add 1"                 | ""
  tons     | "TONS"     | "best"                  | ""
  min      | "--min"    | "add 1 1 --min"         | ""
  max      | "--max"    | "add 1 1 --min 0 --max" | ""
  offer    | "OFFER"    | "withdraw"              | ""
}

// Some words that can't go in the slot, each with the reason.
fn Slot.misfits(self, digits: u64) -> List<(Text, Text)> {
  huge = "{i128(Int.max_value()) + 1 + digits}"
  (range, junk) = ("is out of range", ["{digits}x", "{huge}x", "1.2.{digits}", "."])
  reasons: List<(List<Text>, Text)> = match self {
    :fixed | :rate => [
      (["{huge}e-4", "{huge}.0000", "-{huge}", "{digits}1e15"], range),
      (["-{digits % 1000}.5"], "must be at least 0"),
      (
        junk + ["0.{digits}0001", "922337203685477.58069"],
        "has to be a number with at most 4 decimal places",
      ),
    ]
    :tons | :min | :max => [
      ([huge, "{huge}.0", "{huge}/7", "7/{huge}", "0.{huge}1", "0.{"0".repeat(18)}1"], range),
      (junk + ["-{huge}", "{huge}/0", "1e3"], not_tons),
    ]
    :offer => [([huge], range), (["0"], "must be at least 1"), (junk, "has to be an integer")]
  }

  reasons.flat_map(((words, reason)) => words.map(word => (copy word, copy reason)))
}

test "a bad number's refusal names its part and the true reason, in a batch too" (
  slot: Slot,
  digits: u64,
) with scenarios {
  set_time_limit(120s)
  with_no_book(() => {
    for (word, reason) in slot.misfits(digits) {
      line = "{slot.before} {word} {slot.after}".trim()
      expect run_command("desk {line}") == refused("{slot.label} {reason}")
      expect run_command("desk batch", input: "list\n{line}\n")
        == bad_line(2, "{slot.label} {reason}")
    }
  })
}

test "a database's export is read, and a refusal gives its reason" with scenarios {
  with_no_book(() => {
    expect prints("ships init") == ""
    expect prints("ships add 1000 30 --max 5000.000000000000000000")
      == "added offer 1: 1000 + 30 per ton, max 5000\n"
    expect batch_prints("ships", [
      "add 3500 27 --min 900.50000000000000000000000 --max 50000.000000000000000",
      "best 0.00000000000000000000",
      "best 900.000000000000000000",
      "best 900.500000000000000000",
      "best 50000.000000000000000",
      "stretches",
    ])
      == [
        "added offer 2: 3500 + 27 per ton, min 1801/2, max 50000",
        "offer 1: 1000 + 30 per ton, max 5000, 1000 in all",
        "offer 1: 1000 + 30 per ton, max 5000, 28000 in all",
        "offer 2: 3500 + 27 per ton, min 1801/2, max 50000, 27813.5 in all",
        "offer 2: 3500 + 27 per ton, min 1801/2, max 50000, 1353500 in all",
        "[0, 1801/2) offer 1: 1000 + 30 per ton, max 5000",
        "[1801/2, 50000] offer 2: 3500 + 27 per ton, min 1801/2, max 50000",
        "(50000, inf) no offer",
      ]

    expect run_command("ships add 922337203685477.5808 1") == refused("FIXED is out of range")
    expect run_command("ships best 9223372036854775808") == refused("TONS is out of range")
    expect run_command("ships add 1 1 --max 5000.000000000000000001")
      == refused("--max is out of range")
    expect run_command("ships batch", input: "withdraw 1\n\nadd 1 1 --min 5 --max 4\n")
      == bad_line(3, "--min is above --max")

    largest = "offer 3: 922337203685477.5807 + 0 per ton, min 9223372036854775807"
    expect batch_prints("ships", [
      "best 9223372036854775807.000",
      "add 922337203685477.5807 0 --min 9223372036854775807.0",
      "best 9223372036854775807.000",
      "list",
    ])
      == [
        "no offer takes that cargo",
        "added {largest}",
        "{largest}, 922337203685477.5807 in all",
        "offer 1: 1000 + 30 per ton, max 5000",
        "offer 2: 3500 + 27 per ton, min 1801/2, max 50000",
        largest,
      ]
  })
}
