// These tests run the real main on a simulated machine.
import server/scenarios { CommandResult, read_file_bytes, run_command }
import ./scenes/desk {
  bad_line, batch_prints, failure, prints, refused, with_desk, with_no_book, with_old_desk,
}

const not_tons = "must be a number of tons, such as 1200, 12.5 or 2500/3"

fn cut_off(line: Int) -> CommandResult {
  failure(2, "line {line} doesn't end with a newline, so the batch may have been cut off")
}

test "a hidden offer comes back when its better is withdrawn" with scenarios {
  with_desk(() => {
    expect prints("desk stretches").lines() == [
      "[0, 2500/3] offer 1: 1000 + 30 per ton",
      "(2500/3, 3300] offer 2: 3500 + 27 per ton",
      "(3300, inf) offer 4: 20000 + 22 per ton",
    ]
    expect prints("desk check") == "ok: 4 offers (3 winning) in 3 pages (0 free)\n"
    expect prints("desk best 2500/3") == "offer 1: 1000 + 30 per ton, 26000 in all\n"
    expect prints("desk best 833.34") == "offer 2: 3500 + 27 per ton, 26000.18 in all\n"
    expect prints("desk withdraw 2") == "withdrew offer 2: 3500 + 27 per ton\n"
    expect prints("desk best 2000") == "offer 3: 4000 + 27.5 per ton, 59000 in all\n"
    expect prints("desk list").lines() == [
      "offer 1: 1000 + 30 per ton",
      "offer 3: 4000 + 27.5 per ton",
      "offer 4: 20000 + 22 per ton",
    ]
  })
}

test "an offer that's withdrawn and made again goes behind its twin" with scenarios {
  with_desk(() => {
    expect prints("desk add 1000 30") == "added offer 5: 1000 + 30 per ton\n"
    expect prints("desk best 0").starts_with("offer 1:")
    _ = prints("desk withdraw 1")
    expect prints("desk add 1000 30") == "added offer 6: 1000 + 30 per ton\n"
    expect prints("desk best 0").starts_with("offer 5:")
  })
}

test "an empty book has no winner" with scenarios {
  with_desk(() => {
    expect prints("new init") == ""
    expect prints("new best 5") == "no offers\n"
    expect prints("new stretches") == "" and prints("new list") == ""
  })
}

test "a mistake is refused, and changes nothing" with scenarios {
  with_desk(() => {
    before = read_file_bytes("desk/pages")
    expect run_command("desk withdraw 9") == failure(1, "there's no live offer 9")
    expect run_command("dsek add 1 1") == failure(3, `"dsek/pages": no such file or folder`)
    expect run_command("desk init").exit_code == 3
    for words in ["add -1 5", "add 1 0.00001", "add 1e15 1", "best -1", "best 1/0", "withdraw 0"] {
      expect run_command("desk {words}").exit_code == 2
    }

    expect read_file_bytes("desk/pages") == before
  })
}

test "a batch sees its own changes, and saves them" with scenarios {
  with_desk(() => {
    expect prints("desk batch", "add 0 31\r\n\n  best\t10\nwithdraw 5\nwithdraw 1\nbest 10\n")
        .lines()
      == [
        "added offer 5: 0 + 31 per ton",
        "offer 5: 0 + 31 per ton, 310 in all",
        "withdrew offer 5: 0 + 31 per ton",
        "withdrew offer 1: 1000 + 30 per ton",
        "offer 2: 3500 + 27 per ton, 3770 in all",
      ]
    expect prints("desk list").starts_with("offer 2:")
    expect prints("desk batch", "list\nstretches\n")
      == prints("desk list") + prints("desk stretches")
    expect prints("desk batch", "") == ""
  })
}

test "a batch with a mistake does nothing, and confirms nothing" with scenarios {
  with_desk(() => {
    before = prints("desk list")
    expect run_command("desk batch", input: "add 1 1\nwithdraw 2\nwithdraw 2\n")
      == failure(1, "there's no live offer 2")
    for (line, message) in [
      ("add", "FIXED is missing"),
      ("add 1", "RATE is missing"),
      ("add 1 2 3", "the word 3 doesn't belong there"),
      ("add -1 2", "FIXED must be at least 0"),
      ("withdraw", "OFFER is missing"),
      ("withdraw 0", "OFFER must be at least 1"),
      ("best", "TONS is missing"),
      ("best 1/0", "TONS {not_tons}"),
      ("best 1 tons", "the word tons doesn't belong there"),
      ("init", "a batch has no command init"),
    ] {
      expect run_command("desk batch", input: "add 1 1\n\n{line}\n") == bad_line(3, message)
    }

    expect prints("desk list") == before
  })
}

test "a batch that's cut off in a line does nothing, and uses up no number" with scenarios {
  with_desk(() => {
    before = read_file_bytes("desk/pages")
    expect run_command("desk batch", input: "add 1000 30\nadd 3500 2") == cut_off(2)
    expect run_command("desk batch", input: "withdraw 1") == cut_off(1)
    expect read_file_bytes("desk/pages") == before
    expect prints("desk batch", "add 3500 27\n") == "added offer 5: 3500 + 27 per ton\n"
  })
}

test "only a newline ends a batch's line, and the first bad line is reported" with scenarios {
  with_no_book(() => {
    _ = prints("desk init")
    expect run_command("desk batch", input: "add 1000 30\nadd 3500 2") == cut_off(2)
    expect prints("desk batch", "add 1000 30\r\n\nadd 3500 27\n \t").lines()
      == ["added offer 1: 1000 + 30 per ton", "added offer 2: 3500 + 27 per ton"]
    expect run_command("desk batch", input: "withdraw 1") == cut_off(1)
    expect run_command("desk batch", input: "add 4000 27.5\nwithdraw 9\n\nbest 200") == cut_off(4)
    expect run_command("desk batch", input: "withdraw 2\r\nadd 4000 27.5\r") == cut_off(2)
    expect run_command("desk batch", input: "add 4000\nadd 3000 2")
      == bad_line(1, "RATE is missing")
    expect prints("desk batch", "add 4000 27.5\nlist\nbest 2000\n").lines() == [
      "added offer 3: 4000 + 27.5 per ton",
      "offer 1: 1000 + 30 per ton",
      "offer 2: 3500 + 27 per ton",
      "offer 3: 4000 + 27.5 per ton",
      "offer 2: 3500 + 27 per ton, 57500 in all",
    ]
  })
}

test "wherever a batch is cut, it's refused or just its whole lines are done" with scenarios {
  batch = "add 35 2.5\r\n\n withdraw 12\nbest 20 \n"
  answers = [
    "added offer 13: 35 + 2.5 per ton\n",
    "",
    "withdrew offer 12: 900 + 9 per ton\n",
    "offer 13: 35 + 2.5 per ton, 85 in all\n",
  ]

  arrived = batch[..each(0..=batch.size)]
  whole = arrived.count("\n")
  with_no_book(() => {
    _ = prints("desk init")
    _ = prints("desk batch", "add 900 9\n".repeat(12))
    before = read_file_bytes("desk/pages")
    result = run_command("desk batch", input: arrived)
    if arrived.is_empty() or arrived.ends_with("\n") or arrived.ends_with("\n ") {
      expect result == CommandResult { stdout: answers[..whole].join("") }
      listed = prints("desk list")
      expect listed.contains("offer 13: 35 + 2.5 per ton\n") == (whole >= 1)
      expect listed.contains("offer 12:") == (whole < 3)
    } else {
      expect result == cut_off(whole + 1)
      expect read_file_bytes("desk/pages") == before and read_file_bytes("desk/journal") is none
    }
  })
}

test "crossovers that no float could tell apart are exact" with scenarios {
  with_desk(() => {
    _ = prints("wide init")
    _ = prints("wide add 0 922337203685477.5807")
    _ = prints("wide add 922337203685477.5805 0.0001")
    _ = prints("wide add 922337203685477.5806 0")
    expect prints("wide stretches").lines().map(line => line.cut(':').0) == [
      "[0, 9223372036854775805/9223372036854775806] offer 1",
      "(9223372036854775805/9223372036854775806, 1] offer 2",
      "(1, inf) offer 3",
    ]
    expect prints("wide best 9223372036854775806/9223372036854775807").starts_with("offer 2:")
  })
}

test "a day at a desk whose ships have limits" with scenarios {
  with_no_book(() => {
    expect prints("ships init") == ""
    expect batch_prints("ships", [
      "best 10",
      "add 1000 30 --max 5000",
      "add 20000 25 --min 8000 --max 20000",
      "stretches",
      "best 5000",
      "best 5000.0001",
      "best 8000",
      "best 60000",
    ])
      == [
        "no offers",
        "added offer 1: 1000 + 30 per ton, max 5000",
        "added offer 2: 20000 + 25 per ton, min 8000, max 20000",
        "[0, 5000] offer 1: 1000 + 30 per ton, max 5000",
        "(5000, 8000) no offer",
        "[8000, 20000] offer 2: 20000 + 25 per ton, min 8000, max 20000",
        "(20000, inf) no offer",
        "offer 1: 1000 + 30 per ton, max 5000, 151000 in all",
        "no offer takes that cargo",
        "offer 2: 20000 + 25 per ton, min 8000, max 20000, 220000 in all",
        "no offer takes that cargo",
      ]

    expect prints("ships add 5000 24 --max 12500.5 --min 10000")
      == "added offer 3: 5000 + 24 per ton, min 10000, max 25001/2\n"
    expect run_command("ships add 1000 20 --min 5000 --max 4999.5")
      is CommandResult { exit_code: 2, stdout: "", .. }
    expect run_command("ships batch", input: "withdraw 1\nadd 1000 20 --max 5000 --max 6000\n")
      == bad_line(2, "--max was given twice")
    expect batch_prints("ships", [
      "add 29000 24 --min 9000 --max 16000",
      "add 0 20 --min 18000 --max 18000",
      "add 40000 31 --min 0",
      "stretches",
      "best 9000",
      "best 25001/2",
    ])
      == [
        "added offer 4: 29000 + 24 per ton, min 9000, max 16000",
        "added offer 5: 0 + 20 per ton, min 18000, max 18000",
        "added offer 6: 40000 + 31 per ton",
        "[0, 5000] offer 1: 1000 + 30 per ton, max 5000",
        "(5000, 8000) offer 6: 40000 + 31 per ton",
        "[8000, 9000] offer 2: 20000 + 25 per ton, min 8000, max 20000",
        "(9000, 10000) offer 4: 29000 + 24 per ton, min 9000, max 16000",
        "[10000, 25001/2] offer 3: 5000 + 24 per ton, min 10000, max 25001/2",
        "(25001/2, 16000] offer 4: 29000 + 24 per ton, min 9000, max 16000",
        "(16000, 18000) offer 2: 20000 + 25 per ton, min 8000, max 20000",
        "[18000, 18000] offer 5: 0 + 20 per ton, min 18000, max 18000",
        "(18000, 20000] offer 2: 20000 + 25 per ton, min 8000, max 20000",
        "(20000, inf) offer 6: 40000 + 31 per ton",
        "offer 2: 20000 + 25 per ton, min 8000, max 20000, 245000 in all",
        "offer 3: 5000 + 24 per ton, min 10000, max 25001/2, 305012 in all",
      ]

    expect batch_prints("ships", [
      "add 20000 25 --min 7000",
      "best 8000",
      "withdraw 2",
      "withdraw 6",
      "withdraw 1",
      "withdraw 3",
      "stretches",
    ])
      == [
        "added offer 7: 20000 + 25 per ton, min 7000",
        "offer 2: 20000 + 25 per ton, min 8000, max 20000, 220000 in all",
        "withdrew offer 2: 20000 + 25 per ton, min 8000, max 20000",
        "withdrew offer 6: 40000 + 31 per ton",
        "withdrew offer 1: 1000 + 30 per ton, max 5000",
        "withdrew offer 3: 5000 + 24 per ton, min 10000, max 25001/2",
        "[0, 7000) no offer",
        "[7000, 9000) offer 7: 20000 + 25 per ton, min 7000",
        "[9000, 16000] offer 4: 29000 + 24 per ton, min 9000, max 16000",
        "(16000, 18000) offer 7: 20000 + 25 per ton, min 7000",
        "[18000, 18000] offer 5: 0 + 20 per ton, min 18000, max 18000",
        "(18000, inf) offer 7: 20000 + 25 per ton, min 7000",
      ]

    expect batch_prints("ships", ["add 7 1 --max 0", "best 0", "best 1/3", "list"]) == [
      "added offer 8: 7 + 1 per ton, max 0",
      "offer 8: 7 + 1 per ton, max 0, 7 in all",
      "no offer takes that cargo",
      "offer 4: 29000 + 24 per ton, min 9000, max 16000",
      "offer 5: 0 + 20 per ton, min 18000, max 18000",
      "offer 7: 20000 + 25 per ton, min 7000",
      "offer 8: 7 + 1 per ton, max 0",
    ]

    expect prints("ships check") == "ok: 4 offers (4 winning) in 5 pages (0 free)\n"
  })
}

test "bad limits are refused, and use up no number" with scenarios {
  (words, message) = each(
    ("--min 5 --max 4.9999", "--min is above --max"),
    ("--max 0 --min 1/3", "--min is above --max"),
    ("--min 1 --min 1", "--min was given twice"),
    ("--min 0 --min 5", "--min was given twice"),
    ("--max 5 --min 1 --max 6", "--max was given twice"),
    ("--min", "--min needs a value after it"),
    ("--min 1 --max", "--max needs a value after it"),
    ("--min --max 5", "--min needs a value after it"),
    ("--max -1", "--max {not_tons}"),
    ("--max 1/0", "--max {not_tons}"),
    ("--min inf", "--min {not_tons}"),
    ("--max 9223372036854775808", "--max is out of range"),
    ("--most 5", "the word --most doesn't belong there"),
  )
  with_desk(() => {
    before = read_file_bytes("desk/pages")
    expect run_command("desk add 1 1 {words}") is CommandResult { exit_code: 2, stdout: "", .. }
    expect run_command("desk batch", input: "add 1 1\nadd 1 1 {words}\n") == bad_line(2, message)
    expect read_file_bytes("desk/pages") == before
  })
}

test "a min of zero is no min, however it's written" with scenarios {
  zero = each("0", "0.00", "0/7")
  with_desk(() => {
    expect prints("desk add 1 1 --min {zero}") == "added offer 5: 1 + 1 per ton\n"
    expect prints("desk check").ends_with("in 3 pages (0 free)\n")
    expect prints("desk add 1 1 --min {zero} --max {zero}")
      == "added offer 6: 1 + 1 per ton, max 0\n"
  })
}

test "a book whose offers with limits are all withdrawn is empty again" with scenarios {
  with_no_book(() => {
    _ = prints("ships init")
    expect batch_prints("ships", [
      "add 1 1 --min 5", "best 4", "withdraw 1", "best 4", "stretches", "list",
    ])
      == [
        "added offer 1: 1 + 1 per ton, min 5",
        "no offer takes that cargo",
        "withdrew offer 1: 1 + 1 per ton, min 5",
        "no offers",
      ]
  })
}

test "the help shows the limits" with scenarios {
  with_no_book(() => {
    help = prints(each("--help", "desk add --help"))
    expect help.contains("--min") and help.contains("--max")
  })
}

test "a desk quotes from the stretches in whole tons" with scenarios {
  with_no_book(() => {
    expect prints("ships init") == "" and prints("ships stretches --whole") == ""
    expect batch_prints("ships", ["add 1000 30 --max 5000", "add 3500 27 --max 20000", "stretches"])
      == [
        "added offer 1: 1000 + 30 per ton, max 5000",
        "added offer 2: 3500 + 27 per ton, max 20000",
        "[0, 2500/3] offer 1: 1000 + 30 per ton, max 5000",
        "(2500/3, 20000] offer 2: 3500 + 27 per ton, max 20000",
        "(20000, inf) no offer",
      ]
    expect prints("ships stretches --whole").lines() == [
      "0 to 833 tons, offer 1: 1000 + 30 per ton, max 5000",
      "834 to 20000 tons, offer 2: 3500 + 27 per ton, max 20000",
      "20001 tons and up, no offer",
    ]

    expect batch_prints("ships", [
      "add 9000 40 --max 20001",
      "add 60000 39",
      "stretches --whole",
      "withdraw 2",
      "stretches --whole",
    ])
      == [
        "added offer 3: 9000 + 40 per ton, max 20001",
        "added offer 4: 60000 + 39 per ton",
        "0 to 833 tons, offer 1: 1000 + 30 per ton, max 5000",
        "834 to 20000 tons, offer 2: 3500 + 27 per ton, max 20000",
        "20001 to 20001 tons, offer 3: 9000 + 40 per ton, max 20001",
        "20002 tons and up, offer 4: 60000 + 39 per ton",
        "withdrew offer 2: 3500 + 27 per ton, max 20000",
        "0 to 5000 tons, offer 1: 1000 + 30 per ton, max 5000",
        "5001 to 20001 tons, offer 3: 9000 + 40 per ton, max 20001",
        "20002 tons and up, offer 4: 60000 + 39 per ton",
      ]

    expect batch_prints("ships", [
      "withdraw 1",
      "withdraw 3",
      "stretches --whole",
      "add 100 50 --max 12.25",
      "add 7 1 --max 0",
      "stretches --whole",
      "stretches",
    ])
      == [
        "withdrew offer 1: 1000 + 30 per ton, max 5000",
        "withdrew offer 3: 9000 + 40 per ton, max 20001",
        "0 tons and up, offer 4: 60000 + 39 per ton",
        "added offer 5: 100 + 50 per ton, max 49/4",
        "added offer 6: 7 + 1 per ton, max 0",
        "0 to 0 tons, offer 6: 7 + 1 per ton, max 0",
        "1 to 12 tons, offer 5: 100 + 50 per ton, max 49/4",
        "13 tons and up, offer 4: 60000 + 39 per ton",
        "[0, 0] offer 6: 7 + 1 per ton, max 0",
        "(0, 49/4] offer 5: 100 + 50 per ton, max 49/4",
        "(49/4, inf) offer 4: 60000 + 39 per ton",
      ]
  })
}

test "a crossover at the largest tonnage is printed in whole tons" with scenarios {
  with_no_book(() => {
    _ = prints("ships init")
    _ = batch_prints("ships", ["add 0 0.0001", "add 922337203685477.5807 0"])
    expect prints("ships stretches --whole").lines() == [
      "0 to 9223372036854775807 tons, offer 1: 0 + 0.0001 per ton",
      "9223372036854775808 tons and up, offer 2: 922337203685477.5807 + 0 per ton",
    ]
  })
}

test "--whole is refused twice, with a value or with another command" with scenarios {
  (words, message) = each(
    ("stretches --whole --whole", "the word --whole doesn't belong there"),
    ("stretches --whole 1", "the word 1 doesn't belong there"),
    ("stretches --whole=true", `the word "--whole=true" doesn't belong there`),
    ("stretches --whole=false", `the word "--whole=false" doesn't belong there`),
    ("stretches --whole=", `the word "--whole=" doesn't belong there`),
    ("--whole stretches", "a batch has no command --whole"),
    ("init --whole", "a batch has no command init"),
    ("add 1 1 --whole", "the word --whole doesn't belong there"),
    ("withdraw 1 --whole", "the word --whole doesn't belong there"),
    ("best 5 --whole", "the word --whole doesn't belong there"),
    ("list --whole", "the word --whole doesn't belong there"),
    ("batch --whole", "a batch has no command batch"),
    ("check --whole", "a batch has no command check"),
  )
  with_desk(() => {
    before = read_file_bytes("desk/pages")
    expect run_command("desk {words}") is CommandResult { exit_code: 2, stdout: "", .. }
    expect run_command("desk batch", input: "withdraw 1\n{words}\n") == bad_line(2, message)
    expect read_file_bytes("desk/pages") == before
  })
}

test "asking for whole tons changes no file, even with a journal waiting" with scenarios {
  with_old_desk(() => {
    before = (read_file_bytes("desk/pages"), read_file_bytes("desk/journal"))
    card = "0 tons and up, offer 2: 3500 + 27 per ton\n"
    expect prints("desk stretches --whole") == card
    expect prints("desk batch", "stretches --whole\n") == card
    expect (read_file_bytes("desk/pages"), read_file_bytes("desk/journal")) == before
  })
}

test "the help shows --whole" with scenarios {
  with_no_book(() => {
    help = prints(each("--help", "desk stretches --help"))
    expect help.contains("--whole") and not help.contains("repeated")
  })
}

test "an old book with a journal opens as it is, and accepts offers with limits" with scenarios {
  with_old_desk(() => {
    expect prints("desk list") == "offer 2: 3500 + 27 per ton\noffer 3: 4000 + 27.5 per ton\n"
    expect prints("desk check") == "ok: 2 offers (1 winning) in 3 pages (0 free)\n"

    _ = prints("desk add 100 20 --min 5 --max 9")
    expect prints("desk stretches").lines() == [
      "[0, 5) offer 2: 3500 + 27 per ton",
      "[5, 9] offer 4: 100 + 20 per ton, min 5, max 9",
      "(9, inf) offer 2: 3500 + 27 per ton",
    ]
    expect prints("desk check") == "ok: 3 offers (2 winning) in 5 pages (0 free)\n"
  })
}

test "a database's export is read, and a refusal gives its reason" with scenarios {
  with_no_book(() => {
    expect prints("ships init") == ""
    expect prints("ships add 1000 30 --max 5000.000000000000000000")
      == "added offer 1: 1000 + 30 per ton, max 5000\n"
    expect batch_prints("ships", [
      "add 3500 27 --min 900.50000000000000000000000 --max 50000.000000000000000",
      "best 0.00000000000000000000",
      "best 900.000000000000000000",
      "best 900.500000000000000000",
      "best 50000.000000000000000",
      "stretches",
    ])
      == [
        "added offer 2: 3500 + 27 per ton, min 1801/2, max 50000",
        "offer 1: 1000 + 30 per ton, max 5000, 1000 in all",
        "offer 1: 1000 + 30 per ton, max 5000, 28000 in all",
        "offer 2: 3500 + 27 per ton, min 1801/2, max 50000, 27813.5 in all",
        "offer 2: 3500 + 27 per ton, min 1801/2, max 50000, 1353500 in all",
        "[0, 1801/2) offer 1: 1000 + 30 per ton, max 5000",
        "[1801/2, 50000] offer 2: 3500 + 27 per ton, min 1801/2, max 50000",
        "(50000, inf) no offer",
      ]

    expect run_command("ships add 922337203685477.5808 1") == refused("FIXED is out of range")
    expect run_command("ships best 9223372036854775808") == refused("TONS is out of range")
    expect run_command("ships add 1 1 --max 5000.000000000000000001")
      == refused("--max is out of range")
    expect run_command("ships batch", input: "withdraw 1\n\nadd 1 1 --min 5 --max 4\n")
      == bad_line(3, "--min is above --max")

    largest = "offer 3: 922337203685477.5807 + 0 per ton, min 9223372036854775807"
    expect batch_prints("ships", [
      "best 9223372036854775807.000",
      "add 922337203685477.5807 0 --min 9223372036854775807.0",
      "best 9223372036854775807.000",
      "list",
    ])
      == [
        "no offer takes that cargo",
        "added {largest}",
        "{largest}, 922337203685477.5807 in all",
        "offer 1: 1000 + 30 per ton, max 5000",
        "offer 2: 3500 + 27 per ton, min 1801/2, max 50000",
        largest,
      ]
  })
}

table Slot | label: Str | before: Str             | after: Str {
  fixed    | "FIXED"    | "add"                   | "1 --max 5"
  rate     | "RATE"     | "add 1"                 | ""
  tons     | "TONS"     | "best"                  | ""
  min      | "--min"    | "add 1 1 --min"         | ""
  max      | "--max"    | "add 1 1 --min 0 --max" | ""
  offer    | "OFFER"    | "withdraw"              | ""
}

// Some words that can't go in the slot, each with the reason.
fn Slot.misfits(self, digits: u64) -> List<(Text, Text)> {
  huge = "{i128(Int.max_value()) + 1 + digits}"
  (range, junk) = ("is out of range", ["{digits}x", "{huge}x", "1.2.{digits}", "."])
  reasons: List<(List<Text>, Text)> = match self {
    :fixed | :rate => [
      (["{huge}e-4", "{huge}.0000", "-{huge}", "{digits}1e15"], range),
      (["-{digits % 1000}.5"], "must be at least 0"),
      (
        junk + ["0.{digits}0001", "922337203685477.58069"],
        "has to be a number with at most 4 decimal places",
      ),
    ]
    :tons | :min | :max => [
      ([huge, "{huge}.0", "{huge}/7", "7/{huge}", "0.{huge}1", "0.{"0".repeat(18)}1"], range),
      (junk + ["-{huge}", "{huge}/0", "1e3"], not_tons),
    ]
    :offer => [([huge], range), (["0"], "must be at least 1"), (junk, "has to be an integer")]
  }

  reasons.flat_map(((words, reason)) => words.map(word => (copy word, copy reason)))
}

test "a bad number's refusal names its part and the true reason, in a batch too" (
  slot: Slot,
  digits: u64,
) with scenarios {
  set_time_limit(120s)
  with_no_book(() => {
    for (word, reason) in slot.misfits(digits) {
      line = "{slot.before} {word} {slot.after}".trim()
      expect run_command("desk {line}") == refused("{slot.label} {reason}")
      expect run_command("desk batch", input: "list\n{line}\n")
        == bad_line(2, "{slot.label} {reason}")
    }
  })
}
