// An offer competes only for the cargoes from its min to its max.
import server/scenarios { CommandResult, run_command }
import ./desk { bad_line, batch_prints, prints, with_desk, with_no_book }

test "a day at a desk whose ships have limits" with scenarios {
  with_no_book(() => {
    expect prints("ships init") == ""
    expect batch_prints("ships", [
      "best 10",
      "add 1000 30 --max 5000",
      "add 20000 25 --min 8000 --max 20000",
      "stretches",
      "best 5000",
      "best 5000.0001",
      "best 8000",
      "best 60000",
    ])
      == [
        "no offers",
        "added offer 1: 1000 + 30 per ton, max 5000",
        "added offer 2: 20000 + 25 per ton, min 8000, max 20000",
        "[0, 5000] offer 1: 1000 + 30 per ton, max 5000",
        "(5000, 8000) no offer",
        "[8000, 20000] offer 2: 20000 + 25 per ton, min 8000, max 20000",
        "(20000, inf) no offer",
        "offer 1: 1000 + 30 per ton, max 5000, 151000 in all",
        "no offer takes that cargo",
        "offer 2: 20000 + 25 per ton, min 8000, max 20000, 220000 in all",
        "no offer takes that cargo",
      ]

    expect prints("ships add 5000 24 --max 12500.5 --min 10000")
      == "added offer 3: 5000 + 24 per ton, min 10000, max 25001/2\n"
    expect run_command("ships add 1000 20 --min 5000 --max 4999.5")
      is CommandResult { exit_code: 2, stdout: "", .. }
    expect run_command("ships batch", input: "withdraw 1\nadd 1000 20 --max 5000 --max 6000\n")
      == bad_line(2, "--max was given twice")
    expect batch_prints("ships", [
      "add 29000 24 --min 9000 --max 16000",
      "add 0 20 --min 18000 --max 18000",
      "add 40000 31 --min 0",
      "stretches",
      "best 9000",
      "best 25001/2",
    ])
      == [
        "added offer 4: 29000 + 24 per ton, min 9000, max 16000",
        "added offer 5: 0 + 20 per ton, min 18000, max 18000",
        "added offer 6: 40000 + 31 per ton",
        "[0, 5000] offer 1: 1000 + 30 per ton, max 5000",
        "(5000, 8000) offer 6: 40000 + 31 per ton",
        "[8000, 9000] offer 2: 20000 + 25 per ton, min 8000, max 20000",
        "(9000, 10000) offer 4: 29000 + 24 per ton, min 9000, max 16000",
        "[10000, 25001/2] offer 3: 5000 + 24 per ton, min 10000, max 25001/2",
        "(25001/2, 16000] offer 4: 29000 + 24 per ton, min 9000, max 16000",
        "(16000, 18000) offer 2: 20000 + 25 per ton, min 8000, max 20000",
        "[18000, 18000] offer 5: 0 + 20 per ton, min 18000, max 18000",
        "(18000, 20000] offer 2: 20000 + 25 per ton, min 8000, max 20000",
        "(20000, inf) offer 6: 40000 + 31 per ton",
        "offer 2: 20000 + 25 per ton, min 8000, max 20000, 245000 in all",
        "offer 3: 5000 + 24 per ton, min 10000, max 25001/2, 305012 in all",
      ]

    expect batch_prints("ships", [
      "add 20000 25 --min 7000",
      "best 8000",
      "withdraw 2",
      "withdraw 6",
      "withdraw 1",
      "withdraw 3",
      "stretches",
    ])
      == [
        "added offer 7: 20000 + 25 per ton, min 7000",
        "offer 2: 20000 + 25 per ton, min 8000, max 20000, 220000 in all",
        "withdrew offer 2: 20000 + 25 per ton, min 8000, max 20000",
        "withdrew offer 6: 40000 + 31 per ton",
        "withdrew offer 1: 1000 + 30 per ton, max 5000",
        "withdrew offer 3: 5000 + 24 per ton, min 10000, max 25001/2",
        "[0, 7000) no offer",
        "[7000, 9000) offer 7: 20000 + 25 per ton, min 7000",
        "[9000, 16000] offer 4: 29000 + 24 per ton, min 9000, max 16000",
        "(16000, 18000) offer 7: 20000 + 25 per ton, min 7000",
        "[18000, 18000] offer 5: 0 + 20 per ton, min 18000, max 18000",
        "(18000, inf) offer 7: 20000 + 25 per ton, min 7000",
      ]

    expect batch_prints("ships", ["add 7 1 --max 0", "best 0", "best 1/3", "list"]) == [
      "added offer 8: 7 + 1 per ton, max 0",
      "offer 8: 7 + 1 per ton, max 0, 7 in all",
      "no offer takes that cargo",
      "offer 4: 29000 + 24 per ton, min 9000, max 16000",
      "offer 5: 0 + 20 per ton, min 18000, max 18000",
      "offer 7: 20000 + 25 per ton, min 7000",
      "offer 8: 7 + 1 per ton, max 0",
    ]

    expect prints("ships check") == "ok: 4 offers (4 winning) in 5 pages (0 free)\n"
  })
}

test "a min of zero is no min, however it's written" with scenarios {
  zero = each("0", "0.00", "0/7")
  with_desk(() => {
    expect prints("desk add 1 1 --min {zero}") == "added offer 5: 1 + 1 per ton\n"
    expect prints("desk check").ends_with("in 3 pages (0 free)\n")
    expect prints("desk add 1 1 --min {zero} --max {zero}")
      == "added offer 6: 1 + 1 per ton, max 0\n"
  })
}

test "a book whose offers with limits are all withdrawn is empty again" with scenarios {
  with_no_book(() => {
    _ = prints("ships init")
    expect batch_prints("ships", [
      "add 1 1 --min 5", "best 4", "withdraw 1", "best 4", "stretches", "list",
    ])
      == [
        "added offer 1: 1 + 1 per ton, min 5",
        "no offer takes that cargo",
        "withdrew offer 1: 1 + 1 per ton, min 5",
        "no offers",
      ]
  })
}
