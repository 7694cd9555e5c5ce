// The cheapest offer wins, a tie goes to the earlier one, and a hidden one takes over in its turn.
import server/scenarios { CommandResult, run_command }
import ./desk { batch_prints, failure, prints, with_desk, with_no_book }

test "a hidden offer comes back when its better is withdrawn" with scenarios {
  with_desk(() => {
    expect prints("desk stretches").lines() == [
      "[0, 2500/3] offer 1: 1000 + 30 per ton",
      "(2500/3, 3300] offer 2: 3500 + 27 per ton",
      "(3300, inf) offer 4: 20000 + 22 per ton",
    ]
    expect prints("desk check") == "ok: 4 offers (3 winning) in 3 pages (0 free)\n"
    expect prints("desk best 2500/3") == "offer 1: 1000 + 30 per ton, 26000 in all\n"
    expect prints("desk best 833.34") == "offer 2: 3500 + 27 per ton, 26000.18 in all\n"
    expect prints("desk withdraw 2") == "withdrew offer 2: 3500 + 27 per ton\n"
    expect prints("desk best 2000") == "offer 3: 4000 + 27.5 per ton, 59000 in all\n"
    expect prints("desk list").lines() == [
      "offer 1: 1000 + 30 per ton",
      "offer 3: 4000 + 27.5 per ton",
      "offer 4: 20000 + 22 per ton",
    ]
  })
}

test "an offer that's withdrawn and made again goes behind its twin" with scenarios {
  with_desk(() => {
    expect prints("desk add 1000 30") == "added offer 5: 1000 + 30 per ton\n"
    expect prints("desk best 0").starts_with("offer 1:")
    _ = prints("desk withdraw 1")
    expect prints("desk add 1000 30") == "added offer 6: 1000 + 30 per ton\n"
    expect prints("desk best 0").starts_with("offer 5:")
  })
}

test "an empty book has no winner" with scenarios {
  with_desk(() => {
    expect prints("new init") == ""
    expect prints("new best 5") == "no offers\n"
    expect prints("new stretches") == "" and prints("new list") == ""
  })
}

test "crossovers that no float could tell apart are exact" with scenarios {
  with_desk(() => {
    _ = prints("wide init")
    _ = prints("wide add 0 922337203685477.5807")
    _ = prints("wide add 922337203685477.5805 0.0001")
    _ = prints("wide add 922337203685477.5806 0")
    expect prints("wide stretches").lines().map(line => line.cut(':').0) == [
      "[0, 9223372036854775805/9223372036854775806] offer 1",
      "(9223372036854775805/9223372036854775806, 1] offer 2",
      "(1, inf) offer 3",
    ]
    expect prints("wide best 9223372036854775806/9223372036854775807").starts_with("offer 2:")
  })
}

test "a day at a desk with twins, and a ship that takes no whole tonnage" with scenarios {
  with_no_book(() => {
    expect prints("quay init") == ""
    expect batch_prints("quay", [
      "add 1000 30",
      "add 1000 30",
      "add 3.5e3 27",
      "best 1/7",
      "best 2500/3",
      "withdraw 1",
      "add 1000 30",
      "best 0",
    ])
      == [
        "added offer 1: 1000 + 30 per ton",
        "added offer 2: 1000 + 30 per ton",
        "added offer 3: 3500 + 27 per ton",
        "offer 1: 1000 + 30 per ton, 7030/7 in all",
        "offer 1: 1000 + 30 per ton, 26000 in all",
        "withdrew offer 1: 1000 + 30 per ton",
        "added offer 4: 1000 + 30 per ton",
        "offer 2: 1000 + 30 per ton, 1000 in all",
      ]

    expect run_command("quay batch", input: "add 0 0\nwithdraw 1\n")
      == failure(1, "there's no live offer 1")
    expect prints("quay add --min=10.25 1 1 --max 10.75")
      == "added offer 5: 1 + 1 per ton, min 41/4, max 43/4\n"
    expect run_command("quay init") is CommandResult { exit_code: 3, stdout: "", .. }
    expect batch_prints("quay", ["stretches", "stretches --whole", "best 10.5"]) == [
      "[0, 41/4) offer 2: 1000 + 30 per ton",
      "[41/4, 43/4] offer 5: 1 + 1 per ton, min 41/4, max 43/4",
      "(43/4, 2500/3] offer 2: 1000 + 30 per ton",
      "(2500/3, inf) offer 3: 3500 + 27 per ton",
      "0 to 833 tons, offer 2: 1000 + 30 per ton",
      "834 tons and up, offer 3: 3500 + 27 per ton",
      "offer 5: 1 + 1 per ton, min 41/4, max 43/4, 11.5 in all",
    ]

    expect prints("quay check") == "ok: 4 offers (3 winning) in 5 pages (0 free)\n"
    expect run_command("qauy best 5") == failure(3, `"qauy/pages": no such file or folder`)
  })
}
