// The cheapest offer wins, a tie goes to the earlier one, and a hidden one takes over in its turn.
import server/scenarios
import ./desk { prints, with_desk }

test "a hidden offer comes back when its better is withdrawn" with scenarios {
  with_desk(() => {
    expect prints("desk stretches").lines() == [
      "[0, 2500/3] offer 1: 1000 + 30 per ton",
      "(2500/3, 3300] offer 2: 3500 + 27 per ton",
      "(3300, inf) offer 4: 20000 + 22 per ton",
    ]
    expect prints("desk check") == "ok: 4 offers (3 winning) in 3 pages (0 free)\n"
    expect prints("desk best 2500/3") == "offer 1: 1000 + 30 per ton, 26000 in all\n"
    expect prints("desk best 833.34") == "offer 2: 3500 + 27 per ton, 26000.18 in all\n"
    expect prints("desk withdraw 2") == "withdrew offer 2: 3500 + 27 per ton\n"
    expect prints("desk best 2000") == "offer 3: 4000 + 27.5 per ton, 59000 in all\n"
    expect prints("desk list").lines() == [
      "offer 1: 1000 + 30 per ton",
      "offer 3: 4000 + 27.5 per ton",
      "offer 4: 20000 + 22 per ton",
    ]
  })
}

test "an offer that's withdrawn and made again goes behind its twin" with scenarios {
  with_desk(() => {
    expect prints("desk add 1000 30") == "added offer 5: 1000 + 30 per ton\n"
    expect prints("desk best 0").starts_with("offer 1:")
    _ = prints("desk withdraw 1")
    expect prints("desk add 1000 30") == "added offer 6: 1000 + 30 per ton\n"
    expect prints("desk best 0").starts_with("offer 5:")
  })
}

test "an empty book has no winner" with scenarios {
  with_desk(() => {
    expect prints("new init") == ""
    expect prints("new best 5") == "no offers\n"
    expect prints("new stretches") == "" and prints("new list") == ""
  })
}

test "crossovers that no float could tell apart are exact" with scenarios {
  with_desk(() => {
    _ = prints("wide init")
    _ = prints("wide add 0 922337203685477.5807")
    _ = prints("wide add 922337203685477.5805 0.0001")
    _ = prints("wide add 922337203685477.5806 0")
    expect prints("wide stretches").lines().map(line => line.cut(':').0) == [
      "[0, 9223372036854775805/9223372036854775806] offer 1",
      "(9223372036854775805/9223372036854775806, 1] offer 2",
      "(1, inf) offer 3",
    ]
    expect prints("wide best 9223372036854775806/9223372036854775807").starts_with("offer 2:")
  })
}
