// `stretches --whole` names the winner of every whole tonnage.
import server/scenarios
import ./desk { batch_prints, prints, with_no_book }

test "a desk quotes from the stretches in whole tons" with scenarios {
  with_no_book(() => {
    expect prints("ships init") == "" and prints("ships stretches --whole") == ""
    expect batch_prints("ships", ["add 1000 30 --max 5000", "add 3500 27 --max 20000", "stretches"])
      == [
        "added offer 1: 1000 + 30 per ton, max 5000",
        "added offer 2: 3500 + 27 per ton, max 20000",
        "[0, 2500/3] offer 1: 1000 + 30 per ton, max 5000",
        "(2500/3, 20000] offer 2: 3500 + 27 per ton, max 20000",
        "(20000, inf) no offer",
      ]
    expect prints("ships stretches --whole").lines() == [
      "0 to 833 tons, offer 1: 1000 + 30 per ton, max 5000",
      "834 to 20000 tons, offer 2: 3500 + 27 per ton, max 20000",
      "20001 tons and up, no offer",
    ]

    expect batch_prints("ships", [
      "add 9000 40 --max 20001",
      "add 60000 39",
      "stretches --whole",
      "withdraw 2",
      "stretches --whole",
    ])
      == [
        "added offer 3: 9000 + 40 per ton, max 20001",
        "added offer 4: 60000 + 39 per ton",
        "0 to 833 tons, offer 1: 1000 + 30 per ton, max 5000",
        "834 to 20000 tons, offer 2: 3500 + 27 per ton, max 20000",
        "20001 to 20001 tons, offer 3: 9000 + 40 per ton, max 20001",
        "20002 tons and up, offer 4: 60000 + 39 per ton",
        "withdrew offer 2: 3500 + 27 per ton, max 20000",
        "0 to 5000 tons, offer 1: 1000 + 30 per ton, max 5000",
        "5001 to 20001 tons, offer 3: 9000 + 40 per ton, max 20001",
        "20002 tons and up, offer 4: 60000 + 39 per ton",
      ]

    expect batch_prints("ships", [
      "withdraw 1",
      "withdraw 3",
      "stretches --whole",
      "add 100 50 --max 12.25",
      "add 7 1 --max 0",
      "stretches --whole",
      "stretches",
    ])
      == [
        "withdrew offer 1: 1000 + 30 per ton, max 5000",
        "withdrew offer 3: 9000 + 40 per ton, max 20001",
        "0 tons and up, offer 4: 60000 + 39 per ton",
        "added offer 5: 100 + 50 per ton, max 49/4",
        "added offer 6: 7 + 1 per ton, max 0",
        "0 to 0 tons, offer 6: 7 + 1 per ton, max 0",
        "1 to 12 tons, offer 5: 100 + 50 per ton, max 49/4",
        "13 tons and up, offer 4: 60000 + 39 per ton",
        "[0, 0] offer 6: 7 + 1 per ton, max 0",
        "(0, 49/4] offer 5: 100 + 50 per ton, max 49/4",
        "(49/4, inf) offer 4: 60000 + 39 per ton",
      ]
  })
}

test "a crossover at the largest tonnage is printed in whole tons" with scenarios {
  with_no_book(() => {
    _ = prints("ships init")
    _ = batch_prints("ships", ["add 0 0.0001", "add 922337203685477.5807 0"])
    expect prints("ships stretches --whole").lines() == [
      "0 to 9223372036854775807 tons, offer 1: 0 + 0.0001 per ton",
      "9223372036854775808 tons and up, offer 2: 922337203685477.5807 + 0 per ton",
    ]
  })
}
