// These tests run the real main on a simulated machine.
import server/scenarios { CommandResult, read_file_bytes, run_command, write_file }

fn prints(command: Str, input: Str = "") -> Text {
  result = run_command(command, input: input)
  expect result.exit_code == 0 and result.stderr == ""
  result.stdout
}

// Offer 3 is hidden behind offer 2.
fn with_desk(scene: fn()) {
  scenarios.run(main, autostart: false, () => {
    for command in ["init", "add 1000 30", "add 3500 27", "add 4000 27.5", "add 20000 22"] {
      _ = prints("desk {command}")
    }

    scene()
  })
}

fn failure(exit_code: u8, message: Str) -> CommandResult {
  CommandResult { exit_code, stderr: "offers: {message}\n" }
}

test "a hidden offer comes back when its better is withdrawn" with scenarios {
  with_desk(() => {
    expect prints("desk stretches").lines() == [
      "[0, 2500/3] offer 1: 1000 + 30 per ton",
      "(2500/3, 3300] offer 2: 3500 + 27 per ton",
      "(3300, inf) offer 4: 20000 + 22 per ton",
    ]
    expect prints("desk check") == "ok: 4 offers (3 winning) in 3 pages (0 free)\n"
    expect prints("desk best 2500/3") == "offer 1: 1000 + 30 per ton, 26000 in all\n"
    expect prints("desk best 833.34") == "offer 2: 3500 + 27 per ton, 26000.18 in all\n"
    expect prints("desk withdraw 2") == "withdrew offer 2: 3500 + 27 per ton\n"
    expect prints("desk best 2000") == "offer 3: 4000 + 27.5 per ton, 59000 in all\n"
    expect prints("desk list").lines() == [
      "offer 1: 1000 + 30 per ton",
      "offer 3: 4000 + 27.5 per ton",
      "offer 4: 20000 + 22 per ton",
    ]
  })
}

test "an offer that's withdrawn and made again goes behind its twin" with scenarios {
  with_desk(() => {
    expect prints("desk add 1000 30") == "added offer 5: 1000 + 30 per ton\n"
    expect prints("desk best 0").starts_with("offer 1:")
    _ = prints("desk withdraw 1")
    expect prints("desk add 1000 30") == "added offer 6: 1000 + 30 per ton\n"
    expect prints("desk best 0").starts_with("offer 5:")
  })
}

test "an empty book has no winner" with scenarios {
  with_desk(() => {
    expect prints("new init") == ""
    expect prints("new best 5") == "no offers\n"
    expect prints("new stretches") == "" and prints("new list") == ""
  })
}

test "a mistake is refused, and changes nothing" with scenarios {
  with_desk(() => {
    before = read_file_bytes("desk/pages")
    expect run_command("desk withdraw 9") == failure(1, "there's no live offer 9")
    expect run_command("dsek add 1 1") == failure(3, `"dsek/pages": no such file or folder`)
    expect run_command("desk init").exit_code == 3
    for words in ["add -1 5", "add 1 0.00001", "add 1e15 1", "best -1", "best 1/0", "withdraw 0"] {
      expect run_command("desk {words}").exit_code == 2
    }

    expect read_file_bytes("desk/pages") == before
  })
}

test "a damaged page gives no answer" with scenarios {
  with_desk(() => {
    var contents = read_file_bytes("desk/pages") else panic("there's a book")
    contents[page.page_size + 20] ^= 1
    write_file("desk/pages", contents)
    for words in ["best 5", "stretches", "add 1 1", "withdraw 1", "check"] {
      expect run_command("desk {words}")
        == failure(3, "the book is damaged: page 1 isn't as it was written")
    }
  })
}

test "a batch sees its own changes, and saves them" with scenarios {
  with_desk(() => {
    expect prints("desk batch", "add 0 31\r\n\n  best\t10\nwithdraw 5\nwithdraw 1\nbest 10").lines()
      == [
        "added offer 5: 0 + 31 per ton",
        "offer 5: 0 + 31 per ton, 310 in all",
        "withdrew offer 5: 0 + 31 per ton",
        "withdrew offer 1: 1000 + 30 per ton",
        "offer 2: 3500 + 27 per ton, 3770 in all",
      ]
    expect prints("desk list").starts_with("offer 2:")
    expect prints("desk batch", "list\nstretches") == prints("desk list") + prints("desk stretches")
    expect prints("desk batch", "") == ""
  })
}

test "a batch with a mistake does nothing, and confirms nothing" with scenarios {
  with_desk(() => {
    before = prints("desk list")
    expect run_command("desk batch", input: "add 1 1\nwithdraw 2\nwithdraw 2\n")
      == failure(1, "there's no live offer 2")
    for line in ["add 1", "add 1 2 3", "add -1 2", "withdraw 0", "best 1/0", "init"] {
      result = run_command("desk batch", input: "add 1 1\n\n{line}\n")
      expect result.exit_code == 2 and result.stdout == ""
      expect result.stderr.starts_with("offers: line 3 isn't a valid add")
    }

    expect prints("desk list") == before
  })
}

test "crossovers that no float could tell apart are exact" with scenarios {
  with_desk(() => {
    _ = prints("wide init")
    _ = prints("wide add 0 922337203685477.5807")
    _ = prints("wide add 922337203685477.5805 0.0001")
    _ = prints("wide add 922337203685477.5806 0")
    expect prints("wide stretches").lines().map(line => line.cut(':').0) == [
      "[0, 9223372036854775805/9223372036854775806] offer 1",
      "(9223372036854775805/9223372036854775806, 1] offer 2",
      "(1, inf) offer 3",
    ]
    expect prints("wide best 9223372036854775806/9223372036854775807").starts_with("offer 2:")
  })
}
