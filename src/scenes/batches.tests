// A batch is one transaction. If its input is cut off, no request is carried out in part.
import server/scenarios { CommandResult, read_file_bytes, run_command }
import ./desk { bad_line, failure, prints, with_desk, with_no_book }

test "a batch sees its own changes, and saves them" with scenarios {
  with_desk(() => {
    expect prints("desk batch", "add 0 31\r\n\n  best\t10\nwithdraw 5\nwithdraw 1\nbest 10\n")
        .lines()
      == [
        "added offer 5: 0 + 31 per ton",
        "offer 5: 0 + 31 per ton, 310 in all",
        "withdrew offer 5: 0 + 31 per ton",
        "withdrew offer 1: 1000 + 30 per ton",
        "offer 2: 3500 + 27 per ton, 3770 in all",
      ]
    expect prints("desk list").starts_with("offer 2:")
    expect prints("desk batch", "list\nstretches\n")
      == prints("desk list") + prints("desk stretches")
    expect prints("desk batch", "") == ""
  })
}

fn cut_off(line: Int) -> CommandResult {
  failure(2, "line {line} doesn't end with a newline, so the batch may have been cut off")
}

test "a batch that's cut off in a line does nothing, and uses up no number" with scenarios {
  with_desk(() => {
    before = read_file_bytes("desk/pages")
    expect run_command("desk batch", input: "add 1000 30\nadd 3500 2") == cut_off(2)
    expect run_command("desk batch", input: "withdraw 1") == cut_off(1)
    expect read_file_bytes("desk/pages") == before
    expect prints("desk batch", "add 3500 27\n") == "added offer 5: 3500 + 27 per ton\n"
  })
}

test "only a newline ends a batch's line, and the first bad line is reported" with scenarios {
  with_no_book(() => {
    _ = prints("desk init")
    expect run_command("desk batch", input: "add 1000 30\nadd 3500 2") == cut_off(2)
    expect prints("desk batch", "add 1000 30\r\n\nadd 3500 27\n \t").lines()
      == ["added offer 1: 1000 + 30 per ton", "added offer 2: 3500 + 27 per ton"]
    expect run_command("desk batch", input: "withdraw 1") == cut_off(1)
    expect run_command("desk batch", input: "add 4000 27.5\nwithdraw 9\n\nbest 200") == cut_off(4)
    expect run_command("desk batch", input: "withdraw 2\r\nadd 4000 27.5\r") == cut_off(2)
    expect run_command("desk batch", input: "add 4000\nadd 3000 2")
      == bad_line(1, "RATE is missing")
    expect prints("desk batch", "add 4000 27.5\nlist\nbest 2000\n").lines() == [
      "added offer 3: 4000 + 27.5 per ton",
      "offer 1: 1000 + 30 per ton",
      "offer 2: 3500 + 27 per ton",
      "offer 3: 4000 + 27.5 per ton",
      "offer 2: 3500 + 27 per ton, 57500 in all",
    ]
  })
}

test "wherever a batch is cut, it's refused or just its whole lines are done" with scenarios {
  batch = "add 35 2.5\r\n\n withdraw 12\nbest 20 \n"
  answers = [
    "added offer 13: 35 + 2.5 per ton\n",
    "",
    "withdrew offer 12: 900 + 9 per ton\n",
    "offer 13: 35 + 2.5 per ton, 85 in all\n",
  ]

  arrived = batch[..each(0..=batch.size)]
  whole = arrived.count("\n")
  with_no_book(() => {
    _ = prints("desk init")
    _ = prints("desk batch", "add 900 9\n".repeat(12))
    before = read_file_bytes("desk/pages")
    result = run_command("desk batch", input: arrived)
    if arrived.is_empty() or arrived.ends_with("\n") or arrived.ends_with("\n ") {
      expect result == CommandResult { stdout: answers[..whole].join("") }
      listed = prints("desk list")
      expect listed.contains("offer 13: 35 + 2.5 per ton\n") == (whole >= 1)
      expect listed.contains("offer 12:") == (whole < 3)
    } else {
      expect result == cut_off(whole + 1)
      expect read_file_bytes("desk/pages") == before and read_file_bytes("desk/journal") is none
    }
  })
}
