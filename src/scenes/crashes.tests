// Whatever fails, a change is made whole or not at all, and the exit code says which if it can.
import server/scenarios {
  check_all_or_nothing, main_host, power_loss, read_file_bytes, run_command,
}
import ./desk { fill_leaves, prints, reads, with_desk, with_no_book, with_old_desk }

test "the changes that the next tests interrupt do split and join pages" with scenarios {
  with_desk(() => {
    fill_leaves()
    expect prints("desk check").ends_with("in 3 pages (0 free)\n")
    _ = prints("desk add 500 28")
    expect prints("desk check").ends_with("in 7 pages (0 free)\n")
    _ = prints("desk batch", "withdraw 151\nwithdraw 2\n")
    expect prints("desk check").ends_with("in 7 pages (4 free)\n")
  })
}

test "whatever fails, a split is made whole or not at all" with scenarios {
  set_time_limit(120s)
  with_desk(() => {
    fill_leaves()
    check_all_or_nothing("desk add 500 28", reads: reads)
  })
}

test "whatever fails, a batch that joins pages is made whole or not at all" with scenarios {
  set_time_limit(120s)
  with_desk(() => {
    fill_leaves()
    _ = prints("desk add 500 28")
    check_all_or_nothing("desk batch", input: "withdraw 151\nwithdraw 2\n", reads: reads)
  })
}

// Adds as many offers with limits as one leaf holds.
fn fill_limited_leaves() {
  lines = List.filled_by(56, step => "add {step} 1 --min {3 * step} --max {3 * step + 1}\n")
  _ = prints("desk batch", lines.join(""))
}

test "one more offer with limits than a leaf holds splits both of their roots" with scenarios {
  with_desk(() => {
    fill_limited_leaves()
    expect prints("desk check").ends_with("in 5 pages (0 free)\n")
    _ = prints("desk add 0 1 --min 2.5 --max 7")
    expect prints("desk check").ends_with("in 9 pages (0 free)\n")
  })
}

test "whatever fails, a split among offers with limits is made whole or not at all" with scenarios {
  set_time_limit(120s)
  with_desk(() => {
    fill_limited_leaves()
    check_all_or_nothing("desk add 0 1 --min 2.5 --max 7", reads: reads)
  })
}

test "whatever fails, a book's first offer with limits is added whole or not at all"
    with scenarios {
  set_time_limit(120s)
  with_old_desk(() => check_all_or_nothing("desk add 100 20 --min 5 --max 9", reads: reads))
}

test "whatever fails, a book is created whole or not at all" with scenarios {
  with_no_book(() => check_all_or_nothing("desk init", reads: reads))
}

test "a change with room only for its journal is saved, and the next one finishes it"
    with scenarios {
  set_time_limit(120s)
  with_desk(() => {
    fill_leaves()
    main_host().edit_disk(disk => disk.free_bytes = 8000)
    added = run_command("desk add 500 28")
    expect added.exit_code == 0 and added.stderr.contains("the change is saved")
    expect prints("desk best 1000").starts_with("offer 151:")
    expect run_command("desk withdraw 2").exit_code == 3

    main_host().edit_disk(disk => disk.free_bytes = 1_000_000)
    check_all_or_nothing("desk withdraw 2", reads: reads)
    expect prints("desk best 1000").starts_with("offer 151:")
  })
}

test "whatever fails, the exit code says whether the offer was added" with scenarios {
  set_time_limit(120s)
  with_desk(() => {
    fill_leaves()
    added = simulate(() => run_command("desk add 500 28"))
    _ = prints("desk withdraw 3")
    power_loss()

    expect prints("desk check").starts_with("ok:")
    is_live = prints("desk best 1000").starts_with("offer 151:")
    match added.exit_code {
      0 | 5 => expect is_live
      3 => expect not is_live
      else => expect added.exit_code is 4 | 137 | 143  // It's in doubt, or the command was killed.
    }
  })
}

test "a journal that can be neither saved nor removed is reported as in doubt" with scenarios {
  with_desk(() => {
    main_host().edit_disk(disk => disk.syncs_before_failure = 1)
    added = run_command("desk add 500 28")
    expect added.exit_code == 4 and added.stdout == "" and added.stderr.contains("may or may not")
  })
}

test "a book that's created but can't be synced is reported as in doubt" with scenarios {
  with_no_book(() => {
    main_host().edit_disk(disk => disk.syncs_before_failure = 2)
    expect run_command("desk init").exit_code == 4
    expect read_file_bytes("desk/pages") is not none
    expect run_command("desk init").exit_code == 3
  })
}

test "a change in doubt that the list doesn't show isn't made by a power cut" with scenarios {
  with_desk(() => {
    before = prints("desk list")
    syncs = each(0..4)
    main_host().edit_disk(disk => disk.syncs_before_failure = syncs)
    if run_command("desk withdraw 2").exit_code != 4 { return }
    main_host().edit_disk(disk => disk.syncs_before_failure = none)
    expect prints("desk list") == before

    seed = each(0..10)
    main_host().edit_disk(disk => disk.restart(seed))
    expect prints("desk list") == before
  })
}

test "a query that can't settle a change in doubt answers, with a warning" with scenarios {
  with_desk(() => {
    before = prints("desk list")
    main_host().edit_disk(disk => disk.syncs_before_failure = 1)
    expect run_command("desk withdraw 2").exit_code == 4

    listed = run_command("desk list")
    expect listed.exit_code == 0 and listed.stdout == before
    expect listed.stderr.contains("a power cut could change this answer")
  })
}
