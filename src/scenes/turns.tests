// Commands that run at once act as if they had taken turns, and those that wait keep their order.
import server/scenarios { CommandResult, check_concurrent }
import ./desk { fill_leaves, lock_desk, outcome, prints, reads, start, with_desk, with_no_book }

table Concurrent | command: Str {
  add            | "desk add 500 28"
  withdraw       | "desk withdraw 2"
  stretches      | "desk stretches"
  check          | "desk check"
}

test "two commands at once act as if they had taken turns" with scenarios {
  set_time_limit(120s)
  (first, second) = (each(Concurrent.all), each(Concurrent.all))
  with_desk(() => {
    fill_leaves()
    check_concurrent(first.command, second.command, reads: reads)
  })
}

test "a command that runs with the first offer with limits takes its turn" with scenarios {
  other =
    each("desk add 7 7 --max 90", "desk add 7 7", "desk withdraw 5", "desk best 60", "desk check")
  with_desk(() => check_concurrent("desk add 5 5 --min 50", other, reads: reads))
}

test "asking for whole tons during a change takes its turn" with scenarios {
  with_desk(() => check_concurrent("desk stretches --whole", "desk withdraw 2", reads: reads))
}

test "a book can be used or created again while it's being created" with scenarios {
  second = each("desk init", "desk add 1 1")
  with_no_book(() => check_concurrent("desk init", second, reads: reads))
}

test "a new query follows a waiting change, even if another query was waiting first"
    with scenarios {
  with_no_book(() => {
    _ = prints("desk init")
    _ = prints("desk add 1000 30")
    lock = lock_desk()
    waiting = ["best 5", "withdraw 1", "best 5"].map(command => start("desk {command}"))
    _ = take lock
    expect outcome(waiting[2]) == CommandResult { stdout: "no offers\n" }
    expect waiting.all(process => outcome(process).exit_code == 0)
  })
}

test "a waiting query that's suspended keeps nobody out" with scenarios {
  with_desk(() => {
    lock = lock_desk()
    suspended = start("desk best 5")
    suspended.signal(:stop)
    waiting = ["withdraw 1", "best 5"].map(command => start("desk {command}"))
    _ = take lock
    expect outcome(waiting[0]).exit_code == 0 and outcome(waiting[1]).stdout.starts_with("offer 2:")

    suspended.signal(:cont)
    expect outcome(suspended).exit_code == 0
  })
}

test "a waiting command that's killed gives up its place" with scenarios {
  with_desk(() => {
    lock = lock_desk()
    killed = start(each("desk withdraw 1", "desk list"))
    waiting = ["withdraw 2", "best 5"].map(command => start("desk {command}"))
    killed.signal(:kill)
    _ = take lock
    expect outcome(waiting[0]).exit_code == 0 and outcome(waiting[1]).stdout.starts_with("offer 1:")
  })
}
