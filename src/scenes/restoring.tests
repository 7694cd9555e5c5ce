// A command keeps to one book, even if a backup is restored while it runs.
import io
import sim
import server/scenarios { CommandResult, main_host, read_file_bytes, run_command }
import ./desk {
  failure, files_of, lock_desk, most_file_operations, outcome, prints, start, with_desk,
  with_no_book, with_old_desk,
}

// As `cp -a from/. to/` does.
fn copy_book(from: Str, to: Str) {
  for name in ["pages", "journal"] {
    contents = read_file_bytes("{from}/{name}") else continue
    main_host().run_function(() => {
      io.make_folders("./{to}")
      file = io.open_to_write("./{to}/{name}")
      file.resize(0)
      file.add(contents)
    })
  }
}

fn restore_backup() {
  main_host().run_function(() => io.rename("desk", "old"))
  copy_book("backup", "desk")
}

fn replaced() -> CommandResult {
  failure(3, "the book was moved, removed or replaced while this command was running")
}

test "a command that waits while a backup is restored changes neither book" with scenarios {
  command = each("add 5 5", "withdraw 999", "best 5", "check")
  with_old_desk(() => {
    copy_book("desk", "backup")
    _ = prints("desk add 0 0")
    before = (files_of("desk"), files_of("backup"))

    lock = lock_desk()
    waiting = start("desk {command}")
    restore_backup()
    _ = take lock
    expect outcome(waiting) == replaced()
    expect (files_of("old"), files_of("desk")) == before
  })
}

test "a batch whose book is restored while it reads its input changes neither book" with scenarios {
  with_desk(() => {
    copy_book("desk", "backup")
    before = files_of("desk")
    batch = start("desk batch", "withdraw 1\n")
    restore_backup()
    batch.close_input()
    expect outcome(batch) == replaced()
    expect files_of("old") == before and files_of("desk") == before
  })
}

test "a batch's book may be created while it reads its input" with scenarios {
  with_no_book(() => {
    batch = start("desk batch", "add 1 1\n")
    _ = prints("desk init")
    batch.close_input()
    expect outcome(batch) == CommandResult { stdout: "added offer 1: 1 + 1 per ton\n" }
  })
}

// What a command says on a copy of a book that's left in its place, and what the copy then lists.
fn undisturbed(folder: Str, command: Str) -> (CommandResult, Text) {
  copy_book(folder, "{folder}-copy")
  result = run_command("{folder}-copy {command}")
  (result, prints("{folder}-copy list"))
}

test "wherever a command has got to when its book is replaced, it keeps to one book"
    with scenarios {
  set_time_limit(120s)
  command = each("add 5 5", "withdraw 999", "list")
  has_journal = each("desk", "backup")
  operation = each(1..=most_file_operations)
  with_old_desk(() => {
    copy_book("desk", "backup")
    _ = prints(if has_journal == "desk" { "backup add 0 0" } else { "desk add 0 0" })
    (on_old, on_new) = (undisturbed("desk", command), undisturbed("backup", command))
    before = prints("desk list")

    (result, restored) = sim.pause_at_file_operation(
      operation,
      1m,
      () => run_command("desk {command}"),
      _ => {
        restore_backup()
        copy_book("old", "snapshot")
      },
    )

    if restored is none { return }
    expect operation < most_file_operations  // So no operation is left out.
    if (result, prints("desk list")) == on_new and prints("old list") == before { return }

    expect files_of("desk") == files_of("backup")
    if result == replaced() {
      expect prints("old list") == before
    } else {
      expect (CommandResult { ..result, stderr: on_old.0.stderr }, prints("old list")) == on_old

      // A change that went into the old book after the restore is never confirmed in silence.
      expect prints("snapshot list") == on_old.1
        or result.stderr.contains("moved, removed or replaced")
    }
  })
}
