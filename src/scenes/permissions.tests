// A file that a change writes has the permissions of the book's pages.
import file_details
import io
import sim
import unix
import server/scenarios { main_host, run_command }
import ./desk { fill_leaves, most_file_operations, with_desk }

fn metadata(name: Str) -> unix.Metadata {
  main_host().run_function(() => file_details.metadata("desk/{name}", follow: true))
    else panic("the test names a file")
}

fn set_permissions(mode: Int, umask: Int, group: Int = 0) {
  main_host().run_function(() => {
    file_details.chown("desk/pages", none, group)
    file_details.chmod("desk/pages", mode)
  })

  main_host().edit_disk(disk => disk.default_umask = umask)
}

test "a journal that's left behind has the mode of the pages" with scenarios {
  (mode, umask) = each((0o664, 0o077), (0o600, 0o022))
  with_desk(() => {
    fill_leaves()
    set_permissions(mode, umask)
    main_host().edit_disk(disk => disk.free_bytes = 8000)
    expect run_command("desk add 500 28").stderr.contains("stays in the journal")
    expect metadata("journal").mode == mode
  })
}

type Mode = Int where 0 <= it <= 0o777

// The owner can always read and write, or no change could be made.
test "at every step of a change, a file with offers in it has the permissions of the pages" (
  others: Mode,
  umask: Mode,
  group: u8,
  is_link: Bool,
) with scenarios {
  set_time_limit(120s)
  with_desk(() => {
    set_permissions(0o600 | others, umask & 0o077, group)
    if is_link {
      main_host().run_function(() => {
        io.rename("desk/pages", "desk/real")
        file_details.make_symlink("real", "desk/pages")
      })
    }

    var has_seen_journal = false
    for operation in 1..=most_file_operations {
      (added, seen) = sim.pause_at_file_operation(
        operation,
        1m,
        () => run_command("desk add 5 5"),
        _ => main_host()
          .run_function(() => io.list_names("desk"))
          .map(name => (name, metadata(name))),
      )

      expect added.exit_code == 0 and added.stderr == ""
      files = seen else break
      expect operation < most_file_operations  // So no operation is left out.
      for (name, file) in files {
        expect file.size == 0 or (file.mode, file.group) == (0o600 | others, Int(group))
        if name == "journal" { has_seen_journal = true }
      }
    }

    expect has_seen_journal
  })
}
