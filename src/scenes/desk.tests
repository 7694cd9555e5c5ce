// What the tests in this folder share. Each of them runs the real main on a simulated machine.
import codec
import io
import server/scenarios {
  CommandResult, HostProcess, main_host, read_file_bytes, run_command, start_command, wait,
  write_file,
}
import ../main
import ../page

pub fn with_no_book(scene: fn()) { scenarios.run(main.main, autostart: false, scene) }

// The book `desk` has four offers, and offer 3 is hidden behind offer 2.
pub fn with_desk(scene: fn()) {
  with_no_book(() => {
    for command in ["init", "add 1000 30", "add 3500 27", "add 4000 27.5", "add 20000 22"] {
      _ = prints("desk {command}")
    }

    scene()
  })
}

// Brings the desk to 150 offers, so that one more splits both roots.
pub fn fill_leaves() {
  _ = prints("desk batch", List.filled_by(146, step => "add {step * step} {200 - step}\n").join(""))
}

// The program from before offers had limits wrote these. It had added two offers, and had got
// partway through applying a batch that adds a third and withdraws the first.
const old_pages: List<Text> = [
  "db5db5ac1800c1e830845e9943a191a555b103e082c28f1deb1838189604",
  "d8c90f682100c1ccffc11deba203e432766b0ce81ae09304011a8096981ab01e04021bc00e1602",
  "3991d9a72100c1ccffc11deba203e432766b0ce81ae09304011a8096981ab01e04021bc00e1602",
]

const old_journal: List<Text> = [
  "60d73017824a497c9719003066015828e27cfbee2200c1ccffc11deba203e432766b0ce81a383204",
  "031b005a62021ab01e04021bc00e160202582854b68ed22200c1ccffc11deba203e432766b0ce81a",
  "b01e04021bc00e16021a383204031b005a620200581edb5db5ac1800c1e830845e9943a191a555b1",
  "03e082c28f1deb1838189604",
]

fn from_hex(text: Str) -> List<u8> { codec.from_hex(text) else panic("the test gives hex") }

// The book `desk` has those pages and that journal.
pub fn with_old_desk(scene: fn()) {
  with_no_book(() => {
    _ = prints("desk init")
    blocks = old_pages.map(image => image.pad_end(2 * page.page_size, '0'))
    write_file("desk/pages", from_hex(blocks.join("")))
    write_file("desk/journal", from_hex(old_journal.join("")))
    scene()
  })
}

// The command has to succeed, with no warning.
pub fn prints(command: Str, input: Str = "") -> Text {
  result = run_command(command, input: input)
  expect result.exit_code == 0 and result.stderr == ""
  result.stdout
}

pub fn batch_prints(folder: Str, lines: [Str]) -> List<Text> {
  prints("{folder} batch", lines.join("\n") + "\n").lines().map(line => "{line}")
}

pub fn failure(exit_code: u8, message: Str) -> CommandResult {
  CommandResult { exit_code, stderr: "offers: {message}\n" }
}

pub fn bad_line(line: Int, message: Str) -> CommandResult {
  failure(2, "line {line} isn't a valid request: {message}")
}

pub fn files_of(folder: Str) -> (List<u8>?, List<u8>?) {
  (read_file_bytes("{folder}/pages"), read_file_bytes("{folder}/journal"))
}

// What `check_all_or_nothing` and `check_concurrent` tell one state of the desk from another by.
pub const reads: List<Text> = ["desk list", "desk stretches", "desk check"]

// More than any command makes, for the tests that pause one at each.
pub const most_file_operations = 90

// Returns once the command has got as far as it can.
pub fn start(command: Str, input: Str = "") -> HostProcess {
  process = start_command(command)
  process.type_text(input)
  wait(300ms)
  process
}

pub fn outcome(process: HostProcess) -> CommandResult {
  exit_code = process.wait_for_exit(10s) else panic("the command is still waiting")
  CommandResult { exit_code, stdout: process.stdout(), stderr: process.stderr() }
}

// As `flock desk/pages` does, until the result is dropped.
pub fn lock_desk() -> io.Lock { main_host().run_function(() => io.lock("desk/pages")) }
