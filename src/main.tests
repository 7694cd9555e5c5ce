// The help. The command's other tests are in src/scenes, which has a file for each rule.
import server/scenarios
import ./scenes/desk { prints, with_no_book }

test "the help shows the limits" with scenarios {
  with_no_book(() => {
    help = prints(each("--help", "desk add --help"))
    expect help.contains("--min") and help.contains("--max")
  })
}

test "the help shows --whole" with scenarios {
  with_no_book(() => {
    help = prints(each("--help", "desk stretches --help"))
    expect help.contains("--whole") and not help.contains("repeated")
  })
}
