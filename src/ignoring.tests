// Both real programs, with `--ignore`.
import file_details
import io
import system { FileTime }
import server/scenarios { CommandResult, main_host, set_disk_fault, write_file }
import ./line { on_disk, on_line, run_report, start_report }

with scenarios

const places = "--results log --archive archive"

fn with_empty_log(scene: fn()) {
  on_line(() => {
    on_disk(() => for folder in ["in", "archive"] { io.make_folders("./{folder}") })
    write_file("log", "")
    scene()
  })
}

// Every file in the export folder is first made an hour old.
fn expect_report(options: Str, exit_code: Int, text: Str) {
  on_disk(() => {
    modified = FileTime.of(Clock.now() - 1h)
    for entry in io.walk("in", _ => true) { file_details.set_times(entry.path, modified, modified) }
  })

  expect run_report("{places} {options} in") == CommandResult { exit_code, stdout: "{text}\n" }
}

test "a pattern has to match the whole name, with its case, and ? is no wildcard" {
  with_empty_log(() => {
    listed = ["a.LOG", "a.log.1", "aba", "alog", "s1"]
    for name in listed[..] + [".log", "a.log", "a.log.log", "s?", "abba"] {
      write_file("in/{name}", "junk")
    }

    options = "--ignore '*.log' --ignore 's?' --ignore 'ab*ba'"
    waiting = listed.map(name => "waiting: in/{name}\n").join("")
    expect_report(options, 1, "{waiting}verdicts: 0, findings: 5")
  })
}

test "a pattern may begin with a dash" {
  with_empty_log(() => {
    for name in ["-a", "--b", "c"] { write_file("in/{name}", "junk") }
    expect_report("--ignore '-a' --ignore '--*'", 1, "waiting: in/c\nverdicts: 0, findings: 1")
  })
}

test "a pattern that's empty or has a slash is refused, and no file changes" {
  bad = each("--ignore ''", "--ignore 'st1/*.log'", "--ignore a --ignore / --ignore b")
  with_empty_log(() => {
    files = main_host().edit_disk(disk => copy disk.files)
    result = run_report("{places} {bad} in")
    expect result.exit_code == 2 and result.stdout.is_empty()
    expect result.stderr.contains("--ignore: a pattern can't be empty, or have a /")
    expect main_host().edit_disk(disk => copy disk.files) == files
  })
}

test "no pattern hides a dead share" {
  with_empty_log(() => {
    write_file("in/Thumbs.db", "junk")
    expect_report("--ignore '*'", 0, "verdicts: 0, findings: 0")
    on_disk(() => io.make_folders("two"))
    set_disk_fault(:stalled("two"))
    report = start_report("{places} --ignore '*' two in")
    expect report.wait_for_exit(15s) == 1
    expect report.stdout() == "can't list: two\nverdicts: 0, findings: 1\n"
  })
}
