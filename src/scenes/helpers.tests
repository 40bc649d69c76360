// The tests in this folder run the real main on a simulated machine, with a file for each subject.
// These helpers change the board that `with_board` gives them, and say what a run should print.
import server/scenarios { CommandResult, read_file, run_command, write_file }
import ../board/sheets { Sheet }

const reports = embed "../../test/expected/"

// What a run gives if it prints this file of test/expected.
pub fn printing(name: Str) -> CommandResult {
  found =
    reports.first_where(((file, _)) => file == "{name}.txt") else panic("there's no {name}.txt")
  CommandResult { stdout: found.1.utf8_lossy() }
}

pub fn expect_output(options: Str, name: Str) {
  expect run_command("board --winters 1000 {options}") == printing(name)
}

pub fn expect_refusal(arguments: Str, exit_code: u8, message: Str) {
  expect run_command(arguments) == CommandResult { exit_code, stderr: "fuel-order: {message}\n" }
}

pub fn read_back(sheet: Sheet) -> Text {
  read_file("board/{sheet.name}.csv") else panic("it's there")
}

pub fn replace_in(sheet: Sheet, was: Str, now: Str) {
  write_file("board/{sheet.name}.csv", read_back(sheet).replace(was, now))
}

pub fn add_rows(sheet: Sheet, rows: Str) {
  write_file("board/{sheet.name}.csv", read_back(sheet) + rows)
}

// The file keeps its header.
pub fn write_rows(sheet: Sheet, rows: Str) {
  write_file("board/{sheet.name}.csv", "{read_back(sheet).cut('\n').0}\n{rows}")
}
