// The logs that the tests expect, which are in logs/. Each is just what the program prints. Renew
// one only if a change that was asked for accounts for every line that differs.
import server/scenarios { run_command }

const logs: [(Str, Str)] = embed "logs/"

pub fn expected_log(name: Str) -> Text {
  (_, log) =
    logs.first_where(((file, _)) => file == "{name}.txt") else panic("there's no logs/{name}.txt")
  log
}

// Runs the command, which has to succeed and print the log of this name.
pub fn expect_log(arguments: Str, name: Str) {
  result = run_command(arguments)
  expect result.stdout == expected_log(name)
  expect result.exit_code == 0 and result.stderr == ""
}
