// The command's arguments and exit codes. Its other tests are beside this file, by subject, and
// woodlots.tests says how they all set up a job.
import server/scenarios { CommandResult }
import ./woodlots { Woodlot, example, example_report }

test "the example is appraised" with scenarios {
  expect example().run() == CommandResult { stdout: example_report }
}

test "a missing file or argument exits with 2" with scenarios {
  expect example().run(names: "tables sale x")
    == CommandResult { exit_code: 2, stderr: "timber: \"x\": no such file or folder\n" }
  expect example().run(names: "tables sale").exit_code == 2
}

table Misuse       | flags: Str                | why: Str {
  odd_confidence   | "--error --confidence 85" | "must be 80, 90, 95 or 99"
  no_target        | "--error --target 0"      | "must be 1 to 100"
  small_target     | "--error --target 0.9"    | "must be 1 to 100"
  large_target     | "--error --target 100.1"  | "must be 1 to 100"
  fine_target      | "--error --target 10.25"  | "--target"
  with_logs        | "--error --logs"          | "--error can't be used with --logs"
  target_alone     | "--target 10"             | "--target needs --error"
  confidence_alone | "--confidence 90"         | "--confidence needs --error"
}

test "a wrong use of --error or its options exits with 2" with scenarios {
  misuse = each(Misuse.all)
  ran = Woodlot {}.run(misuse.flags)
  expect ran.exit_code == 2 and ran.stdout == "" and ran.stderr.contains(misuse.why)
}
