// A simulated machine has no /proc, so the scripts in test/ run the real jobs.
import server/scenarios { run_command }

table Mistake  | arguments: Str                            | message: Str {
  no_budget    | "true"                                    | "--budget is needed"
  no_unit      | "-b 10 true"                              | "has to be a length of time"
  empty_budget | "-b 0s true"                              | "has to be at least 1ms"
  no_program   | "-b 1s"                                   | "too few arguments"
  too_often    | "-b 1s --interval 1ms true"               | "has to be from 10ms to 1s"
  all_reserved | "-b 1s -r 1s -s save true"                | "--reserve has to be less than --budget"
  no_saver     | "-b 2s -r 1s true"                        | "have to be given together"
  no_reserve   | "-b 2s -s save true"                      | "have to be given together"
  bare_final   | "-b 2s -f save true"                      | "--reserve and its users"
  empty_final  | "-b 2s -r 1s --finally= true"             | "can't be empty"
  second_final | "-b 2s -r 1s -f save --finally save true" | "can only be given once"
  saver_path   | "-b 2s -r 1s -s ./save true"              | "without its folder"
  long_saver   | "-b 2s -r 1s -s save_all_results true"    | "first 15 bytes"
  empty_notice | "-b 1s --notice 0s true"                  | "--notice: has to be at least 1ms"
  tiny_notice  | "-b 1s --notice 999us true"               | "--notice: has to be at least 1ms"
  whole_notice | "-b 1s --notice 1s true"                  | "--notice has to be less than the common"
  long_notice  | "-b 10s -r 4s -f save --notice 6s true"   | "--notice has to be less than the common"
}

test "a wrong command line is refused" with scenarios {
  mistake = each(Mistake.all)
  scenarios.run(main, autostart: false, () => {
    outcome = run_command(mistake.arguments)
    expect outcome.exit_code == 2
    expect outcome.stderr.contains(mistake.message)
  })
}

test "the help only says that a saver can be repeated" with scenarios {
  scenarios.run(main, autostart: false, () => {
    outcome = run_command("--help")
    expect outcome.exit_code == 0 and outcome.stdout.contains("-f, --finally COMMAND")
    [repeatable] =
      outcome.stdout.lines().filter(line => line.contains("repeated")) else panic("not just one")
    expect repeatable.contains("--saver")
  })
}
