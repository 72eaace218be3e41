// `--out`, which saves the answer to a file.
import server/scenarios { CommandResult, check_all_or_nothing, read_file, run_command, write_file }
import ../main { expect_exact_refusal, with_tool }

test "saves what it would have printed" with scenarios {
  command = each("list", "draw", "stake")
  with_tool(() => {
    expect run_command("{command} --out saved") == CommandResult {}
    expect read_file("saved") == run_command(command).stdout
  })
}

test "replaces an earlier plan whole or not at all, whatever fails" with scenarios {
  with_tool(() => {
    write_file("plan.svg", "an earlier plan")
    check_all_or_nothing("draw --rings 1 --out plan.svg")
    expect read_file("plan.svg") == run_command("draw --rings 1").stdout
  })
}

test "saves nothing when there's nothing to draw" with scenarios {
  message = "there's no design at rank 3: the last is 2"
  with_tool(() => {
    expect_exact_refusal("draw -r 4 --from 3 -o plan.svg", 1, message)
    expect read_file("plan.svg") is none
  })
}

test "says so when it can't save" with scenarios {
  with_tool(() => {
    failure = run_command("draw --out missing/plan.svg")
    expect failure.exit_code == 3 and failure.stdout == ""
    expect failure.stderr.contains("no such file or folder")
  })
}
