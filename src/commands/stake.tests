// The `stake` command, for a design that's picked by its rank.
import server/scenarios { CommandResult, run_command }
import ../helpers
import ../main { expect_no_pegs, expect_table, with_tool }
import ../pegs
import ../route { Form }
import ../widths { Widths }
import ./model { Request, Small }

test "stakes out one ring" with scenarios {
  with_tool(() => expect_table("stake --rings 1", "stake-one-ring.txt"))
}

test "stakes out the best round design of seven rings by default" with scenarios {
  with_tool(() => expect_table("stake", "stake-defaults.txt"))
}

test "stakes out the square form" with scenarios {
  with_tool(() => expect_table("stake --rings 2 --form square --width 0.5", "stake-square.txt"))
}

test "stakes out the design at a rank, with its true widths" with scenarios {
  with_tool(() => {
    expect_table(
      "stake --rings 5 --width 0.9 --gap 0.01 --require deep-entry --prefer early-center --rank 2",
      "stake-second-rank.txt",
    )
  })
}

test "gives no pegs when there's no design at the rank" with scenarios {
  with_tool(() => {
    expect_no_pegs("--rings 3 --rank 3", 1, "there's no design at rank 3: the last is 2")
    expect_no_pegs("--rings 2 --require deep-entry", 1, "no design with 2 rings has all")
    expect_no_pegs("--rank 0", 2, "has to be at least 1")
    expect_no_pegs("--form oval", 2, "--form")
  })
}

test "stakes a lawn of 1,000 m and no more, though a larger one is listed and drawn"
    with scenarios {
  with_tool(() => {
    expect_table("stake --rings 3 --width 20 --gap 80", "stake-largest-lawn.txt")
    for widths in ["--width 20 --gap 80.001", "--width 9223372036854775.807"] {
      expect_no_pegs("--rings 3 {widths}", 2, "over 1,000 m")
      expect_no_pegs("--rings 3 {widths} --rank 3", 2, "over 1,000 m")
      expect run_command("list --rings 3 {widths}").exit_code == 0
      expect run_command("draw --rings 3 {widths}").exit_code == 0
    }
  })
}

fn expect_pegs(request: Request, rank: Int, form: Form) {
  best_first = request.best_first()
  arguments = "{request.arguments()} --rank {rank} --form {form.name}"
  if helpers.millimeters_across(request.rings, request.widths) > 1_000_000 {
    expect_no_pegs(arguments, 2, "over 1,000 m")
  } else if best_first.size < rank {
    expect_no_pegs(arguments, 1, "no design")
  } else {
    stdout = pegs.text(best_first[rank - 1], form, request.widths)
    expect run_command("stake {arguments}") == CommandResult { stdout }
  }
}

test "stakes what a simple model does" (request: Request, rank: Small, form: Form) with scenarios {
  set_time_limit(120s)
  with_tool(() => {
    expect_pegs(request, rank, form)

    // Generated widths are often too large to stake.
    expect_pegs(Request { ..request, widths: Widths { path_width: 0.9, gap: 0.15 } }, rank, form)
  })
}
