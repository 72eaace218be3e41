// `stake --order`, which picks a design by its ring order.
import server/scenarios { CommandResult, run_command }
import ../designs { RingCount }
import ../features
import ../helpers
import ../main { expect_exact_refusal, expect_no_pegs, expect_table, with_tool }
import ../pegs
import ../route { Form }
import ./model { Few, word_for }

test "stakes out a ring order that's set aside as a reversal" with scenarios {
  with_tool(() => {
    expect_table("stake --order '3 2 1 4' --width 1.2 --gap 0.4", "order-reversal.txt")
  })
}

test "an order sets the rings, whatever is preferred or agrees with it" with scenarios {
  extra = each("", "--rings 4", "--prefer symmetric", "--require deep-entry --require gentle")
  order = each("3 2 1 4", " 3  2 1 4 ")
  with_tool(() => {
    stdout = pegs.text(helpers.design([3, 2, 1, 4]), :square, helpers.default_widths)
    expect run_command("stake --order '{order}' --form square {extra}") == CommandResult { stdout }
  })
}

test "stakes any design by its order, if it has what's required" (
  rings: RingCount,
  pick: u16,
  required: Few,
  form: Form,
) with scenarios {
  set_time_limit(120s)
  design = helpers.any_design(rings, pick)
  var arguments = "--order '{design}' --form {form.name}"
  for feature in required { arguments.add(" --require {word_for(feature)}") }
  lacking = required.filter(feature => not features.has(design, feature))
  with_tool(() => {
    if lacking.is_empty() {
      stdout = pegs.text(design, form, helpers.default_widths)
      expect run_command("stake {arguments}") == CommandResult { stdout }
    }

    for feature in lacking { expect_no_pegs(arguments, 1, word_for(feature)) }
  })
}

test "names just the required features that an order lacks" with scenarios {
  message = "ring order 1 2 3 lacks what's required: deep-entry, far-finish"
  required = "--require far-finish --require gentle --require deep-entry --require far-finish"
  with_tool(() => {
    expect_no_pegs("--order '1 2 3' --require deep-entry", 1, "deep-entry")
    expect_exact_refusal("stake --order '1 2 3' {required}", 1, message)
  })
}

// Exiting with 2 comes first, even where the order also lacks a required feature.
test "refuses an order that can't be walked, or that clashes with other options" with scenarios {
  required = each("", "--require deep-entry")
  with_tool(() => {
    for (arguments, reason) in [
      ("--order '2 1 3'", "cross"),
      ("--order '2 1'", "cross"),
      ("--order '1 2 3 4 5 6 7 8 9 11 10'", "cross"),
      ("--order '1 1 2'", "once each"),
      ("--order '1 2 4'", "once each"),
      ("--order '0 1 2'", "once each"),
      ("--order ''", "from 1 to 11 rings"),
      ("--order '1 2 3 4 5 6 7 8 9 10 11 12'", "from 1 to 11 rings"),
      ("--order '1,2,3'", "ring numbers"),
      ("--order '1 -2 3'", "ring numbers"),
      ("--order '1 99999999999999999999'", "ring numbers"),
      ("--order '1 2 3' --rank 1", "--rank"),
      ("--order '1 2 3' --rings 7", "--rings"),
      ("--order '1 2 3' --rings 2", "--rings"),
    ] {
      expect_no_pegs("{arguments} {required}", 2, reason)
    }
  })
}

test "the limit on the lawn goes by an order's own rings" with scenarios {
  with_tool(() => {
    expect run_command("stake --order '1 2 3' --width 20 --gap 80").exit_code == 0
    expect_no_pegs("--order '1 2 3' --width 20 --gap 80.001 --require deep-entry", 2, "1,000 m")
    expect_no_pegs("--order '1 2 3 4 5 6 7 8 9' --width 20 --gap 30", 2, "1,000 m")
  })
}

test "stakes out a ring order that's pasted with no-break spaces" with scenarios {
  with_tool(() => {
    expect_table("stake --order '3\u{a0}2\u{a0}1\u{a0}4'", "order-no-break-spaces.txt")
    expect_no_pegs("--order '2\u{a0}1\u{a0}3'", 2, "cross")
  })
}

test "stakes out a ring order that has several kinds of space" with scenarios {
  order = "\u{a0}1\u{2009} 2\u{3000}3\u{202f}"
  with_tool(() => expect_table("stake --order '{order}' --form square", "order-mixed-spaces.txt"))
}

// These are the 25 characters with Unicode's White_Space property.
const white_space = "\t\n\u{b}\u{c}\r \u{85}\u{a0}\u{1680}"
  + "\u{2000}\u{2001}\u{2002}\u{2003}\u{2004}\u{2005}\u{2006}\u{2007}\u{2008}\u{2009}\u{200a}"
  + "\u{2028}\u{2029}\u{202f}\u{205f}\u{3000}"

// The answer may be a refusal, whose reason is the same too.
test "an order gives the same answer, whatever white space is between or around it" with scenarios {
  set_time_limit(120s)
  order = each("3 2 1 4", "1 2 3 4 5 6 7 8 11 10 9", "1", "2 1 3", "1 1 2", "1, 2", "")
  with_tool(() => {
    plain = run_command("stake --order '{order}'")
    for space in white_space.char_list().map(char => "{char}") + [white_space] {
      spaced = order.replace(" ", space)
      expect run_command("stake --order '{spaced}'") == plain
      expect run_command("stake --order '{space}{spaced}{space}'") == plain
    }
  })
}

test "refuses an order with a blank that isn't white space" with scenarios {
  blank = each("\u{200b}", "\u{1f}", "\u{180e}", "\u{2060}", "\u{2800}", "\u{feff}")
  with_tool(() => {
    for order in ["3{blank}2{blank}1", "{blank}3 2 1", "3 2 1 {blank}"] {
      expect_no_pegs("--order '{order}'", 2, "has to be ring numbers with spaces between them")
    }
  })
}
