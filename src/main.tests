// How the command refuses bad input. Its other tests are in end_to_end/, a file for each subject.
import server/scenarios { run_command, write_file }
import ./end_to_end/harness {
  School, add_row, anns_school, example, failure, replace_in, with_example, with_school,
  write_filings,
}

test "bad input gets a message, and no part of a report" with scenarios {
  with_example(() => {
    expect run_command("report").exit_code == 2
    expect run_command("report nowhere")
      == failure(`"nowhere/contract.csv": no such file or folder`)
    write_file("school/travel.csv", "from,to,minutes\nHigh,Middle,soon")
    expect run_command("report school")
      == failure(`travel.csv, line 2: minutes must be 0 to 1440 minutes, and not "soon"`)
    write_file("school/travel.csv", "")
    expect run_command("report school")
      == failure("no travel time is given between High and Middle")
  })
}

test "an unknown status is a mistake in the command line" with scenarios {
  with_example(() => {
    write_filings("")
    outcome = run_command("status school 2027-01-22 --only pending")
    expect outcome.exit_code == 2 and outcome.stdout.is_empty()
    expect outcome.stderr.contains("pending")
    expect run_command("status nowhere 2027-01-22 --only pending") == outcome
  })
}

test "a damaged sheet never crashes the command" (file: u8, position: u16, byte: u8?)
    with scenarios {
  (name, contents) = example[Int(file) % example.size]
  var damaged = copy contents
  at = Int(position) % damaged.size
  if byte is some(replacement) { damaged[at] = replacement } else { damaged.truncate(at) }

  with_example(() => {
    write_file("school/{name}", damaged)
    for command in ["report school", "status school 2027-01-26"] {
      outcome = run_command(command)
      expect outcome.exit_code == if outcome.stdout.is_empty() { 1 } else { 0 }
    }
  })
}

test "a mistake in the record stops only status, whatever its options" with scenarios {
  filings = """
    Okafor,2027-01-12,daily planning,filed,2027-01-13,,
    Reyes,2027-01-22,daily planning,paid,2027-01-29,3.505,
    """

  with_example(() => {
    others: [Str] = ["report school", "day school Reyes 2027-01-22"]
    before = others.map(command => run_command(command))
    write_filings(filings)
    expect run_command("status school 2027-01-15 --teacher Okafor") == failure(
      `filings.csv, line 3: amount must be positive and in whole cents, such as 42.50, and not "3.505"`
    )
    expect others.map(command => run_command(command)) == before
  })
}

test "a record that can't be read isn't taken for a missing one" with scenarios {
  with_example(() => {
    write_file("school/filings.csv", [u8(0xff)])
    outcome = run_command("status school 2027-01-25")
    expect outcome.exit_code == 1 and outcome.stdout.is_empty()
    expect outcome.stderr.contains("filings.csv")
  })
}

test "a total of payments that's too large gets a message" with scenarios {
  with_example(() => {
    write_filings("Okafor,2027-01-11,lunch,paid,2027-01-11,92233720368547758.07,")
    add_row("filings.csv", "Reyes,2027-01-11,lunch,paid,2027-01-11,0.01,")
    expect run_command("status school 2027-01-11") == failure(
      "the amounts are too large to add up, so check the payments and the contract's rates"
    )
  })
}

test "one case's payments that are too large to add up get the same message" with scenarios {
  payment = "Ann,2027-01-11,lunch,paid,2027-01-11,90000000000000000.00,"
  with_school(anns_school(), () => {
    write_filings("{payment}\n{payment}")
    expect run_command("status school 2027-01-11") == failure(
      "the amounts are too large to add up, so check the payments and the contract's rates"
    )
  })
}

test "a total of pay that's too large gets a message of its own" with scenarios {
  with_school(School { ..anns_school(), days: [11, 12] }, () => {
    add_row("assignments.csv", "Ann,High,class,2,,")
    replace_in("contract.csv", "hourly_rate,60", "hourly_rate,90000000000000000.00")
    expect run_command("report school")
      == failure("the pay is too large to work out, so check the contract's rates")
  })
}
