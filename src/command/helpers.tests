// The tests in this folder run the real command on a simulated machine, a subject to each file.
import server/scenarios { run_command, write_file }
import ../main { with_tool }

pub const all_well = "\nEvery return settled, and no rule was broken.\n"

// Runs the command on a file of these rows, and returns what it printed.
pub fn output_for(header: Str, rows: [Str], arguments: Str) -> Text {
  write_file("returns.csv", "{header}\n{rows.join("\n")}\n")
  ran = run_command("returns.csv {arguments}")
  expect ran.exit_code == 0 and ran.stdout.ends_with(all_well)
  ran.stdout
}

// `expected` is all that the command prints before its verdict.
pub fn expect_output(header: Str, rows: [Str], arguments: Str, expected: Str) {
  with_tool(() => {
    expect output_for(header, rows, arguments) == expected + all_well
  })
}

pub fn expect_refusal(file: Str, error_start: Str) {
  with_tool(() => {
    write_file("returns.csv", file)
    ran = run_command("returns.csv")
    expect ran.exit_code == 2 and ran.stdout == ""
    expect ran.stderr.starts_with("refund-saga: {error_start}")
  })
}

pub fn total(output: Str, label: Str) -> Int {
  line = output.lines().first_where(line => line.ends_with("  {label}")) else panic("no count")
  line.trim().cut(' ').0.replace(",", "").to_int() else panic("the line starts with a number")
}

// The totals for two returns that come to 55.00, and are refunded with no faults.
pub fn totals_for_two(messages: Int) -> Text {
  """
        2  returns refunded
        0  of those, with the item held in the back room
        0  returns undone
    55.00  paid to cards
     0.00  issued as store credit
       {messages}  messages sent
        0  messages lost
        0  messages repeated
        0  messages delayed
        0  crashes
        0  crashes between saving and sending
        0  refunds asked about that had been paid
        0  attempts asked about that hadn't arrived, and were voided
        0  late or repeated refund requests refused
        0  of those, refused after the return was undone
    {all_well}
    """
}
