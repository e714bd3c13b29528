// Another program changes the file while its parts are being read.
import sim
import server/scenarios { CommandResult, run_command, write_file }
import ./hash_file { print_hashes }

test "a file that's cut short at any point gives its old hashes, its new ones or an error"
    with scenarios {
  // The long line takes in two of the places where the file would be split.
  text = "1\n22\n" + "0".repeat(20) + "3\n4444\n5\n"
  (operation, new_size) = (each(1..=30), each(0, 2, 5, 27, 32))
  scenarios.run(print_hashes, autostart: false, () => {
    write_file("hashes", text)
    (outcome, cut) = sim.pause_at_file_operation(
      operation,
      1m,
      () => run_command(""),
      _ => write_file("hashes", text[..new_size]),
    )

    if operation == 30 { expect cut is none }  // So no operation was left out.
    before = CommandResult { stdout: "[1, 22, 3, 4444, 5]\n" }
    busy = CommandResult { exit_code: 1, stderr: "\"hashes\": it's busy\n" }
    expect outcome == before
      or (cut is not none and (outcome == run_command("") or outcome == busy))
  })
}

// What such a file gives is left open, as NOTES.md says.
test "a file whose lines move at any point causes no panic" with scenarios {
  operation = each(1..=30)
  scenarios.run(print_hashes, autostart: false, () => {
    write_file("hashes", "0".repeat(39) + "\n")
    (outcome, moved) = sim.pause_at_file_operation(
      operation,
      1m,
      () => run_command(""),
      _ => write_file("hashes", "7\n".repeat(20)),
    )

    if operation == 30 { expect moved is none }
    expect outcome.exit_code == 0
  })
}
