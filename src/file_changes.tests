// Another program changes the file while it's being read.
import io
import sim
import server/scenarios { CommandResult, main_host, run_command, write_file }
import ./hash_file
import ./plain { hashes_of }

// A program that splits even a small file, and prints its hashes or why it has none.
fn print_hashes() -> u8 {
  sample = hash_file.read_hashes("hashes", 4, min_bytes: 1) catch e { return io.report(1, "{e}") }
  Console.print("{hashes_of(sample)}")
  0
}

test "a file that's cut short at any point gives its new hashes or an error" with scenarios {
  // The long line takes in two of the places where the file would be split.
  text = "1\n22\n" + "0".repeat(20) + "3\n4444\n5\n"
  (operation, new_size) = (each(1..=30), each(0, 2, 5, 27, 32))
  scenarios.run(print_hashes, autostart: false, () => {
    write_file("hashes", text)
    scenarios.wait(1s)
    (outcome, cut) = sim.pause_at_file_operation(
      operation,
      1m,
      () => run_command(""),
      _ => write_file("hashes", text[..new_size]),
    )

    if operation == 30 { expect cut is none }  // So no operation was left out.
    before = CommandResult { stdout: "[1, 22, 3, 4444, 5]\n" }
    expect outcome
      == if cut is none { before } else if operation <= 2 { run_command("") } else { changed }
  })
}

test "a file whose lines move at any point causes no panic" with scenarios {
  operation = each(1..=30)
  scenarios.run(print_hashes, autostart: false, () => {
    write_file("hashes", "0".repeat(39) + "\n")
    scenarios.wait(1s)
    (outcome, moved) = sim.pause_at_file_operation(
      operation,
      1m,
      () => run_command(""),
      _ => write_file("hashes", "7\n".repeat(20)),
    )

    if operation == 30 { expect moved is none }
    expect outcome
      == if moved is none {
        CommandResult { stdout: "[0]\n" }
      } else if operation <= 2 {
        run_command("")  // The file hadn't been measured yet.
      } else {
        changed
      }
  })
}

type Change = overwrite(Text) | append(Text) | delete | rename_over(Text)

fn Change.make(self) {
  match self {
    :overwrite(text) => write_file("hashes", text)
    :append(text) => main_host().run_function(() => io.open_to_write("hashes").add(text))
    :delete => main_host().run_function(() => io.remove("hashes"))
    :rename_over(text) => main_host().run_function(() => io.save("hashes", text))
  }
}

// Makes the change before each of the program's file operations in turn, and returns the outcomes
// in that order, without repeats.
fn outcomes(original: Str, change: Change) -> List<CommandResult> {
  var all = List<CommandResult>()
  loop {
    write_file("hashes", original)
    scenarios.wait(1s)
    (outcome, made) =
      sim.pause_at_file_operation(all.size + 1, 1m, () => run_command(""), _ => change.make())
    if made is none { break }
    all.push(outcome)
  }

  all.dedup()
  all
}

fn outcome_for(text: Str) -> CommandResult {
  write_file("hashes", text)
  run_command("")
}

const changed = CommandResult {
  exit_code: 1,
  stderr: "\"hashes\": it has changed since it was read\n",
}

test "once it's open, a file that's written and doesn't grow is said to have changed"
    with scenarios {
  original = each("11\n22\n33\n44\n", "11\n22\n33\nxx\n", "\n".repeat(12))
  text = each(original, "5\n6\n7\n8\n9\n0\n", "55\n66\n77\nyy\n", "55\n66\n", "")
  scenarios.run(print_hashes, autostart: false, () => {
    expect outcomes(original, :overwrite(text)) == [outcome_for(text), changed]
  })
}

test "once it's open, a file that's appended to, deleted or replaced gives its original hashes"
    with scenarios {
  original = "11\n22\n33\n44\n"
  change = each(Change.append("55\n"), :append("x"), :delete, :rename_over("5\n6\n7\n8\n9\n0\n"))
  scenarios.run(print_hashes, autostart: false, () => {
    before = outcome_for(original)
    change.make()
    after = run_command("")
    expect outcomes(original, change) == [after, before]
  })
}
