// Runs the whole program on stores that are shared, moved, removed or linked.
import file_details
import io
import sim
import server/scenarios {
  CommandResult, becomes_true, check_concurrent, run_command, start_command, write_file,
}
import ./machine { log_of, on_machine, run_script, with_machine, with_store }

test "two commands at once act as if one ran after the other" with scenarios {
  second = each("run db", "show db")
  with_store(
    () => check_concurrent(
      "run db",
      second,
      reads: ["show db"],
      busy: ["in use"],
      first_input: "t: begin\nt: take-first q\nt: add q b\nt: commit",
      second_input: "t: begin\nt: take-first q\nt: add q c\nt: commit",
    )
  )
}

test "a run carries on in a store that's moved aside, and spares the one that takes its place"
    with scenarios {
  with_machine(() => {
    process = start_command("run db")
    process.type_text("create set old\n")
    expect becomes_true(1s, () => process.stdout() == "created set old\n")
    on_machine(() => io.rename("db", "aside"))
    expect run_script("create set new\nu: begin\nu: add new z\nu: commit").exit_code == 0

    process.type_text("t: begin\nt: add old y\nt: commit\n")
    process.close_input()
    expect process.wait_for_exit(1s) == 0 and process.stderr() == ""
    expect run_command("show db") == CommandResult { stdout: "set new: z\n" }
    expect run_command("show aside") == CommandResult { stdout: "set old: y\n" }
  })
}

test "whenever STORE comes to name another store, a command keeps to one of them" with scenarios {
  (command, is_link, is_torn) = (each("run db", "show db"), each(true, false), each(true, false))
  operation = each(1..=90)
  with_machine(() => {
    for store in ["blue", "green"] {
      _ = run_command("run {store}", input: "create set {store}")
      if is_torn { write_file("{store}/log", concat([log_of(store), "torn"])) }
    }

    (blue, green) = (log_of("blue"), log_of("green"))
    on_machine(() => if is_link {
      file_details.make_symlink("blue", "db")
    } else {
      io.rename("blue", "db")
    })

    input = "create set s\ncheckpoint\nt: begin\nt: add s x\nt: commit"
    (result, swap) = sim.pause_at_file_operation(
      operation,
      1m,
      () => run_command(command, input),
      _ => on_machine(() => {
        if is_link { io.remove("db") } else { io.rename("db", "blue") }
        file_details.make_symlink("green", "db")
      }),
    )

    if swap is none { return }
    expect operation < 90  // So no operation was left out.

    is_green = log_of("green") != green or result.stdout.contains("green")
    expect not is_green or log_of("blue") == blue
    expect result.exit_code == 0
    (opened, other) = if is_green { ("green", "blue") } else { ("blue", "green") }
    on_machine(() => { expect io.list_names("./{other}") == ["log"] })
    held = if command == "run db" { "set {opened}:\nset s: x\n" } else { result.stdout }
    expect held.starts_with("set {opened}:\n")
    expect run_command("show {opened}") == CommandResult { stdout: held }
  })
}

test "a run whose store is removed says so, and spares the one that takes its place"
    with scenarios {
  with_store(() => {
    process = start_command("run db")
    process.type_text("create set old\n")
    expect becomes_true(1s, () => process.stdout() == "created set old\n")
    on_machine(() => io.remove_tree("db"))
    expect run_script("create set new").exit_code == 0

    process.close_input()
    expect process.wait_for_exit(1s) == 3
    expect process.stderr() == "commute: the store was removed during the run\n"
    expect run_command("show db") == CommandResult { stdout: "set new:\n" }
  })
}

test "a log that links to a file in its folder is followed, and stays a link" with scenarios {
  with_store(() => {
    on_machine(() => {
      io.rename("db/log", "db/real")
      file_details.make_symlink("real", "db/log")
    })

    expect run_script("create set s").exit_code == 0
    on_machine(() => io.rename("db/real", "db/log"))
    expect run_command("show db") == CommandResult { stdout: "queue q: a\nset s:\n" }
  })
}

test "a log that links to another store's is refused, and left alone" with scenarios {
  command = each("show other", "run other", "log other")
  with_store(() => {
    log = log_of("db")
    on_machine(() => {
      io.make_folders("other")
      file_details.make_symlink("../db/log", "other/log")
    })

    result = run_command(command, input: "create set s")
    expect result.exit_code == 3 and result.stdout == "" and log_of("db") == log
  })
}
