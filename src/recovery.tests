// What the whole program makes of a store after a crash or damage, and the old logs that it keeps.
import file_details
import io
import server/scenarios {
  CommandResult, becomes_true, main_host, power_loss, read_file_bytes, run_command, start_command,
  wait, write_file,
}
import ./machine { ask_size, log_of, on_machine, run_script, size_is, with_machine, with_store }

test "lines are answered as they arrive, and a power cut keeps what was answered" with scenarios {
  with_store(() => {
    process = start_command("run db")
    process.type_text("ann: begin\nann: take-first q\nbob: begin\nbob: add q b\nbob: commit\n")
    expect becomes_true(1s, () => process.stdout().ends_with("bob: committed\n"))
    expect run_script("")
      == CommandResult { exit_code: 3, stderr: "commute: the store is in use by another process\n" }

    power_loss()
    expect run_script(ask_size) == CommandResult {
      stdout: size_is(2),
      stderr: "recovery: aborted ann\n  undo: push-front q a\n",
    }

    expect run_script(ask_size) == CommandResult { stdout: size_is(2) }
  })
}

test "after a kill, log has each change's inverse, and show leaves the change out" with scenarios {
  with_store(() => {
    process = start_command("run db")
    process.type_text("ann: begin\nann: take-first q\n")
    expect becomes_true(1s, () => process.stdout().contains("item a"))
    process.signal(:kill)
    _ = process.wait_for_exit(1s)
    write_file("db/log", concat([log_of("db"), "torn"]))

    expect run_command("log db").stdout == """
      created queue q
      q holds: a
      ann: pop-front q a
        undo: push-front q a
      (an unfinished write of 4 bytes)

      """

    shown = run_command("show db")
    expect shown.exit_code == 0 and shown.stdout == "queue q: a\n"
    expect shown.stderr.lines() == [
      "recovery: dropped an unfinished write of 4 bytes",
      "recovery: kept the old log as log.kept-1",
      "recovery: aborted ann",
      "  undo: push-front q a",
    ]
  })
}

test "recovery undoes a change from before a checkpoint, around what committed since"
    with scenarios {
  command = each("run db", "show db")
  with_store(() => {
    result = run_script(
      "ann: begin\nann: take-first q\ncheckpoint\nbob: begin\nbob: add q b\nbob: commit\ncrash\nann: commit"
    )
    expect result.exit_code == 4
    expect result.stdout == "ann: take-first q -> item a\nbob: add q b -> ok\nbob: committed\n"
    expect run_command("log db").stdout == """
      created queue q
      q holds:
      ann: unfinished
        undo: push-front q a
      bob: push-back q b
        undo: pop-back q b
      bob: committed

      """
    expect run_command(command).stderr == "recovery: aborted ann\n  undo: push-front q a\n"
    expect run_command("show db").stdout == "queue q: a b\n"
  })
}

test "a transaction that a crash left in the checkpoint is undone only once" with scenarios {
  with_store(() => {
    _ = run_script("ann: begin\nann: take-first q\ncheckpoint\ncrash")
    _ = run_script("bob: begin\nbob: take-first q\nbob: commit\ncrash")
    expect run_command("show db") == CommandResult { stdout: "queue q:\n" }
  })
}

test "a crash keeps nothing of a victim's tries, unless one of them committed" with scenarios {
  deadlock = """
    ann: begin
    bob: begin retries 1
    bob: take-first q as job
    bob: add q the job
    checkpoint
    ann: contains q b
    ann: count q a
    bob: add q b
    """
  (rest, left) = each(("", "a"), ("ann: commit", "a"), ("bob: commit\nann: commit", "a b"))
  with_store(() => {
    result = run_script("{deadlock}\n{rest}\ncrash")
    expect result.exit_code == 4 and result.stdout.contains("will retry (1 of 1) after ann")
    power_loss()
    expect run_command("show db").stdout == "queue q: {left}\n"
  })
}

test "a line that drops nothing isn't logged, and recovery refills a queue that was kept"
    with scenarios {
  with_store(() => {
    expect run_script("drop q\ndrop r\nann: begin\nann: take-first q\ndrop q\ncrash").exit_code == 4
    expect run_command("log db").stdout
      == "created queue q\nq holds: a\nann: pop-front q a\n  undo: push-front q a\n"
    expect run_command("show db").stdout == "queue q: a\n"
  })
}

test "a dropped name can be of another kind, and a crash leaves each drop in the log"
    with scenarios {
  text = """
    create set stock
    create queue spare
    ann: begin
    ann: add stock bolt
    ann: abort
    drop stock
    create bag stock
    ann: begin
    bob: begin
    ann: add stock bolt
    bob: add stock bolt
    ann: commit
    bob: commit
    drop stock
    drop spare
    crash
    """
  stdout = """
    created set stock
    created queue spare
    ann: add stock bolt -> yes
    ann: aborted
      undo: remove stock bolt
    dropped set stock
    created bag stock
    ann: add stock bolt -> ok
    bob: add stock bolt -> ok
    ann: committed
    bob: committed
    kept bag stock, as it isn't empty
    dropped queue spare

    """
  log = """
    created set stock
    created queue spare
    ann: add stock bolt
      undo: remove stock bolt
    ann: aborted
    dropped set stock
    created bag stock
    ann: add stock bolt
      undo: remove stock bolt
    bob: add stock bolt
      undo: remove stock bolt
    ann: committed
    bob: committed
    dropped queue spare

    """
  with_machine(() => {
    expect run_script(text) == CommandResult { exit_code: 4, stdout }
    power_loss()
    expect run_command("log db") == CommandResult { stdout: log }
    expect run_command("show db") == CommandResult { stdout: "bag stock: bolt bolt\n" }
  })
}

test "a closed store with any byte changed or cut off is refused, and left alone" with scenarios {
  with_store(() => {
    log = log_of("db")
    for at in 0..log.size {
      var changed = copy log
      changed[at] ^= 1
      for damaged in [changed, copy log[..at]] {
        write_file("db/log", damaged)
        result = run_script(ask_size)
        expect result.exit_code == 3 and result.stderr.starts_with("commute: the store is damaged")
        expect log_of("db") == damaged
      }
    }
  })
}

test "a folder whose log is some other file is refused" with scenarios {
  with_machine(() => {
    write_file("db/log", "my own notes, and no store\n")
    expect run_script("create set s\n") == CommandResult {
      exit_code: 3,
      stderr: "commute: the store is damaged, or isn't one: its log doesn't begin like one\n",
    }
  })
}

test "after a kill, a log with its last commits wiped is refused, and left alone" with scenarios {
  command = each("show db", "run db", "log db")
  with_store(() => {
    checkpoint_end = log_of("db").size
    process = start_command("run db")
    for item in ["b", "c", "d"] {
      process.type_text("t: begin\nt: add q {item}\nt: commit\n")
      wait(1s)
    }

    expect process.stdout().count("t: committed") == 3
    process.signal(:kill)
    _ = process.wait_for_exit(1s)

    // The damage begins inside the first of the three writes, after its header.
    var log = log_of("db")
    for at in checkpoint_end + 20..log.size { log[at] = 0 }
    write_file("db/log", log)

    expect run_command(command) == CommandResult {
      exit_code: 3,
      stderr: "commute: the store is damaged: its log can't be read from byte {checkpoint_end}\n",
    }

    expect log_of("db") == log
  })
}

test "a log whose last write has a damaged byte is kept, before that write is dropped"
    with scenarios {
  (command, stdout) = each(("show db", "queue q: a\n"), ("run db", ""))
  with_store(() => {
    readable_size = log_of("db").size
    commits = "t: begin\nt: add q b\nt: commit\n".repeat(20)
    expect run_script("create set s\n{commits}drop s\ncrash\n").exit_code == 4
    var damaged = log_of("db")
    damaged[damaged.size - 5] ^= 1
    write_file("db/log", damaged)

    stderr = """
      recovery: dropped an unfinished write of {damaged.size - readable_size} bytes
      recovery: kept the old log as log.kept-1

      """
    expect run_command(command) == CommandResult { stdout, stderr }
    expect read_file_bytes("db/log.kept-1") == damaged
  })
}

// Leaves db with an unfinished take and a torn write, and returns its log.
fn tear_log() -> List<u8> {
  expect run_script("ann: begin\nann: take-first q\ncrash").exit_code == 4
  write_file("db/log", concat([log_of("db"), "torn"]))
  log_of("db")
}

test "whatever fails during recovery, the old log survives whole, and earlier copies do too"
    with scenarios {
  command = each("show db", "run db")
  with_store(() => {
    torn = tear_log()
    write_file("db/log.kept-1", "earlier")
    result = simulate(() => run_command(command))
    power_loss()
    kept = read_file_bytes("db/log.kept-2")
    expect kept == torn or (kept is none and log_of("db") == torn and result.exit_code != 0)

    expect run_command("show db").stdout == "queue q: a\n"
    expect read_file_bytes("db/log.kept-1") == "earlier".bytes
    expect read_file_bytes("db/log.kept-2") == torn
  })
}

fn expect_files(names: Str) {
  on_machine(() => { expect io.list_names("db").join(" ") == names })
}

test "a copy takes the lowest unused number, and is only made when bytes are dropped"
    with scenarios {
  with_store(() => {
    _ = run_script("ann: begin\nann: take-first q\ncrash")
    expect run_command("show db").stderr == "recovery: aborted ann\n  undo: push-front q a\n"
    _ = tear_log()
    expect run_command("log db").exit_code == 0
    expect_files("log")

    write_file("db/log.kept-2", "earlier")
    expect run_command("show db").stderr.contains("as log.kept-1\n")
    _ = tear_log()
    expect run_command("show db").stderr.contains("as log.kept-3\n")
    expect_files("log log.kept-1 log.kept-2 log.kept-3")
  })
}

test "with room for a checkpoint but not for the copy, the log is left as it was" with scenarios {
  command = each("show db", "run db")
  with_store(() => {
    torn = concat([tear_log(), "x".repeat(20_000)])
    write_file("db/log", torn)
    main_host().edit_disk(disk => { disk.free_bytes = 10_000 })
    result = run_command(command)
    expect result.exit_code == 3 and result.stdout == "" and result.stderr.contains("db/log.kept-1")
    expect log_of("db") == torn
    expect_files("log")
  })
}

test "a copy is as private as its log, and isn't executable" with scenarios {
  (log_mode, copy_mode) = each((0o600, 0o600), (0o750, 0o640))
  with_store(() => {
    _ = tear_log()
    on_machine(() => file_details.chmod("db/log", log_mode))
    expect run_command("show db").exit_code == 0
    on_machine(() => {
      expect file_details.metadata("db/log.kept-1", false)?.mode == copy_mode
    })
  })
}

test "a copy isn't read or changed through a log that links to it" with scenarios {
  command = each("show db", "run db", "log db")
  with_store(() => {
    torn = tear_log()
    on_machine(() => {
      io.rename("db/log", "db/log.kept-1")
      file_details.make_symlink("log.kept-1", "db/log")
    })

    expect run_command(command).exit_code == 3
    expect read_file_bytes("db/log.kept-1") == torn
  })
}

test "recovery leaves alone a file that has a copy's name" with scenarios {
  with_machine(() => {
    write_file("db/log.kept-1", "create bag untouched\n")
    expect run_script(
      "create set s\na: begin\na: add s x\na: commit\nb: begin\nb: add s y\ncrash\n"
    )
      == CommandResult {
        exit_code: 4,
        stdout: "created set s\na: add s x -> yes\na: committed\nb: add s y -> yes\n",
      }

    expect run_command("show db")
      == CommandResult { stdout: "set s: x\n", stderr: "recovery: aborted b\n  undo: remove s y\n" }
    expect run_command("run other db/log.kept-1")
      == CommandResult { stdout: "created bag untouched\n" }
  })
}
