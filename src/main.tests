// These tests run the real main on a simulated machine.
import server/scenarios {
  CommandResult, becomes_true, power_loss, read_file_bytes, run_command, start_command, write_file,
}

// Runs a scene on a machine whose store, db, has the queue q, which holds a.
fn with_store(scene: fn()) {
  scenarios.run(main, autostart: false, () => {
    expect run_script("create queue q\nt: begin\nt: add q a\nt: commit")
      == CommandResult { stdout: "created queue q\nt: add q a -> ok\nt: committed\n" }
    scene()
  })
}

fn run_script(text: Str) -> CommandResult { run_command("run db", input: text) }

const ask_size = "t: begin\nt: size q\nt: commit"

fn size_is(size: Int) -> Text { "t: size q -> {size}\nt: committed\n" }

test "a mistake stops the script, and keeps only what had committed" with scenarios {
  with_store(() => {
    result =
      run_script("t: begin\nt: add q b\nt: commit\nt: begin\nt: add q c\nt: add r d\nt: commit")
    expect result.exit_code == 2 and result.stderr == "commute: line 6: there's no collection r\n"
    expect run_script(ask_size) == CommandResult { stdout: size_is(2) }
  })
}

test "only an abort that wasn't asked for makes the exit code 1" with scenarios {
  with_store(() => {
    expect run_script("t: begin\nt: abort") == CommandResult { stdout: "t: aborted\n" }
    expect run_script("t: begin")
      == CommandResult { exit_code: 1, stdout: "t: aborted, as the script ended\n" }
  })
}

test "lines are answered as they arrive, and a power cut keeps what was answered" with scenarios {
  with_store(() => {
    process = start_command("run db")
    process.type_text("ann: begin\nann: take-first q\nbob: begin\nbob: add q b\nbob: commit\n")
    expect becomes_true(1s, () => process.stdout().ends_with("bob: committed\n"))
    expect run_script("")
      == CommandResult { exit_code: 3, stderr: "commute: the store is in use by another process\n" }

    power_loss()
    expect run_script(ask_size) == CommandResult {
      stdout: size_is(2),
      stderr: "recovery: aborted ann\n  undo: push-front q a\n",
    }

    expect run_script(ask_size) == CommandResult { stdout: size_is(2) }
  })
}

test "a closed store with any byte changed or cut off is refused, and left alone" with scenarios {
  with_store(() => {
    log = read_file_bytes("db/log") else panic("there's no log")
    for at in 0..log.size {
      var changed = copy log
      changed[at] ^= 1
      for damaged in [changed, copy log[..at]] {
        write_file("db/log", damaged)
        result = run_script(ask_size)
        expect result.exit_code == 3 and result.stderr.starts_with("commute: the store is damaged")
        expect read_file_bytes("db/log") == damaged
      }
    }
  })
}

test "show sorts sets and bags, and keeps a queue's order" with scenarios {
  with_store(() => {
    var text = "create set s\ncreate bag b\nt: begin\n"
    for item in ["z", "z", "'m n'"] {
      text.add("t: add s {item}\nt: add b {item}\nt: add q {item}\n")
    }

    _ = run_script("{text}t: commit")
    expect run_command("show db")
      == CommandResult { stdout: "bag b: 'm n' z z\nqueue q: a z z 'm n'\nset s: 'm n' z\n" }
    expect run_command("show elsewhere").exit_code == 3
  })
}

test "after a kill, log has each change's inverse, and show leaves the change out" with scenarios {
  with_store(() => {
    process = start_command("run db")
    process.type_text("ann: begin\nann: take-first q\n")
    expect becomes_true(1s, () => process.stdout().contains("item a"))
    process.signal(:kill)
    _ = process.wait_for_exit(1s)
    write_file("db/log", concat([read_file_bytes("db/log") else [], "torn"]))

    expect run_command("show db") == CommandResult { stdout: "queue q: a\n" }
    expect run_command("log db").stdout == """
      created queue q
      q holds: a
      ann: pop-front q a
        undo: push-front q a
      (an unfinished write of 4 bytes)

      """
    expect run_script("").stderr.starts_with("recovery: dropped an unfinished write of 4 bytes\n")
  })
}

test "recovery undoes a change from before a checkpoint, around what committed since"
    with scenarios {
  with_store(() => {
    result = run_script(
      "ann: begin\nann: take-first q\ncheckpoint\nbob: begin\nbob: add q b\nbob: commit\ncrash\nann: commit"
    )
    expect result.exit_code == 4 and result.stdout.ends_with("bob: committed\n")
    expect run_command("log db").stdout
      .contains("q holds:\nann: unfinished\n  undo: push-front q a\n")
    expect run_script("").stderr == "recovery: aborted ann\n  undo: push-front q a\n"
    expect run_command("show db").stdout == "queue q: a b\n"
  })
}
