// Plain cases of the whole program: what it prints, and its exit codes.
import server/scenarios { CommandResult, run_command }
import ./machine { ask_size, run_script, size_is, with_machine, with_store }

test "show sorts sets and bags, and keeps a queue's order" with scenarios {
  with_store(() => {
    var text = "create set s\ncreate bag b\nt: begin\n"
    for item in ["z", "z", "'m n'"] {
      text.add("t: add s {item}\nt: add b {item}\nt: add q {item}\n")
    }

    _ = run_script("{text}t: commit")
    expect run_command("show db")
      == CommandResult { stdout: "bag b: 'm n' z z\nqueue q: a z z 'm n'\nset s: 'm n' z\n" }
    expect run_command("show elsewhere").exit_code == 3
  })
}

test "only an abort that wasn't asked for makes the exit code 1" with scenarios {
  with_store(() => {
    expect run_script("t: begin\nt: abort") == CommandResult { stdout: "t: aborted\n" }
    expect run_script("t: begin")
      == CommandResult { exit_code: 1, stdout: "t: aborted, as the script ended\n" }
  })
}

test "a mistake stops the script, and keeps only what had committed" with scenarios {
  with_store(() => {
    result =
      run_script("t: begin\nt: add q b\nt: commit\nt: begin\nt: add q c\nt: add r d\nt: commit")
    expect result.exit_code == 2 and result.stderr == "commute: line 6: there's no collection r\n"
    expect run_script(ask_size) == CommandResult { stdout: size_is(2) }
  })
}

test "a name from an earlier transaction is a mistake" with scenarios {
  text = """
    create set tags
    ann: begin
    ann: add tags red as new
    ann: commit
    ann: begin
    ann: add tags blue
    ann: if new is yes then add tags green
    ann: commit
    """
  stdout = """
    created set tags
    ann: add tags red -> yes
    ann: committed
    ann: add tags blue -> yes
    ann: aborted, as the script ended
      undo: remove tags blue

    """
  stderr = "commute: line 7: no earlier line of this transaction names new\n"
  with_store(() => {
    expect run_script(text) == CommandResult { exit_code: 2, stdout, stderr }
  })
}

test "an operation on a dropped collection is a mistake" with scenarios {
  text = """
    create bag old
    create set tags
    drop old
    ann: begin
    ann: add tags red
    ann: add old bolt
    ann: commit
    """
  stdout = """
    created bag old
    created set tags
    dropped bag old
    ann: add tags red -> yes
    ann: aborted, as the script ended
      undo: remove tags red

    """
  stderr = "commute: line 6: there's no collection old\n"
  with_machine(() => {
    expect run_script(text) == CommandResult { exit_code: 2, stdout, stderr }
  })
}

test "a drop of two names is a mistake, and drops neither" with scenarios {
  with_machine(() => {
    expect run_script("create set a\ncreate set b\ndrop a b\ndrop a\n") == CommandResult {
      exit_code: 2,
      stdout: "created set a\ncreated set b\n",
      stderr: "commute: line 3: expected drop COLLECTION\n",
    }

    expect run_command("show db") == CommandResult { stdout: "set a:\nset b:\n" }
  })
}

test "a drained queue is dropped, and the checkpoint keeps no trace of it" with scenarios {
  text = """
    create queue "batch 1"
    create set done
    ann: begin
    ann: add "batch 1" wash
    ann: commit
    drop "batch 1"
    bob: begin
    bob: take-first "batch 1" as job
    bob: add done the job
    bob: commit
    drop "batch 1"
    drop "batch 1"
    drop done
    """
  stdout = """
    created queue 'batch 1'
    created set done
    ann: add 'batch 1' wash -> ok
    ann: committed
    kept queue 'batch 1', as it isn't empty
    bob: take-first 'batch 1' -> item wash
    bob: add done wash -> yes
    bob: committed
    dropped queue 'batch 1'
    no collection 'batch 1' to drop
    kept set done, as it isn't empty

    """
  with_machine(() => {
    expect run_script(text) == CommandResult { stdout }
    expect run_command("log db") == CommandResult { stdout: "created set done\ndone holds: wash\n" }
  })
}

test "victims start over in the order of their aborts, and the exit code is 0" with scenarios {
  text = """
    create set seats
    ann: begin retries 1
    bob: begin retries 1
    cy: begin retries 2
    ann: size seats as n
    bob: size seats as n
    cy: size seats as n
    ann: if n below 2 then add seats ann
    ann: commit
    bob: if n below 2 then add seats bob
    bob: commit
    cy: if n below 2 then add seats cy
    cy: commit
    """
  stdout = """
    created set seats
    ann: size seats -> 0
    bob: size seats -> 0
    cy: size seats -> 0
    ann: add seats ann waits (it would answer yes)
      for bob: size seats -> 0 (line 6), as the order decides what size is seen
      for cy: size seats -> 0 (line 7), as the order decides what size is seen
    bob: add seats bob waits (it would answer yes)
      for ann: size seats -> 0 (line 5), as the order decides what size is seen
      for cy: size seats -> 0 (line 7), as the order decides what size is seen
    bob: aborted to end a deadlock (bob waits for ann waits for bob)
      will retry (1 of 1) after ann
    cy: add seats cy waits (it would answer yes)
      for ann: size seats -> 0 (line 5), as the order decides what size is seen
    cy: aborted to end a deadlock (cy waits for ann waits for cy)
      will retry (1 of 2) after ann
    ann: add seats ann -> yes
    ann: committed
    bob: retrying
    bob: size seats -> 1
    bob: add seats bob -> yes
    bob: committed
    cy: retrying
    cy: size seats -> 2
    cy: if n below 2 then add seats cy skipped
    cy: committed

    """
  with_machine(() => {
    expect run_script(text) == CommandResult { stdout }
    expect run_command("show db") == CommandResult { stdout: "set seats: ann bob\n" }
  })
}

test "a script with CR LF, a comment and leading zeros retries the victim of a cycle of three"
    with scenarios {
  text = """
    create set s
    ann: begin
    bob: begin
    cy: begin retries 007
    ann: add s a
    bob: add s b
    cy: add s c
    ann: contains s b
    bob: contains s c
    cy: contains s a  # closes the cycle
    cy: commit
    ann: commit
    bob: commit

    """
  stdout = """
    created set s
    ann: add s a -> yes
    bob: add s b -> yes
    cy: add s c -> yes
    ann: contains s b waits (it would answer yes)
      for bob: add s b -> yes (line 6), as the order decides whether the item is found
    bob: contains s c waits (it would answer yes)
      for cy: add s c -> yes (line 7), as the order decides whether the item is found
    cy: contains s a waits (it would answer yes)
      for ann: add s a -> yes (line 5), as the order decides whether the item is found
    cy: aborted to end a deadlock (cy waits for ann waits for bob waits for cy)
      undo: remove s c
      will retry (1 of 7) after ann
    bob: contains s c -> no
    bob: committed
    ann: contains s b -> yes
    ann: committed
    cy: retrying
    cy: add s c -> yes
    cy: contains s a -> yes
    cy: committed

    """
  with_machine(() => {
    expect run_script(text.replace("\n", "\r\n")) == CommandResult { stdout }
  })
}
