// These tests run the real main on a simulated machine.
import file_details
import io
import random
import sim
import server/scenarios {
  CommandResult, becomes_true, check_concurrent, power_loss, run_command, start_command, wait,
  write_file,
}
import ./machine {
  ask_size, log_of, on_machine, run_checked, run_script, size_is, with_machine, with_store,
}
import ./model { Model }
import ./operation { Operation, Verb }
import ./reactive
import ./script { Call, Statement }
import ./transcript { script_text, shown }
import ./workload { Workload }

test "a mistake stops the script, and keeps only what had committed" with scenarios {
  with_store(() => {
    result =
      run_script("t: begin\nt: add q b\nt: commit\nt: begin\nt: add q c\nt: add r d\nt: commit")
    expect result.exit_code == 2 and result.stderr == "commute: line 6: there's no collection r\n"
    expect run_script(ask_size) == CommandResult { stdout: size_is(2) }
  })
}

test "a name from an earlier transaction is a mistake" with scenarios {
  text = """
    create set tags
    ann: begin
    ann: add tags red as new
    ann: commit
    ann: begin
    ann: add tags blue
    ann: if new is yes then add tags green
    ann: commit
    """
  stdout = """
    created set tags
    ann: add tags red -> yes
    ann: committed
    ann: add tags blue -> yes
    ann: aborted, as the script ended
      undo: remove tags blue

    """
  stderr = "commute: line 7: no earlier line of this transaction names new\n"
  with_store(() => {
    expect run_script(text) == CommandResult { exit_code: 2, stdout, stderr }
  })
}

test "only an abort that wasn't asked for makes the exit code 1" with scenarios {
  with_store(() => {
    expect run_script("t: begin\nt: abort") == CommandResult { stdout: "t: aborted\n" }
    expect run_script("t: begin")
      == CommandResult { exit_code: 1, stdout: "t: aborted, as the script ended\n" }
  })
}

test "victims start over in the order of their aborts, and the exit code is 0" with scenarios {
  text = """
    create set seats
    ann: begin retries 1
    bob: begin retries 1
    cy: begin retries 2
    ann: size seats as n
    bob: size seats as n
    cy: size seats as n
    ann: if n below 2 then add seats ann
    ann: commit
    bob: if n below 2 then add seats bob
    bob: commit
    cy: if n below 2 then add seats cy
    cy: commit
    """
  stdout = """
    created set seats
    ann: size seats -> 0
    bob: size seats -> 0
    cy: size seats -> 0
    ann: add seats ann waits (it would answer yes)
      for bob: size seats -> 0 (line 6), as the order decides what size is seen
      for cy: size seats -> 0 (line 7), as the order decides what size is seen
    bob: add seats bob waits (it would answer yes)
      for ann: size seats -> 0 (line 5), as the order decides what size is seen
      for cy: size seats -> 0 (line 7), as the order decides what size is seen
    bob: aborted to end a deadlock (bob waits for ann waits for bob)
      will retry (1 of 1) after ann
    cy: add seats cy waits (it would answer yes)
      for ann: size seats -> 0 (line 5), as the order decides what size is seen
    cy: aborted to end a deadlock (cy waits for ann waits for cy)
      will retry (1 of 2) after ann
    ann: add seats ann -> yes
    ann: committed
    bob: retrying
    bob: size seats -> 1
    bob: add seats bob -> yes
    bob: committed
    cy: retrying
    cy: size seats -> 2
    cy: if n below 2 then add seats cy skipped
    cy: committed

    """
  with_machine(() => {
    expect run_script(text) == CommandResult { stdout }
    expect run_command("show db") == CommandResult { stdout: "set seats: ann bob\n" }
  })
}

test "a script with CR LF, a comment and leading zeros retries the victim of a cycle of three"
    with scenarios {
  text = """
    create set s
    ann: begin
    bob: begin
    cy: begin retries 007
    ann: add s a
    bob: add s b
    cy: add s c
    ann: contains s b
    bob: contains s c
    cy: contains s a  # closes the cycle
    cy: commit
    ann: commit
    bob: commit

    """
  stdout = """
    created set s
    ann: add s a -> yes
    bob: add s b -> yes
    cy: add s c -> yes
    ann: contains s b waits (it would answer yes)
      for bob: add s b -> yes (line 6), as the order decides whether the item is found
    bob: contains s c waits (it would answer yes)
      for cy: add s c -> yes (line 7), as the order decides whether the item is found
    cy: contains s a waits (it would answer yes)
      for ann: add s a -> yes (line 5), as the order decides whether the item is found
    cy: aborted to end a deadlock (cy waits for ann waits for bob waits for cy)
      undo: remove s c
      will retry (1 of 7) after ann
    bob: contains s c -> no
    bob: committed
    ann: contains s b -> yes
    ann: committed
    cy: retrying
    cy: add s c -> yes
    cy: contains s a -> yes
    cy: committed

    """
  with_machine(() => {
    expect run_script(text.replace("\n", "\r\n")) == CommandResult { stdout }
  })
}

test "show sorts sets and bags, and keeps a queue's order" with scenarios {
  with_store(() => {
    var text = "create set s\ncreate bag b\nt: begin\n"
    for item in ["z", "z", "'m n'"] {
      text.add("t: add s {item}\nt: add b {item}\nt: add q {item}\n")
    }

    _ = run_script("{text}t: commit")
    expect run_command("show db")
      == CommandResult { stdout: "bag b: 'm n' z z\nqueue q: a z z 'm n'\nset s: 'm n' z\n" }
    expect run_command("show elsewhere").exit_code == 3
  })
}

test "a drained queue is dropped, and the checkpoint keeps no trace of it" with scenarios {
  text = """
    create queue "batch 1"
    create set done
    ann: begin
    ann: add "batch 1" wash
    ann: commit
    drop "batch 1"
    bob: begin
    bob: take-first "batch 1" as job
    bob: add done the job
    bob: commit
    drop "batch 1"
    drop "batch 1"
    drop done
    """
  stdout = """
    created queue 'batch 1'
    created set done
    ann: add 'batch 1' wash -> ok
    ann: committed
    kept queue 'batch 1', as it isn't empty
    bob: take-first 'batch 1' -> item wash
    bob: add done wash -> yes
    bob: committed
    dropped queue 'batch 1'
    no collection 'batch 1' to drop
    kept set done, as it isn't empty

    """
  with_machine(() => {
    expect run_script(text) == CommandResult { stdout }
    expect run_command("log db") == CommandResult { stdout: "created set done\ndone holds: wash\n" }
  })
}

test "an operation on a dropped collection is a mistake" with scenarios {
  text = """
    create bag old
    create set tags
    drop old
    ann: begin
    ann: add tags red
    ann: add old bolt
    ann: commit
    """
  stdout = """
    created bag old
    created set tags
    dropped bag old
    ann: add tags red -> yes
    ann: aborted, as the script ended
      undo: remove tags red

    """
  stderr = "commute: line 6: there's no collection old\n"
  with_machine(() => {
    expect run_script(text) == CommandResult { exit_code: 2, stdout, stderr }
  })
}

test "a drop of two names is a mistake, and drops neither" with scenarios {
  with_machine(() => {
    expect run_script("create set a\ncreate set b\ndrop a b\ndrop a\n") == CommandResult {
      exit_code: 2,
      stdout: "created set a\ncreated set b\n",
      stderr: "commute: line 3: expected drop COLLECTION\n",
    }

    expect run_command("show db") == CommandResult { stdout: "set a:\nset b:\n" }
  })
}

// Each piece is answered before the next is sent, so each is a write of its own. Ann overlaps the
// other two and aborts.
const pieces: List<Text> = [
  "ann: begin\nann: add q b\nann: take-first q\n",
  "bob: begin\nbob: add q b\nbob: commit\n",
  "checkpoint\ncy: begin\ncy: add q c\n",
  "ann: abort\ncy: take-first q\n",
  "cy: commit\n",
]

// By the number of commits.
const states: List<Text> = ["queue q: a\n", "queue q: a b\n", "queue q: b c\n"]

test "whatever fails, each reported commit lasts, and nothing uncommitted does" with scenarios {
  with_store(() => {
    // With this left behind, the faults strike recovery too.
    _ = run_script("old: begin\nold: take-first q\ncrash")

    reported = simulate(() => {
      process = start_command("run db")
      for piece in pieces {
        process.type_text(piece)
        wait(1s)
      }

      process.close_input()
      exit_code = process.wait_for_exit(1h)
      commits = process.stdout().count(": committed")
      expect exit_code is not none and (exit_code != 0 or commits == 2)
      commits
    })

    recovered = run_command("show db").stdout
    expect states[reported..].has(recovered)

    // What the next run builds on has to be as durable as what it adds.
    expect run_script("t: begin\nt: add q z\nt: commit\ncrash").exit_code == 4
    power_loss()
    expect run_command("show db").stdout == "{recovered.trim_end()} z\n"
  })
}

test "a store whose creation was interrupted can still be used" with scenarios {
  with_machine(() => {
    _ = simulate(() => run_script("create set s"))
    expect run_script("create set s").exit_code == 0
    power_loss()
    expect run_command("show db").stdout == "set s:\n"
  })
}

test "two commands at once act as if one ran after the other" with scenarios {
  second = each("run db", "show db")
  with_store(
    () => check_concurrent(
      "run db",
      second,
      reads: ["show db"],
      busy: ["in use"],
      first_input: "t: begin\nt: take-first q\nt: add q b\nt: commit",
      second_input: "t: begin\nt: take-first q\nt: add q c\nt: commit",
    )
  )
}

// Runs four scripts in a row on one store, which has to end up as the model does.
fn check_four_scripts(
  draw: fn(Workload, edit random.Rng) -> List<Statement>,
  crash_one_in: Int,
  after_each: fn(Model, edit random.Rng),
) {
  var rng = random.new(each(0..300))
  workload = Workload.draw(edit rng)
  with_machine(() => {
    var state = run_checked(Model {}, workload.setup()).committed()
    for _ in 0..4 {
      var statements = draw(workload, edit rng)
      if rng.below(crash_one_in) == 0 { statements.push(:crash) }
      state = run_checked(state, statements).committed()
      after_each(state, edit rng)
    }

    expect run_command("show db").stdout == shown(state)
  })
}

test "random scripts print the model's answers, and the store reopens as the model" with scenarios {
  check_four_scripts(
    draw: (workload, edit rng) => workload.script(edit rng, 60),
    crash_one_in: 2,
    after_each: (state, edit rng) => {
      if rng.below(2) == 0 { power_loss() }

      // Otherwise it's the next run that recovers.
      if rng.below(2) == 0 { expect run_command("show db").stdout == shown(state) }
    },
  )
}

test "random scripts with conditions and retries leave what running them alone would"
    with scenarios {
  check_four_scripts(
    draw: (workload, edit rng) => reactive.draw_script(workload, edit rng, 120),
    crash_one_in: 4,
    after_each: (state, edit _) => { expect run_command("show db").stdout == shown(state) },
  )
}

test "random scripts drop just the empty collections that nobody needs" with scenarios {
  var rng = random.new(each(0..600))
  workload = Workload.draw_sparse(edit rng)
  drawn = reactive.draw_script(workload, edit rng, 100)
  var statements = workload.with_drops(edit rng, drawn)
  if rng.below(2) == 0 { statements.push(:crash) }
  with_machine(() => {
    start = run_checked(Model {}, workload.setup()).committed()
    state = run_checked(start, statements).committed()
    power_loss()
    expect run_command("show db").stdout == shown(state)
  })
}

// Returns a script that uses the workload's collections, and then empties and drops them.
fn use_and_drop(workload: Workload, edit rng: random.Rng) -> Text {
  length = 40
  statements = workload.setup() + reactive.draw_script(workload, edit rng, length)
  var text = script_text(statements), begun = Set<Text>()
  for statement in statements {
    if statement is :in_transaction(name, :begin(_)) { begun.add(name) }
    if statement is :in_transaction(name, :commit | :abort) { begun.swap_remove(name) }
  }

  for name in begun { text.add("{name}: commit\n") }
  for name, listing in workload.start {
    removal = if listing.kind is :queue { "t: take-first {name}\n" } else { "t: remove {name} x\n" }
    text.add("t: begin\n{removal.repeat(length)}t: commit\ndrop {name}\n")
  }

  text
}

test "a random script prints and logs the same on dropped names as on fresh ones" with scenarios {
  var rng = random.new(each(0..100))
  earlier = Workload.draw_sparse(edit rng)
  same_names = use_and_drop(earlier, edit rng)
  var other_names = copy same_names
  for name, _ in earlier.start { other_names = other_names.replace(name, "old-{name}") }

  later = Workload.draw(edit rng)
  rest = "drop marker\n{script_text(later.setup() + reactive.draw_script(later, edit rng, 60))}"
  with_machine(() => {
    reused = run_command("run db", input: same_names + rest)
    fresh = run_command("run twin", input: other_names + rest)
    expect reused.stderr == "" and reused.exit_code == fresh.exit_code
    expect reused.stdout.cut_text("marker").1 == fresh.stdout.cut_text("marker").1
    expect run_command("log db") == run_command("log twin")
  })
}

// Types the parts into a run on db under faults, and expects the store to be left as it was at the
// last creation, drop or commit that was reported, or at a later one.
fn check_under_faults(setup: [Statement], parts: [List<Statement>]) {
  start = run_checked(Model {}, setup).committed()

  // What a run prints doesn't depend on how its lines arrive, so a twin store says what to expect.
  statements = parts.flat_map(part => copy part)
  _ = run_command("run twin", input: script_text(setup))
  whole = run_command("run twin", input: script_text(statements)).stdout
  expected = transcript.check(start, statements, whole)

  printed = simulate(() => {
    process = start_command("run db")
    for part in parts {
      process.type_text(script_text(part))
      wait(1s)
    }

    process.close_input()
    exit_code = process.wait_for_exit(1h)
    expect exit_code is not none
    expect exit_code != expected.exit_code() or process.stdout() == whole
    process.stdout()
  })

  expect whole.starts_with(printed)
  reported = printed.count(": committed") + printed.count("created ") + printed.count("dropped ")
  recovered = run_command("show db").stdout
  state = expected.states[reported..].first_where(state => shown(state) == recovered)
  expect state is not none

  // What the next run builds on has to be as durable as what it adds.
  next = run_checked(state else Model {}, [:create("next", :set), :crash]).committed()
  power_loss()
  expect run_command("show db").stdout == shown(next)
}

test "whatever fails in a random script, the store keeps whole commits, and all that were reported"
    with scenarios {
  set_time_limit(120s)
  var rng = random.new(each(0..6))
  workload = Workload.draw(edit rng)
  parts = workload.script(edit rng, 48).chunks(12).map(part => copy part)
  with_machine(() => check_under_faults(workload.setup(), parts))
}

fn ask(name: Str, verb: Verb, item: Str = "") -> Statement {
  :in_transaction(name, :perform(Call { collection: "q", operation: Operation { verb, item } }))
}

test "whatever fails, a collection that was reported as dropped doesn't come back" with scenarios {
  (begin, commit) =
    (Statement.in_transaction("t", :begin(none)), Statement.in_transaction("t", :commit))
  setup: List<Statement> = [
    :create("q", :queue),
    :create("s", :set),
    begin,
    ask("t", :add, "a"),
    commit,
  ]
  parts: List<List<Statement>> = [
    [:drop("s")],
    [begin, ask("t", :take_first), :drop("q"), :checkpoint],
    [commit, :drop("q")],
    [:create("q", :bag), begin, ask("t", :add, "b"), commit],
  ]
  with_machine(() => check_under_faults(setup, parts))
}

// Each take of this queue's item logs it twice, so four of them take the log past a mebibyte.
fn large_setup() -> List<Statement> {
  large = "x".repeat(132_000)
  [
    :create("q", :queue),
    :in_transaction("t", :begin(none)),
    ask("t", :add, large),
    :in_transaction("t", :commit),
  ]
}

// The first part sets off a checkpoint, while ann is unfinished and bob has just committed.
fn growing_parts() -> List<List<Statement>> {
  var first: List<Statement> = [:in_transaction("ann", :begin(none)), ask("ann", :add, "a")]
  for ending in [script.Command.abort, :abort, :abort, :commit] {
    first += [
      :in_transaction("bob", :begin(none)),
      ask("bob", :take_first),
      :in_transaction("bob", ending),
    ]
  }

  [first, [ask("ann", :add, "b"), :in_transaction("ann", :commit), :crash]]
}

test "a log that has grown is replaced by a checkpoint, unasked" with scenarios {
  with_machine(() => {
    start = run_checked(Model {}, large_setup()).committed()
    _ = run_checked(start, growing_parts()[0] + [:crash])
    expect run_command("log db").stdout
      == "created queue q\nq holds: a\nann: unfinished\n  undo: pop-back q a\n"
  })
}

test "whatever fails as a growing log is replaced, no reported commit is lost" with scenarios {
  with_machine(() => check_under_faults(large_setup(), growing_parts()))
}

test "a run carries on in a store that's moved aside, and spares the one that takes its place"
    with scenarios {
  with_machine(() => {
    process = start_command("run db")
    process.type_text("create set old\n")
    expect becomes_true(1s, () => process.stdout() == "created set old\n")
    on_machine(() => io.rename("db", "aside"))
    expect run_script("create set new\nu: begin\nu: add new z\nu: commit").exit_code == 0

    process.type_text("t: begin\nt: add old y\nt: commit\n")
    process.close_input()
    expect process.wait_for_exit(1s) == 0 and process.stderr() == ""
    expect run_command("show db") == CommandResult { stdout: "set new: z\n" }
    expect run_command("show aside") == CommandResult { stdout: "set old: y\n" }
  })
}

test "whenever STORE comes to name another store, a command keeps to one of them" with scenarios {
  (command, is_link, is_torn) = (each("run db", "show db"), each(true, false), each(true, false))
  operation = each(1..=90)
  with_machine(() => {
    for store in ["blue", "green"] {
      _ = run_command("run {store}", input: "create set {store}")
      if is_torn { write_file("{store}/log", concat([log_of(store), "torn"])) }
    }

    (blue, green) = (log_of("blue"), log_of("green"))
    on_machine(() => if is_link {
      file_details.make_symlink("blue", "db")
    } else {
      io.rename("blue", "db")
    })

    input = "create set s\ncheckpoint\nt: begin\nt: add s x\nt: commit"
    (result, swap) = sim.pause_at_file_operation(
      operation,
      1m,
      () => run_command(command, input),
      _ => on_machine(() => {
        if is_link { io.remove("db") } else { io.rename("db", "blue") }
        file_details.make_symlink("green", "db")
      }),
    )

    if swap is none { return }
    expect operation < 90  // So no operation was left out.

    is_green = log_of("green") != green or result.stdout.contains("green")
    expect not is_green or log_of("blue") == blue
    expect result.exit_code == 0
    (opened, other) = if is_green { ("green", "blue") } else { ("blue", "green") }
    on_machine(() => { expect io.list_names("./{other}") == ["log"] })
    held = if command == "run db" { "set {opened}:\nset s: x\n" } else { result.stdout }
    expect held.starts_with("set {opened}:\n")
    expect run_command("show {opened}") == CommandResult { stdout: held }
  })
}

test "a run whose store is removed says so, and spares the one that takes its place"
    with scenarios {
  with_store(() => {
    process = start_command("run db")
    process.type_text("create set old\n")
    expect becomes_true(1s, () => process.stdout() == "created set old\n")
    on_machine(() => io.remove_tree("db"))
    expect run_script("create set new").exit_code == 0

    process.close_input()
    expect process.wait_for_exit(1s) == 3
    expect process.stderr() == "commute: the store was removed during the run\n"
    expect run_command("show db") == CommandResult { stdout: "set new:\n" }
  })
}

test "a log that links to a file in its folder is followed, and stays a link" with scenarios {
  with_store(() => {
    on_machine(() => {
      io.rename("db/log", "db/real")
      file_details.make_symlink("real", "db/log")
    })

    expect run_script("create set s").exit_code == 0
    on_machine(() => io.rename("db/real", "db/log"))
    expect run_command("show db") == CommandResult { stdout: "queue q: a\nset s:\n" }
  })
}

test "a log that links to another store's is refused, and left alone" with scenarios {
  command = each("show other", "run other", "log other")
  with_store(() => {
    log = log_of("db")
    on_machine(() => {
      io.make_folders("other")
      file_details.make_symlink("../db/log", "other/log")
    })

    result = run_command(command, input: "create set s")
    expect result.exit_code == 3 and result.stdout == "" and log_of("db") == log
  })
}
