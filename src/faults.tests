// Runs the whole program under simulated kills, power cuts and disk failures.
import random
import server/scenarios { power_loss, run_command, start_command, wait }
import ./machine { run_checked, run_script, with_machine, with_store }
import ./model { Model }
import ./operation { Operation, Verb }
import ./script { Call, Statement }
import ./transcript { script_text, shown }
import ./workload { Workload }

// Each piece is answered before the next is sent, so each is a write of its own. Ann overlaps the
// other two and aborts.
const pieces: List<Text> = [
  "ann: begin\nann: add q b\nann: take-first q\n",
  "bob: begin\nbob: add q b\nbob: commit\n",
  "checkpoint\ncy: begin\ncy: add q c\n",
  "ann: abort\ncy: take-first q\n",
  "cy: commit\n",
]

// By the number of commits.
const states: List<Text> = ["queue q: a\n", "queue q: a b\n", "queue q: b c\n"]

test "whatever fails, each reported commit lasts, and nothing uncommitted does" with scenarios {
  with_store(() => {
    // With this left behind, the faults strike recovery too.
    _ = run_script("old: begin\nold: take-first q\ncrash")

    reported = simulate(() => {
      process = start_command("run db")
      for piece in pieces {
        process.type_text(piece)
        wait(1s)
      }

      process.close_input()
      exit_code = process.wait_for_exit(1h)
      commits = process.stdout().count(": committed")
      expect exit_code is not none and (exit_code != 0 or commits == 2)
      commits
    })

    recovered = run_command("show db").stdout
    expect states[reported..].has(recovered)

    // What the next run builds on has to be as durable as what it adds.
    expect run_script("t: begin\nt: add q z\nt: commit\ncrash").exit_code == 4
    power_loss()
    expect run_command("show db").stdout == "{recovered.trim_end()} z\n"
  })
}

test "a store whose creation was interrupted can still be used" with scenarios {
  with_machine(() => {
    _ = simulate(() => run_script("create set s"))
    expect run_script("create set s").exit_code == 0
    power_loss()
    expect run_command("show db").stdout == "set s:\n"
  })
}

// Types the parts into a run on db under faults, and expects the store to be left as it was at the
// last creation, drop or commit that was reported, or at a later one.
fn check_under_faults(setup: [Statement], parts: [List<Statement>]) {
  start = run_checked(Model {}, setup).committed()

  // What a run prints doesn't depend on how its lines arrive, so a twin store says what to expect.
  statements = parts.flat_map(part => copy part)
  _ = run_command("run twin", input: script_text(setup))
  whole = run_command("run twin", input: script_text(statements)).stdout
  expected = transcript.check(start, statements, whole)

  printed = simulate(() => {
    process = start_command("run db")
    for part in parts {
      process.type_text(script_text(part))
      wait(1s)
    }

    process.close_input()
    exit_code = process.wait_for_exit(1h)
    expect exit_code is not none
    expect exit_code != expected.exit_code() or process.stdout() == whole
    process.stdout()
  })

  expect whole.starts_with(printed)
  reported = printed.count(": committed") + printed.count("created ") + printed.count("dropped ")
  recovered = run_command("show db").stdout
  state = expected.states[reported..].first_where(state => shown(state) == recovered)
  expect state is not none

  // What the next run builds on has to be as durable as what it adds.
  next = run_checked(state else Model {}, [:create("next", :set), :crash]).committed()
  power_loss()
  expect run_command("show db").stdout == shown(next)
}

test "whatever fails in a random script, the store keeps whole commits, and all that were reported"
    with scenarios {
  set_time_limit(120s)
  var rng = random.new(each(0..6))
  workload = Workload.draw(edit rng)
  parts = workload.script(edit rng, 48).chunks(12).map(part => copy part)
  with_machine(() => check_under_faults(workload.setup(), parts))
}

fn ask(name: Str, verb: Verb, item: Str = "") -> Statement {
  :in_transaction(name, :perform(Call { collection: "q", operation: Operation { verb, item } }))
}

test "whatever fails, a collection that was reported as dropped doesn't come back" with scenarios {
  (begin, commit) =
    (Statement.in_transaction("t", :begin(none)), Statement.in_transaction("t", :commit))
  setup: List<Statement> = [
    :create("q", :queue),
    :create("s", :set),
    begin,
    ask("t", :add, "a"),
    commit,
  ]
  parts: List<List<Statement>> = [
    [:drop("s")],
    [begin, ask("t", :take_first), :drop("q"), :checkpoint],
    [commit, :drop("q")],
    [:create("q", :bag), begin, ask("t", :add, "b"), commit],
  ]
  with_machine(() => check_under_faults(setup, parts))
}

// Each take of this queue's item logs it twice, so four of them take the log past a mebibyte.
fn large_setup() -> List<Statement> {
  large = "x".repeat(132_000)
  [
    :create("q", :queue),
    :in_transaction("t", :begin(none)),
    ask("t", :add, large),
    :in_transaction("t", :commit),
  ]
}

// The first part sets off a checkpoint, while ann is unfinished and bob has just committed.
fn growing_parts() -> List<List<Statement>> {
  var first: List<Statement> = [:in_transaction("ann", :begin(none)), ask("ann", :add, "a")]
  for ending in [script.Command.abort, :abort, :abort, :commit] {
    first += [
      :in_transaction("bob", :begin(none)),
      ask("bob", :take_first),
      :in_transaction("bob", ending),
    ]
  }

  [first, [ask("ann", :add, "b"), :in_transaction("ann", :commit), :crash]]
}

test "a log that has grown is replaced by a checkpoint, unasked" with scenarios {
  with_machine(() => {
    start = run_checked(Model {}, large_setup()).committed()
    _ = run_checked(start, growing_parts()[0] + [:crash])
    expect run_command("log db").stdout
      == "created queue q\nq holds: a\nann: unfinished\n  undo: pop-back q a\n"
  })
}

test "whatever fails as a growing log is replaced, no reported commit is lost" with scenarios {
  with_machine(() => check_under_faults(large_setup(), growing_parts()))
}
