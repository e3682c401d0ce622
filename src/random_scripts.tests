// Runs random scripts through the whole program, and checks them against the model.
import random
import server/scenarios { power_loss, run_command }
import ./machine { run_checked, with_machine }
import ./model { Model }
import ./reactive
import ./script { Statement }
import ./transcript { script_text, shown }
import ./workload { Workload }

// Runs four scripts in a row on one store, which has to end up as the model does.
fn check_four_scripts(
  draw: fn(Workload, edit random.Rng) -> List<Statement>,
  crash_one_in: Int,
  after_each: fn(Model, edit random.Rng),
) {
  var rng = random.new(each(0..300))
  workload = Workload.draw(edit rng)
  with_machine(() => {
    var state = run_checked(Model {}, workload.setup()).committed()
    for _ in 0..4 {
      var statements = draw(workload, edit rng)
      if rng.below(crash_one_in) == 0 { statements.push(:crash) }
      state = run_checked(state, statements).committed()
      after_each(state, edit rng)
    }

    expect run_command("show db").stdout == shown(state)
  })
}

test "random scripts print the model's answers, and the store reopens as the model" with scenarios {
  check_four_scripts(
    draw: (workload, edit rng) => workload.script(edit rng, 60),
    crash_one_in: 2,
    after_each: (state, edit rng) => {
      if rng.below(2) == 0 { power_loss() }

      // Otherwise it's the next run that recovers.
      if rng.below(2) == 0 { expect run_command("show db").stdout == shown(state) }
    },
  )
}

test "random scripts with conditions and retries leave what running them alone would"
    with scenarios {
  check_four_scripts(
    draw: (workload, edit rng) => reactive.draw_script(workload, edit rng, 120),
    crash_one_in: 4,
    after_each: (state, edit _) => { expect run_command("show db").stdout == shown(state) },
  )
}

test "random scripts drop just the empty collections that nobody needs" with scenarios {
  var rng = random.new(each(0..600))
  workload = Workload.draw_sparse(edit rng)
  drawn = reactive.draw_script(workload, edit rng, 100)
  var statements = workload.with_drops(edit rng, drawn)
  if rng.below(2) == 0 { statements.push(:crash) }
  with_machine(() => {
    start = run_checked(Model {}, workload.setup()).committed()
    state = run_checked(start, statements).committed()
    power_loss()
    expect run_command("show db").stdout == shown(state)
  })
}

// Returns a script that uses the workload's collections, and then empties and drops them.
fn use_and_drop(workload: Workload, edit rng: random.Rng) -> Text {
  length = 40
  statements = workload.setup() + reactive.draw_script(workload, edit rng, length)
  var text = script_text(statements), begun = Set<Text>()
  for statement in statements {
    if statement is :in_transaction(name, :begin(_)) { begun.add(name) }
    if statement is :in_transaction(name, :commit | :abort) { begun.swap_remove(name) }
  }

  for name in begun { text.add("{name}: commit\n") }
  for name, listing in workload.start {
    removal = if listing.kind is :queue { "t: take-first {name}\n" } else { "t: remove {name} x\n" }
    text.add("t: begin\n{removal.repeat(length)}t: commit\ndrop {name}\n")
  }

  text
}

test "a random script prints and logs the same on dropped names as on fresh ones" with scenarios {
  var rng = random.new(each(0..100))
  earlier = Workload.draw_sparse(edit rng)
  same_names = use_and_drop(earlier, edit rng)
  var other_names = copy same_names
  for name, _ in earlier.start { other_names = other_names.replace(name, "old-{name}") }

  later = Workload.draw(edit rng)
  rest = "drop marker\n{script_text(later.setup() + reactive.draw_script(later, edit rng, 60))}"
  with_machine(() => {
    reused = run_command("run db", input: same_names + rest)
    fresh = run_command("run twin", input: other_names + rest)
    expect reused.stderr == "" and reused.exit_code == fresh.exit_code
    expect reused.stdout.cut_text("marker").1 == fresh.stdout.cut_text("marker").1
    expect run_command("log db") == run_command("log twin")
  })
}
