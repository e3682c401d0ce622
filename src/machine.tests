// Helpers for the tests that run the real main on a simulated machine.
import io
import server/scenarios { CommandResult, main_host, read_file_bytes, run_command }
import ./main
import ./model { Model }
import ./script { Statement }
import ./transcript { Transcript, script_text }

// Runs a scene on a machine that has no store yet.
pub fn with_machine(scene: fn()) { scenarios.run(main.main, autostart: false, scene) }

// Runs a scene on a machine whose store, db, has the queue q, which holds a.
pub fn with_store(scene: fn()) {
  with_machine(() => {
    expect run_script("create queue q\nt: begin\nt: add q a\nt: commit")
      == CommandResult { stdout: "created queue q\nt: add q a -> ok\nt: committed\n" }
    scene()
  })
}

pub fn run_script(text: Str) -> CommandResult { run_command("run db", input: text) }

// Runs the statements on a store that holds `start`, and checks what's printed against the model.
pub fn run_checked(start: Model, statements: [Statement]) -> Transcript {
  result = run_script(script_text(statements))
  checked = transcript.check(start, statements, result.stdout)
  expect result.exit_code == checked.exit_code()
  checked
}

pub fn on_machine(change: fn() fails io.Error) {
  main_host().run_function(() => change() catch e { panic("{e}") })
}

pub fn log_of(store: Str) -> List<u8> {
  read_file_bytes("{store}/log") else panic("there's no log")
}

pub const ask_size = "t: begin\nt: size q\nt: commit"

pub fn size_is(size: Int) -> Text { "t: size q -> {size}\nt: committed\n" }
