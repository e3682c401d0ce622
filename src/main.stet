// commute: a durable store of sets, bags and queues, whose transactions overlap if they commute.
import cli
import io
import system
import ./database { Inconsistent }
import ./log_format { Damage }
import ./report
import ./runner
import ./store { InUse, Removed }

// A store of sets, bags and queues, whose transactions overlap whenever their operations commute.
type Command =
  | run(Run)       // run a script, from standard input if none is named
  | show(Inspect)  // print what has been committed
  | log(Inspect)   // print the log, with the inverse of each change

data Run { store: cli.File, script: cli.FileOrDash? }
data Inspect { store: cli.File }

Command is cli.Cli
Run is cli.Cli { store as "STORE", script as "SCRIPT" }
Inspect is cli.Cli { store as "STORE" }

table Exit     | code: u8 {
  success      | 0
  forced_abort | 1
  bad_input    | 2
  failure      | 3
  crashed      | 4
}

fn complain(exit: Exit, message: Str) -> u8 {
  io.report(exit.code, "commute: {system.unquoted_line(message)}")
}

fn run(options: Run) -> u8 {
  input = io.reader_or_stdin(options.script?.path()) catch e { return complain(:bad_input, "{e}") }
  match runner.run(options.store.path(), input) {
    :completed => Exit.success.code
    :forced_abort => Exit.forced_abort.code
    :crashed => Exit.crashed.code
    :mistake(line_number, message) => complain(:bad_input, "line {line_number}: {message}")
  }
}

fn dispatch(command: Command) -> u8 {
  // A command opens one folder at most to change, and changes nothing by a path, which could have
  // come to name another store.
  claim io.Folder.open_to_edit.calls.size <= 1  // open_or_create calls it too.
  claim never uses files except [
    files.read,
    io.Folder.open_or_create,
    io.Folder.open_to_edit,
    io.Folder.lock,
    io.Folder.save,
    io.Folder.save_new,
    io.Folder.sync,
    io.Folder.open_to_write,
    io.File.write_at,
    io.File.sync,
  ]

  match command {
    :run(options) => return run(options)
    :show(options) => {
      recovery = store.read_committed(options.store.path())
      for line in report.recovery_lines(recovery) { io.print_error(line) }
      io.write_stdout(report.database_text(recovery.database))
    }
    :log(options) => io.write_stdout(report.log_text(store.read_log(options.store.path())))
  }

  Exit.success.code
}

pub fn main() -> u8 {
  command = cli.read<Command>("commute") catch e { return cli.report(e) }
  dispatch(command) catch e {
    message = match e {
      io.Error(error) => "{error}"
      InUse(_) => "the store is in use by another process"
      Removed(_) => "the store was removed during the run"
      Damage(:not_a_log) => "the store is damaged, or isn't one: its log doesn't begin like one"
      Damage(:bad_frame(offset)) => "the store is damaged: its log can't be read from byte {offset}"
      Inconsistent(_) => "the store is damaged: its log has a change that can't be made"
    }

    complain(:failure, message)
  }
}
