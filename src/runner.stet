// Runs a script against a store on disk.
import io
import streams
import system
import ./engine { Engine }
import ./report
import ./script { ScriptError }
import ./session { Session }
import ./store { Store }

// Output awaits a sync that its lines can share, but a short script can print gigabytes.
const max_unprinted_bytes = 1 << 20

pub type Ending = completed | forced_abort | crashed | mistake(line_number: Int, message: Text)

pub fn run(store_path: Path, take input: io.Reader) -> Ending {
  // The claims of these two cover the whole run, as there's no way round them.
  claim never uses Stdout except [publish]
  claim never uses Engine.take_records except [publish]
  claim never uses Store.append except [publish]
  claim never uses Store.checkpoint except [checkpoint]

  // After a failure the open file may have a torn end, or no longer be the log.
  claim before Store.append(_, _) { Store.append never failed and Store.checkpoint never failed }

  // No transaction's line runs while a mebibyte is unprinted, even one that was held back or
  // retried.
  claim before Session.run(running, _, _) { running.output.size < max_unprinted_bytes }

  (opened, recovery) = Store.open(store_path)
  var store = opened
  for line in report.recovery_lines(recovery) { io.print_error(line) }

  var session = Session(take recovery.database)
  ending = feed(edit input, edit session, edit store)
  if ending is :crashed {
    publish(edit session, edit store)
    return ending
  }

  session.finish()
  publish(edit session, edit store)

  // A log that's only a checkpoint has no end that could pass for torn, so all damage to it shows.
  if store.bytes_since_checkpoint() > 0 {
    checkpoint(session, edit store) catch io.Error(e) {
      io.print_error("commute: all is saved, but the log couldn't be compacted: {e}")
    }
  }

  if ending is :completed and session.has_forced_abort { :forced_abort } else { ending }
}

fn feed(edit input: io.Reader, edit session: Session, edit store: Store) -> Ending {
  var lines = streams.LineReader.new(system.no_limit)
  loop {
    // The lines that have arrived share syncs, and are answered before more are awaited.
    has_line = lines.next(() => {
      publish(edit session, edit store)
      input.next()
    }) catch streams.LineTooLong(_) {
      panic("lines have no limit")
    }

    if not has_line { return :completed }

    ending = execute(
      lines.number,
      lines.line(),
      edit session,
      edit store,
    ) catch ScriptError { message } {
      return :mistake(lines.number, message)
    }

    if ending is some(early) { return early }
  }
}

// Returns none if the script goes on.
fn execute(line_number: Int, line: [u8], edit session: Session, edit store: Store) -> Ending? {
  match try script.parse(line) {
    :create(collection, kind) => session.create(collection, kind)
    :drop(collection) => session.drop_collection(collection)
    :in_transaction(name, command) => {
      publish_if_full(edit session, edit store)
      session.submit(line_number, name, command)
      loop {
        publish_if_full(edit session, edit store)
        if not session.advance() { break }
      }
    }
    :checkpoint => {
      publish(edit session, edit store)
      checkpoint(session, edit store)
    }
    :crash => return :crashed
  }

  none
}

fn publish_if_full(edit session: Session, edit store: Store) {
  claim if succeeds { session.output.size < max_unprinted_bytes }

  if session.output.size >= max_unprinted_bytes { publish(edit session, edit store) }
}

fn publish(edit session: Session, edit store: Store) {
  // Nobody is told anything until every record that the engine has made so far is on disk.
  claim before io.write_stdout(text) {
    text == (old session).output.bytes
      and last Store.append(_, records) returned _
      and records == (old session).engine.records
  }

  // They're appended once.
  claim Store.append.calls.size <= 1
  claim if succeeds {
    session.engine.records.is_empty() and session.output.is_empty()
  }

  store.append(session.take_records())
  io.write_stdout(session.take_output())
  if store.is_checkpoint_due() { checkpoint(session, edit store) }
}

fn checkpoint(session: Session, edit store: Store) {
  // A record that was appended after a checkpoint that includes it would be replayed twice.
  proved require session.engine.records.is_empty()

  store.checkpoint(session.engine.database)
}
