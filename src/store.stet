// A store on disk: a folder with one file, `log`. Records are added at its end, and a checkpoint
// replaces it whole. One process uses a store at a time.
import io
import ./database { Database, Record, Rollback }
import ./log_format { Contents }

// The log may grow by this much, or by the size of its checkpoint, before it's replaced.
const min_growth_bytes = 1 << 20

unique type LogFile { file: io.File, salt: List<u8>, checkpoint_end: Size, size: Size }

pub unique type Store { folder: Path, lock: io.Lock, log: LogFile }

pub data InUse {}

pub data Recovery { database: Database, rollbacks: List<Rollback> = [], torn_size: Size = 0 }

fn log_path(folder: Path) -> Path { "{folder}/log" }

fn lock_folder(folder: Path, shared: Bool) -> io.Lock {
  io.lock("{folder}/", 0s, shared) catch io.Error { reason: :busy, .. } { fail InUse {} }
}

// Reads the log without changing the store.
pub fn read_log(folder: Path) -> Contents {
  _lock = lock_folder(folder, shared: true)
  log_format.decode(io.read(log_path(folder)))
}

// Repeats all that the log records, and then undoes the transactions that never ended.
fn recover(contents: Contents) -> Recovery {
  var database = Database()
  for record in contents.records { database.apply(record) }
  rollbacks = database.recover()
  Recovery { database, rollbacks, torn_size: contents.torn_size }
}

// Whatever follows the checkpoint is from a run that didn't end well. It may be torn, or read back
// without ever having reached the disk, so it's written again before anything relies on it. And a
// checkpoint can itself hold unfinished transactions, whose rollbacks have to be saved.
fn needs_rewrite(contents: Contents, recovery: Recovery) -> Bool {
  contents.size > contents.checkpoint_end or not recovery.rollbacks.is_empty()
}

// Changes the store only if it has to be recovered.
pub fn read_committed(folder: Path) -> Recovery {
  contents = read_log(folder)
  recovery = recover(contents)
  if needs_rewrite(contents, recovery) { return open(folder).1 }

  io.sync_parent(log_path(folder))  // The run that replaced the log may have been killed just then.
  recovery
}

// Creates the store if it's missing.
pub fn open(folder: Path) -> (Store, Recovery) {
  io.make_folders(folder)
  lock = lock_folder(folder, shared: false)
  if not io.exists(log_path(folder)) {
    log = write_checkpoint(folder, Database())
    return (Store { folder, lock, log }, Recovery { database: Database() })
  }

  contents = log_format.decode(io.read(log_path(folder)))
  recovery = recover(contents)

  log = if needs_rewrite(contents, recovery) {
    write_checkpoint(folder, recovery.database)
  } else {
    open_at_checkpoint(folder, contents.salt, contents.size)
  }

  (Store { folder, lock, log }, recovery)
}

fn write_checkpoint(folder: Path, database: Database) -> LogFile {
  salt = Random.bytes(log_format.salt_size)
  start = log_format.encode_start(salt, database.checkpoint())
  io.save(log_path(folder), start)
  open_at_checkpoint(folder, salt, start.size)
}

fn open_at_checkpoint(folder: Path, salt: [u8], size: Size) -> LogFile {
  LogFile { file: io.open_to_write(log_path(folder)), salt, checkpoint_end: size, size }
}

// Makes the records durable, all or none. After a failure the store has to be opened again.
pub fn Store.append(edit self, take records: List<Record>) {
  claim if succeeds and not (old records).is_empty() { io.File.write_at returned _ }
  claim if succeeds {
    after io.File.write_at(_, _, _) returned _ { io.File.sync returned _ }
  }

  // What's written is the frame of just these records, at the end of the log, which moves past it.
  claim before io.File.write_at(_, at, frame) {
    at == old @log.size and frame == log_format.encode_frame(old @log.salt, at, old records)
  }

  claim if succeeds {
    @log.salt == old @log.salt
      and every io.File.write_at(_, at, frame) returned _ { @log.size == at + frame.size }
  }

  if records.is_empty() { return }

  frame = log_format.encode_frame(@log.salt, @log.size, records)
  @log.file.write_at(@log.size, frame)
  @log.file.sync()
  @log.size += frame.size
}

pub fn Store.bytes_since_checkpoint(self) -> Int { @log.size - @log.checkpoint_end }

pub fn Store.is_checkpoint_due(self) -> Bool {
  @bytes_since_checkpoint() > max(min_growth_bytes, @log.checkpoint_end)
}

// `database` has to be what the appended records add up to.
pub fn Store.checkpoint(edit self, database: Database) {
  // It only succeeds if the new log was saved durably and then opened, so that no later append goes
  // to the file that it replaced.
  claim before io.save(_, _, is_durable) { is_durable }
  claim if succeeds {
    io.save returned _ and after io.save(_, _, _) returned _ { io.open_to_write returned _ }
  }

  @log = write_checkpoint(@folder, database)
}
