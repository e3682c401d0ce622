// A store on disk: a folder with the file `log`, and any old logs that recovery has kept. Records
// are added at the log's end, and a checkpoint replaces it whole. One process uses a store at a
// time.
import file_details
import io
import ./database { Database, Record, Rollback }
import ./log_format { Contents }

const log_name = "log"
const kept_prefix = "log.kept-"

// The log may grow by this much, or by the size of its checkpoint, before it's replaced.
const min_growth_bytes = 1 << 20

unique type LogFile { file: io.File, salt: List<u8>, checkpoint_end: Size, size: Size }

// A store's folder is opened once, as its path may come to name another store at any time.
unique type Home { folder: io.Folder, log_path: Text }

pub unique type Store { home: Home, lock: io.Lock, log: LogFile }

pub data InUse {}
pub data Removed {}

// The unreadable end of a log, and the file in which the whole log was kept.
pub data TornEnd { size: Size, kept_as: Text }

pub data Recovery { database: Database, rollbacks: List<Rollback> = [], torn_end: TornEnd? = none }

// `folder` was opened at `path`.
fn Home.new(take folder: io.Folder, path: Path) -> Home {
  if folder.stat(log_name)?.kind != :link { return Home { folder, log_path: log_name } }

  log_path = resolve_linked_log(folder, path)
  Home { folder, log_path }
}

// A Folder follows no links, so this finds the real file by `path`, and returns its place in
// `folder`.
fn resolve_linked_log(folder: io.Folder, path: Path) -> Text {
  target = io.real_path("{path}/{log_name}")

  // The folder's lock doesn't cover a file outside it, which could be another store's log.
  log_path = target.strip_prefix("{io.real_path(path)}/") else fail folder.error(log_name, :denied)

  // A kept copy is never changed, or read as the store.
  if log_path.starts_with(kept_prefix) { fail folder.error(log_name, :link) }

  // If `path` has come to name another store, it may be that store's link that was followed.
  is_unmoved =
    io.stat(path) is some(named) and folder.stat() is some(opened) and named.is_same_file(opened)
  if not is_unmoved { fail io.error(path, :changed) }

  log_path
}

fn Home.lock(self, shared: Bool) -> io.Lock {
  @folder.lock(0s, shared) catch io.Error { reason: :busy, .. } { fail InUse {} }
}

// Reads the log without changing the store.
pub fn read_log(path: Path) -> Contents { Home(io.Folder.open_to_read(path), path).read_log() }

fn Home.read_log(self) -> Contents {
  _lock = @lock(shared: true)
  log_format.decode(@folder.read(@log_path))
}

// Repeats all that the log records, and then undoes the transactions that never ended.
fn recover(contents: Contents) -> Recovery {
  var database = Database()
  for record in contents.records { database.apply(record) }
  rollbacks = database.recover()
  Recovery { database, rollbacks }
}

// Whatever follows the checkpoint is from a run that didn't end well. It may be torn, or read back
// without ever having reached the disk, so it's written again before anything relies on it. And a
// checkpoint can itself hold unfinished transactions, whose rollbacks have to be saved.
fn needs_rewrite(contents: Contents, recovery: Recovery) -> Bool {
  contents.size > contents.checkpoint_end or not recovery.rollbacks.is_empty()
}

// Changes the store only if it has to be recovered.
pub fn read_committed(path: Path) -> Recovery {
  home = Home(io.Folder.open_to_edit(path), path)
  contents = home.read_log()
  recovery = recover(contents)
  if needs_rewrite(contents, recovery) { return open_in(home).1 }

  home.folder.sync()  // The run that replaced the log may have been killed just then.
  recovery
}

// Creates the store if it's missing.
pub fn Store.open(path: Path) -> (Store, Recovery) {
  open_in(Home(io.Folder.open_or_create(path), path))
}

fn open_in(take home: Home) -> (Store, Recovery) {
  // A log that couldn't be read to its end is only replaced once all of it is safe in a new file.
  claim before io.Folder.save(_, _, _, _, _) {
    every log_format.decode(bytes) returned contents {
      if contents.torn_size > 0 {
        any io.Folder.save_new(_, _, kept, _, is_durable) returned _ {
          kept == bytes and is_durable
        }
      }
    }
  }

  // Nor is it appended to, which would overwrite its end.
  claim if succeeds {
    after log_format.decode(_) returned contents {
      if contents.torn_size > 0 { io.Folder.save returned _ }
    }
  }

  lock = home.lock(shared: false)
  if not home.folder.exists(log_name) {
    log = home.write_checkpoint(Database())
    return (Store { home, lock, log }, Recovery { database: Database() })
  }

  old_log = home.folder.read(home.log_path)
  contents = log_format.decode(old_log)
  var recovery = recover(contents)
  if contents.torn_size > 0 {
    recovery.torn_end = TornEnd { size: contents.torn_size, kept_as: home.keep(old_log) }
  }

  log = if needs_rewrite(contents, recovery) {
    home.write_checkpoint(recovery.database)
  } else {
    home.open_at_checkpoint(contents.salt, contents.size)
  }

  (Store { home, lock, log }, recovery)
}

// Saves a copy of the log, and returns its name.
fn Home.keep(self, log: [u8]) -> Text {
  var number = 1
  while @folder.exists("{kept_prefix}{number}") { number += 1 }
  name = "{kept_prefix}{number}"

  original =
    file_details.metadata_in(@folder, @log_path) else fail @folder.error(@log_path, :missing)
  @folder.save_new(name, log, mode: mode_of_copy(original.mode))
  name
}

// A copy is as private as the log, and never executable. Its owner can always read it, even one who
// could only read the log as a member of its group.
fn mode_of_copy(log_mode: Int) -> Int {
  (read_and_write_bits, owner_read_bit) = (0o666, 0o400)
  (log_mode & read_and_write_bits) | owner_read_bit
}

fn Home.write_checkpoint(self, database: Database) -> LogFile {
  salt = Random.bytes(log_format.salt_size)
  start = log_format.encode_start(salt, database.checkpoint())
  @folder.save(@log_path, start)
  @open_at_checkpoint(salt, start.size)
}

fn Home.open_at_checkpoint(self, salt: [u8], size: Size) -> LogFile {
  LogFile { file: @folder.open_to_write(@log_path), salt, checkpoint_end: size, size }
}

// Makes the records durable, all or none. After a failure the store has to be opened again.
// If the log has been removed, the sync fails with :missing.
pub fn Store.append(edit self, take records: List<Record>) {
  claim if succeeds and not (old records).is_empty() { io.File.write_at returned _ }
  claim if succeeds {
    after io.File.write_at(_, _, _) returned _ { io.File.sync returned _ }
  }

  // What's written is the frame of just these records, at the end of the log, which moves past it.
  claim before io.File.write_at(_, at, frame) {
    at == old @log.size and frame == log_format.encode_frame(old @log.salt, at, old records)
  }

  claim if succeeds {
    @log.salt == old @log.salt
      and every io.File.write_at(_, at, frame) returned _ { @log.size == at + frame.size }
  }

  if records.is_empty() { return }

  frame = log_format.encode_frame(@log.salt, @log.size, records)
  @log.file.write_at(@log.size, frame)
  @log.file.sync()
  @log.size += frame.size
}

pub fn Store.bytes_since_checkpoint(self) -> Int { @log.size - @log.checkpoint_end }

pub fn Store.is_checkpoint_due(self) -> Bool {
  @bytes_since_checkpoint() > max(min_growth_bytes, @log.checkpoint_end)
}

// `database` has to be what the appended records add up to.
pub fn Store.checkpoint(edit self, database: Database) {
  // It only succeeds if the new log was saved durably and then opened, so that no later append goes
  // to the file that it replaced.
  claim before io.Folder.save(_, _, _, _, is_durable) { is_durable }
  claim if succeeds {
    io.Folder.save returned _
      and after io.Folder.save(_, _, _, _, _) returned _ { io.Folder.open_to_write returned _ }
  }

  // Saving creates the log, so all that can be missing here is the folder itself. Elsewhere it may
  // be only the log, or a store that never was. And it mustn't pass for an io.Error, which a run's
  // last checkpoint forgives because the old log still has everything.
  @log = @home.write_checkpoint(database) catch io.Error { reason: :missing, .. } {
    fail Removed {}
  }
}
