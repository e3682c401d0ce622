// Lines that are kept to be run later, by client. Each was checked against its collection when it
// was read, so that collection can't be dropped in the meantime.
import ./mentions { Mentions }
import ./script { Line }

pub data Kept<Note> { lines: Deque<Line> = Deque(), note: Note? = none }

// A Note is whatever else the keeper knows of a client, which spares it a second map of them.
pub type KeptLines<Note: Owned> {
  by_client: Map<Text, Kept<Note>> = Map(),
  // Nothing is counted until a drop first asks, so a script with none doesn't pay for it.
  mentions: Mentions? = none,
}

pub fn KeptLines.new() -> KeptLines<Note> { KeptLines {} }

pub fn KeptLines.has(self, client: Str) -> Bool { @by_client.has(client) }

pub fn KeptLines.note(self, client: Str) -> edit Note? { (try @by_client.get(client)).note }

// Begins a client afresh, with no lines.
pub fn KeptLines.begin(edit self, client: Str, take note: Note) {
  earlier = @by_client.put(client, Kept { note }) else return
  if edit @mentions is some(mentions) { mentions.remove_all(client, earlier.lines) }
}

// Inlined, as a call costs a script of held-back lines 1%.
pub inline fn KeptLines.push_back(edit self, client: Str, take line: Line) {
  if edit @mentions is some(mentions) { mentions.add(client, line) }
  @by_client.get_or_insert_by(client, () => Kept {}).lines.push_back(line)
}

pub fn KeptLines.prepend(edit self, client: Str, take lines: Deque<Line>) {
  if edit @mentions is some(mentions) { mentions.add_all(client, lines) }
  edit kept = @by_client.get_or_insert_by(client, () => Kept {})
  while lines.pop_back() is some(line) { kept.lines.push_front(line) }
}

// A client is forgotten with its last line.
pub fn KeptLines.pop_front(edit self, client: Str) -> Line? {
  edit kept = @by_client.get(client) else return none
  line = try kept.lines.pop_front()
  if kept.lines.is_empty() { _ = @by_client.swap_remove(client) }
  if edit @mentions is some(mentions) { mentions.remove(client, line) }
  line
}

// The client has to be known, and keeps its note.
pub fn KeptLines.take_lines(edit self, client: Str) -> Deque<Line> {
  lines = replace(edit @by_client[client].lines, Deque())
  if edit @mentions is some(mentions) { mentions.remove_all(client, lines) }
  lines
}

pub fn KeptLines.forget(edit self, client: Str) {
  kept = @by_client.swap_remove(client) else return
  if edit @mentions is some(mentions) { mentions.remove_all(client, kept.lines) }
}

pub fn KeptLines.take_all(edit self) -> Map<Text, Kept<Note>> {
  @mentions = none
  replace(edit @by_client, Map())
}

// Returns one of the clients with a line that names the collection.
pub fn KeptLines.user_of(edit self, collection: Str) -> Text? {
  if @mentions is none {
    var mentions = Mentions()
    for client, kept in @by_client { mentions.add_all(client, kept.lines) }
    @mentions = mentions
  }

  @mentions?.client_for(collection)
}
