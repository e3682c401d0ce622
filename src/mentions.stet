// Counts, by collection and client, the lines that are kept to be run later. Each was checked
// against its collection when it was read, so that collection can't be dropped in the meantime.
import ./script { Line }
import ./tally { Tally }

// Nothing is counted until a drop first asks, so a script with none doesn't pay for it.
pub type Mentions {
  pub readonly is_counting: Bool = false,
  clients_by_collection: Map<Text, Tally> = Map(),
}

pub fn Mentions.new() -> Mentions { Mentions {} }

// The caller then has to add the lines that it's already keeping.
pub fn Mentions.start_counting(edit self) { @is_counting = true }

pub fn Mentions.add(edit self, client: Str, line: Line) {
  if not @is_counting { return }
  :perform(call) = line.command else return
  @clients_by_collection.get_or_insert(call.collection, Tally()).add(client)
}

pub fn Mentions.remove(edit self, client: Str, line: Line) {
  if not @is_counting { return }
  :perform(call) = line.command else return
  edit clients = @clients_by_collection[call.collection]
  clients.remove(client)
  if clients.counts.is_empty() { @clients_by_collection.swap_remove(call.collection) }
}

// Returns one of the clients with a line that names the collection.
pub fn Mentions.client_for(self, collection: Str) -> Text? {
  require @is_counting

  clients = try @clients_by_collection.get(collection)
  clients.counts.key_at(0)
}
