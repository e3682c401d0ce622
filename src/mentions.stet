// How many of each client's lines name each collection. KeptLines keeps this up to date.
import ./script { Line }
import ./tally { Tally }

pub type Mentions { clients_by_collection: Map<Text, Tally> = Map() }

pub fn Mentions.new() -> Mentions { Mentions {} }

pub fn Mentions.add(edit self, client: Str, line: Line) {
  :perform(call) = line.command else return
  @clients_by_collection.get_or_insert(call.collection, Tally()).add(client)
}

pub fn Mentions.add_all(edit self, client: Str, lines: Deque<Line>) {
  for line in lines { @add(client, line) }
}

pub fn Mentions.remove(edit self, client: Str, line: Line) {
  :perform(call) = line.command else return
  edit clients = @clients_by_collection[call.collection]
  clients.remove(client)
  if clients.counts.is_empty() { @clients_by_collection.swap_remove(call.collection) }
}

pub fn Mentions.remove_all(edit self, client: Str, lines: Deque<Line>) {
  for line in lines { @remove(client, line) }
}

// Returns one of the clients with a line that names the collection.
pub fn Mentions.client_for(self, collection: Str) -> Text? {
  clients = try @clients_by_collection.get(collection)
  clients.counts.key_at(0)
}
