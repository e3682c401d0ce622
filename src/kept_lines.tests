import ./operation { Operation }
import ./script { Call }

type Client = ann | bob
type Target = jobs | tags

type Move =
  | begin(Client)
  | push(Client, Target)
  | pop(Client)
  | hand_over(from: Client, to: Client)
  | forget(Client)
  | take_all
  | ask

fn Target.command(self) -> script.Command {
  :perform(Call { collection: @name, operation: Operation { verb: :size } })
}

fn expect_true_users(edit kept: KeptLines<()>) {
  for target in Target.all {
    users = kept.by_client.keys()
      .filter(client => kept.by_client[client].lines.any(line => line.command == target.command()))
    expect if kept.user_of(target.name) is some(user) { users.has(user) } else { users.is_empty() }
  }
}

test "a collection has a user just when a line names it, whenever that's first asked" (
  moves: List<Move>,
) {
  var kept = KeptLines<()>()
  for number, move in moves {
    match move {
      :begin(client) => kept.begin(client.name, ())
      :push(client, target) =>
        kept.push_back(client.name, Line { number, command: target.command() })
      :pop(client) => _ = kept.pop_front(client.name)
      :hand_over(from, to) => if kept.has(from.name) {
        lines = kept.take_lines(from.name)
        kept.prepend(to.name, lines)
      }
      :forget(client) => kept.forget(client.name)
      :take_all => _ = kept.take_all()
      :ask => expect_true_users(edit kept)
    }
  }

  expect_true_users(edit kept)
}
