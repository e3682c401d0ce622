// Helpers for the tests that run a script through a Session, with no store.
import ./database { Database }
import ./script
import ./session { Session }

pub fn finished(text: Str) -> Session {
  var session = Session(Database())
  for index, line in text.lines() {
    match script.parse(line) {
      some(:create(collection, kind)) => session.create(collection, kind)
      some(:drop(collection)) => session.drop_collection(collection)
      some(:in_transaction(name, command)) => session.submit(index + 1, name, command)
      else => panic("not a line for a session")
    }

    while session.advance() {}
  }

  session.finish()
  session
}

pub fn transcript(text: Str) -> Text { finished(text).output.trim_end() }

pub fn complaint(text: Str) -> Text {
  transcript("create set s\ncreate queue q\n{text}") catch e { e.message }
}

pub fn size_of(session: Session, collection: Str) -> Int {
  session.engine.database.collections[collection].tally.size
}

// Bob's later lines are held back.
pub const bob_waits = "ann: begin\nann: add s x as mine\nbob: begin\nbob: size s as n\n"
