import system { FakeDisk, FakeStdout }

with Fs, Disk, FileInfo, FileControl = FakeDisk.new(), Stdout, Console = FakeStdout.new()

// What's printed in one write was all in memory at once.
fn expect_printed_in_pieces(text: Str) {
  io.save("script", text)
  expect run("db", io.reader("script")) == :completed

  sizes = Stdout.write_unbuffered.calls.map(call => call.args.data.size)
  expect sizes.sum() > 5_000_000
  expect (sizes.max() else 0) < 1_200_000
}

fn for_each_client(count: Int, lines: Str) -> Text {
  List.filled_by(count, number => lines.replace("#", "{number}")).join("")
}

test "bookings that collide again and again are printed as they go" {
  expect_printed_in_pieces(
    "create set seats\n"
      + for_each_client(100, "t#: begin retries 9999\nt#: size seats as n\n")
      + for_each_client(100, "t#: if n below 50 then add seats #\n")
      + for_each_client(100, "t#: commit\n")
  )
}

test "so are the held-back lines that a single commit sets off" {
  expect_printed_in_pieces(
    "create queue jobs\nw: begin\nw: add jobs first\n"
      + for_each_client(320, "t#: begin\nt#: add jobs #\nt#: commit\n")
      + "w: commit\n"
  )
}
