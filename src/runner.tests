import system { FakeDisk, FakeStdout }
import ./workload { in_step }

with Fs, Disk, FileInfo, FileControl = FakeDisk.new(), Stdout, Console = FakeStdout.new()

// What's printed in one write was all in memory at once.
fn expect_printed_in_pieces(text: Str) {
  io.save("script", text)
  expect run("db", io.reader("script")) == :completed

  sizes = Stdout.write_unbuffered.calls.map(call => call.args.data.size)
  expect sizes.sum() > 5_000_000
  expect (sizes.max() else 0) < 1_200_000
}

test "bookings that collide again and again are printed as they go" {
  booking = [
    "t#: begin retries 9999\nt#: size seats as n",
    "t#: if n below 50 then add seats #",
    "t#: commit",
  ]
  expect_printed_in_pieces("create set seats\n{in_step(100, booking)}")
}

test "so are the held-back lines that a single commit sets off" {
  crowd = in_step(320, ["t#: begin\nt#: add jobs #\nt#: commit"])
  expect_printed_in_pieces("create queue jobs\nw: begin\nw: add jobs first\n{crowd}w: commit\n")
}
