import system { Disks, FakeDisk, FakeLog }
import unix { FakeWatch }

with Fs, Disk, Disks, FileInfo, FileControl = FakeDisk.new(),
  Watch = FakeWatch.new(),
  Log = FakeLog.new()

// Moving the entry

test "each move of the entry is saved and logged" {
  var keeper = running_a()
  moves: List<(Move, Text)> = [
    (:switch("b"), trying_b),
    (:rollback, on_a),
    (:switch("b"), trying_b),
    (:switch("b"), trying_b),
    (:booted("b"), "next=b\n"),
  ]
  for (move, expected) in moves {
    _ = keeper.move_entry(move)
    expect entry_text() == expected
  }

  expect Log.lines[2..] == [
    `info: entry switched next="a"`,
    `info: entry switched next="b" fallback="a" previous="a"`,
    `info: entry rolled back next="a" previous="b"`,
    `info: entry switched next="b" fallback="a" previous="a"`,
    `info: entry unchanged next="b" fallback="a"`,
    `info: boot confirmed next="b"`,
  ]
}

test "a slot that's unsealed, touched or different isn't switched to" {
  var keeper = running_a()
  expect keeper.move_entry(:switch("c")) fails Refusal.not_sealed("c")
  if each(true, false) { overwrite("boot/slots/b/kernel", "kernel b") } else { change_unseen("b") }
  expect keeper.move_entry(:switch("b")) fails Refusal.void("b", ["kernel"])
  expect entry_text() == on_a
}

test "a slot that's open for writing isn't switched to" {
  var keeper = running_a()
  _writer = io.open_to_write("boot/slots/b/kernel")
  expect keeper.move_entry(:switch("b")) fails Refusal.still_changing("b", "kernel")
  expect entry_text() == on_a and not io.exists("boot/entry.new")
}

test "a damaged entry is never overwritten" {
  var keeper = running_a()
  io.save("boot/entry", "next=a\nquiet\n")
  expect keeper.move_entry(each(Move.switch("b"), :booted("a"), :rollback)) fails _
  expect entry_text() == "next=a\nquiet\n"
}

test "a touch after the switch leaves the entry, and the fallback can't be released" {
  var keeper = running_a()
  _ = keeper.move_entry(:switch("b"))
  overwrite("boot/slots/b/kernel", "x")
  keeper.notice()
  expect Log.lines.has(`error: the entry still names a slot whose seal is void slot="b"`)
  expect keeper.move_entry(:booted("b")) fails Refusal.void("b", _)
  expect entry_text() == trying_b

  _ = keeper.move_entry(:rollback)
  expect entry_text() == on_a
}

// The fallback

test "a touch of the fallback is logged as an error" {
  var keeper = running_a()
  _ = keeper.move_entry(:switch("b"))
  overwrite("boot/slots/a/kernel", "x")
  keeper.notice()
  expect Log.lines.has(`error: the entry still names a slot whose seal is void slot="a"`)
  expect entry_text() == trying_b
}

test "a damaged slot can be left, but not rolled back to" {
  var keeper = running_a()
  overwrite("boot/slots/a/kernel", "x")
  _ = keeper.move_entry(:switch("b"))
  expect Log.lines.last() == `warn: the fallback has no intact seal slot="a"`
  expect keeper.move_entry(:rollback) fails Refusal.void("a", _)
  expect entry_text() == trying_b
}

test "a fallback that changed unseen isn't kept without a warning" {
  var keeper = running_a()
  change_unseen("a")
  _ = keeper.move_entry(:switch("b"))
  expect keeper.seals.state("a") == :void
  expect Log.lines.last() == `warn: the fallback has no intact seal slot="a"`
}

test "a switch scans even a void fallback, and an attempt doesn't" {
  var keeper = running_a()
  io.remove("boot/slots/a/lib")
  change_unseen("a")
  _ = keeper.move_entry(:switch("b"))
  expect keeper.voids.changed_paths("a") == ["kernel", "lib"]

  Fs.files["boot/slots/a/unseen"] = []
  _ = keeper.attempt()
  expect keeper.voids.changed_paths("a") == ["kernel", "lib"]
}

test "a fallback that can't be read is warned of, and can still be left" {
  var keeper = running_a()
  Fs.denied = ["boot/slots/a/kernel"]
  _ = keeper.move_entry(:switch("b"))
  expect Log.lines.any(line => line.starts_with(`warn: the fallback can't be checked slot="a"`))
  expect entry_text() == trying_b
}

test "after any unseen change, a move of the entry leaves no named slot wrongly trusted" {
  var keeper = running_a()
  if each(true, false) { _ = keeper.move_entry(:switch("b")) }
  change_unseen(each("a", "b"))
  _ = keeper.accepts(each(Move.switch("a"), :switch("b"), :booted("a"), :booted("b"), :rollback))
}

// Failing disks and power cuts

test "whichever one change the disk fails, the same watcher can carry on" {
  set_time_limit(120s)
  var keeper = running_a()
  Fs.failing_changes = [each(0..30)]
  if each(true, false) {
    _ = keeper.seal("b") catch _ {}
  } else {
    _ = keeper.move_entry(:switch("b")) catch _ {}
  }

  Fs.failing_changes = []
  keeper.tend()
  _ = keeper.seal("b")
  _ = keeper.move_entry(:switch("b"))
  _ = keeper.move_entry(:rollback)
  expect entry_text() == on_a
}

test "a full disk leaves the entry as it was" {
  var keeper = running_a()
  Fs.free_bytes = 0
  expect keeper.move_entry(:switch("b")) fails Unwritten { cause: io.Error { reason: :full, .. } }
  expect entry_text() == on_a
}

test "a slot that was put back while nobody watched survives a power cut once the entry names it" {
  var keeper = running_a()
  (move, slot) = each((Move.switch("b"), "b"), (Move.booted("b"), "b"), (Move.rollback, "a"))
  if move is not :switch(_) { _ = keeper.move_entry(:switch("b")) }
  _ = take keeper

  io.remove_tree("boot/slots/{slot}")
  io.make_folders("boot/slots/{slot}/lib", durable: false)
  io.open_to_write("boot/slots/{slot}/kernel", durable: false).add("kernel {slot}")
  keeper = start_keeper()
  _ = keeper.move_entry(move)

  Disk.restart(each(0..10))
  expect io.read_text("boot/slots/{slot}/kernel") == "kernel {slot}"
  expect io.exists("boot/slots/{slot}/lib")
}
