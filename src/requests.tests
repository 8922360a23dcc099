import io
import system { Disks, FakeDisk, FakeLog }
import unix { FakeWatch }
import ./boot_folder { BootFolder }

with Fs, Disk, Disks, FileInfo, FileControl = FakeDisk.new(),
  Watch = FakeWatch.new(),
  Log = FakeLog.new()

fn start_keeper() -> Keeper { Keeper.start(BootFolder.open("boot")) }

fn with_a_sealed() -> Keeper {
  io.make_folders("boot/slots/a")
  for name in ["kernel", "old", "same"] { io.save("boot/slots/a/{name}", name) }
  var boot = start_keeper()
  expect answer(edit boot, :seal("a")) == Reply { output: "sealed a: 3 paths\n" }
  boot
}

test "a check lists each difference, sorted, and nothing else" {
  var boot = with_a_sealed()
  expect answer(edit boot, :check("a")) == Reply { output: "a matches its seal\n" }

  io.save("boot/slots/a/kernel", "KERNEL")
  io.save("boot/slots/a/same", "same")
  io.rename("boot/slots/a/old", "boot/slots/a/new\nline")
  expect answer(edit boot, :check("a")) == Reply {
    output: "altered kernel\nadded new\u{fffd}line\nremoved old\n",
    problem: "the seal of slot a is void",
  }
}

test "a refused switch says which files changed" {
  var boot = with_a_sealed()
  io.remove("boot/slots/a/old")
  expect answer(edit boot, :move_entry(:switch("a")))
    == Reply { output: "changed old\n", problem: "the seal of slot a is void" }
}

test "a failed sync of a slot says to stage the files again, and the command can be run again" {
  var boot = with_a_sealed()
  request = each(Request.seal("a"), :move_entry(:switch("a")))
  Fs.failing_syncs = 1
  problem = answer(edit boot, request).problem else panic("the sync failed")
  expect problem.starts_with("slot a couldn't be synced, so stage the files again: ")
  expect answer(edit boot, request).problem is none
}

test "the status has the entry and each slot, even one whose folder is gone" {
  var boot = with_a_sealed()
  expect answer(edit boot, :status) == Reply { output: "no entry yet\nslot a: sealed\n" }
  expect answer(edit boot, :move_entry(:switch("a"))).output == "next: a\nfallback: (none)\n"

  io.rename("boot/slots/a", "boot/slots/b")
  expect answer(edit boot, :status) == Reply {
    output: "next: a\nfallback: (none)\nslot a: void\n  changed .\nslot b: not sealed\n",
  }
}

test "after a restart, the status doesn't call a slot sealed until it has been rescanned" {
  _ = with_a_sealed()
  var boot = start_keeper()
  expect answer(edit boot, :status).output == "no entry yet\nslot a: sealed, awaiting a rescan\n"
  boot.tend()
  expect answer(edit boot, :status).output == "no entry yet\nslot a: sealed\n"
}

test "the status is still given when nothing can be written" {
  var boot = with_a_sealed()
  Fs.failing_changes = [0]
  reply = answer(edit boot, :status)
  expect reply.output == "no entry yet\nslot a: sealed\n"
  expect reply.problem is some(problem) and problem.starts_with("this may be out of date")
}

test "no request succeeds once the boot folder has been moved or replaced" {
  var boot = with_a_sealed()
  expect answer(edit boot, :move_entry(:switch("a"))).problem is none
  Fs.write_file("boot/slots/b/kernel", "kernel b")
  io.rename("boot", "old")
  if each(true, false) { io.make_folders("boot/slots/a") }

  request = each(
    Request.status,
    :seal("a"),
    :check("a"),
    :move_entry(:switch("a")),
    :move_entry(:booted("a")),
    :clear("b"),
  )
  expect answer(edit boot, request).problem is not none
  expect io.exists("old/slots/b/kernel")
  expect boot.wait() fails _
}
