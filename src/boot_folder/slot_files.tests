import file_details
import system { FakeDisk, FakeLog }
import unix

with Fs, Disk, FileInfo, FileControl = FakeDisk.new(), Log = FakeLog.new()

// Returns a folder whose slots a and b each hold kernel and lib/.mod.
fn two_staged() -> BootFolder {
  folder = new_folder()
  for slot in ["a", "b"] {
    io.make_folders("boot/slots/{slot}/lib")
    io.save("boot/slots/{slot}/kernel", "kernel {slot}")
    io.save("boot/slots/{slot}/lib/.mod", "module {slot}")
  }

  folder
}

const files_of_a: List<Text> = ["boot/slots/a/kernel", "boot/slots/a/lib/.mod"]

test "a slot is emptied of every kind of path, for good, and no link is followed" {
  folder = two_staged()
  io.make_folders("boot/slots/b/lib/empty")
  file_details.make_pipe("boot/slots/b/pipe", 0o600)
  file_details.make_hard_link("boot/slots/a/kernel", "boot/slots/b/hard")
  file_details.make_symlink("../../a", "boot/slots/b/lib/link")
  expect io.exists("boot/slots/b/lib/link/kernel")
  expect folder.empty_slot("b", () => {}) == 7
  expect folder.empty_slot("b", () => {}) == 0

  Disk.restart(each(0..10))
  expect io.list_names("boot/slots/b").is_empty() and Fs.files.keys().sorted() == files_of_a
}

test "no name or depth keeps a path from being removed" {
  folder = two_staged()
  name = system.decode_file_name(each(copy "..data".bytes, copy " -\n\\\"é".bytes, [0xff]))
  io.make_folders("boot/slots/b/{name}")
  io.save("boot/slots/b/{name}/{name}", "x")
  Fs.write_file("boot/slots/b/{"deep/".repeat(100)}module", "x")
  expect folder.empty_slot("b", () => {}) == 106
  expect io.list_names("boot/slots/b").is_empty()
}

test "what can't be read is removed all the same, unless it's a folder with something in it" {
  folder = two_staged()
  io.make_folders("boot/slots/b/empty")
  for name in ["empty", "kernel"] { file_details.chmod("boot/slots/b/{name}", 0) }
  expect folder.empty_slot("b", () => {}) == 4

  file_details.chmod("boot/slots/a/lib", 0)
  expect folder.empty_slot("a", () => {}) fails io.Error {
    path: "boot/slots/a/lib",
    reason: :denied,
    ..,
  }
}

test "a mount inside a slot isn't entered, and a slot that's a mount point is emptied" {
  folder = two_staged()
  Fs.mount("boot/slots/a/lib")
  expect folder.empty_slot("a", () => {}) fails io.Error {
    path: "boot/slots/a/lib",
    reason: :busy,
    ..,
  }

  expect io.exists("boot/slots/a/lib/.mod")

  Fs.mount("boot/slots/b")
  expect folder.empty_slot("b", () => {}) == 3
}

test "a folder that's swapped for a link doesn't lead the removal out of the slot" {
  turn = each(0..120)
  folder = two_staged()
  Fs.simulate_swap_attack("boot/slots/b", turn)
  _ = folder.empty_slot("b", () => {}) catch _ {}
  expect files_of_a.all(path => Fs.files.has(path))
  if turn is 0 | 119 { expect Fs.was_swapped() == (turn == 0) }  // So no lookup was left out.
}

test "a slot isn't taken for empty if a file is renamed or added meanwhile" {
  folder = two_staged()
  for i in 0..removals_per_batch { Fs.files["boot/slots/b/lib/{i}"] = [] }
  path: Text = each("boot/slots/b", "boot/slots/b/lib")
  new_name: Path = if path == "boot/slots/b" { "boot/slots/b/new" } else { "boot/slots/b/lib/new" }
  expect folder.empty_slot("b", () => io.rename("boot/slots/b/kernel", new_name)) fails io.Error {
    path,
    reason: :not_empty,
    ..,
  }
}
