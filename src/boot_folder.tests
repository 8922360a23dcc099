import system { FakeDisk, FakeLog }
import unix

with Fs, Disk, FileInfo, FileControl = FakeDisk.new(), Log = FakeLog.new()

const first_entry = Entry { next: "a" }
const second_entry = Entry { next: "b", fallback: "a" }

fn new_folder() -> BootFolder {
  io.make_folders("boot")
  BootFolder.open("boot")
}

fn BootFolder.write_entry(self, wanted: Entry) {
  @publish(@draft_entry(wanted))
  @sync_entry_name()
}

fn holding(path: Str) -> Manifest {
  Manifest { items: Map.of_pairs([(path, manifest.Item.folder)]) }
}

test "a seal or an entry that can't be read isn't taken for a missing one" {
  folder = new_folder()
  folder.save_seal("a", holding("x"))
  folder.write_entry(first_entry)
  Fs.denied = ["boot/seals/a", "boot/entry"]
  expect folder.load_seals() == LoadedSeals { unread: Set.of(["a"]) }
  expect folder.read_entry() fails io.Error { reason: :denied, .. }
}

test "only one watcher can have the folder" {
  _folder = new_folder()
  expect BootFolder.open("boot") fails _
}
