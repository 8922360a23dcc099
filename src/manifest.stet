// What a slot holds, and how two such lists differ.
import json { Json }

// What's at one path. Times and extended attributes aren't recorded.
pub type Item =
  | file(Contents)
  | folder
  | link(target: Text)
  | special(description: Text)  // a device, a pipe or a socket

pub data Contents { size: Int, sha256: Text }

// The mode has the setuid, setgid and sticky bits too.
pub data Access { mode: Int, user: Int, group: Int }

// Each path is relative to the slot's folder. An older seal has no `access`, so use `compare` and
// not `==` to tell whether a slot matches.
pub data Manifest { items: Map<Text, Item>, access: Map<Text, Access> = Map() }

pub Manifest is Json { is_saved = true }

pub fn Manifest.empty() -> Manifest { Manifest { items: Map() } }

pub type Difference = added | removed | altered

// A path differs in its item, or in its access if the seal recorded that.
pub spec fn differs_at(sealed: Manifest, fresh: Manifest, path: Str) -> Bool {
  sealed.items.get(path) != fresh.items.get(path)
    or (sealed.items.has(path)
      and sealed.access.has(path)
      and sealed.access.get(path) != fresh.access.get(path))
}

pub spec fn matches(sealed: Manifest, fresh: Manifest) -> Bool {
  every path: Text { not differs_at(sealed, fresh, path) }
}

pub fn compare(sealed: Manifest, fresh: Manifest) -> Map<Text, Difference> {
  // A path is reported if, and only if, it differs in something that the seal recorded.
  claim every path: Text { result.has(path) == differs_at(sealed, fresh, path) }
  claim result.is_empty() == matches(sealed, fresh)
  claim every path, difference in result {
    match difference {
      :added => not sealed.items.has(path) and fresh.items.has(path)
      :removed => sealed.items.has(path) and not fresh.items.has(path)
      :altered => sealed.items.has(path) and fresh.items.has(path)
    }
  }

  var differences = Map<Text, Difference>()
  for path, item in sealed.items {
    invariant every other: Text {
      differences.has(other)
        == (sealed.items.has(other) and not _rest.has(other) and differs_at(sealed, fresh, other))
    }

    if fresh.items.get(path) is some(found) {
      has_other_access = sealed.access.get(path) is some(was) and fresh.access.get(path) != was
      if found != item or has_other_access { differences[path] = :altered }
    } else {
      differences[path] = :removed
    }
  }

  for path, _ in fresh.items {
    invariant every other: Text {
      differences.has(other)
        == ((sealed.items.has(other) or not _rest.has(other)) and differs_at(sealed, fresh, other))
    }

    if not sealed.items.has(path) { differences[path] = :added }
  }

  differences
}
