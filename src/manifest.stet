// What a slot holds, and how two such lists differ.
import json { Json }

// What's at one path. Modes, owners and times aren't part of it.
pub type Item =
  | file(Contents)
  | folder
  | link(target: Text)
  | special(description: Text)  // a device, a pipe or a socket

pub data Contents { size: Int, sha256: Text }

// Each path is relative to the slot's folder.
pub data Manifest { items: Map<Text, Item> }

pub Manifest is Json { is_saved = true }

pub fn Manifest.empty() -> Manifest { Manifest { items: Map() } }

pub type Difference = added | removed | altered

pub fn compare(sealed: Manifest, fresh: Manifest) -> Map<Text, Difference> {
  // A path is reported if, and only if, it isn't the same in both.
  claim every path: Text {
    result.has(path) == (sealed.items.get(path) != fresh.items.get(path))
  }

  claim result.is_empty() == (sealed == fresh)
  claim every path, difference in result {
    match difference {
      :added => not sealed.items.has(path) and fresh.items.has(path)
      :removed => sealed.items.has(path) and not fresh.items.has(path)
      :altered => sealed.items.has(path) and fresh.items.has(path)
    }
  }

  var differences = Map<Text, Difference>()
  for path, item in sealed.items {
    if fresh.items.get(path) is some(found) {
      if found != item { differences[path] = :altered }
    } else {
      differences[path] = :removed
    }
  }

  for path, _ in fresh.items {
    if not sealed.items.has(path) { differences[path] = :added }
  }

  differences
}
