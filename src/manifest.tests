fn file(size: Int, sha256: Str) -> Item { :file(Contents { size, sha256 }) }

fn only(item: Item) -> Manifest { Manifest { items: Map.of_pairs([("x", item)]) } }

test "added, removed and altered paths are reported, and an unchanged one isn't" {
  sealed = Manifest {
    items: Map.of_pairs([("kernel", file(3, "aa")), ("old", :folder), ("same", file(1, "bb"))]),
  }

  fresh = Manifest {
    items: Map.of_pairs([("same", file(1, "bb")), ("new", :folder), ("kernel", file(3, "cc"))]),
  }

  expect compare(sealed, fresh)
    == Map.of_pairs([("kernel", Difference.altered), ("old", :removed), ("new", :added)])
  expect compare(sealed, sealed).is_empty()
  expect compare(Manifest.empty(), Manifest.empty()).is_empty()
}

test "another size, content, kind or link target is an alteration" {
  items: List<Item> = [
    file(1, "aa"),
    file(2, "aa"),
    file(1, "bb"),
    :folder,
    :link("a"),
    :link("b"),
    :special("pipe"),
  ]
  (first, second) = (each(0..items.size), each(0..items.size))
  expected: Difference? = if first == second { none } else { :altered }
  expect compare(only(items[first]), only(items[second])).get("x") == expected
}
