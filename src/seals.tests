fn holding(path: Str) -> Manifest {
  Manifest { items: Map.of_pairs([(path, manifest.Item.folder)]) }
}

fn two_sealed() -> Seals {
  var seals = Seals.restored(Map())
  for slot in ["a", "b"] { seals.seal(slot, holding(slot)) }
  seals
}

test "only a sealed slot that matches its seal may be switched to" {
  seals = two_sealed()
  expect seals.objection("a", holding("a")) is none
  expect seals.objection("a", holding("b")) == :differs
  expect seals.objection("c", holding("c")) == :not_sealed
}

test "a touch voids that slot's seal until it's sealed again, even if its files still match" {
  var seals = two_sealed()
  expect seals.touch("a")
  seals.lose_events()
  for slot in ["a", "b"] { expect seals.recheck(slot, holding(slot)).is_empty() }
  expect seals.objection("a", holding("a")) == :void
  expect seals.objection("b", holding("b")) is none

  seals.seal("a", holding("new"))
  expect seals.objection("a", holding("new")) is none
}

test "after lost events, no switch is allowed until every sealed slot has been scanned" {
  var seals = two_sealed()
  seals.lose_events()
  expect seals.unchecked_slots() == ["a", "b"]
  _ = seals.recheck("a", holding("a"))
  expect seals.objection("a", holding("a")) == :rescan_due

  expect seals.recheck("b", Manifest.empty()) == Map.of_pairs([("b", Difference.removed)])
  expect seals.state("b") == :void
  expect seals.objection("a", holding("a")) is none
}

test "saved seals have to be checked again" {
  expect Seals.restored(two_sealed().by_slot).unchecked_slots() == ["a", "b"]
}

test "a seal that's removed no longer holds up a switch to another slot" {
  var seals = two_sealed()
  seals.lose_events()
  _ = seals.recheck("b", holding("b"))
  seals.remove("a")
  expect seals.objection("a", holding("a")) == :not_sealed
  expect seals.objection("b", holding("b")) is none
}
