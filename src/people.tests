test "the founders are grown women and men, of different families" (seed: u64) {
  founders = travelers(seed, first_year)
  expect founders.count(founder => founder.is_woman()) == 8 and founders.size == 16
  expect founders.all(founder => 18 <= founder.age(first_year) <= 31)
  expect Set.of(founders.map(founder => founder.family)).size == 16
}

test "brothers and sisters have different names" (mother: Person, father: Person) {
  children = List.filled_by(26, n => child_of(mother, father, 1900 + n))
  expect Set.of(children.map(child => "{child}")).size == 26
}

test "a child of another father, or of another year, is someone else" (seed: u64) {
  founders = travelers(seed, first_year)
  child = child_of(founders[0], founders[1], 1880)
  expect child.tag != child_of(founders[0], founders[3], 1880).tag
  expect child.tag != child_of(founders[0], founders[1], 1881).tag
}

test "parents, half-sisters, uncles and cousins are kin, and strangers aren't" (seed: u64) {
  [ann, bob, _, carl, _, dan, ..] = travelers(seed, first_year) else panic("there are 16 founders")
  daughter = child_of(ann, bob, 1875)
  sister = child_of(ann, bob, 1877)
  grandchild = child_of(daughter, carl, 1900)
  expect are_kin(daughter, ann) and are_kin(bob, daughter) and are_kin(daughter, sister)
  expect are_kin(daughter, child_of(ann, carl, 1880))
  expect are_kin(grandchild, sister) and are_kin(grandchild, child_of(sister, dan, 1900))
  expect not are_kin(ann, bob) and not are_kin(daughter, carl)
}
