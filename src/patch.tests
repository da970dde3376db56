// With few keys and values, two maps often share some entries.
type Name = a | b | c | d | e | f

test "a patch gives the older map back, in its order" (
  older_pairs: List<(Name, Bool)>,
  newer_pairs: List<(Name, Bool)>,
) {
  (older, newer) = (Map.of_pairs(older_pairs), Map.of_pairs(newer_pairs))
  expect apply(between(older, newer), newer).into_list() == older.into_list()
}

test "a patch holds just the entries that were lost, however far apart they are" {
  older = Map.of_pairs(List.filled_by(1000, key => (key, "old")))
  var newer = older.filter((key, _) => key != 1)
  newer[998] = "new"
  newer[1000] = "new"
  expect between(older, newer)
    == [:shared(0, 1), :lost(1, "old"), :shared(1, 997), :lost(998, "old"), :shared(998, 999)]
}
