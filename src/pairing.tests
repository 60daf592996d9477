fn keys(names: Str) -> List<NameKey> { names.words().map(name => sheet.key_of(name)) }

expect pair_up(keys("d b c a"), keys("A e B")).map(pair => (pair.earlier, pair.now))
  == [(3, 0), (none, 1), (1, 2), (0, none), (2, none)]
