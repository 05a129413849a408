test "a build is unusable while more of its trials said so than ran it" {
  (passes, crashes, unusable, expected) = each(
    (0, 0, 0, true),
    (0, 0, 1, false),
    (1, 0, 1, true),
    (0, 1, 1, true),  // A crash is a run too.
    (1, 1, 2, true),
    (1, 1, 3, false),
    (500, 0, 500, true),
    (500, 0, 501, false),
  )

  expect Tally { passes, crashes, unusable }.is_usable() == expected
}
