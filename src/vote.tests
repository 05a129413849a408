test "a console rejects a build while more of its trials found it unusable than ran it" {
  (passes, crashes, unusable, expected) = each(
    (0, 0, 0, false),
    (0, 0, 1, true),
    (1, 0, 1, false),
    (0, 1, 1, false),  // A crash is a run too.
    (1, 1, 2, false),
    (1, 1, 3, true),
    (500, 0, 500, false),
    (500, 0, 501, true),
  )

  expect is_rejection(Tally { passes, crashes, unusable }) == expected
}

test "a build is unusable while over half of its consoles reject it, and in doubt if just one does" {
  (consoles, rejections, is_usable, is_in_doubt) = each(
    (0, 0, true, false),
    (1, 0, true, false),
    (1, 1, false, true),
    (2, 1, true, false),
    (2, 2, false, false),
    (3, 2, false, false),
    (4, 2, true, false),
  )

  vote = Vote { consoles, rejections }
  expect vote.is_usable() == is_usable and vote.is_in_doubt() == is_in_doubt
}
