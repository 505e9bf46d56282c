test "what follows from a gap depends on its cause" {
  (cause, is_blind_spot, hides_files) = each(
    (Cause.blind_spot("denied"), true, true),
    (Cause.abandoned, false, true),
    (Cause.changed, false, false),
  )

  gap = Gap { path: "ann/old", cause }
  expect gap.is_blind_spot() == is_blind_spot and gap.hides_files() == hides_files
  expect gap.customer() == "ann"
}

test "a gap at the surveyed folder is no customer's, but may have anyone's files" {
  gap = each(Gap.blind_spot("", "denied"), Gap.change_in(""))
  expect gap.customer() == "" and gap.may_have_files_of(Set.of(["ann"]))
}
