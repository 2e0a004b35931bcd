test "any stencils come back from their name" (stencils: Stencils) {
  expect decode(encode(stencils)) == stencils
}

// Links like these have been sent, so mend the code if this fails, and leave the names alone.
test "each cell keeps its place in a name" {
  expect encode([true; 27]) == "lace-30e435d" and decode("lace-30e435d") == [true; 27]

  with_one_cut = [
    "lace-61c86ba", "lace-12aca17", "lace-74750d1", "lace-3805e45", "lace-3f2792d", "lace-4d6aefd",
    "lace-69f1a9d", "lace-22ff1dd", "lace-151a05d", "lace-794fd5d", "lace-41bb75d", "lace-5292b5d",
    "lace-744135d", "lace-379e35d", "lace-3e5835d", "lace-4bcc35d", "lace-66b435d", "lace-1c8435d",
    "lace-082435d", "lace-5f6435d", "lace-0de435d", "lace-6ae435d", "lace-24e435d", "lace-18e435d",
    "lace-00e435d", "lace-50e435d", "lace-70e435d",
  ]
  for cell in 0..27 {
    var stencils = [true; 27]
    stencils[cell] = false
    expect encode(stencils) == with_one_cut[cell] and decode(with_one_cut[cell]) == stencils
  }
}

test "a name that's been cut short or damaged is refused" {
  expect decode(
    each(
      "",
      "lace-",
      "lace-123456",
      "lace-12345678",
      "lace-8000000",
      "lace-12g4567",
      "lace--123456",
    )
  ) is none
}
