test "any stencils come back from their name" (stencils: Stencils) {
  expect decode(encode(stencils)) == stencils
}

test "a name that's been cut short or damaged is refused" {
  expect decode(
    each(
      "",
      "lace-",
      "lace-123456",
      "lace-12345678",
      "lace-8000000",
      "lace-12g4567",
      "lace--123456",
    )
  ) is none
}
