test "a sentence and a bullet both fill 78 columns, and no more" {
  expect wrap("{"x".repeat(76)} y z") == "{"x".repeat(76)} y\nz"
  expect wrap("{"x".repeat(77)} y") == "{"x".repeat(77)}\ny"
  expect bullet("{"x".repeat(72)} y z") == "  * {"x".repeat(72)} y\n    z"
  expect bullet("{"x".repeat(73)} y") == "  * {"x".repeat(73)}\n    y"
}
