test "a word's ending makes no difference" {
  forms = each(
    "rain rains rained raining rainy rainier",
    "tidy tidies tidied tidying",
    "prop props propped propping",
    "use uses used using",
    "take takes taken taking",
    "generous generously",
    "wide wider widest",
    "flambé flambe",
  )
  expect meaningful_roots(words_of(forms)).size == 1
}
