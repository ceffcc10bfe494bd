expect clause(Evening(1), :sauce, false) == "Odile made the pepper sauce with plain stock"
expect clause(Evening(1), :sauce, false, :odile) == "I made the pepper sauce with plain stock"
expect tagged(Evening(1), :soaking) == "the sprinklers opened over eighty guests [soaking]"

test "a paragraph hangs from its label" {
  expect paragraph("flambé ".repeat(12), "9:30  ")
    == ["9:30  {"flambé ".repeat(10).trim()}", "      flambé flambé"]
}

expect paragraph("one\ntwo") == ["one two"]
