test "any rounds read back as they were written" (rounds: List<Round>) {
  expect parse(format(rounds)) == rounds
}

test "a done visit is never lost to a slip in a judge's entry, and the judge is named" {
  slip = each(
    `"Done": ["Mold"]`,
    `"done": "Mold"`,
    `"done": null`,
    `"done": [1]`,
    `"done": ["Mold"], "done": []`,
  )
  expect parse(`{"judges": [{"name": "Ada", ` + slip + "}]}") fails FormatError {
    judge: some("Ada"),
    ..,
  }
}

test "a file of another form is refused" {
  contents = each(
    "",
    "[]",
    `{}`,
    `{"judges": null}`,
    `{"judges": [{}]}`,
    `{"judges": [["Ada"]]}`,
    `{"judges": [], "booths": []}`,
  )
  expect parse(contents) fails FormatError { judge: none, .. }
}
