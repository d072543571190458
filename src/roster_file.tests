import ./planner/roster { RosterError }

fn with_judge(fields: Str) -> Text {
  `{"judges_per_booth": 2, "booths": [{"name": "Mold"}], "judges": [{"name": "Ada", `
    + fields
    + "}]}"
}

test "every field is read, and a booth can have its own number of judges" {
  roster = parse(`
    {
      "judges_per_booth": 2,
      "booths": [{"name": "Mold", "subjects": ["biology"]}, {"name": "Kites", "judges_needed": 3}],
      "judges": [{"name": "Ada", "expertise": ["art"], "limit": 4, "conflicts": ["Kites"]}]
    }
    `)
  expect roster.booths == [
    Booth { name: "Mold", subjects: ["biology"], judges_needed: 2 },
    Booth { name: "Kites", judges_needed: 3 },
  ]
  expect roster.judges
    == [Judge { name: "Ada", expertise: ["art"], limit: 4, conflicts: ["Kites"] }]
}

test "a conflict is never lost to a slip in the file" {
  expect parse(with_judge(`"limit": 1, "conflicts": ["Mold"]`)).judges[0].conflicts == ["Mold"]
  expect parse(with_judge(`"limit": 1, "conflict": ["Mold"]`)) fails json.Error { .. }
  expect parse(with_judge(`"limit": 1, "conflicts": "Mold"`)) fails json.Error { .. }
  expect parse(with_judge(`"limit": 1, "conflicts": ["Mold"], "conflicts": []`)) fails json.Error {
    ..,
  }

  expect parse(with_judge(`"limit": 1, "conflicts": ["Mould"]`)) fails RosterError.unknown_conflict(
    _, _,
  )
}

test "numbers have to be there, and in range" {
  expect parse(
    with_judge(each(`"limit": -1`, `"limit": 1.5`, `"expertise": []`))
  ) fails json.Error { .. }
  expect parse(`{"judges_per_booth": 0, "booths": [], "judges": []}`) fails json.Error { .. }
}
