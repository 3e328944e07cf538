import ./samples { round_recipe }

fn draft_of(rows: [(Str, Str)]) -> Draft {
  Draft {
    scale: :celsius,
    name: " Round ",
    rows: rows.map(((temperature, time)) => DraftRow { temperature, time }),
  }
}

fn complaint(draft: Draft) -> Text {
  _ = draft.to_recipe() catch mistake { return mistake.message }
  ""
}

test "rows may be in any order, with blank ones among them" {
  expect draft_of([("24", "4"), ("", ""), ("18", "10:00"), ("20,0", "8")]).to_recipe()
    == round_recipe()
}

test "each mistake is named, with its place" {
  expect complaint(Draft { scale: :celsius }) == "Give the table a name."
  expect complaint(draft_of([("", "")])) == "Fill in at least one row."
  expect complaint(draft_of([("", ""), ("", "8")])).starts_with("Row 2: Enter a temperature")
  expect complaint(draft_of([("20", "7.30")])).starts_with("Row 1: Enter minutes")
  expect complaint(draft_of([("20", "8"), ("20.0", "7")])) == "Two rows have the same temperature."
  baths: List<DraftBath> = [DraftBath { id: 0, bath: :develop }, DraftBath { id: 1, bath: :fix }]
  expect complaint(Draft { ..draft_of([("20", "8")]), baths }).starts_with("Fix:")
  expect complaint(Draft { ..draft_of([("20", "8")]), burst: "-1" }).starts_with("Agitation:")
}

test "opening and saving changes nothing, on either scale" (
  row: Row,
  agitation: Agitation,
  baths: BathList,
  scale: Scale,
) {
  time_table = TimeTable.from_rows([row]) else panic("one row makes a table")
  recipe = Recipe { ..round_recipe(), time_table, agitation, baths }
  expect Draft.from_recipe(recipe, scale).to_recipe() == recipe
}
