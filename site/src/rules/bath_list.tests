import ./samples { list_of }

fn develop_and_washes(count: Size) -> List<Bath> { [Bath.develop] + List.filled(count, Bath.wash) }

test "a list has from one to ten baths" {
  expect list_of(develop_and_washes(0)).steps.size == 1
  expect list_of(develop_and_washes(9)).steps.size == 10
  expect list_of(develop_and_washes(10)) fails Flaw.too_many
  expect list_of([]) fails Flaw.no_develop
}

test "a list that breaks a rule is refused for that rule" {
  expect list_of([:stop, :fix]) fails Flaw.no_develop
  expect list_of([:develop, :develop]) fails Flaw.repeated(:develop)
  expect list_of([:develop, :fix, :wash, :fix]) fails Flaw.repeated(:fix)
  expect list_of([:stop, :develop]) fails Flaw.before_develop(:stop)
  expect list_of([:wash, :develop]) fails Flaw.before_develop(:wash)
  expect list_of([:presoak]) fails Flaw.no_develop
  expect list_of([:presoak, :stop, :develop]) fails Flaw.before_develop(:stop)
  expect list_of([:presoak, :presoak, :develop]) fails Flaw.repeated(:presoak)
  expect list_of([:develop, :presoak]) fails Flaw.late_presoak
}

test "a saved list that breaks a rule is refused" {
  text = json.encode(BathList.usual(60, 300, 600))
  expect json.try_decode<BathList>(text) == BathList.usual(60, 300, 600)
  (right, wrong) = each(
    (`"stop"`, `"fix"`),
    (`{"bath":"develop"},`, ""),
    (`"develop"`, `"develop","time":60`),
    (`,"time":300`, ""),
  )

  expect json.try_decode<BathList>(text.replace(right, wrong)) is none
}
