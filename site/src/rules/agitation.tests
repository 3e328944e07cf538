fn in_seconds(agitation: Agitation, end: Int) -> List<(Int, Int)> {
  agitation.spells(end * 1000).map(spell => (spell.from / 1000, spell.until / 1000))
}

expect in_seconds(usual_agitation, 125) == [(0, 30), (60, 70), (120, 125)]
expect in_seconds(usual_agitation, 120) == [(0, 30), (60, 70)]
expect in_seconds(usual_agitation, 20) == [(0, 20)]
expect in_seconds(no_agitation, 600).is_empty()
expect in_seconds(Agitation { first: 60, burst: 10, interval: 0 }, 3600) == [(0, 60)]
expect in_seconds(Agitation { first: 30, burst: 5, interval: 30 }, 70) == [(0, 35), (60, 65)]

test "each second is in one spell if the pattern asks for it, and otherwise in none" (
  first: u8,
  burst: u8,
  interval: u8,
  end: u8,
) {
  spells = in_seconds(Agitation { first, burst, interval }, end)
  for second in 0..300 {
    is_in_burst = interval > 0 and second >= interval and second % interval < burst
    expected = if second < end and (second < first or is_in_burst) { 1 } else { 0 }
    expect spells.count(((from, until)) => from <= second < until) == expected
  }
}
