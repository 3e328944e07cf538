import test_tabs { BrowserTab, css, open_tab, wait }
import ../hands { QuietDevice, answer, enter_reading, pour_developer }
import ../state/device { Device }

with test_tabs, Device = QuietDevice {}

test "the dial counts down, fills up, and then counts the overrun" {
  tab = open_tab("/")
  expect tab.count(css(".spell")) == 8
  answer(tab, "Begin")
  wait(20s)
  expect tab.texts(css(".face")) == ["7:30 0% done"]
  tab.click("Pouring now")
  wait(90.3s)
  expect tab.texts(css(".face")) == ["6:00 20% done"]
  expect tab.attribute(css(".done"), "stroke-dasharray")?.starts_with("20") == true
  wait(372s)
  expect tab.texts(css(".face")) == ["+0:12 100% done"]
}

// Where an agitation's mark starts and how long it is, as percentages of the ring.
fn mark(tab: BrowserTab, number: Int) -> List<Text> {
  target = css(".rings circle:nth-child({number + 2})")
  ["stroke-dashoffset", "stroke-dasharray"].map(name => {
    text = tab.attribute(target, name) else ""
    text.cut(' ').0.to_float()?.to_fixed(1) else ""
  })
}

test "a reading moves only the marks that are still ahead" {
  tab = open_tab("/")
  pour_developer(tab)
  wait(90s)
  expect mark(tab, 2) == ["-13.3", "2.2"] and mark(tab, 3) == ["-26.7", "2.2"]
  enter_reading(tab, "24")
  expect mark(tab, 2) == ["-13.3", "2.2"] and mark(tab, 3) == ["-30.0", "3.3"]
}
