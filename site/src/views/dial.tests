import test_tabs { css, open_tab, wait }
import ../hands { QuietDevice, answer }
import ../state/device { Device }

test "the dial counts down, fills up, and then counts the overrun"
    with test_tabs, Device = QuietDevice {} {
  tab = open_tab("/")
  expect tab.count(css(".spell")) == 8
  answer(tab, "Begin")
  wait(20s)
  expect tab.texts(css(".face")) == ["7:30 0% done"]
  tab.click("Pouring now")
  wait(90.3s)
  expect tab.texts(css(".face")) == ["6:00 20% done"]
  expect tab.attribute(css(".done"), "stroke-dasharray")?.starts_with("20") == true
  wait(372s)
  expect tab.texts(css(".face")) == ["+0:12 100% done"]
}
