import test_tabs { open_tab }
import ../hands { QuietDevice, abandon, pour_developer }

with test_tabs, Device = QuietDevice {}

test "the screen is held for a run, held again after it's hidden, and let go at the end" {
  tab = open_tab("/")
  pour_developer(tab)
  tab.hide()
  tab.show()
  abandon(tab)
  expect Device.keep_awake.calls.map(call => call.args.is_wanted) == [false, true, true, false]
}
