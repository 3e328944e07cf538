import test_tabs { open_tab, wait }
import ../hands { QuietDevice, abandon_and_clear, pour_developer }

with test_tabs, Device = QuietDevice {}

test "the screen is held for a run, held again after it's hidden, and let go at the end" {
  tab = open_tab("/")
  pour_developer(tab)
  tab.hide()
  tab.show()
  abandon_and_clear(tab)
  expect Device.keep_awake.calls.map(call => call.args.is_wanted) == [false, true, true, false]
}

test "a bath that ends between two ticks is timed to her answer" {
  (question, button) = each(("End bath early", "End it now"), ("Abandon", "Abandon it"))
  tab = open_tab("/")
  pour_developer(tab)
  tab.click(question)
  wait(20.6s)
  tab.click(button)
  expect tab.stored(:unsent, "darkroom")?.contains(`"spent":[20600]`) == true
}
