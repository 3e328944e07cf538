import test_tabs { open_tab, wait }
import ../hands { QuietDevice, change_bottle, enter_reading, go_to, pour_developer }

with test_tabs, Device = QuietDevice {}

fn heard() -> List<Text> { Device.announce.calls.map(call => call.args.words) }

test "each call is spoken once on any screen, and an overrun is repeated" {
  tab = open_tab("/")
  pour_developer(tab)
  enter_reading(tab, "24")
  go_to(tab, "Log")
  tab.hide()
  wait(315s)
  agitations = "Agitate, Let it rest, ".repeat(5)
  expect heard().join(", ")
    == "Pour in the developer, {agitations}Pour out the developer, Time is up, Time is up"
}

test "a muted page says nothing, even after a reload" {
  tab = open_tab("/")
  tab.click("Mute")
  tab.reload()
  pour_developer(tab)
  expect heard().is_empty()
  tab.click("Mute")
  expect heard() == ["Agitate"]
}

test "after a reload, it asks for the touch that allows sound" {
  request = "Tap the page or press a key to hear the calls."
  tab = open_tab("/")
  pour_developer(tab)
  tab.reload()
  wait(40s)
  expect tab.is_visible(request)
  tab.press("space")
  expect not tab.is_visible(request) and heard().last() == "Let it rest"
}

test "changing a bottle doesn't repeat the call" {
  tab = open_tab("/")
  pour_developer(tab)
  wait(5s)
  change_bottle(tab, "Fix", "One use")
  wait(30s)
  expect heard() == ["Pour in the developer", "Agitate", "Let it rest"]
}
