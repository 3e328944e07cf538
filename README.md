# Darkroom Timer

A film developing timer for wet hands. It calls each pour and agitation, reworks the time that's left as the developer warms or cools, logs the roll, and lengthens later times as your bottles tire. It's a web page with no server, written in Stet. Stet's pages are experimental, and this one has been tried only in Chromium.

    stet run --watch    # serves it at http://127.0.0.1:8080, and needs Node 22.15 or later
    stet test           # runs the tests
    stet prove          # proves the claims
    stet release        # writes the site to site/dist

## Using it

To see it work, press **Rehearse at 10× speed**, which saves nothing.

1. Under **Tables & tank** and **Bottles**, replace the examples with your own. Their figures are only illustrations, so take yours from the data sheets.
2. Load the tank away from the screen, whose light would fog film. Enter the developer's temperature.
3. Press the big key, or the space bar, to begin. After that, press it as you pour each bath in, and again when the tank is empty.
4. Whenever the thermometer moves, type the reading, tap ±, or use ↑ and ↓.

Keep the page in front, since a browser may delay a hidden tab's calls. The clock itself survives a reload or a closed tab. Everything is kept in this browser alone, and the **Log** can be downloaded as CSV.

## The rules that it keeps

**A new temperature changes only the time still to come.** If your table gives eight minutes at some temperature, a minute there does an eighth of the work. It's proved that a reading leaves the progress at every earlier moment as it was, that it sets the pace from then on, and that the developing time ends just when the progress adds up to the whole.

**A temperature outside your table is flagged, and never extrapolated.** It's proved that a reading is marked exactly when it's outside the table, and then gets the nearest row's time. A temperature that you listed gets your time, and one between two rows gets a time between theirs. That it's on the straight line between them is only tested, as is showing the flag.

**Each roll counts exactly once against every bottle that it used, even if it's abandoned.** Bottles have no counters, and their rolls are added up from the log. It's proved that the press that pours from a bottle adds the run's rolls to that bottle once, that nothing else adds a logged roll, and that nothing takes one away. That a run is set up with the bottles and the number of rolls that you chose is only tested.

It's also proved that more rolls never shorten a time, and that the big key does nothing while a bath is being called to agitate or rest. Giving each bath its own bottle's wear is only tested.

The proofs cover site/src/rules, and calls that return without a panic. The rest is only tested: the agitation schedule, reading what you type, the keys, saving, two tabs at once, and all that's drawn. Tests check which words are sent to be spoken and when the screen is asked to stay awake, but nobody has listened to it or tried a real phone. Opening offline is switched on, and untested. A browser has no lock on its storage, so if two tabs save within a few milliseconds, one change may be lost.

## Where the brief was silent

- A *run* is one tankful, and may hold several rolls. A bottle counts as used at the press that pours it. A run that never got wet isn't logged, and one that did can't be deleted.
- Wear is the bottle's percentage times its rolls so far, without compounding, up to ten times the fresh time. It's fixed as a run begins, along with the table. Rolls that a bottle did elsewhere can be entered on its label.
- A temperature outside the table, a spent bottle or one too small for the tank gets a warning, and doesn't stop you.
- Only the developer's time depends on the temperature, and readings stop once that time is up.
- Pouring out a chemical is called ten seconds early. Its clock runs until you say that the tank is empty.
- Your agitation pattern is for the developer. Stop and fix get 30 seconds, and then 10 each minute.
- The key ignores a second press within a second.
- Times come from the device's clock, so setting that during a bath moves the countdown.

## The code

site/src/rules has the rules and their claims, site/src/state has storage, the clock, keys and sound, and site/src/views has the screens. Tests sit beside what they test, and saved/ records the layout of the saved data.

It uses Stet's look, icons, tabs, dialog, shortcuts and data_table. It leaves data_table's grid for typing in a table of times, since a grid checks each cell as it's entered, and these few rows are a draft that's checked as a whole. A saved table's rows are the key to its graph, with nothing to sort or search. It leaves toasts, since a warning has to stay for someone who's looking at the tank.
