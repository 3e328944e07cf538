# Darkroom Timer

A film developing timer for wet hands. It calls each pour and agitation, reworks the time that's left as the developer warms or cools, logs the roll, and lengthens later times as your bottles tire. It's a web page with no server, written in Stet. Stet's pages are experimental, and this one has been tried only in Chromium.

    stet run --watch    # serves it at http://127.0.0.1:8080, and needs Node 22.15 or later
    stet test           # runs the tests, and with --scripts, tries the built site's sound, clock and offline use
    stet prove          # proves the claims
    stet release        # writes the site to site/dist

## Using it

To see it work, press **Rehearse at 10× speed**, which saves nothing.

1. Under **Tables & tank** and **Bottles**, replace the examples with your own. Their figures are only illustrations, so take yours from the data sheets. A table's form lists its baths, which you reorder by their handles.
2. Load the tank away from the screen, whose light would fog film. Choose your table and bottles, and enter the developer's temperature.
3. Press the big key, or the space bar, to begin. After that, press it as you pour each bath in, and again when the tank is empty.
4. Whenever the thermometer moves, type the reading, tap ±, or use ↑ and ↓. On "Load the tank" those work even on a closed list, so to choose by keyboard, open the list first with Alt+↓.
5. If the timer is on the wrong bottle, press **Change bottles** before you pour that bath.

Keep the page in front, since a browser may delay a hidden tab's calls. The clock itself survives a reload or a closed tab. Everything is kept in this browser alone, and the **Log** can be downloaded as CSV, which starts with UTF-8's byte-order mark for Excel.

## The baths

Each table lists its own baths, and a new one starts with Develop, Stop, Fix and Wash. Develop is timed by the table's rows, and each other bath has its own time.

| Bath | Comes from | Agitation | Pouring out is called |
|-|-|-|-|
| Presoak | Water | 30 seconds, and then 10 each minute | Ten seconds early |
| Develop | A bottle, or "One use" | Your own pattern | Ten seconds early |
| Stop, Bleach, Fix, Wash aid | A bottle, or "One use" | 30 seconds, and then 10 each minute | Ten seconds early |
| Wash | Running water | None | When its time is up |
| Final rinse | A bottle, or "One use" | None, since it foams | Ten seconds early |

- A list has exactly one Develop, and ten baths at most. Only Wash may repeat. Presoak can only come first, and nothing else comes before Develop. The form says which rule a list breaks, and won't save it. A list with no Fix is saved, and its card asks if that's a slip.
- A run, or a rehearsal, calls the list as it stood at **Begin**, each bath once and in order. "Hang it up to dry" follows the last.
- The timer offers a bottle only for the chemicals that the chosen table lists. Your other choices are remembered. Those bottles get no rolls or warnings from the run, and can be retired during it.
- Only time in the developer develops the film. Until it's poured, a reading just replaces the starting temperature, and the one that it replaces leaves no flag and nothing in the log.
- A run is logged from its first pour, even a presoak. **Developed** is the developer's time alone, **Bottles** are in the order poured, and a bath that was cut short is remarked on by its title.
- A table's card keeps each bath's title and time on one line.
- A table or a run that was saved before there were lists opens with the four baths that it had.
- On a phone, ten baths leave the current one's frame, the countdown, the call, the key and any flag in sight. Sideways, the temperature field is in sight too, at least when no flag shows. A strip that's too long for the window scrolls, and during a run it springs back to the current frame.
- At 390 by 800 and 740 by 360, that holds with any table name, and with **bottle names of up to 40 characters**. The timer shortens the table's name, and the names in its frames, with "…". The calls, the warnings and the log give a bottle's name whole. A longer bottle name is accepted, but may push part of the call out of sight.

## Changing bottles during a run

**Change bottles** shows the choices for each chemical on the run's list, with any bottle that you've added since **Begin**. The clock and the calls carry on. A rehearsal has no such button, and nor has a run that has ended.

- A change is saved at once, and stays your choice for later runs. That bath's calls, frame, time, rolls and log entry go by the new bottle, with its wear as it stands. The old bottle can then be retired, and the new one can't until the run ends.
- The bottle that a call tells you to pour is the one whose wear times that bath. A change touches no other bath, and never pours or drains one.
- **A bath that has been poured keeps its bottle,** or its "One use", so its choice is shown but can't be changed. Change a bottle before you press **Pouring now**.
- Beside the choices, you're warned of each bottle still to be poured that's spent or too small, as before **Begin**.
- The choices open over the timer, with the countdown and the call at their top. **Done**, Escape or a tap outside puts them away, and gives you back the key and the thermometer. On one of the lists the space bar is still the big key, and a pour or a drain puts them away too.

## Editing a bottle during a run

Until a run has ended, saving an edit to one of its bottles takes effect at once, and survives a reload.

- A new name reaches that bath's calls, its frame and the run's log entry, poured or not. Two bottles may share a name.
- New rolls or a new percentage retime that bath only if it's still to be poured. A poured bath's frame goes on showing the wear that timed it.
- A run that has ended stays as it was, even before **Next roll**. Editing a table reaches no run, and no edit reaches a rehearsal, which works on a copy.
- An edited bottle is still the same bottle, so a press or an open question in another tab still counts.
- A run that an earlier page saved, and that missed an edit, catches up as it's opened.

## The rules that it keeps

**A run calls exactly the baths that its table listed.** It's proved that:

- A list of baths is accepted exactly when it keeps the rules under "The baths", and it stays in your order.
- A run keeps the list that it began with. The bath that's called is always the first on it that hasn't been drained.
- You're told to hang up the film exactly when the last has been drained, unless the run was abandoned.

**Only time in the developer develops the film.** It's proved that:

- Until the developer is poured, nothing has developed and its whole time is to come. A reading before that pour replaces the starting temperature, and only the last such reading can flag the run.
- Development stands still in every other bath, and between baths.
- The log's Developed is the time from your press that poured the developer to the one that ended its bath. Until then it's empty.

**A new temperature changes only the time still to come.** If your table gives eight minutes at some temperature, a minute there does an eighth of the work. It's proved that:

- Until the developing time is up, every reading is taken. In the developer, it sets the pace from that very moment, or from just after the last reading if the device's clock has been set back past that one.
- A reading leaves the progress at every earlier moment as it was, and never says that the film should already have come out.
- A reading that has the same table time as the one before changes no bath's time, countdown or call, however often you enter it. There's one exception, under "Limits". That the graph then says nothing of drift is only tested.
- Each moment since the developer's pour counts at just one temperature, and the developing time ends just when the progress adds up to the whole.

**A temperature outside your table is flagged, and never extrapolated.** It's proved that:

- A temperature that you listed gets your time, and one between two rows gets the time on the straight line between them, to the nearest second.
- A reading is marked exactly when it's outside the table, and then gets the nearest row's time.
- A run is flagged, and its log entry says "outside the table", exactly when one of its readings is.
- Once the developer is poured, every reading that's taken is kept, and so is the flag, even if the device's clock is set back. The exceptions are a reading that's corrected in the same millisecond, and one thirty days into the bath.

**Each roll counts exactly once against every bottle that it used, even if it's abandoned.** Bottles have no counters, and their rolls are added up from the log. It's proved that:

- A run begins with the table and temperature that you chose, and your number of rolls, up to what the tank holds. It has your bottle for each chemical that the table lists, and no other.
- Your choice of a bottle stands until you change it or retire that bottle. So does "One use", unless you add a bottle of a chemical that you had none of.
- If you retire a bath's chosen bottle, the bath gets the fresh batch that you mix. Without one, it gets the only bottle of that chemical that's left, or "One use" if there are none or several. No other choice changes.
- A fresh batch has the old bottle's label, with the next batch number and no rolls.
- A chosen bottle is retired only if its bath will still get what the page told you it would, which another tab can change.
- The press that pours from a bottle adds the run's rolls to that bottle once. Nothing else adds a logged roll, and nothing takes one away. You can still edit the rolls that aren't in the log.
- Every run that got wet has one entry in the log. Once it has left the timer, the run never changes, though its note can.
- Rolls stay with their bottle, and a new bottle inherits none. A retired bottle never comes back, and a bottle can't be retired while a run that uses it is under way.
- A press in a second tab counts only if that tab was showing the same rolls and bottles, at the same step.

**Times lengthen as the bottles tire.** It's proved that:

- A run begins with your time for each bath, lengthened by the rolls that its own bottle has done, in the log or not, up to ten times the fresh time.
- More rolls never shorten a time.
- The countdown shows what's left of the bath's time. The dial's ring and its "% done" are only tested.

**A change of bottle reaches just its own bath, and only until that's poured.** It's proved that:

- If you choose a bottle, or "One use", for a bath that's still to be poured, the run uses it, and so do later runs. The bath gets your time, lengthened by that bottle's wear as it stands.
- The call to pour names the bottle whose wear times that bath.
- If the call says that a bath is mixed for one use, it gets the fresh time.
- No other bath's bottle or time changes, and nor does the clock, a reading or any bottle's count. Nothing is poured or drained.
- A bath that has been poured keeps its bottle and that bottle's wear.

**Until it ends, a run follows its bottles.** It's proved that:

- The calls to pour in and to pour back name the bottle as the shelf does, and a bath that's still to be poured is timed by that bottle's wear as it stands. The names in the frames and the log are only tested.
- An edit reaches the shelf. It never pours or drains a bath, retimes a poured one, changes a reading, moves a logged roll or touches a run that has ended.

**One key gets you through.** It's proved that:

- A press pours the bath that's called and starts its clock. Once the key unlocks, a press drains it and calls the next.
- The key does nothing while the call is to agitate or rest. It unlocks at most ten seconds early, and is never locked once time is up.
- A run ends only when you drain the last bath or abandon it.
- The rules can't crash on a press or a reading, or in working out the countdown or which call is due.

**A clock that's set back is flagged.** The countdown follows the device's clock, which is how it outlasts a reload or a sleeping phone. So setting that clock back lengthens a bath, and the page then tells you to time the bath by another. It says so aloud once, as soon as it's unmuted and allowed to. The page checks the clock about once a second during a bath, and it's proved that:

- The flag goes up if the clock has gone back five seconds or more since the last check.
- Except in a rehearsal, it also goes up if the clock is five seconds or more before the bath's pour or, in the developer, its latest reading.
- Nothing else raises it, except perhaps a step back of just under five seconds. A clock that keeps time or jumps forward never does.
- It stays for as long as that bath is in the tank, and no longer. It isn't saved, so a page that's opened again checks afresh.

### Where the proofs stop

The proofs are about the rules in site/src/rules, and not the page around them. They take on trust that the page passes on your presses, readings and choices, changes the darkroom only through those rules, and shows their answers. Apart from the line on crashes above, they say nothing of a rule that crashes or never finishes.

Every time above is by the device's clock. If that's changed during a bath, the countdown and the logged time are both wrong, and the log doesn't say so.

The rest is only tested:

- How the page is wired to the rules, and all that's drawn, including the flags. site/src/evening.tests works through random evenings in two tabs, with four lists of baths and bottles changed and edited in mid-run, and checks the strip, the dial, the flags, the bottles and the log against a separate tally.
- That the clock's flag shows within two seconds on any screen, and is spoken once without a call cutting it off. test/clock.mjs tries that on the built site, with a date that's moved inside Chromium.
- The words of the question before retiring a bottle, and that it's asked again if another tab has made it untrue.
- When to agitate and when to rest, the calls' other wording, reading what you type, converting to and from °F, the keys and their bounce, saving and rehearsing.
- That the countdown, the call and the key are in sight, in ten shapes of window, and beside a notice or the clock's flag. The frame of each of ten baths, and the temperature field, are checked at 390 by 800 and 740 by 360. At those two sizes, the calls, the small buttons, the flags and the choices are also checked with bottle names of 40 wide characters and a far longer table name.
- When **Change bottles** shows, its choices and warnings, that a change survives a reload and repeats no spoken call, and that the button and the choices fit a phone.
- The form's list of baths and its reasons, the card's warning and line breaks, which bottles the timer offers, and opening what was saved before there were lists.
- That a new bottle reaches the shelf, the log's temperatures, other times, bottles, "cut short" remarks and notes, and its CSV.
- Opening offline. test/offline.mjs begins a roll on the built site, quits Chromium, stops the server, and then carries on with the roll. It takes one visit with a network first.
- Which words are sent to be spoken, and when the screen is asked to stay awake. test/sound.mjs measures that the built site either plays its tunes or asks for the touch that allows them. Nobody has listened to the speech or tried a real phone.

Saved data is checked each time that it's read. If it contradicts itself, say by naming a bottle that isn't there, the page tells you, shows the examples and keeps the old text aside.

## Limits

- The big key ignores a two-finger or sliding touch.
- Over plain http from another computer, the page neither opens offline nor keeps the screen awake.
- A reading that changes the pace can leave the end a millisecond late, which may show as a second.
- There's no backup. The darkroom lives in one browser, which may clear it. The CSV has only the log, and can't be read back. Saved data that can't be read is kept aside, but no screen offers it.
- A page from before there were lists can't read what this one saves, so close any tab that still has it. It would show the examples, and at its next save put your darkroom aside.
- Flags above the key take half of the window at most, and then scroll. Only the warnings before **Begin** get that far, from about four on a phone that's sideways. Three can, if each name is a few words of nothing but the widest letters.
- A bottle that was poured by mistake can't be corrected once you've pressed **Pouring now**. You can add the roll to the right bottle's label, but not take it off the wrong one.
- A browser has no lock on its storage, so if two tabs save within a few milliseconds, one change may be lost.
- If the storage is full, the page says so and the timer carries on, but a reload loses what wasn't saved.
- While the device's clock is set back past the latest reading, each new one is placed a millisecond after the last, so that it's kept. Any that then fall after the developer's end move that end with them, even at the same temperature.
- A clock that's set forward shortens the bath with no flag, since the page can't tell that from sleep.
- A step back of under five seconds lengthens the bath with no flag. So do several such steps, and a larger one that's made while the page is closed or the device is asleep, unless they leave the clock five seconds before the pour or the latest reading. A hidden tab may be late to notice a step.

## Where the brief was silent

- A space on a closed bottle list is the big key, even while you're typing a name.
- A typed reading waits until it's entered, and a mistyped one stays in the log.
- "Abandon it" does nothing if another tab has changed a bottle meanwhile.
- The CSV's dates are in UTC. Wear is a whole percentage. A bare number is minutes. Agitations that touch are joined.
- The warning about unreadable data goes at the first save.
- A *run* is one tankful, and may hold several rolls. A bottle counts as used at the press that pours it. A run that never got wet isn't logged, and one that did can't be deleted.
- An abandoned run's remark doesn't name the baths that were cut short. One that's abandoned before its developer is logged with the starting temperature that stood, and is flagged if that's outside the table.
- A bath that's added to a list starts as a Wash with no time.
- A run is dated by the press of **Begin**, even if its first pour comes days later.
- Wear is the bottle's percentage times its rolls so far, without compounding, up to ten times the fresh time. It's fixed as that bath is poured, and the table as a run begins. Rolls that a bottle did elsewhere can be entered on its label.
- A temperature outside the table, a spent bottle or one too small for the tank gets a warning, and doesn't stop you.
- Only the developer's time depends on the temperature, and readings stop once that time is up.
- A bath's clock runs until you say that the tank is empty.
- Wet fingers bounce, so the key rests for a second after a press, an early drain or abandoning.
- Escape or a reload discards a half-typed table or bottle.
- Deleting the chosen table chooses the first that's left.
- A table that was typed on one scale is shown rounded on the other, so a reading that looks equal to its end row may be flagged.

## The code

site/src/rules has the rules and their claims, site/src/state has storage, the clock, keys and sound, and site/src/views has the screens. Tests sit beside what they test, test/ has the scripts that run the built site, and saved/ records the layout of the saved data.

It uses Stet's look, icons, tabs, dialog, shortcuts, sortable and data_table. It leaves data_table's grid for typing in a table of times, since a grid checks each cell as it's entered, and these few rows are a draft that's checked as a whole. A saved table's rows are the key to its graph, with nothing to sort or search. It leaves the menus' popover for changing bottles, since on a phone that's sideways six choices and their warnings need the whole window. It leaves toasts, since a warning has to stay for someone who's looking at the tank.
