# Darkroom Timer

This is a timer for developing film with wet hands. One big key takes you through every bath, and the page calls each pour and agitation aloud. When the developer warms or cools, it reworks the time that's left. It also logs each roll, and lengthens later times as your bottles tire.

It's a web page with no server, and it keeps everything in your browser.

## Getting started

You need Stet, and Node 22.15 or later. Run this in the project's folder, and open http://127.0.0.1:8080.

    stet run --watch

### Develop a first roll

A first visit finds an example table of times and three bottles, set for one roll at 20 °C. You can follow these steps with no film. The big key is the orange button, and the space bar presses it too.

1. The strip at the top shows Develop 7:30, Stop 1:00, Fix 5:00 and Wash 10:00. Press **Begin**. The page calls "Pour in the developer", and says "600 ml from D-76 stock."
2. Press **Pouring now**. The countdown starts at 7:30, and the page calls "Agitate" and "Let it rest" in turn.
3. Suppose that the developer warms up. Type 24 as its temperature, and press Enter when the countdown shows 4:30. It drops to 3:00, since 60% of the work is left and the table gives 5:00 at 24 °C.
4. At 0:10 the page calls "Pour out the developer". Press **Tank is empty** at 0:00.
5. For the stop bath, the fixer and the wash, press **Pouring now**, and then **Tank is empty** at 0:00. The page calls "Hang it up to dry".
6. Open **Bottles**. D-76 stock has 1 of 4 rolls used, Citric stop has 1 of 15, and Rapid fixer has 1 of 24. The **Log** shows the roll as Finished, developed for 6:00 at 20.0–24.0 °C.
7. Go back to **Timer**, and press **Next roll**. Develop now shows 5:30, which is the time for 24 °C plus 10% for the roll that its bottle has done. Fix shows 5:12.

That roll stays in the log. To practice without saving anything, press **Rehearse at 10× speed**.

### Develop your own film

The examples' figures are only illustrations, so replace them from your data sheets, under **Tables & tank** and **Bottles**. Load the tank away from the screen, whose light would fog film. Then choose your table and bottles, enter the developer's temperature, and begin. Whenever the thermometer moves, type the reading, tap a ± button, or press ↑ or ↓. If the timer names the wrong bottle, press **Change bottles** before you pour. Keep the page in front, since a browser may delay a hidden tab's calls.

## The rules

A *table* has the times, the agitation and the list of baths for one film and developer. A *run* is one tankful, and may hold several rolls. A bath's *frame* is its place on the strip. A bath comes from water, from a bottle, or from "One use", which means that you mix it fresh and don't keep it.

Each part below says which rules are proved, and so hold for every input, and which are only tested. The proofs are about site/src/rules. They take on trust that the page passes on your presses, readings and choices, changes your data only through those rules, and shows their answers. That wiring and all that's drawn, including the flags and the dial's ring, are only tested. Except where it's said below, the proofs don't rule out a rule that crashes or never finishes.

### The baths

These rules are proved.

- A list of baths is accepted exactly when it has one Develop and ten baths at most, only Wash repeats, any Presoak comes first, and nothing else comes before Develop. It stays in your order.
- A run begins with the table and temperature that you chose, and your number of rolls, up to what the tank holds. It has your bottle for each chemical that the table lists, and no other.
- A run keeps the table that it began with, however you edit that later. The bath that's called is always the first on its list that hasn't been drained.
- A run ends only when you drain the last bath or abandon it. You're told to hang up the film exactly when the last has been drained, unless the run was abandoned.

These are only tested.

| Bath | Comes from | Agitation | Pouring out is called |
|-|-|-|-|
| Presoak | Water | 30 seconds, and then 10 each minute | Ten seconds early |
| Develop | A bottle, or "One use" | Your own pattern | Ten seconds early |
| Stop, Bleach, Fix, Wash aid | A bottle, or "One use" | 30 seconds, and then 10 each minute | Ten seconds early |
| Wash | Running water | None | When its time is up |
| Final rinse | A bottle, or "One use" | None, since it foams | Ten seconds early |

- Agitations that touch are joined into one.
- A new table starts with Develop, Stop, Fix and Wash, which you can reorder by their handles. A bath that you add starts as a Wash with no time.
- Develop is timed by the table's rows of temperatures, and each other bath has its own time. A time that's typed as a bare number is in minutes.
- The form won't save a list that breaks a rule, and says which one. A list with no Fix is saved, and its card asks if that's a slip.
- Deleting the chosen table chooses the first that's left.
- A rehearsal calls the same baths as a run. It works on a copy of your data, which no later edit reaches.

### The big key

These rules are proved.

- A press pours the bath that's called, and starts its clock. The countdown shows what's left of the bath's time, and the clock runs until you end the bath, for thirty days at most.
- The key does nothing while the call is to agitate or rest. It unlocks at most ten seconds early, and is never locked once time is up. A press then drains the bath, and calls the next.
- A press or an answer in a second tab counts only if that tab was showing the same rolls and bottles, at the same step. So **Abandon it** does nothing if another tab has changed a bottle meanwhile. A bottle that has only been edited is still the same bottle.
- The rules can't crash on a press or a reading, or in working out the countdown or which call is due.

These are only tested.

- Wet fingers bounce, so the key rests for a second after a press, an early drain or abandoning.
- A space on one of the timer's closed lists is the big key, even while you're typing a bottle's name to choose it.
- On "Load the tank", ↑ and ↓ change the temperature even on a closed list. To choose by keyboard there, open the list first with Alt+↓.
- Each call is spoken unless the page is muted, and the screen is asked to stay awake during a run.

### Temperature

If your table gives eight minutes at some temperature, a minute there does an eighth of the work. These rules are proved.

- A temperature that you listed gets your time, and one between two rows gets the time on the straight line between them, to the nearest second. No other bath's time depends on the temperature.
- A temperature outside the table is never extrapolated. It gets the nearest row's time, and a reading is marked exactly when it's outside. A run is flagged, and its log entry says "outside the table", exactly when one of its readings is.
- Only time in the developer develops the film. Until that's poured, its whole time is to come, and a reading just replaces the starting temperature. The one that it replaces leaves no flag and nothing in the log.
- Every reading is taken until the developing time is up, and none after that. In the developer, it sets the pace from that very moment, unless the clock has been set back (see "Limits").
- A reading changes only the time still to come. It leaves the progress at every earlier moment as it was, and never says that the film should already have come out.
- Each moment in the developer counts at just one temperature, and the developing time ends just when the progress adds up to the whole.
- A reading that has the same table time as the one before changes no bath's time, countdown or call, however often you enter it. There's one exception, under "Limits".
- Once the developer is poured, every reading that's taken is kept, even if the clock is set back. So a mistyped one stays in the log, and so does its flag. The exceptions are a reading that's corrected in the same millisecond, and one thirty days into the bath.

These are only tested.

- The thermometer can be in °C or °F.
- A typed reading waits until it's entered, as by pressing Enter or leaving the field.
- The graph says nothing of drift after a reading that changes no time.

### Bottles and their wear

A bottle has no counter. Its rolls are added up from the log, along with any that you enter under "Rolls that aren't in the log". These rules are proved.

- Each roll counts exactly once against every bottle that it used, even if the run is abandoned. The press that pours from a bottle adds the run's rolls to it. Nothing else adds a logged roll, and nothing takes one away.
- A bottle's *wear* is a whole percentage for each of its rolls so far, without compounding. It lengthens that bottle's bath, up to ten times the fresh time, and more rolls never shorten a time. "One use" gets the fresh time.
- Rolls stay with their bottle, and a new bottle inherits none. A fresh batch has the old bottle's name and figures, with the next batch number and no rolls.
- Your choice of a bottle stands until you change it or retire that bottle. So does "One use", unless you add a bottle of a chemical that you had none of.
- If you retire a bath's chosen bottle, the bath gets the fresh batch that you mix. Without one, it gets the only bottle of that chemical that's left, or "One use" if there are none or several. No other choice changes.
- You can retire a bottle, even during a run, unless that run uses it. A chosen one also stays if its bath would no longer get what the page told you, which another tab can cause. A retired bottle never comes back.

These are only tested.

- A bottle that you add reaches the shelf. Two bottles may share a name.
- The timer offers bottles only for the chemicals that the chosen table lists, and remembers your other choices.
- You're warned of each of the run's bottles that's still to be poured, if it's spent or too small for the tank. The warnings show before **Begin** and under **Change bottles**. Neither they nor a temperature's flag will stop you.
- The question before retiring a bottle says what its bath will get, and is asked again if another tab has made that untrue.

### Changing or editing a bottle during a run

You *change* a bottle by choosing another for its bath, or "One use", under **Change bottles**. You *edit* one by correcting its name or figures under **Bottles**. These rules are proved.

- Until a bath is poured, it follows your changes and edits at once, and is timed by its bottle's wear as it stands. A change also stays your choice for later runs.
- A bath that has been poured keeps its bottle, or its "One use", and the wear that timed it.
- The calls to pour in and to pour back name the bottle whose wear times the bath, by the name that it now has on the shelf.
- A change touches no other bath's bottle or time, and no bottle's count. An edit reaches the shelf.
- Neither one pours or drains a bath, changes a bath's clock or a reading, or touches a run that has ended, even before **Next roll**.

These are only tested.

- Both are saved at once, and survive a reload. A bath's frame and the run's log entry show its bottle's new name, poured or not, and the frame shows the wear that times it.
- **Change bottles** shows a choice for each chemical on the run's list, including any bottle that you've added since **Begin**. A poured bath's choice is shown, but locked. A rehearsal has no such button, and nor has a run that has ended.
- The choices open over the timer, and the countdown and the call carry on at their top. A change repeats no spoken call.
- **Done**, Escape or a tap outside puts the choices away, and gives you back the key and the thermometer. A pour or a drain puts them away too.

### The log

These rules are proved.

- A run has one entry in the log from its first pour, even of a presoak, and a run that never got wet has none. It's dated by the press of **Begin**, even if that pour comes days later.
- **Developed** is the time from the press that poured the developer to the one that ended its bath. Until then it's empty.
- Once a run has left the timer, it never changes and can't be deleted, though its note can be edited.

These are only tested.

- An entry has the run's temperatures, its baths' times, your note, and its bottles in the order poured.
- A bath that was cut short is remarked on by its title, unless the run was abandoned.
- A run that's abandoned before its developer is logged with the starting temperature that stood, and is flagged if that's outside the table.
- The log can be downloaded as CSV. That has its dates in UTC, and starts with UTF-8's byte-order mark for Excel.

### The device's clock

Every time above is by the device's clock, which is how the countdown outlasts a reload, a closed tab or a sleeping phone. Setting that clock back would lengthen a bath, so the page checks it about once a second during one. Its flag tells you to time the bath by another clock. These rules are proved.

- The flag goes up if the clock has gone back five seconds or more since the last check.
- Except in a rehearsal, it also goes up if the clock is five seconds or more before the bath's pour or, in the developer, its latest reading.
- Nothing else raises it, except perhaps a step back of just under five seconds.
- It stays for as long as that bath is in the tank, and no longer.

These are only tested.

- The flag shows within two seconds, on any screen. It isn't saved, so a page that's opened again checks afresh.
- It's spoken once, as soon as the page is unmuted and allowed to speak, and no call cuts it off.

### What's saved

It's proved that a run that an earlier page saved, and that missed an edit to its bottles, catches up as it's opened. These rules are only tested.

- A table or a run that was saved before tables had lists of baths opens with the four that it had.
- Saved data is checked each time that it's read. If it can't be read or contradicts itself, the page warns you, shows the examples and keeps the old text aside. The warning goes at the first save.
- Escape or a reload discards a half-typed table or bottle.
- After one visit with a network, the page opens offline.

### What stays in sight

These rules are only tested.

- The countdown, the call and the key are in sight in ten shapes of window, and beside a notice or the clock's flag.
- On a phone, at 390 by 800 and 740 by 360, so are the current bath's frame, the small buttons and any flag, even with ten baths. The temperature field is in sight too, though sideways that's promised only when no flag shows. The choices under **Change bottles** also fit.
- At those two sizes, that holds with any table name, and with bottle names of up to 40 characters. The timer shortens the table's name, and the names in its frames, with "…". The calls, the warnings and the log give a bottle's name whole.
- A strip that's too long for the window scrolls, and during a run it springs back to the current frame.
- A table's card keeps each bath's title and time on one line.

## Limits

Stet's pages are experimental, and this one has been tried only in Chromium. Nobody has listened to its speech, or tried it on a real phone.

### At the tank

- The big key ignores a two-finger or sliding touch.
- A bottle that was poured by mistake can't be corrected. You can add the roll to the right bottle by editing it, but you can't take it off the wrong one.
- A reading that changes the pace can leave the end a millisecond late, which may show as a second. That's close enough.
- A table that was typed on one scale is shown rounded on the other, so a reading that looks equal to its end row may be flagged.
- A bottle name of over 40 characters is accepted, but may push part of the call out of sight.
- Flags above the key take half of the window at most, and then scroll. Only the warnings before **Begin** get that far, from about four on a phone that's sideways. Three can, if each name is a few words of nothing but the widest letters.
- Over plain http from another computer, the page neither opens offline nor keeps the screen awake.

### If the clock is changed

- The countdown and the logged time of the bath in the tank are both wrong, and the log doesn't say so.
- A clock that's set forward shortens the bath with no flag, since the page can't tell that from sleep.
- A step back of under five seconds lengthens the bath with no flag. So do several such steps, and a larger one that's made while the page is closed or the device is asleep, unless they leave the clock five seconds before the pour or the latest reading. A hidden tab may be late to notice a step.
- While the clock is set back past the latest reading, each new one counts from a millisecond after the last, so that it's kept. Any that then fall after the developer's end move that end with them, even at the same temperature.

### Your data

- There's no backup, and the browser may clear what it keeps. The CSV has only the log, and can't be read back. No screen offers the unreadable text that's kept aside.
- If the storage is full, the page says so and the timer carries on, but a reload loses what wasn't saved.
- A browser has no lock on its storage, so if two tabs save within a few milliseconds, one change may be lost.
- A page from before tables had lists of baths can't read what this one saves, so close any tab that still has it. It would show the examples, and at its next save put your data aside.

## The code

The page is written in Stet, and starts at site/src/app.stet. What the page calls a "table" is a `Recipe` in the code, and its rows of temperatures are a `TimeTable`.

- site/src/rules has the rules and their claims. Start with darkroom.stet, which has all that's saved, and run.stet.
- site/src/state has the storage, the clock, the keys and the sound.
- site/src/views has the screens, each with its own styles beside it. The styles that they share are in site/style.css and site/flags.css.
- saved/ records the layout of the saved data, and proofs/ keeps the proofs that took a long search.

Tests sit beside what they test, and the page tests share the steps in site/src/hands.tests. In that folder, first_roll.tests follows the example above, and app.tests checks the layout. evening.tests works through random evenings in two tabs, and checks the page against a separate tally. The scripts in test/ try the built site in Chromium: that it plays its tunes or asks for a touch, flags a clock that's set back, and carries on offline.

    stet test              # runs the tests
    stet test --scripts    # runs the scripts in test/ too
    stet prove             # proves the claims
    stet release           # writes the site to site/dist

The page uses Stet's look, icons, tabs, dialog, shortcuts, sortable and data_table. It leaves three parts that might have fitted.

- It doesn't use data_table for a table of times. Its grid checks each cell as it's entered, and these few rows are a draft that's checked as a whole. Once saved, they're the key to a graph, with nothing to sort or search.
- It doesn't use the menus' popover for changing bottles, since on a phone that's sideways six choices and their warnings need the whole window.
- It doesn't use toasts, since a warning has to stay for someone who's looking at the tank.
