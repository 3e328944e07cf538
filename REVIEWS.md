# Reviews

## 2027-01-08, at fa8640f

I drove the built site in Chromium, with mouse, touch and real key presses, and a date that I could move. I tried the ticket's cases 1 and 3, drift across the table's end, retiring and mixing fresh, a rehearsal, held keys, double taps, two tabs, odd names and numbers, °F, reordering baths, the CSV, and six sizes of phone. I also killed the browser in mid-bath, filled the storage, cut the saved text short, set the clock back and forward, and loaded a log of 3,000 runs, with which each step took under a second. I didn't try a real phone, or listen to the speech.

I found no wrong time or count, and no lost data beyond README.md's Limits. There are two small bugs.

### Bugs

1. **On a phone that's sideways, ordinary long names push the call's bottle out of sight.**
   - Input: from a first visit at 740 by 360, rename D-76 stock to "Kodak D-76 stock, mixed 3 January", with 1 roll that isn't in the log. Rename the table to "Ilford HP5 Plus at 1600 in Kodak D-76 stock". Press Begin.
   - Right: the whole call is in sight. README.md promises that on a phone, and names this size as checked.
   - Seen: "600 ml from Kodak D-76 stock, mixed 3 January." lies from 347 to 392 px down, so only the top half of its first line shows. Change bottles is wholly below the window. With a table named "Portra 400 in C-41", a worn bottle labeled "Tetenal Colortec developer (batch 2)" is enough to cut into the call's last line, with four baths or ten. Scrolling shows the rest, and the frame still names the bottle.
2. **The CSV has no byte-order mark, so Excel will garble every temperature.**
   - Input: pour a developer, and press Download as CSV.
   - Right: the file starts with a byte-order mark. It's written for spreadsheets, every row has a "°", and `stet doc csv.Writer.for_people` says that Excel needs the mark.
   - Seen: the file starts with `number,began`, and has "°", "–" and accented names in UTF-8. Read as Windows-1252, "20.0 °C" is "20.0 Â°C". I checked the bytes, and had no Excel to open them in.

### For the owner to decide

Each of these looks deliberate, or is a gap that README.md names. I saw each one happen, and it could hurt someone.

- **A space in the bottle list pours, and a pour can't be corrected.** With Old D-76 chosen, and a "D-76 1+1" on the shelf, I opened Change bottles at "Pour in the developer" and typed "D-76 1" on its list. The space started the clock and counted a roll against D-76 stock, which I never meant to choose. A poured bath keeps its bottle, although the ticket asked for a choice for every chemical, so that roll stays there for good.
- **A call can name the wrong bottle after a rename in mid-run.** I renamed the run's Spare fixer to "Cloudy", and added a new "Spare fixer". The call said "600 ml from Spare fixer.", while the bath was timed by Cloudy, which the list showed as chosen. Nothing stops two bottles from sharing a name, either.
- **A tab from before there were lists replaces the darkroom.** One tap on its +0.1 put the examples in place of my bottles, my log and the roll in the tank. The current page, in another tab, then showed "Load the tank" with no warning. No screen offers the text that's kept aside, and there's no backup. After saved text is cut short, the warning likewise goes at the first save.
- **With the storage full, a reload goes back to an earlier bath.** The page said that it couldn't save. After a reload in the stop bath, it was counting down the developer again with no warning, and the stop bath's roll was gone. Runs can't be deleted to make room, though each takes only about 1 KB.
- **The log doesn't say that the clock was changed.** With the clock set back two minutes in the developer, the timer flagged it, but the log gave 7:28 for a bath of 9:28, with no remark. Three steps back of four seconds raised no flag, and nor did an hour forward, which gave "Time is up".
- **"Abandon it" does nothing, and says nothing,** if another tab changed a bottle while the question was open.
- **The CSV's dates are in UTC.** A roll that the page dates Jan 8, in a Los Angeles evening, is `2027-01-09T02:44:15.269Z` there.
- **Wear has to be a whole percentage.** 2.5 is refused with only "This isn't valid."
