# Reviews

## 2027-01-08, at fa8640f

I drove the built site in Chromium, with mouse, touch and real key presses, and a date that I could move. I tried the ticket's cases 1 and 3, drift across the table's end, retiring and mixing fresh, a rehearsal, held keys, double taps, two tabs, odd names and numbers, °F, reordering baths, the CSV, and six sizes of phone. I also killed the browser in mid-bath, filled the storage, cut the saved text short, set the clock back and forward, and loaded a log of 3,000 runs, with which each step took under a second. I didn't try a real phone, or listen to the speech.

I found no wrong time or count, and no lost data beyond README.md's Limits. There are two small bugs.

### Bugs

1. **On a phone that's sideways, ordinary long names push the call's bottle out of sight.**
   - Input: from a first visit at 740 by 360, rename D-76 stock to "Kodak D-76 stock, mixed 3 January", with 1 roll that isn't in the log. Rename the table to "Ilford HP5 Plus at 1600 in Kodak D-76 stock". Press Begin.
   - Right: the whole call is in sight. README.md promises that on a phone, and names this size as checked.
   - Seen: "600 ml from Kodak D-76 stock, mixed 3 January." lies from 347 to 392 px down, so only the top half of its first line shows. Change bottles is wholly below the window. With a table named "Portra 400 in C-41", a worn bottle labeled "Tetenal Colortec developer (batch 2)" is enough to cut into the call's last line, with four baths or ten. Scrolling shows the rest, and the frame still names the bottle.
2. **The CSV has no byte-order mark, so Excel will garble every temperature.**
   - Input: pour a developer, and press Download as CSV.
   - Right: the file starts with a byte-order mark. It's written for spreadsheets, every row has a "°", and `stet doc csv.Writer.for_people` says that Excel needs the mark.
   - Seen: the file starts with `number,began`, and has "°", "–" and accented names in UTF-8. Read as Windows-1252, "20.0 °C" is "20.0 Â°C". I checked the bytes, and had no Excel to open them in.

### For the owner to decide

Each of these looks deliberate, or is a gap that README.md names. I saw each one happen, and it could hurt someone.

- **A space in the bottle list pours, and a pour can't be corrected.** With Old D-76 chosen, and a "D-76 1+1" on the shelf, I opened Change bottles at "Pour in the developer" and typed "D-76 1" on its list. The space started the clock and counted a roll against D-76 stock, which I never meant to choose. A poured bath keeps its bottle, although the ticket asked for a choice for every chemical, so that roll stays there for good.
- **A call can name the wrong bottle after a rename in mid-run.** I renamed the run's Spare fixer to "Cloudy", and added a new "Spare fixer". The call said "600 ml from Spare fixer.", while the bath was timed by Cloudy, which the list showed as chosen. Nothing stops two bottles from sharing a name, either.
- **A tab from before there were lists replaces the darkroom.** One tap on its +0.1 put the examples in place of my bottles, my log and the roll in the tank. The current page, in another tab, then showed "Load the tank" with no warning. No screen offers the text that's kept aside, and there's no backup. After saved text is cut short, the warning likewise goes at the first save.
- **With the storage full, a reload goes back to an earlier bath.** The page said that it couldn't save. After a reload in the stop bath, it was counting down the developer again with no warning, and the stop bath's roll was gone. Runs can't be deleted to make room, though each takes only about 1 KB.
- **The log doesn't say that the clock was changed.** With the clock set back two minutes in the developer, the timer flagged it, but the log gave 7:28 for a bath of 9:28, with no remark. Three steps back of four seconds raised no flag, and nor did an hour forward, which gave "Time is up".
- **"Abandon it" does nothing, and says nothing,** if another tab changed a bottle while the question was open.
- **The CSV's dates are in UTC.** A roll that the page dates Jan 8, in a Los Angeles evening, is `2027-01-09T02:44:15.269Z` there.
- **Wear has to be a whole percentage.** 2.5 is refused with only "This isn't valid."

## 2027-01-08, again, at 0091a7f

I drove the built site in Chromium, and looked where the first review didn't:

- Hosting: a new release in mid-bath, from a build before there were lists; a server that hangs, fails or is gone; plain http; and blocked storage.
- Time: a three-hour stand development with drift, the longest table with the most wear, a developer that's forgotten for 41 days, a frozen tab, Back to the page, and a change of time zone.
- Hands: second taps that land on a dialog or under it, long, sliding and two-finger touches, arrows on the lists, a held Enter, 800 readings from a held ↑, and readings that are left half typed.
- The rest: the log's search and notes, bad tank sizes, large text, and typing a note with 1,000 runs logged and the processor four times slower.

**I found no new bug.** The code hasn't changed, so the two above stand. Touches were emulated, and I too had no real phone and didn't listen to the speech.

### For the owner to decide

I saw each of these happen. An owner could have wanted it, but it could hurt someone.

- **After you choose from a list, ↑ and ↓ change that choice, and not the temperature.** The legend still says "↑ 0.1° warmer". I chose 2 under Rolls in tank, pressed ↑ five times for 20.5 °C, and pressed the space bar twice. The run had one roll at 20.0 °C, and D-76 stock counted one. The number of rolls can't be changed after the pour. Under Change bottles, ↓ likewise put Fix on "One use".
- **The big key misses a clumsy touch.** At 390 by 800, two fingers at once on Pouring now did nothing, and nor did one that slid 25 px. The clock didn't start, and the call wasn't repeated. That's how browsers treat a button, but this one is for wet hands, and a late press can't be backdated.
- **Correcting a bottle's rolls after Begin doesn't change its time, even before it's poured.** At "Pour in the developer", I gave D-76 stock 4 rolls that aren't in the log. Its card said "Next time +40%", and Change bottles warned of roll 5, but Develop stayed at 7:30. Changing to "One use" and back gave 10:30. README.md gives the rule, and the timer doesn't mention it.
- **A typed reading waits for Enter, however long that takes.** I typed 24 at 1:00 of the developer, and left it. Four minutes later the field showed 24, while the countdown was still at 20 °C's pace, and so about two minutes too long. The only sign is a small "Press Enter to use this reading."
- **Over plain http, the screen isn't kept awake, and the page doesn't open offline.** That's how a phone would reach a computer at home. With the server stopped, a reload in mid-bath gave the browser's error page. Neither the page nor README.md says that these need https.
- **A bare number is minutes, in the same form that takes agitation in seconds.** "30" for Stop was saved as 30:00, with no question.
- **A first agitation of a whole interval runs on into the next.** The card said "Agitate for 60 s, then 10 s every 60 s", and the first call was for 70 seconds.
- **A mistyped reading marks the roll for good.** I entered 12, and 21 a second later. The log says "12.0–21.0 °C" and "outside the table", and only a note can explain it.
