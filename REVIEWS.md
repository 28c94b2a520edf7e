# Reviews

## 9 January 2027, at 4ba7a56

### What was tried

All of it was on the built page, in Chromium.

- **The proved rules.** A separate brute-force model checked 745 generated desks, 350 of them with a day of several jobs. It compared the list, its order, margins, the day's energy and time at sea, each stage and call in the day's briefing, and the last chances. Nothing differed.
- **Speed.** 500 jobs load in under two seconds. Of some 500 desks with twenty jobs that tie, the slowest day took under seven seconds on a busy machine.
- **Entering things.** About thirty odd pastes, typing and each way out of a cell, bad numbers in the other fields, reordering stages, typed dates, three time zones, Undo, two tabs, full storage, damaged saves, touch, and narrow screens.

### Bugs

**1. A typed number that won't do is dropped without a word if she clicks outside the sheet.** The page then advises a trip through the hour that she tried to correct.

- *Input:* On the sample desk, open *Type or paste*, go to the waves for 15:00 and type `2,47 m`. Without pressing Enter, click the page beside the sheet. The same happens with `2,,47` and `24,7`, with a wind, and with a tap on a phone.
- *Right answer:* A refusal that names 15:00 and the waves, and asks for a number from 0 to 20. The ticket asks for that "whether she types or pastes", and README.md promises it. Tab, Done and a click on another cell all give it.
- *What it did:* The sheet closed with no message, and had none when it was opened again. The waves stayed at 1.4 m, nine jobs fit, and the day still fetched the pitch motor's team at 15:30. She has reason to think that it was taken, since the same click keeps `2,47`. Then five jobs fit, and the boat is home at 14:00.

### For the owner to decide

These were seen, and aren't counted as bugs. Each starts from the sample desk. README.md names the first six, and the owner has already chosen 2 to 5.

1. **A plan that's exactly at a limit can be marked *Sturdy*.** Enter waves of 1.0 m all day, and wind of 10 m/s except for 5 at 08:00 and 14:00. The pitch motor's row says "Sturdy · to +40%" with no warning, but its briefing hoists at 07:30 in 10.0 m/s against a limit of 10.0. The margin supposes that the crew moves its lifts to the calm hours, and neither the row nor the briefing says so. Only the closest call gives it away. Should a row warn when its own times give out sooner?
2. **One person can be planned onto two turbines.** At +1%, the converter's team (Electrical) and the leak's (Hydraulics) are both out from 08:00 to 10:00. If one technician holds both skills, that can't be done, and the page doesn't mention it.
3. **Hours that have gone are advised.** At 20:55, with today's date, it says "9 of 12 jobs fit today" and advises sailing at 06:00.
4. **With more than twenty candidates, "Best" may not be.** Take twenty pitch motors at different turbines, with the converter, the leak and the slip ring. The advice gives "Best" as 576 MWh, and its "safer bet" as 845. The note about twenty is shown under the day.
5. **A turbine that's written two ways is two turbines.** With the converter's renamed `B7`, the day has jobs at both B7 and B07, and counts 170% of one turbine's output as saved.
6. **Rounding up can cost a better day.** Waves of `1.4000000000000001` at 15:00 become 1.5, and the day falls from 976 to 845 MWh. Waves of `1.31` become 1.4, so +1% rules that day out, though 1.32 m is within the limit. Both err toward safety. The ticket didn't say which way to round.
7. **The sheet can keep a number that she didn't mean.** Each of these shows in the sheet, with no warning.
   - Tab doesn't go on to the next hour. Typing `5`, `1`, `6` and `1.1`, with Tab after each, leaves 00:00 with waves of 1.1 and 01:00 unchanged.
   - Enter opens a cell at the end of its old number. Typing `2` for waves of 1.4 then gives 1.42, which is saved as 1.5. A double tap opens it in the same way, and on a phone a single tap doesn't open it.
   - In a paste of two columns, a row with one number and no tab keeps that hour's old waves. With the tab, it's refused as a blank.

On a screen 320 wide, the sample forecasts' buttons also run off the right edge.

## 9 January 2027, a second review, at 8544ed8

The code hasn't changed since the first review, so its bug is still open.

### What was tried

All of it was on the released page, in Chromium. No unsafe plan was found.

- **Opened jobs.** A separate model checked about 15,000 sailing times on 392 generated desks, with and without the slider. It compared the green times, the red hours, the time home, the last chance, the closest call's figure, how far a stuck attempt gets, the times in its reason, and the counts beside the boats. Nothing differed. The rows' headlines led to bug 2.
- **Changing earlier entries.** About 1,400 random edits, drawings, Undos and Redos, compared after every fifth with the same desk freshly loaded. Nothing was stale, and nothing panicked.
- **Forms and the sheet.** Escape and double clicks in the forms, a bad number followed by another edit, pasting into a selected block or an open cell, blank and quoted rows, and dates typed across the end of a month or a year.
- **The browser.** Going Back after another tab's change, a save without the newer fields, blocked storage, a worker that can't start, changes while a day is being worked out, scrolling over a chart by emulated touch, and high contrast.

### Bugs

Both are small.

**1. Escape discards a changed form without asking, if the changes are numbers that it won't take.**

- *Input:* On the sample desk, open *Speed and limits*. Type the six waves limits with commas, as the sheet allows: `2,0`, `1,3`, `1,4`, `2,0`, `1,6` and `1,2`. Press Save, which is refused with "This isn't valid.", and then Escape. The same happens in *Edit job* with `45.5` miles.
- *Right answer:* "Discard your changes?". README.md says that Escape asks before it discards a form that's been changed, and it does ask if the same six have points.
- *What it did:* The form closed with no question or notice, and all six entries were lost. The looser limits stayed, so nine jobs fit, where hers allow seven.

**2. A row says "Runs out of shift" when it's the wind that stops the job.**

- *Input:* On the sample desk, paste waves of 1.0 m all day, and wind of 12 m/s except for 5 at 09:00, 10:00 and 23:00. Set the shift to 05:00–13:00, and read the pitch motor's row.
- *Right answer:* A reason that doesn't blame the shift. README.md keeps those words for when "the rest of the forecast wouldn't have stopped it". Here the crew is ready to lower the old motor at 13:00, and the wind is over the limit for lifting for the next ten hours.
- *What it did:* The row says "Runs out of shift", and the opened job's reason blames only the shift. No later *Home by* makes it fit, and each from 14:00 to 23:00 gives "No window for lifting". With 12 m/s at 23:00 too, the 13:00 shift gives "Couldn't finish in time".

### For the owner to decide

These were seen, and aren't counted as bugs. Each starts from the sample desk.

1. **A job that's in the day has two briefings, which disagree.** The pitch motor's row is marked "In the day", but its *Copy briefing* says to sail at 07:30, with 1 h 45 min in hand. The day's sails at 06:00, and gives that team no time in hand. The list says that each job is judged alone, but the copied text doesn't.
2. **One tap on a chart changes the forecast.** On a phone, where every other hour's number is hidden, a tap on the waves for 17:00 saved 1.0 m in place of 1.7. Undo takes it back, but she may not know that she changed anything.
3. **A turbine's name is cut to eight characters.** Paste `WTG-A-001` for the pitch motor and `WTG-A-002` for the converter. Both are saved as `WTG-A-00`, which the advice then names. They count as one turbine, so the day falls from 976 to 906 MWh.
4. **Two more ways for the sheet to keep a number that she didn't mean,** like the first review's seventh point. Double-clicking the waves for 15:00 and pasting `3` gives 1.43, which is saved as 1.5. The down arrow doesn't leave a cell that's being typed in, so `1.3`, down, `2` gives 1.32 in one hour and leaves the next alone.
5. **Adding or removing a stage puts a bad number back to the old one.** In *Edit job*, `45.5` miles goes back to 22, and Save then takes 22. A notice quotes what she typed, but doesn't name the field or say that it needs a whole number.
6. **In high contrast (forced colors), the charts' bars and each activity's hours aren't drawn.** The numbers and the words remain.
