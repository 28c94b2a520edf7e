# Reviews

## 9 January 2027, at 4ba7a56

### What was tried

All of it was on the built page, in Chromium.

- **The proved rules.** A separate brute-force model checked 745 generated desks, 350 of them with a day of several jobs. It compared the list, its order, margins, the day's energy and time at sea, each stage and call in the day's briefing, and the last chances. Nothing differed.
- **Speed.** 500 jobs load in under two seconds. Of some 500 desks with twenty jobs that tie, the slowest day took under seven seconds on a busy machine.
- **Entering things.** About thirty odd pastes, typing and each way out of a cell, bad numbers in the other fields, reordering stages, typed dates, three time zones, Undo, two tabs, full storage, damaged saves, touch, and narrow screens.

### Bugs

**1. A typed number that won't do is dropped without a word if she clicks outside the sheet.** The page then advises a trip through the hour that she tried to correct.

- *Input:* On the sample desk, open *Type or paste*, go to the waves for 15:00 and type `2,47 m`. Without pressing Enter, click the page beside the sheet. The same happens with `2,,47` and `24,7`, with a wind, and with a tap on a phone.
- *Right answer:* A refusal that names 15:00 and the waves, and asks for a number from 0 to 20. The ticket asks for that "whether she types or pastes", and README.md promises it. Tab, Done and a click on another cell all give it.
- *What it did:* The sheet closed with no message, and had none when it was opened again. The waves stayed at 1.4 m, nine jobs fit, and the day still fetched the pitch motor's team at 15:30. She has reason to think that it was taken, since the same click keeps `2,47`. Then five jobs fit, and the boat is home at 14:00.

### For the owner to decide

These were seen, and aren't counted as bugs. Each starts from the sample desk. README.md names the first six, and the owner has already chosen 2 to 5.

1. **A plan that's exactly at a limit can be marked *Sturdy*.** Enter waves of 1.0 m all day, and wind of 10 m/s except for 5 at 08:00 and 14:00. The pitch motor's row says "Sturdy · to +40%" with no warning, but its briefing hoists at 07:30 in 10.0 m/s against a limit of 10.0. The margin supposes that the crew moves its lifts to the calm hours, and neither the row nor the briefing says so. Only the closest call gives it away. Should a row warn when its own times give out sooner?
2. **One person can be planned onto two turbines.** At +1%, the converter's team (Electrical) and the leak's (Hydraulics) are both out from 08:00 to 10:00. If one technician holds both skills, that can't be done, and the page doesn't mention it.
3. **Hours that have gone are advised.** At 20:55, with today's date, it says "9 of 12 jobs fit today" and advises sailing at 06:00.
4. **With more than twenty candidates, "Best" may not be.** Take twenty pitch motors at different turbines, with the converter, the leak and the slip ring. The advice gives "Best" as 576 MWh, and its "safer bet" as 845. The note about twenty is shown under the day.
5. **A turbine that's written two ways is two turbines.** With the converter's renamed `B7`, the day has jobs at both B7 and B07, and counts 170% of one turbine's output as saved.
6. **Rounding up can cost a better day.** Waves of `1.4000000000000001` at 15:00 become 1.5, and the day falls from 976 to 845 MWh. Waves of `1.31` become 1.4, so +1% rules that day out, though 1.32 m is within the limit. Both err toward safety. The ticket didn't say which way to round.
7. **The sheet can keep a number that she didn't mean.** Each of these shows in the sheet, with no warning.
   - Tab doesn't go on to the next hour. Typing `5`, `1`, `6` and `1.1`, with Tab after each, leaves 00:00 with waves of 1.1 and 01:00 unchanged.
   - Enter opens a cell at the end of its old number. Typing `2` for waves of 1.4 then gives 1.42, which is saved as 1.5. A double tap opens it in the same way, and on a phone a single tap doesn't open it.
   - In a paste of two columns, a row with one number and no tab keeps that hour's old waves. With the tab, it's refused as a blank.

On a screen 320 wide, the sample forecasts' buttons also run off the right edge.
