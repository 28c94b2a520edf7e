# Jobs for the Weather Window

This page is for the lead of an offshore wind farm's technicians. She enters a day's forecast, her boat and her crew. The page lists the maintenance jobs that the crew can start, finish and get home from, and ranks them by the energy that they save. It then plans *the day*, which is the one trip of up to four jobs that saves the most.

It has no server, and keeps what she enters in the browser. The farm, its jobs, the boats and their limits are made up, so don't go to sea on them. It's written in Stet, whose pages are experimental, and it has only been tried in Chromium.

## Plan a day

You need Stet, and Node 22.15 or later. Run this in the project's folder, and open http://127.0.0.1:8080.

    stet run --watch

A first visit shows the sample desk, with four technicians in the Catamaran and the forecast *Closing window*. If you've been here before, *Start over* brings it back.

1. **Read the day.** The top says "9 of 12 jobs fit tomorrow". The day resets the converter and swaps the pitch motor, from 06:00 to 17:00, and saves 976 MWh. It's marked "Fragile · to +0%", so it only fits if the weather is no worse than forecast.
2. **Ask what happens if it's worse.** Move the slider to +10%. The day is now the converter, the leak and the slip ring. It saves 845 MWh from 06:15 to 14:00, and is "Fair · to +16%".
3. **Change the forecast and the boat.** Move the slider back, and choose *Easing swell* and *Heavy SWATH*. Eleven jobs fit, and the day saves 976 MWh from 08:00 to 19:45.
4. **Tell the crew.** *Copy the day's briefing* copies the boat's calls, and each team's stages and last chance to leave.

For your own day, drag over the wind and wave bars or choose *Type or paste*, and set the date by the chart. Then set the crew and the shift, and each boat's *Speed and limits*. Jobs can be added, edited and removed. Open one to see its stages against the bad hours, slide its sailing time, copy its own briefing, or mark it *Leave out*.

## What's proved, and what's only tested

The calculations are proved for every backlog, boat, crew, shift and forecast. **The page itself is only tested:** that it hands them what was entered, and prints and draws their answers correctly. Most proofs also assume that the calculation finishes without an error. The terms here are defined in [the rules](#the-rules).

- **Safety.** It's proved that every listed plan does its stages in order, each with its full time and within its limits, inside the shift. No stage that can't pause is split, the boat is never out beyond its limits, and the crew always has a way off.
- **The lists.** It's proved that a job is listed just when the crew can do it and it has a safe plan, and that each job is in exactly one list, the right one. The jobs that fit are in the right order. The order of the other two lists, the rounding to MWh, and the counts beside the boats and the slider are only tested.
- **The plan that's shown.** It's proved that no safe plan is shorter, and that none as short has more room under its limits. Which is taken if they tie on both, and what's named as the closest call, are only tested.
- **Worse weather.** It's proved that the slider raises every hour by its full percentage and changes nothing else, and that its rounding never moves the weather across a limit. It never reorders the list. Neither it nor any other change that lowers no hour's wind or waves adds a job. Every margin and grade is exact, though it may be for another plan than the one that's shown. When a row or the day shows its warning is only tested.
- **A safe day.** It's proved that each of the day's jobs is as safe as it would be alone, that they're at different turbines, and that the boat has time for each estimated hop. The teams that are out never need more technicians or holders of a skill than the crew has, though one person with two skills may be counted twice. That a team has time for its work is checked on every call. Ignoring capitals in a turbine's name, and the boat's legs between its calls, are only tested.
- **The best day.** It's proved that there's a day whenever there's a candidate, that no safe day of the candidates saves more, and that none which ties is shorter. A day of one job has its row's plan, and a fragile day comes with the best one at +10%, if there is one. Worse weather never raises what it saves, unless the calmer weather had more than twenty jobs that could be candidates. The other ties, why there's no day, the note about twenty, and that an older day is never shown are only tested.
- **Last chances.** It's proved that a crew or a team could start leaving at any time from the planned one up to its last chance, and at none later. The time in hand is only tested.
- **An opened job.** It's proved that it has the row's plan at the row's sailing time, and that it draws a safe plan at just the green times. At any other time, the crew is never drawn working or waiting aboard with no way off. Its briefing says that its times are its own. The red hours, and when the page says the same, are only tested.
- **A job that doesn't fit.** It's proved that a skill, the crew's size or the shift's length really falls short if it's blamed, and that the weather is only blamed when none does. If an opened job's attempt is cut short for want of a way off, there really is none then. If an attempt is judged to run out of shift, and what's left of it would fit before midnight, a shift until midnight has a safe plan that sails then. The rest of what's blamed, which attempt a row shows, and that the crew has a way off in that one are only tested.
- **The date.** It's proved that there's a warning just when the forecast has no date or a past one. The advice is then that warning alone, and every briefing begins with it. The date has no say in the list. Reading today from the device, noticing midnight, and setting and naming the date are only tested.
- **Typed numbers.** It's proved that a wind or a wave height, once read, is taken just when it's in range, and is rounded up to a tenth. With the slider at 0, that never moves the weather across a limit. Reading the text, refusals and pasting are only tested.
- **What's entered.** It's proved that the list is for the desk as it stands, with any line that's being drawn and the slider. A line changes only its own measure, in the hours that it crosses. Changing one job leaves the others alone, and no two share an id. The pointer, the forms, saving, Undo, two tabs, and that an id is never used again are only tested.

All other words of the advice, the reasons and the briefings are only tested. The tests read back figures that were worked out by hand, and compare the page with the rules on generated choices. They also compare the sailing times and the day with slow models. The example above is one of them.

## The rules

The rules marked **Always** must always hold. They come from [the spec](SPEC.md) and from the owner, and they outrank the rest.

### A trip

- **Always:** Every stage, including the trip home, stays within its own weather limits for its whole duration.
- **Always:** A stage that can't be interrupted is never split across a bad hour.
- **Always:** No plan or stuck attempt that's shown has the crew on a turbine when it couldn't leave. This *way off* means that the limits for leaving hold from the end of climbing aboard to the end of leaving, whether the crew works or waits. The climb keeps only its own limits and the boat's, and the crew may wait in the boat before it.
- A trip sails out, climbs aboard, does the work in order, leaves and sails home, inside the shift. Plans are in quarter hours. Passages are rounded up, and climbing aboard and leaving take half an hour each.
- The crew may wait between stages, or in one that can pause. The boat stands by, so its sailing limits hold from departure until it's home.
- The forecast is 24 hours, with one wind speed and one wave height for each. Weather that's exactly at a limit is within it.
- No slack is required, but an opened job and its briefing give the *last chance* to leave, and how long that is after the plan starts leaving. It's the latest that the crew, having stayed aboard, could start leaving and get home under all the rules, with the slider applied.

### The lists

- **Always:** Every job that the crew can do, and that has a safe plan, is listed. A crew can do a job if it has enough people and each skill is aboard.
- Each job is judged as a trip of its own, so its times may not be those that it has in the day. Its briefing says so directly under its heading. So does an opened job that shows a plan, if it's in a day of several jobs.
- Jobs are ranked by what they save, and ties keep the backlog's order. A job saves what its fault would cost until the next trip, less what's lost while the turbine is stopped for the transfers and the work. Waiting doesn't count as stopped, and a healthy turbine is taken to average 4 MW whatever the forecast. A job that costs more than it saves is listed, but isn't recommended.
- The plan that's shown has the least time at sea, **and needn't be the sturdiest.** Of those that tie, it has the most room at its closest call, in thousandths of the limit, counting the way off. So a crew that has to wait anyway may wait first, and work in a calmer hour.

### A job that doesn't fit

- A missing skill is blamed first, then too few people, then a shift that's shorter than the trip, and then the weather.
- For the weather, the job shows the attempt that gets furthest, which may wait in the boat for a later spell. So does a sailing time that doesn't work. On a stage of work, the red hours include those with no way off.
- If the attempt ends because the crew would have no way off, the opened job says so, and from when. Its row does too, unless the stage that it's stuck at had no room anyway.
- A row says "Runs out of shift" if the shift ends before the attempt's next stage could, and the rest of the forecast wouldn't have stopped it. That's when a later *Home by* would make it fit, even with a wait, or when the crew could go straight on until the forecast ends at midnight.

### Worse weather

- **Always:** Making the forecast worse never adds a job to the list.
- **Always:** With twenty candidates or fewer, making the forecast worse never raises what the day saves.
- The slider raises every hour's wind and waves by up to 50%. A job is *lost* if it only fits without the slider.
- A job's *margin* is the last position of the slider at which it has some safe plan. The day's is the last at which its jobs fit into one trip, in any order. Either is *fragile* if 10% would rule it out, and *sturdy* if it survives 25%. If the day is fragile, the advice adds the best day at +10%.
- **A margin needn't be that of the plan that's shown,** whose own times may give out much sooner. Reaching it may take another sailing time, so a row or the day warns if its sailing time gives out first. Even a sailing time's margin supposes that the crew moves its stages to suit the weather once it's out.

### The day

- **Always:** Every day that's shown is safe. Each job keeps every rule of a trip, and nobody, the boat included, is needed in two places at once.
- **Always:** No safe day of the candidates saves more, with the slider applied. The *candidates* are the listed jobs that save something and aren't marked *Leave out*. **Only the first twenty count.**
- Ties go to the least time at sea, then to the set with the higher-ranked jobs, and then to that set's trip that stands the worst weather. A day of one job has that job's own plan, and a day's jobs are marked in the list.
- The boat sails once, and may wait. Only climbing and leaving need it at a turbine, and it makes one transfer at a time. No two jobs are at one turbine, going by its name, whatever the capitals.
- **Hops are estimates.** The page has no map, so a hop between turbines is the difference in their miles from harbor, plus the *miles across*, rounded up like a passage.
- A team is out from the start of its climb to the end of its leaving, and may then take another job. Teams that are out together never need more technicians than the crew has, and no more of them need a skill than there are people who hold it. That count may be more than the crew's size, and it's kept while its skill is unticked.
- **The page doesn't know who holds two skills.** If the only electrician is also the only rigger, it may still plan two teams at once that each need one of those.
- In a day of several jobs, a team works as early as it can and then waits to be fetched. The boat hops as soon as a transfer ends.
- A team's last chance allows for then fetching the others who are out at its planned leaving, in their planned order. **It leaves out teams that are dropped off later,** whose jobs would be given up.
- **Some days take a moment to find,** as when many candidates save exactly the same. The hardest desks that were tried took up to four seconds. Meanwhile the page says that it's working the day out. It never settles for a worse day, or leaves an older one showing.

### The date

- **Always:** A forecast whose date has passed, by the device's own calendar, is never advised on or copied into a briefing without a warning. The warning takes the place of the advice and heads any briefing, even in a page that was left open. The lists are still shown. A desk that was saved without a date has such a warning until it's given one.
- The date changes no plan, so **hours of today that have already gone are not ruled out.**
- A first visit, *Start over* and choosing a sample set the date to tomorrow, but drawing, typing or pasting a forecast doesn't. A first visit saves the sample desk, so that its date doesn't move on. A date's year is only given when it isn't this one.
- A date that's typed is one step for Undo, and can't be left blank. If she leaves one that's unfinished or doesn't exist, a notice gives the date that stands, which is the last real one that the field held.

### Typing and pasting the forecast

- A number may have any number of decimals, after a point or a comma, and an exponent, as in 7.46E+00. A comma never separates thousands or columns, so 1,300 is 1.3. A blank, a word or a cell with two marks is refused.
- The ranges are 0 to 60 m/s and 0 to 20 m, going by the number as it was given, so 60.01 and -0.01 are refused.
- **A number is rounded up to a tenth,** which is what's shown, saved and planned by. The nearest tenth won't do, since waves of 1.44 m would then pass a limit of 1.4 m. An exact tenth is kept however it's written, but every digit counts, so a spreadsheet's 1.4000000000000001 becomes 1.5. The slider raises the rounded number, so it may rule out an hour that the number as given would pass.
- A paste is taken whole or not at all, changes no cell outside it, and is one step for Undo. A refusal names the first bad cell's hour and column, going along each row in turn, and says what it needs.
- Any way of closing the sheet does what *Done* does. It keeps a good number and closes, or stays open with her text and the refusal. Escape in a cell gives up that edit. Going to another cell drops a bad number, and the sheet says so until the next entry.

### Forms, Undo and saving

- What a form won't take stays in its field as it was typed, and Save says why below it. Escape asks before it discards a form that's been changed, whether or not it could be saved, but **Cancel and a reload don't ask.**
- A turbine's name may have up to 24 characters, a job's 60, a stage's 40 and a boat's 24. A longer one is never cut, and Save's refusal gives the limit. Spaces at either end are trimmed and don't count, and a letter with its accents counts as one.
- Undo takes back up to 200 of the changes made since the page was opened.
- Tabs share the desk, and each saves only what was changed in it. If two change the same thing the later save wins, and a job's list of stages counts as one thing. A change in another tab clears this one's Undo.
- A saved desk is checked as it's read. If a number is out of range, an id is repeated or the chosen boat doesn't exist, the page says that it couldn't be read and shows the sample desk.

## The code

    stet test       # takes some minutes, and needs Chromium
    stet prove
    stet release    # writes the site to site/dist

[app.stet](site/src/app.stet) is the page. The views and their styles are in site/src/views, and the state that they share is in site/src/state. No proof is about those. The other files in site/src are the rules, and have no vars or views.

What the page calls the day is a `Voyage` in the code. In the rules and the state, "day" in a name means a day of the calendar.

| To see | Read |
|-|-|
| What makes a plan or a voyage safe | [plan.stet](site/src/plan.stet) and [voyage.stet](site/src/voyage.stet) |
| Most of what's proved | [promises.stet](site/src/promises.stet), [voyage_promises.stet](site/src/voyage_promises.stet), [shortlist.stet](site/src/shortlist.stet) and [typed_weather.stet](site/src/typed_weather.stet) |
| How a desk becomes the three lists | [board.stet](site/src/board.stet) |
| How the lists become a voyage | [proposal.stet](site/src/proposal.stet), and then [best_voyage.stet](site/src/best_voyage.stet), which begins with a map of the search |
| Why a job doesn't fit | [attempt.stet](site/src/attempt.stet) for how far it gets, [obstacle.stet](site/src/obstacle.stet) for what's to blame, and [reason.stet](site/src/reason.stet) for the words |

Tests are beside the file that they're about, or else are named for their subject, as forms.tests is. The page tests share [page_helpers.tests](site/src/page_helpers.tests). The spec functions, the promises' own readings of the limits, the slow models and the hand-written old saves look like copies on purpose, so don't merge them with the code that they check.

The page uses Stet's look, icons, dialogs, toasts, tooltips and shortcuts, with extra/data_table for the limits and the forecast, extra/sortable for a job's stages, and extra/undo. It leaves these:

- **extra/data_table, for the list of jobs and the day.** Those are timelines which have to line up with the forecast's hours, and sorting them or the boat's calls another way would lose their meaning.
- **widgets/tabs, for the sample forecasts.** They replace the forecast and don't switch between panels, and none is selected once it's been edited.
- **widgets/range_slider, for the shift.** Its ends can meet, and two selects give an exact hour more easily in a narrow column.
