# Jobs for the Weather Window

A page for the lead of an offshore wind farm's technicians. It narrows the maintenance backlog to the jobs that the crew can start, finish and get home from within a day's forecast, ranks them by the energy that they save, and plans the one trip of up to four jobs that saves the most. It has no server, and keeps what's entered in the browser. The farm, its jobs, the boats and their limits are made up, so don't go to sea on them.

It's written in Stet, whose pages are experimental. This one has only been tried in Chromium.

    stet run --watch    # serves it at http://127.0.0.1:8080, and needs Node 22.15 or later
    stet test
    stet prove
    stet release        # writes the site to site/dist

## The owner's decisions

1. **A crew is never on a turbine when it couldn't leave.** The limits for leaving hold from the end of climbing aboard to the end of leaving, whether the crew works or waits, on top of each stage's own limits and the boat's. The climb keeps only its own and the boat's, and the crew may wait in the boat before it.
2. **A forecast is for a date,** by the device's own calendar. Once that has passed, a warning takes the place of the advice and heads any briefing, even in a page that was left open. The lists are still shown. A desk that was saved without a date has such a warning until it's given one. The date changes no plan, so **hours of today that have already gone are not ruled out.**
3. **No slack is required, but the crew is told what it has.** An opened job and its briefing give the last chance to leave, and how long that is after the plan starts leaving. It's the latest that the crew, having stayed aboard, could start leaving and still get home under all the rules, with the slider applied. A crew that waits anyway still works in the calmer hour.
4. **The plan that's shown is the shortest,** and not the sturdiest. Its row warns if its sailing time gives out before the job does.
5. **The energy sum keeps its 4 MW, and doesn't count waiting** as time that the turbine is stopped.

## The day

The day is one trip, in which the boat drops off and fetches teams for up to four jobs.

- The boat sails once, inside the shift and its sailing limits until it's home, and may wait. Each job keeps every rule that it has alone, its team's way off included.
- Only climbing and leaving need the boat at the turbine, and it makes one transfer at a time.
- **Hops are estimates.** The page has no map, so a hop between turbines is the difference in their miles from harbor, plus the *miles across*, rounded up like a passage.
- A team is out from the start of its climb to the end of its leaving, and may then take another job. Teams that are out together never need more technicians than the crew has, and no more of them need a skill than there are people who hold it.
- **The page doesn't know who holds two skills.** If the only electrician is also the only rigger, it may still plan two teams at once that each need one of those.
- No two jobs are at one turbine, going by its name, whatever the capitals.
- The candidates are the listed jobs that save something and aren't marked *Leave out*. Only the first twenty count.
- The day is the safe one that saves the most, with the slider applied. Ties go to the least time at sea, and a day of one job has that job's own plan.
- A team's last chance is the latest that it could start leaving, with the boat then fetching the others who are out at its planned leaving, in their planned order, and getting home under all the rules. Jobs not yet begun would be given up.

Where the owner left a choice, these were decided:

- Of the sets of jobs that tie on energy and time at sea, the day takes the one with the higher-ranked jobs. Of that set's trips that tie, it takes the one that stands the worst weather.
- In a day of several jobs, a team works as early as it can and then waits to be fetched, and the boat hops as soon as a transfer ends.
- A count may be more than the crew's size. It's kept while its skill is unticked.
- **Some days take a moment to find,** as when many candidates save exactly the same. The page then says that it's working the day out, and shows none until it has, which took up to four seconds on the hardest desks that were tried. It never settles for a worse day, or leaves an older one showing.

## Typing and pasting the forecast

- A wind or a wave height may have any number of decimals, after a point or a comma. A comma never separates thousands or columns, so 1,300 is 1.3, and a cell with two marks is refused. It may have an exponent, as in 7.46E+00.
- It's rounded to one decimal, which is what's shown, saved and planned by. A number that's exactly a tenth, however it's written, is kept as that tenth.
- The ranges are 0 to 60 m/s and 0 to 20 m, going by the number as it was given, so 60.01 and -0.01 are refused. So is a blank or a word.
- A paste is taken whole or not at all, changes no cell outside it, and is one step for Undo. A refusal names the first bad cell's hour and column, going along each row in turn, and says what it needs.
- Any way of closing the sheet, such as a click or a tap outside it, does what *Done* does. It keeps a good number and closes, or stays open with her text and the refusal. Escape in a cell gives up that edit. Going to another cell drops a bad number, and the sheet says so until the next entry.

The owner didn't say which way to round. **Numbers are rounded up,** and not to the nearest tenth, because the spec keeps every stage within its limits. Waves of 1.44 m are over a limit of 1.4 m, and would pass it if they became 1.4. Every digit counts, so even a spreadsheet's 1.4000000000000001 becomes 1.5. The slider raises the rounded number.

## Using it

1. **Enter the forecast.** Drag over the wind and wave bars, or choose *Type or paste* for numbers from a spreadsheet, which are rounded up to one decimal. There are four samples to play with. A first visit, *Start over* and choosing a sample set its date to tomorrow. Drawing, typing and pasting leave the date alone, so change it by the chart. A date that's typed is one step for Undo, and it can't be left blank. If you leave one that's unfinished or doesn't exist, a notice gives the date that stands, which is the last real one that the field held.
2. **Choose the boat, the crew's skills and the shift.** *Speed and limits* has each boat's limits for sailing, climbing aboard, lifting, working inside and outside, and leaving. The miles across go with the boat, and each skill aboard has its count.
3. **Read the day.** It has a lane for the boat and for each team, the boat's calls, each team's last chance, and one briefing to copy. Its jobs are marked in the list.
4. **Read the list.** Open a job to see its stages against the bad hours, slide its sailing time, read its last chance to leave, copy a briefing, or mark it *Leave out*. On its stages of work, the red hours include those with no way off. A job that doesn't fit shows where its best attempt gets stuck.
5. **Ask what happens if it's worse.** The slider raises every hour's wind and waves by up to 50%. A job is *fragile* if 10% would rule it out, and *sturdy* if it survives 25%. If the sailing time that's shown gives out sooner than the job, its row says so. The day is graded in the same way, for its jobs in one trip, and if it's fragile the advice adds the best day at +10%.

Jobs can be added, edited and removed, and Undo takes back the changes made since the page was opened, up to 200. Escape asks before it discards a form that's been changed, whether or not it could be saved, but Cancel and a reload don't. What a form won't take stays in its field as it was typed, and Save says why below it.

A turbine's name may have up to 24 characters, a job's 60, a stage's 40 and a boat's 24. A longer one is never cut: it stays in its field, and Save refuses it with a message that gives the limit. Spaces at either end are trimmed and don't count, and a letter with its accents counts as one.

Tabs share what's entered, and each saves only what was changed in it. If two change the same thing, the later save wins, and a job's list of stages counts as one thing. A change in another tab clears this one's Undo.

## The rules

From [the spec](SPEC.md):

- Every stage, including the trip home, stays within its own weather limits for its whole duration.
- A stage that can't be interrupted is never split across a bad hour.
- Making the forecast worse never adds a job to the list.

From the owner's decisions:

- No plan that the page shows has the crew on a turbine in weather in which it couldn't leave, and every job that has a safe plan is listed. No stuck attempt is drawn with the crew working or waiting aboard in such weather either.
- A forecast whose date has passed is never advised on, or copied into a briefing without a warning.
- Every day that's shown is safe: nobody, the boat included, is needed in two places at once, and every team always has a way off.
- No safe day of the candidates saves more.
- With twenty candidates or fewer, making the forecast worse never raises what the day saves.

Where those are silent, these were decided:

- **In the lists, each job is judged as a trip of its own.** Only the day says that several fit into one. A job's own times may not be those that it has in the day, so its briefing says, directly under its heading, that they're for a trip of its own. So does an opened job that shows a plan, if it's in a day of several jobs.
- **The boat stands by.** The crew may wait between stages, or in one that can pause, but the boat's sailing limits hold from departure until it's home.
- A sailing time that doesn't work shows the attempt that gets furthest, which may wait in the boat for a later spell. If it ends because the crew would have no way off, the opened job says so, and from when. Its row does too, unless the stage that it's stuck at had no room anyway.
- A row says "Runs out of shift" if the shift ends before its attempt's next stage could, and the rest of the forecast wouldn't have stopped it. That's when a later *Home by* would make it fit, even with a wait, or when the weather would let the crew go straight on until the forecast ends at midnight.
- A first visit saves the sample desk, so that its date doesn't move on at the next visit. A date's year is only given when it isn't this one.
- The forecast is one day of 24 hours, with one wind speed and one wave height for each. Weather that's exactly at a limit is within it. Plans are in quarter hours, and passages are rounded up. Climbing aboard and leaving take half an hour each.
- A crew can do a job if it has enough people, and each skill is aboard.
- The plan that's shown has the least time at sea. Of those that tie, it's the one that stays furthest inside its limits, going by its closest call in thousandths of the limit. That counts the limits for leaving over the whole stay. So a crew that has to wait anyway may do its waiting first, and the work in a calmer hour. A job's margin is for the job, and reaching it may take another sailing time. A sailing time's margin supposes that the crew moves its stages to suit the weather once it's out.
- A job saves what its fault would cost until the next trip, less what's lost while the turbine is stopped for the transfers and the work. A healthy turbine is taken to average 4 MW, whatever the forecast, so the slider never reorders the list. A job that costs more than it saves is still listed, but isn't recommended.

## What's proved, and what's only tested

The middle column is proved for every backlog, boat, crew, shift and forecast. **The proofs cover the calculations, and not the page.** It's only tested that the page hands them what was entered, and prints and draws their answers correctly. Most proofs also assume that the calculation finishes without an error.

Most of the proved rules are stated in [promises.stet](site/src/promises.stet), [day_promises.stet](site/src/day_promises.stet), [shortlist.stet](site/src/shortlist.stet) and [typed_weather.stet](site/src/typed_weather.stet). What makes a plan safe is in [plan.stet](site/src/plan.stet), and a day in [voyage.stet](site/src/voyage.stet).

| About | Proved | Only tested |
|-|-|-|
| The spec | Its three rules hold of the list. No job is added by the slider, or by any change to the forecast that lowers no hour's wind or waves. | |
| A listed trip | It sails out, climbs aboard, does the work in order, leaves and sails home, inside the shift. Each transfer gets half an hour, and each passage its time at the boat's speed, rounded up. The boat is never out beyond its sailing limits, even while it waits. From the end of the climb to the end of leaving, the weather is always within the limits for leaving. | |
| The lists | If the crew can do a job and any safe plan in quarter hours exists, it's listed. Each job is in exactly one of the three lists, once, and it's *lost* exactly when it would fit without the slider but doesn't with it. | The counts beside the boats and the slider |
| The ranking | The jobs that fit are in order of energy saved, by the sum above, and ties keep the backlog's order. The slider never reorders them. | The order of the other two lists, and rounding to MWh |
| The plan that's shown | No safe plan has less time at sea, and none that ties has more room under its limits, counting those for leaving over the whole stay. | Which is taken if they tie on both, and the hour and activity that are named as the closest call |
| The slider | It raises every hour's wind and waves by its full percentage, and changes nothing else. Rounding up, and stopping at the top of the scale, never move the weather to the other side of a limit. | |
| Margins | A job's margin is the last position of the slider at which it has some safe plan. A sailing time's is the last at which some safe plan sails then. **That needn't be the plan that's shown,** whose own times may give out much sooner, and the same goes for the day. A job is *fragile* if 10% worse rules it out, and *sturdy* if it survives 25%. | When a row shows its warning |
| A safe day | It has up to four jobs, at different turbines, in one trip. Each keeps every rule of a listed trip, its way off included. The boat has time for the estimated hop between any two transfers. The teams that are out never need more technicians than the crew has, or more holders of any one skill, though one person with two skills may be counted twice. That a team has time for its work is checked on every call, as the work is booked. | That names which differ only in capitals are one turbine, and the boat's legs between its calls |
| Which day | The candidates are the first twenty listed jobs that save something and aren't left out. There's a day whenever there's a candidate. No safe day of them saves more, and none that ties has less time at sea. A day of one job has its row's plan. Worse weather never raises what it saves, unless more than twenty jobs could have been candidates in the calmer weather. | The other ties, why there's no day, the note about twenty, and that a day which took a moment to find is only shown if nothing has changed meanwhile |
| The day's margins | Its margin is the last position of the slider at which its jobs fit into one trip, in any order. Its sailing time's is the last at which they do from that time. The grades mean what they do for a job. A fragile day comes with the best one at +10%, if there is one. | The words of the advice, and when the day shows its warning |
| A team's last chance | The team could start leaving at any time from the planned one up to its last chance, and no later. The boat could then fetch the others who are out at the team's planned leaving, in their planned order, and get home. **That leaves out teams that are dropped off later,** whose jobs would be given up. | The time in hand, and the words of the day's briefing |
| An opened job | At its row's sailing time, it has the row's plan. At any time that has a safe plan, it has one that sails then, and the stages that it draws are that plan's. The green times are exactly those. Even at a time that doesn't work, the crew is never shown working or waiting aboard with no way off. Its briefing says, directly under its heading, that its times are for a trip of its own. | The other words of the briefing, the verdict, when the page says that the times aren't the day's, and the red hours |
| The last chance to leave | Having stayed aboard, the crew could start leaving at any time from the planned one up to its last chance, and get home within the limits and the shift. At any later time it couldn't. | The time in hand |
| The date | There's a warning exactly when the forecast has no date, or one before today. The advice is then that warning and nothing else, and a briefing, for a job or the day, begins with it. The date has no say in the list. | Reading today from the device, noticing midnight, what sets the date, and how it's named |
| A job that doesn't fit | If a skill, the crew's size or the shift is blamed, it really falls short. The weather is only blamed when none of them does. If an opened job's attempt is cut short for want of a way off, the weather then really is over the limits for leaving. When an attempt is judged only to run out of shift, and what's left of it would take no longer than until midnight, a shift until midnight has a safe plan that sails then. | Which stuck attempt its row shows, that the crew has a way off in that one, the rest of the rule for "Runs out of shift", and the reason's words |
| A typed or pasted number | Once it's been read, it's taken exactly when it's in range before rounding, and is rounded up to a tenth. An exact tenth is kept. With the slider at 0, rounding never moves the weather to the other side of a limit. Above 0, it may rule out an hour that the number as given would pass. | Reading the text as a number, with its point or comma. Refusals, and that a paste is taken whole and changes only its own cells |
| What's entered | The list is for the desk's backlog, chosen boat, crew, shift and miles across, in its forecast or the line that's being drawn, with the slider applied. A line changes only its own measure, in the hours that it crosses. Adding, editing, marking or removing a job leaves the others alone, and no two jobs share an id. | The pointer, pasting, the forms, saving, Undo, merging two tabs' changes, and that an id is never used again |

No proof is about state.stet, calendar.stet or a view. One test compares the page with the rules over generated choices of sample forecast, boat, slider and sailing time, and others read back figures that were worked out by hand. The owner's cases for the way off, the date, the day, pasted numbers, typing that mustn't be lost, long names and the phone's buttons are page tests. Others try each way of leaving a cell in the sheet, and Escape and a long paste in each text field of each form. The sailing times that work, and their times home, are also compared with a slow model on generated days, and so are the day's energy and time at sea. Another test makes each kind of entry just after a second tab has changed all the others.

A saved desk is checked at run time, as it's read. If a number is out of range, an id is repeated or the chosen boat doesn't exist, the page says that it couldn't be read and shows the sample day.

## The code

The files in site/src are rules, with no vars or views, apart from state.stet, app.stet and calendar.stet, which follows the device's date. [board.stet](site/src/board.stet) leads from the saved desk to the three lists, and [proposal.stet](site/src/proposal.stet) from those to the day, which the code calls a *voyage*. Its search picks sets of jobs in leaders.stet, sailing times in departures.stet, and the order of the boat's calls in call_order.stet. The views and their styles are in site/src/views.

The page uses Stet's look, icons, dialogs, toasts, tooltips and shortcuts, with extra/data_table for the limits and the forecast, extra/sortable for a job's stages, and extra/undo. It leaves these:

- **extra/data_table, for the list of jobs and the day.** Those are timelines which have to line up with the forecast's hours, and sorting them or the boat's calls another way would lose their meaning.
- **widgets/tabs, for the sample forecasts.** They replace the forecast and don't switch between panels, and none is selected once it's been edited.
- **widgets/range_slider, for the shift.** Its ends can meet, and two selects give an exact hour more easily in a narrow column.
