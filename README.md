# One Chiller Too Many

A web page that reads a cooling plant's log, learns each chiller's efficiency at part load, and marks the hours when a different combination would have used less electricity. It runs in the browser with no server, and the log never leaves the device. It's written in Stet, whose pages are experimental.

    stet run --watch    # serves it at http://127.0.0.1:8080
    stet test           # runs the tests, some of them in Chromium
    stet prove          # proves the claims
    stet release        # writes the site to site/dist

## Using it

It opens on a simulated year at an office tower. Choose **Open your log**, or drop a file on the page, to see your own.

- **Timeline** has every hour as a carpet, and a chart that zooms from the year to single starts, with the avoidable energy in amber. Point at a reading to see what else could have run, and why the rest couldn't.
- **Chillers** shows what was learned about each machine, and the loads at which nothing was.
- **Thresholds** finds the loads at which the sequence hunts between two combinations, and replays the log with other setpoints. It also counts each chiller's short runs that had the whole plant stopped in the reading before and the reading after, where an isolated chiller counts as stopped. Its *other* short runs are those that are left and didn't begin with a rapid switch of a listed threshold, as when the lead rotates. Their typical load is the median of the readings just before them, leaving out gaps, and a stopped plant's is 0 kW. Neither kind has setpoints or a replay. The chosen threshold and its setpoints outlast a look at another view, but aren't saved.
- **Starts** lists every start.
- **Staging** takes a table that could be set in the controls, and shows what it would have done. It can suggest one too. See "The staging table" below.
- **Plant** takes the ratings, the outages, the minimum running time, the minimum rest and what counts as stopped. These are remembered for each file name and kept the same in every tab, and the last file is opened again after a reload.

A log is a CSV file with the time first, and four columns for each of up to six chillers:

    Time,Condenser (°C),CH-1 flow (L/s),CH-1 entering (°C),CH-1 leaving (°C),CH-1 power (kW)
    2026-07-14 09:30,27.4,55.7,11.2,6.5,176.3

Rows are evenly spaced, 1 to 60 whole minutes apart, over at most 530,000 intervals. The condenser column is optional. "Return" and "supply" work as headings, and so do m³/h, gpm, °F, W and semicolons with decimal commas. A unit may be in brackets or not. A file is refused if a chiller's column has a unit that the page doesn't know, or has no brackets and a word that might be one. Thousands may be marked, as in 1,250.5 or 1.250,5, and smaller figures with decimals in the first hundred rows show which mark is which. If they don't, 1,250 has decimals unless commas separate the cells. Dates have the year first. Times are shown as they're written, or at the first row's offset if they have one. Outages are on that clock too, and where the offsets differ, the file's notes and the outage form name it.

A logger may wander or drift by seconds. **A file is refused if both the mean and the median step between its rows are more than 5 seconds from a whole number of minutes,** which has to be one or more. Gaps and repeated times are left out, and the median is weighted by time. The message gives that median.

A row with fewer cells than the headings is left out, with a note. So is one that has a time among its figures, where two torn rows have run together. Blanks and remarks past the last heading do no harm, unless they have a stray quotation mark (see Limits). A number or a time there loses the row, unless most of the file's first hundred rows have that many cells. A time means a date with its time of day, so "seen at 10:30" is just a remark.

Exports may be pasted one under another. A later row that has all four headings of some chiller is a heading row. The file is refused, with that row's line, if its chillers or condenser differ from the first row's, or if any of their columns has another place or unit. A chiller's name has to be spelled the same, but other wording and other ignored columns do no harm. A heading row that fits is counted among the skipped rows, and the rows under it need as many cells as it or the first row has, whichever is fewer.

## A threshold's replay

1. The setpoints call for the larger combination from a load above *up* until one below *down*, and then for the smaller.
2. Where the log ran neither of the two, the replay keeps to the log. When the log comes back to one of the two, the replay sets out from that one.
3. Where the log ran either, the replay takes each step that the setpoints call for, once the last one has been held for the minimum running time. A step is left out only where the rules for an alternative forbid it or its hold, and the replay then keeps to the log. No step can be held through a stop of the plant or a gap. A hold just ends where the log goes on to a third combination.
4. Where the log and the setpoints agree on a step, it's taken even if it can't be held, so long as no run is cut short.
5. Where the rules forbid staying, as when an outage begins, it steps whatever the setpoints say. It does so as late as they allow, and holds that step too if it can, unless the log took it as well.

## The staging table

A table has one to eight stages, each with one or more chillers. Every stage after the first has an *up* and a *down* load, in whole kW from 1 to 100,000. Down is no more than up, and both are higher than in the stage before. A bad table is refused with its reason and stage, and the last good one stays. It's remembered as the plant's settings are, and replayed whenever they change. A load may have commas for thousands, but no point. What's being typed outlasts a look at another view, but isn't saved.

The replay begins with nothing running, and does this at each reading:

1. Where the log has the plant stopped, the stage is 0, which has no chillers. Otherwise it goes on from its last stage, or from 1. It steps up while the load is above the next stage's up, and down while it's below its own stage's down.
2. It takes the stage's chillers that are available and not resting. One is available unless an outage touches this reading or, if it would have to start, any reading of its minimum run. Each that's unavailable, whether or not it's resting, is replaced by the first available chiller, in the log's order, that's neither resting nor taken.
3. Each that's only resting is then replaced, if it can be, by the first available chiller that ran in the reading before and isn't yet taken, or else by the first that's neither resting nor taken.
4. Chillers that haven't finished their minimum run stay on too, even at stage 0. They weren't yet taken in the steps above.
5. While the ratings don't cover the load, available chillers that aren't resting are added in the log's order.
6. If those fall short, the available ones that are resting are started too, except for any that the load can do without. The last in the log's order is spared first. If they all fall short, a warning says for how long, even where the log ran the same ones.

**Minimum rest**, under Plant, is a whole number of minutes from 0 to 480, and is 0 unless you change it. It's only for this view. When the replay stops a chiller, for whatever reason, that chiller rests for this long, rounded up to whole readings, from the first reading in which it doesn't run. Time in a gap or an outage counts toward it, and the log's own stops begin none. **Meeting the load comes before a rest,** so step 6 can cut one short. That rest is then over, and the chiller's next stop begins a whole new one.

Through a gap the stage holds, and whatever was running runs on until it's out. Nothing takes its place before the gap ends. That time counts toward a minimum run, and toward no figure. Into, inside and out of a gap or its own isolation, a chiller is counted as starting just when the log starts it. As in the log, what runs in the first row is no start, though its minimum run begins there.

A reading that runs what the log ran saves nothing, and is never unpriced. Any other is priced as an alternative's is, even beside a gap, and losses count. But it's *unpriced*, and counts neither way, if the reading is faulty, the ratings fall short, or a chiller wasn't learned at its share.

Times in this view are given to the minute. The chart has the log's running hours, and leaves off a stage that's entered at over twice the heaviest load.

**Download the replay** has a row for each stretch with one stage and combination, and none for gaps.

**Suggest a table** puts into use the one that saves most of those it tries, with no more starts than the log, and at most a quarter of the log's running time unpriced. Running time leaves out gaps. Your own table is among those tried. **Undo the suggestion** brings back that table and what you'd typed, until a table is next put into use, another log is opened or the page is reloaded. If none saves anything, it says so and changes nothing.

## Limits

### Reading a file

- The interval isn't a setting. It's taken from the commonest step between rows, however many are lost. So a log that mostly skips every other row is read at the longer interval, and those gaps aren't seen. And where a logger's interval was changed, the rarer part is mostly left as gaps. No warning names either cause.
- A logger that drifts is read on whole minutes, so now and then there's a gap, which can hide a start. At the worst, 55 or 65 seconds apart, that's one reading in twelve. Only the seconds that are written can be judged, so a 90-second log that has lost them opens with many gaps. And a log of a few rows that wander widely may be refused.
- **A stray quotation mark can refuse the whole file, or lose good rows.** A remark such as `checked 6" valve` refuses it, and so does a row that's torn inside quotes, where the message may name the line after. Two ditto marks lose every row between them, while the note counts only one.
- A figure such as 1.200,5 or 1,200.5 doesn't itself show which mark is which. Unless commas separate the cells, or a figure under 1,000 in the first hundred rows has decimals, it's taken as blank, with no note.
- **A row of units under the headings is skipped, and its units aren't read.** A bare heading means L/s, °C or kW, so flows in m³/h then show 3.6 times the cooling.
- **The plant's own totals are taken for another chiller** if they have all four columns, such as "Plant flow". That doubles the cooling and inflates the saving and the starts, with no note, so take them out of the file.
- Only a missing condenser column gets a note. Where it's blank, or isn't between 0 and 48 °C, as with °F under a bare heading, those readings are compared with each other across all weathers. That can add a saving or hide one.
- One row with a stray date, as after a logger's reset, can refuse the file as too long. The message gives the date, but no line.
- A pasted export with another separator isn't seen to have a heading row. Its rows are skipped, with a note.

### Instruments

- "Cooling while stopped" is 100 kW unless you change it. Below it, or where the water's figures are blank, there's only the meter to go by, so one that drops to zero there looks like a stop and then a start, with no warning. Above it, a plant whose stopped chillers share their neighbors' thermometers shows gaps and a warning until the figure is raised.
- Plain water would freeze, so a chiller's entering or leaving temperature of 0 °C (32 °F) or below counts as blank. Its power still counts, unless both temperatures read zero, which is a dropout. So a plant that makes ice or runs glycol that cold shows gaps, and a thermometer that sticks just above freezing is believed.
- A stuck flow meter is caught only where it shows more than both the chiller's rating and 25 times its power. Other faulty readings are added up with no warning, though nothing is learned or saved there.
- **So one fault can hide most of the saving, and the page doesn't say how much of the log is faulty.** Swapped thermometers or a flow of zero on one chiller do that. One that draws more than the standby setting while it's stopped is taken to be always running, which hides its starts too.

### Settings

- **Saved outages move if a later file of the same name begins at another UTC offset,** as a rolling export does after the clocks change. They keep their times of day, on the new clock, and there's no note. An alternative may then run a chiller that's out, so check them.
- **Guessed ratings are saved along with an outage,** and a later file of the same name keeps them, though the page says that they're guessed from its readings. A chiller that didn't run in the first file stays at 10 kW.
- Applying any setting under Plant, even just the rest, confirms the ratings and takes away the warning that they're guessed.

### The alternative and the views

- The log's beginning isn't a gap. So the alternative may leave out a chiller that started just before the first row, and what it runs in that row is no start.
- Where the log itself runs a chiller during its outage, the page may have no alternative to offer and keep to the log. The outage's row says for how long it ran.
- **A threshold's replay holds its steps, so it shows few rapid switches whatever the setpoints.** On the sample, the very ones that hunt (1,040 and 1,025 kW) give 240 → 3. Compare new setpoints with a replay of today's, and look at the switches and the energy.
- A threshold needs two combinations whose ratings differ. Where they're rated alike or the lead rotates, Thresholds may say that the plant never stepped both up and down, and the hunting shows only as other short runs.
- Starts forgets its filter, sorting and page when you leave it.

### Staging

- A table's replay takes the ratings as given, though guessed ones come from the whole log. It takes the log's gaps and stops as given too, and telling a stop from a dead meter can look 15 minutes ahead.
- The page doesn't count the rests that were cut short for the load, and a suggestion doesn't avoid them. They can be seen in the download. Controls that hold a resting chiller off would leave the load unmet there.
- A suggestion may not be the very best table. And since unpriced time counts neither way, it may favor a stage whose losses can't be priced, so look at each stage's unpriced time. Up to a quarter of the running time may be unpriced, and most of one stage's.
- A table's net energy can be more than the headline's, which holds each combination for the minimum time and asks that each change be worth something.
- **Undo the suggestion also goes, and your own table with it,** if you choose **Replay this table** without changing anything, or open another log and come back.

## The rules that it keeps

The proofs begin with a log's rows, as times, powers and cooling, and with the settings. They end with each reading's watts and with counts of readings and starts. Reading the file comes before them, and is only tested, but for the limit on freezing water. So is what comes after: turning watts and readings into kWh and hours, and drawing them. No proof rules out a panic.

A reading is *faulty* if a running chiller's efficiency is outside 0.5 to 25. Its *baseline* is what an alternative has to beat: the lower of the meters and what the chillers' own curves give.

**An alternative meets the load, and respects outages and the minimum running time.** Wherever it differs from the log, its chillers are in service and their ratings cover the load. Any run that it makes, changes or touches lasts the minimum time, and it agrees with the log on both sides of a gap.

- Proved: each reading's load, weather, baseline and outages are what the log and the settings give, and so are the gaps and the faulty readings. A chiller is out for every reading that an outage touches, and a change to the settings loses no outage but the one that it removes.
- Proved: every alternative goes through a check, which accepts exactly those that keep this rule and the next, and leave faulty readings alone. An alternative's runs last the minimum time whatever really happened inside a gap. But where it keeps to the log, it keeps the log's own short runs, overloads and running during outages.
- Proved: the shares of a load add up to it, and none is above its chiller's rating.
- Proved: a reading that's left as it was saves nothing. Any other saves its baseline less what the alternative draws, and never more than the meters show. A running chiller draws what its curve gives for its share, a stopped one its standby, and an isolated one (see below) nothing. A chiller's standby is the median of what it drew while stopped, or the standby setting if it never was.
- Checked on every call: the search for an alternative isn't proved, and nor is a threshold's replay. Both go through that check, and it's proved that one that fails it is never shown. It would be an error.
- Only tested, against every allowed plan on small drawn logs: that a threshold's replay always has an answer, leaves out no step that the rules and its hold allow, and takes no other without cause.
- Only tested: that the search always has an answer that passes, and a good one, and that the shares are in proportion to the ratings. So are entering, saving and restoring the settings.

**A chiller is never credited with efficiency at a load where it wasn't observed.** Its readings are sorted into cells that are 2.5% of its rating wide and 3 °C of condenser water deep. A cell needs five readings, and gives their median efficiency.

- Proved: a chiller's observations are exactly its own readings where it was running, and had been in the reading before, at an efficiency from 0.5 to 25. Each cell has just the observations that fall in it, and gives their median efficiency to the loads that they span, if there are five or more.
- Proved: so a load gets credit only if it lies between two observations that are in the same band of weather and within 2.5% of the rating from it. The credit is no better than an efficiency that this chiller reached there.
- Proved: no cooling is worked out from a temperature of 0 °C or below.
- Only tested, on drawn files: that each export's columns go to the chillers that its own headings name.
- Only tested: the cooling formula, converting from °F, giving each reading its row's condenser temperature, and guessing a rating.

**Starts are counted exactly, and a gap never counts as one.** A start is a stopped reading followed directly by a running one. Running means drawing more than the standby power. Stopped means drawing no more than that, while the water shows no more than the "Cooling while stopped" setting, or is blank. Water lags, so it may show more for 15 minutes (rounded up to whole readings) at either end of a stop. Anything else is unknown, and the page says when a meter and its water disagree. A run is short if its start and its stop were both seen, with no gap between them, and it lasted less than the minimum time.

- Proved: exactly those starts are found, each once. The counts of starts and of short runs are exact for any span of the log, for each chiller and in all.
- Proved: making a chiller's state unknown never adds a start. Nor does a meter that drops out and comes back, if the water shows more than "Cooling while stopped" throughout.
- Proved: a time with no row within half an interval of it is a gap, as is one whose rows disagree about a chiller's power or cooling. Any other has its row's power and cooling. Rows that differ only in the condenser's temperature make no gap.
- Only tested: finding the interval, refusing one that isn't whole minutes, and which rows and cells are believed. A row that has lost cells isn't, nor a blank or absurd figure, nor a chiller whose temperatures are both zero. One that's torn inside its last number is read as it stands, so only the water can show that up. Tests write files with such damage from a drawn plant, and check the counts in many spans and on the page. That a zoomed view asks for the right span is tested by examples.

**The alternative's starts are counted as the log's are, one chiller at a time.** The plant's data has a gap wherever a chiller that isn't isolated (see below) is unknown, or they all are, or a running chiller's cooling is unknown, or the cooling adds up to over a gigawatt. The alternative changes nothing there, so each chiller does what the log shows for it: running, stopped or unknown. The timeline underlines it accordingly.

- Proved: an alternative that's the same as the log makes the same number of starts. On the way into a gap or its own isolation, inside it and on the way out, any alternative starts a chiller just when the log does, and elsewhere just when it adds that chiller to the running set. A chiller that's unknown in one reading never starts in that reading or the next. The alternative's count is the sum of those starts.
- Only tested: the underline.

**A chiller that's switched off for maintenance doesn't blank the plant.** In a reading that one of its outages touches, a chiller is *isolated* if its power is unknown and its water is blank or shows no more than "Cooling while stopped". It draws nothing and cools nothing, in the log and in every alternative, so totals, savings and thresholds come from the others. For starts and short runs it's still unknown. It's no gap, so the alternative needn't meet the log beside it, and the running set's change as it goes or comes back is a switch like any other.

- Proved: exactly those chillers are isolated, they make no gap unless every chiller is unknown, and they add nothing to a reading's load, meters or baseline, or to what an alternative draws. No alternative runs one. It has no start while it's isolated, or if it comes back already running.
- Only tested: that one that's isolated throughout the log changes no total, saving or threshold.

**A stuck flow meter doesn't inflate the totals.** A running chiller's cooling is unknown if it's both above that chiller's rating and more than 25 times its power. That reading is a gap, as it is when the flow is blank, and the chiller is still running. A warning names it, and says for how long.

- Proved: every such reading is a gap, and the time that the warning is handed is exact. So no reading's load is more than its running chillers could have given, each by its rating or by 25 times its power.

**A table's replay has no hindsight. It never runs a chiller that's out or cuts a run short, meets the load wherever the available chillers can, and claims no saving where a chiller wasn't observed.**

- Proved: what the replay runs depends only on the settings, and on the log's gaps, loads and running chillers so far. Guessed ratings and the gaps themselves can depend on later rows, as Limits says.
- Proved: no chiller runs in a reading that its outage touches, even in a gap. Each run lasts the minimum time, or to the end of the log. Where the ratings fall short, every chiller that's left off is unavailable, whatever the minimum rest.
- Proved: a rest is cut short only for the load. The ratings would fall short without that chiller, and every other that's available and not resting is already on.
- Proved: outside gaps, each of a stage's chillers runs unless it's unavailable or resting, and with a rest of 0 none is ever resting.
- Proved: a reading counts either way only if it's neither a gap nor faulty, and each of the replay's chillers was seen near its share, in the same weather. Near means within 2.5% of its rating.
- Proved: each stage's time, energy and unpriced time add up just its own readings. The time in the warning is exact, and so are each chiller's starts, which at a gap or its own isolation are the log's.
- Proved: exactly the good tables are accepted, and the rule for stepping up and down gives the stage that the setpoints call for.
- Checked on every call: a suggestion saves something and keeps both limits. It's proved that one that doesn't is never given.
- Only tested, against a slow model on drawn plants: that the replay takes its stages from that rule, which chillers stand in or are added, that no others run, and what's held through a gap.
- Only tested: that a suggestion is found and is a good one, and that a rest changes no figure outside this view. So are the form, saving the table, the chart and the download.

**Every short run is in Thresholds just once:** begun by a rapid switch, from a stopped plant, or among the others.

- Proved: a chiller's three counts add up to exactly its short runs.
- Only tested, on drawn logs: which of the three a run is, the others' typical load, and what the view shows of them.

The running totals behind the headline and the timeline are proved to be sums. Everything else is only tested, including which figures go into those totals, the thresholds, the habits and all that's drawn. Page tests read the figures and the drawings back against a morning that was worked out by hand. The search is compared with brute force on small logs, and the saving with what the sample's machines, and those of drawn plants, would really have saved.

## What the figures assume

- The saving errs low. It's measured from the lower of the meters and the chillers' own curves, each change has to be worth 10 kWh unless you say otherwise, and the search holds every combination for the minimum running time.
- The alternative has hindsight, and may start chillers more often than the log did. The page gives both counts.
- Chillers share a load in proportion to their ratings, which are guessed until you enter them. The fluid is plain water, and pumps and towers aren't counted.
- A chiller's curve is learned from the whole log, so cleaning its tubes halfway through blurs it.
- A start and a stop that both fall between two rows can't be seen.
- The sums run on the page's own thread. A year of five-minute readings takes a few seconds. The largest log can take half a minute to open, and over half as long to apply a setting. Suggesting a table takes up to about five seconds and twelve.

## The code

In site/src, rules/ has the rules and their claims, files/ reads and writes CSV, charts/ turns figures into paths, and sample/ simulates the tower. None of those has any state. In rules/, facts.stet says plainly what a log means, for the claims to compare the code with, promises.stet has the rules for an alternative from end to end, and proofs/ has the longer steps. stepping.stet follows a threshold's setpoints. A table is in staging.stet, controller.stet follows it and replay.stet prices that, with replay_facts.stet and replay_promises.stet for their claims. survey.stet sketches tables for suggestion.stet to try. desk.stet holds the open log and its table, viewer.stet holds where you're looking, and views/ draws them.

The page uses Stet's look, data_table, gestures, uploads, icons, range_slider, dialog, tabs, toasts and tooltips. It leaves out zoomable, which magnifies a fixed picture, because the timeline zooms along one axis and is redrawn in more detail. It leaves out shortcuts, because its only keys belong to whichever chart has the focus. The staging form has checkboxes and not combobox's MultiSelect, since all six chillers fit in a row. It leaves out sortable, because the loads fix the stages' order, and undo, because there's only one step to take back.
