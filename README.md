# One Chiller Too Many

A large building is cooled by a few chillers, and automatic controls decide which of them run. The controls often run one too many, or the wrong one. This web page reads the plant's log, works out how efficient each chiller is, and shows the hours when a different combination would have used less electricity. It runs in your browser with no server, so the log never leaves your device.

## Finding the avoidable energy in a log

1. Run `stet run --watch` in this folder, and go to http://127.0.0.1:8080. The page opens on a sample, which is a simulated year at an office tower.
2. Choose **Open your log**, or drop a file on the page. The file is a CSV export like the example below.
3. Under **Plant**, enter each chiller's rating, which is the most cooling that it can give, and choose **Apply**. Until you do, the ratings are guessed. Add any times when a chiller was out for maintenance, too.
4. Read the headline. It says how much less electricity the *alternative* would have used. That's the best way that the page can find to deliver the same cooling with the same chillers.
5. Under **Timeline**, the avoidable energy is shaded in amber. The table "Where the avoidable energy goes" says which chillers ran, and which should have run instead.

### An example

Save this as example.csv, and open it. CH-1 carries the load alone for six hours, on 120 kW. Then CH-2 joins it for three hours, and the same load takes 170 kW.

```csv
Time,Condenser (°C),CH-1 flow (L/s),CH-1 entering (°C),CH-1 leaving (°C),CH-1 power (kW),CH-2 flow (L/s),CH-2 entering (°C),CH-2 leaving (°C),CH-2 power (kW)
2026-06-01 06:00,22,0,15,15,0,0,15,15,0
2026-06-01 07:00,22,30,12,7,120,0,15,15,0
2026-06-01 08:00,22,30,12,7,120,0,15,15,0
2026-06-01 09:00,22,30,12,7,120,0,15,15,0
2026-06-01 10:00,22,30,12,7,120,0,15,15,0
2026-06-01 11:00,22,30,12,7,120,0,15,15,0
2026-06-01 12:00,22,30,12,7,120,0,15,15,0
2026-06-01 13:00,22,15,12,7,80,15,12,7,90
2026-06-01 14:00,22,15,12,7,80,15,12,7,90
2026-06-01 15:00,22,15,12,7,80,15,12,7,90
2026-06-01 16:00,22,0,15,15,0,0,15,15,0
```

You needn't enter anything. The page shows 5,657 kWh of cooling, 1,230 kWh of electricity and 2 starts, and its headline ends with "150 kWh less". That's 50 kW for three hours. The table has one row:

| Fault | What ran | Instead | Mean load | Time | Avoidable |
|-|-|-|-|-|-|
| One too many | CH-1 + CH-2 | CH-1 | 629 kW | 3 h | 150 kWh |

### The other views

- **Timeline** also has every hour as a carpet, and its chart zooms from the year to single starts. Point at a moment to see what else could have run, and why the others couldn't.
- **Chillers** shows each machine's efficiency at each load, and the loads at which it was seen too seldom to tell.
- **Thresholds** finds the loads at which the controls keep starting and stopping a chiller, and lets you try others.
- **Starts** lists every start.
- **Staging** takes a table of which chillers to run at which load, and shows what it would have done. It can suggest one too.

## What's proved, and what's only tested

The page is written in Stet, whose compiler can prove that a rule holds for every input. Once the file has been read, these are proved:

- Wherever the alternative differs from the log, it meets the load, uses no chiller that's out, and keeps each one on for the minimum running time. The page checks this on every call, and it's the check that's proved.
- A chiller is credited with an efficiency only at loads close to those where it was observed, in similar weather.
- Starts are counted exactly, and a gap in the data never counts as one.
- Following a staging table never runs a chiller that's out or cuts a run short, and meets the load wherever the available chillers can.

These are only tested:

- Reading the file, and working out the cooling from its flows and temperatures.
- That the search finds a good alternative, and that a suggested table is a good one.
- The thresholds, the forms, saving the settings, turning the results into kWh and hours, and all that's drawn.

[Proofs and tests in detail](#proofs-and-tests-in-detail) says exactly where each proof stops. Before you act on a figure, read the [limits](#limits) that are in bold.

## Terms

- A **reading** is what the instruments say at one of the log's evenly spaced times, and the **interval** is the time between two of them.
- A **gap** is a reading where too little is known to say what the plant was doing.
- The **load** is the cooling that the plant delivers. A chiller's **efficiency** is its cooling divided by its power.
- An **outage** is a time that you've entered, in which a chiller is **out** and can't be used.
- A chiller's efficiency is **learned** at a load once it has been seen there often enough, in the same weather. Its **curve** is all that has been learned of it.
- A reading is **faulty** if a running chiller's efficiency is outside 0.5 to 25.
- A reading's **baseline** is the power that another combination has to beat. It's the lower of what the meters show, and what the chillers' own curves give.
- A **replay** goes through the log again under other controls. One of its readings is **unpriced** if the page can't say what it would have saved or lost.
- A **threshold** is a pair of combinations that the controls step between as the load rises and falls. Its **setpoints** are the loads *up* and *down* at which they do. It **hunts** if its switches are often **rapid**, which means undone within the minimum running time.

## The rules

### The log file

A log is a CSV file with the time first, and four columns for each of up to six chillers. The condenser's temperature is optional, and stands for the weather.

**Headings.** "Return" and "supply" work in place of "entering" and "leaving". A bare heading means L/s, °C or kW, and m³/h, gpm, °F and W work too. A unit may be in brackets or not. A file is refused if a chiller's column has a unit that the page doesn't know, or has no brackets and a word that might be one.

**Figures.** Semicolons with decimal commas work. Thousands may be marked, as in 1,250.5 or 1.250,5, and smaller figures with decimals in the first hundred rows show which mark is which. If they don't, 1,250 has decimals unless commas separate the cells.

An absurd figure counts as blank. So does a chiller's temperature of 0 °C (32 °F) or below, since plain water would freeze. Its power still counts, unless both temperatures read zero, which is a dropout.

**Times.** Dates have the year first. Times are shown as they're written, or at the first row's offset if they have one. Outages are on that clock too, and where the offsets differ, the file's notes and the outage form name it.

**Spacing.** Rows are evenly spaced, 1 to 60 whole minutes apart, over at most 530,000 intervals. The interval is taken from the commonest time between rows, however many are lost. A logger may wander or drift by seconds. But a file is refused if both the mean and the median time between its rows are more than 5 seconds from a whole number of minutes, which has to be one or more. Gaps and repeated times are left out of both, and the median is weighted by time. The message gives that median.

**Torn rows.** A row with fewer cells than the headings is left out, with a note. So is one that has a time among its figures, where two torn rows have run together. Blanks and remarks past the last heading do no harm, unless they have a stray quotation mark. A number or a time there loses the row, unless most of the file's first hundred rows have that many cells. A time means a date with its time of day, so "seen at 10:30" is just a remark.

**Pasted exports.** Exports may be pasted one under another. A later row that has all four headings of some chiller is a heading row. The file is refused, with that row's line, if its chillers or condenser differ from the first row's, or if any of their columns has another place or unit. A chiller's name has to be spelled the same, but other wording and other ignored columns do no harm. A heading row that fits is counted among the skipped rows. The rows under it need as many cells as it or the first row has, whichever is fewer.

### Settings

**Plant** takes the ratings, the outages and these:

| Setting | At first | What it decides |
|-|-|-|
| Minimum running time | 30 minutes | How long a run has to last |
| Minimum rest | 0 minutes | How long a chiller stays off, only in a staging table's replay |
| Least saving for a change | 10 kWh | What each of the alternative's changes has to be worth |
| Standby power | 10 kW | Whether a chiller is running |
| Cooling while stopped | 100 kW | Whether a meter that reads standby is believed |

They're remembered for each file name, and kept the same in every tab. The last file is opened again after a reload. A chiller is out for every reading that one of its outages touches.

### Running, stopped and unknown

In each reading, a chiller is one of these:

- It's **running** if it draws more than the standby power.
- It's **stopped** if it draws no more than that, while its water is blank or shows no more than "Cooling while stopped". Water lags, so it may show more for 15 minutes, rounded up to whole readings, at either end of a stop.
- Otherwise it's **unknown**. The page says when that's because a meter and its water disagree.

A **start** is a stopped reading followed directly by a running one, so what runs in the first row is no start. A run is **short** if its start and its stop were both seen, with no gap between them, and it lasted less than the minimum running time.

### Gaps and isolated chillers

A chiller that's switched off for maintenance doesn't blank the plant. It's **isolated** in a reading where it's out, its power is unknown, and its water is blank or shows no more than "Cooling while stopped". It then draws nothing and cools nothing, in the log and in every alternative, so totals, savings and thresholds come from the others. For starts and short runs it's still unknown. The running set's change as it goes or comes back is a switch like any other.

A reading is a **gap** in any of these cases:

- No row is within half an interval of its time, or its rows disagree about a chiller's power or cooling. Rows that differ only in the condenser's temperature make no gap.
- A chiller is unknown and isn't isolated, or all of them are unknown.
- A running chiller's cooling is unknown, because its water is blank or its flow meter is stuck. The chiller is still running. A flow meter is taken to be stuck if the cooling is above both that chiller's rating and 25 times its power, and a warning then names the chiller and says for how long.
- The cooling adds up to over a gigawatt.

A gap adds to no load, energy or saving. The alternative changes nothing there, so each chiller does what the log shows for it, and the timeline underlines it accordingly. The alternative has to agree with the log on both sides of a gap, but needn't beside an isolated chiller.

The alternative and a staging table's replay count their starts one chiller at a time, as the log does. On the way into a gap or its own isolation, inside it and on the way out, a chiller starts just when the log starts it. Elsewhere it starts when it's added to the running set.

### Learning a chiller's efficiency

A chiller is **observed** in a reading where it's running, and was in the reading before, at an efficiency from 0.5 to 25. Its observations are sorted into cells that are 2.5% of its rating wide and 3 °C of condenser water deep. A cell needs five, and gives their median efficiency to the loads that they span.

### The alternative

Wherever the alternative differs from the log, its chillers are in service, their ratings cover the load, and each was learned at its share. Chillers share a load in proportion to their ratings. Any run that the alternative makes, changes or touches lasts the minimum time, and it leaves faulty readings alone. Where it keeps to the log, it keeps the log's own short runs, overloads and running during outages.

A reading that runs what the log ran saves nothing. Any other saves its baseline less what the alternative draws. A running chiller draws what its curve gives for its share. A stopped one draws the median of what it drew while stopped, or the standby setting if it never was.

The saving errs low, because it's measured from the baseline, each change has to be worth the least saving, and the search holds every combination for the minimum running time. But the alternative has hindsight, and may start chillers more often than the log did. The page gives both counts.

### Thresholds and short runs

Every short run is in the Thresholds view just once, as one of these:

- It came *from a stopped plant*, if the whole plant was stopped in the reading before it and the reading after. An isolated chiller counts as stopped.
- It began with a rapid switch of a listed threshold.
- It's one of the *other* short runs, as when the lead rotates. Their typical load is the median of the readings just before them, leaving out gaps, and a stopped plant's is 0 kW.

Only a threshold has setpoints and a replay. The chosen threshold and its setpoints outlast a look at another view, but aren't saved.

### A threshold's replay

1. The setpoints call for the larger combination from a load above *up* until one below *down*, and then for the smaller.
2. Where the log ran neither of the two, the replay keeps to the log. When the log comes back to one of the two, the replay sets out from that one.
3. Where the log ran either, the replay takes each step that the setpoints call for, once the last one has been held for the minimum running time. A step is left out only where the rules for an alternative forbid it or its hold, and the replay then keeps to the log. No step can be held through a stop of the plant or a gap. A hold just ends where the log goes on to a third combination.
4. Where the log and the setpoints agree on a step, it's taken even if it can't be held, so long as no run is cut short.
5. Where the rules forbid staying, as when an outage begins, it steps whatever the setpoints say. It does so as late as they allow, and holds that step too if it can, unless the log took it as well.

### The staging table

A table has one to eight stages, each with one or more chillers. Every stage after the first has an *up* and a *down* load, in whole kW from 1 to 100,000. A load may have commas for thousands, but no point. Down is no more than up, and both are higher than in the stage before.

A bad table is refused with its reason and stage, and the last good one stays. The table is remembered as the plant's settings are, and replayed whenever they change. What's being typed outlasts a look at another view, but isn't saved.

**The minimum rest** is a whole number of minutes from 0 to 480. When the replay stops a chiller, for whatever reason, that chiller is *resting* for this long, rounded up to whole readings, from the first reading in which it doesn't run. Time in a gap or an outage counts toward a rest, and the log's own stops begin none. Meeting the load comes before a rest, so rule 6 below can cut one short. That rest is then over, and the chiller's next stop begins a whole new one.

**The replay** begins with nothing running, so what runs in the first row begins its minimum run there. It does this at each reading:

1. Where the log has the plant stopped, the stage is 0, which has no chillers. Otherwise it goes on from its last stage, or from 1. It steps up while the load is above the next stage's up, and down while it's below its own stage's down.
2. It takes the stage's chillers that are available and not resting. One is available unless an outage touches this reading or, if it would have to start, any reading of its minimum run. Each that's unavailable, whether or not it's resting, is replaced by the first available chiller, in the log's order, that's neither resting nor taken.
3. Each that's only resting is then replaced, if it can be, by the first available chiller that ran in the reading before and isn't yet taken, or else by the first that's neither resting nor taken.
4. Chillers that haven't finished their minimum run stay on too, even at stage 0. They weren't yet taken in the rules above.
5. While the ratings don't cover the load, available chillers that aren't resting are added in the log's order.
6. If those fall short, the available ones that are resting are started too, except for any that the load can do without. The last in the log's order is spared first. If they all fall short, a warning says for how long, even where the log ran the same ones.

Through a gap the stage holds, and whatever was running runs on until it's out. Nothing takes its place before the gap ends. That time counts toward a minimum run, and toward no figure.

**Its readings are priced** as the alternative's are, even beside a gap, and losses count. One that runs what the log ran saves nothing, and is never unpriced. Any other is unpriced, and counts neither way, if it's faulty, the ratings fall short, or a chiller wasn't learned at its share.

Times in this view are given to the minute. The chart has the log's running hours, and leaves off a stage that's entered at over twice the heaviest load. **Download the replay** has a row for each stretch with one stage and combination, and none for gaps.

**Suggest a table** puts into use the one that saves most of those it tries, with no more starts than the log, and at most a quarter of the log's running time unpriced. Running time leaves out gaps, and your own table is among those tried. If none saves anything, it says so and changes nothing. **Undo the suggestion** brings back your table and what you'd typed, until a table is next put into use, another log is opened or the page is reloaded.

## Limits

### Files

- The interval isn't a setting, so a log that mostly skips every other row is read at the longer interval, and those gaps aren't seen. And where a logger's interval was changed, the rarer part is mostly left as gaps. No warning names either cause.
- A logger that drifts is read on whole minutes, so now and then there's a gap, which can hide a start. At the worst, 55 or 65 seconds apart, that's one reading in twelve. Only the seconds that are written can be judged, so a 90-second log that has lost them opens with many gaps. And a log of a few rows that wander widely may be refused.
- **A stray quotation mark can refuse the whole file, or lose good rows.** A remark such as `checked 6" valve` refuses it, and so does a row that's torn inside quotes, where the message may name the line after. Two ditto marks lose every row between them, while the note counts only one.
- A figure such as 1.200,5 or 1,200.5 doesn't itself show which mark is which. Unless commas separate the cells, or a figure under 1,000 in the first hundred rows has decimals, it's taken as blank, with no note.
- **A row of units under the headings is skipped, and its units aren't read.** Flows in m³/h are then taken as L/s, and show 3.6 times the cooling.
- **The plant's own totals are taken for another chiller** if they have all four columns, such as "Plant flow". That doubles the cooling and inflates the saving and the starts, with no note, so take them out of the file.
- Only a missing condenser column gets a note. Where it's blank, or isn't between 0 and 48 °C, as with °F under a bare heading, those readings are compared with each other across all weathers. That can add a saving or hide one.
- One row with a stray date, as after a logger's reset, can refuse the file as too long. The message gives the date, but no line.
- A row that's torn inside its last number is read as it stands, so only the water can show that up.
- A pasted export with another separator isn't seen to have a heading row. Its rows are skipped, with a note.

### Instruments

- A start and a stop that both fall between two rows can't be seen.
- A chiller's curve is learned from the whole log, so cleaning its tubes halfway through blurs it.
- Below "Cooling while stopped", or where the water's figures are blank, there's only the meter to go by, so one that drops to zero there looks like a stop and then a start, with no warning. Above it, a plant whose stopped chillers share their neighbors' thermometers shows gaps and a warning until the figure is raised.
- A plant that makes ice, or runs glycol at 0 °C or below, shows gaps. A thermometer that sticks just above freezing is believed.
- A stuck flow meter is caught only where it shows more than both the chiller's rating and 25 times its power. Short of that, it adds to the cooling with no warning.
- Faulty readings are added up with no warning, though nothing is learned or saved there.
- **So one fault can hide most of the saving, and the page doesn't say how much of the log is faulty.** Swapped thermometers or a flow of zero on one chiller do that. One that draws more than the standby setting while it's stopped is taken to be always running, which hides its starts too.

### Saved settings

- **Saved outages move if a later file of the same name begins at another UTC offset,** as a rolling export does after the clocks change. They keep their times of day, on the new clock, and there's no note. An alternative may then run a chiller that's out, so check them.
- **Guessed ratings are saved along with an outage,** and a later file of the same name keeps them, though the page says that they're guessed from its readings. A chiller that didn't run in the first file stays at 10 kW.
- Applying any setting under Plant, even just the rest, confirms the ratings and takes away the warning that they're guessed.

### The alternative and the views

- The fluid is taken to be plain water, and pumps and towers aren't counted.
- The log's beginning isn't a gap. So the alternative may leave out a chiller that started just before the first row, and what it runs in that row is no start.
- Where the log itself runs a chiller during its outage, the page may have no alternative to offer and keep to the log. The outage's row says for how long it ran.
- **A threshold's replay holds its steps, so it shows few rapid switches whatever the setpoints.** On the sample, the very ones that hunt (1,040 and 1,025 kW) give 240 → 3. Compare new setpoints with a replay of today's, and look at the switches and the energy.
- A threshold needs two combinations whose ratings differ. Where they're rated alike or the lead rotates, Thresholds may say that the plant never stepped both up and down, and the hunting shows only as other short runs.
- Starts forgets its filter, sorting and page when you leave it.
- The sums run on the page's own thread. A year of five-minute readings takes a few seconds. The largest log can take half a minute to open, and over half as long to apply a setting. Suggesting a table takes up to about five seconds for the first, and twelve for the second.

### Staging

- A table's replay takes the ratings as given, though guessed ones come from the whole log. It takes the log's gaps and stops as given too, and telling a stop from a dead meter can look 15 minutes ahead.
- The page doesn't count the rests that were cut short for the load, and a suggestion doesn't avoid them. They can be seen in the download. Controls that hold a resting chiller off would leave the load unmet there.
- A suggestion may not be the very best table. And since unpriced time counts neither way, it may favor a stage whose losses can't be priced, so look at each stage's unpriced time. Up to a quarter of the running time may be unpriced, and most of one stage's.
- A table's net energy can be more than the headline's, which holds each combination for the minimum time and asks that each change be worth something.
- **Undo the suggestion also goes, and your own table with it,** if you choose **Replay this table** without changing anything, or open another log and come back.

## Proofs and tests in detail

The proofs begin with a log's rows, as times, powers and cooling, and with the settings. They end with each reading's watts, and with counts of readings and starts. No proof rules out a panic. Whatever isn't called proved here is only tested, and page tests read the figures and the drawings back against a morning that was worked out by hand.

### From the file to the readings

- Proved: a time with no row near it is a gap, as is one whose rows disagree. Any other has its row's power and cooling.
- Proved: no cooling is worked out from a temperature of 0 °C or below.
- Proved: each reading's load, weather, baseline and outages are what the log and the settings give, and so are the gaps, the faulty readings and the isolated chillers. An isolated chiller adds nothing to a reading's load, meters or baseline.
- Proved: no reading's load is more than its running chillers could have given, each by its rating or by 25 times its power. The time that the warning of a stuck flow meter is handed is exact.
- Proved: a change to the settings loses no outage but the one that it removes.
- Proved: the running totals behind the headline and the timeline are sums. Which figures go into them is only tested.
- Only tested: finding the interval, refusing one that isn't whole minutes, and which rows and cells are believed. Tests write damaged files from a drawn plant, and check the starts in many spans and on the page.
- Only tested: that each export's columns go to the chillers that its own headings name, the cooling formula, converting from °F, giving each reading its row's condenser temperature, and guessing a rating.
- Only tested: entering, saving and restoring the settings, and that a chiller that's isolated throughout the log changes no total, saving or threshold.

### Efficiency

- Proved: a chiller's observations are exactly those that the rule gives. Each cell has just those that fall in it, and gives their median if there are five or more.
- Proved: so a load gets credit only if it lies between two observations that are in the same band of weather, and within 2.5% of the rating from it. The credit is no better than an efficiency that this chiller reached there.

### Starts

- Proved: exactly the starts that the rule gives are found, each once. The counts of starts and of short runs are exact for any span of the log, for each chiller and in all.
- Proved: making a chiller's state unknown never adds a start. Nor does a meter that drops out and comes back, if the water shows more than "Cooling while stopped" throughout.
- Proved: an alternative's starts follow the rule for gaps and isolated chillers, and its count is their sum. So one that's the same as the log makes the same number. A chiller that's unknown in one reading never starts in that reading or the next.
- Proved: a chiller's three kinds of short run add up to exactly its short runs.
- Only tested: which kind a short run is, the others' typical load, the timeline's underline, and that a zoomed view asks for the right span.

### The alternative, and a threshold's replay

- Checked on every call: neither the search nor a threshold's replay is proved. Each goes through a check, and it's proved that one that fails it is never shown. That would be an error.
- Proved: the check accepts exactly the alternatives that keep the rules. Their runs last the minimum time whatever really happened inside a gap, and none runs an isolated chiller.
- Proved: the shares of a load add up to it, and none is above its chiller's rating.
- Proved: each reading saves what the rule gives, which is never more than the meters show. An isolated chiller adds nothing to what an alternative draws.
- Only tested: that the shares are in proportion to the ratings, and that the search always has an answer that passes, and a good one. It's compared with brute force on small logs, and its saving with what the sample's machines, and those of drawn plants, would really have saved.
- Only tested, against every allowed plan on small drawn logs: that a threshold's replay always has an answer, leaves out no step that the rules and its hold allow, and takes no other without cause.

### A staging table's replay

- Proved: it has no hindsight. What it runs depends only on the settings, and on the log's gaps, loads and running chillers so far. Guessed ratings and the gaps themselves can depend on later rows, as the limits say.
- Proved: no chiller runs in a reading that its outage touches, even in a gap. Each run lasts the minimum time, or to the end of the log. Where the ratings fall short, every chiller that's left off is unavailable, whatever the minimum rest.
- Proved: a rest is cut short only for the load. The ratings would fall short without that chiller, and every other that's available and not resting is already on.
- Proved: outside gaps, each of a stage's chillers runs unless it's unavailable or resting, and with a rest of 0 none is ever resting.
- Proved: a reading counts either way only if it's neither a gap nor faulty, and each of the replay's chillers was seen within 2.5% of its rating from its share, in the same weather.
- Proved: each stage's time, energy and unpriced time add up just its own readings. The time in the warning is exact, and so are each chiller's starts.
- Proved: exactly the good tables are accepted, and the rule for stepping up and down gives the stage that the setpoints call for.
- Checked on every call: a suggestion saves something and keeps both of its limits. It's proved that one that doesn't is never given.
- Only tested, against a slow model on drawn plants: that the replay takes its stages from that rule, which chillers stand in or are added, that no others run, and what's held through a gap.
- Only tested: that a suggestion is found and is a good one, and that a rest changes no figure outside this view. So are the form, saving the table, the chart and the download.

## Working on the code

    stet test           # runs the tests, some of them in Chromium
    stet prove          # proves the claims
    stet release        # writes the site to site/dist

Stet's pages are experimental. The code is in site/src, where only desk.stet, viewer.stet and the views have any state.

| Where | What's there |
|-|-|
| files/ | Reading and writing CSV. log_file.stet reads a log, and shape.stet judges whether a row is torn. |
| rules/ | What all the rules share. grid.stet finds the interval, log.stet lays the rows out, history.stet says what the plant was doing, and price.stet what another combination would save. study.stet gathers it all. |
| rules/alternative/ | search.stet proposes an alternative, and plan.stet checks it. promises.stet has its claims from end to end. |
| rules/thresholds/ | threshold.stet finds them, short_runs.stet sorts the short runs, and replay.stet follows other setpoints. |
| rules/staging/ | stages.stet has the table, controller.stet follows it, and replay.stet adds that up, with its claims in replay_promises.stet. survey.stet sketches tables for suggestion.stet to try. |
| charts/, views/ | Turning figures into paths, and drawing them. |
| sample/ | The simulated tower. |
| desk.stet, viewer.stet | The open log with its table, and where you're looking. |
| fixture.tests, browsing.tests | The tests' plant, and the steps that page tests share. |

The two files facts.stet and replay_facts.stet say plainly what a log and a replay mean, for the claims to compare the code with. Each replay also has a slow model, in replay_model.tests. They look like the code on purpose, and must never be merged with it, or one slip would change both. Longer proofs are in the proofs/ folders.

The page uses Stet's look, data_table, gestures, uploads, icons, range_slider, dialog, tabs, toasts and tooltips. It leaves out zoomable, which magnifies a fixed picture, because the timeline zooms along one axis and is redrawn in more detail. It leaves out shortcuts, because its only keys belong to whichever chart has the focus. The staging form has checkboxes and not combobox's MultiSelect, since all six chillers fit in a row. It leaves out sortable, because the loads fix the stages' order, and undo, because there's only one step to take back.
