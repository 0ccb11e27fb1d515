# Reviews

## 2027-01-09, at 9d4fe0c

### What was tried

Everything was tried on the built page, in Chromium.

- **The staging replay.** 300 drawn logs, with 1 to 6 chillers, intervals of 1 to 60 minutes, gaps, outages, isolation and rests of 0 to 480, were compared with a separate model of README.md's rules. The download, energy, unpriced time, starts and warning all agreed. So did those of 74 suggestions, which kept both limits.
- **The alternative.** On 160 more logs, each downloaded change met the load, the outages and the minimum run, and had the model's saving.
- **Settings.** Odd rests and ratings, settings saved before there was a rest, two tabs, reloads and a full browser. Nothing was wrong.
- **Files.** About 50 odd ones: torn, quoted, doubled, reversed, pasted together, and in other encodings and line endings.
- **The largest log,** with six chillers and 530,000 rows. It took 24 s to open, 14 to 18 s to apply a setting and 12 s for a suggestion. That's slower than README.md says, but so was the sample's suggestion here, at 5 s.

No proved rule was broken, and the minimum rest has no bug that I could find.

The logs below use the tickets' marks, with rows 15 minutes apart from 2026-06-01 06:00 and both ratings at 700 kW. A stopped chiller reads `0,15,15,0`, and in `.` both are. In `a`, CH-1 alone reads `30,12,7,120`. In `2`, they read `15,12,7,80` and `15,12,7,90`, and in `H`, `25,12,7,100` and `25,12,7,110`. The *plain day* is `.aaaaaaaa22222222aa.`, which shows 2,828 kWh of cooling, 100 kWh avoidable and 2 starts.

### Bugs, worst first

**1. A second export is read under the first one's headings, even where its own differ.**

- Input: the plain day, and pasted under it the same day from 11:00, with its own heading row. In the second part, CH-2's four columns come before CH-1's, as its headings say.
- Right: 200 kWh avoidable, with CH-1 running for 9 h at an efficiency of 4.75, and CH-2 for 4 h at 3.49. That's what the page shows when the order is the same. A refusal that names the second heading row would do too. The owner does paste exports together, and SPEC.md credits a machine only with what it was seen to do.
- Seen: 160 kWh avoidable, and both chillers ran for 6 h 30 min at 4.41. Each has learned from the other's readings. The only note is "Skipped 1 row with an unreadable time or too few cells, first at line 22", which a good paste gets too.
- Units go the same way. If the second part's headings say `flow (m³/h)`, with 108 and 54 for 30 and 15, the page shows 13.0 MWh of cooling for 5,657 kWh, and 100 kWh avoidable for 200, with no warning.

**2. Undo the suggestion goes too soon, and the engineer's own table is lost with it.**

- Input: on the plain day, replay CH-1, then CH-1 + CH-2 with up at 600 and down at 500. Choose **Suggest a table**, which gives CH-1 alone. Change nothing, and choose **Replay this table**, which is the form's main button.
- Right: Undo is still offered. README.md says that it is "until another is put into use or the page is reloaded", and neither has happened.
- Seen: the button has gone, and only the suggestion is saved, so her table can't be got back.
- It also goes if, after the suggestion, she opens another log and then this one again.

**3. One stray quotation mark refuses the whole log, or loses good rows.**

- Input: the plain day, with `,checked 6" valve` or `,"Low oil" alarm` after its third row.
- Right: the plain day's figures. README.md says "Blanks and remarks past the last heading do no harm."
- Seen: the file isn't opened: "It isn't a CSV file that can be read", with the line's number. One such remark refuses the whole sample year too.
- Input: the plain day with every cell in quotes, and its fifth row torn off as `"2026-06-01 07:00","22","30`.
- Right: that row is left out with a note, as README.md says of a row with too few cells. That gives 2,671 kWh and 15 min of gaps, as it does when the tear falls just after a comma.
- Seen: the file isn't opened, and the message blames line 7, which is sound. The torn one is line 6. The same happens where only the times are quoted, and one is torn.
- Input: the plain day, with `,checked` after its third row, and a ditto mark, `,"`, after its fourth and its twelfth.
- Right: the plain day's figures.
- Seen: nine rows are lost, while the note says "Skipped 1 row". It shows 1,414 kWh, nothing avoidable and 1 start.

**4. A figure such as 1.200,5 isn't read unless some smaller figure has decimals too.** This will be rare.

- Input: the plain day with semicolons, ratings of 7,000 kW, and `300;12;7;1.200,5` for CH-1 in each `a`.
- Right: 17.0 MWh with no gaps, which it shows if the condenser reads `22,5`. README.md gives this form, and says that the first hundred rows show which mark is which. These do.
- Seen: 1,257 kWh, 2 h 30 min of gaps and 1 start, with no note. `1,200.5` between semicolons does the same.

### For the owner to decide

README.md names or allows most of these, but each could mislead someone.

1. **Should the page say when a rest was cut short?** `.aHHaaHHa.` with a rest of 60, and CH-1 + CH-2 as stage 2 (650 and 640), restarts CH-2 after 30 minutes with no warning. On the sample, the suggested table cuts no rest of 30 or 120. It cuts one of 60 to 40 minutes, and 74 of 480, some to 5 minutes. Controls that hold the chiller off would leave the load unmet there.
2. **Should guessed ratings be remembered?** Adding an outage saves them. Open the sample's first week as export.csv, add an outage, and then open the whole year under that name. It keeps the week's guesses and says 93.5 MWh, where the year's own give 103 MWh. A chiller that didn't run in the first file stays at 10 kW. The page still says that they're "guessed from their readings".
3. **Should applying a rest confirm the ratings?** Changing only the rest takes away the warning that they're guessed.
4. **Should a row of units under the headings be read, or refused?** With bare headings such as `CH-1 flow`, and `m³/h` in the next row, that row is skipped and the flows are taken as L/s. The plain day then shows 10.2 MWh of cooling.
5. **Is a quarter of the running time too much to leave unpriced?** With a rest of 30, the sample's suggestion saves 105 MWh, which is more than the headline, and has 657 h unpriced. That includes half of stage 4's time.
6. **Should these settled limits have a warning?** None has one today.
   - A meter that drops to zero for one reading, at a load of 84 kW, adds a start.
   - A flow stuck at 130 L/s for two `a` rows turns the plain day's 2,828 kWh into 3,876.
   - Five hours of five-minute rows, followed by `a.aa.aa.aa.` at 15 minutes, shows gaps and none of the 3 starts.

## 2027-01-09, a second look, at 8c778d4

The code is as it was for the review above, so its bugs and questions stand. This one looks at the other views, at faulty instruments and at the log's clock.

### What was tried

Everything was tried on the built page, in Chromium.

- **Timeline, Chillers and Starts.** 429 drawn logs, of 2 to 5,000 rows with gaps and blanks, were zoomed, dragged and clicked at random. The starts, short runs and electricity in 3,891 views agreed with a separate count, as did each chiller's starts. Nothing panicked, there or in 298 replays of a threshold.
- **Thresholds,** with rotating leads, overlapping changeovers and equal ratings. Its replay was compared with the Staging view's.
- **Instruments** that were dead, swapped or logged less often, in small logs and in the sample year.
- **Files and outages.** A file changed or deleted on disk, one opened twice, a dropped folder, a stray date and a change of offset. An outage added twice, and two removed and brought back.
- **Size.** A year of one-minute rows with 43,800 starts opened in 5 s, and each view tried took under a second. No view overflows a phone's width.

No proved rule was broken. The bugs are all in parts that README.md calls only tested.

The logs use the marks, times and ratings of the review above. Also, in `l` CH-1 alone reads `15,12,7,70`, and in `b` CH-2 alone reads `30,12,7,160`. The *sample file* is what **Download the sample year** gives. With its ratings entered (1,400 kW, and 700 for CH-4) and no outages, it shows 7,286 MWh of cooling, 106 MWh avoidable and 1,406 starts.

### Bugs, worst first

**1. A threshold's replay skips steps that its setpoints call for, and can show a saving for a loss.**

- Input: `.ll222222hhhhhhllll`, then `alll` ten times, then `.`. In `h`, the chillers read `7.5,12,7,50` and `7.5,12,7,55`. Under Thresholds, step up above 600 kW and down below 500.
- Right: 22 switches and 135 kWh more. Each `a` is 628.5 kW, so it steps up and holds for 30 minutes. The view says that it keeps to the log only where the load, an outage or an unlearned curve rules a step out, and none does here. The Staging view, with the same setpoints, gives 135 kWh more, nothing unpriced and 11 starts of CH-2.
- Seen: "Switches 2 → 2" and "53 kWh less". All ten steps up are left out, as if the controls knew that each peak would be brief. So setpoints that would cycle a chiller look safe. With `aall` for `alll`, the two views agree.

**2. One thermometer that drops to zero is believed, and earns credit at a load that the chiller never carried.**

- Input: `.zzzzzzzzbbbbbbbb.`, where in `z` CH-1 alone reads `12.5,12,0,60`. Its leaving water is really at 7 °C, a load of 262 kW.
- Right: nothing avoidable, which the page says if that cell is 7 or blank. Plain water doesn't leave a chiller at 0 °C. README.md says that an absurd figure isn't believed, and SPEC.md gives no credit at a load that wasn't observed.
- Seen: "150 kWh less", or 34.1%, by running CH-1 at 629 kW with an efficiency of 10.47. Cooling is 2,514 kWh for 1,781, "with no gaps", and there's no warning.
- In the sample file, set CH-1's leaving temperature to 0 from 1 to 7 April, and leave the ratings guessed. Cooling goes up by 101 MWh, CH-1's rating goes from 1,220 kW to 2,360, and the headline from 103 MWh to 85.3.

**3. Saved outages move by an hour when a later export begins in another season, and the alternative then runs a chiller that's out.**

- Input: `.aaaaaaaa.....bbbbbbbb...` with `+02:00` after each time, and above it one stopped row at `2026-03-28 06:00+01:00`. Open it as export.csv. CH-1 is out for all the `b` rows, so enter that on the page's clock of UTC+01:00, as 08:30 to 10:30 on 1 June. Nothing is avoidable. Now take off the March row, as a rolling export would, and open it under the same name.
- Right: still nothing avoidable. The outage was from 09:30 to 11:30 at +02:00, which is now the page's clock, and SPEC.md says that an alternative respects it. Asking her to check the outages would do too.
- Seen: the outage still reads 08:30 to 10:30. The page says "40 kWh less", by running CH-1 from 10:30 to 11:30, while it's out. There's no note, and nothing now names a clock.

**4. Thresholds finds no hunting where the lead rotates, or where the two combinations are rated alike.**

- Input: three chillers of 700 kW, and rows 5 minutes apart. After a stopped row and one of CH-1 alone, repeat these six times and then stop: 1 + 2, 2, 2 + 3, 3, 3 + 1, 1. One that runs alone reads `30,12,7,120`, and each of a pair reads `20,12,7,90`. That's one threshold that hunts, with the first on going off first.
- Right: a threshold that hunts, or at least a word about its short runs. SPEC.md has her find "switching thresholds that cause rapid starting and stopping". The same loads with CH-1 always leading give "Hunts", with 35 of 36 switches rapid.
- Seen: all 19 starts are short, and Thresholds says only "The plant never stepped both up and down between the same two combinations."
- `.aababababababaa.` gets that sentence too, with 11 short runs between just two combinations. With CH-2 rated 701 kW, it says "Hunts".

**5. Evenly spaced rows lose many of their starts unless the interval is whole minutes.** This will be rare.

- Input: the sample file, with its rows timed 90 seconds apart.
- Right: 1,406 starts, as it shows at 60 or 120 seconds, or a refusal that says why. README.md asks only for rows "evenly spaced, 1 to 60 minutes apart".
- Seen: 368 starts, 775 h of gaps and nothing avoidable. The note blames "22,744 times with rows that disagree", though no two rows share a time. At 7½ minutes it shows 1,129 starts.

### For the owner to decide

1. **Should the page say how much of the log is faulty?** README.md says that it gives no warning, but one fault can hide most of the answer.
   - With CH-2's two temperatures swapped in the sample file, or its flow at 0, the page shows 5,364 MWh of cooling and 13.1 MWh avoidable.
   - If CH-2 draws 12 kW while stopped, it's taken to be always running. That gives 1,011 starts and 68.7 MWh.
2. **Should it say when the condenser's column is there, but can't be used?** Readings with no temperature are compared across all weathers, and only a missing column gets the note.
   - Take `.cccccccc.bbbbbbbb.`, where in `c` CH-1 alone reads `30,12,7,90`. With the condenser at 15 °C for ten rows and then 30 °C, nothing is avoidable. With it blank, or in °F under a bare `Condenser`, the page says 105 kWh.
   - With the condenser given only on the hour, the sample file shows 68.3 MWh.
3. **Should the plant's own totals be taken for a chiller?** Add `Plant flow (L/s)`, `Plant return (°C)`, `Plant supply (°C)` and `Plant power (kW)` to the sample file. It shows 14,571 MWh of cooling, 200 MWh avoidable and 1,632 starts, with no note. The costliest habit is "CH-4 + Plant".
4. **Should a threshold's replay also show today's setpoints?** The sample's hunting is at 1,040 and 1,025 kW. Trying those very figures gives "Rapid switches 240 → 40", so most of the cure that it shows for new setpoints comes from the replay's own rules.
5. **Should one stray date refuse a year?** A row of the sample file that's dated 2000-01-01, as after a logger's reset, does. The message gives the date, but no line.
6. **Should Starts keep its place?** Filter it to "Too short", go to page 3, look at a start and come back. The filter and the page have gone, as has any sorting, so going through the sample's 198 means setting them each time.
