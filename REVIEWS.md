# Reviews

## 2027-01-09, at 9d4fe0c

### What was tried

Everything was tried on the built page, in Chromium.

- **The staging replay.** 300 drawn logs, with 1 to 6 chillers, intervals of 1 to 60 minutes, gaps, outages, isolation and rests of 0 to 480, were compared with a separate model of README.md's rules. The download, energy, unpriced time, starts and warning all agreed. So did those of 74 suggestions, which kept both limits.
- **The alternative.** On 160 more logs, each downloaded change met the load, the outages and the minimum run, and had the model's saving.
- **Settings.** Odd rests and ratings, settings saved before there was a rest, two tabs, reloads and a full browser. Nothing was wrong.
- **Files.** About 50 odd ones: torn, quoted, doubled, reversed, pasted together, and in other encodings and line endings.
- **The largest log,** with six chillers and 530,000 rows. It took 24 s to open, 14 to 18 s to apply a setting and 12 s for a suggestion. That's slower than README.md says, but so was the sample's suggestion here, at 5 s.

No proved rule was broken, and the minimum rest has no bug that I could find.

The logs below use the tickets' marks, with rows 15 minutes apart from 2026-06-01 06:00 and both ratings at 700 kW. A stopped chiller reads `0,15,15,0`, and in `.` both are. In `a`, CH-1 alone reads `30,12,7,120`. In `2`, they read `15,12,7,80` and `15,12,7,90`, and in `H`, `25,12,7,100` and `25,12,7,110`. The *plain day* is `.aaaaaaaa22222222aa.`, which shows 2,828 kWh of cooling, 100 kWh avoidable and 2 starts.

### Bugs, worst first

**1. A second export is read under the first one's headings, even where its own differ.**

- Input: the plain day, and pasted under it the same day from 11:00, with its own heading row. In the second part, CH-2's four columns come before CH-1's, as its headings say.
- Right: 200 kWh avoidable, with CH-1 running for 9 h at an efficiency of 4.75, and CH-2 for 4 h at 3.49. That's what the page shows when the order is the same. A refusal that names the second heading row would do too. The owner does paste exports together, and SPEC.md credits a machine only with what it was seen to do.
- Seen: 160 kWh avoidable, and both chillers ran for 6 h 30 min at 4.41. Each has learned from the other's readings. The only note is "Skipped 1 row with an unreadable time or too few cells, first at line 22", which a good paste gets too.
- Units go the same way. If the second part's headings say `flow (m³/h)`, with 108 and 54 for 30 and 15, the page shows 13.0 MWh of cooling for 5,657 kWh, and 100 kWh avoidable for 200, with no warning.

**2. Undo the suggestion goes too soon, and the engineer's own table is lost with it.**

- Input: on the plain day, replay CH-1, then CH-1 + CH-2 with up at 600 and down at 500. Choose **Suggest a table**, which gives CH-1 alone. Change nothing, and choose **Replay this table**, which is the form's main button.
- Right: Undo is still offered. README.md says that it is "until another is put into use or the page is reloaded", and neither has happened.
- Seen: the button has gone, and only the suggestion is saved, so her table can't be got back.
- It also goes if, after the suggestion, she opens another log and then this one again.

**3. One stray quotation mark refuses the whole log, or loses good rows.**

- Input: the plain day, with `,checked 6" valve` or `,"Low oil" alarm` after its third row.
- Right: the plain day's figures. README.md says "Blanks and remarks past the last heading do no harm."
- Seen: the file isn't opened: "It isn't a CSV file that can be read", with the line's number. One such remark refuses the whole sample year too.
- Input: the plain day with every cell in quotes, and its fifth row torn off as `"2026-06-01 07:00","22","30`.
- Right: that row is left out with a note, as README.md says of a row with too few cells. That gives 2,671 kWh and 15 min of gaps, as it does when the tear falls just after a comma.
- Seen: the file isn't opened, and the message blames line 7, which is sound. The torn one is line 6. The same happens where only the times are quoted, and one is torn.
- Input: the plain day, with `,checked` after its third row, and a ditto mark, `,"`, after its fourth and its twelfth.
- Right: the plain day's figures.
- Seen: nine rows are lost, while the note says "Skipped 1 row". It shows 1,414 kWh, nothing avoidable and 1 start.

**4. A figure such as 1.200,5 isn't read unless some smaller figure has decimals too.** This will be rare.

- Input: the plain day with semicolons, ratings of 7,000 kW, and `300;12;7;1.200,5` for CH-1 in each `a`.
- Right: 17.0 MWh with no gaps, which it shows if the condenser reads `22,5`. README.md gives this form, and says that the first hundred rows show which mark is which. These do.
- Seen: 1,257 kWh, 2 h 30 min of gaps and 1 start, with no note. `1,200.5` between semicolons does the same.

### For the owner to decide

README.md names or allows most of these, but each could mislead someone.

1. **Should the page say when a rest was cut short?** `.aHHaaHHa.` with a rest of 60, and CH-1 + CH-2 as stage 2 (650 and 640), restarts CH-2 after 30 minutes with no warning. On the sample, the suggested table cuts no rest of 30 or 120. It cuts one of 60 to 40 minutes, and 74 of 480, some to 5 minutes. Controls that hold the chiller off would leave the load unmet there.
2. **Should guessed ratings be remembered?** Adding an outage saves them. Open the sample's first week as export.csv, add an outage, and then open the whole year under that name. It keeps the week's guesses and says 93.5 MWh, where the year's own give 103 MWh. A chiller that didn't run in the first file stays at 10 kW. The page still says that they're "guessed from their readings".
3. **Should applying a rest confirm the ratings?** Changing only the rest takes away the warning that they're guessed.
4. **Should a row of units under the headings be read, or refused?** With bare headings such as `CH-1 flow`, and `m³/h` in the next row, that row is skipped and the flows are taken as L/s. The plain day then shows 10.2 MWh of cooling.
5. **Is a quarter of the running time too much to leave unpriced?** With a rest of 30, the sample's suggestion saves 105 MWh, which is more than the headline, and has 657 h unpriced. That includes half of stage 4's time.
6. **Should these settled limits have a warning?** None has one today.
   - A meter that drops to zero for one reading, at a load of 84 kW, adds a start.
   - A flow stuck at 130 L/s for two `a` rows turns the plain day's 2,828 kWh into 3,876.
   - Five hours of five-minute rows, followed by `a.aa.aa.aa.` at 15 minutes, shows gaps and none of the 3 starts.
