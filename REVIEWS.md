# Reviews

## 9 January 2027, after "Let me ignore a status"

I read all the code, and tried the built page in Chromium.

- **The proved rules held** on six random logs of 2,500 rows, full of ties and ignored notes: outcomes,
  days, uncertain order, quick cases, path groups, the tables' sums, and Count again.
- **Ignoring held.** On 60,000 small logs with ties, dates alone and offsets, ignoring Note gave the
  same columns, route and paths as deleting its rows. Only the merge hints differed, in 480 of them.
- **No step took over 5 seconds** with 100,000 rows and 77 statuses. 29,000 cases with a date of
  9999-12-31 didn't break the page.
- I also tried odd headers, quotes and times, a log pasted twice, full storage, two tabs, a stale
  filter, and a phone's screen.

Below, a number after a status is a day of March 2026.

### Bugs, worst first

**1. "Date received" is taken for the event's time, so every closed case is quick.**

- Input: the header `Case,Status,Status date,Date received`, and 400 rows, newest first. For n from 1
  to 200, let D be January's day `n mod 28 + 1`. First come all the rows `n,Decision,2026-03-31,D`, and
  then all the rows `n,Intake,D,D`. Build the board.
- Right: 0 quick, a median of 76 days and none uncertain. "Date received" never changes within a
  case, so it can't be the time of its events.
- Seen: 200 quick, a median of 0 and 200 uncertain. A lifelike half year of 5,451 cases, with dates
  alone and newest first, gave 4,412 quick where 106 were.
- The dialog's Time list shows the guess, and changing it gives the right figures. But nothing warns,
  and its summary is green.

**2. "Review the log" can replace a saved log with another, and doesn't say so.**

- Input: build a log. Press "Review the log", then "Choose a file", pick another month's export, and
  build. Or leave that dialog open, build a newer log in a second tab, and then build in the first.
- Right: the warning that "Paste a log" gives. README.md says that the dialog for another log says
  that building replaces the saved one.
- Seen: no warning either way. The saved log is gone, with any rows that were mended there, and Undo
  is disabled. The second tab goes back to the older log.

**3. The provider, the complaint's type or the officer is taken for the case number.**

- Input: the header `No,Status,Time,Provider`. Case 1 has Intake 1, Sent 2, Decision 5, and case 2
  has Intake 6, Sent 7, Decision 9. Every row's provider is Vela.
- Right: 2 cases, both on the route, and no detour.
- Seen: 1 case, "Vela", with 0% kept and an invented loop of 3 days. The same rows do that under
  `Reference,Status,Time,Complaint type` and `ID,Status,Time,Phone number`. With
  `Case officer,Case number,Status,Time`, it takes the officer.
- Here too the dialog shows the guess, and she can change it. It's easier to notice than bug 1, since
  the summary has too few cases.

### For the owner to decide

I saw each of these, with the route drawn as Intake, Sent, Decision. README.md names the gaps behind
most of them, so they may be deliberate.

1. **Should an ignored note with no readable time still count against its case?** Intake 1, Sent 2,
   Decision 8 and a Note with a blank time is "Probably closed", and not quick, with "1 row left out".
   The ticket says that ignored rows aren't listed as left out.
2. **Should an ignored row add detour days to other cases?** A is open in Info from the 5th, and the
   last row that counts is on the 8th. One ignored note on another case, dated 8 August, gives A 156
   detour days in place of 3. Nothing warns of a gap under six months.
3. **Should a case's days begin at an ignored row?** Note on 10 January, then Intake 1, Sent 2,
   Decision 8, lasts 7 days and is quick, though it was in the log for 57. A case with only ignored
   rows counts as open. README.md asks about both.
4. **Can a reopened case be quick when its row isn't matched?** After Intake 1, Sent 2, Decision 8,
   take Reopened 9. With no case number, that row is listed as left out, and the case stays quick.
   With an invisible direction mark (U+200E) after the number, it makes a second case that looks the
   same. The first stays quick, and nothing warns.
5. **Should mixed zones be warned of?** Intake 1 and Sent 2 are at `09:00+11:00`, Decision is at
   `2026-03-05 15:00` with no zone, and Reopened is on `2026-03-05`. Reopened goes first, and the case
   is Closed, Certain and quick. README.md's Limits mention only a false detour.
6. **May a date alone add a detour to a case that has one?** Intake 1, Sent 2, Info 3, Info 5, Sent 5
   at 09:00, Decision 5 at 15:00 could be one loop. It also gets a side trip to Info, marked as
   uncertain, and is only "Probably closed".
7. **Should a doubtful clock be warned of?** If an export pads a date alone with 00:00, then Sent 2 at
   10:00 and Decision 2 at 00:00 leave the case open on a detour, in certain order. A field "Handling
   time" with 00:45 and 00:05 is guessed to be the time of day, and put Sent before that day's Intake.
8. **Should a large log's decisions outlast a reload?** 100,000 rows of five fields (5.6 MB) can't be
   saved, and the page says so. After a reload, her route and ignored columns are still stored. But
   opening the log again erases them, with no offer to keep them.
