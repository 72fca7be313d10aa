# Reviews

## 9 January 2027, after "Let me ignore a status"

I read all the code, and tried the built page in Chromium.

- **The proved rules held** on six random logs of 2,500 rows, full of ties and ignored notes: outcomes,
  days, uncertain order, quick cases, path groups, the tables' sums, and Count again.
- **Ignoring held.** On 60,000 small logs with ties, dates alone and offsets, ignoring Note gave the
  same columns, route and paths as deleting its rows. Only the merge hints differed, in 480 of them.
- **No step took over 5 seconds** with 100,000 rows and 77 statuses. 29,000 cases with a date of
  9999-12-31 didn't break the page.
- I also tried odd headers, quotes and times, a log pasted twice, full storage, two tabs, a stale
  filter, and a phone's screen.

Below, a number after a status is a day of March 2026.

### Bugs, worst first

**1. "Date received" is taken for the event's time, so every closed case is quick.**

- Input: the header `Case,Status,Status date,Date received`, and 400 rows, newest first. For n from 1
  to 200, let D be January's day `n mod 28 + 1`. First come all the rows `n,Decision,2026-03-31,D`, and
  then all the rows `n,Intake,D,D`. Build the board.
- Right: 0 quick, a median of 76 days and none uncertain. "Date received" never changes within a
  case, so it can't be the time of its events.
- Seen: 200 quick, a median of 0 and 200 uncertain. A lifelike half year of 5,451 cases, with dates
  alone and newest first, gave 4,412 quick where 106 were.
- The dialog's Time list shows the guess, and changing it gives the right figures. But nothing warns,
  and its summary is green.

**2. "Review the log" can replace a saved log with another, and doesn't say so.**

- Input: build a log. Press "Review the log", then "Choose a file", pick another month's export, and
  build. Or leave that dialog open, build a newer log in a second tab, and then build in the first.
- Right: the warning that "Paste a log" gives. README.md says that the dialog for another log says
  that building replaces the saved one.
- Seen: no warning either way. The saved log is gone, with any rows that were mended there, and Undo
  is disabled. The second tab goes back to the older log.

**3. The provider, the complaint's type or the officer is taken for the case number.**

- Input: the header `No,Status,Time,Provider`. Case 1 has Intake 1, Sent 2, Decision 5, and case 2
  has Intake 6, Sent 7, Decision 9. Every row's provider is Vela.
- Right: 2 cases, both on the route, and no detour.
- Seen: 1 case, "Vela", with 0% kept and an invented loop of 3 days. The same rows do that under
  `Reference,Status,Time,Complaint type` and `ID,Status,Time,Phone number`. With
  `Case officer,Case number,Status,Time`, it takes the officer.
- Here too the dialog shows the guess, and she can change it. It's easier to notice than bug 1, since
  the summary has too few cases.

### For the owner to decide

I saw each of these, with the route drawn as Intake, Sent, Decision. README.md names the gaps behind
most of them, so they may be deliberate.

1. **Should an ignored note with no readable time still count against its case?** Intake 1, Sent 2,
   Decision 8 and a Note with a blank time is "Probably closed", and not quick, with "1 row left out".
   The ticket says that ignored rows aren't listed as left out.
2. **Should an ignored row add detour days to other cases?** A is open in Info from the 5th, and the
   last row that counts is on the 8th. One ignored note on another case, dated 8 August, gives A 156
   detour days in place of 3. Nothing warns of a gap under six months.
3. **Should a case's days begin at an ignored row?** Note on 10 January, then Intake 1, Sent 2,
   Decision 8, lasts 7 days and is quick, though it was in the log for 57. A case with only ignored
   rows counts as open. README.md asks about both.
4. **Can a reopened case be quick when its row isn't matched?** After Intake 1, Sent 2, Decision 8,
   take Reopened 9. With no case number, that row is listed as left out, and the case stays quick.
   With an invisible direction mark (U+200E) after the number, it makes a second case that looks the
   same. The first stays quick, and nothing warns.
5. **Should mixed zones be warned of?** Intake 1 and Sent 2 are at `09:00+11:00`, Decision is at
   `2026-03-05 15:00` with no zone, and Reopened is on `2026-03-05`. Reopened goes first, and the case
   is Closed, Certain and quick. README.md's Limits mention only a false detour.
6. **May a date alone add a detour to a case that has one?** Intake 1, Sent 2, Info 3, Info 5, Sent 5
   at 09:00, Decision 5 at 15:00 could be one loop. It also gets a side trip to Info, marked as
   uncertain, and is only "Probably closed".
7. **Should a doubtful clock be warned of?** If an export pads a date alone with 00:00, then Sent 2 at
   10:00 and Decision 2 at 00:00 leave the case open on a detour, in certain order. A field "Handling
   time" with 00:45 and 00:05 is guessed to be the time of day, and put Sent before that day's Intake.
8. **Should a large log's decisions outlast a reload?** 100,000 rows of five fields (5.6 MB) can't be
   saved, and the page says so. After a reload, her route and ignored columns are still stored. But
   opening the log again erases them, with no offer to keep them.

## 9 January 2027, a second look

The code is as it was for the review above, so its findings still stand. I read the code again, and
tried the built page in Chromium where that review didn't.

- **Dates alone and ties invented no detour** in 5,997 shuffled cases that only go forward, each in
  one of six offsets or none.
- **The downloaded files add up** to the figures, on 8,000 rows, for the whole log and for one carrier.
- **About 3,000 random clicks,** with changes of log among them, caused no panic. At 102 points a
  freshly loaded tab had the same figures, columns and notices.
- I also tried audit-style headers, title and footer rows, files in other encodings or cut short,
  statuses such as `__proto__`, double-clicks, dragging by mouse and by finger, repeated Escape, bad
  numbers for "quick", and typing in a large log.

A number after a status is again a day of March 2026. The route is drawn as Intake, Sent, Decision.

### Bugs, worst first

**4. One blank time makes "Date received" the event's time, and the bad row isn't listed.** This ends
as bug 1 does, but needs neither dates alone nor the newest rows first.

- Input: the header `Case,Status,Time,Date received`. For n from 1 to 60, let D be January's day
  `n mod 28 + 1`, and add the rows `n,Intake,D 09:00,D`, `n,Sent,2026-02-10 10:00,D` and
  `n,Decision,2026-03-31 11:00,D`. Leave the time of case 7's Sent blank.
- Right: 0 quick, a median of 76.6 days, none uncertain, and 1 row left out. One unreadable row
  shouldn't change how the other 179 are read. With that cell filled in, the page picks "Time".
- Seen: 60 quick, a median of 0, 60 uncertain, and no row left out. The dialog's Time list shows the
  guess, and she can change it. But nothing warns, and the summary is green.

**5. "Old status" is taken for the status, so a reopened case is quick and a decided one is open.**

- Input:

      Case,Old status,New status,Time
      A,New,Intake,2026-03-01
      A,Intake,Sent,2026-03-02
      A,Sent,Decision,2026-03-21
      B,New,Intake,2026-03-01
      B,Intake,Sent,2026-03-02
      B,Sent,Decision,2026-03-05
      B,Decision,Reopened,2026-03-09

- Right: A is closed, B is open in Reopened, and none is quick. A row's time is when the case entered
  its new status, and SPEC.md says that open cases never count as quick.
- Seen: A is open in Sent, B is closed and quick in 8 days, and there's no Reopened column. The
  dialog's Status list shows the guess, but nothing warns, and the board looks believable.
- Likewise, under `Case,Current status,Step,Time` it takes "Current status". A closed case with a loop
  then has one stay, in Closed, and no detour.

**6. A double-click on "Count as closed" closes a second column too, so its open cases are quick.**

- Input: A has Intake 1, Sent 2, Decision 31. B has Intake 1, Sent 2, Not upheld 5. C has Intake 1,
  Sent 2, Needs info 9. In "Are these cases finished?", double-click Not upheld's "Count as closed".
- Right: only Not upheld closes. C is open with 22 detour days, and 1 case is quick. She never said
  that Needs info closes.
- Seen: Needs info closes too. C is closed and quick, with 2 quick and 0 detour days in all. The notice
  is gone, and both answers outlast a reload. Before a reload, Undo takes back the second.
- I saw it in windows 1280, 1400 and 1920 pixels wide. It depends on the names' lengths: a double-click
  on Decision's "Confirm" didn't also confirm "Decision deferred".

**7. One mistyped date swaps the day and the month in every row, and takes away the warning.**

- Input: 40 cases, with the month first. Case n has Intake, Sent and Decision on days 1, 3 and 9 of
  March, each plus `n mod 4`, written like `03/01/2026`. Add the row `41,Intake,13/03/2026`.
- Right: 40 quick, a median of 8 and 1 row left out, or at least the warning that the dates read both
  ways. Without that row, the page gets those figures and gives that warning.
- Seen: 0 quick, a median of 243.5, no row left out and no warning. The Dates list says "Day first",
  and she can change it. This takes a log with no day after the 12th.

**8. A time of day in its own field can't be used if the date is padded with midnight in an offset.**

- Input: the header `Case,Status,Date,Time`, with dates like `2026-03-01T00:00:00+11:00`. A has Intake,
  Sent, Intake and Sent on the 1st, at 09:00, 10:00, 11:00 and 12:00, and Decision on the 5th at 10:00.
- Right: one loop, in certain order, as it is with `Z` in place of `+11:00`. README.md says that the time
  of day may be in a field of its own, and that you can choose it.
- Seen: the Time field isn't used, and A is Intake → Sent → Decision, uncertain, with no detour. Choosing
  that field by hand refuses the whole log: "No row has a case number, a status and a time".

### For the owner to decide

9. **Should a merge take a stop off a route that's being drawn?** On the sample, add the stops Intake,
   Sent to carrier and Decision, click the hint that merges Sent to carrier into With carrier, and then
   "Use this route". The route is Intake → Decision, and 4% kept to it. With the last two clicks swapped,
   With carrier takes the stop's place, and 39% did. A test expects the first, so it may be deliberate.
10. **Should a tie at intake hide a later repeated handoff?** Intake 1, Sent 1, Info 4, Sent 9, Info 12,
    in a log that ends on the 31st, gives "No case made the same handoff twice". With Sent 2, it lists
    Sent → Info, with 19 days. README.md gives this rule, but an office that forwards complaints on the
    day they arrive, and logs only dates, would lose that first repeat in every case.
11. **Should dates such as `26-03-28`, with the year first, be read or refused?** They're read with the
    day first, and no choice mends that. A year of 600 cases, each closed in 10 days with no detour, got
    376,943 detour days, a median of 3,652 and no warning. The summary does say "2001" to "2031".
12. **Is mending a large log fast enough?** Typing one 16-character time in the dialog took about 8
    seconds with 30,000 rows, and 26 with 100,000.
13. **Are these small things worth mending?** Searching the cases for "Sent → Info", as the table writes
    it, finds none, though "Sent > Info" works. Intake 1, Sent 2, Intake 3, Decision 31 draws a shortcut's
    arrow, though Paths says that it took no shortcut. On a phone, a status of 40 characters pushes its
    stay's length past the edge of a case's history, which then scrolls sideways.
