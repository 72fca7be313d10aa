# How Complaints Really Travel

This page is for a supervisor who wants to know where complaints lose their time. You paste a log of
case numbers, statuses and times. The page builds a board with a column for each status, replays the
cases through it, and shows which departures from the official process cost the most days. It has no
server, so your log never leaves your browser.

## Try it

The page is written in Stet, whose pages are experimental. Run `stet run --watch` in this folder,
and open http://127.0.0.1:8080. The page opens on an invented sample, which you can replace with
this log.

```csv
Case,Status,Time
A,Intake,2026-03-01
A,Sent,2026-03-02
A,Decision,2026-03-06
B,Received,2026-03-02
B,Sent,2026-03-03
B,Needs info,2026-03-05
B,Sent,2026-03-09
B,Decision,2026-03-21
C,Intake,2026-03-10
C,Sent,2026-03-12
```

1. Press **Paste a log**, paste those lines, and press **Build the board**. With a log of your own,
   first check the dialog's guesses at which field is which.
2. Received is another name for Intake. Open its ⋯ menu, and choose **Merge into Intake**.
3. Show the page the route that a case is meant to take. Drag the **Sample card** to **Intake**,
   then to **Sent** and then to **Decision**, and press **Use this route**.
4. The page asks whether Decision closes a case. Press **Confirm**.

The figures above the board are now these.

| Figure | Value | Why |
|-|-|-|
| Kept to the route | 50% | A and B are closed, and only A went straight along the route. |
| Days on detours | 16 | B spent 4 days in Needs info, and then 12 more back in Sent. |
| Resolved quickly | 1 | A closed within 14 days. C is only 11 days old, but is still open. |
| Median days to close | 12 | A took 5 days, and B took 19. |
| Uncertain order | 0 | No case has two statuses at the same time. |

A detour is time that a case spends off the route, or back where it had already been. The findings
below the board list B's detour as `Sent → Needs info → Sent`. Their other tabs list the moves that
cases repeat, the paths that they take and the cases themselves, and compare them by another field,
such as the carrier. Click a finding to replay only its cases, or a card to see its history.

If a status isn't a move, as "Note added" isn't, its column's menu can ignore it. Undo takes back
any such decision. Your log and your decisions stay in the browser until you press "Forget it".
Before you rely on a log of your own, read the [warnings](#warnings).

### Writing a time

A time is a date, which may be followed by a clock, which may be followed by a zone.

- A date can be written as `2026-03-09`, `2026/3/9`, `9 Mar 2026`, `March 9, 2026` or `09-MAR-26`.
  It can also be `09/03/2026` or `9.3.26`, and then the dialog guesses whether the day comes first.
- A clock can be written as `14:05`, `14:05:00`, `14:05:00.000` or `2:05 PM`. It follows a space or
  a T, or is in a field of its own.
- A zone can be written as `Z`, `UTC` or `GMT`, or as an offset such as `+11:00`, `+11` or `-0500`.
- No other zone's name is read. So a row whose time ends in `10:00 EST` is listed as left out.

## What's proved and what's only tested

`stet prove` checks the proofs, and `stet test` runs the tests. The four rules of
[the brief](SPEC.md) are proved for any rows, merges and route, whichever columns you close or
ignore.

1. **Every case is in exactly one path group.** That has all the cases that went through the same
   columns in the same order, and no others (paths.stet).
2. **A case's time in columns adds up to its logged duration.** The one exception is a case whose
   rows you have all ignored, which is in no column (journey.stet, study.stet).
3. **An open case never counts as quickly resolved** (journey.stet, totals.stet).
4. **Rows of a case at the same time in different columns are marked as uncertain in order, and
   invent no detour.** The second half is proved for a case that could have gone only forward along
   the route, even if it then closed off the route. For a case that has a detour anyway, the order
   is only tested (ties.stet, journey.stet, costs.stet).

Much of the rest is proved too: that no row is lost, that no detour is missed, and that the figures,
the rankings and the groups add up. Each section below says which of its rules are. But the proofs
leave three gaps.

- They begin once the text is split into rows, the fields are chosen and the times are read. That
  work is only tested, and so is every guess.
- They end at the rules' answers. Passing your choices to the rules is only tested, and so is all
  that the page draws, replays, sorts, saves and downloads.
- They don't rule out a crash, or running out of memory.

The tests compare the page with logs that were worked out by hand, including the one above. They
also compare it with a plain model on random logs, in which no order is uncertain. The largest log
tested has 100,000 rows.

## Words

- A **column** is a status, with any others that you've merged into it. A **closing** column is one
  in which a case is finished.
- The **route** is the columns that a case is meant to pass through, and each of those is a
  **stop**.
- A row that can't be read is **left out**. Any other row **counts**, and is an **event** of its
  case, unless you **ignore** its column.
- A **stay** is a case's unbroken time in one column, and its **path** is the columns of its stays.
- A **handoff** is a move from one column to another, and a **shortcut** is one that jumps over
  stops.
- A **tie** is two or more events of a case at the same time, in different columns.
- A **date alone** is a time that has no clock.

## A case's days and outcome

Proved (journey.stet, study.stet, totals.stet):

- A case begins at its first row that's read, even if that's ignored. For a date alone that's proved
  only to the day, in the offset of either all the case's rows or its events.
- It lasts until its last event if it's closed, and until the log's end if it's open.
- Its stays leave no gap, and each event falls in a stay in its own column. Each stay begins with an
  event, except that the first also takes any days since an earlier ignored row. Those are detour
  days if that stay is on a detour.
- A case is in no column just when all its rows are ignored, and then it's open.
- A case is open unless one of its latest events is in a closing column. If one is, the case gathers
  no detour days after it. It also ends in a closing column, unless some order of its ties goes only
  forward along the route.
- A case that ends in a closing column is only "probably closed" for any of these reasons, and
  otherwise it's closed.
  - It has a row left out.
  - One of its latest events doesn't close it, and is off the route or further along than its
    ending.
  - One of its latest events doesn't close it, it was in a closing column just before them, and no
    order of its ties goes only forward along the route.
- A case is quick just when it's closed, and not only probably, within the limit. Any closing column
  will do, so a withdrawn case can be quick.

Only tested:

- The limit is 14 days, until you change it.
- A case's card is on the board from when it begins. If an ignored row came before all its events,
  its history names that row.
- A case that's in no column has no card, and its path reads "Only ignored rows".

## Ties

Beyond the brief's rule, it's proved that no stay is marked as uncertain without a tie, and that no
event is lost or moved in time to put a tie in order (ties.stet, journey.stet).

Ties get an order that goes only forward along the route, if there is one. Otherwise these rules
choose it, whatever order the rows were in, and each decides only what those above it leave open.
They're only tested, against trying every order.

1. The case ends in a closing column, if one is among its latest events.
2. It has the fewest stays on detours.
3. It skips the fewest stops. To begin off the route counts as skipping one, so a case with Intake
   and Info at its first time begins at Intake.
4. It has the fewest days off the route, or back at a stop that it had reached or passed.

Rows with the same time and column count as one.

## Detours, handoffs and the figures

Proved (journey.stet, costs.stet, totals.stet):

- A stay is on a detour just when it's off the route, or at a stop that the case had already reached
  or passed. The exception is a case's last stay, in a closing column off the route. No order of the
  ties hides a detour that the times alone show.
- A shortcut counts just the stops that it jumps beyond the furthest that the case had reached.
- A case's detours list each of its stays on a detour once, and add up to its days on detours.
- A handoff is repeated just when the case had made it before, and it costs the stay that follows.
  Neither move may touch a stay that's marked as uncertain.
- Each detour and each repeated handoff is ranked once, costliest first, with its own days, times
  and cases. The ranked detours add up to the figure above the board.
- Each column is credited with just the stays in it. The columns' days and those of the cases in no
  column add up to the total.
- A case kept to the route if its path is exactly the route. That figure and the median leave out
  open cases, and include probably closed ones. At most half of those are on either side of the
  median.

Only tested:

- A detour lasts until the case gets further along the route than before, so it includes the second
  stay at a stop. It's a loop if it comes back to the stop that it left, unfinished if the case is
  still on it, and otherwise a side trip.
- The median of an even number of cases is midway between the middle two.
- A share between 0 and 1% reads "<1%", and one between 99% and 100% reads ">99%".

## A date alone

Proved (log.stet, timing.stet, ignoring.stet, study.stet):

- A date alone keeps its date, in the offset of its case's earliest event that has one, or else in
  UTC. "Z" is an offset too.
- It takes the time of one of its case's events that day, if any has a clock, and is otherwise at
  the day's start. A logged clock is never changed.
- It invents no detour for a case that could have gone only forward, with some hour for each date
  alone.
- If it loses an ignored row's offset, and so falls outside the log, the log is stretched to reach
  it.

Only tested:

- A stop that the case hadn't yet passed ties with that day's first event that's further along.
  Anything else ties with that day's last.
- It doesn't turn the guessed route against that day's clocks.
- An ignored date alone is read in the offset of its case's events, if it has any. It doesn't begin
  a case ahead of a row that day with a clock.
- For a case's [value in a field](#groups), it counts as its day's start.
- It's shown in UTC, so 2 March at +11:00 begins on "1 Mar, 13:00".

It can mislead you in these ways, which you can mend by giving the date its real clock.

- It can add a detour to a case that has one anyway, and leave it only probably closed.
- A case's rows may have several offsets, as when summer time ends, or when a clock with no zone
  counts as UTC. A row can then fall on another day than the one that's written, and a date alone
  doesn't tie with it. That can show a false detour, or hide a reopening so that the case is quick.
- A date that's padded with 00:00 isn't alone. It's at midnight, certainly ahead of that day's other
  rows.

## Reading the log

Proved (log.stet, case_numbers.stet):

- Each row below the header is either read or left out. It's read just when it has a case number, a
  status and a readable time.
- Each row that's read belongs to exactly one case, with its own status and time. A case has just
  the rows with its number, and goes by that number's first spelling, even in a row that's left out.
  Numbers that differ only in capitals are the same, unless you say otherwise.
- A case is marked as having a row left out just when a row with its number was.
- The log runs from the earliest row that's read to the latest.

Only tested:

- The dialog counts the rows that are left out, and lists the first 50.
- A first row with no readable time is taken for a header, unless a row with a time has its case
  number, in any capitals. A checkbox overrules that.
- If some numbers differ only in capitals, the dialog shows a pair, and a checkbox that you can
  clear to tell them apart. It's saved with the log, and is ticked for a log that was saved without
  it.
- Statuses that differ only in capitals or spacing are one. Any kind of space is a space, in every
  cell.
- A quoted cell may have several lines. If one looks like a row, the dialog warns that it isn't
  read.
- A clock with no zone is taken as written, and one with an offset is shown in UTC.
- A log is refused if it has over 80 statuses, ignored or not, or too many days to add up. That
  takes over 29,000 cases and a date such as 9999-12-31.
- Escape asks before it discards what's in the dialog, and Cancel doesn't.

## Guessing the fields

These rules are only tested, and understand only English headers. Where they leave a choice, the
field furthest left is taken.

- **The case number.** A field goes first if some value in it repeats anywhere in the log, and its
  header has no words but "case", "complaint", "ticket", "reference", "ref", "ID", "no" and
  "number". Capitals and punctuation don't matter, so "CaseID" counts. Next comes a header that
  contains "case", "complaint", "ticket", "ref", "number" or "id", in that order, and then the field
  with the most cells that have a digit.
- **The time.** Among the fields in which most cells are times, one that changes within any case
  goes ahead of one that never does. A cell that's blank or isn't a time is no change, and nor is a
  clock in another field. Next comes the field with the most times in the first 200 rows, and then
  the one with the most different times. If clocks have fields of their own, the nearest is taken,
  and you can choose another or none.
- **The status.** A header suggests one if it contains "status", "stage", "state", "step",
  "activity" or "event". Among those fields, one that changes within a case goes first, unless it
  holds times, as "Status date" does. Then a header with the word "old", "previous", "prior" or
  "from" goes last, even if none changes. Next comes the order of those six words. With no such
  header, it's the first field that's left.

No guess replaces the fields of a saved log, or those that you chose by hand. Your choice lasts
while the text has any of the first 200 rows that it had then.

A wrong guess gives wrong figures, and these are known to happen.

- A "No" that counts each case's steps can be taken for the case number. With no plain header, or
  one row for each case, so can "Provider", "Case officer" or "Case opened". The time and the status
  aren't guessed again when you correct it, so check them too.
- A due date that moves can be taken for the time, as can a "Date received" that was corrected once.
  A field such as "Handling time", with 00:45, can be taken for the clock.
- "Status changed by" can be taken ahead of "Step", and "Status before" ahead of "Status after".

## Columns and the route

Proved (setup.stet, columns.stet, study.stet, closing_guesses.stet):

- A case is measured from its own rows, in your merged columns. A merge moves just the chosen
  column's statuses, which take the other column's name and closing answer. That every status that
  counts has some column is checked on every call.
- Your word on whether a column closes is followed, and so is your route if the board has all its
  stops.
- A case is quick only if you've said that its last column closes, or that column is among those to
  ask you about. They are just the columns that close only by a guess, each with the number of cases
  that end there, most first.

Only tested:

- You can merge by dragging one heading onto another, and draw the route by clicking the sample
  card. A column's ⋯ menu merges it, separates it, ignores it, and sets whether it closes.
- If a later log lacks the status that you merged others into, their column has its name in lower
  case.
- The page hints at merges, but never for a name that's "Closed" and then more words.
- A column is guessed to close if most cases that reach it stop there, and its English name sounds
  final. That means that it begins with the word "Closed", or has a word such as "resolved" or
  "upheld" and none such as "not", "partially" or "pending". Ending the route at a column doesn't
  close it.
- "Decision deferred" is guessed to close, and "Not upheld" isn't. So two notices ask you, and the
  guess stands until you answer. Each lists five columns, and has a button for the rest.
  - "Do these columns close a case?" names those that close only by a guess, except in the sample.
    "Confirm all" covers even those that aren't shown, and is one step for Undo.
  - "Are these cases finished?" names each that's off the route and only guessed to be open, but
    still holds more than half of the cases that reached it.
- Until you draw the route, it's the order in which most cases first reach their columns, preferring
  one that ends closed. Tied columns go in the order that the cases' other times show, with the
  closing ones last. Of two that were reached together, the one that a case was in later goes
  second.
- The board draws its 30 busiest arrows. A heading takes up to two lines, and its tooltip has the
  rest.

## Ignored columns

Proved (setup.stet, ignoring.stet, study.stet):

- Ignoring covers every status that's merged into the column. The column leaves the board, and no
  case is lost.
- An ignored row has no part in a case's path or outcome. So it makes no detour, repeated handoff or
  tie, and doesn't reopen a case. It can still be the first row of its case, or the first or the
  last of the log.
- Ignoring a column and counting it again gives the same columns, route and cases as before. With
  nothing ignored, a log is measured just as it was read.
- The ignored columns that are listed are just those that the log has, each with the number of its
  rows that were read.

Only tested:

- The column also leaves the notices and the merge hints, and the route and the closing columns are
  guessed again without it.
- You can't ignore a stop of a route that you've drawn or are drawing. If a route from another log
  has an ignored stop, the route is guessed until you count that column again.
- A line above the board names the ignored columns, each with its own "Count again". It also gives
  the number of cases with only ignored rows, and their days. Those figures are the whole log's, and
  if you've chosen [groups](#groups), it adds how many of the days are theirs.

## Groups

The Compare tab puts the cases in groups by their value in a field. Choose a group by clicking it,
and the page is narrowed to its cases.

Proved, once each row's value is known (case_fields.stet, groups.stet):

- A case has the value of its latest row that has one, and of the later line at equal times. It's
  "Not given" just when no row has one, and has several values just when two rows differ.
- Compare counts just the cases within your choices in the other fields. Each is in exactly one
  group, no group is empty, and the groups' cases, quick cases and detour days add up to those
  cases' totals.
- Narrowing gives just the cases that are in all the chosen groups, each as it is in the whole log.
- A group has the figures and the costliest detour that you get by choosing it.

Only tested:

- Any field that the board isn't built from is offered, under its header or else as "Field 4". The
  Cases file and a case's history show these fields too. "Month opened" is always offered, and is
  that of a case's first row, in the offset of its earliest row that has one.
- Every row that's read can give a value, an offset or the month here, even if it's ignored.
- Values that differ only in capitals or spacing are one, under the first spelling. Compare counts
  the cases with several values. If the log itself says "Not given", that's another group, shown in
  quotes.
- Most detour days come first, then most cases, and then names, which ignore capitals and accents
  and put "Desk 9" before "Desk 10". Months go in calendar order, also when you sort by them.
- The search reads a group's name and its costliest detour. Changing the field clears it and the
  sort.
- You can choose one group from each field. That scrolls up to a bar that names your choices and
  removes them, and a second click leaves the group chosen.
- The figures, the board, the findings, the shares and the downloads are narrowed. The columns, the
  route, the guesses, the notices, the merge hints and the log's end remain the whole log's.
- Compare ignores a click on a detour, a handoff or a path, which a change of your choices clears.
- Choices outlast your other decisions and Undo, and aren't steps for it. A reload, building a board
  or "Forget it" clears them. Each browser tab has its own.

## Saving, undoing and downloading

These rules are only tested.

- One log is saved at a time, so "Paste a log" warns that building replaces it.
- Each merge, route, closing answer, ignored column and "Count again" is saved, and is one step for
  Undo. You can keep those decisions for the next log.
- A decision that was saved about a status with an odd kind of space goes to its plain spelling,
  whose own decisions win. Two such spellings that you had merged by hand keep their column's
  answer.
- A double-click or a double tap on an answer, a merge hint or "Count again" acts once, so pause to
  answer twice at one spot. That's tested only in Chromium.
- Each table can be downloaded, with every row that matches. A file has days to three places, ">"
  between columns, and a blank where the page shows "–".

## Warnings

**These can lose your work.**

- "Review the log" replaces the saved log with no warning and no Undo. That includes another file
  that you choose there, and a newer log that you built in another tab while that dialog was open.
- A log of about 5 MB or more can't be saved, and the page says so. After a reload, opening it again
  erases your merges, route and answers, with no offer to keep them.
- Merging away a stop while you draw the route takes it off that route, so finish the route first.
- Separate doesn't put back a stop that a merge took off the route. Undo does, until a reload, or
  you can draw the route again.

**These can mislead you,** as can a [wrong guess at a field](#guessing-the-fields) or
[a date alone](#a-date-alone).

- A narrowed download doesn't say that it's narrowed. Whether a group, a click on a finding or a
  search narrowed it, the file has the same name and header as the whole log's.
- In a log with the month first and no day after the 12th, one date such as 13/03 swaps the day and
  the month in every row, with no warning. The dialog's Dates list puts that right.
- A date such as 26-03-28 is never read with the year first, and no choice mends that. Check the
  years in the dialog's summary.
- A clock in its own field can't be used if the date is padded with midnight in an offset, as in
  T00:00:00+11:00. That day's rows then tie, which can hide a loop.
- A row with no case number, or a mistyped one, doesn't reach its case. A number with an invisible
  mark, such as U+200E, makes a second case that looks the same, with no warning. If such a row
  reopened a case, that case can still be quick.
- A mistyped first row that's its case's only row is taken for a header, so it isn't listed as left
  out until you clear that checkbox.
- A row that can't be read is left out even if its status is ignored. So a note with no time makes
  its closed case only probably closed, and not quick.
- One late row, even an ignored one, adds days to every open case, and detour days to those on a
  detour. Nothing warns of a gap under six months.
- If cases are sent on the day that they arrive, and only dates are logged, the next move touches a
  tie. So it's missed the first time that it's a repeated handoff.
- A case whose ties can go forward along the route isn't made probably closed by them, though
  another order might have reopened it. Where a case was just before its last tie goes by the order
  that's shown.
- A move over a stop is drawn as a shortcut even if the case had been there, though Paths counts
  none.
- To search the cases for a path, write "Sent > Info". With "→", as the table shows it, none is
  found.

**These only slow you down.**

- The other fields are all read the first time that Compare, a history or the Cases file needs one.
  With 100,000 rows that takes about half a second for 3 fields, and two seconds for 15.
- The dialog reads the log again at every key, which takes over a second with 100,000 rows.
- The board doesn't scroll during a drag. For a column that's out of sight, use the menus and
  buttons.

## The code

site/src has log/ for reading a log, rules/ for measuring it, state/ for the vars and views/ for the
markup. The first two have no vars or views, and hold the claims. A file's tests are beside it, and
their helpers are in log/example_logs.tests, rules/examples.tests and views/fixture.tests.

The page uses Stet's look, data tables, dialogs, menus, tabs, tooltips, uploads, icons and undo, and
the drag gesture of extra/sortable. It leaves these parts:

- extra/sortable's board, since the log places the cards, and nothing is put in order by hand.
- extra/zoomable and extra/panes, since the board scrolls sideways, and zooming would compete with
  dragging on it.
- Toasts and shortcuts, since each change shows on the board at once, and Undo is always in the
  header.
- The combobox, since every choice is from a short list, or from a table that can be searched.
