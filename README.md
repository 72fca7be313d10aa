# How Complaints Really Travel

A board that builds its own columns from a log of complaint handling, and shows the loops and
shortcuts that the official process leaves out. It runs in the browser with no server, so the log
never leaves it. It's written in Stet, whose pages are experimental.

    stet run --watch    # serves it at http://127.0.0.1:8080
    stet prove
    stet test

## Using it

It opens on an invented sample.

1. **Paste a log** with a case number, a status and a time in each row, or choose a CSV file. The
   page [guesses which field is which](#guessing-the-fields), counts the rows that it can't read, and
   lists the first 50.
2. **Replay** it. Cards move through the columns, and the arrows thicken as they're used. Click a
   card for its history.
3. **Merge** two names for one status, by dragging one heading onto the other. A column's ⋯ menu
   does that too, and sets whether its cases count as closed. Notices above the board ask you about
   each column that closes only by a guess, and each where cases pile up off the route. The menu can
   also **ignore** a column such as "Note added", whose rows aren't moves. Undo takes back any answer.
4. **Drag the sample card** to each column of the intended route. You can also click it, and add
   the stops by button. Until then, the route is a guess.
5. **Read where the days go:** detours, repeated handoffs, paths and cases. Click a detour, a
   handoff or a path to replay only its cases.
6. **Compare** the cases by any other field of the log, such as the carrier, or by the month in which
   they were opened. Click a group to narrow the page to it. A bar above the figures names your
   choices, and removes them.
7. **Download** any of those tables, with every row that matches.

The log and your decisions are kept in the browser until you press Forget it. One log is kept at a
time, so "Paste a log" says that building replaces it.

## The rules

These are proved for any rows, merges, route, and closing or ignored columns, in site/src/log and
site/src/rules. They all share three gaps:

- The proofs begin once the text is split into rows and the fields are chosen. Which field is the case
  number, the status or the time is a guess, and a wrong one gives wrong figures. So check the dialog.
- They end at the rules' answers. Passing your choices to the rules, and showing their answers, with
  the shares and the rounding, are only tested.
- They don't rule out a crash, or running out of memory.

**From the rows to the cases**

- **Each row below the header is read or listed as left out,** and never both. It's read just when
  it has a case number, a status and a readable time. What counts as readable, and whether the first
  row is a header, are only tested (log.stet).
- **Every row that's read belongs to exactly one case,** whichever way the checkbox for capitals is
  set. A case has the rows with its number, and no others, each with its own status and time. It goes
  by the first spelling, and is marked as having a row left out just when one with its number was.
  The log runs from its earliest row that's read to its latest (case_numbers.stet, log.stet).
- **A logged time of day is never changed.** A row with only a date keeps that date, in the offset of
  its case's earliest row that has one. It takes the time of one of the case's rows that day, if any
  has one (log.stet, timing.stet).
- **A date alone invents no detour.** That's proved for a case that could have only gone forward along
  the route, with some hour for each such row, even if it then ends in a closing column off the route
  (timing.stet, study.stet). A case that has a detour anyway can get another, and so can one whose
  rows are in several offsets (see [Limits](#limits)). For those, which row a date alone ties with is
  only tested. So is its effect on the guessed route.
- **A case is measured from its own rows, in your merged columns.** A merge moves just the chosen
  column's statuses. Your word on whether a column closes is followed, and so is your route if the
  board has all its stops (setup.stet, columns.stet, study.stet). That every status that isn't ignored
  has some column is checked on every call.
- **An ignored row never makes a detour or a repeated handoff, or makes an order uncertain.** A case's
  path, outcome and stays come from its other rows alone, but for when the first stay begins. No
  ignored column is on the board, and no case is lost (log.stet, ignoring.stet, study.stet). But an
  ignored row can be its case's first or the log's last. Then it adds days to that case or to every
  open one, which are detour days for a case that's on a detour. That ignored rows don't sway the
  guessed route or closing columns is only tested.
- **A case begins at its first row, whatever you ignore.** None of its rows is from before that, and
  one is from that very time (study.stet). For a date alone, that's proved only to the day, in the
  offset of either all the case's rows or those that count. Its hour is only tested.
- **Ignoring a column and counting it again gives the same columns, route and cases as before,** and
  so the same figures. With none of its statuses ignored, a log is measured just as it was read
  (study.stet, ignoring.stet).
- **The ignored columns that are listed are just those that the log has,** each with the number of its
  rows that were read (ignoring.stet). Their names, and that the line shows them, are only tested.

**Each case.** Its events are its rows that are read and aren't ignored. A stay is an unbroken time
in one column, and a tie is two or more events at the same time in different columns.

- **Every case is in exactly one path group,** with all the cases that have the same path, and no
  others (paths.stet).
- **A case's time in columns adds up to its logged duration.** That runs from its first row to its
  last event, or to the log's end if it's open. Its stays leave no gap, and each event falls in a stay
  in its own column. Each stay begins with such an event, except that the first can begin sooner, with
  an ignored row. A case is in no column just when all its rows are ignored, and then it's open and
  lasts until the log's end (journey.stet, study.stet).
- **An open case never counts as quickly resolved.** A case is open unless one of its latest events
  is in a closing column. Nor is it quick if a latest event is in a column that's neither closing
  nor on the route, or if it's marked as having a row left out (journey.stet, totals.stet). Which
  columns close is a guess until you've set them. A reopening isn't seen if its row has a missing or
  mistyped case number.
- **A case is quick only if you've said that its last column closes, or are asked whether it does.**
  You're asked about just the columns that close only by a guess, each with the number of cases that
  end there, most first (closing_guesses.stet). That the notice shows them is only tested.
- **A case with a closing status among its latest events gathers no detour days after them.** It
  ends in a closing column, unless some order of its ties only goes forward along the route
  (ties.stet, journey.stet).
- **A probably closed case is never quick.** A case that ends in a closing column is probably closed
  for these reasons, and otherwise it's closed (journey.stet, totals.stet):
  - It has a row left out.
  - One of its latest events doesn't close it, and is off the route or further along than its ending.
  - One of its latest events doesn't close it, and it was already in a closing column just before
    them. This doesn't apply if some order of its ties only goes forward along the route.
- **Events in different columns at the same time are marked as uncertain,** and no stay is marked
  without such an event. No event is lost or moved in time to order them (ties.stet, journey.stet).
- **A tie invents no detour.** That's proved for a case that could have only gone forward along the
  route, in some order of its ties, even if it then ends in a closing column off the route (ties.stet,
  journey.stet, costs.stet). For a case that has a detour anyway, the order is only tested.
- **No detour is missed.** A stay is on a detour just when it's off the route, or at a stop that the
  case had already reached or passed. The exception is a case's last stay, in a closing column off the
  route. If the times alone show that a case went back, or went on from a column off the route, no
  order of its ties hides that. A shortcut counts just the stops that were jumped (journey.stet).

**The findings**

- **A case's detours list each of its stays on a detour once,** with the days of those stays, so they
  add up to its time on detours (costs.stet).
- **A handoff is repeated just when the case had made the same move before,** and costs the stay that
  follows. Neither move may touch a stay that's marked as uncertain, so a tie never makes a repeat
  (costs.stet, journey.stet).
- **Each detour and each repeated handoff is ranked once, costliest first,** with its own days, times
  and cases. The ranked detours' days add up to the figure above the board (costs.stet, totals.stet).
- **Each column is credited with the stays in it, and no others,** and the columns' totals add up to
  the cases' durations, with the days of the cases that have only ignored rows (totals.stet).
- **The figures above the board count what they say.** A case kept to the route if its path is exactly
  the route. That figure and the median leave out open cases, and include probably closed ones. The
  median has at most half of those cases on either side (totals.stet). That it's midway between the
  middle two is only tested.

**The groups,** once each row's value in a field is known

- **A case has the value of its latest row that has one,** and of the later line at equal times. It's
  "Not given" just when no row has one, and has several just when two differ (case_fields.stet).
- **Every case that Compare counts is in exactly one group,** the only one with its value. It counts
  just the cases within your choices in the other fields, and no group is empty. The groups' cases,
  quick cases and detour days add up to those cases' totals (groups.stet).
- **Narrowing never changes a case.** It gives just the cases that are in all the chosen groups, each
  with the path, days, outcome and uncertain order that it has in the whole log (groups.stet).
- **A group has the figures and the costliest detour that you get by choosing it** (groups.stet).
  That its row and the page show those is only tested.

These are only tested.

- When no order of its ties spares a case a detour, they get the best order by the rules below,
  whatever order the rows were in. A test compares that with trying every order.
- Splitting the text into rows and cells, reading a time, guessing the header and the fields, and
  telling which spellings are one status. Finding the pair of numbers that the dialog shows.
- Carrying over the decisions that were saved about a status with an odd kind of space.
- Guessing the columns' order, the closing columns, the route and the synonyms, and the order of the
  route's stops after a merge.
- Finding the columns that "Are these cases finished?" asks about.
- Where one detour ends and the next begins, telling loops, side trips and unfinished ones apart,
  and naming the columns on either side.
- Which fields are offered and their names, which rows and spellings give a value, and the month in
  which a case was opened. The groups' order, their days per case, and counting those of their cases
  that had several values. When your choices are kept and cleared.
- Which columns' menus offer to ignore them, and that what's ignored is saved, kept and undone.
- That a double-click answers once.
- The arrows, and where the cards are at each moment of the replay.
- All that the page draws, saves and downloads, including how a table sorts its rows. Page tests read
  its figures, tables, cards, arrows and files back against logs that were worked out by hand. Others
  compare its detour days, quick cases, columns, tables and groups with a plain model, on drawn logs
  whose only ties are with ignored notes. The largest log tested has 100,000 rows.

## Where the brief is silent

- A closed case lasts from its first row to its last event. An open one lasts until the log's last time.
- A column is guessed to close cases if its English name sounds final and most cases that reach it
  stop there. A name whose first word is "Closed" sounds final, whatever follows. Any other needs a
  word such as "resolved" or "upheld", and none such as "not", "partially" or "pending".
- No guess from a name is always right: "Not upheld" is guessed open, and so is a name in another
  language. So a notice above the board names each column that's off the route and guessed open,
  but still holds more than half of the cases that reached it. Its cases stay open until you answer.
  It doesn't name a column that's on the route, or that you've set from its menu.
- "Decision deferred" is guessed to close. So in your own log, another notice names every column that
  closes only by a guess, on the route or off it. Confirm each, keep it open, or confirm them all,
  which is one Undo. Until then, the guess stands. Your answers are kept with your merges.
- A double-click or a double tap on an answer, a merge hint or "Count again" acts once. That goes by
  the browser's count of clicks, so to answer twice at one spot, pause between them. It's tested only
  in Chromium.
- Each notice lists five columns at most, and a button shows the rest. "Confirm all" covers those too.
- The guessed route is the order in which most cases first reach their columns, preferring one that
  ends closed. Tied columns go in the order that the cases' other times show, with the closing ones
  last. Where two were reached together, the one that a case was in later counts as the second.
- Ending the route at a column doesn't make it closing. A merged column goes by the name and the
  setting of the one that it was merged into. In a later log that lacks that status, the name is in
  lower case.
- No merge is suggested with a column whose name is "Closed" and then more words, such as "Closed -
  upheld". You can still merge it by hand.
- Quick means closed within 14 days, which you can change. Any closing column counts, so a
  withdrawn case can be quick.
- A detour lasts until the case gets further along the route than before, so it includes the second
  stay at a stop. To end in a closing column off the route isn't a detour.
- Ties get an order that only goes forward along the route, if there is one. So a case that goes from
  intake to the carrier and a decision at the same time is closed. Otherwise their order is chosen
  by these rules, each of which only decides what those above it leave open:
  1. It ends in a closing column, if one is among the latest events.
  2. It has the fewest detour steps.
  3. It skips the fewest stops. To begin off the route counts as skipping one, so a case with Intake
     and Info at its first time begins at Intake, although its days in Info are then a detour.
  4. It has the fewest days off the route or back at a stop that it had reached or passed.
- Where a case was just before its last tie goes by that order too. Rows with the same time and
  column count as one, and a move that touches a tie never counts as a repeated handoff.
- A share above 0 and below 1% reads "<1%", and one above 99% and below 100% reads ">99%".
- A first row without a readable time is guessed to be a header, unless another row with a time has
  its case number, in any capitals. Then it's listed as left out. A checkbox shows the guess, and
  overrules it.
- Numbers that differ only in capitals are one case, under the first spelling in the log, even if that
  row is left out. If a log has such numbers, the dialog shows a pair, and a checkbox that you can
  clear to tell them apart. It's saved with the log, and is ticked for a log that was saved without it.
- Any kind of space is a space, in every cell, even one that doesn't break or has no width.
- Decisions that were saved about a status with such a space go to its plain spelling, whose own
  decisions win. So that isn't merged away if it was on the route, had an answer or was in a merge.
  Two spellings that you had merged by hand keep the answer that their column had.
- Escape asks before it discards what's in the dialog, and Cancel doesn't.
- A quoted cell may have several lines. If one of those looks like a row, as it does between two
  ditto marks, the dialog warns that it isn't read.
- Your choice of fields lasts while the text has any of the first 200 rows that it had then.
- The time of day may be in a field of its own. The guess is the one nearest the date, and you can
  choose another, or none.
- A time with no zone is taken as written, and one with an offset is shown in UTC.
- A date alone is read in the offset of its case's earliest row that has one, of which "Z" is one, and
  otherwise in UTC. It's shown in UTC too, so 2 March at +11:00 begins on "1 Mar, 13:00".
- It ties with one of its case's timed rows on that offset's day. A stop that the case hadn't yet
  passed ties with the first that's further along, and anything else with the last.
- A log is refused if its days might be too many to add up. That takes over 29,000 cases, and a
  date such as 9999-12-31.
- A log can have up to 80 statuses, ignored or not, and the board draws its 30 busiest arrows. A
  heading takes up to two lines, and its tooltip has the whole name.

## Guessing the fields

These are guesses, so check the dialog. They never change fields that you chose by hand, or those of
a saved log.

- **The case number.** A field goes first if some value in it repeats, anywhere in the log, and its
  header has no words but "case", "complaint", "ticket", "reference", "ref", "ID", "no" and "number".
  Capitals and punctuation don't matter, so "CaseID" counts. Next comes a header that contains "case",
  "complaint", "ticket", "ref", "number" or "id", in that order, and then the field with the most
  cells that have a digit.
  - A "No" that counts each case's steps repeats too. And with no plain header, or one row for each
    case, "Provider" or "Case officer" can still be taken.
- **The time.** Among the fields in which most cells are times, one that changes within a case goes
  ahead of one that never does, wherever in the log the case's rows are. A cell that's blank or isn't
  a time is no change. Next comes the field with the most times in the first 200 rows, and then with
  the most different ones.
  - One change is enough. So "Date received" can still be taken if it was corrected in one case, as
    can a due date that moves. A time of day in its own field doesn't count as a change of the date.
- **The status.** A header suggests one if it contains "status", "stage", "state", "step", "activity"
  or "event". Among those fields, one that changes within a case goes first, unless it's a field of
  times such as "Status date". Then a header with the word "old", "previous", "prior" or "from" goes
  last, even if none changes. Next comes the order of those six words. With no such header, it's the
  first field that's left.
  - "Status changed by" can still be taken ahead of "Step", and "Status before" ahead of "Status after".
- At a tie, the field furthest left is taken. Only English headers are understood.
- The time and the status are judged by the guessed case number. If you correct that, check them too,
  since they aren't guessed again.

## Groups

- Any field that isn't the case number, the status, the time or the time of day can group the cases.
  It goes by its header, or else as "Field 4". The Cases file and a case's history show these fields.
- A case's value is that of its latest row that's read and isn't blank there. A date alone counts as
  its day's start, and at equal times the later line wins. Cases with no value are "Not given".
  If the log itself says "Not given", that's another group, whose name is shown in quotes.
- Values that differ only in capitals or spacing are one, under the first spelling in a row that's
  read. A case has several values if its rows that are read still differ, and Compare counts those.
- "Month opened" is that of a case's first row, in the offset of its earliest row that has one.
- Most detour days come first, then most cases, then by name. Names ignore capitals and accents, and
  put "Desk 9" before "Desk 10". Months go in calendar order, also when you sort by that column.
- Compare's search reads a group's name and its costliest detour. Choosing another field clears the
  search and the sort.
- You can choose one group from each field. The figures, the board, the findings and the downloads
  then have the cases that are in all of them, and shares are of those. The columns, the route, the
  guesses, the notices, the merge hints and the log's end remain the whole log's.
- Compare counts the cases within your choices in the other fields, and lists no empty group. It
  ignores a click on a detour, a handoff or a path, which a change of your choices clears.
- Choices outlast a merge, a new route, a closing answer and Undo, and aren't steps for Undo. A
  reload, building a board or Forget it clears them. Each browser tab has its own.
- Clicking a group scrolls up to the figures. Clicking the chosen one again leaves it chosen.
- A file has days to three places, ">" between columns, and a blank where the page shows "–".

## Ignored columns

- A case begins at its first row that's read, ignored or not. The days before its first row that
  counts go to the first column that it enters, where they're detour days if that's a detour. Its card
  is there from the start, and its history names the ignored row, unless one that counts is as early.
  Its path, its outcome and the order of its ties don't depend on that row.
- An ignored row after a case has closed adds no days, and doesn't reopen it.
- A case with only ignored rows is open, under the path "Only ignored rows", and lasts from its first
  row to the log's end. It's in no column, so the line above the board gives the number of such cases
  in the whole log, and their days, which count in the total. If you've chosen groups, it also says
  how many of those days are theirs.
- An ignored date alone is read in the offset of its case's rows that count, if it has any. It doesn't
  begin a case ahead of a row that day with a clock.
- Ignoring a column covers every status that's merged into it. Its rows move no case, so they make
  no detour, repeated handoff or uncertain order. Nor do they give its time or offset to a date alone
  that counts.
- It leaves the board, the notices and the merge hints, and the guesses are made again without it.
- It isn't offered for a stop on a route that you've drawn or are drawing. If a route that you kept
  from another log has an ignored stop, the route is guessed until you count that column again.
- A line above the board names each ignored column that this log has, with its rows in the whole
  log and a "Count again" of its own, which brings back every figure as it was.
- Each of those is one step for Undo. They're saved and kept with your merges, and your choices of
  groups outlast them.
- Ignored rows still count for the log's start and end, so an open case ages until the last row of
  any kind. They still give a case its other fields, and its "Month opened". If a date alone loses an
  ignored row's offset and so falls just outside the log, the log is stretched to reach it.
- They aren't listed as left out, or among a case's stays. A row that can't be read is left out,
  whatever its status: it marks its case, and isn't among the line's rows.

## Limits

**These can lose your work.**

- "Review the log" replaces the saved log with no warning, and no Undo. That includes another file
  that you choose there, and a newer log that you built in another tab while that dialog was open.
- A log of about 5 MB or more can't be saved, and the page says so. After a reload, opening it again
  erases your merges, route and answers, with no offer to keep them.
- Merging away a stop while you draw the route takes it off that route, so finish the route first.
- Separate doesn't change the route, so it doesn't put back a stop that a merge took off. Undo does,
  until a reload, or you can draw the route again.

**These can mislead you,** as can a [wrong guess at a field](#guessing-the-fields).

- In a log with the month first and no day after the 12th, one date such as 13/03 swaps the day and
  the month in every row, with no warning. The dialog's Dates list puts that right.
- A date such as 26-03-28 is never read with the year first, and no choice mends that. Check the years
  in the dialog's summary.
- A time of day in its own field can't be used if the date is padded with midnight in an offset, as in
  T00:00:00+11:00. That day's rows then tie, which can hide a loop.
- A date that's padded with 00:00 counts as midnight, ahead of that day's other rows and in certain
  order. A field such as "Handling time", with 00:45, can be guessed to be the time of day.
- A case has one offset for all its dates alone. If its rows have several, as when summer time ends,
  a row in another offset can fall on the day before or after the one that's written. So can a clock
  with no zone, which counts as UTC. A date alone then doesn't tie with that row. That can show a
  false detour, or hide a reopening so that the case is quick. To mend that, give the date a clock.
- A date alone can add a detour to a case that has one anyway, and leave it only probably closed.
- A row with no case number is listed and counted, but marks no case. A number with an invisible mark,
  such as U+200E, makes a second case that looks the same, with no warning. If either row reopened a
  case, that case can still be quick.
- An ignored row with no readable time still makes its closed case only probably closed, and not quick.
- One late row, even an ignored one, adds days to every open case, and detour days to those on a
  detour. Nothing warns of a gap under six months.
- A move that touches a tie is left out of the repeated handoffs. So if cases are sent on the day they
  arrive, and only dates are logged, the move after that is missed the first time that it's repeated.
- A case whose ties can go forward along the route isn't made probably closed by them, though another
  order might have reopened it. "Already in a closing column" goes by the order that's shown.
- A mistyped first row that's its case's only row is guessed to be a header, so it isn't listed as
  left out until you clear that checkbox.
- A move over a stop is drawn as a shortcut even if the case had been there, though Paths counts none.
- To search the cases for a path, write "Sent > Info". With "→", as the table shows it, none is found.

**These only slow you down.**

- The other fields are all read the first time that Compare, a history or the Cases file needs one.
  With 100,000 rows that takes about half a second for 3 fields, and two seconds for 15.
- The dialog reads the log again at every key, which takes over a second with 100,000 rows.
- The board doesn't scroll during a drag. For a column that's out of sight, use the menus and buttons.

## The code

site/src has log/ for reading a log, rules/ for measuring it, state/ for the vars and views/ for
the markup. The first two have no vars or views.

It uses Stet's look, data tables, dialogs, menus, tabs, tooltips, uploads, icons and undo, and the
drag gesture of extra/sortable. It leaves these parts:

- extra/sortable's board, since the log places the cards, and nothing is put in order by hand.
- extra/zoomable and extra/panes, since the board scrolls sideways, and zooming would compete with
  dragging on it.
- Toasts and shortcuts, since each change shows on the board at once, and Undo is always in the header.
- The combobox, since every choice is from a short list, or from a table that can be searched.
