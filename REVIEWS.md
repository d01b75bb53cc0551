# Reviews

## 2027-01-09, at 56ef220

The examples use the commute in TICKET.md's cases, with its plain trip, and a second route that cycles
25 minutes to Station. Each was seen in the built page, in Chromium.

### Bugs

**1. Correcting an unrelated time erases a saved "Canceled", and the advice becomes too late.**

- Input: log 8 plain trips, and 2 that left at 7:05, reached Stop at 7:17 and took the 7:45, with the
  7:15 answered "Canceled". The page says 6:33, with 10 on time and 0 late. Change the first walk's usual
  minutes from 5 to 12, which changes nothing so far. Correct one of those 2 trips, changing only
  "Reached Work" from 9:22 to 9:23, and save.
- Right: the Log still says "7:15 bus (canceled)", and the page still says 6:33, as it does if the walk
  isn't edited. Nothing that she said about the bus has changed, and no replay may board a vehicle that
  she said was canceled. README.md has a miss worked out again only after a timetable's arrivals are
  corrected.
- Seen: the 7:15 leaves the form as she types, with no warning, and the Log says "None". That day's replay
  boards the 7:15, and the page says 7:03, with 9 on time and 1 late. Putting the walk back to 5 minutes
  doesn't bring back the answer, or the question.
- It also invents a miss. Log a trip from 7:05 with every other time blank while the walk is 12 minutes,
  change the walk to 10, and correct only "Reached Work". The Missed column goes from "None" to "7:15 bus".

**2. Ticking "I gave up here" and unticking it erases "Let it go".**

- Input: log 15 plain trips. Type one that left at 7:05 and took the 8:42, and answer "Let it go" for the
  7:42. Tick "I gave up here" at Station, and untick it. Tick "Same all week", and save.
- Right: the answer is still there, as "Missed" would be, and the page says 7:10, as it does without those
  two presses. An answer is dropped when its departure is no longer listed, and the 7:42 is listed
  throughout.
- Seen: her times come back, but the 7:42 says "Assumed canceled", and the page says 6:10. A correction
  loses a saved answer in the same way.

### For the owner to decide

README.md's rules allow these, but each could hurt.

- **Days when she never arrived can promise 100%.** Log two snowy weeks on which she left at 7:05 and gave
  up at Stop. The page says "Leave home by 6:40", with 10 on time and 0 late, though no bus or train was
  ever logged. Only a single day's replay says that times are assumed. The board and the card don't.
- **Mending a mistyped departure gives a time that misses the train.** Enter the trains at :37 by mistake,
  and log 10 bike trips whose train left at 7:42. The page says 7:17. Mend the timetable to :42, and without
  asking it says 7:22 and 100%, which reaches Station at 7:47. Each trip keeps a delay that never happened.
- **Bug 1's loss also follows "I'm correcting it".** With the bus in at 7:44 and the 7:42 answered
  "Canceled", correct the bus to 29 minutes, and then that trip's "Reached Work". The answer is erased.
- **"Same all week" can take the date of a bad morning.** If Friday's is unfinished in another tab, Friday
  is filled in as a plain trip. Hers is then refused, and "Finish later" drops it. A day that she has just
  deleted is filled in too, and its Undo is then refused.
- **Giving up at an earlier stop and taking that back** unticks "Nothing was running" at the later one.
- **Changing a route's legs gives no warning,** and takes it from 20 trips to "0 of the 10 needed".
- **Two tabs that correct one trip:** a change of weather in one undoes the other's 8:40 arrival, unsaid.

### What else was tried, and held

- "Same all week" in three time zones, over a leap day and a new year, with odd years, and a minute before
  today's trip would end. The ticket's let-go train, with the bus in at 7:50 and 7:51.
- 200 generated logs, with answers, giving up, earlier timetables and borrowed days, against a separate
  model of README.md's rules. All 800 cards agreed. The model didn't cover blame.
- Odd times, minutes and timetable lines, backups that were cut short or had a date twice, an unreadable
  log, full storage, Undo, and the form on a phone.
- 2,500 days with a train every 3 minutes. It opens in 2 seconds, and a new deadline takes 3.

## 2027-01-09, again, at e95e56b

This looked where the review above didn't. It uses the same commute, and its bugs are numbered on from
those, which haven't been fixed. Each was seen in the built page, in Chromium.

### Bugs

**3. In an older log, correcting an unrelated time cancels the train that she took.**

- Input: restore a backup from before trips kept their timetables, with 10 plain trips on the 7:42, and
  with trains that she had since moved to :40. The page says 7:10, with 10 on time and 0 late. Correct 2
  of those trips, changing only "Reached Work" from 8:22 to 8:23.
- Right: their Missed column still says "None", and the page still says 7:10. The 7:40 is the same
  departure as her 7:42, and README.md says of older logs that "the vehicle that you took always runs".
- Seen: as she types, the form adds "Didn't get the 7:40" and "Assumed canceled". The Log then has
  "7:40 train" as missed on both days, and the page says 6:10. Putting 8:22 back doesn't undo it. It's
  like bug 1, but she edits no leg after restoring.

**4. "Erase everything" leaves a log that can't be read.** This is minor, since it takes a damaged log.

- Input: cut the last 5 characters off the saved text of a 12-trip log, and open the page. Press "Start my
  own", and in the Log press "Erase everything" and "Erase".
- Right: the trips are "gone for good", as the question says, and so is the warning about them.
- Seen: all of that text is still in the browser's storage, and the page still says that the log can't be
  read, even after a reload. If she adds a leg before erasing, the warning goes, but the whole text stays
  in storage, as "commute.unread".

### For the owner to decide

README.md's rules allow these, or say nothing of them. The first three give a time that makes her late.

- **Adding a departure, and then correcting the arrivals, counts the mistake twice.** She's due at 8:15,
  and entered the train as 40 minutes. Log 10 plain trips that reach City at 8:12, and the page rightly
  says 6:10. Add a 10:42 and save, and then correct the train to 30 minutes. Without asking why, it says
  7:10 and 100%, on a 20-minute train that never ran. She'd get in at 8:22.
- **Blanks outlast a correction as if she had timed them.** Log 10 plain trips by typing just 7:05, and
  correct the bus from 20 minutes to 29. Its card says "Got in 9 min early", and the page still says 7:10
  and 100%, though that bus is now due in after the 7:42 has gone.
- **Catching up on old trips after a new timetable invents a delay.** Move the buses to :08 and :38, and
  then log two earlier weeks with "Bus left" at 7:15. The page says 7:10 and 100%, which misses the 7:08.
- **The board can promise 100% while it leaves out days when that route's train didn't run.** Log 10 dry
  trips on each route, and a snowy week by bus with "Nothing was running" at Station. The bus is "Not
  reliable enough", but the board says 7:17 by bike and 100%. Only the card says "Never tried on a snowy day".
- **A canceled train is told as her own miss.** With the bus in at 7:35 and the 7:42 answered "Canceled",
  the risk is "Changing from bus to train", and the replay says "The one that you needed had gone".
- **A saved trip can be lost if the browser is killed.** In one of two tries, killing Chromium 10 seconds
  after "Saved the trip." took it out of the Log, and left an unfinished trip.
- **Two departures on a line are read as one ride.** `7:15, 7:45` is saved as a 30-minute bus. Only the
  badge under the timetable shows it.

### What else was tried, and held

- Blame, against a separate model of README.md's rule: 150 generated logs on four shapes of route, each
  from 4 leaving times, with 3,940 late days. The risks, the biggest risk, the graph's lines, the tiles, a
  day's arrival and the legs' cards all agreed. These logs had no earlier timetables or borrowed days.
- 556 saves after random typing, picking, answering, giving up and changes of route, with timetables edited
  in between. A reload, or reopening the trip, showed what the form had shown, and saving it again changed
  nothing. The page never panicked.
- A real mouse and keys: double clicks on Save and Delete, each bar of the chart, dragging a leg, Enter and
  Escape in stacked dialogs, a half-typed date, and Japanese input.
- The Log's sorting and pages, seven Undos in a row, a backup that was downloaded, erased and restored,
  saving again once full storage had room, deadlines of 0:00 and 23:59, and the Plan on a phone.
