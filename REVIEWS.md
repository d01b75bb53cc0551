# Reviews

## 2027-01-09, at 56ef220

The examples use the commute in TICKET.md's cases, with its plain trip, and a second route that cycles
25 minutes to Station. Each was seen in the built page, in Chromium.

### Bugs

**1. Correcting an unrelated time erases a saved "Canceled", and the advice becomes too late.**

- Input: log 8 plain trips, and 2 that left at 7:05, reached Stop at 7:17 and took the 7:45, with the
  7:15 answered "Canceled". The page says 6:33, with 10 on time and 0 late. Change the first walk's usual
  minutes from 5 to 12, which changes nothing so far. Correct one of those 2 trips, changing only
  "Reached Work" from 9:22 to 9:23, and save.
- Right: the Log still says "7:15 bus (canceled)", and the page still says 6:33, as it does if the walk
  isn't edited. Nothing that she said about the bus has changed, and no replay may board a vehicle that
  she said was canceled. README.md has a miss worked out again only after a timetable's arrivals are
  corrected.
- Seen: the 7:15 leaves the form as she types, with no warning, and the Log says "None". That day's replay
  boards the 7:15, and the page says 7:03, with 9 on time and 1 late. Putting the walk back to 5 minutes
  doesn't bring back the answer, or the question.
- It also invents a miss. Log a trip from 7:05 with every other time blank while the walk is 12 minutes,
  change the walk to 10, and correct only "Reached Work". The Missed column goes from "None" to "7:15 bus".

**2. Ticking "I gave up here" and unticking it erases "Let it go".**

- Input: log 15 plain trips. Type one that left at 7:05 and took the 8:42, and answer "Let it go" for the
  7:42. Tick "I gave up here" at Station, and untick it. Tick "Same all week", and save.
- Right: the answer is still there, as "Missed" would be, and the page says 7:10, as it does without those
  two presses. An answer is dropped when its departure is no longer listed, and the 7:42 is listed
  throughout.
- Seen: her times come back, but the 7:42 says "Assumed canceled", and the page says 6:10. A correction
  loses a saved answer in the same way.

### For the owner to decide

README.md's rules allow these, but each could hurt.

- **Days when she never arrived can promise 100%.** Log two snowy weeks on which she left at 7:05 and gave
  up at Stop. The page says "Leave home by 6:40", with 10 on time and 0 late, though no bus or train was
  ever logged. Only a single day's replay says that times are assumed. The board and the card don't.
- **Mending a mistyped departure gives a time that misses the train.** Enter the trains at :37 by mistake,
  and log 10 bike trips whose train left at 7:42. The page says 7:17. Mend the timetable to :42, and without
  asking it says 7:22 and 100%, which reaches Station at 7:47. Each trip keeps a delay that never happened.
- **Bug 1's loss also follows "I'm correcting it".** With the bus in at 7:44 and the 7:42 answered
  "Canceled", correct the bus to 29 minutes, and then that trip's "Reached Work". The answer is erased.
- **"Same all week" can take the date of a bad morning.** If Friday's is unfinished in another tab, Friday
  is filled in as a plain trip. Hers is then refused, and "Finish later" drops it. A day that she has just
  deleted is filled in too, and its Undo is then refused.
- **Giving up at an earlier stop and taking that back** unticks "Nothing was running" at the later one.
- **Changing a route's legs gives no warning,** and takes it from 20 trips to "0 of the 10 needed".
- **Two tabs that correct one trip:** a change of weather in one undoes the other's 8:40 arrival, unsaid.

### What else was tried, and held

- "Same all week" in three time zones, over a leap day and a new year, with odd years, and a minute before
  today's trip would end. The ticket's let-go train, with the bus in at 7:50 and 7:51.
- 200 generated logs, with answers, giving up, earlier timetables and borrowed days, against a separate
  model of README.md's rules. All 800 cards agreed. The model didn't cover blame.
- Odd times, minutes and timetable lines, backups that were cut short or had a date twice, an unreadable
  log, full storage, Undo, and the form on a phone.
- 2,500 days with a train every 3 minutes. It opens in 2 seconds, and a new deadline takes 3.
