# When to Leave Home

This page tells you the latest that you can leave home and still usually arrive on time. It's for a
commute on which a late bus can cost you an hourly train. You enter your timetables and log a few times
from each trip, and it replays those real mornings from other leaving times and on other routes. There's
no server, so your log stays in your browser.

To start it, you need Stet, and node 22.15 or later. Run this in the project's folder, and open the
address that it prints.

    stet run --watch

## A first example

The page opens on a made-up winter, which you can play with. These steps give you a leaving time of your
own.

1. Press **Start my own** and then **Add a route**. Type `Bus and train` for its name.
2. For each row below, press **New leg**, pick the way to travel, fill in the rest, and press **Save
   leg**. "From" is filled in for you.

   | Way   | From    | To        | Usual minutes | Timetable                  |
   |-------|---------|-----------|---------------|----------------------------|
   | Walk  | Home    | `Stop`    | `5`           |                            |
   | Bus   | Stop    | `Station` | `20`          | `6:15 every 30 until 8:15` |
   | Train | Station | `City`    | `30`          | `5:42 every 60 until 9:42` |
   | Walk  | City    | `Work`    | `10`          |                            |

3. Press **Save route** and then **Plan**. The route's card says "Too few trips" and "0 of the 10 needed".
4. Press **Log a trip**. Set the date to March 3, 2025, and type `7:05` for "Left Home". The other times
   appear in gray, and end at 8:22. Tick **Same all week** and press **Save trip**. The page says "Saved 5
   trips."
5. Now log a bad morning. Press **Log a trip**, set the date to March 10, 2025, and type `7:05` for "Left
   Home" and `7:44` for "Reached Station". The form says "Didn't get the 7:42", and now ends at 9:22.
   Press **Save trip**.
6. Repeat step 4 for March 11, 2025. That week's Monday is logged already, so the page says "Saved 4
   trips."

The board starts with "Arrive by" at 8:30, on at least "9 days in 10". It now says:

> Leave home by 7:10
>
> Replayed over 10 logged days: 90% (9 on time, 1 late)
>
> Biggest risk: Changing from bus to train at Station

Below the board, you can replay every day from any minute that you pick. The Log screen corrects and
deletes trips, downloads or restores a backup, and erases everything, so that you can begin again with your
real commute.

## The rules

### Logging a trip

A route is a list of legs. A bus, train or ferry has a timetable, in which a line is a departure (`7:42`),
a departure and its arrival (`7:42 8:05`), or either one repeated (`6:42 every 60 until 9:42`).

- **Times.** Give the weather, when you left, and any time that didn't go to plan, or press **Now** at each
  stop. A blank follows the timetable or the leg's usual minutes. No trip is saved with a time that hasn't
  come yet: the form says when it would end, and keeps your times. Undo and backups bring a trip back
  whatever the time is.
- **Your vehicle.** Until you pick one, it's the one that was due nearest to when you say it left, and at
  most 2 minutes after. Of two equally near, it's the earlier. If none was due by then, you have to pick
  one or add yours, and one that you pick is accepted however early it left. If you leave that time blank,
  it's the first that was due once you had reached the stop.
- **Departures that you didn't take.** Under a ride, the form lists the one that you were on course for,
  and any other that fell due while you waited. That's after the minute when you reached the stop, and
  before yours was due or left, whichever was later. For each it shows what the replay assumes, and you can
  answer **Missed**, **Canceled** or **Let it go**. An answer is dropped once its departure is no longer
  listed, but not by a half-typed time, a look at another route, or ticking **I gave up here**.
- **Giving up.** At any bus, train or ferry, you can tick **I gave up here**. The trip ends when you reached
  that stop, and no later time is asked for or saved. You can answer **Missed** or **Canceled** for the
  departure that you were on course for, or tick **Nothing was running**. Until you save, unticking the box
  brings back all that you had entered, except that a newer choice for the same departure stands.
- **Same all week** saves the same trip for the other days of that week, Monday to Friday. It leaves out a
  day that's logged already, and one on which the trip wouldn't be over yet, which isn't filled in later.
  It fills in only the days that the form names, and none if your own trip is refused. Each is then an
  ordinary trip. The box starts unticked, and doesn't begin a trip by itself. It isn't offered in a
  correction, or for a Saturday or Sunday.
- **An unfinished trip** is kept as you type, with all its answers and ticks, and your tabs share it. If a
  departure that you picked is dropped meanwhile, the ride goes by the newest timetable that had it. If
  none did, as can happen after you restore a backup, you're asked to pick again.
- **The Log** says where you gave up, in place of the arrival. Its Missed column has each departure that
  you said was missed, and the one that you were on course for until you answer for it. It marks one that
  was canceled, leaves out one that you let go, and says so if nothing was running. A leg's card counts
  only the missed ones as missed, and learns nothing from a leg that you didn't finish.

### Replaying a day

Each day's delays stay together, so a slow bus meets the train as it ran that same morning. A replayed
traveler never boards a vehicle that has already left. She can board in the minute that it leaves, and she
takes whichever gets in first.

The other departures on a line run with the delays of the one that you took, except as this table says. Your
answer overrides what's assumed.

| Fate      | It's assumed if it was due                  | In the replay |
|-----------|---------------------------------------------|---------------|
| Missed    | before yours, by when you reached the stop  | It had left by the minute before you reached the stop. |
| Canceled  | before yours, after you reached the stop    | It doesn't run. |
| Let it go | (It's never assumed.)                       | It waits until you reach the stop, and gets in later by as long as it waited. |

If you gave up, the legs before that stop go as you logged them. At that stop, what was due by the time that
you got there counts as missed, with no delay, and everything later as canceled, unless you answered
otherwise. If nothing was running, no departure on that line runs. The legs after it go by today's
timetables and usual minutes.

### The advice

- **A route's own trips** are those that set out on just its legs, in order, even if you gave up. If you
  change a route's legs, its count starts again. It gets no recommendation until it has 10, or 20 to
  promise 19 days in 20, or 50 to promise 49 in 50. If you pick a weather, only days in that weather count.
- **Borrowed days.** A day on another route is replayed too, if this route has a bus, train or ferry, and
  you set out to ride all of them that day. A walk, cycle or drive that you skipped comes from the other
  days with the same weather on which you finished it, in turn. The route's card says how many days it
  borrows, and a switch turns them off.
- **The leaving time** is the latest that's reliable enough both on all the replayed days and on the route's
  own trips, so borrowed days never make it later. If no minute will do, the route is "Not reliable
  enough". Arriving in the minute that you're due is on time, and being stranded is late.
- **The recommended route** is the one that lets you leave latest. Of two that tie, it's the more reliable.
- **The figures.** Every percentage is rounded down, and comes with the exact number of days that were on
  time and late. The counts, the risks and a tie go by all replayed days. Where a card or "What if" counts
  borrowed days, it also gives the figure for the route's own trips. The board says how many logged days it
  leaves out, and names any weather in your log that the route was never tried in.
- **The transfer to blame** for a late day is the first at which you missed the last vehicle that was due to
  get you there in time, and never made up for it by catching such a vehicle further on. "Due" goes by the
  timetables and your usual pace, which is the median of the replayed days, assumed minutes included. A
  canceled vehicle counts as missed, even if you took a slower one that left before it. A late day with no
  such transfer just ran late, unless you were stranded, which is blamed on that stop.

### Correcting a trip

A correction can change anything that a new trip can have. If you leave the times alone, only what you
changed is different. Otherwise a ride keeps its miss and its answers, unless you change its vehicle, when
it left, or a leg, vehicle or time before that. The stop where you gave up keeps its own in the same way.
The form goes on guessing your vehicle, unless the trip's own times don't give it.

The trip still goes by the timetable that it was logged under. You can pick your vehicle from that one or
from today's, and picking a departure that only today's has moves that ride onto today's.

### Changing a timetable

Old days are replayed on today's timetable. What happened on a day is settled by the timetable that the trip
was logged under, and today's is compared with that one, however many edits came between.

- A departure at the same minute in both is the same one. Any other of today's is the same as the nearest
  old one within 10 minutes that's no longer listed, and of two equally near, as the earlier. So two of
  today's can be the same as one old one.
- The same departure keeps that day's delays, counted from its new times, or stays canceled. Your answer
  follows it, even in an unfinished trip. One that has moved later may now be there when you reach the stop.
- Any other departure is new, and runs with the delays of the vehicle that you took. Where you gave up, it
  goes by the rule for that stop.

If you save a leg with the same departures but other arrivals, the page may ask why, and saves nothing until
you answer. It asks if a trip is logged under the present timetable, or if a correction would change any
ride's delay.

- **The timetable changed** makes it a new timetable. So does saving when nothing is asked, and so does any
  change to the departures.
- **I'm correcting it** means that the present timetable had these arrivals all along. So did each earlier
  one, wherever it had the same departure and arrival as the present one. A ride on such a departure has its
  delay counted from the corrected arrival, and nothing else that you logged changes. Adding a new departure
  before or after the correction gives the same advice.

### Backups, Undo and older logs

A reload or a backup keeps everything, including each trip's timetable and your corrections. Undo brings a
deleted trip back as it was, with any arrivals that you've corrected since. It's refused if a backup has
meanwhile put another timetable in place of that trip's.

An older log or backup doesn't say which timetable each trip was logged under, so its trips go by the
timetables that were saved with it. If one of those lacks your vehicle, that's taken to be its nearest
departure within 10 minutes, after any that the Log names as missed. Your own vehicle always runs. No
correction makes it missed or canceled, or moves the ride onto a timetable that has it at both minutes. One
that the Log names as missed is gone, unless it has moved later.

## Limits

The figures count days that have happened, and aren't a forecast.

These can give a time that **makes you late**, and still show 100%.

- **Days when you gave up.** Nobody logged the legs after that stop, so a bad morning can look better than
  it was, and a route can be recommended though its later vehicles were never logged. Only a single day's
  replay says which times are assumed.
- **Days that are left out** don't count against a route, even if its train didn't run on them.
- **Catching up.** A new trip goes by today's timetable, whatever its date. Log old trips before you enter a
  new timetable, or they get a delay that never happened.
- **A mistyped departure.** Mending it makes a new timetable, so the trips that you logged against it keep a
  delay that never happened. Delete those and log them again.
- **Mistyped arrivals.** A correction doesn't reach rides on a departure that has since been moved, dropped
  or given another arrival. So correct the arrivals first, and move or drop departures in a later save.
- **Putting back a dropped departure.** If you correct the other arrivals first, your old rides on it keep
  their delays. The safe order is to put it back as it was, save, and then correct the arrivals.
- **Blanks** are saved as if you had timed them, so they outlast a correction of the timetable that they
  came from. The vehicle then seems to have got in early or late.
- **Correcting an early time** works the later misses out again, by today's usual minutes and corrected
  arrivals. If you've edited those since, a ride can gain a miss, or lose one and its answer. The form shows
  which before you save.
- **Two times on a line** of a timetable, as in `7:15, 7:45`, are one departure and its arrival. Only the
  badge under the timetable shows that.
- **An older log** whose timetable you had already changed may have gained or lost a cancellation, and
  changing it back doesn't undo that. Put the old timetable back, log that trip afresh, and then enter the
  new one. If a trip has your own vehicle as missed, pick that as your vehicle. A correction of the arrivals
  doesn't reach a ride whose departure isn't in its timetable.

These can **lose a trip**, or other work.

- **Same all week** fills in any day that isn't in the log. If that day's real trip is unfinished in another
  tab, it's then refused, and "Finish later" drops it. If you had just deleted it, Undo is refused.
- **Two tabs' edits aren't merged.** If both edit one trip, leg or route, the later save silently wins. So
  does the later typing, if they have unfinished trips with different dates.
- **A browser that's killed** can lose about the last minute's saves, even after "Saved the trip."
- **A half-typed leg, route or correction** isn't kept, so closing its form or reloading drops it without
  asking.

The other limits are smaller.

- **Erase everything** doesn't remove a saved log that can't be read. Its text stays in the browser's
  storage, as "commute" or "commute.unread", until you clear the site's data.
- There's one trip for each date, and it can't run past midnight.
- A leg has one timetable, with no other for weekends.

## What's proved, and what's only tested

The proofs hold for every input, but those of the replay and the advice start from your trips as they're
saved. The claims share some short helpers with the code, such as `Day.untaken`, `Leg.runs_in` and
`timetable.lists`, so read those as part of them. `stet prove -v` names them all.

These are **proved**.

- **Boarding.** A replayed traveler boards only one of that day's vehicles that hasn't left, and arrives as
  soon as anyone could have. Leaving earlier never gets her in later.
- **Your real trips.** Replayed from when you left, a trip gets in no later than you did, while its vehicles
  keep their times in the timetable. If you gave up, that goes for the legs before. A trip that takes one
  leg twice, which only a hand-edited backup can have, isn't covered.
- **The vehicles.** None is invented, and yours keeps the times that you logged while it's still due at
  the same times. The others run or are canceled just as "Replaying a day" and "Changing a timetable" say,
  but for the gap in older logs below. None gets in before it has left, or makes up more time on the way
  than yours did. No replay boards one that you said was canceled. Nobody who reaches the stop where you
  gave up as late as you did gets past it, unless a departure has moved later.
- **The days.** A route replays exactly the days that the rules allow, once each. What you took that day
  comes from that day, no vehicle is borrowed, and any other leg is borrowed from the same weather.
- **The advice.** Too few trips, the counts, the leaving time, the recommended route and the blame all follow
  their rules. Every earlier minute is reliable enough too. The days that are counted and left out add up
  to your days in that weather, and the causes add up to the late days.
- **The form.** It saves no time that hasn't come. If you say when your vehicle left, it guesses the nearest
  that the rule allows. It logs a ride under the timetable that the rules give, and never works out your
  own vehicle as your miss. A ride lists just the departures that it should, and keeps just their answers.
  A trip ends at the first stop where you gave up, and no answer or tick past it is dropped. Ticking that
  box puts the ride's answers in reserve, and unticking it restores the reserve.
- **Same all week** changes no logged trip. Of the days that the form names, it fills in just those that the
  rule allows, each with your own trip, and counts them exactly.
- **Corrections.** A correction of a trip keeps what its rule says it keeps. A correction of the arrivals is
  accepted whenever the departures are the same, reaches just the rides and timetables that it should, and
  changes no time that you logged. Any other edit of a leg changes no trip, and keeps every timetable.
- **The log** has no date twice, and names no leg or timetable that has gone. It takes any trip that keeps
  to that, and loses no day but the one that it corrects. Undo replaces nothing, and brings a trip back only
  under its own timetable, with no change but to its arrivals.

These are **checked as the page runs**. A saved log or a backup is refused if it has a date twice, or names
a leg or a timetable that has gone. Whenever a trip is made or read, its times have to run in order and end
where you gave up, and its answers can't disagree or be about the vehicle that you took.

The rest is **only tested**, including these.

- **Reading the form** is only tested: your times, timetables and clock, filling in blanks, and that a sound
  trip is accepted and saved as you gave it. So are which departure you were on course for, a tie between
  vehicles, whether a correction changed a time, and when an answer is dropped.
- **Keeping your work** is only tested: saving, backups, the unfinished trip and the answers in reserve. So
  is that Undo works when nothing is in the way, can tell your correction from a backup's timetable, and
  knows which rides a correction reached.
- **Same all week** is only tested to be offered and remembered, to name every free day, and to save nothing
  when the form refuses your trip.
- **New arrivals** are only tested for when you're asked why, that your answer is followed, and that the
  order of adding a departure makes no difference.
- **An older log** whose timetable lacks a departure that it names is only tested for how the rest of that
  line ran, and for finding and running your own vehicle at its other minute.
- **The advice** is only tested for each reliability's numbers, which day a leg is borrowed from, and that
  switching off borrowed days leaves a route's own trips alone.
- **All that's drawn** is only tested, and so is that each screen passes the rules your own choices.

The page tests read figures and drawings back, and compare them with answers worked out by hand. Others
press and type at random, or compare generated histories with a slow model. One of them follows the example
above.

## Working on it

It's written in Stet, whose pages are experimental. AGENTS.md says where things are in the code.

    stet test       # runs the tests, some of them in Chromium
    stet prove      # proves the claims
    stet release    # writes the site to site/dist

The page uses Stet's look, icons, dialog, toasts, tooltips, combobox, uploads, extra/data_table and
extra/sortable. It leaves widgets/tabs, since each screen is a link that Back and a reload have to return
to. No part draws charts, so those are written here.
