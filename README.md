# When to Leave Home

A commuter's log that replays your real mornings, and tells you the latest that you can leave home
and still usually arrive on time. It's a web page with no server, so your log stays in your browser.
It's written in Stet, whose pages are experimental.

## Using it

It opens on a made-up winter of a bus that meets an hourly train. Look around, then press **Start my
own**.

1. **Routes.** Build each route out of legs. A bus, train or ferry has a timetable, in which a line
   can be `7:42`, `7:42 8:05` or `6:42 every 60 until 9:42`.
2. **Log a trip.** Give the weather, when you left, and any time that didn't go to plan. A blank
   follows the timetable or the leg's usual minutes. You can also press **Now** at each stop on the
   way. On a bad morning, you can say what became of a departure, or that you gave up. For a run of
   identical ones, tick **Same all week**.
3. **Plan.** Say when you're due and how often you must make it. You get a leaving time for each
   route, the transfer that loses the most days, and a graph of every day, replayed from any minute
   that you pick. The board says how many logged days its figure leaves out, and repeats any "Never tried
   on a snowy day." from that route's card.

The Log screen corrects and deletes trips, and downloads or restores a backup.

    stet run --watch    # serves it, and shows each change that you save
    stet test           # runs the tests, some of them in Chromium
    stet prove          # proves the claims
    stet release        # writes the site to site/dist

The rules are in site/src/rules, which has no views. Each screen has a folder beside it.

## The rules that it keeps

- A replayed traveler never boards a vehicle that has already left.
- Each day's delays stay together, so a slow bus meets the train as it ran that same morning.
- Every reliability figure comes with the exact number of logged days that were on time and late.
- The days that the board counts, and those that it says it leaves out, add up to your logged days in that
  weather.
- A route with too few trips gets no recommendation.
- Borrowed days never give a route a later leaving time than its own trips would, or a time where
  they'd give none.
- Correcting a timetable's arrivals changes no time that you logged.
- Adding a departure and correcting the arrivals give the same advice in either order, if the timetable
  ends up the same. Putting back a dropped departure is the one exception, and is among the limits.
- Correcting a time keeps the miss and the answers of every ride that had already left.
- No trip is saved with a time that hasn't come yet.
- Editing a timetable never invents a cancellation, or forgets one for a departure that's still the
  same one.
- A vehicle that you really missed, and that hasn't moved, is still gone when you reach the stop.
- No replay boards a vehicle that you said was canceled.
- A day when you gave up always counts for its route. Nobody who reaches that stop when you did, or
  later, gets past it, unless a departure has since moved later.
- A log with no answers and no giving up gets exactly the advice that it did before you could give them.
- Filling in a week changes no trip that's already logged.
- A day that was filled in is an ordinary trip. It counts like any other, and is corrected or deleted by
  itself.

## Same all week

Tick this on a new trip, and saving also fills in the other days of that date's week, Monday to Friday,
with the same route, weather, times, vehicles and answers, and where you gave up. It leaves out a day
that's already logged, and one on which the trip wouldn't be over yet. Days that haven't come aren't filled
in later, so tick the box again once they have.

The form names the days that it will fill in, and no other is. The message counts the trips that were
saved. If the trip that you typed is refused, nothing is saved.

The box starts unticked for each new trip, and an unfinished trip remembers it. Like the date and the
weather, it doesn't begin a trip by itself. It isn't offered in a correction, or for a Saturday or Sunday,
and has no effect there.

## What became of a departure

Under a ride, the form lists the departure that it names, as in "Didn't get the 7:42", and any other that
fell due while you waited. That's after the minute when you reached the stop, and before yours was due or
left, whichever was later. You can answer for each.

- **Missed.** It ran with the delays of the one that you took, but had left by the minute before you
  reached the stop.
- **Canceled.** It didn't run, whenever it was due.
- **Let it go.** It ran with the delays of the one that you took, but left no sooner than you reached
  the stop. If it had to wait for you, it got in later by as many minutes as it waited.

Until you do, the form shows what's assumed. One that was due by the time that you got there was
missed, one that was due after that and before yours was canceled, and one that was due after yours ran
behind it.

If you change the trip so that a departure is no longer listed, its answer is dropped. A half-typed time
drops nothing, and nor does picking another route and going back, or pressing **I gave up here**.

The Log's Missed column has each departure that you said was missed, and the one that the form named,
until you answer for it. It marks one that you said was canceled, and leaves out one that you let go.
Neither of those counts as missed on a leg's card.

## When you give up

At any bus, train or ferry, you can say **I gave up here**. The trip ends when you reached that stop, and
no later time is asked for or saved. Until you save, taking it back brings back all that you had typed,
picked, answered or ticked. If you answered again for a departure meanwhile, or took that answer back, the
newer choice stands.

The Log says where you gave up, in place of the arrival. It's one of its route's own trips, and other
routes borrow it as they would a finished one. It's replayed like this:

- The legs before that stop go as you logged them.
- At that stop, departures that were due by the time you got there ran to the timetable, but had left by
  the minute before. No later one runs.
- For the departure that you were on course for, you can answer **Missed** or **Canceled**, which
  overrides that. A missed one has no delay, but has still gone. The Log's Missed column has it, as it
  would under a ride.
- You can say instead that **Nothing was running**. Then no departure on that line runs that day, and the
  Missed column says so.
- The legs after that stop go by today's timetables and usual minutes. **That's a limit:** nobody logged
  those times, so a bad morning can look better than it was, on its own route or on one that borrows it.
  The day's replay says which times are assumed.

A leg that you didn't finish adds nothing to its card, and lends nothing to other days. Late days are
blamed by the same rule as any other. Its usual pace goes by all the replayed days, so assumed minutes
count toward that.

Answers and giving up outlast an unfinished trip, a second tab, a reload, a backup and Undo. A correction
can add, change or remove them.

## When you correct a trip

A ride keeps its miss and its answers as they were saved, unless you change its vehicle, when it left, or
a leg, vehicle or time before that. Changing when it got in, changing a later leg, or giving up at a later
stop leaves them alone, whatever you've edited under Routes. The stop where you gave up keeps its own in
the same way.

**That has a limit.** An earlier change works the miss out again, by today's usual minutes and today's
arrivals in the trip's timetables. If you've edited those since, the ride can gain a miss, or lose one and
its answer. The form shows which before you save.

## When a timetable changes

Old days are replayed on today's timetable. What happened on a day is settled by the timetable that
the leg had when you logged that trip, and today's is compared with that one, however many edits came
between.

- A departure at the same minute in both is the same one.
- Any other of today's is the same as the nearest old departure within 10 minutes that's no longer
  listed. Of two equally near, it's the earlier. So two of today's can be the same as one old one.
- The same departure keeps the delays that it had that day, counted from its new times, or stays
  canceled. Your answer for it follows it, even in an unfinished trip.
- Any other departure is new, and runs with the delays of the vehicle that you took. It may still be
  there when you reach the stop, as may one that moved later. Where you gave up, a new one goes by the
  rule for that stop.

A trip keeps its timetable through a reload, a backup, an undone deletion, and a correction of its date
or weather. If you restore a backup after deleting a trip, and it has another timetable in that one's
place, the deletion can't be undone.

**Older logs and backups** don't say which timetable each trip was logged under, so their trips count
as logged under the timetables that were saved with them. If you had already changed one by then, an
earlier day may have gained or lost a cancellation, and changing it back doesn't undo that, though the
vehicle that you took always runs, and one that the Log names as missed is gone unless it has moved
later. To mend such a day, put the old timetable back, delete the trip and log it again, and then enter
the new timetable.

If that timetable doesn't have your vehicle, the same one is its nearest departure within 10 minutes, after
any that the Log names as missed. Whichever time you correct, that one is never missed or canceled. If a
trip already has it as missed, pick it as your vehicle to mend that.

## When you correct a timetable

If you save a leg with the same departures but another arrival, by its usual minutes or in its
timetable, it may be a correction. The page asks why if a trip is logged under its present timetable, or
if correcting it would change the delay of any logged ride. It saves nothing until you answer.

- **The timetable changed** makes it a new timetable, as above. So does saving when nothing is asked.
- **I'm correcting it** means that the present timetable had these arrivals all along. A departure is also
  corrected in each earlier timetable that gave it the same minute and the same arrival as the present one
  does. Trips keep their vehicles, their missed connections, your answers and every time in the Log,
  including blanks that were filled in. A ride on a corrected departure has its delay counted from the
  corrected arrival. If a later correction of a trip works a miss out again, it goes by those arrivals.

A correction outlasts a reload and a backup, and reaches a deleted trip that Undo brings back.

There are two limits. Other rides keep their delays, even if the same mistake is in them. Those are rides
on a departure that has since been moved, dropped or given another arrival, and an older log's ride whose
departure isn't in its timetable. And any change to the departures is still a new timetable, so change the
departures and correct the arrivals in separate saves. If you move or drop one, correct the arrivals first.

## What the brief left open

The owner has settled these.

- **How few is too few?** A route needs 10 trips of its own, or 20 to promise 19 days in 20, or 50 to
  promise 49 in 50. If you pick a weather, only the trips in that weather count. A trip is a route's
  own if it took just that route's legs, in order, or would have if you hadn't given up. That's when the
  Log names the route. So if you change a route's legs, its count starts again.
- **How did the vehicles that you didn't take run?** They get the delays of the one that you took on
  that line. But an earlier one had gone by the time that you reached the stop, and one that fell due
  while you waited there counts as canceled. This is an estimate, which your answers override.
- **Can a day be replayed on a route that you didn't take?** Only if the route has a bus, train or
  ferry, and you rode all of them that day, or would have if you hadn't given up. A walk, cycle or drive
  that you skipped is borrowed from the other days with the same weather, in turn. The route's card says
  how many such days it counts, and a switch turns them off.
- **Can borrowed days lift a route over the bar?** No. A leaving time has to be reliable enough both on
  all of the route's replayed days and on its own trips alone, and if no minute is, the route is "Not
  reliable enough". The main counts, the risks and a tie between routes go by all replayed days. Where a
  card or "What if" counts borrowed days, it also gives the figure for the route's own trips.
- **Which transfer is to blame?** It's the first at which you missed the last vehicle that was due to
  get you there in time, and never made up for it by catching such a vehicle further on. "Due" goes by
  the timetables and your usual pace. A canceled vehicle counts as missed, even if you took a slower
  one that left before it. A late day that has no such transfer just ran late, unless you were
  stranded, which is blamed on that stop.
- **Which vehicle did you take?** Until you pick one, it's the one that was due nearest to the time
  that you say it left, and at most 2 minutes after. Of two equally near, it's the earlier. If none
  was due by then, you have to pick one or add yours before you can save, and one that you pick is
  accepted however early it left. If you leave that time blank, it's the first that was due once you had
  reached the stop. A correction goes on guessing in this way, unless the trip's own times don't give
  its vehicle.
- **Can today's trip be saved before it's over?** No. If it ends after the present minute, typed or
  filled in, the form says when it would end, and keeps your times. So it does in a correction, though
  that's kept only while its form is open. Trips that are already saved stay, and Undo and backups bring
  them back as they were.
- **What if you correct a trip's times after its timetable has changed?** It still goes by the old
  one. You can pick your vehicle from either, and picking a departure that only today's has moves that
  ride onto today's timetable.
- **What if a timetable changes while a trip is unfinished?** A departure that you had picked, and
  that has since been dropped, goes by the newest timetable that had it. If none did, as can happen
  after you restore a backup, you're asked to pick again.
- **What if the page is open in two tabs?** They share one unfinished trip, and an open form shows the
  times that are noted in the other.
- **Close calls.** You can board in the minute that a vehicle leaves, and you take whichever gets in
  first. Arriving in the minute that you're due is on time, and being stranded is late. Percentages
  are rounded down. Of two routes with the same leaving time, the more reliable is recommended.
- **Limits.** There's one trip for each date, and none for a future date. A trip can't run past midnight.
  A leg has one timetable, with no other for weekends. Two tabs' edits aren't merged: if both edit one
  leg, route or logged trip, the later save wins, as does the later typing if they have unfinished trips
  with different dates. A half-typed leg or route isn't kept, so Escape, Back or a reload drops it
  without asking. Only a new trip is kept as you type.

## Limits that can hurt

The figures count days that have happened. They aren't a forecast. Besides the limits above, these can give
a time that **makes you late**, and still show 100%.

- **Days when you gave up.** The legs after that stop are assumed to go to plan, so a route can be
  recommended though its later vehicles were never logged. Only a single day's replay says so.
- **Days that are left out.** The board says how many, but they don't count against the route, even if its
  train didn't run on them.
- **A mistyped departure.** Mending it is a new timetable, so trips that you logged against it keep a delay
  that never happened. Delete those and log them again.
- **Putting back a dropped departure.** If you correct the other arrivals first, your old rides on it keep
  their delays. The safe order is to put it back as it was, save, and then correct the arrivals.
- **Blanks.** A time that you left blank is saved as if you had timed it, so it outlasts a correction of
  the timetable that it came from. The vehicle then seems to have got in early or late.
- **Catching up.** A new trip goes by today's timetable, whatever its date. Log old trips before you enter
  a new one, or they get a delay that never happened.
- **Two times on a line** of a timetable, as in `7:15, 7:45`, are one departure and its arrival. Only the
  badge under the timetable shows that.

These can **lose a trip**.

- **"Same all week"** fills in any day that isn't in the log. If that day's real trip is unfinished in
  another tab, it's then refused, and "Finish later" drops it. If you had just deleted it, Undo is refused.
- **Two tabs that correct one trip.** The later save undoes the other's changes, and doesn't say so.
- **A browser that's killed** can lose about the last minute's saves, even after "Saved the trip."

And one **leaves your data behind**.

- **"Erase everything"** doesn't remove a saved log that can't be read. Its text stays in the browser's
  storage, as "commute" or "commute.unread". Clear the site's data in your browser to remove it.

## What's proved, and what's only tested

`stet prove` proves the rules in this list for every input. Two gaps apply throughout.

- The proofs of the replay and the advice start from your trips as they're saved. That the form saves the
  times and answers that you gave it is only tested. So is which departure you were on course for, which
  is the one in "Didn't get the 7:42".
- An older log can name a departure that isn't in the timetable that was saved with it. How the rest of
  that line ran on that day is then only tested.

**Replaying a day**

- **Boarding.** A replayed traveler boards only one of that day's vehicles that hasn't left, and arrives
  as soon as anyone could have. Leaving earlier never gets her in later.
- **Your real trips.** Replayed from when you left, a trip gets in no later than you did, as long as its
  vehicles are still in the timetable at the same times. If you gave up, that goes for the legs before.
  A trip that takes one leg twice, which only a hand-edited backup can have, isn't covered.
- **Whole days.** A route replays exactly the days that the rules above allow, once each. Each leg that
  you took that day comes from that day. No vehicle is borrowed, and any other leg is borrowed from a day
  that had the same weather, and on which you finished it.
- **The vehicle that you took** keeps the times that you logged, while the timetable gives it the same
  departure and arrival.
- **Vehicles that you gave no answer for.** None is invented. One is canceled exactly when it fell due
  while you waited for a later one. Any other that was due before yours is gone when you reach the stop,
  unless it has since moved later. One that was due after yours, or is new, has exactly your delays. One
  that has moved keeps its delays, or stays canceled. None gets in before it has left.
- **Answers.** No replay boards a vehicle that a saved trip says was canceled, or a line on which nothing
  was running. One that you missed or let go leaves and gets in just when the rules above say, even after
  it has moved. However long it waited for you, it makes up no more time on the way than yours did.
- **Giving up.** Such a day is always one of its route's own trips. At that stop, each departure runs just
  as the rules above say. Nobody who gets there when you did, or later, boards one, unless it has since
  moved later. Each leg after that goes by today's timetable or its usual minutes.

**The advice**

- **Counts.** The on-time count is exactly the replayed days that arrive in time, and the rest are late.
  The same goes for a route's own trips. A percentage is never rounded up, so 100% means that no replayed
  day was late. A leaving time's counts and the number that it leaves out add up to your days in the chosen
  weather.
- **Too few trips.** A route's advice comes from its own legs, the days in the chosen weather, your
  deadline and your reliability. It's refused for too few trips exactly when fewer of those days are its
  own than that reliability needs.
- **The leaving time** is reliable enough both on all replayed days and on the route's own trips. So is
  every earlier minute, and no later one up to the deadline is. Borrowed days never make it later, or give
  a time where there would be none. If a route is "Not reliable enough", no minute would do, and none
  beats the counts that it shows.
- **The recommended route** is the one that lets you leave latest. Of two that tie, it's the one that was
  on time on the larger share of its days.
- **Risk.** Each late day is blamed by the rule above, with the median of the replayed days as your usual
  pace. It's never blamed on a walk, or on a stop that you didn't reach. Every transfer is listed with
  exactly its days, commonest first, and the causes add up to the late days. The biggest risk is the cause
  that lost the most, with any that tie.

**Logging and editing**

- **Times that have come.** A trip from the form, whether new, corrected or filled in, has no date or time
  after the present minute.
- **Which vehicle.** If you say when yours left, the form guesses the nearest of those that were due by 2
  minutes after that. It never fills in one that left more than 2 minutes early, unless you pick it.
- **Which timetable.** A new ride is logged under the newest timetable that has its departure. A corrected
  one keeps its timetable if that has its departure, if the ride had left before your change, or if the
  newer one has an older log's vehicle at both of its minutes. A leg that you didn't finish is logged under
  today's, or in a correction under the one that it had.
- **Your own vehicle** is never the miss that the form works out, even if an older log's timetable has it at
  another minute. Finding that minute, and that it then runs in the replay, are only tested.
- **Which answers are kept.** A ride lists the departure that you were on course for, and exactly those
  that fell due while you waited. When its answers are worked out again, it keeps each one whose departure
  is listed, and drops the rest.
- **Where a trip ends.** It ends at the first stop where you say that you gave up, and a new one keeps its
  whole route. The form drops no answer or tick past that stop. Ticking the box puts that ride's answers
  in reserve, and unticking it restores the reserve. What happens to that in between is only tested.
- **Correcting a trip.** If you leave its times alone, every leg stays as it was logged, but for any
  answers that you change. Otherwise that goes for each ride that had left before the first leg, vehicle or
  time that differs, except for when it got in. If you had given up by then, that stop keeps its miss and
  its answer.
- **Same all week.** It changes no trip that's already logged, and if the log refuses your own trip,
  nothing is saved. Of the days that the form names, it fills in exactly the week's other weekdays that
  aren't logged, and on which the trip would be over. Each is your trip with only its date changed, and the
  count is exactly the trips that were added. A correction, a Saturday or Sunday, or an unticked box fills
  in none.
- **The log.** No date is logged twice, and no route or trip names a leg or a timetable that has gone. The
  log takes any trip that keeps to that, and loses no day but the one that it corrects.
- **Editing a leg** changes no saved trip, and keeps every timetable that the leg has had, unless you're
  correcting its arrivals.
- **Correcting a leg's arrivals** is accepted whenever the departures are the same. Every trip keeps its
  date, weather, times, vehicles, missed connections and answers, and where you gave up. An earlier
  timetable's departure is corrected exactly when the present one gave it the same minute and arrival.
  Rides under the present timetable, or on such a departure in one that changed, count their delays from
  the corrected arrivals. No other ride or timetable changes.
- **Undo** replaces no trip, route or leg. A trip comes back only under its own timetable, and just as it
  was, but for any arrivals that you've corrected since.

The claims share a few short helpers with the code, such as `timetable.lists`, `Leg.runs_in` and
`Step.is_under`, so read those as part of them. `stet prove -v` names them.

**Checked as the page runs.** A saved log or a backup is refused if it has a date twice, or names a leg or
a timetable that has gone. Whenever a trip is made or read, it's checked that its times run in order, that
one you gave up ends where its last leg does, that no two of its answers disagree, and that none is about
the vehicle that you took.

**The rest is only tested.** That includes:

- **The form:** reading times, timetables and your clock, filling in blanks, and accepting a sound trip or
  a vehicle that you pick. Also breaking a tie between vehicles, telling whether a correction changed a
  time or picked a vehicle, and dropping an answer at the right moment.
- **The "Same all week" box:** that it's offered and remembered, that the form names every free day, and
  that nothing is saved when the form itself refuses your trip.
- **Keeping your work:** saving, backups, and that an unfinished trip outlasts a change of route, a second
  tab and a new timetable. Also that Undo works when nothing is in the way, and can tell a timetable that
  you corrected from a backup's.
- **New arrivals:** when you're asked why, that your answer is followed, and that adding a departure before
  or after makes no difference. Also which rides of a deleted trip a correction has reached.
- **The advice:** each reliability's numbers, which day a leg is borrowed from, that switching off borrowed
  days leaves a route's own trips unchanged, and that a log with no answers gets the advice that it did
  before you could give them.
- **All that's drawn:** the Log, each leg's card, what's marked as assumed, the board's warnings, and that
  each percentage is shown with its counts. Also that each screen passes the rules your own route,
  deadline, weather and choices.

The page tests read figures and drawings back, and compare them with answers worked out by hand. One test
does the same for generated months of trips, and another presses and types at random. A third compares
generated histories of trips, answers, giving up, timetables and corrections with a slow model.

## Stet's parts

The page uses Stet's look, icons, dialog, toasts, tooltips, combobox, uploads, extra/data_table and
extra/sortable. It leaves widgets/tabs, since each screen is a link that Back and a reload have to
return to. No part draws charts, so those are written here.
