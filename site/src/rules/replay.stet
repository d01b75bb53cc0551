// Sends a traveler through one day's conditions, from any leaving time.
import ./timetable { Run }
import ./vehicles { Vehicle }

// What one leg had in store that day.
pub type Stage = paced(minutes: Size) | timetabled(List<Vehicle>)

// The traveler's way along one leg. She waits at the stop from `began` until the vehicle has
// `left`.
pub data Hop { began: Int, left: Int, ended: Int, run: Run? } where began <= left <= ended

// Of the vehicles that are still to leave, picks the one that gets in first. She can step onto one
// in the minute that it leaves.
fn board(vehicles: [Vehicle], now: Int) -> Vehicle? {
  claim (result is none) == vehicles.all(vehicle => vehicle.left < now)
  claim if result is some(boarded) {
    vehicles.has(boarded)
      and boarded.left >= now
      and every other in vehicles { other.left < now or boarded.arrived <= other.arrived }
  }

  vehicles.filter(vehicle => vehicle.left >= now).min_by(vehicle => vehicle.arrived)
}

// Returns none if the last vehicle has gone.
fn cross(stage: Stage, now: Int) -> Hop? {
  claim result?.ended == soonest_across(stage, now)
  claim if result is some(hop) { hop.began == now and could_happen(hop, stage) }

  match stage {
    :paced(minutes) => Hop { began: now, left: now, ended: now + minutes, run: none }
    :timetabled(vehicles) => {
      vehicle = try board(vehicles, now)
      Hop { began: now, left: vehicle.left, ended: vehicle.arrived, run: vehicle.run }
    }
  }
}

// When she gets to the end of these stages, or none if she's stranded on the way.
pub fn arrival(stages: [Stage], leave: Int) -> Int? {
  claim result == soonest(stages, leave)

  last = stages.last() else return leave
  reached = try arrival(stages[..stages.size - 1], leave)
  cross(last, reached)?.ended
}

pub fn is_on_time(stages: [Stage], leave: Int, deadline: Int) -> Bool {
  arrival(stages, leave) is some(arrived) and arrived <= deadline
}

// The same journey, with a hop for each stage. It stops short if she's stranded.
pub fn travel(stages: [Stage], leave: Int) -> List<Hop> {
  claim is_journey(result, stages, leave)

  // Only a vehicle can leave her stranded.
  claim if result.size < stages.size { stages[result.size] is :timetabled(_) }

  // It's the journey that the figures count.
  claim if result.size == stages.size { soonest(stages, leave) == end_of(result, leave) }
  claim if result.size < stages.size { soonest(stages, leave) is none }

  var hops = List<Hop>()
  for at, stage in stages {
    invariant hops.size == at and soonest(stages[..at], leave) == end_of(hops, leave)

    hop = cross(stage, end_of(hops, leave)) else {
      proof stays_stranded(stages, at + 1, leave)
      break
    }

    hops.push(hop)
  }

  hops
}

pub fn end_of(hops: [Hop], leave: Int) -> Int { hops.last()?.ended else leave }

// Each hop begins where the one before it ended, and goes as it could have that day.
pub spec fn is_journey(hops: [Hop], stages: [Stage], leave: Int) -> Bool {
  hops.size <= stages.size and every at, hop in hops {
    hop.began == end_of(hops[..at], leave) and could_happen(hop, stages[at])
  }
}

// A replayed traveler never boards a vehicle that has already left.
spec fn could_happen(hop: Hop, stage: Stage) -> Bool {
  match stage {
    :paced(minutes) => hop.ended == hop.began + minutes and hop.run is none
    :timetabled(vehicles) => any vehicle in vehicles {
      vehicle.left >= hop.began
        and vehicle.left == hop.left
        and vehicle.arrived == hop.ended
        and vehicle.run == hop.run
    }
  }
}

// The soonest that anyone could arrive, using only vehicles that haven't left.
pub spec fn soonest(stages: [Stage], leave: Int) -> Int? {
  last = stages.last() else return leave
  soonest_across(last, try soonest(stages[..stages.size - 1], leave))
}

spec fn soonest_across(stage: Stage, now: Int) -> Int? {
  match stage {
    :paced(minutes) => now + minutes
    :timetabled(vehicles) => vehicles.filter(it => it.left >= now).map(it => it.arrived).min()
  }
}

// Leaving earlier never gets her in later, so "leave by" is safe to say.
pub proof fn earlier_is_no_worse(stages: [Stage], earlier: Int, later: Int) {
  require earlier <= later
  claim if soonest(stages, later) is some(slow) {
    soonest(stages, earlier) is some(quick) and quick <= slow
  }

  if stages.size > 0 {
    earlier_is_no_worse(stages[..stages.size - 1], earlier, later)
  }
}

proof fn stays_stranded(stages: [Stage], count: Int, leave: Int) {
  require 0 <= count <= stages.size and soonest(stages[..count], leave) is none
  claim soonest(stages, leave) is none

  if count < stages.size { stays_stranded(stages[..stages.size - 1], count, leave) }
}
