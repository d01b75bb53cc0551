import ./clock { Minute }
import ./timetable { Run }

pub fn at(time: Str) -> Minute { clock.parse(time) else panic("that isn't a time") }

pub fn run(departs: Str, arrives: Str) -> Run { Run { departs: at(departs), arrives: at(arrives) } }
