// The schedule: a week of shows, and then the late shows.
import json { Json }
import ../rules/puzzle { Puzzle }
import ./broadcast { Broadcast }
import ./late { LateNumber }
import ./week { Day }

pub type Show = day(Day) | late(LateNumber)
Show is Json

pub fn Show.label(self) -> Str {
  match self {
    :day(day) => day.label
    :late(_) => "Late show"
  }
}

pub fn Show.broadcast(self) -> Broadcast {
  match self {
    :day(day) => day.broadcast()
    :late(number) => late.broadcast(number)
  }
}

pub fn Show.puzzle(self) -> Puzzle { Puzzle(@broadcast().scene) }

// The last late show is followed by the first.
pub fn Show.next(self) -> Show {
  match self {
    :day(:sunday) => :late(1)
    :day(day) => :day(Day.all[Int(day) + 1])
    :late(number) => :late(LateNumber.of(number + 1) else 1)
  }
}
