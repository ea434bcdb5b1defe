// What the notebook's visits say about each chick. The cards and the charts are drawn from this.
import ./calendar { Tick }
import ./choice { Noise }
import ./handbook
import ./names { Name }
import ./notebook { Visit, Weighing }

pub data Reading { key at: Tick, age: Size, grams: Int, condition: Int, noise: Noise }

pub table Verdict | label: Str {
  thriving        | "Doing well"
  hungry          | "Hungry"
  bluffing        | "Bluffing"
  spent           | "Too tired to ask"
}

// A chick is thin below this condition.
pub const thin = 90

// An honest chick's noise wanders by less than this.
pub const leeway = 20

// The handbook's rule of thumb for how loudly a chick in this condition ought to beg.
pub fn honest_noise(condition: Int) -> Int { min(40 + (100 - condition) * 2, 100) }

pub fn Reading.verdict(self) -> Verdict {
  excess = @noise - honest_noise(@condition)
  if @condition >= thin {
    return if excess >= leeway { :bluffing } else { :thriving }
  }

  if excess <= -leeway { :spent } else { :hungry }
}

pub fn of_visit(visit: Visit, name: Name) -> Reading {
  Weighing { milligrams, noise } = visit.weighing(name)
  age = name.age_at(visit.at)
  condition = handbook.condition(milligrams, age)
  Reading { at: visit.at, age, grams: (milligrams + 500).floor_div(1000), condition, noise }
}

pub fn history(visits: [Visit], name: Name) -> List<Reading> {
  // There's one reading for each visit, with this chick's weight at that visit to the nearest gram.
  claim result.size == visits.size
  claim every index, visit in visits {
    result[index].at == visit.at
      and -500 <= 1000 * result[index].grams - visit.weighing(name).milligrams <= 500
  }

  // It's charted at this chick's own age, and with its own noise.
  claim every index, visit in visits {
    result[index].age == name.age_at(visit.at) and result[index].noise == visit.weighing(name).noise
  }

  visits.map(visit => of_visit(visit, name))
}
