// The warden's notebook, which has all that the player knows about the chicks.
import ./brood { Brood }
import ./calendar { Tick }
import ./chick { Chick }
import ./choice { Noise }
import ./names { Name }
import ./placing { Placing }

// A visit notes the average noise of this many feedings, which is about a day and a half's worth.
const feedings_remembered = 6

pub data Weighing { milligrams: Int, noise: Noise }

// `placing` is filled in as the player leaves the nest.
pub data Visit { key at: Tick, weighings: [Weighing; 4], placing: Placing = Placing {} }

pub fn Visit.weighing(self, name: Name) -> Weighing { @weighings[Int(name)] }

pub type Notebook { pub readonly visits: List<Visit> = [], heard: List<[Noise; 4]> = [] }

pub fn Notebook.new() -> Notebook { Notebook {} }

// The time of the latest weighing, or the season's start if there has been none.
pub fn Notebook.weighed_at(self) -> Tick { @visits.last()?.at else 0 }

// Begging carries to the clifftop, so hearing it takes no visit.
pub fn Notebook.listen(edit self, brood: Brood) {
  claim never uses Chick.true_weight
  claim @heard.last() is some(latest)
    and every name: Name { latest[Int(name)] == brood.chick(name).noise }

  var calls: [Noise; 4] = [0; 4]
  for name in Name.all { calls[Int(name)] = brood.chick(name).noise }

  @heard.push(calls)
  if @heard.size > feedings_remembered { _ = @heard.remove(0) }
}

pub fn Notebook.recent_noise(self, name: Name) -> Noise {
  if @heard.is_empty() { return 0 }
  @heard.sum(calls => Int(calls[Int(name)])) / @heard.size
}

pub fn Notebook.weigh(edit self, brood: Brood, at: Tick) {
  weighings = [
    @weighing_of(:morwen, brood),
    @weighing_of(:jago, brood),
    @weighing_of(:tegen, brood),
    @weighing_of(:pip, brood),
  ]
  @visits.push(Visit { at, weighings })
}

pub fn Notebook.note_placing(edit self, placing: Placing) {
  proved require not @visits.is_empty()

  @visits[@visits.size - 1].placing = placing
}

fn Notebook.weighing_of(self, name: Name, brood: Brood) -> Weighing {
  Weighing { milligrams: brood.chick(name).true_weight(), noise: @recent_noise(name) }
}
