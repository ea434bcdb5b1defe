import ./reading { Verdict }
import ./wardens { StonePlan, Warden }

test "a chick's condition decides where it lands" {
  expect [69, 70, 84, 85, 94, 95].map(condition => landing_for(condition))
    == [:rocks, :sandbar, :sandbar, :stack, :stack, :headland]
}

test "every chick flies, and one of the usual weight goes 338 m" {
  flights = of_brood(Season(1).brood)
  expect flights.map(flight => flight.name) == [:morwen, :jago, :tegen, :pip]
  expect flights.all(flight => flight.meters == 338)
}

test "chicks that tie are both the biggest bluffer" {
  var flights = of_brood(Season(1).brood)
  for index, bluff in [3, 30, 12, 30] { flights[index].bluff = bluff }
  expect biggest_bluffers(flights) == [:jago, :pip]
}

test "left alone to the end, seed 2 makes Jago the biggest bluffer" {
  var season = Season(2)
  while not season.is_over() { season.tick() }

  flights = of_brood(season.brood)
  expect flights.map(flight => flight.grubs) == [96, 152, 33, 64]
  expect biggest_bluffers(flights) == [:jago]
}

fn times_found(played: Season, name: Name, verdict: Verdict) -> Int {
  reading.history(played.notebook.visits, name).count(found => found.verdict() == verdict)
}

test "the chick that's most often in the chart's bluffing zone is nearly always the true bluffer" {
  warden = each(wardens.attentive, wardens.poor_farmer)
  var revealed = 0
  for seed in 0..30 {
    played = warden.play(seed)
    suspect = Name.all.max_by(name => times_found(played, name, :bluffing))
    if suspect is some(name) and biggest_bluffers(of_brood(played.brood)).has(name) {
      revealed += 1
    }
  }

  expect revealed >= 27
}

test "in a lean season, the plump and loud chick is the bluffer, and not one too tired to ask" {
  played = wardens.poor_farmer.play(151)
  expect Name.all.map(name => times_found(played, name, :bluffing)) == [1, 11, 0, 0]
  expect times_found(played, :morwen, :spent) == 10
  expect biggest_bluffers(of_brood(played.brood)) == [:jago]
}

test "a chick with the loudest habit isn't blamed if it was too tired to use it" {
  played = wardens.poor_farmer.play(78)
  expect Name.all.map(name => times_found(played, name, :bluffing)) == [3, 0, 0, 0]
  expect times_found(played, :pip, :spent) == 11
  expect biggest_bluffers(of_brood(played.brood)) == [:morwen]
}

fn seasons_when_all_cross(stone: StonePlan) -> Int {
  warden = Warden { ..wardens.attentive, days_between_visits: 3, stone }
  seasons = List.filled_by(40, seed => warden.play(seed))
  seasons.count(played => of_brood(played.brood).all(flight => flight.is_strong()))
}

test "the stone pays when it's used on a bluffer, and costs when it's used on a quiet chick" {
  without = seasons_when_all_cross(:nobody)
  expect seasons_when_all_cross(:loudest_bluffer) >= without + 5
  expect seasons_when_all_cross(:quietest) < without
}
