import ./reading
import ./wardens

test "a chick's condition decides where it lands" {
  expect [69, 70, 84, 85, 94, 95].map(condition => landing_for(condition))
    == [:rocks, :sandbar, :sandbar, :stack, :stack, :headland]
}

test "every chick flies, and one of the usual weight goes 338 m" {
  flights = of_brood(Season(1).brood)
  expect flights.map(flight => flight.name) == [:morwen, :jago, :tegen, :pip]
  expect flights.all(flight => flight.meters == 338)
}

test "chicks that tie are both the biggest bluffer" {
  var flights = of_brood(Season(1).brood)
  for index, bluff in [3, 30, 12, 30] { flights[index].bluff = bluff }
  expect biggest_bluffers(flights) == [:jago, :pip]
}

test "the chick that's most often in the chart's bluffing zone is nearly always the true bluffer" {
  var revealed = 0
  for seed in 0..30 {
    played = wardens.attentive.play(seed)
    suspect = Name.all.max_by(name => {
      reading.history(played.notebook.visits, name).count(found => found.verdict() == :bluffing)
    })

    if suspect is some(name) and biggest_bluffers(of_brood(played.brood)).has(name) {
      revealed += 1
    }
  }

  expect revealed >= 27
}
