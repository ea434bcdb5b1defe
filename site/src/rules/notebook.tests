import random

test "a chick's recent noise is the average of the last six feedings" {
  var rng = random.new(1), notebook = Notebook()
  expect notebook.recent_noise(:jago) == 0

  notebook.heard = List.filled_by(6, index => [0, 10 * (index + 1), 0, 0])
  expect notebook.recent_noise(:jago) == 35

  // These chicks haven't begged yet, so a 0 takes the place of the 10.
  notebook.listen(Brood(edit rng))
  expect notebook.recent_noise(:jago) == 33
}
