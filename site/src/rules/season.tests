import ./calendar { day_at }
import ./chick { habit_of }
import ./reading

fn Season.pass(edit self, ticks: Int) {
  for _ in 0..ticks { @tick() }
}

fn Season.pass_until(edit self, tick: Tick) { @pass(tick - @now) }

// The page's tests compare what it shows with this.
pub fn true_brood(season: Season) -> Brood { season.brood }

// Two seasons that should have gone the same way. A replay forgets `last_fed`, so that may differ.
pub fn expect_same(season: Season, other: Season) {
  expect season.now == other.now and season.seed == other.seed and season.rope == other.rope
  expect season.brood == other.brood and season.parents == other.parents
  expect season.notebook == other.notebook and season.clifftop == other.clifftop
}

test "the first beakful is handed out one grub at a time" {
  var season = Season(1)
  eaten = List.filled_by(8, _ => {
    season.tick()
    season.brood.grubs_eaten()
  })

  expect eaten == [0, 0, 1, 1, 2, 2, 3, 3]
  expect season.brood.calls() == [0, 0, 0, 0]
}

test "the parents take a patch each, and leave the closed ones alone" {
  var season = Season(1)
  season.play(:toggle(:dunes))
  season.pass_until(day_at(2, "05:00"))
  worn = Patch.all.filter(patch => season.clifftop.richness(patch) < 1000)
  expect worn == [:sheep_walk, :dunes]
}

test "the parents never feed at the same time" (seed: Int, patch: Patch) {
  var season = Season(seed)
  season.play(:toggle(patch))
  for _ in 0..200 {
    season.tick()
    expect season.parents.count(parent => parent.stage == :feeding) <= 1
  }
}

test "the season stops after 28 days" {
  var season = Season(1)
  season.pass_until(day_at(28, "20:45"))
  expect not season.is_over()
  season.pass(5)
  expect season.is_over() and season.day() == 29
}

// Lets the season run until a chick is fed, leaving the nest at once if the player gets there.
fn tick_of_next_grub(take season: Season) -> Int? {
  eaten = season.brood.grubs_eaten()
  while season.brood.grubs_eaten() == eaten {
    if season.is_over() { return none }
    season.play(:put_back(Placing {}))
    season.tick()
  }

  season.now
}

// When the next grub comes if the player stays on top, and when it comes if they rope down now.
fn without_and_with_visit(take season: Season) -> (Int, Int?) {
  undisturbed = tick_of_next_grub(season) else panic("no grub was on its way")
  season.play(:rope_down)
  (undisturbed, tick_of_next_grub(season))
}

test "a visit at any time delays the next grub, by three hours if there are three left" (
  seed: Int,
  patch: Patch,
) {
  var season = Season(seed)
  season.play(:toggle(patch))
  while season.can_rope_down() {
    (undisturbed, delayed) = without_and_with_visit(season)
    if undisturbed + 3 * ticks_per_hour <= season_ticks {
      expect delayed == undisturbed + 3 * ticks_per_hour
    } else {
      expect delayed is none or (delayed == season_ticks and undisturbed < season_ticks)
    }

    season.tick()
  }

  expect season.now == day_at(28, "18:00")
}

test "on the last evening, a visit puts the next grub off until the last meal, or for good" {
  var sooner = Season(0), lost = Season(5)
  sooner.pass_until(day_at(28, "17:00"))
  lost.pass_until(day_at(28, "17:00"))
  expect without_and_with_visit(sooner) == (day_at(28, "19:30"), some(season_ticks))
  expect without_and_with_visit(lost).1 is none
}

test "the chicks are weighed once, on reaching the nest, where the clock stops" {
  var season = Season(1)
  season.play(:rope_down)
  season.pass_until(day_at(1, "06:15"))
  season.play(:rope_down)
  season.play(:put_back(Placing { front: :pip }))
  expect season.notebook.visits.is_empty() and season.brood.order[0] != :pip

  season.pass(50)
  expect season.now == day_at(1, "06:30")
  expect season.notebook.visits.map(visit => visit.at) == [season.now]
  season.play(:put_back(Placing { front: :pip }))
  expect season.brood.order[0] == :pip
}

// Ropes down, puts the chicks back and climbs up again.
fn Season.visit(edit self, placing: Placing) {
  @play(:rope_down)
  @pass(climb_ticks)
  @play(:put_back(placing))
  @pass(climb_ticks)
}

test "README.md's first visit has the same weights and times with any brood" (seed: Int) {
  var season = Season(seed)
  expect tick_of_next_grub(season) == day_at(1, "05:45")

  season.visit(Placing { front: :pip })
  expect Name.all.map(name => reading.history(season.notebook.visits, name)[0].grams)
    == [111, 81, 55, 36]
  expect tick_of_next_grub(season) == day_at(1, "08:45")
}

// Runs until a parent has given the last grub of a beakful, and returns who was in front for it.
fn Season.finish_beakful(edit self) -> Name {
  loop {
    front = @brood.order[0]
    feeder = @parents.find_where(parent => parent.stage == :feeding)
    if not @is_running() { panic("the season stopped") }
    @tick()
    if feeder is some(who) and @parents[who].grubs == 0 { return front }
  }
}

test "a held chick keeps the front for eight whole beakfuls, after any that was interrupted" (
  seed: Int,
  start: u8,
  patch: Patch,
  name: Name,
) {
  var season = Season(seed)
  season.play(:toggle(patch))
  season.pass_until(each(0, day_at(11, "20:00"), day_at(21, "10:00")) + Int(start))
  interrupted = season.parents.count(parent => parent.stage == :feeding)
  season.visit(Placing { front: name })
  for _ in 0..interrupted + 8 { expect season.finish_beakful() == name }

  expect season.brood.held_in_front() is none
}

test "Pip, put in front after a beakful's first grub, is pushed back as the ninth new one begins" {
  var season = Season(1)
  season.pass_until(day_at(1, "05:45"))
  season.visit(Placing { front: :pip })
  expect season.brood.grubs_eaten() == 1 and season.parents[0].grubs == 2
  for _ in 0..1 + 8 { expect season.finish_beakful() == :pip }

  expect season.finish_beakful() != :pip
}

test "a second visit leaves the held chick in front, unless it puts another there" {
  var season = Season(1)
  season.visit(Placing { front: :pip })
  for _ in 0..1 + 3 { _ = season.finish_beakful() }

  (chosen, held, beakfuls) = each<(Name?, Name, Int)>((none, :pip, 5), (:tegen, :tegen, 8))
  season.visit(Placing { front: chosen })
  for _ in 0..beakfuls { expect season.finish_beakful() == held }

  expect season.brood.held_in_front() is none
}

test "a habit changes only as a feeding ends, if the chick called, and rises only if it was fed" (
  seed: Int,
  steps: List<(Move, u8)>,
) {
  var season = Season(seed)

  // The brood as this feeding began. Its noise and grubs are used, and not what a chick remembers.
  var begging = season.brood
  for (move, ticks) in steps {
    season.play(move)

    // The last tick can hold two whole feedings, which can't be told apart from outside.
    for _ in 0..min(Int(ticks), season_ticks - 1 - season.now) {
      earlier = copy season
      season.tick()
      has_ended =
        [0, 1].any(who => earlier.parents[who].grubs > 0 and season.parents[who].grubs == 0)
      for name in Name.all {
        (chick, at_start) = (season.brood.chick(name), begging.chick(name))
        change = habit_of(chick) - habit_of(earlier.brood.chick(name))
        if change != 0 { expect has_ended and at_start.noise > 0 }
        if change > 0 { expect chick.grubs > at_start.grubs }
      }

      for who, parent in season.parents {
        if parent.stage == :feeding and earlier.parents[who].stage != :feeding {
          begging = season.brood
        }
      }
    }
  }
}

test "left alone for ten days, seed 2 has these grubs, and a visit finds these weights" {
  var season = Season(2)
  season.pass_until(day_at(11, "05:00"))
  expect season.day() == 11 and calendar.time_of(season.now) == "05:00"
  expect Name.all.map(name => season.brood.chick(name).grubs) == [36, 51, 15, 24]

  season.visit(Placing {})
  expect Name.all.map(name => reading.history(season.notebook.visits, name)[0].grams)
    == [243, 237, 143, 163]
}

test "it's too late to rope down just before the young fly" {
  var season = Season(1)
  season.pass_until(day_at(28, "18:00"))
  season.play(:rope_down)
  expect season.rope == :stowed
}

test "every grub has been eaten by the end of the season" (seed: Int, patch: Patch) {
  var season = Season(seed)
  season.play(:toggle(patch))
  season.pass_until(season_ticks)
  expect Name.all.sum(name => season.brood.chick(name).grubs) == season.grubs_dug
}

test "a player who never leaves the rope starves the brood, but still reaches the end" {
  var season = Season(1)
  while not season.is_over() {
    season.play(:rope_down)
    season.play(:put_back(Placing {}))
    season.tick()
  }

  expect season.notebook.visits.size == 149
  expect Name.all.all(name => 0 < season.brood.chick(name).condition() < 50)
}

fn Season.grubs(self) -> List<Int> { Name.all.map(name => @brood.chick(name).grubs) }
fn Season.date(self) -> Text { "day {@day()}, {calendar.time_of(@now)}" }

fn Season.pass_until_stone_has(edit self, feedings: Int) {
  while @brood.stone_for > feedings { _ = @finish_beakful() }
}

fn on_day_11(placing: Placing) -> Season {
  var season = Season(2)
  season.pass_until(day_at(11, "05:00"))
  expect season.brood.order == [:jago, :pip, :morwen, :tegen] and season.grubs() == [36, 51, 15, 24]
  season.visit(placing)
  season
}

test "behind the stone, Jago learns that noise doesn't pay" {
  var season = on_day_11(Placing { front: :tegen, stone: :jago })
  expect season.brood.order == [:tegen, :pip, :morwen, :jago]
  expect habit_of(season.brood.chick(:jago)) == 35

  season.pass_until_stone_has(0)
  expect season.date() == "day 12, 11:30" and season.grubs() == [40, 51, 23, 29]
  expect habit_of(season.brood.chick(:jago)) == 15

  season.pass_until(season_ticks)
  expect season.grubs() == [76, 144, 78, 47]
}

test "the same visit without the stone ends as it always did" {
  var season = on_day_11(Placing { front: :tegen })
  season.pass_until(season_ticks)
  expect season.grubs() == [104, 167, 41, 33]
}

test "the stone applies to the rest of an interrupted beakful, which isn't counted" {
  var season = Season(2), without = Season(2)
  expect season.parents[0].grubs == 3
  without.visit(Placing {})
  _ = without.finish_beakful()
  expect without.grubs() == [1, 1, 1, 0]

  season.visit(Placing { stone: :tegen })
  _ = season.finish_beakful()
  expect season.date() == "day 1, 09:45" and season.grubs() == [1, 1, 0, 1]
  expect season.brood.stone_for == 8

  season.pass_until_stone_has(7)
  expect season.date() == "day 1, 13:15"
  season.pass_until_stone_has(1)
  expect season.date() == "day 2, 12:00"
  season.pass_until_stone_has(0)
  expect season.date() == "day 2, 13:30" and season.grubs() == [6, 9, 1, 6]
}

test "a later visit can leave, renew, change or empty the stone" {
  var season = on_day_11(Placing { stone: :jago })
  season.pass_until_stone_has(3)
  for name in [Name.morwen, Name.pip, Name.tegen] { season.visit(Placing { front: name }) }

  expect season.brood.order == [:tegen, :pip, :morwen, :jago]

  // Each row has the choices, and then the order, who's held in front and the stone's count.
  (placing, order, held, left) = each<(Placing, [Name; 4], Name?, Int)>(
    (Placing {}, [:tegen, :pip, :morwen, :jago], :tegen, 3),
    (Placing { stone: :jago }, [:tegen, :pip, :morwen, :jago], :tegen, 8),
    (Placing { stone: :pip }, [:tegen, :morwen, :jago, :pip], :tegen, 8),
    (Placing { front: :pip }, [:pip, :tegen, :morwen, :jago], :pip, 3),
    (Placing { front: :jago }, [:jago, :tegen, :pip, :morwen], :jago, 0),
    (Placing { stone: :tegen }, [:pip, :morwen, :jago, :tegen], none, 8),
    (Placing { front: :jago, stone: :tegen }, [:jago, :pip, :morwen, :tegen], :jago, 8),
  )

  season.visit(placing)
  expect season.brood.order == order and season.brood.stone_for == left
  expect season.brood.held_in_front() == held
    and season.brood.held_for == if held is none { 0 } else { 8 }
  expect season.notebook.visits.last()?.placing == placing
}

test "a chick stays behind the stone for eight whole beakfuls, after any that was interrupted" (
  seed: Int,
  start: u8,
  patch: Patch,
  name: Name,
) {
  var season = Season(seed)
  season.play(:toggle(patch))
  season.pass_until(each(0, day_at(21, "10:00")) + Int(start))
  interrupted = season.parents.count(parent => parent.stage == :feeding)
  season.visit(Placing { stone: name })
  for left in reverse 1..=interrupted + 8 {
    expect season.brood.behind_stone() == name and season.brood.stone_for == min(left, 8)
    _ = season.finish_beakful()
  }

  expect season.brood.behind_stone() is none
}

test "a beakful that a later visit interrupts still counts, unless the eight start again" {
  var season = on_day_11(Placing { stone: :jago })
  season.pass_until_stone_has(1)
  while season.parents.all(parent => parent.stage != :feeding) { season.tick() }

  (placing, left) = each(
    (Placing {}, 0),
    (Placing { front: :pip }, 0),
    (Placing { front: :jago }, 0),
    (Placing { stone: :jago }, 8),
    (Placing { stone: :pip }, 8),
  )

  season.visit(placing)
  _ = season.finish_beakful()
  expect season.brood.stone_for == left
}
