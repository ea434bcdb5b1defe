// What a season is at each moment of its diary, and lemmas about that. Only claims use these. A
// season here is none only if the rules would panic on the way to it.
part of diary

spec fn as_played(seed: Int, entries: [Entry], now: Tick) -> Season? {
  left_until(try after_moves(seed, entries), now)
}

spec fn after_moves(seed: Int, entries: [Entry]) -> Season? {
  last = entries.last() else return begun(seed)
  moved(try left_until(try after_moves(seed, entries[..entries.size - 1]), last.at), last.move)
}

spec fn left_until(season: Season, tick: Tick) -> Season? {
  decreases tick - season.now

  if season.now >= tick or not season.is_running() { return season }
  left_until(try ticked(season), tick)
}

fn begun(seed: Int) -> Season? { Season(seed) }

fn ticked(take season: Season) -> Season? {
  season.tick()
  season
}

fn moved(take season: Season, move: Move) -> Season? {
  season.play(move)
  season
}

fn as_opened(take season: Season) -> Season {
  season.forget_last_fed()
  season
}

// Whether the clock got to each time that's written down, as it has in any diary that the page
// saves.
spec fn is_true_to_time(seed: Int, entries: [Entry], now: Tick) -> Bool {
  season = as_played(seed, entries, now) else return false
  last = entries.last() else return season.now == now
  season.now == now and is_true_to_time(seed, entries[..entries.size - 1], last.at)
}

// The clock only goes forward, and any weighing on the way is later than its start.
proof fn waiting_only_adds(start: Season, tick: Tick) {
  decreases tick - start.now
  claim if left_until(start, tick) is some(end) {
    start.now <= end.now <= max(start.now, tick)
      and (end.notebook.visits == start.notebook.visits or end.notebook.weighed_at() > start.now)
  }

  if start.now < tick and start.is_running() and ticked(start) is some(next) {
    waiting_only_adds(next, tick)
  }
}

// Stopping the clock at any time since the latest weighing leaves the same visits.
proof fn waiting_less(start: Season, tick: Tick, to: Tick) {
  require start.now <= to
  decreases tick - start.now
  claim if left_until(start, tick) is some(end) and end.notebook.weighed_at() <= to <= end.now {
    left_until(start, to) is some(then)
      and then.now == to
      and then.notebook.visits == end.notebook.visits
  }

  waiting_only_adds(start, tick)
  if start.now < to and start.now < tick and start.is_running() and ticked(start) is some(next) {
    waiting_less(next, tick, to)
  }
}

proof fn moves_are_past(seed: Int, entries: [Entry], now: Tick) {
  require is_true_to_time(seed, entries, now)
  claim every entry in entries { entry.at <= now }
  claim after_moves(seed, entries) is some(season) and season.now == (entries.last()?.at else 0)

  if after_moves(seed, entries) is some(season) { waiting_only_adds(season, now) }
  if entries.last() is some(last) { moves_are_past(seed, entries[..entries.size - 1], last.at) }
}

// Moves since the latest weighing weren't made at the nest, so dropping them changes no visit.
proof fn cutting_short(seed: Int, entries: [Entry], now: Tick, kept: Int, to: Tick) {
  require is_true_to_time(seed, entries, now) and to <= now
  require 0 <= kept <= entries.size
  require kept == 0 or entries[kept - 1].at <= to
  require kept == entries.size or entries[kept].at > to
  claim if as_played(seed, entries, now) is some(end) and end.notebook.weighed_at() <= to {
    as_played(seed, entries[..kept], to) is some(then)
      and then.notebook.visits == end.notebook.visits
      and is_true_to_time(seed, entries[..kept], to)
  }

  claim every index in kept..entries.size { entries[index].at > to }

  moves_are_past(seed, entries, now)
  if after_moves(seed, entries) is some(season) {
    waiting_only_adds(season, now)
    if kept == entries.size {
      waiting_less(season, now, to)
    } else {
      (earlier, last) = (entries[..entries.size - 1], entries[entries.size - 1])
      moves_are_past(seed, earlier, last.at)
      cutting_short(seed, earlier, last.at, kept, to)
    }
  }
}
