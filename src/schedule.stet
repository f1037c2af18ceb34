// Which seed a command starts next: its retries first, and then fresh seeds in order.
import ./study { Study }

pub type Schedule {
  // The retries that have no saved try yet, whether or not they've been started.
  pub readonly owed_retries: Set<Int>,
  unstarted_retries: Deque<Int>,
  next_fresh_seed: Int,
  max_runs: Int,
}

// `retries` are failed seeds, which are started in that order. They use none of `max_runs`.
pub fn Schedule.new(study: Study, retries: [Int], max_runs: Int) -> Schedule {
  Schedule {
    owed_retries: Set.of(retries),
    unstarted_retries: Deque.of(copy retries),
    next_fresh_seed: study.first_unfinished,
    max_runs,
  }
}

// Gives each seed just once. Without `wants_fresh`, it gives only retries.
pub fn Schedule.next_seed(edit self, study: Study, wants_fresh: Bool) -> Int? {
  if @unstarted_retries.pop_front() is some(seed) { return seed }
  if not wants_fresh { return none }

  while not study.is_fresh(@next_fresh_seed) { @next_fresh_seed += 1 }
  fresh_seed = @next_fresh_seed
  if fresh_seed - Int(study.plan.first_seed) >= @max_runs { return none }
  @next_fresh_seed += 1
  fresh_seed
}

pub fn Schedule.note_saved(edit self, seed: Int) { _ = @owed_retries.swap_remove(seed) }
