// Why the approaches stay those of the job, a stroke at a time.
part of bites

proof fn bites_are_the_jobs(
  before: Approaches,
  entered: Approaches,
  job: Job,
  move: Move,
  at: Int,
  shavings: [Shaving],
) {
  require job.takes_just(move, at, shavings) and before.follows(job, move, at)
  require entered.has_entered(before, move.strokes[at], move.is_rapid, job.setup.grid)
  claim every bite: Bite {
    job.bites(move, at, bite) == any shaving in shavings { entered.bite_of(shaving) == bite }
  }
}

proof fn tops_follow(
  before: Approaches,
  entered: Approaches,
  left: Approaches,
  job: Job,
  move: Move,
  at: Int,
  shavings: [Shaving],
) {
  require job.takes_just(move, at, shavings) and before.follows(job, move, at)
  require entered.has_entered(before, move.strokes[at], move.is_rapid, job.setup.grid)
  require left.has_left(entered, move.strokes[at], move.is_rapid, shavings, job.setup.grid)
  claim left.follows(job, move, at + 1)
}
