// Why the approaches stay those of the job, a stroke at a time.
part of bites

proof fn wholes_are_bites(
  before: Approaches,
  entered: Approaches,
  job: Job,
  move: Move,
  at: Int,
  shavings: [Shaving],
) {
  require job.takes_just(move, at, shavings) and before.follows(job, move, at)
  require entered.has_entered(before, move.strokes[at], move.is_rapid, job.setup.grid)
  claim every wood: Shaving {
    job.bites(move, at, wood) == any shaving in shavings { entered.whole(shaving) == wood }
  }
}

proof fn tops_follow(
  before: Approaches,
  entered: Approaches,
  left: Approaches,
  job: Job,
  move: Move,
  at: Int,
  shavings: [Shaving],
) {
  require job.takes_just(move, at, shavings) and before.follows(job, move, at)
  require entered.has_entered(before, move.strokes[at], move.is_rapid, job.setup.grid)
  require left.has_left(entered, move.strokes[at], move.is_rapid, shavings, job.setup.grid)
  claim left.follows(job, move, at + 1)
}
