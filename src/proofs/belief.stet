// What an edit leaves, for claims that can't make it themselves. The program runs none of this.
part of belief

// What a belief is once `mark` is judged and recorded.
pub fn believed<L: Log>(take belief: Belief<L>, mark: Mark, own_last: Number?) -> Belief<L> {
  belief.record(mark, belief.judge(mark, own_last))
  belief
}

// What a log's timeline is once `mark` is added.
pub fn with_mark<L: Log>(take log: L, mark: Mark) -> Timeline {
  log.add(mark)
  log.timeline()
}
