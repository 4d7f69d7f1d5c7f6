// How long each queue keeps its messages, as stated by `--retention`.
import time
import ./expiry { Retention }

// `named` is in the order that it was given, and `others` covers every queue that isn't in it.
pub data Retentions { named: Map<Text, Retention> = Map(), others: Retention? = none }

pub table Mistake | message: LogLine {
  empty_name      | "--retention needs a queue's name before the ="
  bad_time        | "--retention needs a length of time, as in 7d or orders=24h"
  not_above_zero  | "--retention has to be more than 0s"
  named_twice     | "--retention names the same queue twice"
  two_bare_times  | "--retention can be given only once without a queue's name"
}

// Each of `stated` is QUEUE=TIME, or just TIME.
pub fn parse(stated: [Text]) -> Retentions {
  var retentions = Retentions {}
  for text in stated {
    (before, after) = text.cut_last('=')
    if after is some(length) {
      if before.is_empty() { fail Mistake.empty_name }
      if retentions.named.has(before) { fail Mistake.named_twice }
      retentions.named[before] = parse_length(length)
    } else {
      length = parse_length(text)
      if retentions.others is not none { fail Mistake.two_bare_times }
      retentions.others = length
    }
  }

  retentions
}

fn parse_length(text: Str) -> Retention {
  length = time.parse_duration(text) else fail Mistake.bad_time
  Retention.of(length) else fail Mistake.not_above_zero
}

pub fn Retentions.of_queue(self, queue: Str) -> Retention? {
  claim result == if @named.has(queue) { @named.get(queue) } else { @others }

  @named.get(queue) else @others
}
