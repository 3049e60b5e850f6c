// The answers for the dockets that were used most recently. An answer holds just the docket's next
// move, so a consolidation takes no more room for having many members.
import lru { Lru }
import ./chains { Answer, Stop }
import ./dockets { Docket }

pub type Limit = Int where it >= 1

pub type Recent { answers: Lru<Docket, Answer>, pub readonly limit: Limit }
  claim lru.is_within_limits(@answers) and @answers.max_entries == @limit
  claim @answers.entries.size <= @limit
  claim lru.is_well_formed(@answers)

pub fn Recent.new(limit: Limit) -> Recent {
  claim result.limit == limit
  claim every docket: Docket { result.kept_for(docket) is none }

  Recent { answers: Lru.new(max_entries: limit, max_weight: 0), limit }
}

// Returns the answer that's kept for `docket`, or else fetches it.
pub fn Recent.look_up(edit self, docket: Docket, fetch: fn(Docket) -> Answer) -> Answer {
  claim @limit == old @limit

  // The answer is this docket's, and nothing else is kept that wasn't kept before.
  claim (old self).kept_for(docket) == result
    or any call_fetch(asked, _) returned answer { asked == docket and answer == result }
  claim every other: Docket {
    if @kept_for(other) is some(kept) {
      kept == if other == docket { some(result) } else { (old self).kept_for(other) }
    }
  }

  if @answers.get(docket) is some(kept) { return kept }
  answer = call_fetch(docket, fetch)
  if is_worth_keeping(answer) { _ = @answers.put(docket, answer, weight: 0) }
  answer
}

pub spec fn Recent.kept_for(self, docket: Docket) -> Answer? { lru.value_of(@answers, docket) }

pub spec fn Recent.has(self, stop: Stop) -> Bool {
  any docket: Docket { @kept_for(docket) == some(:found(stop)) }
}

// This gives the claims a name for the calls of `fetch`.
fn call_fetch(docket: Docket, fetch: fn(Docket) -> Answer) -> Answer { fetch(docket) }

// A passing fault mustn't spoil every later citation that goes through the same docket.
table is_worth_keeping(answer: Answer) -> Bool {
  :found(_)                                => true
  :missed(:unknown) or :missed(:ambiguous) => true
  :missed(:unreadable(_)) or :missed(:unavailable(_)) => false
}
