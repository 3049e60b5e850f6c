// The answers for the dockets that were used most recently. An answer holds just the docket's next
// move, so a consolidation takes no more room for having many members.
import lru { Lru }
import ./chains { Answer }
import ./dockets { Docket }

pub type Limit = Int where it >= 1

pub type Recent { answers: Lru<Docket, Answer>, limit: Limit }
  claim lru.is_within_limits(@answers) and @answers.max_entries == @limit
  claim @answers.entries.size <= @limit

pub fn Recent.new(limit: Limit) -> Recent {
  claim result.limit == limit

  Recent { answers: Lru.new(max_entries: limit, max_weight: 0), limit }
}

// Returns the answer that's kept for `docket`, or else fetches it.
pub fn Recent.look_up(edit self, docket: Docket, fetch: fn(Docket) -> Answer) -> Answer {
  claim @limit == old @limit

  if @answers.get(docket) is some(kept) { return kept }
  answer = fetch(docket)
  if is_worth_keeping(answer) { _ = @answers.put(docket, answer, weight: 0) }
  answer
}

// A passing fault mustn't spoil every later citation that goes through the same docket.
table is_worth_keeping(answer: Answer) -> Bool {
  :found(_)                                => true
  :missed(:unknown) or :missed(:ambiguous) => true
  :missed(:unreadable(_)) or :missed(:unavailable(_)) => false
}
