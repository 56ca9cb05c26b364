// What becomes of a step whose agent reports that it has failed.
import ./inputs { RestSeconds }

const stuck_from_failure = 5

// How long a step rests after a failure, or none if it's stuck.
pub fn rest(earlier_count: Int, retry_in: RestSeconds?) -> RestSeconds? {
  claim result == if earlier_count + 1 >= 5 { none } else { retry_in }

  if earlier_count >= stuck_from_failure - 1 { none } else { retry_in }
}
