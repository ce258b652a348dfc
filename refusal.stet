// Events that can't have happened. They mean that the recording is wrong, and not the protocol.

import ./event { Event }
import ./replica { Replica }

pub type Problem =
  | member_is_down
  | negative_term
  | index_too_low
  | append_leaves_gap(log_size: Int)
  | save_past_end(log_size: Int)

// Says why this member's state can't follow an event, or returns none if it can.
pub fn refusal(replica: Replica, event: Event) -> Problem? {
  if not replica.is_up and event is not (:crash(_) | :restart(_)) { return :member_is_down }
  size = replica.log.memory.size
  match event {
    :see_term(_, term) | :vote(_, term, _) | :save_vote(_, term, _) | :elect(_, term) => {
      if term < 0 { return :negative_term }
    }
    :append(_, index, entry) => {
      if entry.term < 0 { return :negative_term }
      if index < 1 { return :index_too_low }
      if index > size + 1 { return :append_leaves_gap(size) }
    }
    :truncate(_, index) | :apply(_, index) => if index < 1 { return :index_too_low }
    :save(_, through) => {
      if through < 0 { return :index_too_low }
      if through > size { return :save_past_end(size) }
    }
    :commit(_, through) => if through < 0 { return :index_too_low }
    :crash(_) | :restart(_) => {}
  }

  none
}
