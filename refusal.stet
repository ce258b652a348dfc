// Events that can't have happened. They mean that the recording is wrong, and not the protocol.

import ./cluster { Cluster }
import ./event { Event }

pub type Problem =
  | member_is_down
  | negative_term
  | index_too_low
  | append_leaves_gap(log_size: Int)
  | save_past_end(log_size: Int)
  | snapshot_past_end(log_size: Int)
  | snapshot_name_reused
  | unknown_snapshot

Problem is Shown {
  fn text(self) -> Text {
    match self {
      :member_is_down => "the member is down after a crash or a wipe, and hasn't restarted"
      :negative_term => "a term can't be negative"
      :index_too_low => "indexes start at 1"
      :append_leaves_gap(size) => "the append leaves a gap, since the log ends at index {size}"
      :save_past_end(size) => "the save goes past the log, which ends at index {size}"
      :snapshot_past_end(size) => "the snapshot goes past the log, which ends at index {size}"
      :snapshot_name_reused => "a snapshot of that name has already been taken"
      :unknown_snapshot => "no snapshot of that name has been taken"
    }
  }
}

// Says why the cluster's state can't follow an event, or returns none if it can.
pub fn refusal(cluster: Cluster, event: Event) -> Problem? {
  replica = cluster.replica(event.member())
  if not replica.is_up and event is not (:crash(_) | :restart(_) | :wipe(_)) {
    return :member_is_down
  }

  size = replica.log.memory.size
  match event {
    :see_term(_, term) | :vote(_, term, _) | :save_vote(_, term, _) | :elect(_, term) => {
      if term < 0 { return :negative_term }
    }
    :append(_, index, entry) => {
      if entry.term < 0 { return :negative_term }
      if index < 1 { return :index_too_low }
      if index > size + 1 { return :append_leaves_gap(size) }
    }
    :truncate(_, index) | :apply(_, index) => if index < 1 { return :index_too_low }
    :save(_, through) => {
      if through < 0 { return :index_too_low }
      if through > size { return :save_past_end(size) }
    }
    :commit(_, through) | :compact(_, through) => if through < 0 { return :index_too_low }
    :crash(_) | :restart(_) | :wipe(_) => {}
    :snapshot(_, name, through) => {
      if cluster.snapshots.get(name) is not none { return :snapshot_name_reused }
      if through < 1 { return :index_too_low }
      if through > size { return :snapshot_past_end(size) }
    }
    :install(_, name) | :save_snapshot(_, name) => {
      if cluster.snapshots.get(name) is none { return :unknown_snapshot }
    }
  }

  none
}
