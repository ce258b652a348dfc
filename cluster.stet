// The state of all the members together, after some events.

import ./event { Event }
import ./membership { Membership }
import ./replica { Replica }

pub type Cluster {
  pub readonly initial: Membership,
  pub readonly replicas: Map<Text, Replica> = Map(),
  unseen: Replica = Replica.new(),  // Stands for any member that has had no events.
}

pub fn Cluster.new(take initial: Membership) -> Cluster { Cluster { initial } }

pub fn Cluster.replica(self, member: Str) -> read Replica { @replicas.get(member) else @unseen }

// The membership in force for a member is the latest in its own log, committed or not.
pub fn Cluster.membership(self, replica: Replica) -> Membership {
  (membership, _) = replica.log.latest_membership() else return @initial
  membership
}

// Follows an event that `refusal` has accepted.
pub fn Cluster.advance(edit self, event: Event, number: Int) {
  edit replica = @replicas.get_or_insert_by(event.member(), () => Replica.new())
  replica.advance(event, number)
}
