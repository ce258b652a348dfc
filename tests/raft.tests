// A small Raft with joint membership changes, which records its events. Its messages are lost,
// repeated and reordered, its members crash, and their logs are saved late. In some runs they also
// compact their logs, and catch up by snapshot, or have their disks replaced. It shares no logic
// with the auditor.

import logaudit { Entry, Event, Membership }
import random

pub type Bug =
  | forgets_vote
  | acknowledges_unsaved
  | votes_for_short_log
  | commits_earlier_term
  | skips_consistency_check
  | ignores_outgoing_voters
  | always_truncates
  | applies_early
  | obeys_old_leader
  | compacts_unsaved
  | acknowledges_unsaved_snapshot
  | installs_old_snapshot
  | install_drops_tail
  | counts_wiped_copies
  | votes_before_catching_up

pub fn Bug.needs_snapshots(self) -> Bool {
  self is (:compacts_unsaved | :acknowledges_unsaved_snapshot | :installs_old_snapshot
    | :install_drops_tail)
}

pub fn Bug.needs_wipes(self) -> Bool { self is (:counts_wiped_copies | :votes_before_catching_up) }

const names: List<Text> = ["a", "b", "c", "d", "e"]

pub fn first_membership() -> Membership { Membership.of(["a", "b", "c"]) }

data Snapshot { name: Text, log: List<Entry> }

type Body =
  | ask_vote(last_term: Int, size: Int)
  | grant
  | entries(after: Int, after_term: Int, entries: List<Entry>, commit: Int)
  | acknowledge(through: Int)
  | snapshot(Snapshot)

data Message { from: Text, to: Int, term: Int, body: Body }

// What a member keeps through a crash.
data Disk { term: Int = 0, vote: Text? = none, log: List<Entry> = [], snapshot: Snapshot? = none }

data Node {
  name: Text,
  disk: Disk = Disk {},
  term: Int = 0,
  vote: Text? = none,
  log: List<Entry> = [],
  saved: Int = 0,
  commit: Int = 0,
  applied: Int = 0,
  is_leader: Bool = false,
  votes: List<Text> = [],  // Empty unless it's a candidate.
  matched: Map<Text, Int> = Map(),
  snapshot: Snapshot? = none,
  compacted: Int = 0,  // The log keeps these entries, but a leader can't send them.
  // While an installed snapshot is unsaved, how far the log's file goes. A restart can't use that.
  written: Int? = none,
}

// A member with a new disk, which stays out of elections until it has saved this many entries.
data Newcomer { name: Text, needs: Int }

type World {
  bug: Bug?,
  rng: random.Rng,
  network: List<Message> = [],
  trace: List<Event> = [],
  newcomer: Newcomer? = none,
}

pub fn simulate_raft(
  seed: Int,
  steps: Int,
  bug: Bug? = none,
  has_snapshots: Bool = false,
  has_wipes: Bool = false,
) -> List<Event> {
  var world = World { bug, rng: random.new(seed) }, nodes = names.map(name => Node { name })
  for _ in 0..steps {
    if has_wipes and world.rng.chance(0.02) { world.replace_disk(edit nodes) }
    edit node = nodes[world.rng.below(nodes.size)]
    match world.rng.below(500) {
      0..=2 => world.campaign(edit node)
      3..=5 => world.restart(edit node)
      6..=49 => world.save(edit node)
      50..=59 if has_snapshots => world.take_snapshot(edit node)
      60..=69 if has_snapshots => world.compact(edit node)
      50..=99 => world.propose(edit node)
      100..=219 => world.replicate(node)
      else => if not world.network.is_empty() {
        at = world.rng.below(world.network.size)
        message = if world.rng.chance(0.1) {
          world.network[at]
        } else {
          world.network.swap_remove(at)
        }

        if world.rng.chance(0.9) { world.receive(edit nodes[message.to], message) }
      }
    }
  }

  world.trace
}

fn Node.term_at(self, index: Int) -> Int {
  if index == 0 { 0 } else { @log[index - 1].term }
}

// The latest membership and its index.
fn Node.membership(self) -> (Membership, Int) {
  for offset, entry in reverse @log {
    if entry.content is :membership(membership) { return (membership, offset + 1) }
  }

  (first_membership(), 0)
}

fn World.has_quorum(self, node: Node, agrees: fn(Text) -> Bool) -> Bool {
  (membership, _) = node.membership()
  if membership.voters.count(agrees) <= membership.voters.size / 2 { return false }
  if membership.outgoing.is_empty() or @bug == :ignores_outgoing_voters { return true }
  membership.outgoing.count(agrees) > membership.outgoing.size / 2
}

fn World.send(edit self, node: Node, to: Text, body: Body) {
  @network.push(Message {
    from: node.name,
    to: names.find(to) else panic("a name"),
    term: node.term,
    body,
  })
}

fn World.restart(edit self, edit node: Node) {
  disk = copy node.disk
  node = Node {
    name: node.name,
    disk,
    term: disk.term,
    vote: disk.vote,
    log: disk.log,
    saved: disk.log.size,
  }

  @trace.extend([:crash(node.name), :restart(node.name)])
  if disk.snapshot is some(snapshot) {
    @install(edit node, snapshot)
    node.compacted = snapshot.log.size
  }
}

// One disk is replaced at a time, under a leader of the latest term that has saved its whole log.
// Nobody goes on relying on what the old disk had.
fn World.replace_disk(edit self, edit nodes: List<Node>) {
  at = @rng.below(nodes.size)
  name = names[at]
  leader = copy nodes.first_where(node => node.is_leader and node.name != name) else return
  if leader.saved < leader.log.size { return }
  if nodes.any(node => node.term > leader.term or @is_catching_up(node)) { return }

  @newcomer = Newcomer { name, needs: leader.log.size }
  @network.retain(message => message.from != name and message.to != at)
  for edit node in nodes {
    node.votes.retain(voter => voter != name)
    if @bug != :counts_wiped_copies { _ = node.matched.swap_remove(name) }
  }

  // It may have voted in the leader's term, so it takes that vote to be spent.
  nodes[at] = Node { name, term: leader.term, vote: leader.name }
  @trace.extend([:wipe(name), :restart(name)])
  @save_vote(edit nodes[at])
}

fn World.is_catching_up(self, node: Node) -> Bool {
  @newcomer is some(newcomer) and newcomer.name == node.name and node.saved < newcomer.needs
}

fn World.abstains(self, node: Node) -> Bool {
  @is_catching_up(node) and @bug != :votes_before_catching_up
}

fn World.save_vote(edit self, edit node: Node) {
  node.disk.term = node.term
  node.disk.vote = if @bug == :forgets_vote { none } else { node.vote }
  @trace.push(:save_vote(node.name, node.term, node.disk.vote))
}

fn World.save(edit self, edit node: Node) {
  through = @rng.between(node.written else node.saved, node.log.size)
  if node.written is none { node.saved = through } else { node.written = through }
  node.disk.log = copy node.log[..node.saved]
  @trace.push(:save(node.name, through))
}

fn World.take_snapshot(edit self, edit node: Node) {
  size = min(node.applied, node.log.size)
  if size <= (node.snapshot?.log.size else 0) { return }
  name = "s{@trace.size}"
  node.snapshot = Snapshot { name, log: copy node.log[..size] }
  @trace.push(:snapshot(node.name, name, size))
}

fn World.save_snapshot(edit self, edit node: Node, snapshot: Snapshot) {
  node.disk.snapshot = snapshot
  node.use_saved(snapshot)
  @trace.push(:save_snapshot(node.name, snapshot.name))
}

fn Node.use_saved(edit self, snapshot: Snapshot) {
  if not @log.starts_with(snapshot.log) or @saved >= snapshot.log.size { return }
  @saved = max(snapshot.log.size, @written else 0)
  @written = none
  @disk.log = copy @log[..@saved]
}

fn World.compact(edit self, edit node: Node) {
  snapshot = copy node.snapshot else return
  if @bug != :compacts_unsaved { @save_snapshot(edit node, snapshot) }
  node.compacted = snapshot.log.size
  @trace.push(:compact(node.name, node.compacted))
}

fn World.install(edit self, edit node: Node, snapshot: Snapshot) {
  size = snapshot.log.size
  if not node.log.starts_with(snapshot.log) {
    var kept = 0
    while node.log.get(kept) == snapshot.log[kept] { kept += 1 }
    node.cut(kept)
    node.log = snapshot.log
    node.written = node.written else node.saved
  }

  if node.disk.snapshot == snapshot { node.use_saved(snapshot) }
  node = Node { ..node, snapshot, commit: max(node.commit, size), applied: size }
  @trace.push(:install(node.name, snapshot.name))
}

fn Node.cut(edit self, size: Int) {
  @log.truncate(size)
  @saved = min(@saved, size)
  @commit = min(@commit, size)
  @written = @written.map(written => min(written, size))
}

fn World.enter_term(edit self, edit node: Node, term: Int) {
  node = Node { ..node, term, vote: none, is_leader: false, votes: [] }
  @save_vote(edit node)
}

fn World.vote(edit self, edit node: Node, candidate: Text) {
  node.vote = candidate
  @save_vote(edit node)
  @trace.push(:vote(node.name, node.term, candidate))
  @send(node, candidate, :grant)
}

fn World.campaign(edit self, edit node: Node) {
  if @abstains(node) { return }
  @enter_term(edit node, node.term + 1)
  @vote(edit node, copy node.name)
  node.votes = [node.name]
  for name in names {
    @send(node, name, :ask_vote(node.term_at(node.log.size), node.log.size))
  }
}

fn World.append(edit self, edit node: Node, entry: Entry) {
  node.log.push(entry)
  @trace.push(:append(node.name, node.log.size, entry))
}

fn World.propose(edit self, edit node: Node) {
  if not node.is_leader { return }
  (membership, index) = node.membership()
  may_change = index <= node.commit and node.term_at(node.commit) == node.term
  entry = if may_change and not membership.outgoing.is_empty() {
    Entry.membership(node.term, Membership { voters: membership.voters })
  } else if may_change and @rng.chance(0.3) {
    voters = @rng.sample(names, @rng.between(1, 5))
    Entry.membership(node.term, Membership.joint(membership.voters.keys(), voters))
  } else {
    Entry.command(node.term, "command {@trace.size}")
  }

  @append(edit node, entry)
}

fn World.replicate(edit self, node: Node) {
  if not node.is_leader { return }
  for name in names {
    if name == node.name {
      @send(node, name, :acknowledge(node.saved))
      continue
    }

    after = @rng.between(node.matched.get(name) else 0, node.log.size)
    if after < node.compacted and node.snapshot is some(snapshot) {
      @send(node, name, :snapshot(snapshot))
      continue
    }

    entries = copy node.log[after..@rng.between(after, node.log.size)]
    @send(node, name, :entries(after, node.term_at(after), entries, node.commit))
  }
}

fn World.receive(edit self, edit node: Node, message: Message) {
  if message.term > node.term { @enter_term(edit node, message.term) }
  is_obeyed = @bug == :obeys_old_leader and message.body is :entries(_, _, _, _)
  if message.term < node.term and not is_obeyed { return }
  match message.body {
    :ask_vote(last_term, size) => {
      if @abstains(node) { return }
      is_current = (last_term, size) >= (node.term_at(node.log.size), node.log.size)
      is_free = node.vote is none or node.vote == message.from
      if is_free and (is_current or @bug == :votes_for_short_log) { @vote(edit node, message.from) }
    }
    :grant => if not node.votes.is_empty() {
      node.votes.push(message.from)
      if not @has_quorum(node, name => node.votes.has(name)) { return }
      node = Node { ..node, is_leader: true, votes: [], matched: Map() }
      @trace.push(:elect(node.name, node.term))
    }
    :entries(after, after_term, entries, commit) => {
      if after > node.log.size { return }
      if node.term_at(after) != after_term and @bug != :skips_consistency_check { return }
      node.is_leader = false  // Only a bug has a leader take entries, which may shorten its log.
      @accept(edit node, after, entries)
      through = after + entries.size
      if @rng.chance(0.5) { @save(edit node) }
      durable = match @bug {
        :acknowledges_unsaved => through
        :acknowledges_unsaved_snapshot => min(through, node.written else node.saved)
        else => min(through, node.saved)
      }

      @send(Node { name: node.name, term: message.term }, message.from, :acknowledge(durable))
      @commit(edit node, min(commit, through))
    }
    :snapshot(snapshot) => {
      size = snapshot.log.size
      if size > node.commit or @bug == :installs_old_snapshot {
        node.is_leader = false
        if @rng.chance(0.3) { @save_snapshot(edit node, snapshot) }
        @install(edit node, snapshot)
        if @bug == :install_drops_tail {
          node.cut(size)
          @trace.push(:truncate(node.name, size + 1))
        }
      }

      durable = if @bug == :acknowledges_unsaved_snapshot { size } else { min(size, node.saved) }
      @send(node, message.from, :acknowledge(durable))
    }
    :acknowledge(through) => if node.is_leader {
      if through > node.log.size { return }  // Only a bug has it send a snapshot past its log.
      node.matched[message.from] = max(through, node.matched.get(message.from) else 0)
      if node.term_at(through) != node.term and @bug != :commits_earlier_term { return }
      if @has_quorum(node, name => (node.matched.get(name) else 0) >= through) {
        @commit(edit node, through)
      }
    }
  }
}

fn World.accept(edit self, edit node: Node, after: Int, entries: [Entry]) {
  for offset, entry in entries {
    size = after + offset
    if size < node.log.size {
      if node.log[size].term == entry.term and @bug != :always_truncates { continue }
      node.cut(size)
      @trace.push(:truncate(node.name, size + 1))
    }

    @append(edit node, entry)
  }
}

// Some systems record a commit for each index, and others one for the whole range.
fn World.commit(edit self, edit node: Node, through: Int) {
  while node.commit < through {
    node.commit = @rng.between(node.commit + 1, through)
    @trace.push(:commit(node.name, node.commit))
  }

  while node.applied < if @bug == :applies_early { node.log.size } else { node.commit } {
    node.applied += 1
    @trace.push(:apply(node.name, node.applied))
  }
}
