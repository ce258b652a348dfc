// What a test records about its members, in the order that it happened.

import json { Json }
import ./entry { Entry }

pub type Event =
  // The member learned of a term. That ends its leadership, unless it already knew of one as late.
  | see_term(member: Text, term: Int)
  // The member gave its vote away, by sending it or by counting it for itself.
  | vote(member: Text, term: Int, candidate: Text)
  // The member's term, and its vote in that term if it has one, reached its disk.
  | save_vote(member: Text, term: Int, candidate: Text?)
  // The member began to act as the leader of a term.
  | elect(member: Text, term: Int)
  // The member put an entry in its log, unsaved. If a different one was there, the log is first
  // truncated from that index.
  | append(member: Text, index: Int, entry: Entry)
  // The member removed the entry at an index, and all that follow. This is unsaved too.
  | truncate(member: Text, from: Int)
  // The member's log reached its disk as far as an index, along with any truncation. Only a saved
  // snapshot saves brought entries, so from the first unsaved one on, this waits for that.
  | save(member: Text, through: Int)
  // The member took its log to be committed as far as an index.
  | commit(member: Text, through: Int)
  // The member gave the entry at an index of its log to its state machine.
  | apply(member: Text, index: Int)
  // The member stopped, and lost whatever it hadn't saved.
  | crash(member: Text)
  // The member started again from its disk. If it was running, it crashed first.
  | restart(member: Text)
  // The member took a snapshot of its log through an index. That commits as far, and saves nothing.
  | snapshot(member: Text, name: Text, through: Int)
  // The member loaded anyone's snapshot into its state machine. Unless its log has all of those
  // entries, it's cut where it first falls short, and the snapshot brings the rest, unsaved.
  | install(member: Text, name: Text)
  // A snapshot reached the member's disk. If the log has all of its entries, that saves them.
  | save_snapshot(member: Text, name: Text)
  // The member discarded its entries through an index. It still holds them for every rule.
  | compact(member: Text, through: Int)
  // The member's disk was replaced by an empty one. It remembers nothing, and is down.
  | wipe(member: Text)

pub Event is Json

pub fn Event.member(self) -> Str {
  match self {
    :see_term(member, _) | :elect(member, _) => member
    :vote(member, _, _) | :save_vote(member, _, _) | :append(member, _, _) => member
    :truncate(member, _) | :save(member, _) | :commit(member, _) | :apply(member, _) => member
    :crash(member) | :restart(member) | :wipe(member) => member
    :snapshot(member, _, _) | :install(member, _) => member
    :save_snapshot(member, _) | :compact(member, _) => member
  }
}

pub spec fn Event.named_term(self) -> Int? {
  match self {
    :see_term(_, term) | :vote(_, term, _) | :save_vote(_, term, _) | :elect(_, term) => term
    :append(_, _, entry) => entry.term
    else => none
  }
}

// The event neither installs nor saves a snapshot, and can't remove the entry at this index.
pub spec fn Event.is_ordinary_at(self, index: Int) -> Bool {
  match self {
    :append(_, from, _) | :truncate(_, from) => from > index
    :install(_, _) | :save_snapshot(_, _) | :crash(_) | :restart(_) | :wipe(_) => false
    else => true
  }
}

pub spec fn Event.is_save(self) -> Bool {
  self is (:save(_, _) | :save_vote(_, _, _) | :save_snapshot(_, _))
}

// A name as a report prints it. One with a control character could split a line and so fake a
// fault, and is quoted as a command is.
pub fn printed(name: Str) -> Text {
  if name.bytes.any(byte => byte < ' ') { json.quote(name) } else { name }
}

Event is Shown {
  fn text(self) -> Text {
    action: Text = match self {
      :see_term(_, term) => "sees term {term}"
      :vote(_, term, candidate) => "votes for {printed(candidate)} in term {term}"
      :save_vote(_, term, some(candidate)) =>
        "saves its vote for {printed(candidate)} in term {term}"
      :save_vote(_, term, none) => "saves term {term}, with no vote"
      :elect(_, term) => "becomes leader of term {term}"
      :append(_, index, entry) => "appends {entry} at index {index}"
      :truncate(_, from) => "truncates from index {from}"
      :save(_, through) => "saves through index {through}"
      :commit(_, through) => "commits through index {through}"
      :apply(_, index) => "applies index {index}"
      :crash(_) => "crashes"
      :restart(_) => "restarts"
      :snapshot(_, name, through) => "takes snapshot {printed(name)} through index {through}"
      :install(_, name) => "installs snapshot {printed(name)}"
      :save_snapshot(_, name) => "saves snapshot {printed(name)}"
      :compact(_, through) => "compacts through index {through}"
      :wipe(_) => "is wiped"
    }

    "{printed(@member())} {action}"
  }
}
