// What a log holds at one position.

import fnv
import json { Json }
import ./membership { Membership }

// A command is any text that tells it from the others, such as an id or a hash.
pub type Content = command(Text) | membership(Membership)

// Two entries are the same only if both the term and the content are.
pub data Entry { term: Int, content: Content }

pub Entry is Json

// The first commit of an entry, with the numbers of its event and of the committer's append.
pub data Commit { member: Text, entry: Frozen<Entry>, term: Int, at: Int, appended_at: Int }

pub fn Entry.command(term: Int, command: Str) -> Entry {
  Entry { term, content: :command(command) }
}

pub fn Entry.membership(term: Int, take membership: Membership) -> Entry {
  Entry { term, content: :membership(membership) }
}

// An entry can't be a key, so this stands for it. Different entries may share a digest.
pub fn digest(entry: Entry) -> u64 {
  term = fnv.hash_64(u64.wrap(entry.term).le_bytes())
  match entry.content {
    :command(command) => fnv.hash_64(command.bytes, earlier: term)
    :membership(Membership { voters, outgoing }) =>
      fnv.hash_64(digest_names(outgoing).le_bytes(), earlier: term ^ digest_names(voters))
  }
}

// A sum, since equal sets may be in different orders.
fn digest_names(names: Set<Text>) -> u64 { u64.wrap(names.keys().sum(name => digest_name(name))) }

fn digest_name(name: Text) -> i128 { fnv.hash_64(name.bytes) }

Entry is Shown {
  fn text(self) -> Text {
    match @content {
      :command(command) => "{json.quote(command)} of term {@term}"
      :membership(membership) => "the membership {membership} of term {@term}"
    }
  }
}

pub proof fn digests_agree(one: Entry, other: Entry) {
  claim if one == other { digest(one) == digest(other) }

  if one == other and one.content is :membership(ours) and other.content is :membership(theirs) {
    // Equal memberships differ only in the order of each group.
    order_is_ignored(ours.voters, theirs.voters)

    // The same goes for the outgoing voters.
    order_is_ignored(ours.outgoing, theirs.outgoing)
  }
}

proof fn order_is_ignored(one: Set<Text>, other: Set<Text>) {
  require one == other

  claim digest_names(one) == digest_names(other)

  prove every name: Text { one.keys().count_of(name) == Int(one.has(name)) }
  prove every name: Text { other.keys().count_of(name) == Int(other.has(name)) }
  prove every name: Text { one.keys().count_of(name) == other.keys().count_of(name) }
  prove is_permutation(one.keys(), other.keys())

  // The names are the same but for their order, which a sum ignores.
  permutation_sum(one.keys(), other.keys(), name => digest_name(name))
}
