// What a log holds at one position.

import fnv
import json { Json }
import ./membership { Membership }

// A command is any text that tells it from the others, such as an id or a hash.
pub type Content = command(Text) | membership(Membership)

// Two entries are the same only if both the term and the content are.
pub data Entry { term: Int, content: Content }

pub Entry is Json

// The first commit of an entry, with the numbers of its event and of the committer's append.
pub data Commit { member: Text, entry: Frozen<Entry>, term: Int, at: Int, appended_at: Int }

pub fn Entry.command(term: Int, command: Str) -> Entry {
  Entry { term, content: :command(command) }
}

pub fn Entry.membership(term: Int, take membership: Membership) -> Entry {
  Entry { term, content: :membership(membership) }
}

// An entry can't be a key, so this stands for it. Different entries may share a digest.
pub fn digest(entry: Entry) -> u64 {
  term = fnv.hash_64(u64.wrap(entry.term).le_bytes())
  if entry.content is :command(command) { fnv.hash_64(command.bytes, earlier: term) } else { term }
}

Entry is Shown {
  fn text(self) -> Text {
    match @content {
      :command(command) => "{json.quote(command)} of term {@term}"
      :membership(membership) => "the membership {membership} of term {@term}"
    }
  }
}
