// What an Auditor promises, rule by rule.
//
// The rules on a Step are about one event that `record` has accepted, and each has to be listed in
// `meets_every_rule`. The others are about all the events so far, and are claimed of every Auditor.

part of logaudit

// An event, and the Auditor on either side of it.
spec data Step { before: Auditor, event: Event, after: Auditor }

spec fn Step.meets_every_rule(self) -> Bool {
  @updates_only_its_member()
    and @leaves_wiped_disks_empty()
    and @follows_snapshots()
    and @judges_install()
    and @judges_compaction()
    and @judges_vote()
    and @judges_election()
    and @records_first_commits()
    and @judges_commit()
    and @accounts_for_its_entries()
    and @lists_conflicts()
    and @records_wins()
    and @blames_lacking_leaders()
    and @judges_removal()
    and @reports_last_copies()
    and @allows_harmless_removal()
    and @judges_other_events()
}

spec fn Step.new_faults(self) -> [Fault] { @after.faults[@before.faults.size..] }

spec fn Step.draws_no_complaint(self) -> Bool { @after.faults.size == @before.faults.size }

spec fn Step.overlap(self) -> Overlap? { @before.cluster.overlap(@event) }

// ---- A member's state

// An event changes its own member just as it should, and no other. So an entry reaches a disk only
// by that member's save or saved snapshot, and a crash keeps only what has.
spec fn Step.updates_only_its_member(self) -> Bool {
  was = @before.cluster.replica(@event.member())
  now = @after.cluster.replica(@event.member())
  now.updates_disk(was, @event, @overlap())
    and now.updates_memory(was, @event, @overlap())
    and now.updates_term(was, @event, @overlap())
    and now.updates_progress(was, @event, @overlap())
    and every other: Text {
      other == @event.member()
        or identical(@after.cluster.replica(other), @before.cluster.replica(other))
    }
}

// A wipe empties a disk, and only its member's saves put anything back.
spec fn Step.leaves_wiped_disks_empty(self) -> Bool {
  is_emptied = if @event is :wipe(member) { @after.has_empty_disk(member) } else { true }
  is_emptied and every name: Text {
    if @before.has_empty_disk(name) and not (name == @event.member() and @event.is_save()) {
      @after.has_empty_disk(name)
    }
  }
}

// ---- Snapshots

// Only a wipe takes a saved snapshot away.
spec fn knows_saved_snapshots(cluster: Cluster, history: [Event]) -> Bool {
  every member: Text, name: Text {
    cluster.replica(member).saved_snapshots.has(name) == is_saved_in(history, member, name)
  }
}

spec fn Step.follows_snapshots(self) -> Bool {
  was = @before.cluster.replica(@event.member())

  // A snapshot stands for the entries that it was taken of, for good.
  entries_stay = every name: Text {
    @after.cluster.snapshots.updates_name(
      @before.cluster.snapshots, name, @event, was.log.memory.items,
    )
  }

  // No ordinary event saves a brought entry, or puts any after it on the disk.
  entries_stay and @after.cluster.replica(@event.member()).leaves_brought_unsaved(was, @event)
}

// An install draws a complaint exactly when it breaks a rule.
spec fn Step.judges_install(self) -> Bool {
  :install(member, _) = @event else return true
  overlap = @overlap() else return true
  @draws_no_complaint() == rules.is_safe_install(@before.cluster, member, overlap)
}

// A compaction is reported exactly when no snapshot that its member has saved reaches that far.
spec fn Step.judges_compaction(self) -> Bool {
  :compact(member, through) = @event else return true
  if through == 0 or @before.has_saved_through(member, through) { return @draws_no_complaint() }
  @new_faults().size == 1 and @new_faults()[0].violation == :unsafe_compaction(member, through)
}

// ---- Votes and elections

// The votes that count are just those that were given.
spec fn knows_votes(cluster: Cluster, history: [Event]) -> Bool {
  every member: Text, term: Int, candidate: Text {
    cluster.has_voted(member, term, candidate) == history.has(:vote(member, term, candidate))
  }
}

// Two votes for different candidates in a term are reported, whatever came between them.
spec fn reports_double_votes(history: [Event], faults: [Fault]) -> Bool {
  every member: Text, term: Int, one: Text, other: Text {
    if one != other
        and history.has(:vote(member, term, one))
        and history.has(:vote(member, term, other)) {
      faults.any(fault => elections.is_double_vote(fault.violation, member, term))
    }
  }
}

// A vote is at fault only after a vote for someone else.
spec fn Step.judges_vote(self) -> Bool {
  :vote(member, term, candidate) = @event else return true
  @draws_no_complaint() or any other: Text {
    other != candidate and @before.history.has(:vote(member, term, other))
  }
}

// A term's first leader is one that was elected, and any other is reported.
spec fn reports_two_leaders(cluster: Cluster, history: [Event], faults: [Fault]) -> Bool {
  first_was_elected = every term: Int {
    if cluster.first_leader(term) is some(first) { history.has(:elect(first, term)) }
  }

  first_was_elected and every member: Text, term: Int {
    if history.has(:elect(member, term)) {
      cluster.first_leader(term) == member
        or faults.any(fault => elections.is_two_leaders(fault.violation, term))
    }
  }
}

// An election draws a complaint exactly when it breaks a rule, and one without a majority's votes
// is reported as unsupported.
spec fn Step.judges_election(self) -> Bool {
  :elect(member, term) = @event else return true
  @draws_no_complaint() == rules.is_safe_election(@before.cluster, member, term)
    and (elections.has_votes(@before.cluster, member, term)
      or @new_faults().any(fault => fault.violation is :unsupported_election(_, _, _, _)))
}

// ---- Commits

// A commit stands, whatever is wrong with it, and nothing else becomes committed.
spec fn Step.records_first_commits(self) -> Bool {
  known = @before.committed_size()
  earlier_stay = identical(@after.cluster.committed[..known], @before.cluster.committed)
  :commit(member, through) | :snapshot(member, _, through) =
    @event else return earlier_stay and @after.committed_size() == known

  adds_its_entries = every index in known + 1..=through {
    if @before.entry(member, index) is some(entry) {
      @after.committed_in(index, entry, @before.commit_term(member))
    }
  }

  adds_no_others = every index in known + 1..=@after.committed_size() {
    index <= through and @after.cluster.has_copy(member, index)
  }

  earlier_stay and adds_its_entries and adds_no_others
}

// A commit draws a complaint exactly when it breaks a rule, and one without a leader and a
// majority's disks behind it is reported as unsupported.
spec fn Step.judges_commit(self) -> Bool {
  :commit(member, through) | :snapshot(member, _, through) = @event else return true
  @draws_no_complaint() == rules.is_safe_commit(@before.cluster, member, through)
    and (commits.has_right(@before.cluster, member, through)
      or @new_faults().any(fault => fault.violation is :unsupported_commit(_, _, _)))
}

// ---- Conflicts

// Each losing entry that a member has ever committed has a conflict reported at its index.
spec fn reports_conflicts(cluster: Cluster, faults: [Fault]) -> Bool {
  every name: Text, offset: Int, entry: Entry {
    if cluster.replica(name).trail.losers.has(offset, entry) { has_conflict(faults, offset + 1) }
  }
}

// Each entry that an event commits is the first at its index, or a conflict is reported there.
spec fn Step.accounts_for_its_entries(self) -> Bool {
  match @event {
    :commit(member, through) | :snapshot(member, _, through) => every index in 1..=through {
      if @before.entry(member, index) is some(entry) { @after.accounts_for(index, entry) }
    }
    :install(_, name) => every index: Int {
      if @before.snapshot_entry(name, index) is some(entry) { @after.accounts_for(index, entry) }
    }
    else => true
  }
}

spec fn Step.lists_conflicts(self) -> Bool {
  // The losing entries that a member has committed are remembered for good, and no others are.
  remembers_losers = every name: Text, index: Int, entry: Entry {
    @after.had_loser(name, index, entry)
      == (@before.had_loser(name, index, entry)
        or (name == @event.member() and @after.loser(name, index) == entry))
  }

  // Each is listed at the first event in which that member commits it.
  lists_new_ones = every name: Text, index: Int, entry: Entry {
    if @after.had_loser(name, index, entry) and not @before.had_loser(name, index, entry) {
      @new_faults().any(fault => conflicts.names_loser(fault.violation, index, entry))
    }
  }

  // And no event lists more than one that its member has committed before.
  repeats_one_at_most = every later in @before.faults.size..@after.faults.size {
    if conflicts.is_repeat(@after.faults[later].violation, @before.cluster, @event.member()) {
      every i in @before.faults.size..later {
        not conflicts.is_repeat(@after.faults[i].violation, @before.cluster, @event.member())
      }
    }
  }

  remembers_losers and lists_new_ones and repeats_one_at_most
}

// ---- A leader that lacks an entry

// An election notes each uncommitted entry that its winner lacks, and only such an election is held
// against a member.
spec fn Step.records_wins(self) -> Bool {
  was = @before.cluster.replica(@event.member())
  now = @after.cluster.replica(@event.member())
  now.updates_wins(was, @event, @before.cluster.committed.size)
    and every name: Text, index: Int, entry: Entry, term: Int {
      if index > @before.committed_size() and @after.won_without(name, index, entry, term) {
        @before.won_without(name, index, entry, term)
          or (@event is :elect(winner, won)
            and winner == name
            and won > term
            and @before.entry(name, index) != entry)
      }
    }
}

// A later term's leader that lacks an entry is reported at its election or at the entry's first
// commit, whichever is second.
spec fn Step.blames_lacking_leaders(self) -> Bool {
  match @event {
    :elect(member, term) if leaders.lacks_committed(@before.cluster, member, term) =>
      has_blame(@new_faults(), member)
    :commit(member, through) | :snapshot(member, _, through) => every name: Text {
      if leaders.was_lacking(@before.cluster, name, member, through)
          or leaders.is_lacking(@before.cluster, name, member, through) {
        has_blame(@new_faults(), name)
      }
    }
    else => true
  }
}

// ---- A member that gives up an entry

// A truncation, an overwrite, a crash or a wipe is a loss exactly when it takes an entry that its
// member had to keep. An install that takes one is a loss too.
spec fn Step.judges_removal(self) -> Bool {
  if losses.loses_entry(@before.cluster, @event) { return has_loss(@new_faults(), @event.member()) }
  match @event {
    :truncate(_, _) | :crash(_) | :restart(_) | :wipe(_) => @draws_no_complaint()
    :append(_, _, _) => every fault in @new_faults() {
      fault.violation is :log_mismatch(_, _, _, _)
    }
    else => true
  }
}

// Whatever that rule says, no event takes a committed entry's last copy without a word.
spec fn Step.reports_last_copies(self) -> Bool {
  every index in 1..=@before.committed_size() {
    if @before.has_any_copy(index) and not @after.has_any_copy(index) {
      has_loss(@new_faults(), @event.member())
    }
  }
}

// A wipe that leaves a copy of each committed entry is no fault. Nor is removing uncommitted
// entries, though what replaces them can be one.
spec fn Step.allows_harmless_removal(self) -> Bool {
  match @event {
    :wipe(_) => @draws_no_complaint() or any index in 1..=@after.committed_size() {
      @before.has_any_copy(index) and not @after.has_any_copy(index)
    }
    :truncate(member, from) =>
      @before.cluster.holds_committed(member, from) or @draws_no_complaint()
    :append(member, index, entry) => @before.cluster.holds_committed(member, index)
      or every fault in @new_faults() {
        fault.violation is :log_mismatch(_, _, _, _)
          and matching.is_contradicted(@before.cluster, member, index, entry)
      }
    else => true
  }
}

// ---- The other events

// An append or an apply draws a complaint exactly when it breaks a rule, and learning a term or
// saving something never does.
spec fn Step.judges_other_events(self) -> Bool {
  match @event {
    :append(member, index, entry) => @draws_no_complaint()
      == (@before.entry(member, index) == entry
        or not (losses.loses_entry(@before.cluster, @event)
          or matching.is_contradicted(@before.cluster, member, index, entry)))
    :apply(member, index) =>
      @draws_no_complaint() == applying.is_safe(@before.cluster, member, index)
    :see_term(_, _) | :save_vote(_, _, _) | :save(_, _) | :save_snapshot(_, _) =>
      @draws_no_complaint()
    else => true
  }
}
