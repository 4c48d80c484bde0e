// The rules that every change to the saved data has to follow.
part of state

pub State is saved_state.Stored {
  keeps_members = true
  keeps_jobs = true
  staff_role = access.staff_rank

  // This runs after every change, whichever mutation, job or sign-up made it. If a rule is broken,
  // nothing is saved. state.tests breaks each one on purpose.
  fn rules(before: State, after: State, edit tx: Tx) {
    State { names, rulings, drafts, notes, history, stars, undoable, invitations } = after
    is_in_office = tx.role >= Role.assistant.rank()
    is_consultant = tx.role >= Role.consultant.rank()

    only_own_name = names.all_changes(before.names, (member_id, _, _) => member_id == tx.user_id)
    tx.guard_rule("only the office can set someone else's name", only_own_name or is_in_office)

    have_senders = invitations.all().values().all(sender => {
      tx.members.get(sender.id) is some(member)
        and not member.disabled
        and member.role >= sender.rank
    })

    tx.guard_rule("no invitation outlasts its sender's being disabled or demoted", have_senders)

    same_rulings = rulings.all_changes(before.rulings, (_, _, _) => false)
    kept_office = tx.keeps_rule("only the office changes rulings", same_rulings or is_in_office)
    proved require kept_office

    none_deleted = rulings.all_changes(before.rulings, (_, _, ruling) => ruling is not none)
    kept_rulings = tx.keeps_rule("a ruling is never deleted", none_deleted)
    proved require kept_rulings

    same_drafts = drafts.all_changes(before.drafts, (_, _, _) => false)
    kept_drafts = tx.keeps_rule("only the consultant changes drafts", same_drafts or is_consultant)
    proved require kept_drafts

    only_less_approval = notes.all_changes(before.notes, (_, old_note, new_note) => {
      old_note is some(was) and new_note is some(note) and note.is_within(was)
    })

    kept_approvals = tx.keeps_rule(
      "only the consultant publishes, rewords, withdraws or approves a note",
      only_less_approval or is_consultant,
    )
    proved require kept_approvals

    // So neither an edit nor the consultant's own entry can stand in for a review, of a supported
    // day or of an unsafe one.
    only_by_review = notes.all_changes(before.notes, (_, old_note, new_note) => {
      was = old_note else return true
      note = new_note else return true
      is_review = same_rulings and note.wording == was.wording and note.reviewed_at == tx.now
      is_review or (note.approved.is_within(was.approved) and note.keeps_unsafe_days_of(was))
    })

    kept_reviews = tx.keeps_rule("only a review approves more days of a note", only_by_review)
    proved require kept_reviews

    is_recorded = rulings.all_changes(before.rulings, (id, _, _) => {
      history.count_under(id) > before.history.count_under(id)
    })

    kept_record = tx.keeps_rule("every change to a ruling is in the history", is_recorded)
    proved require kept_record

    only_grows = history.all_changes(before.history, (_, old_event, new_event) => {
      old_event is none and new_event?.owner == tx.user_id
    })

    kept_history =
      tx.keeps_rule("the history is never rewritten, or written in another's name", only_grows)
    proved require kept_history

    // Otherwise an undo could put back something else, or discard a later change.
    only_latest = rulings.all_changes(
      before.rulings,
      (id, _, _) => after.can_only_undo_to(before, id),
    ) and undoable.all_changes(before.undoable, (id, _, _) => after.can_only_undo_to(before, id))
    kept_latest = tx.keeps_rule("only a ruling's latest change can be undone", only_latest)
    proved require kept_latest

    only_own_stars = stars.all_changes(before.stars, (member_id, _, _) => member_id == tx.user_id)
    kept_stars = tx.keeps_rule("nobody changes another person's stars", only_own_stars)
    proved require kept_stars

    if not tx.skips_proof {
      // No mutation ever trips the guard on approvals in `invariants`.
      proved require if before.is_valid() { after.is_valid() }

      // The harm that mustn't happen: someone other than the consultant makes a note current.
      proved require if before.is_valid() and not is_consultant {
        every id: Text, day: Date { before.is_current(id, day) or not after.is_current(id, day) }
      }

      // Nor is a note left current after a loss that she hasn't seen, in whatever order the loss
      // and the return were entered.
      proved require if before.holds_back_returns() { after.holds_back_returns() }
    }
  }

  // These run after every change too, and on all the rows when a new release starts.
  fn invariants(before: State, after: State, edit checks: saved_state.Checks) {
    State { rulings, notes, .. } = after
    same_rulings = rulings.all_changes(before.rulings, (_, _, _) => false)
    same_notes = notes.all_changes(before.notes, (_, _, _) => false)

    checks.guard_rule(
      "a ruling only sets aside, replaces or stays earlier ones",
      same_rulings or rulings.all().values().all(ruling => after.names_earlier_ones(ruling)),
    )

    checks.guard_rule(
      "a ruling names none in two lists",
      rulings.all_changes(before.rulings, (_, _, ruling) => ruling?.named_twice() is none),
    )

    checks.guard_rule(
      "a ruling's last day isn't before its starting date",
      rulings.all_changes(
        before.rulings,
        (_, _, ruling) => ruling?.ends_before_it_starts() != true,
      ),
    )

    rests_on_rulings = notes.all_new_values(
      before.notes,
      note => note.wording.rests_on,
      ids => ids.all(id => rulings.has(id)),
    )
    checks.guard_rule("a note rests on rulings that are in the library", rests_on_rulings)

    // Otherwise a day could lose its support and get it back, and be current with no review.
    are_supported = (same_rulings and same_notes) or after.approvals_are_supported()
    checks.guard_rule("a note is only approved for days on which it's supported", are_supported)

    // That guard is enough for any rows that a new release starts on. The prover can't tell from
    // `have_passed` alone that it held.
    proved require if before.is_valid() and are_supported and checks.have_passed() {
      after.is_valid()
    }
  }
}

// If this ruling has a correction to undo, that's new since `before`, and leads back to it.
fn State.can_only_undo_to(self, before: State, id: Str) -> Bool {
  correction = @undoable.get(id) else return true
  event: EventKey = (id, correction.id)
  before.rulings.get(id) == correction.was and @history.has(event) and not before.history.has(event)
}

fn State.names_earlier_ones(self, ruling: Ruling) -> Bool {
  Link.all.all(link => {
    ruling.named(link).all(id => @rulings.get(id) is some(other) and other.starts < ruling.starts)
  })
}

// A note is only approved for days on which it's supported.
pub spec fn State.is_valid(self) -> Bool {
  every id: Text {
    if @notes.row(id) is some(note) {
      saved_support.approves_only_supported_days(note, @rulings.contents())
    }
  }
}

pub spec fn State.holds_back_returns(self) -> Bool {
  every id: Text {
    if @notes.row(id) is some(note) {
      saved_support.approves_no_unseen_return(note, @rulings.contents())
    }
  }
}

// What a client is told, as notes.stet proves.
pub spec fn State.is_current(self, id: Str, day: Date) -> Bool {
  @notes.row(id) is some(note)
    and note.approved.has(day)
    and saved_support.is_supported(note, @rulings.contents(), day)
}

// The next two carry a rule through a change that takes many steps, such as loading the example.
// This one is about the notes that were already published.
pub spec fn State.has_approved_nothing_since(self, before: State) -> Bool {
  every id: Text {
    if before.notes.row(id) is some(was) {
      @notes.row(id) is some(note) and note.has_gained_nothing_since(was)
    }
  }
}

pub spec fn State.has_recorded_changes_since(self, before: State) -> Bool {
  every id: Text {
    @history.count_in(:under(id))
      >= before.history.count_in(:under(id))
        + if @rulings.row(id) == before.rulings.row(id) { 0 } else { 1 }
  }
}

pub proof fn new_state_is_valid() { claim State {}.is_valid() and State {}.holds_back_returns() }

fn State.approvals_are_supported(self) -> Bool {
  claim result == @is_valid()

  book = @casebook()
  @notes.all()
    .values()
    .all(note => note.approved.is_within(advice.support(book, note.wording.rests_on)))
}
