// The rules that every change to the stored data has to follow. Each is tested as a change is
// saved, and those with a `proved require` are also proved of every route.
part of state

pub State is saved_state.Stored {
  keeps_members = true

  fn rules(before: State, after: State, edit tx: Tx) {
    // A new table won't compile until it's listed here.
    State { ovens: _, slots: _, lots: _, revision: _ } = after

    check_admins(before, after, edit tx)
    check_names(before, after, edit tx)
    check_records(before, after, edit tx)
    check_listed_lots(before, after, edit tx)
    check_revisions(before, after, edit tx)

    // The `if` leaves out only the tests that break a rule on purpose.
    if not tx.skips_proof {
      proved require if before.is_valid() { after.is_valid() }
      proved require if before.is_valid() { after.follows(before) }
    }
  }
}

fn check_admins(before: State, after: State, edit tx: Tx) {
  by_admin = after.ovens.all_changes(before.ovens, (_, _, _) => tx.role >= access.admin_role)
  tx.guard_rule("only an admin adds an oven", by_admin)
}

// Routes call `names.check_new` first, so that a refusal says which name is at fault.
fn check_names(before: State, after: State, edit tx: Tx) {
  ends_are_visible = after.all_new_names(before, name => has_visible_ends(name))
  tx.guard_rule("a new name has visible ends", ends_are_visible)

  names_fit = after.all_new_names(before, name => fits_in_path(name))
  tx.guard_rule("a new name fits in a path", names_fit)
}

// Tests the name of each oven, run and lot that `before` didn't have.
fn State.all_new_names(self, before: State, is_allowed: fn(Str) -> Bool) -> Bool {
  @ovens.all_changes(before.ovens, (oven, was, _) => was is not none or is_allowed(oven))
    and @lots.all_changes(before.lots, (lot, was, _) => was is not none or is_allowed(lot))
    and @slots.all_changes(before.slots, ((oven, run, _), _, _) => {
      is_allowed(run) or before.slots.count_under((oven, run)) > 0
    })
}

fn check_records(before: State, after: State, edit tx: Tx) {
  reports_stay = after.slots.all_changes(before.slots, (_, old_record, new_record) => {
    old_record is not some(was) or (new_record is some(now) and now.reported() == was.reported())
  })

  kept_reports_stay = tx.keeps_rule("what a controller reported is kept", reports_stay)
  proved require kept_reports_stay

  versions_rise = after.slots.all_changes(before.slots, (_, old_record, new_record) => {
    old_record is not some(was) or (new_record is some(now) and now.version > was.version)
  })

  kept_versions_rise = tx.keeps_rule("a corrected record gets a new version", versions_rise)
  proved require kept_versions_rise

  // A key has no account, so it can't correct a record.
  inspector = tx.members.get(tx.user_id)?.name
  is_signed = after.slots.all_changes(before.slots, (_, old_record, new_record) => {
    old_record is none
      or (new_record?.correction is some(last) and last.by == inspector and last.at == tx.now)
  })

  kept_is_signed = tx.keeps_rule("a correction names the inspector who made it", is_signed)
  proved require kept_is_signed
}

fn check_listed_lots(before: State, after: State, edit tx: Tx) {
  lots_stay = after.lots.all_changes(
    before.lots,
    (id, _, lot) => lot is not none or not after.has_records(id),
  )
  kept_lots_stay = tx.keeps_rule("a lot stays on the board while it has records", lots_stay)
  proved require kept_lots_stay

  empty_lots_go =
    after.lots.all_changes(before.lots, (id, _, lot) => lot is none or after.has_records(id))
  kept_empty_lots_go = tx.keeps_rule("a lot with no records leaves the board", empty_lots_go)
  proved require kept_empty_lots_go
}

// These two guard each write with what `revision_fixes_records` needs.
fn check_revisions(before: State, after: State, edit tx: Tx) {
  only_forward = after.revision >= before.revision
    and after.lots.all_changes(before.lots, (_, _, lot) => {
      lot is not some(changed) or before.revision < changed.revision <= after.revision
    })

  kept_only_forward = tx.keeps_rule("a revision is never used again", only_forward)
  proved require kept_only_forward

  summary_ends = after.slots.all_changes(before.slots, (_, old_record, new_record) => {
    (old_record is not some(was) or after.has_ended_summary(before.revision, was.outcome.lot))
      and (new_record is not some(now) or after.has_ended_summary(before.revision, now.outcome.lot))
  })

  kept_summary_ends = tx.keeps_rule("a change to a record ends its lot's summary", summary_ends)
  proved require kept_summary_ends
}

// Whether no summary of the lot from `revision` or earlier can be shown any more.
fn State.has_ended_summary(self, revision: Int, lot: Str) -> Bool {
  if @lots.get(lot) is some(row) { row.revision > revision } else { not @has_records(lot) }
}
