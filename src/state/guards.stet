// The name of each rule that a change has to pass before it's saved. rules.stet and line_rules.stet
// say what each one asks.
part of state

pub State is saved_state.Stored {
  keeps_members = true
  keeps_jobs = true
  staff_role = Role.superintendent.rank()  // The lowest rank for an export that takes `Staff`.

  // This runs after every change, whichever mutation, job or sign-up made it. If a rule is broken,
  // nothing is saved. `proved require` shows that no change can break it.
  fn rules(before: State, after: State, edit tx: saved_state.Tx) {
    kept_room = tx.keeps_rule(
      "someone who hasn't been let in changes nothing in the room",
      rules.room_is_for_residents(before, after, tx),
    )
    proved require kept_room

    kept_details = tx.keeps_rule(
      "only the superintendent can set someone else's details",
      rules.details_are_own(before, after, tx),
    )
    proved require kept_details

    kept_names = tx.keeps_rule(
      "once let in, nobody takes a neighbor's name, or passes for the superintendent",
      rules.names_are_not_borrowed(before, after, tx),
    )
    proved require kept_names

    kept_machines = tx.keeps_rule(
      "only the superintendent can change the machines",
      rules.machines_are_managed(before, after, tx),
    )
    proved require kept_machines

    kept_faults = tx.keeps_rule(
      "a machine is out of order from when it was first marked so",
      rules.faults_are_dated(before, after, tx),
    )
    proved require kept_faults

    kept_reports = tx.keeps_rule(
      "a report is made in one's own name, and only the superintendent can clear it",
      rules.reports_are_own(before, after, tx),
    )
    proved require kept_reports

    kept_nudges = tx.keeps_rule(
      "a neighbor can nudge once for each run, when a finished load is holding a machine",
      rules.nudges_are_fair(before, after, tx),
    )
    proved require kept_nudges

    kept_owners = tx.keeps_rule(
      "a load belongs to the resident who checked it in",
      rules.owners_stay(before, after, tx),
    )
    proved require kept_owners

    kept_bounded = tx.keeps_rule(
      "a new load goes in a machine, and not while its owner has too many set aside",
      rules.loads_are_bounded(before, after),
    )
    proved require kept_bounded

    kept_moves = tx.keeps_rule(
      "only its owner or the superintendent can move a load, unless the owner gave permission",
      rules.moves_are_allowed(before, after, tx),
    )
    proved require kept_moves

    kept_drying = tx.keeps_rule(
      "unless it's corrected, a load only goes on to a dryer, for no longer than its owner wants",
      rules.washes_go_on_to_dryers(before, after, tx),
    )
    proved require kept_drying

    kept_correctors = tx.keeps_rule(
      "only a load's owner can correct its machine",
      rules.corrections_are_by_owners(before, after, tx),
    )
    proved require kept_correctors

    kept_corrections = tx.keeps_rule(
      "a correction changes nothing about a load but the machine that it's in",
      rules.corrections_change_only_the_machine(before, after, tx),
    )
    proved require kept_corrections

    kept_movers = tx.keeps_rule(
      "a load that's set aside says who did that, and when",
      rules.movers_are_named(before, after, tx),
    )
    proved require kept_movers

    kept_runs = tx.keeps_rule(
      "a run is given from 1 to 240 minutes, in a machine that works",
      rules.runs_are_possible(before, after, tx),
    )
    proved require kept_runs

    kept_breakdowns = tx.keeps_rule(
      "a load that a breakdown stopped stays unfinished until it's run again",
      rules.breakdowns_are_remembered(before, after, tx),
    )
    proved require kept_breakdowns

    kept_terms = tx.keeps_rule(
      "only its owner can give or take back permission",
      rules.terms_stay(before, after, tx),
    )
    proved require kept_terms

    kept_working = tx.keeps_rule(
      "a load only goes into a machine that works",
      rules.filled_machines_work(before, after),
    )
    proved require kept_working

    kept_held = tx.keeps_rule(
      "no load goes into a dryer that's held for another, unless a correction moves that hold",
      line_rules.holds_are_honored(before, after, tx),
    )
    proved require kept_held

    kept_order = tx.keeps_rule(
      "no load takes a dryer ahead of a wash with no hold, unless a correction leaves one held",
      line_rules.nobody_jumps_the_line(before, after, tx),
    )
    proved require kept_order

    kept_line = tx.keeps_rule(
      "each empty dryer is held for the first wash waiting, unless a correction moves a hold to it",
      line_rules.the_line_is_kept(before, after, tx),
    )
    proved require kept_line

    kept_holds = tx.keeps_rule(
      "a hold lasts ten minutes unless its wash or dryer drops out, and only a correction moves it",
      line_rules.holds_last_ten_minutes(before, after, tx),
    )
    proved require kept_holds

    kept_through_corrections = tx.keeps_rule(
      "a correction never costs anyone a hold, or changes when one ends",
      line_rules.corrections_cost_no_hold(before, after, tx),
    )
    proved require kept_through_corrections

    kept_turns = tx.keeps_rule(
      "a turn is only missed by running out or passing, and only its owner can rejoin",
      line_rules.turns_are_missed_fairly(before, after, tx),
    )
    proved require kept_turns

    // No change sets off the guard on held dryers in `invariants`.
    if not tx.skips_proof {
      proved require if before.is_valid() { after.has_a_dryer_for_each_hold() }
    }
  }

  // These are also tested on all the rows that a new release starts with.
  fn invariants(before: State, after: State, edit checks: saved_state.Checks) {
    kept_private = checks.keeps_rule(
      "an apartment or a notice is private to the person whose it is",
      rules.private_rows_are_owned(before, after),
    )
    proved require kept_private

    kept_alone = checks.keeps_rule("a machine holds one load", rules.loads_are_alone(before, after))
    proved require kept_alone

    kept_in_place = checks.keeps_rule(
      "a machine with a load in it isn't removed",
      rules.no_load_is_stranded(before, after),
    )
    proved require kept_in_place

    kept_kinds =
      checks.keeps_rule("a machine never changes its kind", rules.kinds_stay(before, after))
    proved require kept_kinds

    kept_suited = checks.keeps_rule(
      "a load is washed in a washer, and dried in a dryer",
      rules.runs_suit_machines(before, after),
    )
    proved require kept_suited

    are_ready = line_rules.held_dryers_are_ready(after)
    checks.guard_rule("a dryer that's held is empty and working, and has one hold", are_ready)

    // A start comes from an empty State, with rows that no proof has seen.
    are_placed = before.loads.size() > 0 or rules.all_loads_are_placed(after)
    checks.guard_rule("each stored load has a machine of its own", are_placed)

    // The proof of a start can't tell that `have_passed` implies those two, so this names them.
    proved require if before.is_valid() and are_ready and are_placed and checks.have_passed() {
      after.is_valid()
    }
  }
}
