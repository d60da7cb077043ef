// What the service knows of one machine, and when it may cut a part.
import server/store
import ./names { Label, Program }

// How the machine's latest trial part stands. A machine numbers its parts from 1.
pub type Trial = none_yet | pending(Int) | accepted | rejected

// After an unapproved edit, a machine is `edited` until a report matches again, and then `restored`
// until an inspector releases it.
pub type EditHold = clear | edited | restored

// These are flagged in one write after an edit, so there has to be a limit.
pub const max_parts_between_reports = 1_000

pub const max_programs = 200

pub type Machine {
  pub readonly programs: List<Program> = [],  // These two are as it last reported them.
  pub readonly fixtures: Set<Label> = Set(),
  pub readonly tried: List<Program> = [],  // the programs whose trial parts still count
  pub readonly trial: Trial = :none_yet,
  pub readonly parts_made: Int = 0,
  pub readonly matched_through: Int = 0,  // `parts_made` at its last matching report
  pub readonly edit_hold: EditHold = :clear,
  pub readonly edits: Int = 0,  // how many unapproved edits it has reported
}
  claim if @trial is :none_yet | :rejected { @tried.is_empty() }
  claim if @edit_hold is not :clear { @tried.is_empty() }
  claim 0 <= @matched_through <= @parts_made

pub Machine is store.Row

pub fn Machine.new() -> Machine { Machine {} }

pub fn Machine.set_up(edit self, programs: [Program], fixtures: Set<Label>) {
  claim identical(self, Machine {
    ..old self,
    programs: @programs,
    fixtures: @fixtures,
    tried: @tried,
  })

  claim @programs == programs and @fixtures == fixtures

  // A trial counts for as long as its program stays loaded and the fixtures stay the same.
  claim every program: Program {
    @tried.has(program)
      == ((old @tried).has(program) and programs.has(program) and fixtures == old @fixtures)
  }

  if fixtures == @fixtures {
    @tried.retain(program => programs.has(program))
  } else {
    @tried.clear()
  }

  @programs = programs
  @fixtures = fixtures
}

pub fn Machine.report_match(edit self) {
  @matched_through = @parts_made
  if @edit_hold is :edited { @edit_hold = :restored }
}

// Returns whether this is a new edit, and not the same one reported again. Call it before `set_up`.
pub fn Machine.report_edit(edit self, unapproved: [Program]) -> Bool {
  is_new = @edit_hold is not :edited or unapproved.any(program => not @programs.has(program))
  if is_new { @edits += 1 }
  @tried.clear()  // The trial parts may have been cut with the edit too.
  @edit_hold = :edited
  is_new
}

pub type ReleaseRefusal = flags_pending | not_held | still_edited | not_the_latest_edit

// The inspector names the edit that they looked into, so a late release can't cover a newer one.
pub fn Machine.release(edit self, edit_number: Int) {
  claim succeeds == (old @edit_hold == :restored and edit_number == @edits)
  claim identical(self, Machine {
    ..old self,
    edit_hold: if succeeds { :clear } else { old @edit_hold },
  })

  match @edit_hold {
    :clear => fail ReleaseRefusal.not_held
    :edited => fail ReleaseRefusal.still_edited
    :restored => if edit_number != @edits { fail ReleaseRefusal.not_the_latest_edit }
  }

  @edit_hold = :clear
}

// Why a machine may not cut a part.
pub type Obstacle =
  | unapproved_edit
  | trial_pending
  | check_in_due
  | no_revision
  | already_made
  | scrapped
  | part_on_hold
  | wrong_revision
  | not_loaded

// What stops the machine from cutting any part at all.
pub fn Machine.hold(self) -> Obstacle? {
  if @edit_hold is not :clear { return :unapproved_edit }
  if @trial is :pending(_) { :trial_pending } else { none }
}

pub fn Machine.obstacle(self, program: Program) -> Obstacle? {
  if @hold() is some(hold) { return hold }
  if @parts_made - @matched_through >= max_parts_between_reports { return :check_in_due }
  if @programs.has(program) { none } else { :not_loaded }
}

pub fn Machine.needs_trial(self, program: Program) -> Bool { not @tried.has(program) }

// Counts one more part, and returns whether it's a trial part.
pub fn Machine.start_part(edit self, program: Program) -> Bool {
  claim succeeds
    == ((old @trial) is not :pending(_)
      and (old @edit_hold) is :clear
      and (old @programs).has(program)
      and old @parts_made - old @matched_through < 1_000)
  claim if fails { identical(self, old self) }
  claim identical(self, Machine {
    ..old self,
    parts_made: @parts_made,
    trial: @trial,
    tried: @tried,
  })

  claim if succeeds and not result { @trial == old @trial and @tried == old @tried }
  claim if succeeds {
    @parts_made == old @parts_made + 1 and result == not (old @tried).has(program)
  }

  // Nothing but a trial part is cut unless the latest trial was accepted.
  claim if succeeds {
    if result { @trial == :pending(@parts_made) } else { old @trial == :accepted }
  }

  // To go back to the job's earlier revision takes a new trial too.
  claim if succeeds and result {
    every other in @tried {
      other == program or ((old @tried).has(other) and other.job() != program.job())
    }
  }

  if @obstacle(program) is some(obstacle) { fail obstacle }
  @parts_made += 1
  if not @needs_trial(program) { return false }

  @tried.retain(other => other.job() != program.job())
  @tried.push(program)
  @trial = :pending(@parts_made)
  true
}

// After a rejection nothing on the machine is trusted, so its next part is a trial whatever the
// job.
pub fn Machine.judge_trial(edit self, is_accepted: Bool) {
  require @trial is :pending(_)
  claim identical(self, Machine { ..old self, trial: @trial, tried: @tried })
  claim if is_accepted { @trial == :accepted and @tried == old @tried } else { @trial == :rejected }

  if not is_accepted { @tried.clear() }
  @trial = if is_accepted { :accepted } else { :rejected }
}
