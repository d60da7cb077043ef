// The routes that change and show which revisions apply.
import error
import json { Json }
import server/http { Created, Reply, Request, Response, SignedIn }
import server/verbs { Verbs }
import ./access { Engineer, Person }
import ./changes { Consent }
import ./names { Label, PartId, Program, Serial, Sha256 }
import ./pages { Page, PageSize }
import ./records { Note, SignOff }
import ./routes
import ./schedule { Change, Schedule, Span }
import ./state { database }

pub fn add_routes(edit router: http.Router<Text>) {
  router.read("GET /schedules", list_schedules)
  router.read("GET /program", show_program)

  // The limits leave room to flag a great many parts.
  router.with(routes.large_write, group => {
    group.write("POST /changes", add_change)
    group.write("POST /withdrawals", add_withdrawal)
  })
}

data NewChange is Json {
  part_number: Label,
  operation: Label,
  from_serial: Serial,
  revision: Label,
  sha256: Sha256,
  flag_made_parts: Bool = false,
  cancel_later_changes: Bool = false,
}

// `number` counts from 1, in the operation's order of entry.
data ChangeReply {
  number: Int,
  from_serial: Serial,
  revision: Label,
  sha256: Sha256,
  by: Text,
  at: Moment,
  withdrawal: SignOff?,
}

ChangeReply is Json { writes_null = true }

fn change_reply(number: Int, change: Change) -> ChangeReply {
  Change { from_serial, revision, sha256, by, at, withdrawal } = change
  ChangeReply { number, from_serial, revision, sha256, by, at, withdrawal }
}

fn add_change(engineer: Engineer, request: Request, new: NewChange) -> Response {
  NewChange { part_number, operation, from_serial, revision, sha256, .. } = new
  consent = Consent {
    flag_made_parts: new.flag_made_parts,
    cancel_later_changes: new.cancel_later_changes,
  }

  database.write(request, engineer.caller, (state, tx) => {
    change = Change { from_serial, revision, sha256, by: tx.user_id, at: tx.now }
    number = changes.change_program(edit state, (part_number, operation), change, consent) catch e {
      match e {
        schedule.Refusal(refusal) => fail error.conflict(code: "{refusal}")
        changes.CoversMadeParts(_) => fail error.conflict(code: "covers_made_parts")
        changes.CancelsLaterChange(planned) => return refuse_to_cancel(planned)
      }
    }

    Created(change_reply(number, change)).respond()
  })
}

fn refuse_to_cancel(planned: changes.CancelsLaterChange) -> Response {
  message = "This would cancel revision {planned.revision} from serial {planned.from_serial}."
  routes.refusal(409, "cancels_later_change", message)
}

data NewWithdrawal is Json {
  part_number: Label,
  operation: Label,
  change_number: Int,
  note: Note = "",
  flag_made_parts: Bool = false,
}

fn add_withdrawal(engineer: Engineer, request: Request, new: NewWithdrawal) -> Response {
  NewWithdrawal { part_number, operation, change_number, note, flag_made_parts } = new
  database.write(request, engineer.caller, (state, tx) => {
    sign_off = SignOff { by: tx.user_id, at: tx.now, note }
    change = changes.withdraw_change(
      edit state,
      (part_number, operation),
      change_number,
      sign_off,
      Consent { flag_made_parts },
    ) catch e {
      match e {
        schedule.WithdrawalRefusal(:no_such_change) => fail error.not_found()
        schedule.WithdrawalRefusal(refusal) => fail error.conflict(code: "{refusal}")
        changes.CoversMadeParts(_) => fail error.conflict(code: "covers_made_parts")
      }
    }

    Created(change_reply(change_number, change)).respond()
  })
}

data WantedSchedules is http.Query {
  part_number: Label?,
  from: Text = "",
  limit: PageSize = pages.usual_size,
}

data ScheduleReply is Json {
  part_number: Text,
  operation: Text,
  in_force: List<Span>,
  changes: List<ChangeReply>,
}

fn list_schedules(_: Person, request: Request, wanted: WantedSchedules) -> Page<ScheduleReply> {
  database.read(request, state => {
    all = state.schedules.all()
    rows = if wanted.part_number is some(part_number) { all.under(part_number) } else { all }
    pages.reply(rows.page(wanted.from, wanted.limit, ((part_number, operation), schedule) => {
      in_force = schedule.spans().reversed()
      changes =
        List.filled_by(schedule.changes.size, at => change_reply(at + 1, schedule.changes[at]))
      ScheduleReply { part_number, operation, in_force, changes }
    }))
  })
}

data WantedPart is http.Query { part_number: Label, operation: Label, serial: Serial }

fn show_program(_: SignedIn<Text>, request: Request, wanted: WantedPart) -> Program {
  WantedPart { part_number, operation, serial } = wanted
  part = PartId { part_number, operation, serial }
  error.found(database.read(request, state => state.applicable(part)))
}
