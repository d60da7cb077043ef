// The routes by which inspectors see machines and let them go on.
import error
import json { Json }
import server/http { Created, Reply, Request, Response }
import server/verbs { Verbs }
import ./access { Inspector, Person }
import ./machine { EditHold, Machine }
import ./names { Label, PartId, Program }
import ./pages { Page }
import ./records { Note, Outcome, SignOff, Verdict }
import ./shop
import ./state { database, Name, State }
import ./tracing

pub fn add_routes(edit router: http.Router<Text>) {
  router.read("GET /machines", list_machines)
  router.write("POST /verdicts", add_verdict)
  router.write("POST /releases", add_release)
}

data MachineReply {
  name: Text,
  programs: List<Program>,
  fixtures: List<Label>,
  parts_made: Int,
  pending_trial: PartId?,
  edit_hold: EditHold,
  edits: Int,
}

MachineReply is Json { writes_null = true }

fn machine_reply(state: State, name: Str, machine: Machine) -> MachineReply {
  MachineReply {
    name,
    programs: machine.programs,
    fixtures: machine.fixtures.keys(),
    parts_made: machine.parts_made,
    edit_hold: machine.edit_hold,
    edits: machine.edits,
    pending_trial: if machine.trial is :pending(number) {
      state.part((name, number)).id
    } else {
      none
    },
  }
}

data WantedMachines is http.Query {
  held: Bool?,
  from: Text = "",
  limit: pages.PageSize = pages.usual_size,
}

fn list_machines(_: Person, request: Request, wanted: WantedMachines) -> Page<MachineReply> {
  database.read(request, state => {
    pages.reply(state.machines.all().page(wanted.from, wanted.limit, (name, machine) => {
      is_wanted = wanted.held is none or wanted.held == (machine.hold() is not none)
      if is_wanted { machine_reply(state, name, machine) } else { none }
    }))
  })
}

// A verdict names the part that was measured, so a late one can't pass a newer trial.
data NewVerdict is Json { part: PartId, outcome: Outcome, note: Note = "" }

fn add_verdict(inspector: Inspector, request: Request, new: NewVerdict) -> Response {
  database.write(request, inspector.caller, (state, tx) => {
    (key, _) = error.found(state.find_part(new.part))
    sign_off = SignOff { by: tx.user_id, at: tx.now, note: new.note }
    shop.judge_trial(edit state, key, Verdict { outcome: new.outcome, sign_off }) catch refusal {
      fail error.conflict(code: "{refusal}")
    }

    Created(tracing.part_reply(state, key)).respond()
  })
}

data NewRelease is Json { machine: Name, edit_number: Int, note: Note = "" }

fn add_release(inspector: Inspector, request: Request, new: NewRelease) -> Response {
  database.write(request, inspector.caller, (state, tx) => {
    _ = error.found(state.edits.get((new.machine, new.edit_number)))
    sign_off = SignOff { by: tx.user_id, at: tx.now, note: new.note }
    shop.release(edit state, new.machine, new.edit_number, sign_off) catch refusal {
      fail error.conflict(code: "{refusal}")
    }

    Created(machine_reply(state, new.machine, state.machine(new.machine))).respond()
  })
}
