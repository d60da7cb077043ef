// The routes by which inspectors see machines, let them go on, and decide on doubtful parts.
import error
import json { Json }
import server/http { Created, Reply, Request, Response }
import server/verbs { Verbs }
import ./access { Inspector, Person }
import ./decisions { Seen }
import ./edits
import ./machine { EditHold, Machine }
import ./names { Label, PartId, Program }
import ./pages { Page }
import ./records { Disposition, Note, Outcome, SignOff, Verdict }
import ./routes
import ./state { database, Name, State }
import ./tracing { PartReply }
import ./verdicts

pub fn add_routes(edit router: http.Router<Text>) {
  router.read("GET /machines", list_machines)
  router.write("POST /verdicts", add_verdict)
  router.write("POST /releases", add_release)

  // That's room for the largest decision and its reply, with every character of their labels
  // escaped.
  router.with(
    http.Options { ..routes.large_write, max_body: 2 << 20 },
    group => group.write("POST /decisions", add_decision),
  )
}

data MachineReply {
  name: Text,
  programs: List<Program>,
  fixtures: List<Label>,
  parts_made: Int,
  pending_trial: PartId?,
  edit_hold: EditHold,
  edits: Int,
}

MachineReply is Json { writes_null = true }

fn machine_reply(state: State, name: Str, machine: Machine) -> MachineReply {
  MachineReply {
    name,
    programs: machine.programs,
    fixtures: machine.fixtures.keys(),
    parts_made: machine.parts_made,
    edit_hold: machine.edit_hold,
    edits: machine.edits,
    pending_trial: if machine.trial is :pending(number) {
      state.part((name, number)).id
    } else {
      none
    },
  }
}

data WantedMachines is http.Query {
  held: Bool?,
  from: Text = "",
  limit: pages.PageSize = pages.usual_size,
}

fn list_machines(_: Person, request: Request, wanted: WantedMachines) -> Page<MachineReply> {
  database.read(request, state => {
    pages.reply(state.machines.all().page(wanted.from, wanted.limit, (name, machine) => {
      is_wanted = wanted.held is none or wanted.held == (machine.hold() is not none)
      if is_wanted { machine_reply(state, name, machine) } else { none }
    }))
  })
}

// A verdict names the cut that was measured, so a late one can't pass a newer trial or a rework.
data NewVerdict is Json { part: PartId, attempt: Int = 1, outcome: Outcome, note: Note = "" }

fn add_verdict(inspector: Inspector, request: Request, new: NewVerdict) -> Response {
  database.write(request, inspector.caller, (state, tx) => {
    (key, _) = error.found(state.find_part(new.part, new.attempt))
    sign_off = SignOff { by: tx.user_id, at: tx.now, note: new.note }
    verdicts.judge_trial(edit state, key, Verdict {
      outcome: new.outcome,
      sign_off,
    }) catch refusal {
      fail error.conflict(code: "{refusal}")
    }

    Created(tracing.part_reply(state, key)).respond()
  })
}

data NewRelease is Json { machine: Name, edit_number: Int, note: Note = "" }

fn add_release(inspector: Inspector, request: Request, new: NewRelease) -> Response {
  database.write(request, inspector.caller, (state, tx) => {
    _ = error.found(state.edits.get((new.machine, new.edit_number)))
    sign_off = SignOff { by: tx.user_id, at: tx.now, note: new.note }
    edits.release(edit state, new.machine, new.edit_number, sign_off) catch refusal {
      fail error.conflict(code: "{refusal}")
    }

    Created(machine_reply(state, new.machine, state.machine(new.machine))).respond()
  })
}

type Entries = List<Seen>
  where 1 <= it.size <= 1_000 and are_different(it), "must list 1 to 1,000 different records"

fn are_different(entries: [Seen]) -> Bool {
  Set.of(entries.map(seen => (seen.part, seen.attempt))).size == entries.size
}

type Grounds = Note where not it.is_empty(), "can't be empty"

data NewDecision is Json { decision: Disposition, note: Grounds, parts: Entries }
data Decided is Json { items: List<PartReply> }

fn add_decision(inspector: Inspector, request: Request, new: NewDecision) -> Response {
  database.write(request, inspector.caller, (state, tx) => {
    sign_off = SignOff { by: tx.user_id, at: tx.now, note: new.note }
    keys = decisions.add(edit state, new.parts, new.decision, sign_off) catch refusal {
      return refuse_decision(refusal)
    }

    Created(Decided { items: keys.map(key => tracing.part_reply(state, key)) }).respond()
  })
}

fn refuse_decision(refusal: decisions.Refusal) -> Response {
  decisions.Refusal { seen, reason } = refusal
  PartId { part_number, operation, serial } = seen.part
  record = "{part_number} serial {serial}, at operation {operation} and attempt {seen.attempt}"
  routes.refusal(reason.status, reason.name, "{record}, {reason.meaning}.")
}
