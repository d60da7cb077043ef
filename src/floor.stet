// The routes that machines call. A machine is known by its key, and never names itself.
import error
import json { Json }
import server/http { Created, Reply, Request, Response }
import server/verbs { Verbs }
import ./access { MachineTool }
import ./machine { Obstacle }
import ./names { Label, PartId, Program }
import ./shop
import ./state { database, State }
import ./tracing

pub fn add_routes(edit router: http.Router<Text>) {
  router.write("POST /parts", start_part)

  // A report counts even if the machine hangs up before it's answered.
  router.with(
    http.Options { slow: :finish },
    group => group.write("POST /check-ins", take_check_in),
  )
}

type Programs = List<Program> where it.size <= 200
type Fixtures = List<Label> where it.size <= 200
data CheckIn is Json { programs: Programs, fixtures: Fixtures, next: PartId? }

type Action = run | make_trial | load | stop | idle

// `program` is the one that applies to the next part, and `reason` says why the machine has to
// stop.
data Instruction { action: Action, reason: Obstacle?, program: Program?, needs_trial: Bool }
Instruction is Json { writes_null = true }

fn take_check_in(tool: MachineTool, request: Request, report: CheckIn) -> Response {
  database.write(request, tool.caller, (state, tx) => {
    tx.allow_when_full()  // It may report an edit.
    shop.check_in(edit state, tx.user_id, report.programs, Set.of(report.fixtures), tx.now)
    http.json_of(200, instruction(state, tx.user_id, report.next))
  })
}

fn instruction(state: State, name: Str, next: PartId?) -> Instruction {
  machine = state.machine(name)
  part = next else {
    reason = machine.hold()
    action: Action = if reason is none { :idle } else { :stop }
    return Instruction { action, reason, program: none, needs_trial: false }
  }

  program = state.applicable(part)
  needs_trial = program is some(found) and machine.needs_trial(found)
  obstacle = shop.obstacle(state, name, part)
  action: Action = match obstacle {
    none => if needs_trial { :make_trial } else { :run }
    some(:not_loaded) => :load
    some(_) => :stop
  }

  Instruction {
    action,
    reason: if action is :stop { obstacle } else { none },
    program,
    needs_trial,
  }
}

data NewPart is Json { part: PartId, revision: Label }

fn start_part(tool: MachineTool, request: Request, new: NewPart) -> Response {
  database.write(request, tool.caller, (state, tx) => {
    key = shop.start_part(edit state, tx.user_id, new.part, new.revision, tx.now) catch obstacle {
      fail error.conflict(code: "{obstacle}")
    }

    Created(tracing.part_reply(state, key)).respond()
  })
}
