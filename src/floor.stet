// The routes that machines call. A machine is known by its key, and never names itself.
import error
import json { Json }
import server/http { Created, Reply, Request, Response }
import server/verbs { Verbs }
import ./access { MachineTool }
import ./check_ins
import ./flagging
import ./instructions { instruction }
import ./machine { max_programs }
import ./names { Label, PartId, Program }
import ./parts
import ./records { MachineKey }
import ./refused_check_ins
import ./room
import ./routes
import ./serials { Standing }
import ./state { database, State }
import ./tracing

pub fn add_routes(edit router: http.Router<Text>) {
  router.write("POST /parts", start_part)

  // A report counts even if the machine hangs up before it's answered. The limits leave room for a
  // matching report that confirms a great many parts.
  router.with(
    http.Options { ..routes.large_write, slow: :finish },
    group => group.write("POST /check-ins", take_check_in),
  )
}

type Programs = List<Program> where it.size <= max_programs
type Fixtures = List<Label> where it.size <= 200
data CheckIn is Json { programs: Programs, fixtures: Fixtures, next: PartId? }

fn take_check_in(
  tool: MachineTool,
  request: Request,
  body: http.Body,
  report: http.Later<CheckIn>,
) -> Response {
  room.attempt(() => save_report(tool, request, report.read())) catch failure {
    is_stopped = refused_check_ins.save(tool, body.bytes)

    // If the service was at fault, the machine is still told of the stop that has just been saved.
    if is_stopped and room.is_services_fault(failure) {
      return http.json_of(200, instruction(database.state(), tool.caller.id, report.read().next))
    }

    fail failure
  }
}

fn save_report(tool: MachineTool, request: Request, report: CheckIn) -> Response {
  response = database.write(request, tool.caller, (state, tx) => {
    tx.allow_when_full()  // It may report an edit.
    check_ins.check_in(edit state, tx.user_id, report.programs, Set.of(report.fixtures), tx.now)
    http.json_of(200, instruction(state, tx.user_id, report.next))
  })

  flagging.flag_parts_of(tool.caller.id)
  if response.is_repeat { answer_again(database.state(), tool.caller.id, report) } else { response }
}

// A retry isn't another report, and the instruction that was stored for it may be out of date.
fn answer_again(state: State, name: Str, report: CheckIn) -> Response {
  machine = state.machine(name)
  if machine.programs != report.programs or machine.fixtures != Set.of(report.fixtures) {
    fail error.conflict(code: "check_in_due")
  }

  http.json_of(200, instruction(state, name, report.next))
}

data NewPart is Json { part: PartId, revision: Label }

// What's stored for a retry, in place of the whole record. Once memory is half full, the store only
// keeps a reply of up to 2,000 bytes. A reply that was stored before there were holds has no
// `standing`.
data Allowed is Json { machine: Text, number: Int, standing: Standing = :free }

fn start_part(tool: MachineTool, request: Request, new: NewPart) -> Response {
  stored = database.write(request, tool.caller, (state, tx) => {
    (machine, number) = parts.start_part(
      edit state,
      tx.user_id,
      new.part,
      new.revision,
      tx.now,
    ) catch obstacle {
      fail error.conflict(code: "{obstacle}")
    }

    Created(Allowed { machine, number, standing: serials.standing(state, new.part) }).respond()
  })

  go_ahead(database.state(), stored)
}

// A 201 tells the machine to cut the part now, so a retry only gets it while that's still safe.
fn go_ahead(state: State, stored: Response) -> Response {
  body = stored.bytes() else panic("a 201 has a body")
  allowed = json.decode<Allowed>(body) catch _ { panic("it names its record") }
  key: MachineKey = (allowed.machine, allowed.number)
  if stored.is_repeat and parts.obstacle_to_retry(state, key) is some(obstacle) {
    fail error.conflict(code: "{obstacle}")
  }

  reply = Created(tracing.new_part_reply(key, state.part(key), allowed.standing)).respond()
  if stored.is_repeat { reply.as_repeat() } else { reply }
}
