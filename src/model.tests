// Compares the server with a slow model that's written from SPEC.md and NOTES.md. The model keeps
// only what happened, and works out each answer by reading that backward.
import server/scenarios { TestClient, kill, start }
import ./names { Program }
import ./scenes { Shop, change, check_in, cut, judge, loaded, refusal, release, told, with_shop }

type Tool = mill | lathe

table Operation | label: Str {
  rough         | "10"
  finish        | "20"
}

type Loadout = everything | everything_on_chuck | only(Operation) | edited(Operation)

type Step =
  | report(Tool, Loadout)
  | cut_part(Tool, Operation)
  | cut_and_accept(Tool, Operation)
  | give_verdict(Tool, Bool)
  | restore_and_release(Tool)
  | switch_revision(Operation)
  | crash

data Report { programs: List<Program>, fixture: Text, edited: Operation? }
data Made { serial: Int, operation: Operation, revision: Text, fixture: Text, is_trial: Bool }
type Event = reported(Report) | made(Made) | judged(Bool) | released

type History { events: List<Event> = [] }

fn History.last_report(self) -> Report? {
  for event in reverse @events {
    if event is :reported(report) { return report }
  }

  none
}

fn History.has_unreleased_edit(self) -> Bool {
  for event in reverse @events {
    if event is :released { return false }
    if event is :reported(report) and report.edited is not none { return true }
  }

  false
}

fn History.waiting_trial(self) -> Made? {
  for event in reverse @events {
    if event is :judged(_) { return none }
    if event is :made(part) and part.is_trial { return part }
  }

  none
}

fn History.needs_trial(self, operation: Operation, revision: Str, fixture: Str) -> Bool {
  for event in reverse @events {
    match event {
      :made(part) => if part.operation == operation {
        return part.revision != revision or part.fixture != fixture
      }
      :reported(report) => {
        is_loaded = report.programs.has(loaded(revision, operation.label))
        if report.edited is not none or report.fixture != fixture or not is_loaded { return true }
      }
      :judged(is_accepted) => if not is_accepted { return true }
      :released => {}
    }
  }

  true
}

fn History.spoiled_by_edit(self, operation: Operation) -> List<Int> {
  var serials = List<Int>(), is_past_a_match = false
  for event in reverse @events {
    if event is :reported(report) and report.edited is none {
      if report.programs.any(program => program.operation == operation.label) { break }
      is_past_a_match = true
    }

    if event is :made(part) and (not is_past_a_match or part.operation == operation) {
      serials.push(part.serial)
    }
  }

  serials
}

// Every part takes the next serial, and each change of revision starts there.
type Model {
  histories: List<History> = [History {}, History {}],
  revisions: List<Text> = ["B", "A"],
  next_serial: Int = 100,
  doubtful: Set<Int> = Set(),
}

fn client(shop: Shop, tool: Tool) -> TestClient {
  if tool is :mill { shop.mill } else { shop.lathe }
}

// What the machine should be told about its next part at this operation.
fn Model.instruction(self, tool: Tool, operation: Operation) -> Text {
  (history, revision) = (@histories[Int(tool)], @revisions[Int(operation)])
  if history.has_unreleased_edit() { return "stop unapproved_edit" }
  if history.waiting_trial() is not none { return "stop trial_pending" }
  report = history.last_report() else return "load {revision}"
  if not report.programs.has(loaded(revision, operation.label)) { return "load {revision}" }
  if history.needs_trial(operation, revision, report.fixture) {
    "make_trial {revision}"
  } else {
    "run {revision}"
  }
}

fn Model.report(edit self, shop: Shop, tool: Tool, loadout: Loadout) {
  all = Operation.all.flat_map(it => [loaded("A", it.label), loaded("B", it.label)])
  report = Report {
    programs: match loadout {
      :everything | :everything_on_chuck => all
      :only(operation) => all.filter(program => program.operation == operation.label)
      :edited(operation) => all + [loaded("A", operation.label, text: "faster")]
    },
    fixture: if loadout is :everything_on_chuck { "chuck" } else { "vise" },
    edited: if loadout is :edited(operation) { some(operation) } else { none },
  }

  reply = check_in(client(shop, tool), report.programs, @next_serial, report.fixture)
  if report.edited is some(operation) {
    @doubtful.extend(@histories[Int(tool)].spoiled_by_edit(operation))
  }

  @histories[Int(tool)].events.push(:reported(report))
  expect told(reply) == @instruction(tool, :rough)
}

fn Model.cut_part(edit self, shop: Shop, tool: Tool, operation: Operation) {
  revision = @revisions[Int(operation)]
  reply = cut(client(shop, tool), @next_serial, revision, operation.label)
  instruction = @instruction(tool, operation)
  if instruction.strip_prefix("stop ") is some(reason) {
    expect refusal(reply) == "409 {reason}"
  } else if instruction.starts_with("load") {
    expect refusal(reply) == "409 not_loaded"
  } else {
    is_trial = instruction.starts_with("make_trial")
    expect reply.status() == 201 and reply.json_at("is_trial") == "{is_trial}"
    report = @histories[Int(tool)].last_report() else panic("the program is loaded")
    part = Made { serial: @next_serial, operation, revision, fixture: report.fixture, is_trial }
    @histories[Int(tool)].events.push(:made(part))
    @next_serial += 1
  }
}

fn Model.give_verdict(edit self, shop: Shop, tool: Tool, is_accepted: Bool) {
  part = @histories[Int(tool)].waiting_trial() else return
  outcome = if is_accepted { "accepted" } else { "rejected" }
  expect judge(shop.ida, part.serial, outcome, part.operation.label).status() == 201
  @histories[Int(tool)].events.push(:judged(is_accepted))
  if not is_accepted { @doubtful.add(part.serial) }
}

fn Model.take_step(edit self, shop: Shop, step: Step) {
  match step {
    :report(tool, loadout) => @report(shop, tool, loadout)
    :cut_part(tool, operation) => @cut_part(shop, tool, operation)
    :cut_and_accept(tool, operation) => {
      @cut_part(shop, tool, operation)
      @give_verdict(shop, tool, true)
    }
    :give_verdict(tool, is_accepted) => @give_verdict(shop, tool, is_accepted)
    :restore_and_release(tool) => if @histories[Int(tool)].has_unreleased_edit() {
      @report(shop, tool, :everything)
      edits = shop.ida.get("/edits?machine={tool.name}").int_at("items.size")
      expect release(shop.ida, tool.name, edits).status() == 201
      @histories[Int(tool)].events.push(:released)
    }
    :switch_revision(operation) => {
      revision = if @revisions[Int(operation)] == "A" { "B" } else { "A" }
      expect change(shop.eve, revision, @next_serial, operation.label).status() == 201
      @revisions[Int(operation)] = revision
    }
    :crash => {
      kill()
      start([])
    }
  }
}

// A short run seldom has the parts, the report that leaves them out and then the edit.
type Steps = List<Step> where 100 <= it.size <= 150

test "the server agrees with a model that only reads history" (steps: Steps) with scenarios {
  set_time_limit(5m)
  with_shop(shop => {
    var model = Model {}
    expect change(shop.eve, "B", from: 1_000, operation: "20").status() == 201
    for tool in Tool.all { model.report(shop, tool, :everything) }
    for step in steps {
      model.take_step(shop, step)
      expect shop.doubtful_serials().sorted() == model.doubtful.keys().sorted()
    }
  })
}
