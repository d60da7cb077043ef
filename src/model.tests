// Compares the server with a slow model that's written from SPEC.md and NOTES.md. The model keeps
// only what happened, and works out each answer by reading that backward.
import json
import sim
import server/scenarios { TestClient, kill, start }
import ./names { PartId, Program }
import ./scenes {
  Flaw, Shop, change, check_in, cut, decide, entry, flawed_check_in, judge, loaded, refusal,
  release, told, withdraw, with_shop,
}

type Tool = mill | lathe

// Two of these share a part number, and two share an operation.
table Job | part_number: Str | operation: Str {
  rough   | "bracket"        | "10"
  finish  | "bracket"        | "20"
  hinge   | "hinge"          | "10"
}

table Revision | label: Str {
  a            | "A"
  b            | "B"
}

fn Job.program(self, revision: Revision, text: Str = "") -> Program {
  loaded(revision.label, @operation, text, @part_number)
}

// There are few, so that parts and changes often meet at one.
type Serial = Int where 94 <= it <= 106

type PartsBack = Int where 0 <= it <= 2
type ChangesBack = Int where 0 <= it <= 3

type Loadout =
  | everything
  | everything_on_chuck
  | only(Job)
  | only_revision(Revision)
  | edited(Job, Revision)

data Consent { flags: Bool = false, cancels: Bool = false }

type Choice = use_as_is | scrap | rework

// Which record an inspector picks, counting from the newest of those that are open, or of them all.
data Pick { back: PartsBack, is_open: Bool, miscount: Bool }

type Step =
  | report(Tool, Loadout, Job, Serial)
  | flawed_report(Tool, Loadout, Flaw)
  | cut_part(Tool, Job, Serial, Revision)
  | cut_and_accept(Tool, Job, Serial)
  | retry_part(Tool, PartsBack)
  | give_verdict(Tool, Bool)
  | restore_and_release(Tool)
  | enter_change(Job, Revision, Serial, Consent)
  | withdraw_change(Job, ChangesBack, Bool)
  | decide_on(Choice, Pick, Pick?)
  | pass_open_parts
  | crash

data Change { job: Job, number: Int, revision: Revision, from: Int }
data Report { programs: List<Program>, fixture: Text, edited: Job? }
data Made { job: Job, serial: Int, attempt: Int, revision: Revision, fixture: Text, is_trial: Bool }

// `lost_track` is a refused check-in that showed other fixtures.
type Event = reported(Report) | lost_track | made(Made) | judged(Bool) | released

type History { events: List<Event> = [] }

fn History.last_report(self) -> Report? {
  for event in reverse @events {
    if event is :reported(report) { return report }
  }

  none
}

fn History.has_loaded(self, program: Program) -> Bool {
  for event in reverse @events {
    if event is :lost_track { return false }
    if event is :reported(report) { return report.programs.has(program) }
  }

  false
}

fn History.has_unreleased_edit(self) -> Bool {
  for event in reverse @events {
    if event is :released { return false }
    if event is :reported(report) and report.edited is not none { return true }
  }

  false
}

fn History.waiting_trial(self) -> Made? {
  for event in reverse @events {
    if event is :judged(_) { return none }
    if event is :made(part) and part.is_trial { return part }
  }

  none
}

fn History.hold(self) -> Text? {
  if @has_unreleased_edit() { return "unapproved_edit" }
  if @waiting_trial() is not none { "trial_pending" } else { none }
}

fn History.needs_trial(self, job: Job, revision: Revision) -> Bool {
  fixture = (@last_report() else return true).fixture
  for event in reverse @events {
    match event {
      :made(part) => if part.job == job {
        return part.revision != revision or part.fixture != fixture
      }
      :reported(report) => {
        is_loaded = report.programs.has(job.program(revision))
        if report.edited is not none or report.fixture != fixture or not is_loaded { return true }
      }
      :lost_track => return true
      :judged(is_accepted) => if not is_accepted { return true }
      :released => {}
    }
  }

  true
}

fn History.spoiled_by_edit(self, job: Job) -> List<Made> {
  var spoiled = List<Made>(), matched_since = List<Program>(), is_past_a_match = false
  for event in reverse @events {
    if event is :reported(report) and report.edited is none {
      matched_since.extend(report.programs)
      is_past_a_match = true
    }

    :made(part) = event else continue
    was_left_out = part.job == job and not matched_since.has(job.program(part.revision))
    if not is_past_a_match or was_left_out { spoiled.push(part) }
  }

  spoiled
}

fn History.has_reported_since(self, part: Made) -> Bool {
  for event in reverse @events {
    if event == :made(part) { return false }
    if event is :reported(_) { return true }
  }

  panic("the part is this machine's")
}

fn History.parts(self) -> List<Made> {
  @events.filter_map(event => if event is :made(part) { some(part) } else { none })
}

data Decided { part: Made, choice: Choice, times_flagged: Int }

type Hold = open | no_verdict(Made) | rework(Made)

type Model {
  histories: List<History> = [History {}, History {}],
  doubts: List<(Made, Text)> = [],
  flagged_again: List<Made> = [],
  decided: List<Decided> = [],
  withdrawn: List<Change> = [],

  // A change that's withdrawn is taken out of these. At first they're the ones that `with_shop`
  // enters.
  changes: List<Change> = [
    Change { job: :rough, number: 1, revision: :a, from: 1 },
    Change { job: :rough, number: 2, revision: :b, from: 100 },
    Change { job: :finish, number: 1, revision: :a, from: 1 },
  ],
}

fn client(shop: Shop, tool: Tool) -> TestClient {
  if tool is :mill { shop.mill } else { shop.lathe }
}

fn Model.entry_for(self, job: Job, serial: Int) -> Change? {
  for entered in reverse @changes {
    if entered.job == job and entered.from <= serial { return entered }
  }

  none
}

fn Model.revision(self, job: Job, serial: Int) -> Revision? { @entry_for(job, serial)?.revision }

fn Model.parts(self, job: Job) -> List<Made> { @all_parts().filter(part => part.job == job) }

fn Model.attempts(self, job: Job, serial: Int) -> Int {
  @parts(job).count(part => part.serial == serial)
}

fn Model.is_latest(self, part: Made) -> Bool { part.attempt == @attempts(part.job, part.serial) }

fn Model.awaits_rework(self, part: Made) -> Bool {
  @is_latest(part) and @decided.last_where(it => it.part == part)?.choice == :rework
}

fn Model.is_made(self, job: Job, serial: Int) -> Bool {
  @attempts(job, serial) > 0
    and not @parts(job).any(part => part.serial == serial and @awaits_rework(part))
}

fn Model.times_flagged(self, part: Made) -> Int {
  @doubts.count(it => it.0 == part) + @flagged_again.count(it => it == part)
}

fn Model.records_of(self, job: Job, serial: Int) -> List<Made> {
  @all_parts().filter(part => {
    part.job.part_number == job.part_number and part.serial == serial
  })
}

fn Model.is_scrapped(self, job: Job, serial: Int) -> Bool {
  @decided.any(it => it.choice is :scrap and @records_of(job, serial).has(it.part))
}

fn Model.is_open(self, part: Made) -> Bool {
  times = @times_flagged(part)
  times > 0
    and not @decided.any(it => it.part == part and it.times_flagged == times)
    and not @is_scrapped(part.job, part.serial)
}

// Everything that holds the serial.
fn Model.holds(self, job: Job, serial: Int) -> List<Hold> {
  var holds = List<Hold>()
  for part in @records_of(job, serial) {
    if @is_open(part) { holds.push(:open) }
    if @histories.any(it => it.waiting_trial() == part) { holds.push(:no_verdict(part)) }
    if @awaits_rework(part) { holds.push(:rework(part)) }
  }

  holds
}

fn Model.standing(self, job: Job, serial: Int) -> Text {
  if @is_scrapped(job, serial) { return "scrapped" }
  if @holds(job, serial).is_empty() { "free" } else { "on_hold" }
}

// What the machine should be told about this part.
fn Model.instruction(self, tool: Tool, job: Job, serial: Int) -> Text {
  history = @histories[Int(tool)]
  if history.hold() is some(reason) { return "stop {reason}" }
  revision = @revision(job, serial) else return "stop no_revision"
  if @is_made(job, serial) { return "stop already_made" }
  if @is_scrapped(job, serial) { return "stop scrapped" }
  is_rework = @attempts(job, serial) > 0
  if @holds(job, serial).any(hold => not (is_rework and hold is :rework(_))) {
    return "stop part_on_hold"
  }

  if not history.has_loaded(job.program(revision)) { return "load {revision.label}" }
  if history.needs_trial(job, revision) {
    "make_trial {revision.label}"
  } else {
    "run {revision.label}"
  }
}

fn report_of(loadout: Loadout) -> Report {
  all = Job.all.flat_map(it => [it.program(:a), it.program(:b)])
  Report {
    programs: match loadout {
      :everything | :everything_on_chuck => all
      :only(kept) => [kept.program(:a), kept.program(:b)]
      :only_revision(revision) => Job.all.map(it => it.program(revision))
      :edited(edited, revision) => all + [edited.program(revision, "faster")]
    },
    fixture: if loadout is :everything_on_chuck { "chuck" } else { "vise" },
    edited: if loadout is :edited(edited, _) { some(edited) } else { none },
  }
}

fn Model.note_report(edit self, tool: Tool, report: Report) {
  if report.edited is some(edited) {
    for part in @histories[Int(tool)].spoiled_by_edit(edited) {
      @doubts.push_unique((part, "unapproved_edit"))
    }
  }

  @histories[Int(tool)].events.push(:reported(report))
}

fn Model.report(edit self, shop: Shop, tool: Tool, loadout: Loadout, job: Job, serial: Int) {
  report = report_of(loadout)
  reply = check_in(
    client(shop, tool),
    report.programs,
    serial,
    [report.fixture],
    job.operation,
    job.part_number,
  )
  @note_report(tool, report)
  expect told(reply) == @instruction(tool, job, serial)
  needs_trial = @revision(job, serial) is some(due) and @histories[Int(tool)].needs_trial(job, due)
  expect reply.json_at("needs_trial") == "{needs_trial}"
}

// It's refused, and vouches for nothing. But an edit or a fixture change isn't lost with it.
fn Model.flawed_report(edit self, shop: Shop, tool: Tool, loadout: Loadout, flaw: Flaw) {
  report = report_of(loadout)
  expect flawed_check_in(client(shop, tool), flaw, report.programs, report.fixture).status() == 400
  last = @histories[Int(tool)].last_report() else panic("each machine starts with a report")
  if report.edited is not none {
    @note_report(tool, Report { ..report, fixture: last.fixture })
  } else if report.fixture != last.fixture {
    @histories[Int(tool)].events.push(:lost_track)
  }
}

// Each part that a machine gets has its own idempotency key, by its place in the machine's history.
fn with_key_for(shop: Shop, tool: Tool, place: Int) -> TestClient {
  client(shop, tool).with_header("idempotency-key", "part-{place}")
}

fn Model.cut_part(edit self, shop: Shop, tool: Tool, job: Job, serial: Int, revision: Revision) {
  by = with_key_for(shop, tool, @histories[Int(tool)].parts().size)
  reply = cut(by, serial, revision.label, job.operation, job.part_number)
  instruction = @instruction(tool, job, serial)
  if instruction.strip_prefix("stop ") is some(reason) {
    expect refusal(reply) == "409 {reason}"
  } else if instruction.starts_with("load") {
    expect refusal(reply) == "409 not_loaded"
  } else if @revision(job, serial) != revision {
    expect refusal(reply) == "409 wrong_revision"
  } else {
    is_trial = instruction.starts_with("make_trial")
    expect reply.status() == 201 and reply.json_at("is_trial") == "{is_trial}"
    report = @histories[Int(tool)].last_report() else panic("the program is loaded")
    expect reply.json_at("fixtures") == "[\"{report.fixture}\"]"
    expect reply.text_at("machine") == tool.name and reply.text_at("revision") == revision.label
    attempt = @attempts(job, serial) + 1
    expect reply.int_at("attempt") == attempt
    part = Made { job, serial, attempt, revision, fixture: report.fixture, is_trial }
    @histories[Int(tool)].events.push(:made(part))
  }
}

// The machine may not have had the first reply, so a 201 makes it cut the part now.
fn Model.retry_part(self, shop: Shop, tool: Tool, back: PartsBack) {
  history = @histories[Int(tool)]
  place = history.parts().size - 1 - back
  part = copy (history.parts().get(place) else return)
  Made { job, serial, revision, is_trial, .. } = part
  by = with_key_for(shop, tool, place)
  reply = cut(by, serial, revision.label, job.operation, job.part_number)

  is_safe = not history.has_reported_since(part)
    and @revision(job, serial) == revision
    and not history.needs_trial(job, revision)
    and history.waiting_trial() == if is_trial { some(part) } else { none }

  is_held = @holds(job, serial).any(hold => match hold {
    :open => true
    :no_verdict(trial) => trial != part
    :rework(ordered) => part.attempt == 1 or ordered.job == job
  })

  if not is_safe or not @is_latest(part) {
    expect refusal(reply) == "409 {history.hold() else "already_made"}"
  } else if @is_scrapped(job, serial) {
    expect refusal(reply) == "409 scrapped"
  } else if is_held {
    expect refusal(reply) == "409 part_on_hold"
  } else {
    expect reply.status() == 201 and reply.json_at("is_trial") == "{is_trial}"
  }
}

fn Model.give_verdict(edit self, shop: Shop, tool: Tool, is_accepted: Bool) {
  part = @histories[Int(tool)].waiting_trial() else return
  outcome = if is_accepted { "accepted" } else { "rejected" }
  Made { job, serial, attempt, .. } = part
  reply = judge(shop.ida, serial, outcome, job.operation, job.part_number, attempt)
  expect reply.status() == 201
  @histories[Int(tool)].events.push(:judged(is_accepted))
  if not is_accepted { @doubts.push_unique((part, "rejected_trial")) }
}

fn Model.enter_change(
  edit self,
  shop: Shop,
  job: Job,
  revision: Revision,
  from: Int,
  consent: Consent,
) {
  reply = change(
    shop.eve,
    revision.label,
    from,
    job.operation,
    flags: consent.flags,
    cancels: consent.cancels,
    part_number: job.part_number,
  )
  superseded = @parts(job).filter(part => part.serial >= from and part.revision != revision)
  if not superseded.is_empty() and not consent.flags {
    expect refusal(reply) == "409 covers_made_parts"
    return
  }

  cancelled = @changes.filter(entry => {
    entry.job == job
      and entry.from > from
      and @entry_for(job, entry.from) == entry
      and entry.revision != revision
  })

  if cancelled.min_by(entry => entry.from) is some(lowest) and not consent.cancels {
    expect refusal(reply) == "409 cancels_later_change"
    expect reply.text_at("message").ends_with(" {lowest.revision.label} from serial {lowest.from}.")
    return
  }

  number = @last_number(job) + 1
  expect reply.status() == 201 and reply.int_at("number") == number
  for part in superseded {
    if not @doubts.has((part, "superseded_revision")) {
      @doubts.push((part, "superseded_revision"))
    } else if @revision(job, part.serial) != revision {
      @flagged_again.push(part)
    }
  }

  @changes.push(Change { job, number, revision, from })
}

fn Model.last_number(self, job: Job) -> Int { (@changes + @withdrawn).count(it => it.job == job) }

fn Model.withdraw_change(edit self, shop: Shop, job: Job, back: ChangesBack, flags: Bool) {
  number = @last_number(job) - back
  reply = withdraw(shop.eve, number, job.operation, job.part_number, flags: flags)
  at = @changes.find_where(it => it.job == job and it.number == number) else {
    expect refusal(reply) == if number < 1 { "404 not_found" } else { "409 already_withdrawn" }
    return
  }

  unchanged = copy self
  before = @parts(job).map(part => (part, @revision(job, part.serial)))
  @withdrawn.push(@changes.remove(at))
  for (part, was) in before {
    now = @revision(job, part.serial)
    if now == part.revision { continue }
    if not @doubts.has((part, "superseded_revision")) {
      @doubts.push((part, "superseded_revision"))
    } else if now != was {
      @flagged_again.push(part)
    }
  }

  if not flags and @parts(job).any(part => @times_flagged(part) != unchanged.times_flagged(part)) {
    expect refusal(reply) == "409 covers_made_parts"
    self = unchanged
  } else {
    expect reply.status() == 201 and reply.int_at("from_serial") == unchanged.changes[at].from
  }
}

fn Model.all_parts(self) -> List<Made> { @histories.flat_map(history => history.parts()) }

fn Model.refusal_of(self, wanted: Decided) -> Text? {
  Decided { part, times_flagged, .. } = wanted
  if @is_scrapped(part.job, part.serial) { return "409 scrapped" }
  if @times_flagged(part) == 0 { return "409 not_doubtful" }
  if @times_flagged(part) != times_flagged { return "409 flags_changed" }
  if wanted.choice is :rework and not @is_latest(part) { "409 already_reworked" } else { none }
}

fn Model.decide_on(edit self, shop: Shop, choice: Choice, seen: [(Made, Int)]) {
  wanted = seen.map(((part, times_flagged)) => Decided { part, choice, times_flagged })
  entries = wanted.map(it => {
    Made { job, serial, attempt, .. } = it.part
    entry(serial, it.times_flagged, job.operation, job.part_number, attempt)
  })

  reply = decide(shop.ida, choice.name, entries)
  if seen.is_empty() or seen.any(one => seen.count(other => other.0 == one.0) > 1) {
    expect reply.status() == 400
  } else if wanted.first_where(it => @refusal_of(it) is not none) is some(bad) {
    expect refusal(reply) == @refusal_of(bad)
    expect reply.text_at("message").contains("{bad.part.job.part_number} serial {bad.part.serial},")
  } else {
    expect reply.status() == 201 and reply.int_at("items.size") == seen.size
    @decided.extend(wanted)
  }
}

fn Model.picked(self, pick: Pick) -> (Made, Int)? {
  parts = @all_parts().filter(part => @is_open(part) or not pick.is_open)
  part = try parts.get(parts.size - 1 - pick.back)
  (part, @times_flagged(part) - if pick.miscount { 1 } else { 0 })
}

fn Model.take_step(edit self, shop: Shop, step: Step) {
  match step {
    :report(tool, loadout, job, serial) => @report(shop, tool, loadout, job, serial)
    :flawed_report(tool, loadout, flaw) => @flawed_report(shop, tool, loadout, flaw)
    :cut_part(tool, job, serial, revision) => @cut_part(shop, tool, job, serial, revision)
    :cut_and_accept(tool, job, from) => {
      var serial: Int = from
      while @is_made(job, serial) { serial += 1 }
      @cut_part(shop, tool, job, serial, @revision(job, serial) else :a)
      @give_verdict(shop, tool, true)
    }
    :retry_part(tool, back) => @retry_part(shop, tool, back)
    :give_verdict(tool, is_accepted) => @give_verdict(shop, tool, is_accepted)
    :restore_and_release(tool) => if @histories[Int(tool)].has_unreleased_edit() {
      @report(shop, tool, :everything, :rough, 100)
      edits = shop.ida.get("/edits?machine={tool.name}").int_at("items.size")
      expect release(shop.ida, tool.name, edits).status() == 201
      @histories[Int(tool)].events.push(:released)
    }
    :enter_change(job, revision, from, consent) => @enter_change(shop, job, revision, from, consent)
    :withdraw_change(job, back, flags) => @withdraw_change(shop, job, back, flags)
    :decide_on(choice, first, second) =>
      @decide_on(shop, choice, [some(first), second].filter_map(pick => @picked(try pick)))
    :pass_open_parts => {
      open = @all_parts().filter(part => @is_open(part))
      @decide_on(shop, :use_as_is, open.map(part => (part, @times_flagged(part))))
    }
    :crash => {
      kill()
      start([])
    }
  }
}

data ListedDecision { decision: Choice }

data Doubtful {
  machine: Text,
  part: PartId,
  attempt: Int,
  doubts: List<Text>,
  times_flagged: Int,
  decisions: List<ListedDecision>,
  is_open: Bool,
  standing: Text,
}

data Listing is json.Json { items: List<Doubtful> }

// The server lists them by machine name, and then in the order that they were made.
fn Model.doubtful(self) -> List<Doubtful> {
  var listed = List<Doubtful>()
  for tool in [Tool.lathe, :mill] {
    for made in @histories[Int(tool)].parts() {
      doubts = @doubts.filter(it => it.0 == made).map(it => copy it.1)
      part = PartId {
        part_number: made.job.part_number,
        operation: made.job.operation,
        serial: made.serial,
      }

      if not doubts.is_empty() {
        listed.push(Doubtful {
          machine: tool.name,
          part,
          attempt: made.attempt,
          doubts,
          times_flagged: @times_flagged(made),
          decisions: @decided
            .filter(it => it.part == made)
            .map(it => ListedDecision { decision: it.choice }),
          is_open: @is_open(made),
          standing: @standing(made.job, made.serial),
        })
      }

      // However the changes fell, no part passes for good with a revision that no longer applies.
      expect @revision(made.job, made.serial) == made.revision or doubts.has("superseded_revision")
    }
  }

  listed
}

// A short run seldom has the parts, the report that leaves them out and then the edit.
type Steps = List<Step> where 100 <= it.size <= 150

fn Model.start(shop: Shop) -> Model {
  var model = Model {}
  model.enter_change(shop, :finish, :b, 1_000, Consent {})
  model.enter_change(shop, :hinge, :a, 96, Consent {})
  model.enter_change(shop, :hinge, :b, 103, Consent {})
  for tool in Tool.all { model.report(shop, tool, :everything, :rough, 100) }
  model
}

fn Model.compare_doubtful(self, shop: Shop) {
  listing = json.decode<Listing>(shop.ida.get("/doubtful-parts?limit=1000").body)
  expect listing.items == @doubtful()
}

test "the server agrees with a model that only reads history" (steps: Steps) with scenarios {
  set_time_limit(5m)
  with_shop(shop => {
    var model = Model.start(shop)
    for step in steps {
      model.take_step(shop, step)
      model.compare_doubtful(shop)
    }
  })
}

// Those steps seldom bring a free machine back to a doubtful serial. These keep to a few serials,
// and mostly do what an inspector and a machine would do next.
fn Model.step_at(self, tool: Tool, job: Job, serial: Serial) -> Step {
  history = @histories[Int(tool)]
  if history.has_unreleased_edit() { return :restore_and_release(tool) }
  if history.waiting_trial() is not none { return :give_verdict(tool, Sim.below(3) > 0) }
  pick = Pick { back: Sim.below(3), is_open: Sim.below(4) > 0, miscount: false }
  match Sim.below(42) {
    0 => :decide_on(:scrap, pick, none)
    1..=2 => :report(tool, :edited(job, :a), job, serial)
    3..=6 => {
      revision = sim.one_of(Revision.all)
      :enter_change(job, revision, serial, Consent { flags: true, cancels: true })
    }
    7..=8 => :report(tool, :everything, job, serial)
    9..=11 => :decide_on(:use_as_is, pick, none)
    12..=21 => :decide_on(:rework, pick, none)
    22..=23 => :withdraw_change(job, Sim.below(2), Sim.below(4) > 0)
    else => :cut_part(tool, job, serial, @revision(job, serial) else :a)
  }
}

test "the server agrees with the model on holds, rework and retries" (_run: u64) with scenarios {
  set_time_limit(5m)
  with_shop(shop => {
    var model = Model.start(shop)
    for _ in 0..100 {
      (tool, job) = (sim.one_of(Tool.all), sim.one_of([Job.rough, :finish]))
      model.take_step(shop, model.step_at(tool, job, 99 + Sim.below(2)))
      model.compare_doubtful(shop)
      for each in Tool.all { model.retry_part(shop, each, 0) }
    }
  })
}
