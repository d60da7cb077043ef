// The routes that show what was made, and how.
import error
import json { Json }
import server/http { Request }
import server/verbs { Verbs }
import ./access { Person }
import ./flags { Doubt, Flags }
import ./names { Label, PartId, Program, Serial }
import ./pages { Page, PageSize }
import ./records { Disposition, Edit, MachineKey, Part, SignOff, Verdict }
import ./serials { Standing }
import ./state { database, Name, State }

pub fn add_routes(edit router: http.Router<Text>) {
  router.read("GET /parts", list_parts)
  router.read("GET /doubtful-parts", list_doubtful_parts)
  router.read("GET /edits", list_edits)
}

pub data DecisionReply { decision: Disposition, sign_off: SignOff }

pub data PartReply {
  part: PartId,
  attempt: Int,
  machine: Text,
  number: Int,
  revision: Text,
  sha256: Text,
  fixtures: List<Label>,
  started_at: Moment,
  is_trial: Bool,
  verdict: Verdict?,
  doubts: List<Doubt>,
  edit_number: Int?,
  times_flagged: Int,
  decisions: List<DecisionReply>,
  is_open: Bool,
  standing: Standing,
}

pub PartReply is Json { writes_null = true }

// The record as it was when its part was allowed, and its serial had this standing.
pub fn new_part_reply(key: MachineKey, take part: Part, standing: Standing) -> PartReply {
  (machine, number) = key
  Part { id, revision, sha256, fixtures, is_trial, started_at, attempt } = take part
  PartReply {
    part: id,
    attempt,
    machine,
    number,
    revision,
    sha256,
    fixtures,
    started_at,
    is_trial,
    verdict: none,
    doubts: [],
    edit_number: none,
    times_flagged: 0,
    decisions: [],
    is_open: false,
    standing,
  }
}

pub fn part_reply(state: State, key: MachineKey) -> PartReply {
  (part, flags) = (state.part(key), state.flags_of(key))
  standing = serials.standing(state, part.id)
  PartReply {
    ..new_part_reply(key, part, standing),
    verdict: state.verdicts.get(key),
    doubts: flags.doubts,
    edit_number: flags.edit_number,
    times_flagged: flags.times_flagged(),
    decisions: state.decisions_on(key).map(each => {
      DecisionReply { decision: each.disposition, sign_off: each.sign_off }
    }),
    is_open: serials.is_open(state, key),
  }
}

data WantedParts is http.Query {
  part_number: Label,
  serial: Serial?,
  from: Text = "",
  limit: PageSize = pages.usual_size,
}

fn list_parts(_: Person, request: Request, wanted: WantedParts) -> Page<PartReply> {
  database.read(request, state => {
    all = state.parts.all_by(it => it.serial)
    rows = match wanted.serial {
      some(serial) => all.under((wanted.part_number, serial))
      none => all.under(wanted.part_number)
    }

    pages.reply(rows.page(wanted.from, wanted.limit, (key, _) => part_reply(state, key)))
  })
}

data WantedDoubtful is http.Query {
  machine: Name?,
  edit_number: Int?,
  part_number: Label?,
  open: Bool?,
  from: Text = "",
  limit: PageSize = pages.usual_size,
}

fn WantedDoubtful.matches(self, state: State, key: MachineKey, flags: Flags) -> Bool {
  (@edit_number is none or flags.edit_number == @edit_number)
    and (@part_number is none
      or state.parts.read(key, part => part.id.part_number == @part_number) == true)
    and (@open is none or serials.is_open(state, key) == @open)
}

fn list_doubtful_parts(_: Person, request: Request, wanted: WantedDoubtful) -> Page<PartReply> {
  // Each machine numbers its own edits.
  if wanted.edit_number is not none and wanted.machine is none {
    fail error.bad_request("edit_number needs a machine")
  }

  database.read(request, state => {
    all = state.flags.all()
    rows = if wanted.machine is some(name) { all.under(name) } else { all }
    pages.reply(rows.page(wanted.from, wanted.limit, (key, flags) => {
      if wanted.matches(state, key, flags) { part_reply(state, key) } else { none }
    }))
  })
}

data ByMachine is http.Query { machine: Name?, from: Text = "", limit: PageSize = pages.usual_size }

data EditReply {
  machine: Text,
  edit_number: Int,
  programs: List<Program>,
  reported_at: Moment,
  release: SignOff?,
}

EditReply is Json { writes_null = true }

fn list_edits(_: Person, request: Request, wanted: ByMachine) -> Page<EditReply> {
  database.read(request, state => {
    all = state.edits.all()
    rows = if wanted.machine is some(name) { all.under(name) } else { all }
    pages.reply(rows.page(wanted.from, wanted.limit, ((machine, edit_number), row) => {
      // A release names the latest edit, and covers the earlier ones too.
      later = state.releases.all().under(machine).from((machine, edit_number)).limit(1).values()
      Edit { programs, reported_at } = row
      EditReply { machine, edit_number, programs, reported_at, release: later.first() }
    }))
  })
}
