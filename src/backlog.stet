// The parts that edits have put in doubt, and that aren't flagged yet. There may be any number of
// them, so an edit only saves a short description, and they're flagged a batch at a time.
import ./flags { Doubt, flag_all, has_doubt }
import ./names { Job, Program }
import ./records { MachineKey }
import ./state { State }
import ./unconfirmed {
  is_unconfirmed_at, job_of, listing_of, machine_of, number_of, part_of, unconfirmed_key,
  UnconfirmedKey,
}

// Other writers wait for a batch, and a service that's full has little memory to work one out in.
const batch_size = 1_000

// Taking this many rows out of `unconfirmed` frees more memory than an entry for their job needs.
const rows_per_entry = 8

// A machine's parts from `first` through `last`, those in `others`, and its unconfirmed ones of
// `job`.
pub data Entry { edit_number: Int, first: Int, last: Int, others: List<Int>, job: Job? }

// Every saved entry has a `first` and a `last`, so one with no range has an empty one.
fn Entry.without_range(edit_number: Int, take others: List<Int>, take job: Job?) -> Entry {
  Entry { edit_number, first: 1, last: 0, others, job }
}

fn Entry.has_range(self) -> Bool { @first <= @last }

spec fn has_number(entry: Entry, number: Int) -> Bool {
  entry.first <= number <= entry.last or entry.others.has(number)
}

pub spec fn backlog_in(state: State, name: Text) -> [Entry] {
  if state.backlog.row(name) is some(entries) { entries } else { [] }
}

pub spec fn lists_number(entries: [Entry], number: Int) -> Bool {
  any entry in entries { has_number(entry, number) }
}

pub spec fn lists_job(entries: [Entry], job: Job) -> Bool {
  any entry in entries { entry.job == some(job) }
}

// Whether the part is flagged for an edit, or is in the backlog by its number.
pub spec fn is_caught(state: State, part: MachineKey) -> Bool {
  has_doubt(state.flags, part, :unapproved_edit) or lists_number(backlog_in(state, part.0), part.1)
}

// The same for an unconfirmed part, which may be in the backlog by its job.
pub spec fn is_caught_at_job(state: State, key: UnconfirmedKey) -> Bool {
  is_caught(state, part_of(key))
    or (state.unconfirmed.row(key) is not none
      and lists_job(backlog_in(state, machine_of(key)), job_of(key)))
}

// Whether an edit has caught this part, either way, and its flag isn't saved yet.
pub spec fn is_caught_unflagged(state: State, key: MachineKey) -> Bool {
  listing_of(state, key) is some(listing)
    and is_caught_at_job(state, listing)
    and not has_doubt(state.flags, key, :unapproved_edit)
}

// Whether every part that was caught still is.
pub spec fn keeps_caught(before: State, after: State) -> Bool {
  by_number = every part: MachineKey {
    if is_caught(before, part) { is_caught(after, part) }
  }

  by_number and every key: UnconfirmedKey {
    if is_caught_at_job(before, key) { is_caught_at_job(after, key) }
  }
}

// Whether the same parts are unconfirmed, but for some that an edit has caught.
pub spec fn vouches_for_none(before: State, after: State) -> Bool {
  every key: UnconfirmedKey {
    if after.unconfirmed.row(key) is none {
      before.unconfirmed.row(key) is none or is_caught(after, part_of(key))
    } else {
      before.unconfirmed.row(key) is not none
    }
  }
}

pub fn has_job(state: State, name: Str, job: Job) -> Bool {
  claim result == lists_job(backlog_in(state, name), job)

  state.backlog.read(name, entries => entries.any(entry => entry.job == some(job))) == true
}

// Whether the part is in the backlog, and no edit has flagged it yet.
pub fn has_flag_to_come(state: State, key: MachineKey) -> Bool {
  claim if state.parts.row(key) is not none { result == is_caught_unflagged(state, key) }

  (name, number) = key
  is_listed = state.backlog.read(name, entries => {
    entries.any(entry => entry.first <= number <= entry.last or entry.others.has(number))
      or state.parts.read(key, part => {
        entries.any(entry => entry.job == some(part.id.job()))
          and state.unconfirmed.has(unconfirmed_key(part, name, number))
      }) == true
  })

  is_listed == true and not state.flags_of(key).doubts.has(:unapproved_edit)
}

// The order of entries is that of their edits, so a part is flagged by the first that reaches it.
fn add(edit state: State, name: Str, entry: Entry) {
  claim identical(state, State { ..old state, backlog: state.backlog })
  claim state.backlog.differs_only_at(old state.backlog, name)
  claim every number: Int {
    lists_number(backlog_in(state, name), number)
      == (lists_number(backlog_in(old state, name), number) or has_number(entry, number))
  }

  claim every job: Job {
    lists_job(backlog_in(state, name), job)
      == (lists_job(backlog_in(old state, name), job) or entry.job == some(job))
  }

  var entries = state.backlog.get(name) else []

  // A full store has no room for an entry for each edited job, so mere numbers join their edit's
  // last entry. That has no place for a second range or job.
  is_just_others = not entry.has_range() and entry.job is none
  if is_just_others and entries.last()?.edit_number == entry.edit_number {
    entries[entries.size - 1].others.extend(entry.others)
  } else {
    entries.push(entry)
  }

  state.backlog.put(name, entries)
}

pub fn add_numbers(edit state: State, name: Str, edit_number: Int, first: Int, last: Int) {
  is_listed = state.backlog.read(name, entries => {
    entries.any(entry => entry.first <= first and last <= entry.last)
  })

  if first > last or is_listed == true { return }
  add(edit state, name, Entry { edit_number, first, last, others: [], job: none })
}

// A full store only takes a write that adds about 1 KB, however many jobs were edited. So a job's
// first few parts move here from `unconfirmed`, and it only gets an entry of its own if it has
// more.
pub fn add_job(edit state: State, name: Str, edit_number: Int, job: Job) {
  claim identical(state, State {
    ..old state,
    backlog: state.backlog,
    unconfirmed: state.unconfirmed,
  })

  claim state.backlog.differs_only_at(old state.backlog, name)
  claim keeps_caught(old state, state) and vouches_for_none(old state, state)

  // It catches all of the job's unconfirmed parts, and no other.
  claim every key: UnconfirmedKey {
    if is_unconfirmed_at(old state, name, job, key) { is_caught_at_job(state, key) }
  }

  claim every number: Int {
    if lists_number(backlog_in(state, name), number) {
      lists_number(backlog_in(old state, name), number) or any key: UnconfirmedKey {
        number_of(key) == number and is_unconfirmed_at(old state, name, job, key)
      }
    }
  }

  claim every other: Job {
    if lists_job(backlog_in(state, name), other) {
      other == job or lists_job(backlog_in(old state, name), other)
    }
  }

  if has_job(state, name, job) { return }
  keys = unconfirmed_at(state, name, job, rows_per_entry)
  if keys.is_empty() { return }
  for key in keys { state.unconfirmed.remove(key) }

  rest: Job? = if unconfirmed_at(state, name, job, 1).is_empty() { none } else { job }
  add(edit state, name, Entry.without_range(edit_number, keys.map(number_of), rest))
}

// The first of the machine's unconfirmed parts of this job. An edited program may have been
// renamed, so they're of every revision.
fn unconfirmed_at(state: State, name: Str, job: Job, limit: Int) -> List<UnconfirmedKey> {
  require limit > 0
  claim result.size <= limit and every key in result { is_unconfirmed_at(state, name, job, key) }
  claim if result.is_empty() {
    every key: UnconfirmedKey { not is_unconfirmed_at(state, name, job, key) }
  }

  state.unconfirmed.all().under((name, job.0, job.1)).limit(limit).keys()
}

// Flags some of the parts in the machine's first entry, and drops that once it has no more.
pub fn flag_batch(edit state: State, name: Str, limit: Int = batch_size) {
  spec listed = backlog_in(old state, name)

  require limit > 0
  claim identical(state, State {
    ..old state,
    backlog: state.backlog,
    flags: state.flags,
    unconfirmed: state.unconfirmed,
  })

  // No part leaves the backlog, or `unconfirmed`, without its flag.
  claim keeps_caught(old state, state) and vouches_for_none(old state, state)

  // It only flags parts that are in the backlog, and adds none to it.
  claim every part: MachineKey {
    every doubt: Doubt {
      if has_doubt(state.flags, part, doubt) != has_doubt(old state.flags, part, doubt) {
        has_doubt(state.flags, part, doubt)
          and doubt is :unapproved_edit
          and part.0 == name
          and (lists_number(listed, part.1) or any key: UnconfirmedKey {
            number_of(key) == part.1
              and is_unconfirmed_at(old state, name, job_of(key), key)
              and lists_job(listed, job_of(key))
          })
      }
    }
  }

  claim state.backlog.differs_only_at(old state.backlog, name)
  claim every entry in backlog_in(state, name) { listed.has(entry) }

  entries = state.backlog.get(name) else return
  Entry { edit_number, job, .. } = entries[0]
  flag_all(edit state.flags, parts_numbered(name, entries[0]), :unapproved_edit, edit_number)
  if job is some(edited) {
    flag_unconfirmed(edit state, name, edited, edit_number, limit)
    if not unconfirmed_at(state, name, edited, 1).is_empty() { return }
  }

  drop_first(edit state, name)
}

// An entry has at most `max_parts_between_reports` of these, and a few for each edited job.
fn parts_numbered(name: Str, entry: Entry) -> List<MachineKey> {
  claim every part: MachineKey {
    result.has(part) == (part.0 == name and has_number(entry, part.1))
  }

  var parts: List<MachineKey> = entry.others.map(number => (Text(name), number))
  for number in entry.first..entry.last + 1 { parts.push((name, number)) }
  parts
}

// No later edit has to find a part that's flagged, so its row makes room for its flag.
fn flag_unconfirmed(edit state: State, name: Str, job: Job, edit_number: Int, limit: Int) {
  require limit > 0
  claim identical(state, State { ..old state, flags: state.flags, unconfirmed: state.unconfirmed })
  claim every key: UnconfirmedKey {
    if state.unconfirmed.row(key) is none {
      (old state).unconfirmed.row(key) is none
        or has_doubt(state.flags, part_of(key), :unapproved_edit)
    } else {
      (old state).unconfirmed.row(key) is not none
    }
  }

  claim every part: MachineKey {
    every doubt: Doubt {
      if has_doubt(state.flags, part, doubt) != has_doubt(old state.flags, part, doubt) {
        has_doubt(state.flags, part, doubt)
          and doubt is :unapproved_edit
          and part.0 == name
          and any key: UnconfirmedKey {
            number_of(key) == part.1 and is_unconfirmed_at(old state, name, job, key)
          }
      }
    }
  }

  keys = unconfirmed_at(state, name, job, limit)
  flag_all(edit state.flags, keys.map(part_of), :unapproved_edit, edit_number)
  for key in keys { state.unconfirmed.remove(key) }
}

fn drop_first(edit state: State, name: Str) {
  spec listed = backlog_in(old state, name)

  claim identical(state, State { ..old state, backlog: state.backlog })
  claim state.backlog.differs_only_at(old state.backlog, name)
  claim (old state).backlog.row(name) is not none
  claim every entry in backlog_in(state, name) { listed.has(entry) }
  claim every entry in listed { entry == listed[0] or backlog_in(state, name).has(entry) }

  var entries = state.backlog.get(name) else panic("the machine has an entry")
  _ = entries.remove(0)
  if entries.is_empty() { state.backlog.remove(name) } else { state.backlog.put(name, entries) }
}
