# Notes

## Open questions about the spec
None is open.

## Rules that must always hold
1. Each serial number and operation has at most one applicable revision.
2. A machine is only allowed to cut a part with the approved program that applies to that part.
3. After a revision or fixture change, a machine's first part is a trial part.
4. A machine cannot continue past its trial part until an inspector accepts it.
5. An unapproved edit flags every part made since that machine's last matching report, and stops the
   machine until an inspector releases it.
6. The record of a part has the fixtures that its machine last reported. It's never lost or
   rewritten, and a flag never comes off.
7. Only engineers change programs, only inspectors release machines and decide on parts, and a
   machine speaks only for itself.
8. An edit spares the parts that a matching report of their own program has vouched for.
9. A change that covers a part made with another revision flags it, or else is refused. So does a
   withdrawal that leaves a made part with another revision, or with none.
10. What a machine is told at a check-in is what happens when it asks for that part, unless something
    has changed in between.
11. A refused check-in vouches for no part, but an edit or a fixture change in it still counts.
12. A retry is only told to cut a part that the machine may still cut, and that an edit would flag.
13. No change takes away a revision that's planned for a higher serial unless the engineer said so.
14. Once a machine is stopped for an edit, every part that the edit puts in doubt is flagged before
    that machine can be released, even across a restart.
15. However many parts an edit puts in doubt, the machine is stopped and the edit is listed. It's
    only lost if not even the stop can be saved, or the body has no list of programs to read.
16. No machine is told to cut a serial that's scrapped or on hold, even by a retry, except for the
    rework that an inspector ordered.
17. An operation is only cut again after an inspector's order for rework, and once for each order.
18. A decision covers only the doubts that its inspector saw, and is never lost or rewritten.
19. Each serial's revision is what it would be if the withdrawn changes had never been entered.
20. Only an engineer withdraws a change, and the history keeps both the change and its withdrawal.
21. A retry of a part that was allowed gets the same answer however full the service is.
22. No change or withdrawal flags a made part unless the engineer said so.
23. A refused check-in's edit or fixture change counts whatever the order of its fields, and one that
    shows just the machine's approved setup stops and flags nothing.

## Other rules
- A machine asks before it cuts each part, and the part counts as made from the moment that it's
  allowed. A part that's cut without asking can't be traced.
- A report speaks for the parts that were started before it, so a machine has to check in between
  parts and not during one. If it does, an edit later in that cut isn't traced.
- A report that leaves a program out is still matching, but not for that program's parts, even if it
  lists another revision of the same operation. Until a matching report lists their own revision, an
  edit to any program of that operation flags them too. An edit under another part number or
  operation doesn't, and no list shows the parts that are still waiting.
- A program that can't be read is recorded with `(unreadable)` for each label that's missing, bad or
  given two values, and with zeros for such a checksum. If it names several part numbers or
  operations, it counts as an edit to each of those part numbers at each of those operations.
- Any difference in the set of fixtures that a machine reports is a fixture change. It calls for a
  new trial of every program there, as the service doesn't know which uses which.
- Parts that were cut before a fixture change was reported aren't doubtful. They're recorded with the
  old fixtures, so a machine has to check in as soon as its fixtures change.
- Of two changes that cover the same serial, the one that was entered later applies, unless it has
  been withdrawn.
- A change *cancels* an earlier entry for its operation if that starts at a higher serial, still
  applies there, and names another revision. It's refused without `cancel_later_changes`, and the
  message names the lowest such entry. Every other refusal comes first.
- A change that covers parts made with another revision is refused without `flag_made_parts`. Neither
  field stands in for the other. Every attempt counts, even after it has been reworked.
- A withdrawal that gives a part back the revision that it was cut with needs no consent for it.
- A withdrawal takes no flag off, so the parts that the mistaken change flagged still need a decision.
- A withdrawal doesn't bring back an entry that a remaining later change also overrides, even though
  that change needed no `cancel_later_changes` when it was entered.
- Any engineer may withdraw any change. The `note` has up to 2,000 bytes, like any other.
- A machine's first part ever is a trial part, and so is its first with a program that it has
  unloaded and loaded again.
- Trials are kept for each part number and operation, so a machine can alternate between jobs that
  it has already tried. Going back to a job's earlier revision takes a new trial.
- A trial that's accepted doesn't cover a program or fixture that changed while it was waiting.
- After a rejected trial, the machine's next part is a trial whatever the job.
- Any reported program whose checksum, revision, part number or operation no engineer has entered is
  an unapproved edit, even if the next part doesn't use it. A superseded or withdrawn revision
  isn't one.
- A second edit doesn't reopen a record that an earlier edit flagged, or raise its `times_flagged`.
- After an edit, a machine can only be released once it has reported approved programs again, and it
  then starts with a trial part.
- An edit's flags are saved just after its stop, and before the reply if there's room. Otherwise
  they're tried again at each of that machine's check-ins, every 10 s, and at the start. No later
  report spares those parts, and each gets the number of the first edit that put it in doubt.
- If there's no room to save a check-in that shows an edit, it's heeded as a refused one is, but
  answered with `stop`. If there's none for its unapproved programs either, the edit and the machine
  are listed with just the first, though the parts of all of them are flagged. The same report may
  then be listed as a new edit once there's room.
- While a machine has flags to come, its release gets `flags_pending`, ahead of any other 409.
- Accepting a flagged trial part doesn't clear its flag, or release the machine from the edit.
- If a refused check-in shows an edit, the machine is listed with just its unapproved programs, up to
  200. If it shows other fixtures, the machine is listed with no programs, and has to check in again
  and make new trials. Nothing else in it counts.
- A retry's 201 repeats the first reply, even if the record or its serial has changed since.
- A retry that's refused leaves its part on record as made, even if the machine never cut it.
- A retry is about the attempt that it was first allowed, and is refused once there's a later one. If
  it would be refused anyway, it keeps that reason ahead of `scrapped` and `part_on_hold`. A rework's
  retry gets past the reworks that wait at other operations, but not an order to rework that very cut.
- A decision's entries are all judged as things stood before the request, so one `scrap` may list
  several records of a serial. Its `note` has up to 2,000 bytes, like any other.
- Ordering a rework twice before it's cut allows one cut. Another decision on that record withdraws
  the order, but not a cut that has already been allowed.
- A scrapped trial part still holds its machine until it has a verdict.
- Part numbers, operations, revisions and fixtures are compared exactly, including their case.
- A revision's name can't be entered again for the same operation with another checksum, even if
  its change has been withdrawn.
- An account keeps its name and its one role for good. The admin can read everything, but can't
  change programs or release machines with the admin's own token.
