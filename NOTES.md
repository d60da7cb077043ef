# Notes

## Rules that must always hold
1. Each serial number and operation has at most one applicable revision. It's what it would be if
   the withdrawn changes had never been entered.
2. No change or withdrawal leaves a made part with another revision, or with none, without flagging
   it. Unless the engineer agreed to those flags, it's refused.
3. No change takes away a revision that's planned for a higher serial unless the engineer said so.
4. A machine is only allowed to cut a part with the approved program that applies to that part.
5. After a revision or fixture change, a machine's first part is a trial part, and it cannot continue
   past that until an inspector accepts it.
6. What a machine is told at a check-in is what happens when it asks for that part, unless something
   has changed in between.
7. An unapproved edit is listed, and stops the machine until an inspector releases it, however many
   parts it puts in doubt. It flags every part made since that machine's last matching report, and all
   its flags are saved before the release, even across a restart. It's only lost if not even the stop
   can be saved, or the body has no list of programs to read.
8. An edit spares the parts that a matching report of their own program has vouched for.
9. A refused check-in vouches for no part. An edit or a fixture change in it still counts, whatever
   the order of its fields, and one that shows just the machine's approved setup stops and flags
   nothing.
10. A retry is only told to cut a part that the machine may still cut, and that an edit would flag. It
    gets the same answer however full the service is.
11. No machine is told to cut a serial that's scrapped or on hold, even by a retry, except for the
    rework that an inspector ordered.
12. An operation is only cut again after an inspector's order for rework, and once for each order.
13. A decision covers only the doubts that its inspector saw.
14. The record of a part has the fixtures that its machine last reported.
15. No record, decision, change or withdrawal is ever lost or rewritten, and a flag never comes off.
16. Only engineers enter and withdraw changes, only inspectors release machines and decide on parts,
    and a machine speaks only for itself.

## Other rules
### Changes and withdrawals
- A change *cancels* an earlier entry for its operation if that starts at a higher serial, still
  applies there, and names another revision. The message of `cancels_later_change` names the lowest
  such entry, and every other refusal comes first.
- Every attempt counts as a made part, even after it has been reworked.
- A withdrawal doesn't bring back an entry that a remaining later change also overrides, even though
  that change needed no `cancel_later_changes` when it was entered.

### Fixtures
- Any difference in the set of fixtures that a machine reports is a fixture change. Their order
  doesn't count, and nor does a name that's listed twice.
- A trial that's accepted doesn't cover a program or fixture that changed while it was waiting.
- Parts that were cut before a fixture change was reported aren't doubtful, and are recorded with the
  old fixtures.

### Edits
- A report that leaves a program out is still matching, but not for that program's parts, even if it
  lists another revision of the same operation. Until a matching report lists their own revision, an
  edit to any program of that operation flags them too. An edit under another part number or
  operation doesn't, and no list shows the parts that are still waiting.
- Flags that there was no room for are tried again at each of that machine's check-ins, every 10 s,
  and at the start. Each gets the number of the first edit that put its part in doubt.
- A release gets `flags_pending` ahead of any other 409.

### Check-ins that are refused, or can't be saved
- If a refused check-in shows an edit, the machine is listed with just its unapproved programs, up to
  200. If it only shows other fixtures, the machine is listed with no programs.
- A program that can't be read is recorded with `(unreadable)` for each label that's missing, bad or
  given two values, and with zeros for such a checksum. If it names several part numbers or
  operations, it counts as an edit to each of those part numbers at each of those operations.
- A check-in that shows an edit is answered with `stop` even if there's only room to save that stop.
  If there's none for its unapproved programs, the edit and the machine are listed with just the
  first, though the parts of all of them are flagged. The same report may then be listed as a new edit
  once there's room.

### Retries of a part
- A retry that's refused leaves its part on record as made, even if the machine never cut it.
- A retry can get its 201 after the machine has been given its next part, or the serial has gone on to
  another operation.
- A retry is about the attempt that it was first allowed, and is refused once there's a later one. If
  it would be refused anyway, it keeps that reason ahead of `scrapped` and `part_on_hold`. A rework's
  retry gets past the reworks that wait at other operations, but not an order to rework that very cut.

### Decisions
- A decision's entries are all judged as things stood before the request, so one `scrap` may list
  several records of a serial.
- Ordering a rework twice before it's cut allows one cut. Another decision on that record withdraws
  the order, but not a cut that has already been allowed.
- A doubt about an attempt that has already been reworked can't lead to another rework. The inspector
  can only pass that record, or scrap the serial.
