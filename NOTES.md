# Notes

## Rules that must always hold
1. A complete count lists each pallet on its books exactly once, and no other, even when several counts overlap. Its books are the plan's pallets, plus those received or returned, less those dispatched, before each station's record. A return belongs to a count only if the dispatch before it does.
2. A transfer is listed as in transit only if it was sent before its sender's record and received after its receiver's.
3. A count is never COMPLETE without every station that the store was set up with, and every route. An incomplete one names each station that never answered.
4. A finished report never changes. If its count's folder is removed, it never comes back in part, and later counts are unaffected.
5. The forklifts and the bookings never wait for a count, and once every station is running, every count that was started finishes.
6. No pallet or confirmed booking is lost or doubled when a station is killed, the disk fails or the power goes, and no return is kept without its dispatch.
7. A store whose files nobody has touched is never refused, and none of its counts is INCONSISTENT. Its stations always start again after a kill or a power cut.
8. A new store has exactly the stations, routes and pallets that its plan lists. No label is silently dropped, and a comment changes nothing, except that `init` refuses one with a lone CR.
9. Stations and routes are fixed when a store is set up. Pallets come only by `receive` and go only by `dispatch`, each of which takes its whole load or none of it.
10. Only one process at a time acts as a station, whatever is done to its folder, and it never changes another station's state.
11. No order is carried out twice, or begun after its command has ended.
12. No two pallets in the store ever have the same label, whatever runs at once or is killed. A label that's in the plan or has ever been received comes in again only by `receive --returned`, and only once for each time that it was dispatched.
13. A receipt or a return that's refused, or cut short before it's booked, changes no stock and uses up nothing: its new labels can still be received, and its pallets that are out can still come back.
14. Busy or stopped stations elsewhere don't prevent a receipt or a return. Any station can take a pallet back, even if the one that dispatched it is stopped.

## Other rules
### Plans and labels
- A station's name is up to 100 letters, digits, - or _, and doesn't start with -. A pallet's label is one printable word. Both are case-sensitive. To name a pallet whose label starts with -, put `--` before it.
- An invisible character is looked for last, so a plan or a load with another mistake in its text is refused for that. It comes before what only the station or the disk can tell, such as a used label or a store that exists already.
- `init` refuses an empty folder that belongs to another user, or a link to an empty folder, as existing already.
- If `init` is killed while it fills an existing folder, it may leave plan.unfinished and stations/ there. That isn't a store, and the next `init` clears it.
- `move`, `receive` and `dispatch` don't check plan.txt against the store, so a station that was started before an edit still serves them. A plan that can't be parsed stops every command.

### Orders and moves
- `--wait` is 10 s unless it's given. For `count`, it applies once to starting the count and again to the answers.
- An order that a station hasn't taken is withdrawn when the wait ends, at a disk error, or at SIGINT, SIGTERM or SIGHUP.
- A command that's suspended, as by Ctrl-Z, hasn't ended, so its order is still served, even after its `--wait`. It reports the result when it's resumed.
- A command that's killed as it writes its order may leave a .draft file in the inbox, which is never acted on.
- A move goes along one route, and moves all of its pallets or none. Its receiver needn't be running, and a label that's given twice counts once.
- Transfers and markers on a route share one run of numbers, so the transfers' numbers have gaps.

### Counts
- A station has answered once it has recorded its stock. If it stops after that, the report lists the routes into it as not yet counted, and what's on such a route isn't listed until its marker is taken.
- Ctrl-C during a count prints the report so far, and the count goes on.
- A count never expires, and the program never removes its folder. If an unfinished count's folder is removed, later answers may bring it back in part, as INCOMPLETE for good.
- In a store of one station, a removed count comes back once, whole, if it was the last thing that an earlier version did, or the station was killed just as it posted it.
- A station refuses to start a count under a name that has been used.
- A count with a file that can't be read gets an error that names the file, and no report.
- A pallet's comings and goings don't balance if it's listed, or dispatched on a record, but was neither in the plan nor received; if it's listed or dispatched again while it's out; or if the records have more returns of it than it has dispatches.
- While the bookings of a station that hasn't answered can't be read, it may have received or taken back anything. So a pallet of unknown origin is no discrepancy, nor is one that's dispatched twice, or dispatched and listed, or back with no dispatch. What that station dispatched may show as not found.
- If a station has recorded but its sheet isn't in the count's folder, its dispatches make no discrepancy, since they may have come after its record.

### Receipts and returns
- A receipt waits only for another station that's receiving one of the same labels, and is refused after 1 s of that. Once a station has waited 1 s for one receipt of another's, it refuses all that clash with it without waiting, and serves its other orders first. They're delayed by 2 s at most.
- A station that can't tell the others what it's receiving refuses the receipt. After that, as after any refusal, it keeps running, and dispatches go on.
- A return may also make its station record early for a count that has the dispatch, if the dispatching station has recorded for a later count of the same starter's, or its state is an old backup.
- A pallet that any station's state holds can't come back, unless that state is from before one of its own dispatches. A station whose own state is from before one of its records refuses a return that would make it record.

### Stations and their files
- A transfer or marker that's missing or can't be read holds up its own route until it's put back, and the station logs that once. Anything else in an inbox is left alone, including an order that can't be read and a letter that isn't what its name says.
- A station that can't write a file, or whose state is damaged, exits with 1. It never starts over from the plan. A state that belongs to another station counts as damaged: `station` and `status` name the file and change nothing.
- When a station can't read a neighbor's state, list that neighbor's inbox or read its own open.page as it starts, it logs that.
- A station or a command keeps to the store that it opened, even if that's moved and another is set up in its place. The store may be reached through a link, but no link inside it is followed.
- A station notices within about a second that its folder or its lock file has been replaced. It exits with 1 if it finds the folder or its inbox missing.
- When inotify has no instances or watches left, or a watch fails, a station or a command looks at its folder every 100 ms instead, until it ends.
