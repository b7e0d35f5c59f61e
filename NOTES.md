# Notes

## Open questions
- Should the marks that change the direction of text, such as U+202E, be named by their codes too? They're among the invisible characters, but were already refused as unprintable, and what was refused is to be refused as before. So `receive` still exits with 2 for them, and neither it nor `init` gives the code.

## Rules that must always hold
1. A complete count lists each pallet on its books exactly once, and no other, even when several counts overlap. Its books are the plan's pallets, plus those received or returned, less those dispatched, before each station's record.
2. A transfer is listed as in transit only if it was sent before its sender's record and received after its receiver's.
3. An incomplete count never passes as complete, and it names each station that never answered.
4. No pallet is lost or doubled when a station is killed, the disk fails or the power goes.
5. The forklifts and the bookings never wait for a count, and once every station is running, every count that was started finishes.
6. A new store has exactly the pallets that its plan lists: no word of a comment becomes a pallet, and no label is silently dropped.
7. Adding a comment to a plan, or taking one out, changes nothing about its stations, routes or pallets. The one exception is a comment with a lone CR, for which `init` refuses the plan.
8. Stations and routes are fixed when a store is set up. Pallets come only by `receive` and go only by `dispatch`, each of which takes its whole load or none of it.
9. A station never changes another station's state.
10. A station that was only killed, or lost power, always starts again.
11. No order is begun after its command has ended.
12. No two pallets in the store ever have the same label, whatever runs at once or is killed. A label that's in the plan or has ever been received comes in again only as a return, by `receive --returned`.
13. A receipt that's refused, or cut short before it's booked, uses up none of its labels. Busy or stopped stations elsewhere don't prevent a receipt.
14. A confirmed booking survives a kill or a power cut.
15. A finished report never changes, and a count whose files nobody has touched is never INCONSISTENT.
16. A pallet comes back only once for each time that it was dispatched, whatever runs at once or is killed. Any station can take it back, even if the one that dispatched it is stopped.
17. A return that's refused changes no stock, and its pallets that are out can still come back.
18. A return belongs to a count only if the dispatch before it does, and a power cut never keeps a return and loses that dispatch.
19. Only one process at a time acts as a station, whatever is done to its folder.
20. A count is never COMPLETE without every station that the store was set up with.
21. A store whose files nobody has touched is never refused.
22. A finished count whose folder is removed never comes back in part, and later counts are unaffected.

## Other rules
- Transfers and markers on a route share one run of numbers, so the transfers' numbers have gaps.
- A station has answered once it has recorded its stock. If it stops after that, the report lists the routes into it as not yet counted, and what's on such a route isn't listed until its marker is taken.
- A count never expires, and the program never removes its folder. If an unfinished count's folder is removed, later answers may bring it back in part, as INCOMPLETE for good.
- In a store of one station, a removed count comes back once, whole, if it was the last thing that an earlier version did, or the station was killed just as it posted it.
- `--wait` is 10 s unless it's given. For `count`, it applies once to starting the count and again to the answers.
- An order that a station hasn't taken is withdrawn when the wait ends, at a disk error, or at SIGINT, SIGTERM or SIGHUP. No order is carried out twice.
- A command that's suspended, as by Ctrl-Z, hasn't ended, so its order is still served, even after its `--wait`. It reports the result when it's resumed.
- A command that's killed as it writes its order may leave a .draft file in the inbox, which is never acted on.
- Ctrl-C during a count prints the report so far, and the count goes on.
- A move goes along one route, and moves all of its pallets or none. Its receiver needn't be running.
- A label given twice is refused by `receive` and `dispatch`, but `move` takes it as given once.
- An invisible character is looked for last, so a plan or a load with another mistake in its text is refused for that. It comes before what only the station or the disk can tell, such as a used label or a store that exists already.
- A return is a receipt in every rule that doesn't say otherwise.
- A return may also make its station record early for a count that has the dispatch, if the dispatching station has recorded for a later count of the same starter's, or its state is an old backup.
- A pallet that any station's state holds can't come back, unless that state is from before one of its own dispatches. A station whose own state is from before one of its records refuses a return that would make it record.
- A receipt waits only for another station that's receiving one of the same labels, and is refused after 1 s of that. Once a station has waited 1 s for one receipt of another's, it refuses all that clash with it without waiting, and serves its other orders first. So a frozen station delays other orders by about 1 s, and by 2 s at most.
- A station that can't read another's state or anyone's full pages of bookings, or can't tell the others what it's receiving, refuses the receipt and keeps running. Dispatches go on.
- While the bookings of a station that hasn't answered can't be read, it may have received or taken back anything. So a pallet of unknown origin is no discrepancy, nor is one that's dispatched twice, or dispatched and listed, or back with no dispatch. What that station dispatched may show as not found.
- If a station has recorded but its sheet isn't in the count's folder, its dispatches make no discrepancy, since they may have come after its record.
- A transfer or marker that's missing or can't be read holds up its own route until it's put back, and the station logs that once. Anything else in an inbox is left alone, including an order that can't be read and a letter that isn't what its name says.
- A station or a command keeps to the store that it opened, even if that's moved and another is set up in its place. The store may be reached through a link, but no link inside it is followed.
- A station notices within about a second that its folder or its lock file has been replaced. It exits with 1 if it finds the folder or its inbox missing.
- When inotify has no instances or watches left, or a watch fails, a station or a command looks at its folder every 100 ms instead, until it ends.
- A station that can't write a file, or whose state is damaged, exits with 1. It never starts over from the plan. A state that belongs to another station counts as damaged: `station` and `status` name the file and change nothing.
- A count with a file that can't be read, or a full page of bookings that its records include, gets an error that names the file, and no report.
- When a station can't read a neighbor's state, list that neighbor's inbox or read its own open.page as it starts, it logs that and goes by the rest. A file that isn't the letter that its name says, or can't be read, doesn't show that a state is out of date.
- `move`, `receive` and `dispatch` don't check plan.txt against the store, so a station that was started before an edit still serves them. A plan that can't be parsed stops every command.
- A station refuses to start a count under a name that has been used.
- An existing store keeps a label such as `#1042`, which can be dispatched but can't come back, and opens with a lone CR in its plan, though `init` refuses both.
- `init` refuses an empty folder that belongs to another user, or a link to an empty folder, as existing already.
- If `init` is killed while it fills an existing folder, it may leave plan.unfinished and stations/ there. That isn't a store, and the next `init` clears it.
- A station's name is up to 100 letters, digits, - or _, and doesn't start with -. A pallet's label is one printable word. Both are case-sensitive. To name a pallet whose label starts with -, put `--` before it.
