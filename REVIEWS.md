# Reviews

## 2027-01-08, at dbf95ad
**No bug found.**

### What was tried
- Nine random floors of 2 to 5 real stations, killed and frozen throughout, with forklifts, overlapping counts, and five clerks racing to dispatch, receive and return the same few labels. That came to about 29,000 orders, 1,500 returns and 1,360 counts. No report was INCONSISTENT, every count finished, none changed afterward, and the books had each confirmed booking once and no refused one.
- 600 receipts at once, with each label given to two stations. Each label was accepted just once.
- Loads of 60,000 labels moved, dispatched and returned (0.3 s each), and 15,000 transfers waiting for a stopped station (1 s). A station of 100,000 pallets that had missed 200 counts caught up in 4 s, though it took 2.3 GB to do so.
- Odd labels (quotes, a backslash, `--returned`, 100 KB), 100-letter station names, very short and long waits, a store of one station, a store reached by a link, `.` or `..`, a plan on standard input, files cut short, and SIGHUP under nohup.
- An upgrade from the version before returns, one station at a time. Going back to it is safer than README.md says: it refuses the newer files, and doesn't drop a return.
- A failure as the first count makes its folder, and then a restart and a power cut. The restart doesn't sync the name `counts` again, but no simulated fault lost the count.

### For the owner to decide
These could hurt a user, worst first. README.md or NOTES.md allows the first seven. The plan is `dock P1 P2` and `chill P3`, with a route each way.

1. **A count can be COMPLETE with bookings forgotten.** Back up the dock's state.json, dispatch P1 and receive N1 there. Stop it, restore the backup and remove books/dock.open.page. The dock starts with no warning, and the next count is COMPLETE with P1 and without N1. README.md suggests removing a damaged open.page, so a user could get here.
2. **A backup that slips past the start-up check loses a pallet.** Back up the dock's state, and move P1 to chill. Restore it, and start the dock while chill's state can't be read. `move s dock chill P2` then prints "Sent", but P2 is nowhere and P1 is at both stations. Counts are INCONSISTENT. Should the dock refuse to start when it can't check?
3. **One lost file can stop the work for good.** Without books/dock.000001.page, every receipt, return and later report fails. A changed marker holds up its route, and the pallets behind it. So does a backup of chill from before it took a transfer, which starts with no warning. Only the owner's own backups can mend these.
4. **A changed label on a full page isn't noticed when it's read.** With N7 changed to X7 there, N7 was dispatched and then received as new.
5. **Copying a whole backup over the store stops a station's counts.** Back up after dock-1, take dock-2, stop the stations and run `cp -a backup/. s/`. `count s dock` is then refused with "count dock-2 exists already". README.md doesn't say to restore into an empty folder.
6. **A pallet that's really out may not be able to come back.** Move P1 to chill, dispatch it there, and restore the dock's state from before the move. The return is refused with "hasn't been dispatched, or has come back already", which is untrue and doesn't point to the dock. An old store's `#1042` can't come back at all.
7. **A suspended command's order outlives its `--wait`.** A `dispatch --wait 1s` that was suspended was carried out when its station started, 2 s later.
8. **Labels that look the same count as different.** `P1` followed by a zero-width space, or `P2` after a byte-order mark, is received as new beside the real one. So are both spellings of `é`, and a label that's wholly invisible. Pasted labels can have these.
9. **Sharing a store needs umask 002 for the stations too,** and README.md asks for it only for `init`. A station under umask 022 made counts/ and books/ with mode 2755, where another user's station couldn't write. Only the modes were seen, as this wasn't run with two users.
