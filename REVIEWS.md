# Reviews

## 2027-01-08, at dbf95ad
**No bug found.**

### What was tried
- Nine random floors of 2 to 5 real stations, killed and frozen throughout, with forklifts, overlapping counts, and five clerks racing to dispatch, receive and return the same few labels. That came to about 29,000 orders, 1,500 returns and 1,360 counts. No report was INCONSISTENT, every count finished, none changed afterward, and the books had each confirmed booking once and no refused one.
- 600 receipts at once, with each label given to two stations. Each label was accepted just once.
- Loads of 60,000 labels moved, dispatched and returned (0.3 s each), and 15,000 transfers waiting for a stopped station (1 s). A station of 100,000 pallets that had missed 200 counts caught up in 4 s, though it took 2.3 GB to do so.
- Odd labels (quotes, a backslash, `--returned`, 100 KB), 100-letter station names, very short and long waits, a store of one station, a store reached by a link, `.` or `..`, a plan on standard input, files cut short, and SIGHUP under nohup.
- An upgrade from the version before returns, one station at a time. Going back to it is safer than README.md says: it refuses the newer files, and doesn't drop a return.
- A failure as the first count makes its folder, and then a restart and a power cut. The restart doesn't sync the name `counts` again, but no simulated fault lost the count.

### For the owner to decide
These could hurt a user, worst first. README.md or NOTES.md allows the first seven. The plan is `dock P1 P2` and `chill P3`, with a route each way.

1. **A count can be COMPLETE with bookings forgotten.** Back up the dock's state.json, dispatch P1 and receive N1 there. Stop it, restore the backup and remove books/dock.open.page. The dock starts with no warning, and the next count is COMPLETE with P1 and without N1. README.md suggests removing a damaged open.page, so a user could get here.
2. **A backup that slips past the start-up check loses a pallet.** Back up the dock's state, and move P1 to chill. Restore it, and start the dock while chill's state can't be read. `move s dock chill P2` then prints "Sent", but P2 is nowhere and P1 is at both stations. Counts are INCONSISTENT. Should the dock refuse to start when it can't check?
3. **One lost file can stop the work for good.** Without books/dock.000001.page, every receipt, return and later report fails. A changed marker holds up its route, and the pallets behind it. So does a backup of chill from before it took a transfer, which starts with no warning. Only the owner's own backups can mend these.
4. **A changed label on a full page isn't noticed when it's read.** With N7 changed to X7 there, N7 was dispatched and then received as new.
5. **Copying a whole backup over the store stops a station's counts.** Back up after dock-1, take dock-2, stop the stations and run `cp -a backup/. s/`. `count s dock` is then refused with "count dock-2 exists already". README.md doesn't say to restore into an empty folder.
6. **A pallet that's really out may not be able to come back.** Move P1 to chill, dispatch it there, and restore the dock's state from before the move. The return is refused with "hasn't been dispatched, or has come back already", which is untrue and doesn't point to the dock. An old store's `#1042` can't come back at all.
7. **A suspended command's order outlives its `--wait`.** A `dispatch --wait 1s` that was suspended was carried out when its station started, 2 s later.
8. **Labels that look the same count as different.** `P1` followed by a zero-width space, or `P2` after a byte-order mark, is received as new beside the real one. So are both spellings of `é`, and a label that's wholly invisible. Pasted labels can have these.
9. **Sharing a store needs umask 002 for the stations too,** and README.md asks for it only for `init`. A station under umask 022 made counts/ and books/ with mode 2755, where another user's station couldn't write. Only the modes were seen, as this wasn't run with two users.

## 2027-01-08, second review, at 4633179
**Two bugs found.** Both need an unusual start. The plan is `dock P1 P2` and `chill P3`, with a route each way, unless another is given.

### Bugs
**1. A station can run twice after its folder is replaced, and confirmed receipts are then lost from a COMPLETE count.**
- Input: with both stations running, swap the dock's folder for an exact copy, as a restore script might. Then start the dock, which `status` calls stopped, and receive some pallets:

  ```sh
  mv s/stations/dock old && cp -a old s/stations/dock
  tmp/main status s          # dock, stopped (2): P1 P2
  tmp/main station s dock &
  for i in $(seq 400); do tmp/main receive s dock N$i; done
  tmp/main count s dock
  ```
- Right answer: the first dock stops, or the second is refused as already running, and the count has all 403 pallets. A confirmed booking isn't to be lost, and a label isn't to be accepted twice (NOTES.md, rules 1, 12 and 14). No file's contents were old or changed.
- What it did: both docks kept running, with no warning, and all 400 receipts were confirmed. The count exited with 0, as `COMPLETE` with `3 at set-up + 395 received - 0 dispatched = 398`. N97 was one of those missing, and `receive s chill N97` then accepted it as new. Four runs out of four lost 2 to 6 receipts. With a pause of 2 s between the `mv` and the `cp`, the first dock exited and nothing was lost.

**2. A station that's frozen in mid-receipt can make another station fail unrelated receipts and moves.**
- Input: run `receive s chill L1 … L15`, and send chill SIGSTOP while its hold.json lists them and is locked. Give the same load to the dock a pallet at a time, as 15 commands `receive s dock L1 &` to `receive s dock L15 &`. Then run `receive s dock OTHER` and `move s dock chill P1` together.
- Right answer: the 15 are refused, and OTHER and the move go through. NOTES.md says that a receipt "waits only for another station that's receiving one of the same labels", and that a frozen station "holds up no other label".
- What it did: OTHER and the move each waited 10 s and exited with 1: "station dock didn't take the order, so nothing was done". That happened in both runs. Behind just one such receipt they took 1 s, and behind none a receipt took 0.02 s. No stock was harmed.

### What else was tried
These all went as they should.
- Inbox files whose names aren't UTF-8, hold a line break, are 255 bytes long or have extreme numbers. Options before the store, and mistyped ones. Labels from 26 odd corners of Unicode, of which those accepted were moved, dispatched, returned and counted.
- Stations and commands with closed or full standard streams, and Ctrl-C with the report going to a file.
- Twelve busy stations and their commands, all frozen for 330 s and resumed. Every receipt was confirmed, and the next count had them all.
- 10,000 orders to the same two processes, 2,000 of them counts, with no growth in memory or open files. 300 counts left open while 5,000 transfers crossed them, and the last was COMPLETE 2 s after the stopped station started.

### For the owner to decide
These go on from the first review's list, worst first.

10. **A plan.txt that's cut short or edited can make a partial count COMPLETE.** With the dock running and chill stopped, cut s/plan.txt to its first line. `count s dock` exits with 0, with 2 pallets and "Never answered: none". Likewise, take a station that began empty out of plan.txt after it has received N1 and N2. Counts are then COMPLETE without them, a finished report changes from 5 pallets to 3, and N1 can be received again. NOTES.md says that editing isn't supported, but nothing warns of it, and it's the obvious way to retire a station.
11. **A backup of a working store may be no good.** README.md doesn't say to stop the stations first. On a ring of three with a forklift every 10 ms, 60 backups were taken by `tar` and gzip, and each was restored into an empty folder. In 8, a station refused to start as out of date. In 5, all started, but a route waited for a letter that the backup lacked, and counts stayed INCOMPLETE. None gave a wrong COMPLETE.
12. **A station that has caught up on missed counts slows receipts everywhere, until its own next change.** After chill, with 100,000 pallets, caught up on 200 counts, its state.json stayed at 261 MB, even across a restart. A receipt at the dock then took 2 s and 1.4 GB, against 0.07 s before. A dispatch behind six receipts took 9.9 s of its 10 s. One move from chill brought the file back to 1.3 MB.
13. **A store that has lost its empty folders books an order and then stops.** Some ways of copying, such as git, drop them. Without stations/dock/replies, the dock starts, books a receipt and exits with 1, and the command exits with 5.
