# stocktake

Counts the pallets in a cold store while the forklifts keep moving and lorries come and go. Each station is a Linux process that puts numbered transfer files in other stations' inboxes. Any station can start a count, and marker files then catch whatever is between stations, as in Chandy and Lamport's snapshot algorithm. Stations wake by inotify, hold flocks while they run, and can be killed at any time.

## Try it
Build it with `stet build`, which writes tmp/main. [example.plan](example.plan) describes three stations in a ring.

```sh
tmp/main init tmp/store example.plan
tmp/main station tmp/store dock &
tmp/main station tmp/store freezer &
tmp/main count tmp/store dock --wait 1s   # INCOMPLETE, since chill isn't running
tmp/main move tmp/store freezer dock P4   # The work goes on.
tmp/main station tmp/store chill --forklift 100ms &
sleep 1
tmp/main report tmp/store dock-1          # Chill's late answer has completed the count.
kill $(jobs -p)
```
```text
Count dock-1: COMPLETE
Pallets: 3 at rest, 1 in transit, 0 not found

At rest:
  dock (2): P1 P2
  chill (1): P3
  freezer (0)

In transit:
  freezer -> dock, transfer 1 (1): P4

Never answered: none
```

| Command | What it does |
|-|-|
| `init STORE PLAN` | Makes the folder STORE from a floor plan, or fills it if it's an empty folder of yours. |
| `station STORE NAME [--forklift TIME]` | Runs a station until it's stopped. A forklift sends a random pallet that often. |
| `move STORE FROM TO PALLET... [--wait TIME]` | Has FROM send those pallets in one transfer. |
| `receive STORE STATION PALLET... [--returned] [--wait TIME]` | Has STATION take those new pallets into the store, or with `--returned` take back ones that were dispatched. |
| `dispatch STORE STATION PALLET... [--wait TIME]` | Has STATION take those pallets, which it holds, out of the store. |
| `count STORE STATION [--wait TIME]` | Has STATION start a count, waits for the answers and prints the report. |
| `report STORE COUNT` | Prints a count's report as it now stands. STORE/counts has a folder for each count. |
| `status STORE` | Shows which stations are running and what each holds. This isn't a count, so a moving pallet may be missed or shown twice. |

| Exit code | Meaning |
|-|-|
| 0 | It's done, or the count is COMPLETE. |
| 1 | It failed or was refused. A move, a receipt or a dispatch that exits so has done nothing. |
| 2 | The command line is wrong. |
| 3 | The count is INCOMPLETE: a station hasn't answered, or a route's marker hasn't been taken. |
| 4 | The count is INCONSISTENT: the answers don't add up, as after the store's files were edited. |
| 5 | The order wasn't confirmed, and may or may not have been carried out. A slow or frozen station that has begun it may yet finish it. |
| 101 | The output couldn't be written, or the program has a bug. The command may have been carried out. |

To share a store with your staff, prepare an empty folder with their group and mode 2775, and run `init` under umask 002. The folder keeps its group and mode, and what's made in it takes the group as any new file there would. If `init` can't fill it, it exits with 1, says why and leaves it as it was.

To clear a finished count away, remove its folder in STORE/counts. `report` then says that there's no such count, and later counts are unaffected.

An order to move, receive, dispatch or count is carried out only if its command is still waiting when the station turns to it, even if the station starts late. If the command has ended, however it ended, the station removes the order, does nothing that it asks and logs that once. An order that the station has begun is finished.

## Goods in and out
A receipt or a dispatch takes its whole load or none of it, and a refusal names a label at fault. A label that's given twice is refused at once, and so is receiving one that begins with `#`.

A label is used for one pallet. Without `--returned`, `receive` refuses one that's in the plan or has ever been received, even if that pallet has been dispatched. It doesn't matter whether the other stations are busy or stopped. A station that can't be sure that a label is new refuses and says why. That happens if another station's state or a page of bookings can't be read, or if another station is frozen as it receives the same label. A receipt that isn't booked uses up no label. However many receipts want a frozen station's labels, they delay other orders by about a second in all.

A new label may not hold an invisible character, as a pasted one can. Those are U+00AD, 034F, 061C, 115F–1160, 17B4–17B5, 180B–180F, 200B–200F, 202A–202E, 2060–206F, 3164, FE00–FE0F, FEFF, FFA0, FFF0–FFF8, 1BCA0–1BCA3, 1D173–1D17A and E0000–E0FFF. `receive` refuses the whole load at once, exits with 1 and names the first, as in `U+200B`. The marks that change the direction of text (U+061C, 200E–200F, 202A–202E and 2066–2069) are refused as unprintable instead, with exit 2. An existing store keeps its labels that hold the others, and they can be moved, dispatched and returned.

Other labels that look alike stay different, such as `é` as one character and as `e` with an accent after it, or a Latin `P` and a Cyrillic `Р`.

A booking belongs to a count if it came before its station's record. The count's books are the plan's pallets, plus those received, less those dispatched, and the report is checked against them:

```text
Count dock-2: COMPLETE
Pallets: 4 at rest, 0 in transit, 0 not found
Books: 3 at set-up + 3 received - 2 dispatched = 4

At rest:
  dock (3): N2 N3 P2
  chill (1): N1

In transit: none

Received since dock-1:
  chill (1): N3

Dispatched since dock-1:
  dock (1): P1

Never answered: none
```

The Books line has the totals since set-up. It's there once every station has answered, if any booking belongs to the count. The two sections have what each station booked since its record for the same starter's previous count. Until a station has answered, the books go by all that it has booked so far. If that can't be read, the report says so on standard error, and goes by the rest.

A store from an earlier version can use both commands, once its stations have been restarted with this one. After a booking, don't go back to an earlier version, which knows nothing of them.

## Returns
`receive STORE STATION PALLET... --returned` takes dispatched pallets back under their own labels. Any station can do it, even if the one that dispatched them is stopped. Each pallet has to be out: dispatched, and not taken back since. Otherwise the whole load is refused, and those of it that are out can still come back. Once back, a pallet can be moved, dispatched and returned again. In every other way a return is a receipt.

A return counts as received, in the Books line and under "Received since". A pallet that a station has booked the same way twice is named twice on its line, and counted twice.

A lorry can be quicker than a count's markers. If a pallet was dispatched after that station's record, the station that takes it back records first, without waiting for a marker, and the return belongs to a later count. So the count has the pallet once, as it was before it left.

Pallets that an earlier version dispatched can come back. Restart the stations with this version first, since an earlier one leaves a return's order untaken. After a return, don't go back to an earlier version, which would drop it from the books.

## The plan
A plan is a UTF-8 text file. Its lines end with LF or CR LF, its words are separated by spaces or tabs, and blank lines are skipped.

```text
# The night shift's floor
station dock P1 P2   # loading bay
station chill A#1
route dock chill     # by the ramp
route chill dock
```

- `station NAME PALLET...` gives a station and the pallets that it starts with, if any. A station may have several lines, but a pallet is listed only once.
- `route FROM TO` is a one-way route between two different stations that are listed above it. Routes have to lead from every station to every other.
- A `#` that stands as a word by itself begins a comment, which runs to the end of the line, whatever it holds but a lone CR. What comes before it is read as a whole line.
- A line whose first word begins with `#` is a comment.
- Any other word outside a comment that begins with `#`, such as `#loading` or `#1042`, might be a comment or a label. So `init` exits with 1, names the line's number and the word, and makes no store.
- A `#` further into a label, as in `A#1`, is part of the label.
- A label with an invisible character is refused, as by `receive`. `init` names the line's number too, and makes no store. A comment may hold them, and the plan may begin with a byte-order mark.
- A CR that isn't followed by LF is refused, even in a comment. `init` exits with 1, names the line's number, counting by LFs, and makes no store.

If a count is INCONSISTENT and lists `#` as "not in the plan", the store holds a comment's words as pallets, and has to be set up again.

The store keeps its plan as STORE/plan.txt. If that no longer has the stations and routes that the store was set up with, `station`, `status`, `report` and `count` exit with 1, name plan.txt and print nothing else, and no used label is accepted. Put it back to mend that. Its comments may be edited. Edited pallets aren't refused, but can make counts INCONSISTENT.

The change has to show in a file that can be read: a station's state, a page of bookings or a count's sheet. If none shows it, as when a station's files are all gone and its neighbors' states can't be read, the commands go by the edited plan. A station that's started then keeps that plan until it's restarted, and refuses receipts once another's state shows the change. No count is COMPLETE without the missing station, unless its neighbors' files were edited to match.

## Backups and damage
Only one process at a time acts as a station, whatever is done to its folder. If that's swapped for a copy, the running station moves into the copy and saves its own state there, and a second process is refused as already running. So stop a station before you restore it. It locks both its folder and a file in STORE/locks, and stops if that file is removed or replaced. If both are replaced at once, it may finish what it's doing before it stops. A station that still runs an earlier version locks only its folder.

A station refuses to start if a station that it sends to has taken from it, or has waiting in its inbox, a transfer or marker later than the last that its own state has sent there. That's what an old backup of its state.json looks like. It exits with 1, says that its state is out of date, names that neighbor and changes no file, whether the neighbor is running or not.

- A backup that's behind only in what it received does start. It waits for letters that it has already taken and removed, so that route is held up, and their pallets are missing until those letters or a newer state are put back.
- A neighbor's unreadable state, or a stray or unreadable file in an inbox, doesn't stop a station. So a backup also starts if those were the only sign that it's behind.
- Restoring an old state.json doesn't undo a booking. STORE/books has each station's bookings apart from its state, and a station whose state is from before one of its receipts, dispatches or returns refuses to start in the same way, until a newer state is put back. Meanwhile its labels stay used, the other stations go on receiving and taking back what it dispatched, and finished reports stay as they were.
- If STORE/books is restored along with the state, as with a backup of the whole store, the bookings since that backup are forgotten. The pallets received since are gone, their labels can be received again, those dispatched are back in stock, and those returned are out. Book them again. The same happens if the station's books/NAME.open.page is missing or can't be read, and nothing else shows that its state is behind.
- Keep STORE/books. Each numbered page there is the only record of 1,000 or more labels. While one can't be read, every receipt is refused, and a count whose records include it has no report. An open.page is only a copy. A damaged one stops receipts at the other stations until it's removed, or its own station books something.
- There are no checksums, and no copies are kept of transfers or markers. Damage that leaves a file well formed isn't noticed when it's read: a changed label makes later counts INCONSISTENT, one that's changed on a page can also be received again, and a changed marker can hold up its route for good. A lost file can only be put back from your own backup.

## How sure it is
A station's *record* is what it held and had booked at one instant of a count. It hands that in as a *sheet*, a file in the count's folder, and later adds a sheet for each route in, with the transfers that were on their way. Its *outbox* has the sheets, pages of bookings and *letters* (transfers and markers) that it has yet to post.

**Checked on every report,** by code that's proved to let nothing else through:
- A complete count lists each pallet on its books exactly once, and no other. By those books, no label was received twice as new, or came back more often than it was dispatched.
- A transfer is listed as in transit only if, by the numbers in the two stations' records, it was sent before its sender's record and received after its receiver's.
- A count is complete only if every station and every route has answered that very count, and incomplete only while one hasn't. The stations named as never answering are exactly those whose sheet isn't in.

**Proved of a report,** for whatever sheets and bookings it's given:
- It lists all that the stations recorded, and each transfer on a route's sheet that falls between the two records, and nothing else.
- The pallets not found are exactly those on its books that it doesn't list. The routes not yet counted are exactly those with no sheet for that count.
- It's INCONSISTENT just if one of these is so:
  - A transfer doesn't fall between its two stations' records.
  - A pallet is listed twice, or received as new when it's in the plan or was received already.
  - Every sheet is in, and a pallet on the books is missing.
  - Every station's bookings could be read, and they don't add up for some pallet:
    - It's listed, or dispatched on a record, but was neither in the plan nor received.
    - It's listed though it's out, or was dispatched again while it was out. This leaves out the dispatches of a station that has recorded but whose sheet isn't in.
    - The records have more returns of it than it has dispatches.
- Otherwise it's COMPLETE if every sheet is in, and INCOMPLETE if not. The exit code that's chosen matches the verdict.

A report is printed only after the plan's check has passed, and only if each station's record in it has just the routes that the plan gives that station. What that check finds in the store's other files is only tested.

Finding and reading the sheets and the bookings, printing the report with its Books line and what was booked since the previous count, and exiting with that code are only tested.

**Proved of each station's steps,** one station at a time:
- It starts with just the pallets and the routes that the plan gives it.
- What leaves or joins its stock is exactly what's in the transfer or the booking, and a refusal changes nothing.
- A booking adds just its own pallets to the open page of bookings, whatever counts are under way. Bookings leave that page only as the next full one.
- It takes only the next number on a route. No count makes it refuse to send or take a transfer, and each count that's waiting on the route notes the transfer.
- It records when it starts a count or takes the first marker of a station's next count, and never twice for one count. The record shows its stock, its open page, how many full ones it has and its routes' numbers at that instant, and the next thing on each of its routes out is a marker.
- Before it takes pallets back, it records for any count that has them from before they left. What's proved is that it notes the counts that it's given as recorded, and no later ones, and that no record it makes then has the returned pallets. Finding those counts, and making each one's sheets and markers, are only tested.
- A marker hands in the sheet for its own route and count, with all that was noted on it, and leaves the other sheets open and unchanged. One that's next on its route is refused only if it neither begins a record nor has an open sheet.

**Proved of the order of a station's writes,** within one run of its process:
- It saves no state but that of the station that it was started as, and none until the plan's check, its check against its neighbors and its bookings, and the step that takes its second lock have passed.
- It posts only the letters, sheets and pages that are in the state that it last saved. It posts them all after each save, and doesn't save again if a post has failed. The one exception is a sheet that's posted again at start-up, which may be dropped if its count's folder is missing.
- It reads an order before it takes it, and begins one only if its latest test of a command's lock was for that order, and found it held.
- It receives or takes back pallets only if its latest check was of those labels, and passed. A check first places a *hold*, a locked file that tells the other stations which labels it wants. Then it looks for their holds, and it reads the bookings last. The station still has a hold when it saves the booking.
- A return's check passes only if each pallet has just one more dispatch than returns, in the bookings that it has gathered.
- It replies to orders and removes letters only while it has no unsaved change, and removes only letters whose numbers it has taken.
- Its saves and posts, and the rename by which an order is taken or withdrawn, are made with the calls that sync to disk.

What the checks find is otherwise only tested: that a hold names the right labels and keeps other stations off them, that all the bookings are gathered, and that a used label or an out-of-date state is noticed. So are the files' names and contents, that nothing leaves the outbox before it's saved, and that this order is enough for the next run to recover.

**Only tested:**
- That those steps, across all the stations, bring every count to COMPLETE, and that the records' numbers match the real order of events. Overlapping counts on random floors, with goods coming, going and coming back, are compared with an observer who sees everything, and each printed report is read back.
- That no label is accepted twice, and that a receipt that isn't booked uses up none. Simulated stations race for a label as the disk fails and the power goes, and real ones race as one is frozen and killed.
- That a pallet comes back only once for each dispatch, that a refused return leaves its pallets out, and that a power cut doesn't keep a return and lose its dispatch. Simulated stations race and fail in the same ways, and real ones race as one is frozen and killed.
- That no pallet, confirmed booking or count is lost to a kill, a power cut or a failing disk. All three are simulated, on a pair of stations, on a ring and on a floor where a station has two routes in. The longer simulations try a sample of the possible faults. Real stations are killed and frozen.
- That the check against its neighbors stops a station just if it has sent something since its backup, on random histories, and never after a kill or a power cut.
- That a state from before a booking doesn't start, and its labels stay used.
- That stations and commands poll when inotify has no instances or watches left, on a simulated machine.
- That a new store has exactly the pallets that its plan lists, and that comments change nothing. Random plans with random comments are compared with the stock that they were written from.
- That one process is left as a station, with every receipt, when any part of the store is swapped for a copy, and that its labels stay held meanwhile.
- That a store opens just if its plan has its stations and routes, on random pairs of plans, and that strays aren't taken for a change.
- That just the invisible characters are refused. Every Unicode character is tried in a plan's label, and a few in `receive`.
- That a frozen station delays other orders by under 2 s, behind random rushes of receipts for its labels.
- That a removed count stays removed, on random floors, and that no other count's sheet is dropped.
- That `init` makes a whole store or none, and keeps an empty folder's group and mode.
- That a process keeps to its own store when another takes its path, and that a station leaves stray files in its inbox alone.
- That a command holds its order's lock just while it waits, so that a station serves the waiting commands and no others.
- That an order is carried out at most once, as its command says, that a command that fails takes its order back, and the rest of reading the plan and of the exit codes.

A count of a million pallets at 4 stations took 1.4 s, and one of 200 stations, or of 2,450 routes, 0.6 s. Expect longer on a disk whose syncs are slow. A station saves its whole stock with each batch of changes.

After 300,000 pallets had come and gone at 2 stations, a receipt took about 0.08 s, a move 0.03 s and a count 0.5 s. In the new store they took 0.03 s, 0.03 s and 0.06 s. A receipt and a report read all past bookings, so they slow down in step with them, and a move or a dispatch doesn't. A receipt also reads every station's state, and took 0.7 s with a million pallets in stock. A return takes about as long as a receipt. Behind 1,000 receipts of a frozen station's labels, a receipt and a move were done in 1.3 s.

In src/, station.stet has the algorithm, report.stet the verdict, books.stet what it's checked against, labels.stet how a label is used only once and a pallet comes back only when it's out, worker.stet the order of writes that survives a crash, station_lock.stet how a station runs only once, plan_check.stet how an edited plan is noticed, store.stet the folder's layout, and setup.stet how it's first made.
