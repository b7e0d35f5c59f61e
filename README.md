# stocktake

stocktake gives the supervisor of a cold store a full count of its pallets, without stopping the forklifts or the lorries.

Each *station*, such as the dock or the freezer, is a Linux process that holds pallets and sends them to others along one-way *routes*. A *transfer* is a numbered file in the other station's inbox, and all these files live in one folder, the *store*. Any station can start a count. It makes its *record* of what it holds, and sends a *marker* along each of its routes, which tells the next station to do the same. The markers also catch whatever was between stations, as in Chandy and Lamport's snapshot algorithm. The report lists the pallets at rest, those in transit, and any station that never answered.

## Taking a count
Build the program with `stet build`, which writes tmp/main. [example.plan](example.plan) describes three stations in a ring. These commands set up a store from it, start two of the three, and ask the dock for a count:

```sh
tmp/main init tmp/store example.plan
tmp/main station tmp/store dock & dock=$!
tmp/main station tmp/store freezer & freezer=$!
tmp/main count tmp/store dock --wait 1s
```

The stations log that they're running, and `count` that it has started, on standard error. With all three running, the count would be complete at once. But chill isn't running, and the report says so:

```text
Set up 3 stations, 3 routes and 4 pallets.
Count dock-1: INCOMPLETE
Pallets: 2 at rest, 0 in transit, 2 not found

At rest:
  dock (2): P1 P2

In transit: none

Never answered:
  chill
  freezer (no marker has been sent to it)

Routes not yet counted:
  dock -> chill
  chill -> freezer
  freezer -> dock

Not found:
  P3 P4
```

The work goes on while the count waits. Move a pallet, start chill, look at the same count again, and then stop the stations:

```sh
tmp/main move tmp/store freezer dock P4
tmp/main station tmp/store chill & chill=$!
sleep 1
tmp/main report tmp/store dock-1
kill $dock $chill $freezer
```

Chill's late answer has completed the count. P4 left the freezer before the freezer's record, and reached the dock after the dock's, so it's listed in transit:

```text
Sent from freezer to dock as transfer 1.
Count dock-1: COMPLETE
Pallets: 3 at rest, 1 in transit, 0 not found

At rest:
  dock (2): P1 P2
  chill (1): P3
  freezer (0)

In transit:
  freezer -> dock, transfer 1 (1): P4

Never answered: none
```

To run the example again, remove tmp/store first.

## Commands
| Command | What it does |
|-|-|
| `init STORE PLAN` | Makes the folder STORE from a floor plan, or fills it if it's an empty folder of yours. |
| `station STORE NAME [--forklift TIME]` | Runs a station until it's stopped. A forklift sends a random pallet that often. |
| `move STORE FROM TO PALLET... [--wait TIME]` | Has FROM send those pallets in one transfer. |
| `receive STORE STATION PALLET... [--returned] [--wait TIME]` | Has STATION take those new pallets into the store, or with `--returned` take back ones that were dispatched. |
| `dispatch STORE STATION PALLET... [--wait TIME]` | Has STATION take those pallets, which it holds, out of the store. |
| `count STORE STATION [--wait TIME]` | Has STATION start a count, waits for the answers and prints the report. |
| `report STORE COUNT` | Prints a count's report as it now stands. STORE/counts has a folder for each count. |
| `status STORE` | Shows which stations are running and what each holds. This isn't a count, so a moving pallet may be missed or shown twice. |

| Exit code | Meaning |
|-|-|
| 0 | It's done, or the count is COMPLETE. |
| 1 | It failed or was refused. A move, a receipt or a dispatch that exits so has done nothing. |
| 2 | The command line is wrong. |
| 3 | The count is INCOMPLETE: a station hasn't answered, or a route's marker hasn't been taken. |
| 4 | The count is INCONSISTENT: the answers don't add up, as after the store's files were edited. |
| 5 | The order wasn't confirmed, and may or may not have been carried out. A slow or frozen station that has begun it may yet finish it. |
| 101 | The output couldn't be written, or the program has a bug. The command may have been carried out. |

A command to move, receive, dispatch or count leaves an *order* for its station, and waits. The order is carried out only if the command is still waiting when the station turns to it, even if the station starts late. If the command has ended, however it ended, the station removes the order and logs that once. An order that the station has begun is finished.

To clear a finished count away, remove its folder in STORE/counts. `report` then says that there's no such count, and later counts are unaffected.

## The plan
A plan is a UTF-8 text file. Its lines end with LF or CR LF, its words are separated by spaces or tabs, and blank lines are skipped.

```text
# The night shift's floor
station dock P1 P2   # loading bay
station chill A#1
route dock chill     # by the ramp
route chill dock
```

- `station NAME PALLET...` gives a station and the pallets that it starts with, if any. A station may have several lines, but a pallet is listed only once.
- `route FROM TO` is a one-way route between two different stations that are listed above it. Routes have to lead from every station to every other.
- A `#` that stands as a word by itself begins a comment, which runs to the end of the line, whatever it holds but a lone CR. What comes before it is read as a whole line.
- A line whose first word begins with `#` is a comment.
- Any other word outside a comment that begins with `#`, such as `#loading` or `#1042`, might be a comment or a label. So `init` exits with 1, names the line's number and the word, and makes no store.
- A `#` further into a label, as in `A#1`, is part of the label.
- A label with an invisible character is refused in the same way (see [Labels](#labels)). A comment may hold such characters, and the plan may begin with a byte-order mark.
- A CR that isn't followed by LF is refused, even in a comment. `init` exits with 1, names the line's number, counting by LFs, and makes no store.

The store keeps its plan as STORE/plan.txt, and you may edit its comments. Edited pallets aren't refused, but can make counts INCONSISTENT. If its stations or routes have changed, `station`, `status`, `report` and `count` exit with 1, name plan.txt and print nothing else, and no used label is accepted. Put the plan back to mend that.

Such a change has to show in a file that can be read: a station's state, a page of bookings or one of a count's files. If none shows it, as when a station's files are all gone and its neighbors' states can't be read, the commands go by the edited plan. A station that's started then keeps that plan until it's restarted, and refuses receipts once another's state shows the change. No count is COMPLETE without the missing station, unless its neighbors' files were edited to match.

## Goods in and out
A *booking* is a receipt, a dispatch or a return. It takes its whole load or none of it, and a refusal names a label at fault. A label that's given twice is refused at once.

A booking belongs to a count if it came before its station's record. The count's *books* are the plan's pallets, plus those received, less those dispatched, and the report is checked against them:

```text
Count dock-2: COMPLETE
Pallets: 4 at rest, 0 in transit, 0 not found
Books: 3 at set-up + 3 received - 2 dispatched = 4

At rest:
  dock (3): N2 N3 P2
  chill (1): N1

In transit: none

Received since dock-1:
  chill (1): N3

Dispatched since dock-1:
  dock (1): P1

Never answered: none
```

The Books line has the totals since set-up. It's there once every station has answered, if any booking belongs to the count. The two sections have what each station booked since its record for the same starter's previous count. Until a station has answered, the books go by all that it has booked so far. If that can't be read, the report says so on standard error, and goes by the rest.

### Labels
A label is used for one pallet. Without `--returned`, `receive` refuses one that's in the plan or has ever been received, even if that pallet has been dispatched. It doesn't matter whether the other stations are busy or stopped. A station that can't be sure that a label is new refuses and says why. That happens if another station's state or a page of bookings can't be read, or if another station is frozen as it receives the same label. A receipt that isn't booked uses up no label. However many receipts want a frozen station's labels, they delay other orders by about a second in all.

`receive` refuses a label that begins with `#` at once. Nor may a new label hold an invisible character, as a pasted one can. Those are U+00AD, 034F, 061C, 115F–1160, 17B4–17B5, 180B–180F, 200B–200F, 202A–202E, 2060–206F, 3164, FE00–FE0F, FEFF, FFA0, FFF0–FFF8, 1BCA0–1BCA3, 1D173–1D17A and E0000–E0FFF. `receive` refuses the whole load at once, exits with 1 and names the first, as in `U+200B`. The marks that change the direction of text (U+061C, 200E–200F, 202A–202E and 2066–2069) are refused as unprintable instead, with exit 2.

Other labels that look alike stay different, such as `é` as one character and as `e` with an accent after it, or a Latin `P` and a Cyrillic `Р`.

### Returns
`receive STORE STATION PALLET... --returned` takes dispatched pallets back under their own labels. Any station can do it, even if the one that dispatched them is stopped. Each pallet has to be out: dispatched, and not taken back since. Otherwise the whole load is refused, and those of it that are out can still come back. Once back, a pallet can be moved, dispatched and returned again. In every other way a return is a receipt.

A return counts as received, in the Books line and under "Received since". A pallet that a station has booked the same way twice is named twice on its line, and counted twice.

A lorry can be quicker than a count's markers. If a pallet was dispatched after that station's record, the station that takes it back records first, without waiting for a marker, and the return belongs to a later count. So the count has the pallet once, as it was before it left.

## Looking after a store
### Sharing it
To share a store with your staff, prepare an empty folder with their group and mode 2775. Run `init`, every station and every command under umask 002, since they all make files that the others have to use. The folder keeps its group and mode, and what's made in it takes the group as any new file there would. If `init` can't fill it, it exits with 1, says why and leaves it as it was.

### Backups
Stop the stations before you take a backup, since a copy of a working store may be one that can't start or finish a count. Restore a whole store into an empty folder, and not over the old one. Keep the store's own empty folders, which some ways of copying, such as git, drop. A restored store has forgotten the bookings since its backup, so book them again.

Stop a station before you restore its folder, too. Only one process at a time acts as a station, so if its folder is swapped while it runs, it moves into the copy and saves its own state there, and a second process is refused as already running. It locks both its folder and a file in STORE/locks, and stops if that file is removed or replaced. If both are replaced at once, it may finish what it's doing before it stops.

Each station keeps its *state* in STORE/stations/NAME/state.json. Restoring that file alone is risky, and this is what happens:

- If the station has sent a transfer or a marker since the backup, it refuses to start. It exits with 1, says that its state is out of date, names the neighbor that has taken the file or has it waiting, and changes nothing. That neighbor needn't be running.
- If it has made a booking since, it refuses in the same way until a newer state is put back, because STORE/books has its bookings too. Meanwhile its labels stay used, the other stations go on receiving and taking back what it dispatched, and finished reports stay as they were.
- If it has only taken transfers or markers since, it does start, and waits for them again. That route is held up, and their pallets are missing, until those files or a newer state are put back.
- It also starts if the only sign that it's behind is in a file that can't be read, such as a neighbor's state, or is a stray file in an inbox.
- If nothing else shows that it's behind, and its books/NAME.open.page is missing, unreadable or restored along with it, it starts and forgets its bookings since the backup. The pallets received since are gone, and their labels can be received again. Those dispatched are back in stock, and those returned are out.

### Damage
Keep STORE/books. Each numbered *page* there is the only record of 1,000 or more labels. While one can't be read, every receipt is refused, and a count whose records include it has no report. An open.page is only a copy. A damaged one stops receipts at the other stations until it's removed, or its own station books something.

There are no checksums, and no copies are kept of transfers or markers. Damage that leaves a file well formed isn't noticed when it's read: a changed label makes later counts INCONSISTENT, one that's changed on a page can also be received again, and a changed marker can hold up its route for good. A lost file can only be put back from your own backup.

### Earlier versions
This version opens a store that an earlier one made, and the pallets that were dispatched then can come back.

- Restart every station with this version before you book anything. An earlier one may leave a booking's order untaken, and it locks only its folder.
- Don't go back to an earlier version. The one before returns refuses the newer files as damaged, whether or not there has been a return, and those before it know nothing of bookings.
- An older store keeps labels that a new one can't have. One with an invisible character can be moved, dispatched and returned. One such as `#1042` can be moved and dispatched, but can't come back. An older store also opens with a lone CR in its plan.
- If a count is INCONSISTENT and lists `#` as "not in the plan", an earlier version took a comment's words for pallets, and the store has to be set up again.

## How sure it is
What's *proved* holds for every possible input. What's *tested* has been tried on many cases. In short, a report's verdict and each station's own bookkeeping are proved. That the stations work together, and recover from a crash, is only tested.

### Checked on every report
The program checks these each time, and it's proved that the check lets nothing else through.

- A COMPLETE count lists each pallet on its books exactly once, and no other. By those books, no label came in twice as new, or came back more often than it left.
- A pallet is listed in transit only if the two stations' records show that it left before the sender's record and arrived after the receiver's.
- A count is COMPLETE only if every station and every route has answered that very count, and INCOMPLETE only while one hasn't. It names exactly the stations that haven't.

### Proved
**Of a report,** going by the answers and bookings that were read for it:

- It lists all that the stations recorded and all that was caught between their records, and nothing else. The pallets not found and the routes not yet counted are exactly those that are missing.
- It's INCONSISTENT just when the answers don't add up: a transfer doesn't fit its stations' records, a pallet is listed twice, a label came in twice as new, or everyone has answered and a pallet is missing. If every station's bookings could be read, it's also INCONSISTENT when a pallet's comings and goings don't balance, leaving out any dispatch that may have come after a silent station's record. Otherwise it's COMPLETE as soon as everyone has answered.
- The exit code that's chosen matches the verdict, and no report is printed until the plan has passed its check.

What the plan's check finds, reading the answers from the store, printing the report with its Books line and its latest bookings, and exiting with that code are only tested.

**Of each station,** taken by itself:

- It starts with just the pallets and the routes that the plan gives it. After that, exactly the pallets in a transfer or a booking join or leave its stock, and a refusal changes nothing.
- It takes transfers in order, skipping none and taking none twice. No count makes it refuse to send or take one.
- It records only once for a count. The record shows its stock and its bookings at that instant, and its markers go out before any later transfer. It notes each transfer that arrives between its record and that route's marker.
- Before it takes a pallet back, it checks that the bookings it has gathered show the pallet as out, and records for the counts that it has found to have it from before it left. Gathering those bookings, finding those counts and making their answers and markers are only tested.
- Within one run, it sends only what it has already saved to disk, and it confirms an order or removes a transfer from its inbox only when all its changes are saved. It saves no other station's state.
- It begins an order only after finding that its command is still waiting. It receives pallets only after their labels have passed its check, and saves nothing until it has passed its checks at start-up. That those checks find what they should is only tested.

### Only tested
- **Counts finish, and match what really happened.** Overlapping counts on random floors, with goods coming, going and coming back, are compared with an observer who sees everything, and each printed report is read back.
- **No pallet, confirmed booking or count is lost** to a kill, a power cut or a failing disk. All three are simulated on small floors, though the longer simulations try only a sample of the possible faults. Real stations are also killed and frozen.
- **No label is accepted twice, and a pallet comes back once for each dispatch.** A refusal uses nothing up, and a power cut doesn't keep a return and lose its dispatch. Simulated stations race for the same labels as things fail, and real ones race as one is frozen and killed.
- **An order is carried out at most once,** as its command says, and only for a command that is waiting. One that gives up takes its order back. A frozen station delays other stations' orders by under 2 s.
- **An old backup, an edited plan and a second copy of a station are noticed,** as described above, and a station that was only killed starts again.
- **`init` makes a whole store or none,** with exactly the plan's pallets whatever its comments say. Every Unicode character is tried in a plan's label, and a few in `receive`.
- **Smaller things work as described:** the other exit codes, a prepared folder's group and mode, stray files in an inbox, and that a removed count stays removed.

No test covers the advice on backing up a whole store, on sharing one between users, or on going back to an earlier version.

## Speed
A count of a million pallets at 4 stations took 1.4 s, and one of 200 stations, or of 2,450 routes, 0.6 s. Expect longer on a disk whose syncs are slow. A station saves its whole stock with each batch of changes.

After 300,000 pallets had come and gone at 2 stations, a receipt took about 0.08 s, a move 0.03 s and a count 0.5 s. In the new store they took 0.03 s, 0.03 s and 0.06 s. A receipt and a report read all past bookings, so they slow down in step with them, and a move or a dispatch doesn't. A receipt also reads every station's state, and took 0.7 s with a million pallets in stock. A return takes about as long as a receipt. Behind 1,000 receipts of a frozen station's labels, a receipt and a move were done in 1.3 s.

## The code
`stet test` runs the tests, and with `--scripts` also the scripts in test/, which try real processes. `stet prove` proves the claims. [NOTES.md](NOTES.md) has the rules that must always hold, and the finer ones that this page leaves out.

| In src/ | What's there |
|-|-|
| station.stet | One station's rules, including the snapshot algorithm. |
| worker.stet, outbox.stet | A station's process, and the order of writes that survives a crash. |
| orders.stet, order_queue.stet | How a command's order reaches its station, and whose turn it is. |
| labels.stet, holds.stet, clashes.stet, take_back.stet | How a label is used only once, and a pallet comes back only when it's out. |
| report.stet, books.stet | A count's verdict, and what it's checked against. |
| count_files.stet, ledger.stet | Gathering a count's answers, and a station's bookings. |
| plan.stet, label_text.stet, setup.stet | The plan, what a new label may be, and making a store. |
| store.stet | The layout of the store's folder. |
| backups.stet, plan_check.stet, station_lock.stet | Noticing an old backup, an edited plan or a second process. |
| scenes/ | Tests of the whole program on a simulated machine, with a file for each subject. |
