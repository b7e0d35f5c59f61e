# Notes

## Open questions
- **Do pallets enter or leave the cold store during the night?** SPEC.md only has them passing between stations. So the stations, routes and pallets are fixed when a store is set up, and each count is checked against that list.

## Rules that must always hold
1. A complete count lists every pallet exactly once, even when several counts overlap.
2. A transfer is listed as in transit only if it was sent before its sender's record and received after its receiver's.
3. An incomplete count never passes as complete, and it names each station that never answered.
4. No pallet is lost or doubled when a station is killed, the disk fails or the power goes.
5. The forklifts never wait for a count, and once every station is running, every count that was started finishes.
