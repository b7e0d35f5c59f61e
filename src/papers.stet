// What a station writes for others to read. Each paper is one file.
import ./names { Pallet, Route }

// The letters on a route are numbered from 1, and are taken in that order. That turns a folder
// into the first-in, first-out channel that Chandy and Lamport's algorithm needs.
pub data Letter { route: Route, number: Size, body: Body }

pub type Body = transfer(Set<Pallet>)

pub type Paper = letter(Letter)
