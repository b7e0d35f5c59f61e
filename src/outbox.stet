// Saves a station and posts its outbox, without bringing back a count that has been cleared away.
//
// The saved state still has those papers, so the station posts them again when it next starts. By
// then their count may have finished, and its folder have been removed. The rule is that a repeat
// makes no folder for a count that may have finished:
//
// - Once all of a count's markers have come, its folder has been made, since each was posted after
//   its sender's sheet. So if that's missing at a repeat, it was removed, and the sheet is dropped.
// - A store's only station gets no markers to go by. Instead it saves again once its sheet has been
//   posted, which leaves nothing to repeat.
import io
import ./papers { Paper }
import ./station { Station, is_emptied }
import ./store { Store, encode, place_of }

// A repeat posts what an earlier run may have posted already.
pub type Posting = first | repeat

pub fn save_and_post(store: Store, edit station: Station, posting: Posting) {
  claim before post(_, _) { Store.save_station returned _ }
  claim if succeeds { is_saved(station) }

  // Nothing but a sheet that's posted again can be dropped.
  claim before post(_, paper, may_be_cleared) {
    if may_be_cleared {
      posting == :repeat and paper is :stock_sheet(_) | :route_sheet(_)
    }
  }

  claim if succeeds {
    every paper in (old station).outbox {
      any post(_, posted) returned _ { identical(posted, paper) }
    }
  }

  claim never uses files except [Store.save_station, post]

  store.save_station(station)
  papers = station.empty_outbox()
  for paper in papers {
    post(store, paper, may_be_cleared: posting == :repeat and may_have_finished(station, paper))
  }

  if is_only_station(station) and papers.any(paper => paper is :stock_sheet(_)) {
    store.save_station(station)
  }
}

pub spec fn is_saved(station: Station) -> Bool {
  last Store.save_station(_, saved) returned _ and is_emptied(saved, station)
}

// Whether the paper is a sheet of a count whose markers have all come.
fn may_have_finished(station: Station, paper: Paper) -> Bool {
  count = match paper {
    :stock_sheet(sheet) => sheet.count
    :route_sheet(sheet) => sheet.count
    :letter(_) | :full_page(_) | :open_page(_) => return false
  }

  not is_only_station(station) and not station.open_sheets.any(sheet => sheet.count == count)
}

fn is_only_station(station: Station) -> Bool { station.taken.is_empty() }

// The file appears whole, by a rename, and is durable when this returns, unless it's dropped.
fn post(store: Store, paper: Paper, may_be_cleared: Bool) {
  claim if succeeds {
    io.Folder.save(durable: true) returned _
      or (may_be_cleared and any io.Folder.save(_) failed e { e.reason is :missing })
  }

  claim before io.Folder.make_folders(durable: is_durable) { is_durable and not may_be_cleared }

  (folder, file) = place_of(paper)
  contents = match paper {
    :letter(letter) => encode(letter)
    :stock_sheet(sheet) => encode(sheet)
    :route_sheet(sheet) => encode(sheet)
    :full_page(page) | :open_page(page) => encode(page)
  }

  if paper is not :letter(_) and not may_be_cleared { store.top.make_folders(folder) }
  store.top.save("{folder}/{file}", contents) catch e {
    if not (may_be_cleared and e.reason is :missing) { fail e }
  }
}
