// The folder that the stations share: the name of each file in it, and how a single one is read.
//
//     plan.txt                                    see setup.stet
//     stations/dock/state.json
//     stations/dock/hold.json                     see holds.stet
//     stations/dock/inbox/chill.000007.transfer   the seventh letter from chill to dock
//     stations/dock/inbox/chill.000008.marker
//     stations/dock/replies/                      see orders.stet
//     locks/dock.lock                             see station_lock.stet
//     locks/dock.hold.json                        see holds.stet
//     books/dock.000001.page                      the first full page of the dock's bookings
//     books/dock.open.page                        a copy of the page that's in its state
//     counts/chill-1/dock.stock                   the dock's record for chill's first count
//     counts/chill-1/chill.dock.route             what was in transit from chill to dock
import error
import io
import json { Json }
import ./folder_watch { FolderWatch }
import ./names { CountId, Route, StationName }
import ./papers { Letter, Page, Paper }
import ./plan { Plan }
import ./station { Station }

// Every file is reached through the open folder. Its path may come to lead to another store, as
// when this one is moved aside and set up again, so that's only good for a watch.
pub type Store { pub readonly top: io.Folder, path: Path, pub readonly plan: Plan }

pub data Damaged { file: Text, why: LogLine }

Damaged is Shown {
  fn text(self) -> LogLine { "{@file} is damaged: {@why}" }
}

pub data PlanChanged { plan: Text, shown_by: Text }

PlanChanged is Shown {
  fn text(self) -> LogLine {
    "{@plan} doesn't have the stations and routes that the store was set up with: see {@shown_by}"
  }
}

pub const plan_file = "plan.txt"
pub const stations_folder = "stations"
pub const counts_folder = "counts"
pub const locks_folder = "locks"

pub fn Store.open(path: Path) -> Store {
  top = io.Folder.open_to_edit(path)
  text = top.read_text(plan_file)
  floor_plan = Plan.parse_existing(text) catch why {
    fail Damaged { file: top.name_of(plan_file), why: "{why}" }
  }

  Store { top, path, plan: floor_plan }
}

pub fn Store.watch(self, folder: Str) -> FolderWatch {
  FolderWatch.start(@path.inside(folder) else panic("it's one of the store's folders"))
}

pub fn Store.read<T: Json + Owned>(self, file: Str) -> T { @decode<T>(file, @top.read(file)) }

pub fn Store.decode<T: Json + Owned>(self, file: Str, bytes: [u8]) -> T {
  json.decode_saved<T>(bytes) catch why { fail Damaged { file: @top.name_of(file), why: "{why}" } }
}

pub fn Store.check_station(self, name: StationName) {
  if not @plan.stations.has(name) { fail error.other("the plan has no station {name}") }
}

// `file` is the station's state, or one of its records.
pub fn Store.check_routes(
  self,
  file: Str,
  name: StationName,
  sent: Map<StationName, Size>,
  taken: Map<StationName, Size>,
) {
  if not @plan.fits(name, sent, taken) { fail @plan_changed(file) }
}

pub fn Store.plan_changed(self, shown_by: Str) -> PlanChanged {
  PlanChanged { plan: @top.name_of(plan_file), shown_by: @top.name_of(shown_by) }
}

pub fn lock_file(name: StationName) -> Text { "{locks_folder}/{name}.lock" }
pub fn station_folder(name: StationName) -> Text { "{stations_folder}/{name}" }
pub fn state_file(name: StationName) -> Text { "{station_folder(name)}/state.json" }
pub fn inbox(name: StationName) -> Text { "{station_folder(name)}/inbox" }
pub fn replies(name: StationName) -> Text { "{station_folder(name)}/replies" }

// A hold is in two files. The first stays locked if the station's folder is replaced, and the
// second is where earlier versions look.
pub fn hold_files(name: StationName) -> [Text; 2] {
  ["{locks_folder}/{name}.hold.json", "{station_folder(name)}/hold.json"]
}

pub fn Store.load_station(self, name: StationName) -> Station {
  claim if succeeds { result.name == name }

  state = @read<Station>(state_file(name))
  if state.name != name {
    why: LogLine = "it's the state of station {state.name}"
    fail Damaged { file: @top.name_of(state_file(name)), why }
  }

  state
}

pub fn Store.save_station(self, state: Station) {
  claim if succeeds { io.Folder.save(durable: true) returned _ }

  @top.save(state_file(state.name), encode(state))
}

// A state can be read a moment before it's durable, and its station may be stopped in that moment.
// After this, a power cut can't bring back an earlier state than the one that has been read.
pub fn Store.sync_station(self, name: StationName) {
  claim if succeeds { io.Folder.sync returned _ }

  @top.sync(station_folder(name))
}

// What a letter's file name says.
pub data Envelope { file: Text, from: StationName, number: Int }

pub fn Envelope.of(file: Str) -> Envelope? {
  [from, digits, "transfer" | "marker"] = file.split('.').list() else return none
  Envelope { file, from: try StationName.of(from), number: try digits.to_int() }
}

// Fails unless the file holds the letter that its name says, and that's addressed to this station.
pub fn Store.read_letter(self, name: StationName, envelope: Envelope) -> Letter {
  claim if succeeds {
    result.route.from == envelope.from
      and result.route.to == name
      and result.number == envelope.number
  }

  letter = @read<Letter>("{inbox(name)}/{envelope.file}")
  if letter.route != (Route { from: envelope.from, to: name }) or letter.number != envelope.number {
    fail error.other("it's letter {letter.number} from {letter.route.from} to {letter.route.to}")
  }

  letter
}

// If a power cut brings the letter back, the station knows it for a repeat.
pub fn Store.remove_letter(self, name: StationName, envelope: Envelope) {
  @top.remove("{inbox(name)}/{envelope.file}", durable: false)
}

fn letter_file(letter: Letter) -> Text {
  kind = match letter.body {
    :transfer(_) => "transfer"
    :marker(_) => "marker"
  }

  "{letter.route.from}.{letter.number.zero_pad(6)}.{kind}"
}

pub fn count_folder(count: CountId) -> Text { "{counts_folder}/{count.text()}" }
pub fn stock_file(name: StationName) -> Text { "{name}.stock" }
pub fn route_file(route: Route) -> Text { "{route.from}.{route.to}.route" }

// What a sheet's file name says.
pub type SheetName = stock(StationName) | route(Route)

pub fn SheetName.of(file: Str) -> SheetName? {
  match file.split('.').list() {
    [owner, "stock"] => :stock(try StationName.of(owner))
    [from, to, "route"] =>
      :route(Route { from: try StationName.of(from), to: try StationName.of(to) })
    else => none
  }
}

// It has no folders inside it. If a station is killed as it makes two levels of them, a second try
// only syncs the lower one's name.
pub const books_folder = "books"

// The open page's file has no number.
fn page_file(name: StationName, number: Int?) -> Text {
  if number is some(full) { "{name}.{full.zero_pad(6)}.page" } else { "{name}.open.page" }
}

// Whose page a file's name says that it is.
pub fn page_owner(file: Str) -> StationName? {
  [owner, _, "page"] = file.split('.').list() else return none
  StationName.of(owner)
}

// The folder that a paper is posted to, and its name there.
pub fn place_of(paper: Paper) -> (Text, Text) {
  match paper {
    :letter(letter) => (inbox(letter.route.to), letter_file(letter))
    :stock_sheet(sheet) => (count_folder(sheet.count), stock_file(sheet.station))
    :route_sheet(sheet) => (count_folder(sheet.count), route_file(sheet.route))
    :full_page(page) => (books_folder, page_file(page.station, page.number))
    :open_page(page) => (books_folder, page_file(page.station, none))
  }
}

// A full page, or with no number the open one.
pub fn Store.read_page(self, name: StationName, number: Int?) -> Page {
  file = "{books_folder}/{page_file(name, number)}"
  page = @read<Page>(file)
  if page.station != name or page.number != (number else page.number) {
    fail Damaged { file: @top.name_of(file), why: "it's page {page.number} of {page.station}'s" }
  }

  page
}

// Returns none if the station has yet to post a booking.
pub fn Store.read_open_page(self, name: StationName) -> Page? {
  @read_page(name, none) catch io.Error { reason: :missing, .. } { return none }
}

pub fn encode<T: Json>(value: T) -> Text { "{json.encode(value)}\n" }
