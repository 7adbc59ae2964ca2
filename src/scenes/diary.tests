// A plain model of the farmer's diary for March, which uses none of the server's code. It makes
// random requests, and knows which should succeed, what each should cost and which pitches it
// should give.
import json
import random
import server/scenarios { Reply, TestClient }
import ./bodies { march }
import ./reading { ints, rows }

const all_pitches: List<Int> = [1, 2, 3]

// At a price level of n, each thing costs n times its rate, the booking fee 3n and the pitch 10n,
// or 8n in a long stay. No two rates are equal, so a mix-up shows. Requests have counts from
// `least` to `most`.
table Thing | item: Str | rate: Int | least: Int | most: Int {
  adults    | "adult"   | 2         | 1          | 3
  children  | "child"   | 4         | 0          | 3
  vehicles  | "vehicle" | 5         | 0          | 2
  dogs      | "dog"     | 1         | 0          | 2
  hookups   | "hookup"  | 7         | 0          | 1
}

// A count of each thing, or in a change, of each that it sets.
data Tally { counts: Map<Thing, Int> = Map() }

fn Tally.count(self, thing: Thing) -> Int { @counts.get(thing) else 0 }

fn Tally.set(edit self, new: Tally) {
  for thing, count in new.counts { @counts[thing] = count }
}

fn Tally.named(self) -> Map<Text, Int> {
  Map.of_pairs(@counts.map((thing, count) => ("{thing}", count)))
}

// As `rows` shows a party.
fn Tally.shown(self) -> Text {
  `{` + Thing.all.map(thing => "{thing}:{@count(thing)}").join(",") + "}"
}

data SomeNights is json.Json { first: Text, last: Text, party: Map<Text, Int> }

// A new night is on pitch 0.
data Entry { day: Int, level: Int, pitch_rate: Int, party: Tally, usual: Tally, pitch: Int = 0 }

fn Entry.cost(self) -> Int {
  @pitch_rate + @level * Thing.all.sum(thing => thing.rate * @party.count(thing))
}

data Space is json.Json { people: Int, vehicles: Int, dogs: Int, hookups: Int }

fn Space.takes(self, party: Tally) -> Bool {
  @people >= party.count(:adults) + party.count(:children)
    and @vehicles >= party.count(:vehicles)
    and @dogs >= party.count(:dogs)
    and @hookups >= party.count(:hookups)
}

data Page { id: Int = 0, guest: Text, fee: Int, nights: List<Entry> }

fn Page.total(self) -> Int { @fee + @nights.sum(Entry.cost) }
fn Page.arrival(self) -> Int { @nights[0].day }
fn Page.departure(self) -> Int { @arrival() + @nights.size }

fn Page.nearest(self, day: Int) -> Entry {
  @nights.min_by(night => (night.day - day).abs()) else panic("a page has nights")
}

data Shut { id: Int = 0, pitch: Int, first: Int, last: Int }

fn Shut.covers(self, pitch: Int, day: Int) -> Bool { pitch == @pitch and @first <= day <= @last }

pub type Diary {
  farmer: TestClient,
  rng: random.Rng,
  spaces: List<Space>,  // Pitch 1 is first.
  pub today: Int = 1,
  level: Int = 0,
  long_from: Int? = none,  // How many nights make a stay long, if the list has such a rate.
  pages: List<Page> = [],
  closures: List<Shut> = [],
  pub readonly seen: Set<Text> = Set(),           // The kinds of thing that have happened.
  pub readonly dropped_after: Set<Text> = Set(),  // The kinds of request that have dropped a move.
}

pub fn Diary.new(farmer: TestClient, seed: u64) -> Diary {
  pitches = farmer.get("/pitches")
  spaces = all_pitches.map(pitch => json.decode<Space>(pitches.json_at("{pitch - 1}.room")))
  var diary = Diary { farmer, rng: random.new(seed), spaces }
  diary.raise_prices()
  diary
}

pub fn Diary.take_a_call(edit self) {
  if @pages.size < 4 { return @book() }
  page = copy @pages[@rng.below(@pages.size)]
  match @rng.below(18) {
    0 | 1 => @book()
    2 | 3 | 4 => @amend(page, :redate)
    5 | 6 => @amend(page, :some_nights)
    7 => @divide(page)
    8 | 9 => @join_next(page)
    10 => @cancel(page)
    11 => @amend(page, :party)
    12 | 13 => @amend(page, :everything)
    14 | 15 => @refit()
    16 => @void(page)
    else => @raise_prices()
  }
}

// Joins two stays in a row, if there are any. A stay that's drawn at random seldom has a neighbour.
pub fn Diary.join_any(edit self) {
  page =
    @pages.first_where(page => @pages.any(next => next.arrival() == page.departure())) else return
  @join_next(page)
}

// Tries to cancel a stay that's over, if there is one. Random calls seldom do.
pub fn Diary.cancel_too_late(edit self) {
  @cancel(@pages.first_where(page => page.departure() <= @today) else return)
}

// Adds a night or two to a stay whose pitch can't keep it any longer, which often gives it a move.
pub fn Diary.overstay(edit self) {
  hemmed_in = @pages.filter(page => {
    last = page.nearest(page.departure())
    @today <= last.day < 28 and not @serves(last.pitch, Entry { ..last, day: last.day + 1 })
  })

  page = @rng.choice(hemmed_in) else return
  length = page.nights.size + 1 + @rng.below(2)
  var longer = copy page
  while longer.nights.size < length {
    longer.nights.push(@new_night(longer.departure(), page.nearest(page.departure()).usual, length))
  }

  body = json.object().put("departure", march(longer.departure())).finish()
  @place_and_record("redate", @farmer.patch("/stays/{page.id}", body), [page], longer)
}

// Changes a stay that has a pitch on the day that another party has to leave it, if there is one.
pub fn Diary.disturb(edit self) {
  in_the_way = @pages.filter(page => page.nights.any(night => {
    night.day > @today and @pages.any(other => {
      other != page
        and other.arrival() < night.day < other.departure()
        and other.nearest(night.day - 1).pitch == night.pitch
    })
  }))

  page = copy @rng.choice(in_the_way) else return
  match @rng.below(6) {
    0 => @cancel(page)
    1 => @divide(page)
    2 => @join_next(page)
    3 => @amend(page, :party)
    else => @amend(page, :redate)
  }
}

pub fn Diary.close_or_reopen(edit self) {
  if @closures.size > @rng.below(4) { @reopen() } else { @close() }
}

// Sets new prices, most of the time with a long-stay rate.
pub fn Diary.change_long_stay(edit self) {
  @long_from = if @rng.below(5) == 0 { none } else { 2 + @rng.below(5) }
  @raise_prices()
}

// ## Requests

fn Diary.raise_prices(edit self) {
  @level += 1
  var rates = json.object().put("pitch", 10 * @level)
  for thing in Thing.all { rates = rates.put(thing.item, thing.rate * @level) }
  var body = json.object().put("booking_fee", 3 * @level).object("rates", rates)
  if @long_from is some(nights) {
    body = body.object("long_stay", json.object().put("nights", nights).put("pitch", 8 * @level))
  }

  expect @farmer.put("/prices", body.finish()).status() == 200
}

// Changes one thing that a pitch has room for, which can't be less than a party to come needs.
fn Diary.refit(edit self) {
  pitch = @draw_pitch()
  var space = @spaces[pitch - 1]
  match @rng.below(4) {
    0 => space.people = @rng.below(7)
    1 => space.vehicles = @rng.below(3)
    2 => space.dogs = @rng.below(3)
    else => space.hookups = @rng.below(2)
  }

  to_come = @pages
    .flat_map(page => page.nights)
    .filter(night => night.pitch == pitch and night.day >= @today)
  reply = @farmer.put("/pitches/{pitch}", json.encode(space))
  if to_come.all(night => space.takes(night.party)) {
    expect reply.status() == 200
    @spaces[pitch - 1] = space
    @seen.add("refit")
  } else {
    expect reply.text_at("code") == "pitch_in_use"
    @seen.add("in_use")
  }

  expect @farmer.get("/pitches").json_at("{pitch - 1}.room") == json.encode(@spaces[pitch - 1])
}

fn Diary.draw_pitch(edit self) -> Int { all_pitches[@rng.below(all_pitches.size)] }

fn Diary.draw_counts(edit self) -> Tally {
  var drawn = Tally {}
  for thing in Thing.all {
    if @rng.below(3) == 0 {
      drawn.counts[thing] = thing.least + @rng.below(thing.most - thing.least + 1)
    }
  }

  drawn
}

// Changes the party on some runs of a page's nights, which may overlap, and returns those.
fn Diary.draw_some_nights(edit self, edit page: Page, runs: Int) -> List<SomeNights> {
  var drawn = List<SomeNights>()
  for _ in 0..runs {
    first = page.arrival() + @rng.below(page.nights.size)
    last = first + @rng.below(page.departure() - first)
    counts = @draw_counts()
    for edit night in page.nights {
      if first <= night.day <= last { night.party.set(counts) }
    }

    drawn.push(SomeNights { first: march(first), last: march(last), party: counts.named() })
  }

  drawn
}

fn Diary.book(edit self) {
  arrival = @today + @rng.below(10)
  var party = Tally {}
  party.counts[:adults] = 2
  party.set(@draw_counts())
  length = 1 + @rng.below(5)
  nights = List.filled_by(length, i => @new_night(arrival + i, party, length))

  guest = ["Jones", "JONES", "jones"][@rng.below(3)]  // These can be joined, and told apart.
  var page = Page { guest, fee: 3 * @level, nights }
  runs = @rng.below(2)
  some_nights = @draw_some_nights(edit page, runs)
  body = json.object()
    .put("guest", guest)
    .put("arrival", march(arrival))
    .put("departure", march(page.departure()))
    .put("party", party.named())
    .put("some_nights", some_nights)
  @place_and_record("book", @farmer.post("/stays", body.finish()), [], page)
}

type Edit = redate | party | some_nights | everything

fn Diary.amend(edit self, page: Page, kind: Edit) {
  var changed = copy page, body = json.object(), gives_counts = false
  if kind is :redate | :everything {
    changed.nights = @draw_nights_near(page)
    body =
      body.put("arrival", march(changed.arrival())).put("departure", march(changed.departure()))
  }

  if kind is :party | :everything {
    counts = @draw_counts()
    for edit night in changed.nights {
      if @is_slept(night) { continue }
      night.party.set(counts)
      night.usual.set(counts)
    }

    body = body.put("party", counts.named())
    gives_counts = not counts.counts.is_empty()
  }

  if kind is :some_nights | :everything {
    runs = 1 + @rng.below(2)
    body = body.put("some_nights", @draw_some_nights(edit changed, runs))
  }

  reply = @farmer.patch("/stays/{page.id}", body.finish())
  if gives_counts and changed.nights.all(night => @is_slept(night)) {
    expect reply.text_at("code") == "all_slept"
    @seen.add("party_too_late")
  } else {
    @place_and_record(kind.name, reply, [page], changed)
  }
}

fn Diary.draw_nights_near(edit self, page: Page) -> List<Entry> {
  arrival = (page.arrival() + @rng.below(3) - 1).clamp(1, 30)
  departure = (page.departure() + @rng.below(5) - 1).clamp(arrival + 1, 31)
  List.filled_by(departure - arrival, i => {
    day = arrival + i
    nearest = page.nearest(day)
    if nearest.day == day { return nearest }
    @new_night(day, nearest.usual, departure - arrival)
  })
}

fn Diary.divide(edit self, page: Page) {
  leaves = page.arrival() + 1 + @rng.below(2)
  back = leaves + @rng.below(2)
  body = json.object().put("leaves", march(leaves)).put("returns", march(back))
  reply = @farmer.post("/stays/{page.id}/divide", body.finish())
  if back >= page.departure() {
    expect reply.status() == 400
    return
  }

  first = Page { ..page, nights: page.nights.filter(night => night.day < leaves) }
  second = Page {
    guest: page.guest,
    fee: 0,
    nights: page.nights.filter(night => night.day >= back),
  }

  @record("divide", reply, [page], [first, second])
}

fn Diary.join_next(edit self, page: Page) {
  next = @pages.first_where(other => other.arrival() == page.departure()) else return
  joined = Page {
    guest: page.guest,
    fee: if page.fee > 0 { page.fee } else { next.fee },
    nights: page.nights + next.nights,
  }

  (kept, other) = if @rng.below(2) == 0 { (page.id, next.id) } else { (next.id, page.id) }
  reply = @farmer.post("/stays/{kept}/join", json.object().put("stay", other).finish())
  @place_and_record("join", reply, [page, next], joined)
}

fn Diary.cancel(edit self, page: Page) {
  reply = @farmer.post("/stays/{page.id}/cancel", "")
  slept = Page { ..page, nights: page.nights.filter(night => @is_slept(night)) }
  if slept == page {
    expect reply.text_at("code") == "all_slept"
    @seen.add("nothing_to_cancel")
  } else if slept.nights.is_empty() {
    @strike_out(reply, page)
  } else {
    @record("cut_short", reply, [page], [slept])
  }
}

fn Diary.void(edit self, page: Page) {
  @strike_out(@farmer.post("/stays/{page.id}/void", ""), page)
  if @is_slept(page.nights[0]) { @seen.add("void_slept") }
}

fn Diary.close(edit self) {
  first = @today + @rng.below(6)
  shut = Shut { pitch: @draw_pitch(), first, last: first + @rng.below(8) }
  body = json.object()
    .put("pitch", shut.pitch)
    .put("first", march(first))
    .put("last", march(shut.last))
    .finish()
  (preview, reply) = (@farmer.post("/closures/preview", body), @farmer.post("/closures", body))

  var stuck = List<Text>()
  for page in @pages {
    for night in page.nights {
      if shut.covers(night.pitch, night.day) and @pitches_for(night).is_empty() {
        stuck.push("{march(night.day)} {page.id} {page.guest}")
      }
    }
  }

  expect rows(preview, "stuck", ["date", "stay", "guest"]) == stuck.sorted()
  if not stuck.is_empty() {
    expect preview.json_at("moved") == "[]" and reply.text_at("code") == "no_pitch"
    @seen.add("stuck")
    return
  }

  expect preview.json_at("moved") == reply.json_at("moved")
  @closures.push(Shut { ..shut, id: reply.int_at("closure.id") })
  in_the_way = @pages.filter(page => page.nights.any(night => shut.covers(night.pitch, night.day)))
  @rehouse("close", reply, in_the_way)
}

fn Diary.reopen(edit self) {
  shut = @closures.remove(@rng.below(@closures.size))
  due_to_move = @pages.filter(page => page.nights.any(night => {
    night.day > @today
      and shut.first <= night.day <= shut.last + 1
      and page.nights.any(eve => eve.day == night.day - 1 and eve.pitch != night.pitch)
  }))

  @rehouse("reopen", @farmer.post("/closures/{shut.id}/reopen", ""), due_to_move)
}

// ## Writing down what a request did
//
// `kind` names the request in `seen` and `dropped_after`, and decides nothing.

// For a booking, an amendment or a join, which turns the pages `before` into the one that's
// `wanted` if each of its nights can have a pitch.
fn Diary.place_and_record(edit self, kind: Str, reply: Reply, before: [Page], wanted: Page) {
  @pages.retain(page => not before.has(page))
  if wanted.nights.any(night => @pitches_for(night).is_empty()) {
    expect reply.text_at("code") == "no_pitch"
    @pages.extend(before)
    @seen.add("full")
    return
  }

  own = if before.is_empty() { 0 } else { before[0].nearest(wanted.arrival()).pitch }
  placed = @place(wanted, own, @may_call_off_move(before, wanted))
  @record(kind, reply, before, [placed])
}

// Writes down a request that has turned the pages `before` into `after`, and checks its reply.
fn Diary.record(edit self, kind: Str, reply: Reply, before: [Page], after: [Page]) {
  check_difference(reply, before, after)
  ids = ints(reply, "stays", "id")
  expect ids.size == after.size

  others = @pages.filter(page => not before.has(page))
  @pages = others + List.filled_by(after.size, i => Page { ..after[i], id: ids[i] })
  @conclude(kind, reply, others)

  final = ids.map(id => @page(id))
  @check_own_stays(reply, before, final)
  @seen.add(kind)
  for page in final { @note_long_stay(kind, page) }
}

fn Diary.note_long_stay(edit self, kind: Str, page: Page) {
  long_nights = page.nights.count(night => night.pitch_rate == 8 * night.level)
  if long_nights > 0 {
    @seen.add(if long_nights == page.nights.size { "long_{kind}" } else { "part_long_{kind}" })
  }
}

fn Diary.strike_out(edit self, reply: Reply, page: Page) {
  check_difference(reply, [page], [Page { ..page, nights: [] }])
  @pages.retain(other => other != page)
  @conclude("strike_out", reply, copy @pages)
}

// Places these pages again in turn, and checks the reply.
fn Diary.rehouse(edit self, kind: Str, reply: Reply, pages: [Page]) {
  before = copy @pages
  in_turn = pages.sorted_by(page => page.id)
  for at, page in in_turn {
    @pages.retain(other => other != page)
    spared = @last_pitches(in_turn[at + 1..])
    placed = @place(page, page.nights[0].pitch, may_call_off_move: false, spared)
    @pages.push(placed)
  }

  moved = in_turn.count(page => not @pages.has(page))
  if moved > 0 { @seen.add("{kind}_moves") }
  if moved > 1 { @seen.add("{kind}_moves_several") }
  @conclude(kind, reply, before)
  for page in in_turn { @check_stored(@page(page.id)) }
}

// Ends an accepted request. `others` are the pages that the reply's `moved` has to list if they've
// changed, as they were before the request.
fn Diary.conclude(edit self, kind: Str, reply: Reply, others: [Page]) {
  @drop_needless_moves(kind)
  @check_moved(reply, others)
}

fn Diary.drop_needless_moves(edit self, kind: Str) {
  loop {
    id = @pages.filter(page => @has_needless_move(page)).map(page => page.id).min() else break
    at = @pages.find_where(page => page.id == id) else panic("that page was just found")
    page = @pages.remove(at)
    placed = @place(page, page.nights[0].pitch, may_call_off_move: false)
    @pages.insert(at, placed)
    @dropped_after.add(kind)

    // The harm: a party's bill changes, or where it is today.
    expect placed.total() == page.total()
    expect page.nights.all(night => night.day > @today or placed.nights.has(night))
  }
}

fn Diary.page(self, id: Int) -> Page {
  @pages.first_where(page => page.id == id) else panic("the diary has that page")
}

// ## Rules

// A night at today's prices, for a stay that will have `length` nights.
fn Diary.new_night(self, day: Int, party: Tally, length: Int) -> Entry {
  is_long = @long_from is some(least) and length >= least
  Entry {
    day,
    level: @level,
    pitch_rate: @level * if is_long { 8 } else { 10 },
    party,
    usual: party,
  }
}

fn Diary.is_slept(self, night: Entry) -> Bool { night.pitch != 0 and night.day < @today }

fn Diary.is_closed(self, pitch: Int, day: Int) -> Bool {
  @closures.any(shut => shut.covers(pitch, day))
}

fn Diary.serves(self, pitch: Int, night: Entry) -> Bool {
  if @is_closed(pitch, night.day) { return false }
  if @is_slept(night) { return pitch == night.pitch }
  is_free =
    @pages.all(page => page.nights.all(held => (held.day, held.pitch) != (night.day, pitch)))
  is_free and @spaces[pitch - 1].takes(night.party)
}

fn Diary.pitches_for(self, night: Entry) -> List<Int> {
  all_pitches.filter(pitch => @serves(pitch, night))
}

// Each pitch and day that's the last one left for one of these pages' closed nights.
fn Diary.last_pitches(self, waiting: [Page]) -> List<(Int, Int)> {
  waiting.flat_map(page => page.nights).filter_map(night => {
    if not @is_closed(night.pitch, night.day) { return none }
    [last] = @pitches_for(night) else return none
    (last, night.day)
  })
}

fn Diary.has_needless_move(self, page: Page) -> Bool {
  page.nights.any(
    night => night.day > @today and page.nights.any(eve => {
      eve.day == night.day - 1 and eve.pitch != night.pitch and @serves(eve.pitch, night)
    })
  )
}

// Two stays that meet today are joined, or tonight's party differs from before.
fn Diary.may_call_off_move(self, before: [Page], wanted: Page) -> Bool {
  match before {
    [_, second] => second.arrival() == @today
    [page] => page.party_on(@today) != wanted.party_on(@today)
    else => false
  }
}

fn Page.party_on(self, day: Int) -> Text? { @nights.get(day - @arrival())?.party.shown() }

// ## Choosing pitches

// The pitches that one night could have.
type Options = List<Int>

fn serving_throughout(options: [Options]) -> List<Int> {
  all_pitches.filter(pitch => options.all(each => each.has(pitch)))
}

// Gives a page that's out of the diary its pitches, as NOTES.md says. `own` is 0 for a new one, and
// `spared` has the pitches and days that it has to leave for someone else.
fn Diary.place(
  edit self,
  wanted: Page,
  own: Int,
  may_call_off_move: Bool,
  spared: [(Int, Int)] = [],
) -> Page {
  options = wanted.nights.map(night => {
    @pitches_for(night).filter(pitch => not spared.has((pitch, night.day)))
  })

  has_begun = wanted.nights.any(night => night.pitch != 0 and night.day <= @today)
  throughout = serving_throughout(options)
  goes_whole = not has_begun and not throughout.is_empty() and not throughout.has(own)

  var placed = copy wanted
  var pitch = if goes_whole { @best_pitch(wanted.nights, options) } else { own }
  for at, night in wanted.nights {
    can_stay = options[at].has(pitch)
    has_tonight = night.day == @today and options[at].has(night.pitch)
    if has_tonight and not (can_stay and may_call_off_move) {
      pitch = night.pitch
    } else if not can_stay {
      pitch = @best_pitch(wanted.nights[at..], options[at..])
    }

    placed.nights[at].pitch = pitch
  }

  chosen = placed.nights.map(night => night.pitch)
  @check_own_choice(wanted, options, chosen, may_call_off_move)
  placed
}

// The one that can keep a party longest, then one that it's booked on, and then the plainest.
fn Diary.best_pitch(self, nights: [Entry], options: [Options]) -> Int {
  all_pitches.sorted_by(pitch => {
    lasts = options.find_where(each => not each.has(pitch)) else nights.size
    booked = nights[..lasts].count(night => night.pitch == pitch)
    Space { hookups, dogs, people, vehicles } = @spaces[pitch - 1]
    (-lasts, -booked, (hookups, dogs, people, vehicles))
  })[0]
}

// Judges the pitches that the diary has chosen by the rules that must always hold. The server has
// to choose the same ones, so this stops the two from agreeing on a wrong answer.
fn Diary.check_own_choice(
  edit self,
  wanted: Page,
  options: [Options],
  chosen: [Int],
  may_call_off_move: Bool,
) {
  var tonights: Int? = none  // The pitch that the party has to keep for tonight.
  for at, night in wanted.nights {
    expect options[at].has(chosen[at])
    if not may_call_off_move and night.day == @today and options[at].has(night.pitch) {
      expect chosen[at] == night.pitch
      tonights = night.pitch
    } else if at > 0 and chosen[at] != chosen[at - 1] {
      expect not options[at].has(chosen[at - 1])
      @seen.add("move")
    }
  }

  kept = wanted.nights.filter(night => night.pitch != 0)
  throughout = serving_throughout(options)
  if kept.first()?.pitch is some(own) and throughout.has(own) and (tonights else own) == own {
    expect chosen.all(pitch => pitch == own)
  } else if not throughout.is_empty() and kept.all(night => night.day > @today) {
    expect chosen.all(pitch => pitch == chosen[0])
  }
}

// ## Checking the server

// Checks that no stay was changed by a request about another, and that the lists are right from
// yesterday to a week ahead.
pub fn Diary.audit(edit self) {
  for page in @pages { @check_stored(page) }
  for day in max(@today - 1, 1)..=@today + 7 { @check_list(day) }
}

fn Diary.check_list(edit self, day: Int) {
  var arrivals = List<Text>(), moves = List<Text>(), departures = List<Text>()
  for page in @pages {
    (who, at) = ("{page.id} {page.guest}", day - page.arrival())
    match (page.nights.get(at - 1), page.nights.get(at)) {
      (none, none) => {}
      (none, some(next)) => arrivals.push("{who} {next.pitch} {next.party.shown()}")
      (some(last), none) => departures.push("{who} {last.pitch}")
      (some(last), some(next)) => if last.pitch != next.pitch {
        moves.push("{who} {last.pitch} {next.pitch} {next.party.shown()}")
      }
    }
  }

  reply = @farmer.get("/days/{march(day)}")
  expect rows(reply, "arrivals", ["stay", "guest", "pitch", "party"]).sorted() == arrivals.sorted()
  expect rows(reply, "moves", ["stay", "guest", "from", "to", "party"]).sorted() == moves.sorted()
  expect rows(reply, "departures", ["stay", "guest", "pitch"]).sorted() == departures.sorted()
  closed = @closures
    .filter(shut => shut.first <= day <= shut.last)
    .sorted_by(shut => (shut.pitch, shut.id))
  expect rows(reply, "closed", ["id"]) == closed.map(shut => "{shut.id}")
  if not moves.is_empty() { @seen.add("listed_move") }
}

fn Diary.check_stored(self, page: Page) {
  reply = @farmer.get("/stays/{page.id}")
  expect reply.json_at("total") == "{page.total()}.00"
  expect reply.int_at("nights.size") == page.nights.size

  for at, night in page.nights {
    expect reply.text_at("nights.{at}.date") == march(night.day)
    expect reply.int_at("nights.{at}.pitch") == night.pitch
    expect reply.json_at("nights.{at}.rates.pitch") == "{night.pitch_rate}.00"
    for thing in Thing.all {
      expect reply.json_at("nights.{at}.rates.{thing.item}") == "{thing.rate * night.level}.00"
      expect reply.int_at("nights.{at}.party.{thing}") == night.party.count(thing)
    }
  }
}

// The reply shows the request's own stays on their `final` pitches, and says which have changed.
fn Diary.check_own_stays(self, reply: Reply, before: [Page], final: [Page]) {
  for at, page in final {
    @check_stored(page)
    expect ints(reply, "stays.{at}.nights", "pitch") == page.nights.map(night => night.pitch)
  }

  expect rows(reply, "pitch_changes", ["date", "from", "to"]) == pitch_changes(before, final)
}

fn Diary.check_moved(self, reply: Reply, others: [Page]) {
  moved = others.filter(page => not @pages.has(page)).sorted_by(page => page.id)
  for page in moved { @check_stored(@page(page.id)) }
  expect rows(reply, "moved", ["stay", "guest"]) == moved.map(page => "{page.id} {page.guest}")
  for at, page in moved {
    expect rows(reply, "moved.{at}.pitch_changes", ["date", "from", "to"])
      == pitch_changes([page], [@page(page.id)])
  }
}

fn pitch_changes(before: [Page], after: [Page]) -> List<Text> {
  old_nights = before.flat_map(page => page.nights)
  after.flat_map(page => page.nights).filter_map(night => {
    from = try old_nights.first_where(was => was.day == night.day)?.pitch
    if from == night.pitch { none } else { "{march(night.day)} {from} {night.pitch}" }
  })
}

// There's one line for each thing whose count changed on a night, and no other.
fn check_difference(reply: Reply, before: [Page], after: [Page]) {
  expect reply.json_at("difference.total") == "{after.sum(Page.total) - before.sum(Page.total)}.00"
  fee = after.sum(page => page.fee) - before.sum(page => page.fee)
  expect reply.json_at("difference.booking_fee") == "{fee}.00"

  var changes = Map<(Int, Text, Int), Int>()
  for page in before { page.count_into(edit changes, -1) }
  for page in after { page.count_into(edit changes, 1) }
  var lines = List<Text>()
  for (day, item, rate), quantity in changes {
    if quantity != 0 {
      lines.push("{march(day)} {item} {quantity} {rate}.00 {quantity * rate}.00")
    }
  }

  listed = rows(reply, "difference.lines", ["date", "item", "quantity", "rate", "amount"])
  expect listed.sorted() == lines.sorted()
}

// Adds or subtracts all that's on this page, by its day, item and rate.
fn Page.count_into(self, edit counts: Map<(Int, Text, Int), Int>, sign: Int) {
  for Entry { day, level, pitch_rate, party, .. } in @nights {
    counts.get_or_insert((day, "pitch", pitch_rate), 0) += sign
    for thing, count in party.counts {
      counts.get_or_insert((day, thing.item, thing.rate * level), 0) += sign * count
    }
  }
}
