// A plain model of the farmer's diary for March, which uses none of the server's code. It makes
// random requests, and knows which should succeed and what each should cost. It leaves the choice
// of pitches to the server, and checks that choice against the rules.
//
// The site has three pitches, and only the third takes dogs. Every party is a couple.
import json
import random
import server/scenarios { Reply, TestClient }

pub fn march(day: Int) -> Text { "2027-03-{day.zero_pad(2)}" }

// At a price level of n, the pitch costs 10n, an adult 2n, a dog n and the booking fee 3n. A new
// night is on pitch 0.
data Entry { day: Int, level: Int, pitch: Int = 0, dogs: Int = 0 }
data Page { id: Int = 0, fee: Int, nights: List<Entry> }

fn Page.total(self) -> Int { @fee + @nights.sum(night => night.level * (14 + night.dogs)) }
fn Page.arrival(self) -> Int { @nights[0].day }
fn Page.departure(self) -> Int { @arrival() + @nights.size }

pub type Diary {
  farmer: TestClient,
  rng: random.Rng,
  pub today: Int = 1,
  level: Int = 0,
  pages: List<Page> = [],
  pub readonly seen: Set<Text> = Set(),  // The kinds of thing that have happened.
}

pub fn Diary.new(farmer: TestClient, seed: u64) -> Diary {
  var diary = Diary { farmer, rng: random.new(seed) }
  diary.raise_prices()
  diary
}

pub fn Diary.take_a_call(edit self) {
  if @pages.size < 4 { return @book() }
  page = copy @pages[@rng.below(@pages.size)]
  match @rng.below(12) {
    0 | 1 => @book()
    2 | 3 | 4 => @redate(page)
    5 | 6 => @set_dogs(page)
    7 => @divide(page)
    8 | 9 => @join_next(page)
    10 => @cancel(page)
    else => @raise_prices()
  }
}

// ## Requests

fn Diary.raise_prices(edit self) {
  @level += 1
  var rates = json.object().put("pitch", 10 * @level).put("adult", 2 * @level)
  for item in ["child", "vehicle", "dog", "hookup"] { rates = rates.put(item, @level) }
  body = json.object().put("booking_fee", 3 * @level).object("rates", rates)
  expect @farmer.put("/prices", body.finish()).status() == 200
}

fn Diary.book(edit self) {
  arrival = @today + @rng.below(10)
  nights = List.filled_by(1 + @rng.below(5), i => Entry { day: arrival + i, level: @level })
  page = Page { fee: 3 * @level, nights }
  dates = json.object().put("arrival", march(arrival)).put("departure", march(page.departure()))
  body = dates.put("guest", "Jones").object("party", json.object().put("adults", 2))
  @settle("book", @farmer.post("/stays", body.finish()), [], [page])
}

fn Diary.redate(edit self, page: Page) {
  arrival = (page.arrival() + @rng.below(3) - 1).clamp(1, 30)
  departure = (page.departure() + @rng.below(5) - 1).clamp(arrival + 1, 31)
  nights = List.filled_by(departure - arrival, i => {
    kept = page.nights.first_where(night => night.day == arrival + i)
    kept else Entry { day: arrival + i, level: @level }
  })

  body = json.object().put("arrival", march(arrival)).put("departure", march(departure))
  reply = @farmer.patch("/stays/{page.id}", body.finish())
  @settle("redate", reply, [page], [Page { ..page, nights }])
}

fn Diary.set_dogs(edit self, page: Page) {
  (at, dogs) = (@rng.below(page.nights.size), @rng.below(2))
  var changed = copy page
  changed.nights[at].dogs = dogs

  date = march(page.nights[at].day)
  spell = json.object()
    .put("first", date)
    .put("last", date)
    .object("party", json.object().put("dogs", dogs))
  reply = @farmer.patch("/stays/{page.id}", `{"some_nights":[` + spell.finish() + "]}")
  @settle("dog", reply, [page], [changed])
}

fn Diary.divide(edit self, page: Page) {
  leaves = page.arrival() + 1 + @rng.below(2)
  back = leaves + @rng.below(2)
  body = json.object().put("leaves", march(leaves)).put("returns", march(back))
  reply = @farmer.post("/stays/{page.id}/divide", body.finish())
  if back >= page.departure() {
    expect reply.status() == 400
    return
  }

  first = Page { ..page, nights: page.nights.filter(night => night.day < leaves) }
  second = Page { fee: 0, nights: page.nights.filter(night => night.day >= back) }
  @settle("divide", reply, [page], [first, second])
}

fn Diary.join_next(edit self, page: Page) {
  next = @pages.first_where(other => other.arrival() == page.departure()) else return
  joined = Page {
    fee: if page.fee > 0 { page.fee } else { next.fee },
    nights: page.nights + next.nights,
  }

  reply = @farmer.post("/stays/{page.id}/join", json.object().put("stay", next.id).finish())
  @settle("join", reply, [page, next], [joined])
}

fn Diary.cancel(edit self, page: Page) {
  reply = @farmer.post("/stays/{page.id}/cancel", "")
  expect reply.json_at("difference.total") == "{page.fee - page.total()}.00"
  @pages.retain(other => other != page)
}

// ## Rules

// Checks the reply to a request that would turn the pages `before` into `after`, and records it.
fn Diary.settle(edit self, kind: Str, reply: Reply, before: [Page], after: [Page]) {
  @pages.retain(page => not before.has(page))
  if not after.all(
    page => page.nights.all(night => [1, 2, 3].any(pitch => @serves(pitch, night)))
  ) {
    expect reply.text_at("code") == "no_pitch"
    @pages.extend(before)
    @seen.add("full")
    return
  }

  difference = after.sum(Page.total) - before.sum(Page.total)
  expect reply.json_at("difference.total") == "{difference}.00"
  for at, wanted in after {
    stored = @read_back(reply.int_at("stays.{at}.id"), wanted)
    if kind == "divide" {
      expect stored.nights == wanted.nights
    } else {
      @check_pitches(wanted, stored)
    }

    @pages.push(stored)
  }

  @seen.add(kind)
}

fn Diary.serves(self, pitch: Int, night: Entry) -> Bool {
  if night.pitch != 0 and night.day < @today { return pitch == night.pitch }
  is_free =
    @pages.all(page => page.nights.all(held => (held.day, held.pitch) != (night.day, pitch)))
  is_free and (night.dogs == 0 or pitch == 3)
}

// Returns the page with the id and the pitches that the server gave it.
fn Diary.read_back(self, id: Int, wanted: Page) -> Page {
  reply = @farmer.get("/stays/{id}")
  expect reply.json_at("total") == "{wanted.total()}.00"
  expect reply.int_at("nights.size") == wanted.nights.size

  var stored = Page { ..wanted, id }
  for at, edit night in stored.nights {
    expect reply.text_at("nights.{at}.date") == march(night.day)
    expect reply.json_at("nights.{at}.rates.dog") == "{night.level}.00"
    expect reply.int_at("nights.{at}.party.dogs") == night.dogs
    night.pitch = reply.int_at("nights.{at}.pitch")
  }

  stored
}

fn Diary.check_pitches(edit self, wanted: Page, stored: Page) {
  pitches = stored.nights.map(night => night.pitch)
  for at, night in wanted.nights {
    expect @serves(pitches[at], night)
    if at > 0 and pitches[at] != pitches[at - 1] {
      expect not @serves(pitches[at - 1], night)
      @seen.add("move")
    }
  }

  kept = wanted.nights.filter(night => night.pitch != 0)
  throughout = [1, 2, 3].filter(pitch => wanted.nights.all(night => @serves(pitch, night)))
  if kept.first() is some(own) and throughout.has(own.pitch) {
    expect pitches.all(pitch => pitch == own.pitch)
  } else if not throughout.is_empty() and kept.all(night => night.day > @today) {
    expect pitches.all(pitch => pitch == pitches[0])
  }
}

// Checks that no stay was changed by a request about another, and that today's list is right.
pub fn Diary.audit(self) {
  var arrivals = 0, moves = 0, departures = 0
  for page in @pages {
    expect @read_back(page.id, page) == page
    at = @today - page.arrival()
    if at == 0 { arrivals += 1 }
    if at == page.nights.size { departures += 1 }
    if 0 < at < page.nights.size and page.nights[at].pitch != page.nights[at - 1].pitch {
      moves += 1
    }
  }

  reply = @farmer.get("/days/{march(@today)}")
  expect reply.int_at("arrivals.size") == arrivals and reply.int_at("moves.size") == moves
  expect reply.int_at("departures.size") == departures
}
