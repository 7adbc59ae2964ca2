// Reads the core's values from their tables, and writes them back. Nothing here reads the clock.
import error
import json { AsText, Json }
import sql { Row }
import time { Date, DayNumber }
import unicode
import server/db { Tx }
import server/row
import ./access { ClosureId, Farmer, StayId }
import ./core/closing { Closure }
import ./core/money { LongStay, LongStayNights, Price, Prices, Rates }
import ./core/names
import ./core/party { Party }
import ./core/pitch { Pitch, PitchNumber, Spot }
import ./core/placement { Site }
import ./core/stay { Night, Stay }
import ./core/wishes { Dates }
import ./stay_ids { StayWithId }

// Postgres ends a transaction that sends nothing for 3 s, so that a frozen server's locks don't
// hold up the others. This lets one that has a lot to work out take longer.
pub fn allow_pause(edit tx: Tx, time: Duration) {
  limit = "{time.ms()}"
  _ = tx.one<Text>("select set_config('idle_in_transaction_session_timeout', {limit}, true)")
}

// ## Pitches and prices

pub fn pitches(farmer: Farmer, edit tx: Tx) -> List<Pitch> {
  tx.all<Pitch>("select * from {access.pitches(farmer)} order by number")
}

pub fn save_pitch(farmer: Farmer, edit tx: Tx, pitch: Pitch) {
  room = pitch.room
  tx.execute("""
    insert into {access.pitches(farmer)} (number, people, vehicles, dogs, hookups)
    values ({pitch.number}, {room.people}, {room.vehicles}, {room.dogs}, {room.hookups})
    on conflict (number) do update set people = excluded.people, vehicles = excluded.vehicles,
      dogs = excluded.dogs, hookups = excluded.hookups
    """)
}

data PricesRow is Row {
  booking_fee: Price,
  rates: Rates,
  long_stay_nights: LongStayNights?,
  long_stay_pitch: Price?,
}

fn PricesRow.of(list: Prices) -> PricesRow {
  PricesRow {
    booking_fee: list.booking_fee,
    rates: list.rates,
    long_stay_nights: list.long_stay?.nights,
    long_stay_pitch: list.long_stay?.pitch,
  }
}

fn PricesRow.long_stay(self) -> LongStay? {
  LongStay { nights: try @long_stay_nights, pitch: try @long_stay_pitch }
}

// Returns none until the farmer has set them.
pub fn prices(farmer: Farmer, edit tx: Tx) -> Prices? {
  found = try tx.one<PricesRow>("select * from {access.price_list(farmer)}")
  Prices { booking_fee: found.booking_fee, rates: found.rates, long_stay: found.long_stay() }
}

pub fn save_prices(farmer: Farmer, edit tx: Tx, new: Prices) {
  tx.execute("delete from {access.price_list(farmer)}")
  tx.insert(access.price_list(farmer), PricesRow.of(new))
}

// ## Stays

data StayRow is Row { id: StayId, guest: Text, booking_fee: Price? }

data NightRow is Row {
  stay_id: StayId,
  date: Date,
  pitch_number: PitchNumber,
  party: AsText<Party>,
  usual_party: AsText<Party>,
  rates: AsText<Rates>,
}

fn NightRow.of(stay_id: StayId, night: Night) -> NightRow {
  NightRow {
    stay_id,
    date: Date.from_day_number(night.date),
    pitch_number: night.pitch,
    party: AsText(night.party),
    usual_party: AsText(night.usual_party),
    rates: AsText(night.rates),
  }
}

fn NightRow.night(self) -> Night {
  Night {
    date: @date.day_number(),
    pitch: @pitch_number,
    party: @party.value,
    usual_party: @usual_party.value,
    rates: @rates.value,
  }
}

fn StayRow.stay(self, nights: [NightRow]) -> Stay {
  // allow(slow-guard): Rows come from outside the program, so their dates should be checked.
  Stay { guest: @guest, booking_fee: @booking_fee, nights: nights.map(NightRow.night) }
}

// Fails with 404 if there's no such stay. This is quicker than `load_stays` with one id.
pub fn load_stay(farmer: Farmer, edit tx: Tx, id: StayId) -> Stay {
  found = error.found(tx.find<StayRow>(access.stays(farmer), id))
  nights =
    tx.all<NightRow>("select * from {access.nights(farmer)} where stay_id = {id} order by date")
  found.stay(nights)
}

// The stays with these ids, in the same order. There may be thousands, so they're read together.
pub fn load_stays(farmer: Farmer, edit tx: Tx, ids: [StayId]) -> List<StayWithId> {
  rows = tx.all<StayRow>("select * from {access.stays(farmer)} where id = any({ids})")
  var stays = Map.of(rows, found => (found.id, (copy found, List<NightRow>())))
  for night in tx.all<NightRow>(
    "select * from {access.nights(farmer)} where stay_id = any({ids}) order by date"
  ) {
    edit stay = stays.get(night.stay_id) else panic("a night has a stay")
    stay.1.push(night)
  }

  ids.map(id => {
    (found, nights) = error.found(stays.get(id))
    StayWithId { id, stay: found.stay(nights) }
  })
}

pub fn add_stay(farmer: Farmer, edit tx: Tx, take stay: Stay) -> StayWithId {
  id = row.required(tx.execute_one<StayId>("""
    insert into {access.stays(farmer)} (guest, booking_fee)
    values ({stay.guest}, {stay.booking_fee}) returning id
    """))
  added = StayWithId { id, stay }
  add_nights(farmer, edit tx, [added])
  added
}

pub fn save_stay(farmer: Farmer, edit tx: Tx, id: StayId, take stay: Stay) -> StayWithId {
  tx.must_change("""
    update {access.stays(farmer)} set guest = {stay.guest}, booking_fee = {stay.booking_fee}
    where id = {id}
    """)
  saved = StayWithId { id, stay }
  save_nights(farmer, edit tx, [saved])
  saved
}

// Saves only the nights. All of the old ones go first, as a stay may have taken another's pitch.
pub fn save_nights(farmer: Farmer, edit tx: Tx, stays: [StayWithId]) {
  ids = stays.map(each => each.id)
  tx.execute("delete from {access.nights(farmer)} where stay_id = any({ids})")
  add_nights(farmer, edit tx, stays)
}

fn add_nights(farmer: Farmer, edit tx: Tx, stays: [StayWithId]) {
  rows = stays.flat_map(each => each.stay.nights.map(night => NightRow.of(each.id, night)))
  _ = tx.insert_all(access.nights(farmer), rows)
}

// Its nights go with it.
pub fn delete_stay(farmer: Farmer, edit tx: Tx, id: StayId) {
  tx.must_change("delete from {access.stays(farmer)} where id = {id}")
}

// A cancelled stay has no dates.
pub data StaySummary is Json, Row { id: StayId, guest: Text, arrival: Date?, departure: Date? }

// The stays whose guest's name contains `name`, however it was typed, the latest booking first.
pub fn find_stays(
  farmer: Farmer,
  edit tx: Tx,
  name: Str,
  wanted: db.PageRequest,
) -> db.Page<StaySummary> {
  nights = access.nights(farmer)
  pattern = "%{db.escape_like(unicode.trim(name))}%"
  (guest, typed) = (names.search_key("stay.guest"), names.search_key("{pattern}"))
  rows: sql.Rows<StaySummary> = """
    select stay.id, stay.guest,
      (select min(night.date) from {nights} where night.stay_id = stay.id) as arrival,
      (select max(night.date) + 1 from {nights} where night.stay_id = stay.id) as departure
    from {access.stays(farmer)} where {guest} ilike {typed}
    """
  tx.page<StaySummary>(rows, "id desc", wanted)
}

// ## Closures

pub data SavedClosure is Json, Row {
  id: ClosureId,
  pitch: PitchNumber,
  first: Date,
  last: Date,
  reason: Text?,
}

pub fn add_closure(farmer: Farmer, edit tx: Tx, new: Closure, reason: Str?) -> SavedClosure {
  (first, last) = (Date.from_day_number(new.first), Date.from_day_number(new.last))
  row.required(tx.execute_one<SavedClosure>("""
    insert into {access.closures(farmer)} (pitch, first, last, reason)
    values ({new.pitch}, {first}, {last}, {reason}) returning *
    """))
}

// Returns what it was, or fails with 404 if there's no such closure.
pub fn delete_closure(farmer: Farmer, edit tx: Tx, id: ClosureId) -> SavedClosure {
  error.found(
    tx.execute_one<SavedClosure>(
      "delete from {access.closures(farmer)} where id = {id} returning *"
    )
  )
}

// Those that cover this date's night or a later one.
pub fn closures_from(farmer: Farmer, edit tx: Tx, date: Date) -> List<SavedClosure> {
  tx.all<SavedClosure>(
    "select * from {access.closures(farmer)} where last >= {date} order by first, id"
  )
}

pub fn closures_on(farmer: Farmer, edit tx: Tx, date: Date) -> List<SavedClosure> {
  tx.all<SavedClosure>("""
    select * from {access.closures(farmer)} where first <= {date} and last >= {date}
    order by pitch, id
    """)
}

// The stays that have a closure's pitch on one of its nights, lowest id first.
pub fn stays_in_the_way(farmer: Farmer, edit tx: Tx, closure: Closure) -> List<StayId> {
  (first, last) = (Date.from_day_number(closure.first), Date.from_day_number(closure.last))
  tx.all<StayId>("""
    select distinct stay_id from {access.nights(farmer)}
    where pitch_number = {closure.pitch} and date between {first} and {last} order by stay_id
    """)
}

// The stays that change pitch after today, on one of a closure's dates or the day after its last,
// lowest id first. Those are the ones that have several pitches, from the night before the first
// such date to the last.
pub fn stays_due_to_move(
  farmer: Farmer,
  edit tx: Tx,
  closure: SavedClosure,
  today: DayNumber,
) -> List<StayId> {
  tx.all<StayId>("""
    select stay_id from {access.nights(farmer)}
    where date between {closure.first}::date - 1 and {closure.last}::date + 1
      and date >= {Date.from_day_number(today)}
    group by stay_id having min(pitch_number) <> max(pitch_number) order by stay_id
    """)
}

// ## Who is where

// The stays that change pitch after today.
pub fn stays_with_a_move(farmer: Farmer, edit tx: Tx, today: DayNumber) -> List<StayId> {
  tx.all<StayId>("""
    select stay_id from {access.nights(farmer)} where date >= {Date.from_day_number(today)}
    group by stay_id having min(pitch_number) <> max(pitch_number)
    """)
}

data PitchNight is Row { pitch_number: PitchNumber, date: Date }

fn PitchNight.spot(self) -> Spot { (@pitch_number, @date.day_number()) }

// The campsite on these dates, without the stays that are being changed.
pub fn site(
  farmer: Farmer,
  edit tx: Tx,
  dates: Dates,
  today: DayNumber,
  without: [StayId],
) -> Site {
  site_between(farmer, edit tx, dates.arrival, dates.departure - 1, today, without)
}

// The campsite on all the nights of these stays, with them on it.
pub fn site_around(farmer: Farmer, edit tx: Tx, stays: [StayWithId], today: DayNumber) -> Site {
  dates = stays.flat_map(each => each.stay.nights.map(night => night.date))
  site_between(farmer, edit tx, dates.min() else today, dates.max() else today, today, without: [])
}

fn site_between(
  farmer: Farmer,
  edit tx: Tx,
  first_night: DayNumber,
  last_night: DayNumber,
  today: DayNumber,
  without: [StayId],
) -> Site {
  (first, last) = (Date.from_day_number(first_night), Date.from_day_number(last_night))
  taken = tx.all<PitchNight>("""
    select pitch_number, date from {access.nights(farmer)}
    where date between {first} and {last} and stay_id <> all({without})
    """)
  closed = tx.all<PitchNight>("""
    select distinct pitch as pitch_number, first + n as date
    from {access.closures(farmer)},
      generate_series(greatest(first, {first}) - first, least(last, {last}) - first) as n
    where last >= {first} and first <= {last}
    """)
  Site {
    today,
    pitches: pitches(farmer, edit tx),
    taken: Set.of(taken.map(PitchNight.spot)),
    closed: Set.of(closed.map(PitchNight.spot)),
  }
}

pub data Occupant is Row {
  date: Date,
  stay: StayId,
  guest: Text,
  pitch: PitchNumber,
  party: AsText<Party>,
}

// Who is on each pitch on the night before a day, and on the night after it.
pub fn occupants_around(farmer: Farmer, edit tx: Tx, date: Date) -> List<Occupant> {
  tx.all<Occupant>("""
    select night.date, stay.id as stay, stay.guest, night.pitch_number as pitch, night.party
    from {access.nights(farmer)} join {access.stays(farmer)} on stay.id = night.stay_id
    where night.date in ({date}::date - 1, {date}) order by night.pitch_number
    """)
}

// The different parties that are booked on a pitch, tonight or later.
pub fn parties_to_come(
  farmer: Farmer,
  edit tx: Tx,
  pitch: PitchNumber,
  today: DayNumber,
) -> List<Party> {
  parties = tx.all<AsText<Party>>("""
    select distinct party from {access.nights(farmer)}
    where pitch_number = {pitch} and date >= {Date.from_day_number(today)}
    """)
  parties.map(party => party.value)
}
