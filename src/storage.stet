// Reads the core's values from their tables, and writes them back.
import error
import json { AsText, Json }
import sql { Row }
import time { Date }
import unicode
import server/db { Tx }
import server/row
import ./access { Farmer, StayId }
import ./calendar
import ./core/money { Price, Prices, Rates }
import ./core/party { Party }
import ./core/pitch { Pitch, PitchNumber }
import ./core/placement { Site }
import ./core/stay { Night, Stay }
import ./core/wishes { Dates }

// ## Pitches and prices

pub fn pitches(farmer: Farmer, edit tx: Tx) -> List<Pitch> {
  tx.all<Pitch>("select * from {access.pitches(farmer)} order by number")
}

pub fn save_pitch(farmer: Farmer, edit tx: Tx, pitch: Pitch) {
  room = pitch.room
  tx.execute("""
    insert into {access.pitches(farmer)} (number, people, vehicles, dogs, hookups)
    values ({pitch.number}, {room.people}, {room.vehicles}, {room.dogs}, {room.hookups})
    on conflict (number) do update set people = excluded.people, vehicles = excluded.vehicles,
      dogs = excluded.dogs, hookups = excluded.hookups
    """)
}

// Returns none until the farmer has set them.
pub fn prices(farmer: Farmer, edit tx: Tx) -> Prices? {
  tx.one<Prices>("select * from {access.price_list(farmer)}")
}

pub fn save_prices(farmer: Farmer, edit tx: Tx, new: Prices) {
  tx.execute("delete from {access.price_list(farmer)}")
  tx.insert(access.price_list(farmer), new)
}

// ## Stays

data StayRow is Row { id: StayId, guest: Text, booking_fee: Price? }

data NightRow is Row {
  stay_id: StayId,
  date: Date,
  pitch_number: PitchNumber,
  party: AsText<Party>,
  usual_party: AsText<Party>,
  rates: AsText<Rates>,
}

fn NightRow.of(stay_id: StayId, night: Night) -> NightRow {
  NightRow {
    stay_id,
    date: Date.from_day_number(night.date),
    pitch_number: night.pitch,
    party: AsText(night.party),
    usual_party: AsText(night.usual_party),
    rates: AsText(night.rates),
  }
}

fn NightRow.night(self) -> Night {
  Night {
    date: @date.day_number(),
    pitch: @pitch_number,
    party: @party.value,
    usual_party: @usual_party.value,
    rates: @rates.value,
  }
}

// Fails with 404 if there's no such stay.
pub fn load_stay(farmer: Farmer, edit tx: Tx, id: StayId) -> Stay {
  found = error.found(tx.find<StayRow>(access.stays(farmer), id))
  nights =
    tx.all<NightRow>("select * from {access.nights(farmer)} where stay_id = {id} order by date")

  // allow(slow-guard): Rows come from outside the program, so their dates should be checked.
  Stay { guest: found.guest, booking_fee: found.booking_fee, nights: nights.map(NightRow.night) }
}

pub fn add_stay(farmer: Farmer, edit tx: Tx, stay: Stay) -> StayId {
  id = row.required(tx.execute_one<StayId>("""
    insert into {access.stays(farmer)} (guest, booking_fee)
    values ({stay.guest}, {stay.booking_fee}) returning id
    """))
  add_nights(farmer, edit tx, id, stay.nights)
  id
}

pub fn save_stay(farmer: Farmer, edit tx: Tx, id: StayId, stay: Stay) {
  tx.must_change("""
    update {access.stays(farmer)} set guest = {stay.guest}, booking_fee = {stay.booking_fee}
    where id = {id}
    """)
  tx.execute("delete from {access.nights(farmer)} where stay_id = {id}")
  add_nights(farmer, edit tx, id, stay.nights)
}

// Its nights go with it.
pub fn delete_stay(farmer: Farmer, edit tx: Tx, id: StayId) {
  tx.must_change("delete from {access.stays(farmer)} where id = {id}")
}

fn add_nights(farmer: Farmer, edit tx: Tx, id: StayId, nights: [Night]) {
  _ = tx.insert_all(access.nights(farmer), nights.map(night => NightRow.of(id, night)))
}

// A cancelled stay has no dates.
pub data StaySummary is Json, Row { id: StayId, guest: Text, arrival: Date?, departure: Date? }

type Accented {}
type Unaccented {}

// NFD splits accents from their letters, except for a stroke or a missing dot. Normalizing again
// puts back together what wasn't an accent, such as a Korean syllable.
fn unaccented(text: sql.Fragment<Accented>) -> sql.Fragment<Unaccented> {
  accent = "[\u{300}-\u{36f}]"
  """
    translate(normalize(regexp_replace(normalize({text}, nfd), {accent}, '', 'g')),
      'ØøĐđĦħĿŀŁłŦŧı', 'OoDdHhLlLlTti')
    """
}

// The stays whose guest's name contains `name`, ignoring case and accents, the latest booking
// first.
pub fn find_stays(
  farmer: Farmer,
  edit tx: Tx,
  name: Str,
  wanted: db.PageRequest,
) -> db.Page<StaySummary> {
  nights = access.nights(farmer)
  pattern = "%{db.escape_like(unicode.trim(name))}%"
  (guest, typed) = (unaccented("stay.guest"), unaccented("{pattern}"))
  rows: sql.Rows<StaySummary> = """
    select stay.id, stay.guest,
      (select min(night.date) from {nights} where night.stay_id = stay.id) as arrival,
      (select max(night.date) + 1 from {nights} where night.stay_id = stay.id) as departure
    from {access.stays(farmer)} where {guest} ilike {typed}
    """
  tx.page<StaySummary>(rows, "id desc", wanted)
}

// ## Who is where

data Taken is Row { pitch_number: PitchNumber, date: Date }

// The campsite on these dates, without the stays that are being changed.
pub fn site(farmer: Farmer, edit tx: Tx, dates: Dates, without: [StayId]) -> Site {
  taken = tx.all<Taken>("""
    select pitch_number, date from {access.nights(farmer)}
    where date >= {Date.from_day_number(dates.arrival)}
      and date < {Date.from_day_number(dates.departure)}
      and stay_id <> all({without})
    """)
  Site {
    today: calendar.today(),
    pitches: pitches(farmer, edit tx),
    taken: Set.of(taken.map(night => (night.pitch_number, night.date.day_number()))),
  }
}

pub data Occupant is Row {
  date: Date,
  stay: StayId,
  guest: Text,
  pitch: PitchNumber,
  party: AsText<Party>,
}

// Who is on each pitch on the night before a day, and on the night after it.
pub fn occupants_around(farmer: Farmer, edit tx: Tx, date: Date) -> List<Occupant> {
  tx.all<Occupant>("""
    select night.date, stay.id as stay, stay.guest, night.pitch_number as pitch, night.party
    from {access.nights(farmer)} join {access.stays(farmer)} on stay.id = night.stay_id
    where night.date in ({date}::date - 1, {date}) order by night.pitch_number
    """)
}

// The different parties that are booked on a pitch, tonight or later.
pub fn parties_to_come(farmer: Farmer, edit tx: Tx, pitch: PitchNumber) -> List<Party> {
  parties = tx.all<AsText<Party>>("""
    select distinct party from {access.nights(farmer)}
    where pitch_number = {pitch} and date >= {Date.from_day_number(calendar.today())}
    """)
  parties.map(party => party.value)
}
