// Stays, price differences and refusals, as a client sees them.
import error
import json { Json }
import time { Date }
import server/http
import /src/access { StayId }
import /src/core/bill { Item }
import /src/core/money { Pounds, Rates }
import /src/core/party { Party }
import /src/core/pitch { PitchNumber }
import /src/core/refusal { Refusal }
import /src/core/stay { Night, Stay }
import /src/core/wishes { max_nights }
import /src/stay_ids { StayWithId, without_ids }

pub data NightView { date: Date, pitch: PitchNumber, party: Party, rates: Rates }

fn NightView.of(night: Night) -> NightView {
  Night { date, pitch, party, rates, .. } = night
  NightView { date: Date.from_day_number(date), pitch, party, rates }
}

pub data StayView is Json {
  id: StayId,
  guest: Text,
  arrival: Date?,
  departure: Date?,
  booking_fee: Pounds,
  total: Pounds,
  nights: List<NightView>,
}

pub fn StayView.of(shown: StayWithId) -> StayView {
  StayWithId { id, stay } = shown
  StayView {
    id,
    guest: stay.guest,
    arrival: stay.arrival().map(day => Date.from_day_number(day)),
    departure: stay.departure().map(day => Date.from_day_number(day)),
    booking_fee: stay.booking_fee else 0,
    total: bill.total(stay),
    nights: stay.nights.map(NightView.of),
  }
}

pub data LineView { date: Date, item: Item, quantity: Int, rate: Pounds, amount: Pounds }

fn LineView.of(line: bill.Line) -> LineView {
  bill.Line { date, item, quantity, rate } = line
  LineView { date: Date.from_day_number(date), item, quantity, rate, amount: line.amount() }
}

pub data DifferenceView { lines: List<LineView>, booking_fee: Pounds, total: Pounds }

fn DifferenceView.of(difference: bill.Difference) -> DifferenceView {
  DifferenceView {
    lines: difference.lines.map(LineView.of),
    booking_fee: difference.booking_fee,
    total: difference.total(),
  }
}

pub data PitchChange { date: Date, from: PitchNumber, to: PitchNumber }

fn pitch_changes(before: [Stay], after: [Stay]) -> List<PitchChange> {
  after.flat_map(stay => stay.nights).filter_map(night => {
    from = try before.filter_map(stay => stay.night_on(night.date)?.pitch).first()
    if from == night.pitch { return none }
    PitchChange { date: Date.from_day_number(night.date), from, to: night.pitch }
  })
}

pub data Moved { stay: StayId, guest: Text, pitch_changes: List<PitchChange> }

pub fn Moved.of(before: StayWithId, after: Stay) -> Moved {
  Moved {
    stay: before.id,
    guest: after.guest,
    pitch_changes: pitch_changes([before.stay], [after]),
  }
}

// The reply to every booking and change.
pub data Outcome is Json {
  stays: List<StayView>,
  difference: DifferenceView,
  pitch_changes: List<PitchChange>,
  moved: List<Moved>,
}

// The request turned its own stays from `before` into `after`, so those are left out of `moved`.
pub fn Outcome.of(
  before: [Stay],
  after: [StayWithId],
  difference: bill.Difference,
  moved: [Moved],
) -> Outcome {
  Outcome {
    stays: after.map(StayView.of),
    difference: DifferenceView.of(difference),
    pitch_changes: pitch_changes(before, without_ids(after)),
    moved: moved.filter(other => after.all(own => own.id != other.stay)),
  }
}

pub fn refuse(refusal: Refusal) -> error.Error {
  match refusal {
    :cancelled => error.conflict("That stay has been cancelled.", code: "cancelled")
    :no_nights => error.bad_request("The departure has to be after the arrival.", code: "no_nights")
    :too_many_nights =>
      error.bad_request("A stay can have {max_nights} nights at most.", code: "too_many_nights")
    :nights_outside_stay => error.bad_request(
      "Each of some_nights has to run from a first to a last night of the stay.",
      code: "nights_outside_stay",
    )
    :not_in_the_middle => error.bad_request(
      "The party has to leave after its first night, and then return for its last.",
      code: "not_in_the_middle",
    )
    :not_back_to_back => error.conflict(
      "One stay has to begin on the day that the other ends.",
      code: "not_back_to_back",
    )
    :different_guests =>
      error.conflict("Those stays are in different names.", code: "different_guests")
    :nothing_to_cancel => error.conflict(
      "Every night of that stay has been slept. If the party never came, void it.",
      code: "all_slept",
    )
    :no_night_for_party => error.conflict(
      "Every night would have been slept, so party can't change any. Name them in some_nights.",
      code: "all_slept",
    )
    :no_pitch(night) => {
      Date { year, month, day } = Date.from_day_number(night)
      error.conflict(
        "No suitable pitch is free on the night of {day}/{month}/{year}.",
        code: "no_pitch",
      )
    }
    :chosen_pitch_unavailable =>
      error.conflict("That pitch can't serve the whole stay.", code: "chosen_pitch_unavailable")
    :closure_in_the_past =>
      error.bad_request("A closure can't begin before today.", code: "in_the_past")
    :closure_has_no_nights =>
      error.bad_request("The last night can't be before the first.", code: "no_nights")
    :closure_too_long =>
      error.bad_request("A closure can have {max_nights} nights at most.", code: "too_many_nights")
  }
}

// An error's own message is logged, so a guest's name goes in a sentence that only the client sees.
pub fn no_pitch_for(guest: Str, night: Date) -> error.Error {
  error.with_sentence(
    refuse(:no_pitch(night.day_number())),
    `No other suitable pitch is free for {guest} on the night of {night}.`,
    // The name is filled in last, as it may have braces of its own.
    [("night", "{night.day}/{night.month}/{night.year}"), ("guest", guest)],
  )
}

// Replies as for any error, but with its sentence in place of its message.
pub fn error_with_sentence(_: http.Request, e: error.Error) -> http.Response {
  (sentence, values) = e.sentence() else fail e
  var message = copy sentence
  for (name, value) in values { message = message.replace("\{{name}}", value) }
  http.json(e.status, json.object().put("error", message).put("code", e.client_code()).finish())
}
