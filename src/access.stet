// Who is calling, and which rows they may reach. The farmer is the only caller, and a statement
// takes each table from a function here, so a route that lets anyone else in can't reach one.

import keys
import sql
import server/auth
import server/http { Staff }
import server/row_ids { Id }
import server/tables

pub type Farmer = Staff<Text>
pub const farmer_role = 1

pub fn sign_in(request: http.SignInRequest, token: keys.Key) -> auth.SignIn<Text> {
  proof = auth.verify_key("FARMER_TOKEN", request.bearer(), token) catch e {
    return auth.key_unavailable(e)
  }

  auth.by_proof(proof, farmer_role)
}

pub type Pitches {}
Pitches is tables.Shared { name = "pitch" }

pub fn pitches(farmer: Farmer) -> sql.Writable<Pitches, sql.Everyone> {
  Pitches.whole().for_staff(farmer)
}

pub type PriceList {}
PriceList is tables.Shared { name = "price_list" }

pub fn price_list(farmer: Farmer) -> sql.Writable<PriceList, sql.Everyone> {
  PriceList.whole().for_staff(farmer)
}

pub type Stays {}
Stays is tables.Shared { name = "stay" }

pub Stays is row_ids.Table {
  Key = Int
  fn column() -> row_ids.Column { Stays.whole().ids_in("id") }
}

pub type StayId = Id<Stays>

pub fn stays(farmer: Farmer) -> sql.Writable<Stays, sql.Everyone> {
  Stays.whole().for_staff(farmer)
}

pub type Nights {}
Nights is tables.Shared { name = "night" }

pub fn nights(farmer: Farmer) -> sql.Writable<Nights, sql.Everyone> {
  Nights.whole().for_staff(farmer)
}

pub type Closures {}
Closures is tables.Shared { name = "closure" }

pub Closures is row_ids.Table {
  Key = Int
  fn column() -> row_ids.Column { Closures.whole().ids_in("id") }
}

pub type ClosureId = Id<Closures>

pub fn closures(farmer: Farmer) -> sql.Writable<Closures, sql.Everyone> {
  Closures.whole().for_staff(farmer)
}
