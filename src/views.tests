// Writes out what the model says that everyone is shown, as the server would send it. It's exact,
// byte for byte, apart from a deadline's minutes and seconds.
import json
import ./model { Departure, Landing, Model, Party, Place, captains, hosts }
import ./scenes { march }

// These are in the order of `Town.lists`.
pub fn expected_lists(model: Model) -> List<Text> {
  by_day = model.departures.sorted_by(departure => (departure.day, departure.id))
  near = by_day.filter(departure => model.shortfall(departure) is some((needed, _)) and needed <= 2)
  hosts.map(name => "\{\"items\":[{parties_of(model, name)}]}")
    + captains.map(name => "\{\"items\":[{departures_of(model, name, by_day)}]}")
    + captains.map(name => "\{\"items\":[{departures_of(model, name, near)}]}")
    + ["\{\"items\":[{model.landings.map(landing => landing_view(landing)).join(",")}]}"]
    + ["\{\"items\":[{accounts_of(model)}]}"]
}

fn accounts_of(model: Model) -> Text {
  views = List.filled_by(model.accounts.size, at => {
    account = model.accounts[at]
    "\{\"id\":{at + 1},\"name\":\"{account.name}\",\"role\":\"{account.role}\"}"
  })

  views.join(",")
}

fn landing_view(landing: Landing) -> Text {
  "\{\"id\":{landing.id},\"name\":{json.quote(landing.name)}}"
}

fn parties_of(model: Model, host: Str) -> Text {
  model.parties.filter(party => party.host == host).map(party => party_view(model, party)).join(",")
}

fn departures_of(model: Model, captain: Str, departures: [Departure]) -> Text {
  own = departures.filter(departure => departure.captain == captain)
  own.map(departure => departure_view(model, departure)).join(",")
}

fn party_view(model: Model, party: Party) -> Text {
  var status = model.status_without_place(party)
  var berth: Text = "null"
  if model.departure_of(party.id) is some(trip) and trip.place_of(party.id) is some(place) {
    status = place.status()
    berth = "\{\"party_id\":{party.id},\"departure_id\":{trip.id},\"captain\":\"{trip.captain}\","
      + "{route_fields(trip)},{answer_fields(place)}}"
  }

  "\{\"id\":{party.id},{party_fields(party)},\"status\":\"{status}\",\"place\":{berth}}"
}

fn departure_view(model: Model, departure: Departure) -> Text {
  passengers = departure.places.sorted_by(place => place.party.id).map(place => {
    "\{\"id\":{place.party.id},\"departure_id\":{departure.id},\"name\":\"guests\","
      + "\"host\":\"{place.party.host}\",\"people\":{place.party.people},{answer_fields(place)}}"
  })

  shortfall = model.shortfall(departure).map(((needed, ready)) => {
    "\{\"people_needed\":{needed},\"people_ready\":{ready},"
      + "\"price_per_person\":{pounds(departure.price.ceil_div(needed + ready))}}"
  })

  "\{\"id\":{departure.id},{departure_fields(departure)},\"status\":\"{model.status_of(departure)}\","
    + "\"parties\":[{passengers.join(",")}],\"shortfall\":{shortfall else "null"}}"
}

pub fn party_fields(party: Party) -> Text {
  "\"name\":\"guests\",\"people\":{party.people},"
    + "\"free_days\":{json.encode(party.days.map(day => march(day)))},"
    + "\"landing_ids\":{json.encode(party.landing_ids)},\"max_per_person\":{pounds(party.limit)}"
}

fn route_fields(departure: Departure) -> Text {
  "\"landing_id\":{departure.landing_id},\"day\":\"{march(departure.day)}\","
    + "\"time\":\"09:00:00\",\"nights\":{departure.nights}"
}

pub fn departure_fields(departure: Departure) -> Text {
  "{route_fields(departure)},\"seats\":{departure.seats},\"price\":{pounds(departure.price)},"
    + "\"answer_minutes\":{json.encode(departure.answer_minutes)}"
}

fn answer_fields(place: Place) -> Text {
  "\"status\":\"{place.status()}\",\"fare\":{pounds(place.fare)},"
    + "\"confirmed_fare\":{place.agreed.map(fare => pounds(fare)) else "null"},"
    + "\"answer_by\":{place.answer_by.map(time => quoted_time(time)) else "null"}"
}

fn quoted_time(minutes: Int) -> Text {
  (hour, minute) = (minutes / 60 % 24, minutes % 60)
  "\"{march(minutes / 1440)}T{hour.zero_pad(2)}:{minute.zero_pad(2)}:00+02:00\""
}

pub fn pounds(piastres: Int) -> Text { "{piastres / 100}.{(piastres % 100).zero_pad(2)}" }
