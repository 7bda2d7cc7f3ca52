// Each wind has a numbered series of flights, and a flight is the same puzzle for everyone.
import json { Json }
import ./setter { Wind }

pub const last_number = 9999

pub type FlightNumber = Int where 1 <= it <= last_number

pub data FlightId { wind: Wind = :zephyr, number: FlightNumber = 1 }
FlightId is Json

// Reads the two parts of a link such as "?wind=gale&flight=12".
pub fn FlightId.parse(wind: Str, number: Str) -> FlightId? {
  FlightId { wind: try Wind.from_name(wind), number: try FlightNumber.of(try number.to_int()) }
}

// Returns none past either end of the series.
pub fn FlightId.step(self, change: Int) -> FlightId? {
  FlightId { ..self, number: try FlightNumber.of(@number + change) }
}

expect FlightId.parse("gale", "12") == FlightId { wind: :gale, number: 12 }
expect FlightId.parse("storm", "12") is none and FlightId.parse("gale", "0") is none
expect FlightId {}.step(-1) is none and FlightId {}.step(1) == FlightId { number: 2 }
