// Reads the terms from JSON, and the bookings and payments from CSV.
import csv
import json { Json }
import ./bookings { Booking }
import ./ledger { Terms }
import ./payments { Payment }

// A null list mustn't turn off the check of publishers. Terms can't refuse it by this option, since
// their `channels` may be null.
data OtherPublishers { other_publishers: List<Text>? }

OtherPublishers is Json { null_is_none = false }

// An unknown field is refused, since a misspelled term would otherwise be left at its default.
pub fn read_terms(source: [u8]) -> Terms {
  terms = json.decode_strict<Terms>(source)
  _ = json.decode<OtherPublishers>(source)
  terms
}

// Columns are found by name, and any others are ignored.
pub fn read_bookings(source: Str) -> List<Booking> { csv.decode<Booking>(source, ',') }

pub fn read_payments(source: Str) -> List<Payment> { csv.decode<Payment>(source, ',') }
