// Reads the terms from JSON, and the bookings and payments from CSV.
import csv
import json
import ./bookings { Booking }
import ./ledger { Terms }
import ./payments { Payment }

// An unknown field is refused, since a misspelled term would otherwise be left at its default.
pub fn read_terms(source: [u8]) -> Terms { json.decode_strict<Terms>(source) }

// Columns are found by name, and any others are ignored.
pub fn read_bookings(source: Str) -> List<Booking> { csv.decode<Booking>(source, ',') }

pub fn read_payments(source: Str) -> List<Payment> { csv.decode<Payment>(source, ',') }
