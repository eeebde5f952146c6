// How the amounts in a clerk's file are written. Decoding takes 1.470 for 1.47, but that's how much
// of Europe writes 1,470. So a file is decoded again as one of these, which have only its amounts.
import json { Json }

pub data AccountFile is Json {
  terms: Terms? = none,
  invoices: List<Line> = [],
  payments: List<Payment> = [],
}

pub data Advice is Json { pays: List<Line> }

data Terms { late_fee: LateFee = LateFee {}, return_fee: Amount = absent }
data LateFee { flat: Amount = absent }
data Payment { amount: Amount, pays: List<Line> = [] }

// An invoice, or a line of a remittance.
data Line { amount: Amount = absent }

type Amount = json.RawJson
  where places(it.text()) <= 2, "must have at most 2 digits after the point"

// Stands for an amount that's left out.
const absent: json.RawJson = json.encode_raw(0)

const digits = ascii_set("0123456789")

// How many digits follow the point of a JSON number, in quotes or not.
fn places(written: Str) -> Int {
  number = json.unquote(written) else written
  (number.cut('.').1 else "").skip(0, digits)
}
