// The two files that a clerk writes: an account file for `post`, and an advice file for `remit`.
import io
import json { Json }
import ./inputs { Advice, Invoice, Payment }
import ./terms { Terms }

// Only a new ledger needs the terms.
pub data AccountFile is Json {
  terms: Terms? = none,
  invoices: List<Invoice> = [],
  payments: List<Payment> = [],
}

// A file isn't what it should be.
pub data BadFile { message: Text }

pub fn read_account(path: Path) -> AccountFile {
  read_input<AccountFile, AccountAmounts>(path, "account")
}

pub fn read_advice(path: Path) -> List<Advice> {
  read_input<List<Advice>, List<AdviceAmounts>>(path, "advice")
}

// Decoding takes 1.470 for 1.47, but that's how much of Europe writes 1,470. So the file is decoded
// again as `Amounts`, which keeps each amount as it was written, and skips every other field.
fn read_input<T: Json + Owned, Amounts: Json + Owned>(path: Path, kind: Str) -> T {
  source = io.read(path)
  {
    input = json.decode_strict<T>(source)
    _ = json.decode<Amounts>(source)
    input
  } catch json.Error(e) {
    fail BadFile { message: "the {kind} file is invalid: {e}" }
  }
}

// These have to list every amount in `AccountFile`, and in the types of inputs.stet and terms.stet.
data AccountAmounts is Json {
  terms: TermsAmounts? = none,
  invoices: List<InvoiceAmounts> = [],
  payments: List<PaymentAmounts> = [],
}

data AdviceAmounts is Json { pays: List<LineAmounts> }

data TermsAmounts {
  late_fee: LateFeeAmounts = LateFeeAmounts {},
  return_fee: WrittenAmount = absent,
}

data LateFeeAmounts { flat: WrittenAmount = absent }
data InvoiceAmounts { amount: WrittenAmount }
data PaymentAmounts { amount: WrittenAmount, pays: List<LineAmounts> = [] }
data LineAmounts { amount: WrittenAmount = absent }

type WrittenAmount = json.RawJson
  where places(it.text()) <= 2, "must have at most 2 digits after the point"

// Stands for an amount that's left out.
const absent: json.RawJson = json.encode_raw(0)

const digits = ascii_set("0123456789")

// How many digits follow the point of a JSON number, in quotes or not.
fn places(written: Str) -> Int {
  number = json.unquote(written) else written
  (number.cut('.').1 else "").skip(0, digits)
}
