// A numbered amendment: its terms, and who has signed it.
import json { Json }
import sql { Row }
import ./deal { Side }
import ./defect { Line, Lines }

pub type Usd = Decimal(2)
pub type Amount = Usd where 0 < it <= 100_000_000

pub table Remedy | is_money: Bool {
  repair         | false
  credit         | true
  holdback       | true
  waive          | false
}

pub Remedy is Json

// What a repair is to cost the seller if it's left unfinished.
pub data Fallback { remedy: Remedy, amount: Amount }
  where remedy.is_money, "must be a credit or a holdback"

pub Fallback is Json

// What's to be done about some lines. `amount` is for all of them together.
pub data Term { remedy: Remedy, lines: Lines, amount: Amount? = none, fallback: Fallback? = none }
  where not lines.is_empty(), "needs a line",
    remedy.is_money or lines.size == 1, "only a credit or a holdback can have several lines",
    remedy.is_money == (amount is not none),
    "only a credit or a holdback has an amount, and needs one",
    fallback is none or remedy is :repair, "only a repair can have a fallback"

pub Term is Json { is_saved = true }

pub type Terms = List<Term>
  where 1 <= it.size <= defect.max_lines and names_each_line_once(it),
    "must have at least one term, and no line in two of them"

fn names_each_line_once(terms: [Term]) -> Bool {
  every line in 1..=defect.max_lines { terms.count(term => term.lines.has(line)) <= 1 }
}

pub data Signature is Json { account_id: Int, at: Moment }

// Only an amendment that's `offered` can still change.
pub type Status = offered | agreed | countered | declined | withdrawn
pub Status is Json
pub Status is Row

pub data Amendment {
  number: Int,
  offered_by: Side,
  terms: Terms,
  status: Status,
  buyer_signature: Signature?,
  seller_signature: Signature?,
  declined_by: Int?,  // It's also none if the offer was declined before this was kept.

  // How many walkthroughs were on file when it was agreed. They don't count for its terms, and
  // times can't tell which those are, since a clock may be set back. It's 0 if an older build took
  // the signature, as every walkthrough counted then.
  earlier_walkthroughs: Size = 0,
}
  where (status is :agreed) == (buyer_signature is not none and seller_signature is not none),
    declined_by is none or status is :declined

pub Amendment is Json {
  writes_null = true
  skip earlier_walkthroughs
}

pub fn Amendment.is_signed_by_both(self) -> Bool {
  @buyer_signature is not none and @seller_signature is not none
}

// Whether this account signed for the side that made the offer.
pub fn Amendment.is_offer_of(self, account_id: Int) -> Bool {
  signature = if @offered_by is :buyer { @buyer_signature } else { @seller_signature }
  signature?.account_id == account_id
}

// An offer is signed by the side that makes it.
pub fn offer(number: Int, side: Side, take terms: Terms, signature: Signature) -> Amendment {
  Amendment {
    number,
    offered_by: side,
    terms,
    status: :offered,
    buyer_signature: if side is :buyer { signature } else { none },
    seller_signature: if side is :seller { signature } else { none },
    declined_by: none,
  }
}

// Returns the offer with the other side's signature added.
pub fn Amendment.countersigned(
  self,
  signature: Signature,
  earlier_walkthroughs: Size,
) -> Amendment {
  Amendment {
    ..copy self,
    status: :agreed,
    buyer_signature: if @offered_by is :buyer { @buyer_signature } else { signature },
    seller_signature: if @offered_by is :seller { @seller_signature } else { signature },
    declined_by: none,
    earlier_walkthroughs,
  }
}

pub fn names(terms: [Term], line: Line) -> Bool { terms.any(term => term.lines.has(line)) }

// Whether `terms` name any of the lines of an earlier term.
pub fn touches(terms: [Term], earlier: Term) -> Bool {
  earlier.lines.any(line => names(terms, line))
}
