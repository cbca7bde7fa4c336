// An offer at a rate, as the page shows it before it's taken.
import ./advance { MonthlyRate, Offer }
import ./sale { Centavos }

// `missing` is how far it falls short of what was asked for.
pub data Quote { offer: Offer, rate: MonthlyRate, missing: Centavos = 0 }

// A quote can outlast midnight, if the same money would still arrive on the same day.
pub fn Quote.is_same_as(self, other: Quote) -> Bool {
  @offer.installments == other.offer.installments
    and @offer.arrives_on == other.offer.arrives_on
    and @rate == other.rate
    and @missing == other.missing
}
