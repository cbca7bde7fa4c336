import test_tabs { open_tab }
import ./driving { shown }

// If one of these sentences changes, rules/terms.stet has to change with it.
test "the small print has the terms that the claims quote" with test_tabs {
  print = shown(open_tab("/"), ".small-print p").join(" ")
  for sentence in [
    "Pix is due on the day of the sale, debit a day later and a boleto two days later.",
    "Credit installments are due every 30 days.",
    "Whatever is due on a weekend or a national bank holiday lands on the next business day.",
    "The shop opened on January 1, 2026,",
    "A refund cancels the installments that haven't been paid.",
    "Past deposits stay as they were, and the shop returns that part from its own account.",
    "it arrives on the next business day.",
    "With “Pay it on the day I need it”, it arrives on the “Needed by” date instead,",
    "or on the last business day before if the banks are closed then.",
    "Each installment costs its amount × the monthly rate × the days it comes early ÷ 30.",
    "Those days are counted from the arrival.",
    "Each installment taken lands when its advance arrives, less its cost,",
    "If a sale is refunded before the day an advance arrives, its installments leave that advance",
    "An advance can be undone before the day it arrives.",
  ] {
    expect print.contains(sentence)
  }
}
