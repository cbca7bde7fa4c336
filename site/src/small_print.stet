// The assumptions behind the figures.

pub view SmallPrint() {
  <footer class="small-print">
    <div>
      <h2>"When money lands"</h2>
      <p>
        "Pix is due on the day of the sale, debit a day later and a boleto two days later. "
        "Credit installments are due every 30 days. Whatever is due on a weekend or a national "
        "bank holiday lands on the next business day. The shop opened on January 1, 2026, so its "
        "first deposits were small. A deposit includes sales from before the calendar begins."
      </p>
    </div>
    <div>
      <h2>"Refunds"</h2>
      <p>
        "A refund cancels the installments that haven't been paid. Past deposits stay as they "
        "were, and the shop returns that part from its own account. The fee isn't given back. "
        "If a sale is refunded before the day an advance arrives, its installments leave that "
        "advance and cost nothing. From that day they've been paid, so the shop returns their "
        "whole net amount, and the cost isn't given back either."
      </p>
    </div>
    <div>
      <h2>"Early payment"</h2>
      <p>
        "Known as " <i lang="pt-BR">"antecipação"</i> ", it arrives on the next business day. "
        "With “Pay it on the day I need it”, it arrives on the “Needed by” date instead, or on "
        "the last business day before if the banks are closed then. "
        "Each installment costs its amount × the monthly rate × the days it comes early ÷ 30. "
        "Those days are counted from the arrival. "
        "Each installment taken lands when its advance arrives, less its cost, which a later "
        "change of rate doesn't alter. An advance can be undone before the day it arrives. "
        "Advances are saved only in this browser, and no real money moves. "
        "The shops, receipts and rates here are all invented."
      </p>
    </div>
  </footer>
}
