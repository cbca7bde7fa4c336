// The advances that several page tests share. The furniture shop takes each of them on Friday,
// January 8, 2027, at 2% a month.
import test_tabs { BrowserTab }
import time { Date }
import ./by_hand { on }
import ./driving { ask_for, take_from }

// The shop needs R$ 100,000 by January 20 to meet its payroll.
pub fn take_payroll(tab: BrowserTab) {
  ask_for(tab, "100,000", "2027-01-20")
  take_from(tab, "need")
}

// This is how the list of advances shows it, when it's paid at once and when it's paid on the day.
pub const payroll_row = "Jan 8, 2027 | Jan 11, 2027 | 2.00% | 306 | R$ 376.45 | R$ 40,301.82 | Undo"

pub const on_the_day_payroll_row =
  "Jan 8, 2027 | Jan 20, 2027 | 2.00% | 301 | R$ 130.79 | R$ 40,253.66 | Undo"

pub data SavedInstallment { receipt: Int, number: Int, sold: Date }

// This is the last of a sofa's five installments in set 1. It brings R$ 790.78 on April 26, 2027.
pub const sofa_installment = SavedInstallment { receipt: 378405, number: 5, sold: on("2026-11-27") }

// Returns one advance that arrives on January 11, as the first version of the page saved it. It's
// written by hand, so that a change to the layout fails the tests that open it.
pub fn old_save(installments: [SavedInstallment]) -> Text {
  (taken_on, arrives_on) = (on("2027-01-08").day_number(), on("2027-01-11").day_number())
  advance = "\{\"taken_on\":{taken_on},\"arrives_on\":{arrives_on},\"rate\":200}"
  holders = installments.map(it => "[[{it.receipt},{it.number},{it.sold.day_number()}],1]")
  `{"by_number":[[1,` + advance + `]],"holders":[` + holders.join(",") + `],"last_number":1}`
}

// Saves the advances of one of the shop's sets, as another tab would.
pub fn store_advances(tab: BrowserTab, set_number: Int, advances: Str) {
  set = "[\"furniture\",{set_number}]"
  tab.store(:local, "advances", `{"advances":[[` + set + "," + advances + "]]}")
}
