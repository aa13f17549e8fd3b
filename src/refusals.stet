// Why a request doesn't fit the shelf's records.
import time { Date }
import ./measurements { Hertz, Serial }
import ./stock { OrderNumber }

pub type Refusal =
  | other_frequencies(expected: List<Hertz>)
  | measured_differently(Serial, Date)
  | never_measured(Serial)
  | second_spelling(given: Serial, other: Serial)
  | invented(Serial)
  | earlier_day(asked: Date, latest: Date)
  | unknown_driver(Serial)
  | not_paired(Serial)
  | not_waiting(Serial)
  | already_replaced(Serial)
  | on_record(Serial)
  | same_driver(failed: Serial, survivor: Serial)
  | no_ticket(Serial)
  | on_order(Serial, OrderNumber)
  | not_open(Int)

Refusal is Shown {
  fn text(self) -> Text {
    match self {
      :other_frequencies(expected) => {
        columns = expected.map(hertz => hertz.text().without_trailing_zeros()).join(",")
        "this shelf's measurements need the header serial,{columns}"
      }
      :measured_differently(serial, date) => "{serial} was measured on {date}, with other levels"
      :never_measured(serial) => "{serial} is on record as a driver that failed"
      :second_spelling(given, other) =>
        "{given} and {other} differ only in leading zeros, so they may be one driver"
      :invented(serial) =>
        "{serial} looks like a spreadsheet's summary, error or rounded number, and not a serial"
      :earlier_day(asked, latest) => "{asked} is before {latest}, which the shelf has work from"
      :unknown_driver(serial) => "there's no record of {serial}"
      :not_paired(serial) => "{serial} is on the shelf, and not in a pair"
      :not_waiting(serial) => "{serial} has been ticketed, so its record has to stay"
      :already_replaced(serial) => "{serial} has been replaced already"
      :on_record(serial) => "{serial} is on record, and --survivor is only for a pair that isn't"
      :same_driver(failed, survivor) => "{failed} and {survivor} are the same driver"
      :no_ticket(serial) => "{serial} is only on record for an open order"
      :on_order(serial, number) => "{serial} is in order {number}, which is still open"
      :not_open(number) => "order {number} isn't open"
    }
  }
}
