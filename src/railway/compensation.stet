// What companies pay each other for the delay that they cause. A late run's refunds are shared out
// by where its minutes began, and its owner's rivals pay the host's percent of their shares.
import ./orders { Percent }

pub data Payment { from: Text, to: Text, crowns: Int }

// `caused` has the minutes of the run's delay that began with each rival's trains.
pub fn for_run(
  owner: Str,
  refunds: Int,
  minutes_late: Int,
  caused: Map<Text, Int>,
  percent: Percent,
) -> List<Payment> {
  caused.map((rival, minutes) => Payment {
    from: rival,
    to: owner,
    crowns: refunds * percent * minutes / (100 * minutes_late),
  })
}

// Returns one payment for each payer and payee, with the largest first. Opposite payments aren't
// netted.
pub fn add_up(payments: [Payment]) -> List<Payment> {
  var totals = Map<(Text, Text), Int>()
  for payment in payments {
    totals.get_or_insert((payment.from, payment.to), 0) += payment.crowns
  }

  totals
    .map(((from, to), crowns) => Payment { from, to, crowns })
    .filter(payment => payment.crowns != 0)
    .sorted_by(payment => (-payment.crowns, payment.from[..], payment.to[..]))
}

pub fn paid_by(company: Str, payments: [Payment]) -> Int {
  payments.sum(payment => if payment.from == company { payment.crowns } else { 0 })
}

pub fn received_by(company: Str, payments: [Payment]) -> Int {
  payments.sum(payment => if payment.to == company { payment.crowns } else { 0 })
}
