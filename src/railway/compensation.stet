// What companies pay each other for the delay that they cause. A late run's refunds are shared out
// by where its minutes began, and its owner's rivals pay the host's percent of their shares.
import ./orders { Percent }

pub data Payment { from: Text, to: Text, crowns: Int }

// `caused` has the minutes of the run's delay that began with each rival's trains.
pub fn for_run(
  owner: Str,
  refunds: Int,
  minutes_late: Int,
  caused: Map<Text, Int>,
  percent: Percent,
) -> List<Payment> {
  require refunds >= 0
  proved require caused.values().sum() <= minutes_late
    and every _, minutes in caused { minutes > 0 }
  claim every payment in result {
    payment.to == owner and caused.has(payment.from) and payment.crowns >= 0
  }

  // No run is compensated for more than its refunds.
  claim result.sum(payment => payment.crowns) <= refunds

  var payments = List<Payment>()
  rivals = caused.entry_list()
  prove rivals.sum(rival => rival.value) == caused.values().sum()
  for done, rival in rivals {
    invariant every payment in payments {
      payment.to == owner and caused.has(payment.from) and payment.crowns >= 0
    }

    invariant payments.sum(it => it.crowns) * minutes_late
      <= refunds * rivals[..done].sum(it => it.value)

    crowns = share(refunds, percent, rival.value, minutes_late)
    payments.push(Payment { from: rival.key, to: owner, crowns })
  }

  payments
}

fn share(refunds: Int, percent: Percent, minutes: Int, minutes_late: Int) -> Int {
  proved require refunds >= 0 and 0 < minutes <= minutes_late
  claim 0 <= result and result * minutes_late <= refunds * minutes

  refunds * percent * minutes / (100 * minutes_late)
}

// Returns one payment for each payer and payee, with the largest first. Opposite payments aren't
// netted.
pub fn add_up(payments: [Payment]) -> List<Payment> {
  claim every payment in result { has_pair(payments, payment.from, payment.to) }
  claim every company: Text { income(company, result) == income(company, payments) }

  var totals = Map<(Text, Text), Int>()
  for done, payment in payments {
    invariant every pair, _ in totals { has_pair(payments, pair.0, pair.1) }
    invariant every company: Text {
      totals.entry_list().sum(it => if it.key.1 == company { it.value } else { 0 })
        == income(company, payments[..done])
    }

    totals.get_or_insert((payment.from, payment.to), 0) += payment.crowns
  }

  summed = totals.entry_list().map(it => Payment { from: it.key.0, to: it.key.1, crowns: it.value })
  prove every company: Text { income(company, summed) == income(company, payments) }
  prove every payment in summed { has_pair(payments, payment.from, payment.to) }
  kept = summed.filter(payment => payment.crowns != 0)
  prove every company: Text { income(company, kept) == income(company, payments) }
  kept.sorted_by(payment => (-payment.crowns, payment.from[..], payment.to[..]))
}

pub fn paid_by(company: Str, payments: [Payment]) -> Int {
  payments.sum(payment => if payment.from == company { payment.crowns } else { 0 })
}

pub fn received_by(company: Str, payments: [Payment]) -> Int {
  payments.sum(payment => if payment.to == company { payment.crowns } else { 0 })
}

// The rest is for claims, whose sums can't overflow.
spec fn has_pair(payments: [Payment], from: Text, to: Text) -> Bool {
  any payment in payments { payment.from == from and payment.to == to }
}

pub spec fn income(company: Text, payments: [Payment]) -> Int {
  payments.sum(payment => if payment.to == company { payment.crowns } else { 0 })
}

pub spec fn outlay(company: Text, payments: [Payment]) -> Int {
  payments.sum(payment => if payment.from == company { payment.crowns } else { 0 })
}

// Between them, companies pay as much as they receive, so long as each is counted once.
pub proof fn only_moves_money(companies: [Text], payments: [Payment]) {
  require every later in 0..companies.size {
    every earlier in 0..later { companies[earlier] != companies[later] }
  }

  require every payment in payments { companies.has(payment.from) and companies.has(payment.to) }
  claim companies.sum(company => outlay(company, payments))
    == companies.sum(company => income(company, payments))

  sum_by_rows_or_columns(
    companies,
    payments,
    (company, payment) => if payment.from == company { payment.crowns } else { 0 },
    company => outlay(company, payments),
    payment => payment.crowns,
  )
  sum_by_rows_or_columns(
    companies,
    payments,
    (company, payment) => if payment.to == company { payment.crowns } else { 0 },
    company => income(company, payments),
    payment => payment.crowns,
  )
}
