// Adds up what an employer's returns come to, with the agencies and with its employees.
import ./money { Cents }
import ./returns { Charge, Return }

// Rises and falls are never netted, since they go to different agencies.
pub data Settlement { owed: Cents, overpaid: Cents }

pub fn with_agencies(amended: [Return]) -> Settlement {
  claim result.owed == amended.sum(found => max(found.tax_change(), 0))
  claim result.overpaid == amended.sum(found => max(-found.tax_change(), 0))

  var settlement = Settlement { owed: 0, overpaid: 0 }
  for found in amended {
    Charge { total, .. } = found.charge else continue
    if total > 0 { settlement.owed += total } else { settlement.overpaid -= total }
  }

  settlement
}

// Returns each employee's shares, netted over all quarters and taxes, in order and without zeros.
pub fn with_employees(amended: [Return]) -> List<(Text, Cents)> {
  var net = Map<Text, Cents>()
  for found in amended {
    for row in found.section.rows { net.get_or_insert(row.employee, 0) += row.share }
  }

  var balances = net.map((employee, amount) => (employee, amount))
  balances.retain(balance => balance.1 != 0)
  balances.sort()
  balances
}
