// Adds up what an employer's returns come to, with the agencies and with its employees.
import ./money { Cents }
import ./returns { Charge, Return }

// Rises and falls are never netted, since they go to different agencies.
pub data Settlement { owed: Cents, overpaid: Cents }

pub fn with_agencies(amended_returns: [Return]) -> Settlement {
  claim result.owed == amended_returns.sum(amended => max(amended.tax_change(), 0))
  claim result.overpaid == amended_returns.sum(amended => max(-amended.tax_change(), 0))

  var settlement = Settlement { owed: 0, overpaid: 0 }
  for amended in amended_returns {
    Charge { total, .. } = amended.charge else continue
    if total > 0 { settlement.owed += total } else { settlement.overpaid -= total }
  }

  settlement
}

// Returns each employee's shares, netted over all quarters and taxes, in order and without zeros.
pub fn with_employees(amended_returns: [Return]) -> List<(Text, Cents)> {
  var net = Map<Text, Cents>()
  for amended in amended_returns {
    for row in amended.section.rows { net.get_or_insert(row.employee, 0) += row.share }
  }

  var balances = net.map((employee, amount) => (employee, amount))
  balances.retain(balance => balance.1 != 0)
  balances.sort()
  balances
}
