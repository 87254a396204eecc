// Puts together one person's commission for one quarter, for statements, payouts and corrections.
import json { Json }
import time { Date }
import ./commission { Plan, Sale }
import ./money { Amount, Money }

// A person's sales for a quarter, in order, and the plan that pays for them.
pub data Ledger { plan: Plan, sales: List<Sale> }

pub fn Ledger.commission(self) -> Money { @plan.commissions(@sales).sum() }

// What the commission would be without some of the sales. That can lower the rate on later ones.
pub fn Ledger.commission_without(self, is_left_out: fn(Sale) -> Bool) -> Money {
  @plan.commissions(@sales.filter(sale => not is_left_out(sale))).sum()
}

pub data StatementLine is Json { order: Text, closed: Date, share: Amount, commission: Money }
pub data Statement is Json { credited: Money, commission: Money, sales: List<StatementLine> }

pub fn Ledger.statement(self) -> Statement {
  commissions = @plan.commissions(@sales)
  lines = List.filled_by(@sales.size, at => {
    Sale { order, closed, share } = @sales[at]
    StatementLine { order, closed, share, commission: commissions[at] }
  })

  Statement {
    credited: @sales.sum(sale => sale.share),
    commission: commissions.sum(),
    sales: lines,
  }
}
