// Why `effect_of` is right. It works on two lists that always have the disputed order, and these
// lemmas show that they pay the same as the real quarters, which leave out a share of 0.
part of effect

spec fn sales_before(sales: [Sale], pivot: Sale) -> [Sale] {
  sales.filter(sale => counts_before(sale, pivot))
}

spec fn sales_after(sales: [Sale], pivot: Sale) -> [Sale] {
  sales.filter(sale => counts_before(pivot, sale))
}

spec fn padded(sales: [Sale], pivot: Sale) -> [Sale] {
  sales_before(sales, pivot) + [pivot] + sales_after(sales, pivot)
}

proof fn padding_keeps_order(sales: [Sale], pivot: Sale) {
  claim if is_in_order(sales) {
    is_in_order(sales_before(sales, pivot)) and is_in_order(sales_after(sales, pivot))
  }

  claim if is_in_order(sales) { is_in_order(padded(sales, pivot)) }
}

proof fn splits_at_pivot(sales: [Sale], pivot: Sale) {
  require is_in_order(sales) and every sale in sales { sale.order != pivot.order or sale == pivot }
  claim if sales.has(pivot) {
    identical(sales, padded(sales, pivot))
  } else {
    identical(sales, sales_before(sales, pivot) + sales_after(sales, pivot))
  }

  padding_keeps_order(sales, pivot)

  if sales.has(pivot) {
    same_members_sorted(sales, padded(sales, pivot), (a, b) => counts_before(a, b))
  } else {
    same_members_sorted(
      sales,
      sales_before(sales, pivot) + sales_after(sales, pivot),
      (a, b) => counts_before(a, b),
    )
  }
}

proof fn padded_pays_the_same(plan: Plan, sales: [Sale], pivot: Sale) {
  require is_in_order(sales) and has_share(sales, pivot)
  claim every sale: Sale {
    plan.cents_on(sale, padded(sales, pivot)) == plan.cents_on(sale, sales)
  }

  claim plan.cents_on_all(padded(sales, pivot)) == plan.cents_on_all(sales)

  splits_at_pivot(sales, pivot)
  if not sales.has(pivot) {
    sum_same(
      padded(sales, pivot),
      sale => plan.cents_on(sale, padded(sales, pivot)),
      sale => plan.cents_on(sale, sales),
    )
    prove plan.cents_on(pivot, sales) == 0
  }
}

proof fn same_sales_before(was: [Sale], now: [Sale], pivot: Sale) {
  require is_in_order(was) and is_in_order(now)
  require every sale in was { not counts_before(sale, pivot) or now.has(sale) }
  require every sale in now { not counts_before(sale, pivot) or was.has(sale) }
  claim identical(sales_before(was, pivot), sales_before(now, pivot))

  padding_keeps_order(was, pivot)
  same_members_sorted(
    sales_before(was, pivot),
    sales_before(now, pivot),
    (a, b) => counts_before(a, b),
  )
}

proof fn same_sales_after(was: [Sale], now: [Sale], pivot: Sale) {
  require is_in_order(was) and is_in_order(now)
  require every sale in was { not counts_before(pivot, sale) or now.has(sale) }
  require every sale in now { not counts_before(pivot, sale) or was.has(sale) }
  claim identical(sales_after(was, pivot), sales_after(now, pivot))

  padding_keeps_order(was, pivot)
  padding_keeps_order(now, pivot)
  same_members_sorted(
    sales_after(was, pivot),
    sales_after(now, pivot),
    (a, b) => counts_before(a, b),
  )
}

proof fn padding_changes_no_pay(
  plan: Plan,
  was: [Sale],
  now: [Sale],
  disputed: Sale,
  settled: Sale,
) {
  require settled.order == disputed.order and settled.closed == disputed.closed
  claim if is_reshared(was, now, disputed, settled) {
    plan.cents_on_all(padded(was, disputed)) == plan.cents_on_all(was)
      and plan.cents_on_all(padded(was, settled)) == plan.cents_on_all(now)
      and every sale: Sale {
        plan.cents_on(sale, padded(was, disputed)) == plan.cents_on(sale, was)
          and plan.cents_on(sale, padded(was, settled)) == plan.cents_on(sale, now)
      }
      and every sale in was {
        sale.order == disputed.order
          or counts_before(disputed, sale)
          or plan.cents_on(sale, now) == plan.cents_on(sale, was)
      }
  }

  if is_reshared(was, now, disputed, settled) {
    padded_pays_the_same(plan, was, disputed)
    padded_pays_the_same(plan, now, settled)
    same_sales_before(was, now, settled)
    same_sales_after(was, now, settled)
    prove every sale in was {
      if counts_before(sale, disputed) {
        identical(sales_before(was, sale), sales_before(now, sale))
      }
    } by {
      same_sales_before(was, now, sale)
    }
  }
}
