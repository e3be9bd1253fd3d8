import ./ledger { Ledger }
import ./samples { booking, client, deal, terms }
import ./settlement { settle }

test "a receipt that names a rebate goes only to that one" {
  expect allocate([100, 100], Receipts { named: [0, 60], unnamed: 0 }) == [0, 60]
}

test "an excess joins the unnamed receipts, and fills what each rebate still lacks" {
  expect allocate([500, 4000, 1000], Receipts { named: [1200, 0, 0], unnamed: 1800 })
    == [500, 2000, 500]
  expect allocate([100, 100], Receipts { named: [80, 20], unnamed: 50 }) == [90, 60]
}

test "a spare cent goes to the rebate that lost the most by rounding, or else to the first" {
  expect allocate([1, 2], Receipts { named: [0, 0], unnamed: 0.01 }) == [0, 0.01]
  expect allocate([0, 300, 300], Receipts { named: [0, 0, 0], unnamed: 200.01 }) == [0, 100.01, 100]
}

test "nothing is collected beyond what was earned" {
  expect allocate([10, 0], Receipts { named: [0, 50], unnamed: 50 }) == [10, 0]
  expect allocate([], Receipts { named: [], unnamed: 50 }) == []
}

test "a publisher has either cash to collect or cash to refund" {
  settled = settle(Ledger.new(terms([client("Ann")], [deal(0, 5)]), [booking("Ann", 1000)]))[0]
  short = collect(settled, Receipts { named: [20], unnamed: 10 })
  over = collect(settled, Receipts { named: [45], unnamed: 10 })
  expect (short.earned, short.received, short.to_collect, short.to_refund) == (50, 30, 20, 0)
  expect (over.earned, over.received, over.to_collect, over.to_refund) == (50, 55, 0, 5)
}
