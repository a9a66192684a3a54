// How far the order has got.
import ./store

pub live complete = store.current.bags.filter(it => it.bag.is_complete())
pub live incomplete_count = store.current.bags.size - @complete.size

// The tally calls these bags cut. It leaves out one that's open, though it has cut pieces.
pub live finished_count = store.shop.records.count(
  record => record.order == store.shop.order.number and record.status is :finished
)

// The rest of the plan's bags are open ones from earlier orders.
pub live of_this_order = store.current.bags.filter(it => it.order == store.shop.order.number)

// The numbers of the pieces that lie where they can't be cut.
pub live refused =
  store.current.findings.keys().filter(id => not store.current.findings[id].is_empty())
