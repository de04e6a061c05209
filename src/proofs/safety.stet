// The invariant behind Cluster's claims. It holds of a new cluster, and every delivery keeps it.
part of cluster

spec fn one_if(condition: Bool) -> Int {
  if condition { 1 } else { 0 }
}

// Each node's record tells what that node has done.
spec fn records_match_actions(
  inspected: inspection.Status,
  stocked: stock.Status,
  paid: payment.Status,
  actions: [Action],
) -> Bool {
  findings(actions, :fit) + findings(actions, :damaged) <= one_if(inspected != :unseen)
    and (inspected != :inspected(:fit) or findings(actions, :fit) == 1)
    and (inspected != :inspected(:damaged) or findings(actions, :damaged) == 1)
    and times(actions, :by_inspection(:sent_item_back)) == one_if(inspected == :sent_back)
    and intakes(actions) <= one_if(stocked != :unseen)
    and on_shelf(actions) == one_if(stocked == :shelved)
    and in_back_room(actions) == one_if(stocked == :held)
    and (stocked == :unseen or findings(actions, :fit) == 1)
    and payouts(actions) == one_if(paid.outcome == :paid)
}

// The other nodes are at most one request ahead of what the coordinator knows.
spec fn saga_matches_records(
  saga: Saga,
  inspected: inspection.Status,
  stocked: stock.Status,
  paid: payment.Status,
  actions: [Action],
) -> Bool {
  is_decided = paid.attempt == saga.attempt
  has_unheard_decline = saga.stage == :refunding and is_decided and paid.outcome == :declined
  is_before_refund = saga.attempt == 0 and saga.declines == 0 and paid == payment.Status {}
  has_item = saga.compensations == [:send_back] or saga.compensations == [:send_back, :unreserve]
  stocks_item = saga.compensations == [:send_back, :unstock]
    or saga.compensations == [:send_back, :unstock, :unreserve]
  is_out_of_stock = stocked is :withdrawn | :unseen
  is_taken_in = (stocks_item and inspected == :inspected(:fit) and stocked is :shelved | :held)
    or (has_item and inspected == :inspected(:damaged) and stocked == :unseen)
  has_card_part = saga.gift < saga.amount
  is_trying_card = has_card_part and saga.attempt >= 1 and saga.declines < 3
  is_card_dead = has_card_part and is_decided and paid.outcome != :paid and saga.declines == 3
  has_failed = if saga.is_cancelled {
    is_decided and paid.outcome != :paid and not saga.was_credit_refused
  } else {
    (is_card_dead and saga.was_credit_refused == saga.takes_credit)
      or (is_before_refund and saga.was_credit_refused)
  }

  declines(actions) == saga.declines + one_if(has_unheard_decline)
    and saga.declines >= 0
    and cents_to_card(actions)
      == (if paid.outcome == :paid { saga.amount.units - saga.gift.units } else { 0 })
    and match saga.stage {
      :inspecting => is_before_refund
        and saga.compensations.is_empty()
        and inspected != :sent_back
        and stocked == :unseen
      :restocking =>
        is_before_refund and has_item and inspected == :inspected(:fit) and stocked != :withdrawn
      :reserving => is_taken_in and (is_before_refund or (is_card_dead and saga.takes_credit))
      :refunding => is_taken_in
        and is_trying_card
        and (is_decided or (paid.attempt == saga.attempt - 1 and paid.outcome != :paid))
      :issuing | :refunded => is_taken_in
        and ((is_trying_card and is_decided and paid.outcome == :paid)
          or (is_before_refund and not has_card_part)
          or (is_card_dead and saga.takes_credit))
      :undoing if may_unreserve(saga) => has_failed and is_taken_in
      :undoing => has_failed
        and ((stocks_item and inspected == :inspected(:fit)) or (has_item and is_out_of_stock))
      :undone =>
        has_failed and saga.compensations.is_empty() and is_out_of_stock and inspected == :sent_back
    }
}

spec fn may_unreserve(saga: Saga) -> Bool { saga.compensations.last() == :unreserve }

spec fn credit_due(saga: Saga) -> Money {
  if saga.declines < 3 { saga.gift } else { saga.amount }
}

spec fn has_ever_reserved(credited: credit.Status) -> Bool {
  credited is not :unseen | :refused(none)
}

// The credit node's record tells what it has done, apart from a refusal that it has since
// forgotten.
spec fn credit_matches_actions(credited: credit.Status, saga: Saga, actions: [Action]) -> Bool {
  // After a cancellation, "unreserve" may have met any answer to "reserve", or come before it.
  is_cut_short = saga.is_cancelled and credited == :freed

  (is_cut_short or (reservations(actions) > 0) == has_ever_reserved(credited))
    and (is_cut_short
      or refusals(actions) == one_if(credited is :refused(_) or saga.was_credit_refused))
    and issues(actions) == one_if(credited is :issued(_))
    and frees(actions) == one_if(credited == :freed and reservations(actions) > 0)
    and cents_as_credit(actions) == (if credited is :issued(amount) { amount.units } else { 0 })
    and (credited is not :reserved(held) or times(actions, :by_credit(:reserved_credit(held))) > 0)
}

// The credit node too is at most one request ahead of the coordinator.
spec fn saga_matches_credit(saga: Saga, credited: credit.Status) -> Bool {
  due = credit_due(saga)
  is_reserved = may_unreserve(saga)
  has_gift = saga.gift > 0

  // What the coordinator has heard that the node holds, and the same after a refusal.
  holding: credit.Status = if is_reserved { :reserved(saga.gift) } else { :unseen }
  refusing: credit.Status = if is_reserved { :refused(saga.gift) } else { :refused(none) }

  if saga.was_credit_refused and saga.stage is not :undoing | :undone { return false }
  match saga.stage {
    :inspecting | :restocking => not is_reserved and credited == :unseen
    :reserving => due > 0
      and is_reserved == (has_gift and saga.declines == 3)
      and (credited == holding or credited == refusing or credited == :reserved(due))
    :refunding => is_reserved == has_gift and credited == holding
    :issuing => due > 0 and (credited == :reserved(due) or credited == :issued(due))
    :refunded => if due > 0 { credited == :issued(due) } else { credited == :unseen }
    :undoing | :undone if credited == :freed => true
    :undoing | :undone if saga.is_cancelled => if is_reserved {
      credited is not :issued(_)
    } else {
      credited == :unseen
    }
    :undoing | :undone if saga.was_credit_refused => credited == refusing
    :undoing | :undone => credited == holding and is_reserved == has_gift
  }
}

// What stays true of a message from when it's sent, and so whenever it arrives.
spec fn is_harmless(
  message: Message,
  saga: Saga,
  inspected: inspection.Status,
  stocked: stock.Status,
  paid: payment.Status,
  fit_findings: Int,
) -> Bool {
  match message {
    :request(:to_inspection(:inspect)) => true
    :request(:to_inspection(:send_back)) =>
      saga.stage == :undone or (saga.stage is :undoing and saga.compensations == [:send_back])
    :request(:to_stock(:restock)) => saga.stage != :inspecting
      and fit_findings == 1
      and (stocked != :unseen
        or saga.stage == :restocking
        or saga.compensations == [:send_back, :unstock])
    :request(:to_stock(:unstock)) =>
      saga.stage is :undoing | :undone and fit_findings == 1 and not may_unreserve(saga)
    :request(:to_payment(:refund(attempt, amount))) =>
      1 <= attempt <= saga.attempt and amount.units == saga.amount.units - saga.gift.units
    :request(:to_payment(:resolve(attempt))) => 1 <= attempt <= saga.attempt
    :reply(:from_inspection(:inspected(condition))) =>
      inspected == :inspected(condition) or inspected == :sent_back
    :reply(:from_inspection(status)) => status == :sent_back and inspected == :sent_back
    :reply(:from_stock(status)) =>
      status != :unseen and (stocked == status or stocked == :withdrawn)
    :reply(:from_payment(status)) => status.attempt < paid.attempt or status == paid
    :request(:to_credit(_)) | :reply(:from_credit(_)) => true
  }
}

// The same, of a message to or from the credit node.
spec fn is_harmless_to_credit(message: Message, saga: Saga, credited: credit.Status) -> Bool {
  match message {
    :request(:to_credit(:reserve(amount))) => saga.stage is not :inspecting | :restocking
      and (credited != :unseen or saga.stage == :reserving or may_unreserve(saga))
      and amount > 0
      and (amount == saga.gift
        or (amount == saga.amount and saga.takes_credit and saga.declines == 3))
    :request(:to_credit(:issue(amount))) =>
      saga.stage is :issuing | :refunded and amount > 0 and amount == credit_due(saga)
    :request(:to_credit(:unreserve)) =>
      saga.stage is :undoing | :undone and (saga.is_cancelled or has_ever_reserved(credited))
    :reply(:from_credit(:reserved(amount))) => has_ever_reserved(credited)
      and (saga.is_cancelled
        or amount == saga.gift
        or credited == :reserved(amount)
        or credited == :issued(amount))
    :reply(:from_credit(status)) =>
      status != :unseen and (credited == status or (status is :refused(_) and credited == :freed))
    else => true
  }
}
