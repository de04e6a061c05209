// The invariant behind Cluster's claims. It holds of a new cluster, and every delivery keeps it.
part of cluster

spec fn one_if(condition: Bool) -> Int {
  if condition { 1 } else { 0 }
}

// Each node's record tells what that node has done.
spec fn records_match_actions(
  inspected: inspection.Status,
  stocked: stock.Status,
  paid: payment.Status,
  actions: [Action],
) -> Bool {
  findings(actions, :fit) + findings(actions, :damaged) == one_if(inspected != :unseen)
    and (inspected != :inspected(:fit) or findings(actions, :fit) == 1)
    and (inspected != :inspected(:damaged) or findings(actions, :damaged) == 1)
    and times(actions, :by_inspection(:sent_item_back)) == one_if(inspected == :sent_back)
    and times(actions, :by_stock(:restocked)) == one_if(stocked is :shelved | :withdrawn)
    and times(actions, :by_stock(:refused_item)) == one_if(stocked == :no_room)
    and times(actions, :by_stock(:unstocked)) == one_if(stocked == :withdrawn)
    and (stocked == :unseen or findings(actions, :fit) == 1)
    and payouts(actions) == one_if(paid.outcome == :paid)
}

// The other nodes are at most one request ahead of what the coordinator knows.
spec fn saga_matches_records(
  saga: Saga,
  inspected: inspection.Status,
  stocked: stock.Status,
  paid: payment.Status,
  actions: [Action],
) -> Bool {
  is_decided = paid.attempt == saga.attempt
  has_unheard_decline = saga.stage == :refunding and is_decided and paid.outcome == :declined
  is_before_refund = saga.attempt == 0 and saga.declines == 0 and paid == payment.Status {}
  holds_item = saga.compensations == [:send_back]
  shelves_item = saga.compensations == [:send_back, :unstock]
  is_off_shelf = stocked != :shelved and (stocked != :unseen or findings(actions, :damaged) == 1)
  is_ready_to_pay = saga.attempt >= 1
    and saga.declines < 3
    and ((shelves_item and inspected == :inspected(:fit) and stocked == :shelved)
      or (holds_item and inspected == :inspected(:damaged) and stocked == :unseen))

  times(actions, :by_payment(:card_declined)) == saga.declines + one_if(has_unheard_decline)
    and saga.declines >= 0
    and match saga.stage {
      :inspecting => is_before_refund
        and saga.compensations.is_empty()
        and inspected != :sent_back
        and stocked == :unseen
      :restocking =>
        is_before_refund and holds_item and inspected == :inspected(:fit) and stocked != :withdrawn
      :refunding => is_ready_to_pay
        and (is_decided or (paid.attempt == saga.attempt - 1 and paid.outcome != :paid))
      :refunded => is_ready_to_pay and is_decided and paid.outcome == :paid
      :undoing(failure) => has_failed(failure, saga, stocked, paid)
        and ((shelves_item and inspected == :inspected(:fit) and stocked is :shelved | :withdrawn)
          or (holds_item and is_off_shelf and inspected != :unseen))
      :undone(failure) =>
        has_failed(failure, saga, stocked, paid) and is_off_shelf and inspected == :sent_back
    }
}

spec fn has_failed(
  failure: coordinator.Failure,
  saga: Saga,
  stocked: stock.Status,
  paid: payment.Status,
) -> Bool {
  paid.attempt == saga.attempt and paid.outcome != :paid and match failure {
    :no_room => stocked == :no_room
    :card_declined => saga.declines == 3
  }
}

// What stays true of a message from when it's sent, and so whenever it arrives.
spec fn is_harmless(
  message: Message,
  saga: Saga,
  inspected: inspection.Status,
  stocked: stock.Status,
  paid: payment.Status,
  fit_findings: Int,
) -> Bool {
  match message {
    :request(:to_inspection(:inspect)) => true
    :request(:to_inspection(:send_back)) =>
      saga.stage is :undone(_) or (saga.stage is :undoing(_) and saga.compensations == [:send_back])
    :request(:to_stock(:restock)) => saga.stage != :inspecting and fit_findings == 1
    :request(:to_stock(:unstock)) =>
      saga.stage is :undoing(_) | :undone(_) and stocked is :shelved | :withdrawn
    :request(:to_payment(:refund(attempt, amount))) =>
      1 <= attempt <= saga.attempt and amount == saga.amount
    :request(:to_payment(:resolve(attempt))) => 1 <= attempt <= saga.attempt
    :reply(:from_inspection(:inspected(condition))) =>
      inspected == :inspected(condition) or inspected == :sent_back
    :reply(:from_inspection(status)) => status == :sent_back and inspected == :sent_back
    :reply(:from_stock(:shelved)) => stocked is :shelved | :withdrawn
    :reply(:from_stock(status)) => status != :unseen and stocked == status
    :reply(:from_payment(status)) => status.attempt < paid.attempt or status == paid
  }
}
