// The invariant behind Cluster's claims. It holds of a new cluster, and every delivery keeps it.
part of cluster

spec fn one_if(condition: Bool) -> Int {
  if condition { 1 } else { 0 }
}

// Each node's record tells what that node has done.
spec fn records_match_actions(
  inspected: inspection.Status,
  stocked: stock.Status,
  paid: payment.Status,
  actions: [Action],
) -> Bool {
  findings(actions, :fit) + findings(actions, :damaged) == one_if(inspected != :unseen)
    and (inspected != :inspected(:fit) or findings(actions, :fit) == 1)
    and (inspected != :inspected(:damaged) or findings(actions, :damaged) == 1)
    and times(actions, :by_inspection(:sent_item_back)) == one_if(inspected == :sent_back)
    and intakes(actions) == one_if(stocked != :unseen)
    and on_shelf(actions) == one_if(stocked == :shelved)
    and in_back_room(actions) == one_if(stocked == :held)
    and (stocked == :unseen or findings(actions, :fit) == 1)
    and payouts(actions) == one_if(paid.outcome == :paid)
}

// The other nodes are at most one request ahead of what the coordinator knows.
spec fn saga_matches_records(
  saga: Saga,
  inspected: inspection.Status,
  stocked: stock.Status,
  paid: payment.Status,
  actions: [Action],
) -> Bool {
  is_decided = paid.attempt == saga.attempt
  has_unheard_decline = saga.stage == :refunding and is_decided and paid.outcome == :declined
  is_before_refund = saga.attempt == 0 and saga.declines == 0 and paid == payment.Status {}
  has_item = saga.compensations == [:send_back]
  stocks_item = saga.compensations == [:send_back, :unstock]
  is_out_of_stock =
    stocked == :withdrawn or (stocked == :unseen and findings(actions, :damaged) == 1)
  has_failed = is_decided and paid.outcome != :paid and saga.declines == 3
  is_ready_to_pay = saga.attempt >= 1
    and saga.declines < 3
    and ((stocks_item and inspected == :inspected(:fit) and stocked is :shelved | :held)
      or (has_item and inspected == :inspected(:damaged) and stocked == :unseen))

  times(actions, :by_payment(:card_declined)) == saga.declines + one_if(has_unheard_decline)
    and saga.declines >= 0
    and match saga.stage {
      :inspecting => is_before_refund
        and saga.compensations.is_empty()
        and inspected != :sent_back
        and stocked == :unseen
      :restocking =>
        is_before_refund and has_item and inspected == :inspected(:fit) and stocked != :withdrawn
      :refunding => is_ready_to_pay
        and (is_decided or (paid.attempt == saga.attempt - 1 and paid.outcome != :paid))
      :reserving | :issuing => true
      :refunded => is_ready_to_pay and is_decided and paid.outcome == :paid
      :undoing => has_failed
        and ((stocks_item and inspected == :inspected(:fit) and stocked != :unseen)
          or (has_item and is_out_of_stock and inspected != :unseen))
      :undone => has_failed and is_out_of_stock and inspected == :sent_back
    }
}

// What stays true of a message from when it's sent, and so whenever it arrives.
spec fn is_harmless(
  message: Message,
  saga: Saga,
  inspected: inspection.Status,
  stocked: stock.Status,
  paid: payment.Status,
  fit_findings: Int,
) -> Bool {
  match message {
    :request(:to_inspection(:inspect)) => true
    :request(:to_inspection(:send_back)) =>
      saga.stage == :undone or (saga.stage is :undoing and saga.compensations == [:send_back])
    :request(:to_stock(:restock)) => saga.stage != :inspecting and fit_findings == 1
    :request(:to_stock(:unstock)) => saga.stage is :undoing | :undone and stocked != :unseen
    :request(:to_payment(:refund(attempt, amount))) =>
      1 <= attempt <= saga.attempt and amount == saga.amount
    :request(:to_payment(:resolve(attempt))) => 1 <= attempt <= saga.attempt
    :reply(:from_inspection(:inspected(condition))) =>
      inspected == :inspected(condition) or inspected == :sent_back
    :reply(:from_inspection(status)) => status == :sent_back and inspected == :sent_back
    :reply(:from_stock(status)) =>
      status != :unseen and (stocked == status or stocked == :withdrawn)
    :reply(:from_payment(status)) => status.attempt < paid.attempt or status == paid
    :request(:to_credit(_)) | :reply(:from_credit(_)) => true
  }
}
