# Returned goods refund saga

Simulated nodes inspect, restock and refund returned goods. SPEC.md says what's being built.
