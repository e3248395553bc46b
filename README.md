# Oven Lot Yield Board

An HTTP service that shows each lot's yield across many oven runs. SPEC.md describes it.
