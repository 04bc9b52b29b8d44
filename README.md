# spill-orders
Revises a reservoir's spill orders as inflow forecasts arrive. SPEC.md describes it.
