// Revises a reservoir's spill orders as inflow forecasts arrive.
fn main() {}
