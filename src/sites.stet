// The folder that holds one reservoir's files.
import error
import io
import json
import ./order_file
import ./reservoirs { Reservoir }
import ./schedules { Schedule }

// Only one process has a Site at a time. The system frees the lock however that process ends.
pub type Site { top: Path, pub readonly reservoir: Reservoir, lock: io.Lock }

pub fn Site.open(top: Path) -> Site {
  reservoir = json.decode_strict<Reservoir>(io.read("{top}/reservoir.json")) catch json.Error(e) {
    fail error.other("reservoir.json: {e}")
  }

  io.make_folders("{top}/work")
  lock = io.lock("{top}/work/lock", 0s) catch io.Error { reason: :busy, .. } {
    fail error.other("another spill-orders is using {top.display()}")
  }

  io.make_folders("{top}/desk")
  Site { top, reservoir, lock }
}

fn Site.orders_path(self) -> Path { "{@top}/desk/orders.json" }

pub fn Site.create_orders(self, standing: [Schedule], now: Moment) {
  io.save_new(
    @orders_path(),
    order_file.encode(standing, now),
  ) catch io.Error { reason: :exists, .. } {
    fail error.other("desk/orders.json already exists. Remove it to start afresh")
  }
}
