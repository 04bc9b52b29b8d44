// A disk that's slow, full or failing loses no forecast, and delivers no order late.
import bytes
import server/scenarios {
  becomes_true, checkpoint, main_host, power_loss, read_file, read_file_bytes, set_disk_fault,
  start, wait, write_file,
}
import ./samples { minute }
import ./scenes { drought, flood, names_in, now, openings_at, orders, with_idle_site, with_watcher }
import ./timelines { Timeline }

fn count_of_forecasts() -> Int {
  ["drop", "work/taken", "archive"].sum(folder => names_in(folder).size)
}

test "whatever fails, a forecast isn't lost, or archived before its orders are on the disk"
    with scenarios {
  with_idle_site(() => {
    write_file("dam/drop/flood", flood())
    main_host().edit_disk(disk => disk.restart(0))
    simulate(() => {
      start(["watch", "dam"])
      wait(2s)
    })

    power_loss()

    // A rename whose sync failed may leave both names after a power loss. Then both get archived.
    copies = count_of_forecasts()
    expect copies >= 1
    if not names_in("archive").is_empty() {
      expect openings_at(15) == [1000, 1500]
      timeline = bytes.try_decode<Timeline>(read_file_bytes("dam/work/timeline") else [])
      expect timeline?.periods.size == 48
    }

    start(["watch", "dam"])
    wait(5s)
    expect openings_at(15) == [1000, 1500]
    expect count_of_forecasts() == copies and names_in("archive").size == copies
  })
}

test "a full disk delays a forecast until there's room" with scenarios {
  with_watcher(() => {
    since = checkpoint()
    write_file("dam/drop/flood", flood())
    set_disk_fault(:full)
    wait(2m)
    expect since.was_logged("will try again") and names_in("archive").is_empty()
    set_disk_fault(:ok)
    expect becomes_true(32s, () => names_in("archive").size == 1)
    expect openings_at(15) == [1000, 1500]
  })
}

test "while a file of the site's is damaged, forecasts wait their turn" with scenarios {
  with_watcher(() => {
    write_file("dam/drop/calm", drought(issued: -2))
    wait(1s)
    path = each("dam/desk/orders.json", "dam/work/latest-issue", "dam/work/timeline")
    sound = read_file_bytes(path) else []
    write_file(path, "damaged")
    since = checkpoint()
    main_host().edit_disk(disk => {
      disk.write_file("dam/drop/first", drought(issued: -1))
      disk.write_file("dam/drop/second", flood())
    })

    wait(2m)
    expect since.was_logged("will try again") and read_file(path) == "damaged"
    expect names_in("work/taken") == ["first"] and names_in("drop") == ["second"]

    write_file(path, sound)
    expect becomes_true(32s, () => names_in("archive").size == 3)
    expect openings_at(15) == [1000, 1500]
  })
}

test "orders that took too long to write are planned again, and never dated in the past"
    with scenarios {
  with_watcher(() => {
    since = checkpoint()
    set_disk_fault(:slow(4m))
    write_file("dam/drop/flood", flood())
    expect becomes_true(1h, () => since.was_logged("the orders took too long to write"))
    expect orders().all(schedule => schedule.orders.size == 1)

    set_disk_fault(:ok)
    recovered = now()
    expect becomes_true(5m, () => names_in("archive").size == 1)
    expect orders().all(schedule => schedule.orders[1].at > recovered)
  })
}

// The desk may read the file for 09:15 from 09:14 on. With these delays for each sync, the writing
// ends on either side of that.
test "however slow the disk, no order reaches the desk less than a minute before it's due"
    with scenarios {
  with_watcher(() => {
    delay = 1s * each(60..=130)
    idle = read_file("dam/desk/orders.json")
    write_file("dam/drop/flood", flood())
    set_disk_fault(:slow(delay))
    while now() < minute(20) and read_file("dam/desk/orders.json") == idle { wait(1s) }

    first = orders()[0].orders.get(1)
    if delay == 60s { expect first?.at == minute(15) }
    if first is some(order) { expect now() <= order.at - 59s }  // The file is polled each second.
  })
}
