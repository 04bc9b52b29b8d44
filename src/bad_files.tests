// A bad file is never lost, and holds up no forecast, even if rejected/ can't be used.
import json
import random
import server/scenarios {
  becomes_true, checkpoint, main_host, power_loss, read_file, remove_file, start, wait, write_file,
}
import ./forecasts { Forecast }
import ./samples { forecast_of }
import ./scenes { drought, flood, names_in, now, openings_at, steady, with_watcher }

test "a file that never becomes a forecast is rejected, and holds up no other" with scenarios {
  with_watcher(() => {
    write_file("dam/drop/a-photo", each("", "not JSON"))
    for name in [".hidden", "backup~", "folder/inside"] { write_file("dam/drop/{name}", drought()) }
    write_file("dam/drop/flood", flood())
    expect becomes_true(2s, () => names_in("archive").size == 1)
    wait(6m)
    expect names_in("rejected").size == 1
    expect names_in("drop") == [".hidden", "backup~", "folder/inside"]
  })
}

fn contents_of(folder: Str) -> List<Text> {
  names_in(folder).map(name => read_file("dam/{folder}/{name}") else panic("it's listed")).sorted()
}

test "a bad file that can't go to rejected/ holds up no forecast, even one of its name"
    with scenarios {
  with_watcher(() => {
    // The second would be fit by the time that rejected/ can be used.
    bad = each(`{"hello": 1}`, drought(issued: 6))
    since = checkpoint()
    write_file("dam/rejected", "")
    write_file("dam/drop/latest.json", bad)
    wait(2s)
    write_file("dam/drop/latest.json", steady(102.5, issued: 0))
    wait(2s)
    expect contents_of("archive") == [steady(102.5, issued: 0)]
    expect openings_at(15) == [1000, 1500] and since.was_logged("error: ")

    if each(false, true) {
      power_loss()
      start(["watch", "dam"])
    }

    later = checkpoint()
    wait(2m + 5s)  // This has four readings of drop/.
    expect later.log_lines().count(line => line.starts_with("error: ")) >= 4

    remove_file("dam/rejected")
    expect becomes_true(32s, () => contents_of("rejected") == [bad])
    expect names_in("rejected")[0].ends_with("Z-1-latest.json")
    expect names_in("archive").size == 1 and openings_at(15) == [1000, 1500]
  })
}

// There's one of each kind that's rejected. The last is from the future, but only for a minute.
fn bad_files(number: Int) -> List<Text> {
  [
    "not JSON {number}",
    "[{number}]",
    steady(101.0, issued: -400 - number),
    json.encode(Forecast { ..forecast_of(103.0, [90.0]), issued_at: now() + 6m }),
  ]
}

test "whatever bad files come, each good one is used at once, and none is lost" (seed: u32)
    with scenarios {
  with_watcher(() => {
    var rng = random.new(seed), good = List<Text>(), bad = List<Text>()
    for number in 0..12 {
      is_usable = rng.below(3) == 0
      main_host().edit_disk(disk => disk.denied = if is_usable { [] } else { ["dam/rejected"] })
      if rng.below(4) == 0 {
        power_loss()
        start(["watch", "dam"])
      }

      is_good = rng.below(2) == 0
      contents = if is_good { steady(101.0, issued: 0) } else { bad_files(number)[rng.below(4)] }
      if is_good { good.push(contents) } else { bad.push(contents) }
      write_file("dam/drop/{["a", "1-a", "n".repeat(255)][rng.below(3)]}", contents)
      wait(if contents.starts_with("not JSON") { 6m } else { 32s })
      expect names_in("drop").is_empty() and contents_of("archive") == good
      if is_usable { expect contents_of("rejected") == bad.sorted() }
    }
  })
}
