// A scene runs the real main on a simulated network, disk and clock. This file sets scenes up, and
// tests how the server starts and stops. The others are in scenes/, by topic.
import time
import server/scenarios {
  checkpoint, move_clock, send_sigterm, set_disk_fault, start, start_command, wait, write_file,
}
import ./scenes/client { storefront, supply, warehouse }

with scenarios

pub const example_network: Str = embed "../example/network.json"

// Every scene starts on Friday, January 8, 2027, at 9 in the morning in California.
pub fn with_server(scene: fn()) {
  scenarios.run(
    main,
    settings: [
      "--listen",
      "127.0.0.1:8090",
      "--network",
      "network.json",
      "STOREFRONT_TOKEN={storefront}",
      "WAREHOUSE_TOKEN={warehouse}",
    ],
    files: [("network.json", example_network)],
    () => {
      set_clock("01-08", "09:00")
      scene()
    },
  )
}

// To a date in the winter of 2027, and a time in California.
pub fn set_clock(date: Str, time_of_day: Str) {
  moment = time.parse("2027-{date}T{time_of_day}:00-08:00") else panic("not a time")
  move_clock(moment - Clock.now() + 1ms)  // A move is in whole milliseconds, and could fall short.
}

// Returns the lines in which the server names orders as it starts.
pub fn restart_on(network: Str) -> List<Text> {
  since = checkpoint()
  write_file("network.json", network)
  start([])
  since.log_lines().filter(line => line.contains("stranded") or line.contains("overbooked"))
}

pub fn example_with(from: Str, to: Str) -> Text {
  expect example_network.contains(from)
  example_network.replace(from, to)
}

// These two change Reno's trucks to Oakland.
pub fn without_truck(date: Str) -> Text {
  example_with(`["mon", "thu"],`, "[\"mon\", \"thu\"], \"canceled\": [\"2027-{date}\"],")
}

pub fn with_transit_days(days: Int) -> Text {
  example_with(`"thu"], "transit_days": 1},`, "\"thu\"], \"transit_days\": {days}},")
}

test "the server won't start with one token for both roles" {
  scenarios.run(
    main,
    autostart: false,
    settings: ["STOREFRONT_TOKEN=storefront-secret", "WAREHOUSE_TOKEN=storefront-secret"],
    files: [("network.json", example_network)],
    () => {
      server = start_command("--listen 127.0.0.1:8090 --network network.json")
      expect server.wait_for_exit(10s) == 2
      expect server.stderr().contains("must differ")
      expect not (server.stdout() + server.stderr()).contains("storefront-secret")
    },
  )
}

test "a shutdown waits for a write that has begun" {
  with_server(() => {
    set_disk_fault(:slow(1s))
    since = checkpoint()
    (reply, _) = tasks.all(
      () => supply("queen", 0, 5),
      () => {
        wait(100ms)
        send_sigterm()
      },
    )
    expect reply.contains(`"version":1`)
    expect since.exit_codes() == [0]
  })
}
