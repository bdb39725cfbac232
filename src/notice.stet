// The health messages that a service sends, in systemd's sd_notify format: lines of NAME=VALUE.

// A status is only there to explain a failure, and is saved with it.
const max_status_bytes = 200

// What one message said. An empty Notice says nothing.
pub data Notice {
  is_ready: Bool = false,
  is_alive: Bool = false,
  is_unhealthy: Bool = false,
  status: Text? = none,
}

// Lines that it doesn't know are ignored, as the protocol asks.
pub fn parse(message: [u8]) -> Notice {
  var notice = Notice {}
  for line in message.utf8_lossy().split('\n') {
    match line {
      "READY=1" => notice.is_ready = true
      "WATCHDOG=1" => notice.is_alive = true
      "WATCHDOG=trigger" | "STOPPING=1" => notice.is_unhealthy = true
      else => if line.strip_prefix("STATUS=") is some(status) {
        notice.status = status.first_bytes(max_status_bytes)
      }
    }
  }

  notice
}

expect parse("READY=1\nSTATUS=12 lamps\n") == Notice { is_ready: true, status: "12 lamps" }
expect parse("WATCHDOG=1\nSTOPPING=1") == Notice { is_alive: true, is_unhealthy: true }
expect parse("WATCHDOG=trigger") == Notice { is_unhealthy: true }
expect parse("READY=10\n WATCHDOG=1\nMAINPID=7\n") == Notice {}
expect parse(concat([[0xff], "\nWATCHDOG=1"])) == Notice { is_alive: true }
expect parse("STATUS={"é".repeat(101)}").status == "é".repeat(100)
