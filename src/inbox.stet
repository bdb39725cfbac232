// The socket that one launch of the service sends its health messages to.
import codec
import net
import sockets
import tasks
import unix
import ./notice { Notice }

const max_datagram_bytes = 65_536

pub type Inbox {
  pub readonly address: Text,  // For NOTIFY_SOCKET.
  socket: net.Socket,
}

// The socket is abstract, so it works on a full or read-only disk. Each one has a new address, so
// nothing that an earlier launch sent can vouch for a later one.
pub fn Inbox.open() -> Inbox {
  socket = match Datagrams.open(:local) {
    :ok(opened) => opened
    :failed(e) => fail e
  }

  address = "@probation/{codec.hex(Random.bytes(16))}"
  if Datagrams.set_option(socket, :pass_credentials, :on) is :failed(e) { fail e }
  if Datagrams.bind(socket, net.any_named_socket(address), 0) is :failed(e) { fail e }
  Inbox { address, socket }
}

// Waits for a message. Returns none if time runs out, and so the inbox was empty when this began.
// Returns an empty Notice if it's canceled, or the sender is a stranger, since any user on the
// machine can reach an abstract socket.
pub fn Inbox.receive(self) -> Notice? {
  claim if succeeds {
    (result is none) == (Datagrams.receive_local returned :timed_out)
  }

  // Only the wrapper's own user, or root, can say anything.
  claim if succeeds and result is some(said) and said != Notice {} {
    last Datagrams.receive_local returned :ok(received)
      and is_ours(received.credentials) returned true
  }

  var message = List<u8>()
  match Datagrams.receive_local(@socket, edit message, max_datagram_bytes) {
    :ok(received) if is_ours(received.credentials) => notice.parse(message)
    :ok(_) | :canceled => Notice {}
    :timed_out => none
    :failed(e) => fail e
    :malformed => fail sockets.SocketError.other
  }
}

// Like `receive`, but doesn't wait. With a limit of 0s, it wouldn't even look.
pub fn Inbox.poll(self) -> Notice? { tasks.limit_waits(1us, () => @receive()) }

pub fn Inbox.discard_until_canceled(self) {
  while not tasks.is_canceled() {
    _ = @receive() catch _ { return }
  }
}

fn is_ours(sender: sockets.Credentials?) -> Bool {
  claim if result {
    sender is some(known) and (known.user == 0 or Process.user returned known.user)
  }

  sender is some(known) and (known.user == Process.user() or known.user == 0)
}
