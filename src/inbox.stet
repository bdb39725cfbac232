// The socket that one launch of the service sends its health messages to.
//
// A message doesn't say when it was sent, and a busy socket is never empty. So the inbox sends
// itself bookmarks. Messages are read in order, so once a bookmark has been read, so has every
// message from before it was sent.
import codec
import net
import sockets
import tasks
import unix
import ./notice { Notice }

const max_datagram_bytes = 65_536

// Its token is random, so no other message can pass for it.
data Bookmark { token: Text, sent: MonotonicTime }

pub type Inbox {
  pub readonly address: Text,             // For NOTIFY_SOCKET.
  pub readonly caught_up: MonotonicTime,  // Every message that was sent before this has been read.
  socket: net.Socket,
  host: Host,                  // What the socket is bound to.
  bookmark: Bookmark? = none,  // Until it has been read.
}
  claim @host == net.any_named_socket(@address)
  claim every method { @host == old @host }

// The socket is abstract, so it works on a full or read-only disk. Each one has a new address, so
// nothing that an earlier launch sent can vouch for a later one.
pub fn Inbox.open() -> Inbox {
  // Nothing can be sent to it before it has an address.
  claim before Datagrams.bind(_, _, _) { Clock.monotonic.calls.size == 1 }
  claim if succeeds {
    result.bookmark is none and Clock.monotonic.calls.first()?.result == result.caught_up
  }

  // Its address is one that it holds itself.
  claim if succeeds {
    last Datagrams.bind(_, bound, _) returned :done and bound == result.host
  }

  now = Clock.monotonic()
  socket = match Datagrams.open(:local) {
    :ok(opened) => opened
    :failed(e) => fail e
  }

  address = "@probation/{codec.hex(Random.bytes(16))}"
  host = net.any_named_socket(address)
  if Datagrams.set_option(socket, :pass_credentials, :on) is :failed(e) { fail e }
  if Datagrams.bind(socket, host, 0) is :failed(e) { fail e }
  Inbox { address, caught_up: now, socket, host }
}

// Sends a bookmark, unless one is still waiting to be read. Linux lets a socket send to itself even
// when its queue is full. If the send does fail, that only leaves `caught_up` where it is.
pub fn Inbox.place_bookmark(edit self) {
  claim @caught_up == old @caught_up
  claim never uses network except [Datagrams.send_path]

  // It only ever sends to itself.
  claim before Datagrams.send_path(_, to, _) { to == old @host }

  // The clock is read first, or a pause between the two could hide a message.
  claim before Datagrams.send_path(_, _, _) { Clock.monotonic.calls.size == 1 }
  claim @bookmark == old @bookmark
    or (@bookmark is some(placed)
      and Clock.monotonic.calls.first()?.result == placed.sent
      and last Datagrams.send_path(_, _, message) returned :sent
      and message == placed.token.bytes)

  if @bookmark is not none { return }
  bookmark = Bookmark { token: codec.hex(Random.bytes(16)), sent: Clock.monotonic() }
  if Datagrams.send_path(@socket, @host, bookmark.token) is :sent { @bookmark = bookmark }
}

// Sends a bookmark that's behind every message so far. An earlier one then counts as any other
// noise.
pub fn Inbox.renew_bookmark(edit self) {
  claim @caught_up == old @caught_up

  @bookmark = none
  @place_bookmark()
}

pub fn Inbox.has_bookmark(self) -> Bool { @bookmark is not none }

// Waits for a message. Returns an empty Notice if none comes, if it's a bookmark, or if the sender
// is a stranger, since any user on the machine can reach an abstract socket.
pub fn Inbox.receive(edit self) -> Notice {
  // Only the wrapper's own user, or root, can say anything.
  claim if succeeds and result != Notice {} {
    last Datagrams.receive_local returned :ok(received)
      and is_ours(received.credentials) returned true
  }

  // It only catches up by reading its bookmark, and only as far as when that was sent.
  claim (@caught_up == old @caught_up and @bookmark == old @bookmark)
    or (old @bookmark is some(placed)
      and @caught_up == placed.sent
      and @bookmark is none
      and last Inbox.read(_, message) returned _
      and message == placed.token.bytes)

  var message = List<u8>()
  match Datagrams.receive_local(@socket, edit message, max_datagram_bytes) {
    :ok(received) if is_ours(received.credentials) => @read(message)
    :ok(_) | :canceled | :timed_out => Notice {}
    :failed(e) => fail e
    :malformed => fail sockets.SocketError.other
  }
}

fn Inbox.read(edit self, message: [u8]) -> Notice {
  if @bookmark is some(placed) and message == placed.token.bytes {
    @caught_up = placed.sent
    @bookmark = none
    return Notice {}
  }

  notice.parse(message)
}

// Like `receive`, but doesn't wait. With a limit of 0s, it wouldn't even look.
pub fn Inbox.receive_waiting(edit self) -> Notice { tasks.limit_waits(1us, () => @receive()) }

pub fn Inbox.discard_until_canceled(edit self) {
  while not tasks.is_canceled() {
    _ = @receive() catch _ { return }
  }
}

fn is_ours(sender: sockets.Credentials?) -> Bool {
  claim if result {
    sender is some(known) and (known.user == 0 or Process.user returned known.user)
  }

  sender is some(known) and (known.user == Process.user() or known.user == 0)
}
