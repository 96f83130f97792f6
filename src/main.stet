// promise --listen HOST:PORT --network FILE [--data DIR]
//
// A UDP server that gives a checkout the earliest delivery date that can be kept. README.md has the
// protocol. The clients' tokens are in STOREFRONT_TOKEN and WAREHOUSE_TOKEN.
import cli
import error
import net
import serving
import system
import tasks
import server/config
import server/saved_state
import ./access
import ./moves
import ./network
import ./orders
import ./protocol
import ./service { Service }
import ./startup
import ./state { database, State }
import ./stranded

// Only these take units or a crew's stops, so their claims cover every way to take them.
claim never uses State.add_pick except [orders.book, moves.move, stranded.pick_again]
claim never uses State.add_stop except [orders.book, moves.move]

// A shutdown gives a request that has begun this long to finish.
const request_timeout = 5s

data Options is cli.Cli {
  listen: net.Address,  // where clients send their datagrams
  network: cli.File,    // the catalog, and the warehouses, trucks and crews
  data: cli.File?,      // the folder that holds stock and orders (data by default)
}

data Datagram { sender: net.Peer, bytes: List<u8> }

fn next_datagram(socket: net.Socket) -> tasks.Next<Datagram> {
  var bytes = List<u8>()

  // A longer datagram is dropped.
  match Udp.receive(socket, edit bytes, protocol.max_request_size) {
    :ok(_, sender) => :ok(Datagram { sender, bytes })
    :refused | :timed_out => :not_yet
    :closed | :canceled | :malformed => :done
  }
}

fn answer(service: Service, socket: net.Socket, datagram: Datagram) {
  tasks.uncanceled(request_timeout, () => {
    reply = service.respond(datagram.bytes) else return

    // If this is lost, the client sends its request again.
    _ = Udp.reply(socket, datagram.sender, reply)
  })
}

// Gives each datagram a task of its own, so that a quote doesn't wait for someone else's write.
// Returns true if it was canceled, and false if the socket failed.
fn serve(service: Service, socket: net.Socket) -> Bool {
  // No request moves a pick without raising its order's revision.
  claim never uses State.begin_repick

  tasks.workers<Datagram>(
    limits: tasks.request_limits,
    () => next_datagram(socket),
    datagram => answer(service, socket, datagram),
  )
  tasks.is_canceled()
}

fn serve_until_stopped(service: Service, address: net.Address) {
  socket = net.listen_udp(address.host, address.port)
  Console.line("listening on {address}")
  was_told_to_stop =
    tasks.cancel_when(() => serve(service, socket), () => { _ = Signal.wait_for_term() })
  if not was_told_to_stop { fail error.other("the socket failed") }
}

// The exit code is 2 for a bad setting, 3 if the data is in use, 4 if it's damaged, and 1 for any
// other failure.
fn main() {
  system.private_file_modes()  // so that this machine's other users can't read what it saves
  options = cli.read<Options>("promise")
  data: Path = options.data?.path() else "data"
  service = Service {
    network: network.load(options.network.path()),
    tokens: access.tokens_from_env(),
  }

  _serving = serving.begin()
  with saved_state.Store = database.open_in(data) {
    if database.state().name_missing_from(service.network, Clock.now()) is some(name) {
      fail config.invalid("--network", "it doesn't have {name}, which open orders use")
    }

    database.upkeep().run(() => {
      startup.check_orders(service.network)
      serve_until_stopped(service, options.listen)
    })
  }
}
