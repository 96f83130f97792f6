// Turns a request into its reply. A write is answered only once it's safely on disk, and a read
// sees only what's on disk.
import cores
import error
import json
import server/rules
import server/saved_state
import ./access { Tokens }
import ./inventory
import ./moves
import ./network { Network }
import ./orders
import ./protocol { error_reply, NewDate, Reply, Request }
import ./quotes
import ./rejection { Rejection }
import ./risks
import ./state { database, State }

pub data Service { network: Network, tokens: Tokens }

// Returns none if the datagram should get no reply.
pub fn Service.respond(self, datagram: [u8]) -> Text? {
  // A request is carried out only for the token of its own role.
  claim before run(_, request) { access.Tokens.grants(_, request.role(), _) returned true }

  header = try protocol.read_header(datagram)
  if not @tokens.is_known(header.token) {
    // A stranger never gets more bytes than they sent.
    refusal = protocol.write_reply(header.id, rejection_reply(:unauthorized))
    return if refusal.size <= datagram.size { refusal } else { none }
  }

  reply = {
    request = protocol.read_request(datagram)
    if not @tokens.grants(request.role(), header.token) { fail Rejection.forbidden }
    run(@network, request)
  } catch e {
    match e {
      json.Error(mistake) => error_reply("bad_request", mistake.public_message())
      Rejection(reason) => rejection_reply(reason)
      error.Error(failure) => {
        Log.line("can't save a change: {failure}")
        error_reply("server_error", "the change may not have been saved, and is safe to send again")
      }
    }
  }

  protocol.write_reply(header.id, reply)
}

fn rejection_reply(reason: Rejection) -> Reply { error_reply(reason.name, reason.message) }

fn run(network: Network, request: Request) -> Reply {
  // Asking reserves nothing.
  claim if request is :quote(_) | :at_risk(_) | :order(_) | :requote(_) {
    saved_state.Database.change never called
  }

  // A quote's reply is the answer to the question that was asked.
  claim before quotes.quote(_, _, question, _) {
    request is :quote(asked) and identical(question, asked)
  }

  claim if succeeds and request is :quote(_) {
    last quotes.quote returned reply and identical(reply, result)
  }

  // A write is confirmed only once it's saved.
  claim if succeeds and request is :book(_) | :cancel(_) | :move(_) | :supply(_) | :ship(_) {
    saved_state.Database.change returned _
  }

  match request {
    :quote(question) => quotes.quote(network, database.state(), question, Clock.now())
    :book(new) => save((state, now) => {
      orders.book(edit state, network, new.order, new.postal_code, new.visits, now)
      :booked
    })
    :cancel(name) => save((state, _) => {
      orders.cancel(edit state, name.order)
      :canceled
    })
    :at_risk(query) => list_risks(network, query.cursor)
    :order(name) => :order(orders.report(database.state(), name.order))
    :requote(visit) => :requote(NewDate {
      date: moves.requote(network, database.state(), visit.order, visit.from, Clock.now()),
    })
    :move(move) => save((state, now) => :moved(moves.move(edit state, network, move, now)))
    :stock(shelf) =>
      :shelf(inventory.report(network, database.state(), shelf.warehouse, shelf.item, Clock.now()))
    :supply(supply) =>
      save((state, now) => :shelf(inventory.set_supply(edit state, network, supply, now)))
    :picks(query) => :picks(inventory.list_picks(network, database.state(), query))
    :ship(shipment) => save((state, now) => {
      inventory.ship(edit state, network, shipment, now)
      :shipped(inventory.receipt(state, shipment))
    })
  }
}

// This may read every order, so it lets other requests be answered meanwhile.
fn list_risks(network: Network, cursor: Str) -> Reply {
  (state, now) = (database.state(), Clock.now())
  page = cores.compute(() => risks.list(network, state, cursor, now))
    else return error_reply("server_error", "the server is busy, so send that again")
  :at_risk(page)
}

// Changes run one at a time, so what `make_edit` checks still holds when it's saved.
fn save(make_edit: pure fn(edit State, Moment) -> Reply fails Rejection) -> Reply {
  database.change(rules.no_caller(), (state, tx) => make_edit(edit state, tx.now))
}
