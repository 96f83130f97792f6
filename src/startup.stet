// Before the server answers anything, this brings the orders into line with the network file, and
// tells the operator about those that it can't.
import error
import unix { Stderr }
import server/rules
import ./network { Network }
import ./overbooked
import ./state { database }
import ./stranded

pub fn check_orders(network: Network) {
  // Each order is a change of its own, so that it moves as a whole or not at all.
  for order in stranded.orders(network, database.state(), Clock.now()) {
    database.change(rules.no_caller(), (state, tx) => {
      stranded.pick_again(edit state, network, order, tx.now)
    }) catch e {
      if e is error.Error(failure) { Log.line("can't save a change: {failure}") }
      report("stranded: {order}")
    }
  }

  for day in overbooked.days(network, database.state(), Clock.now()) { report("overbooked: {day}") }
}

// The log would quote a long name and cut a long line short, and it may drop lines.
fn report(line: Str) {
  if Stderr.write("{line}\n") is :failed(_) { fail error.other("can't write to standard error") }
}
