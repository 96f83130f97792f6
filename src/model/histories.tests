// Plays random histories against the slow model. Each leans toward the steps that its title names.
import sim
import ../crews { Capacity }
import ./game { Game, network_with }
import ./world { Depot, horizon, items, Site }

test "quotes and bookings agree with the model" {
  set_time_limit(120s)
  simulate(() => {
    var game = Game()
    for step in 0..100 {
      game.take_step()
      if step % 20 == 19 { game.audit() }
    }
  })
}

test "restarts on other schedules agree with the model" {
  set_time_limit(120s)
  simulate(() => {
    var game = Game()
    for step in 0..60 {
      game.take_step()
      if step % 5 == 4 { game.restart() }
    }

    game.audit()
  })
}

test "moves, requotes and the visits at risk agree with the model" {
  set_time_limit(120s)
  simulate(() => {
    var game = Game()
    for step in 0..50 {
      game.take_step()
      if step % 10 == 9 { game.restart() }
      if step % 2 == 1 { game.move() }
      game.compare_risks()
    }

    game.audit()
  })
}

test "loads that ship while the schedules keep changing agree with the model" {
  set_time_limit(120s)
  simulate(() => {
    var game = Game()
    for _ in 0..12 {
      game.shop(sim.one_of(Depot.all))
      game.take_step()
      game.restart()
      for _ in 0..2 { game.ship() }
      game.compare_risks()
      game.move()
    }
  })
}

test "a collection is at risk whenever goods that were due before it are" {
  set_time_limit(120s)
  simulate(() => {
    var game = Game()
    for _ in 0..12 {
      game.book_two_visits(sim.one_of(Depot.all))
      game.restock(sim.one_of(Site.all), sim.one_of(items))
      game.take_step()
      game.ship()
      if Sim.below(3) == 0 { game.restart() } else { game.move() }
      game.compare_risks()
    }
  })
}

test "a move never delays a visit that has nothing wrong with it, however scarce its goods are" {
  set_time_limit(120s)
  simulate(() => {
    var game = Game()
    for step in 0..12 {
      for _ in 0..2 { game.shop(sim.one_of(Depot.all)) }
      for _ in 0..2 { game.restock(sim.one_of(Site.all), sim.one_of(items)) }
      game.take_step()
      if step % 4 == 3 { game.restart() }
      game.check_safe_visits_can_stay()
      game.move()
      game.compare_risks()
    }
  })
}

test "waits agree with the model when the crews are off for long enough for slow trucks to come" {
  set_time_limit(120s)
  simulate(() => {
    var game = Game()
    for _ in 0..12 {
      game.pass_time()
      depot = sim.one_of([Depot.oakland, :austin])
      today = game.model.today(depot.clock)
      day_off = Capacity { stops: 0, collections: 0 }
      game.model.upsets =
        List.filled_by(Sim.below(horizon), days => :crew(depot, today + days, day_off))
      game.desk.network = network_with(game.model.upsets)
      for site in Site.all {
        for item in items { game.restock(site, item) }
      }

      for _ in 0..4 { game.shop(depot) }
    }
  })
}
