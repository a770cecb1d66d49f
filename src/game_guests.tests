// The guests' habits, as they show on the screen.
import ./band { last_corner }
import ./deal { Deal, Griefs }
import ./game { Game, bid_line, game_on, play, strums, walk_in }
import ./sample { order_of, unwrapped }
import ./walk { Walk }

// You're ready at corner 5, Tasha at 3, Royal at 4, Junie at 2, Yvette at 4 and Mr. Alcide at 6.
fn guest_game() -> Game {
  griefs = Griefs { band: :yvette_alcide, leader: 5, musicians: [3, 4, 2, 4, 6] }
  order = order_of(:yvette_alcide, [:tasha, :junie, :yvette, :royal, :alcide])
  game_on(Walk(Deal { griefs, orders: [order; 10] }))
}

test "the guests bid by their habits, and can be asked by instrument" {
  var game = guest_game()
  expect bid_line(game, "Tasha").starts_with("Tasha, trumpet 2 ")
  expect bid_line(game, "Tasha").contains("takes your arm")
  expect bid_line(game, "Junie").starts_with("Junie, drum 2 ")
  expect not bid_line(game, "Junie").contains("handkerchief")
  expect bid_line(game, "Yvette").starts_with("Yvette, tambourine 1 ")
  expect bid_line(game, "Royal").starts_with("Royal, tuba 1 ")
  expect bid_line(game, "Royal").contains("polishes")
  expect bid_line(game, "Mr. Alcide").starts_with("Mr. Alcide, banjo 0 ") and not strums(game)
  answer = play(edit game, ["ask trumpet"])
  expect answer.starts_with("You fall in beside Tasha. \"Two,") and answer.contains("huckabuck")
}

test "Mr. Alcide goes by what's left of a raise" {
  (raised, bid, does_strum) = each((4, 0, false), (5, 4, true))
  var game = guest_game()
  _ = game.answer("raise {raised}")
  expect bid_line(game, "Mr. Alcide").starts_with("Mr. Alcide, banjo {bid} ")
  expect strums(game) == does_strum
  expect play(edit game, ["bids"]).contains("At corner 1, you raised {raised}.")
}

test "raising one at each corner finds where Mr. Alcide is ready" {
  var game = guest_game()
  for _ in 1..=5 {
    expect not strums(game)
    _ = game.answer("raise 1")
  }

  expect bid_line(game, "Mr. Alcide").starts_with("Mr. Alcide, banjo 0 ") and strums(game)
  expect bid_line(game, "Tasha").starts_with("Tasha, trumpet 2 ")
  expect bid_line(game, "Tasha").contains("takes your arm")
  scene = play(edit game, ["call"])
  expect scene.contains("The whole street dances") and scene.contains("Miss Odile puts a plate")

  repast = play(edit game, ["pass"])
  expect repast.contains(unwrapped("""
    Tasha was ready at corner 3.
    At corner 2, said 2 and needed 1.
    At corner 3, said 2 and needed 0.
    At corner 4, said 2 and needed 0.
    At corner 5, said 2 and needed 0.
    At corner 6, said 2 and needed 0.
    "I wasn't
    """))
  expect repast.contains(unwrapped("""
    Mr. Alcide was ready at corner 6.
    At corner 1, said 0 and needed 5.
    At corner 2, said 0 and needed 4.
    At corner 3, said 0 and needed 3.
    At corner 4, said 0 and needed 2.
    At corner 5, said 0 and needed 1.
    "I said none
    """))
  expect not ["Cleo", "Miss Odile", "Desmond"].any(name => repast.contains(name))
}

test "with only passes Mr. Alcide never strums, and he drops out of an early call" {
  var game = guest_game()
  for corner in 1..=last_corner {
    expect walk_in(game).round.corner == corner and not strums(game)
    if corner == 5 {
      var early = copy game
      scene = play(edit early, ["call"])
      expect scene.contains("Too soon") and scene.contains("Mr. Alcide turns to his right")
    }

    _ = game.answer("pass")
  }
}
