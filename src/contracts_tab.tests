import ./game
import ./offers { Customer }
import ./player { Player, down, left, right, single_spaced, up }

const crane_for_grocer = `"Move the cargo" is too slow for the Grocer. Use "adjustable wagon".`
const jacks_for_grocer = `"Swap the wheels" is too slow for the Grocer. Use "adjustable wagon".`

// Returns the line under the offers after these keys.
fn Player.warning(edit self, keys: Str) -> Text { @press(keys).lines()[19] }

test "the Contracts tab shows today's and tomorrow's offers with their terms, up to day 10" {
  terms = Map.of_pairs([
    (Customer.grocer, "Grocer Fruit 4 WAY 4h 1 $1,000 $3,000"),
    (Customer.car_plant, "Car plant Machines 8 WAY 4h 2 $3,000 $6,000"),
    (Customer.port, "Port Containers 24 WAY 5h 6 $2,000 $4,000"),
    (Customer.refinery, "Refinery Oil 12 WAY 7h 2 $2,000 $3,000"),
    (Customer.mill, "Mill Grain 36 WAY 10h 4 $2,000 $4,000"),
  ])
  rows = offers.draw(1).map(offer => {
    row = terms.get(offer.customer) else panic("every customer has terms")
    row.replace("WAY", if offer.origin is :standard { "east" } else { "west" })
  }) + List.filled(5, Text("No offer"))

  var player = Player.new()
  player.app.game = game.with_cash(1, 90_000)
  _ = player.press(each("4", "\t\t\t"))
  for day in 1..=14 {
    expect single_spaced(player.screen()).contains("▸Today {rows[day - 1]} Tomorrow {rows[day]} ")
    _ = player.press("m ")
  }
}

test "Enter signs today's offer and takes its bond, just once" {
  var player = Player.new()
  expect player.press("4\r").contains("PAUSED  $2,000")
  expect player.screen().contains("$1,000 $3,000  signed")
  expect player.press("\r").contains("You've already signed this offer")
  expect player.app.game.cash() == 2000
  expect player.app.game.today.amount(:contracts) == -1000
}

test "the arrows on a contract's row change its treatment, and no other" {
  var player = Player.new()
  _ = player.press("4" + left + "\r" + left)
  expect player.app.game.yard.plan.of_contract(1) == :move_cargo
  expect single_spaced(player.press(down + left))
    .contains("▸#1 eastbound Grocer 2 to 4 ‹ adjustable wagon ›")
  expect player.app.game.yard.plan.of(:fruit) == :move_cargo

  // The cursor stays there overnight, where Enter signs nothing.
  expect player.press("m \r" + left).contains("‹ swap the wheels  ›")
  expect player.app.game.contracts.in_stage(:open).size == 1
  expect player.press(down).contains("▸Today")
}

test "the cursor stays on its contract when the one above is settled, until its own is" {
  // The Grocer breaks its contract on day 2, and the Port on day 3.
  var player = Player.new()
  expect player.press("4\rm \r" + up).lines()[22].starts_with("▸#2 ")
  is_stepping = each(true, false)
  for (day, selected) in [(2, "▸#2 "), (3, "▸Today")] {
    while is_stepping and player.app.game.today.day == day { player.app.tick() }
    screen = player.press(if is_stepping { " " } else { "m " })
    expect screen.contains(selected) and not screen.contains("#{day - 1} ")
  }
}

test "an unsigned offer's warning goes by its cargo's treatment" {
  var player = Player.new()
  expect player.warning("4") == crane_for_grocer
  expect player.warning("1" + up + right + "4") == jacks_for_grocer
  expect player.warning("1" + up + right + "4") == ""
}

test "I can sign despite the warning, which then goes by the contract's own treatment" {
  var player = Player.new()
  expect player.warning("4\r") == crane_for_grocer and player.app.game.cash() == 2000
  expect player.warning("1" + up + left + "4") == crane_for_grocer
  expect player.warning(down + right) == jacks_for_grocer
  expect player.warning(right) == ""
  expect player.warning("1" + up + right + "4") == "" and player.screen().contains("▸Today")
}

test "each offer warns of just the treatments that are too slow for its customer" {
  warnings = Map.of_pairs([
    (Customer.grocer, [crane_for_grocer, jacks_for_grocer, ""]),
    (
      Customer.car_plant,
      [
        `"Move the cargo" is too slow for the Car plant. Use "adjustable wagon".`,
        `"Swap the wheels" is too slow for the Car plant. Use "adjustable wagon".`,
        "",
      ],
    ),
    (Customer.port, ["", `"Swap the wheels" is too slow for the Port. Use "move the cargo".`, ""]),
    (Customer.refinery, ["", "", ""]),
    (Customer.mill, ["", "", ""]),
  ])
  offered = offers.draw(1)
  expect offered[1..4].map(offer => offer.customer) == [:port, :car_plant, :refinery]

  var player = Player.new()
  player.app.game = game.with_cash(1, 90_000)
  for offer in offered {
    for expected in warnings.get(offer.customer) else panic("every customer is listed") {
      expect player.warning("4") == expected
      _ = player.press("1" + down.repeat(Int(offer.customer.cargo)) + right)
    }

    _ = player.press("m ")
  }

  expect player.warning("4") == "" and player.screen().contains("▸Today    No offer")
}

test "the warning is about the selected row" {
  var player = Player.new()
  player.app.game = game.with_two_contracts(1, 90_000)
  expect player.warning("4").contains("for the Car plant")
  expect player.warning(down) == ""
  expect player.warning(right) == crane_for_grocer
  expect player.warning(down) == ""
  expect player.warning(right).contains("for the Port")
  expect player.warning(down).contains("for the Car plant")
}
