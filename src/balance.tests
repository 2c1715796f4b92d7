import ./calendar { hours }
import ./volume { exactly }

fn about(liters: Int, least: i128?, most: i128?) -> Volume {
  Volume { liters, least, most, is_estimate: true }
}

fn line(role: Role, counted: Volume?) -> Line {
  Line { meter: "m", role, extent: hours(0, 1), volume: counted, straddles_move: false }
}

test "loss is what entered, less what left or reached customers" {
  lines = [
    line(:supplied, exactly(1000)),
    line(:transferred_in, exactly(200)),
    line(:transferred_out, exactly(300)),
    line(:exported, exactly(50)),
    line(:consumed, exactly(400)),
    line(:consumed, exactly(350)),
  ]

  expect loss(lines) == :known(exactly(100))
  expect total(lines, :consumed) == exactly(750)
}

test "a zone with no meters loses nothing" { expect loss([]) == :known(exactly(0)) }

test "an unread meter hides the loss and its own total, and no other" {
  lines = [
    line(:supplied, exactly(1000)),
    line(:transferred_out, exactly(5)),
    line(:transferred_out, none),
  ]
  expect loss(lines) == :missing_readings
  expect total(lines, :transferred_out) is none and total(lines, :supplied) == exactly(1000)
}

test "a loss is only given if the transfer can't explain more than half of it" {
  sent = line(:transferred_out, about(200, 0, 400))
  expect loss([line(:supplied, exactly(201)), sent]) == :uncertain_transfer
  expect loss([line(:supplied, exactly(each(400, 401, 599))), sent]) == :uncertain_transfer
  expect loss([line(:supplied, exactly(600)), sent]) == :known(about(400, 200, 600))

  received = line(:transferred_in, about(200, 150, 400))
  expect loss([received, line(:consumed, exactly(each(150, 101)))]) == :uncertain_transfer
  expect loss([received, line(:consumed, exactly(100))]) == :known(about(100, 50, 300))
}

test "a loss is only given if the usage that straddles a move can't explain more than half" {
  used = line(:consumed, about(200, 0, 400))
  moved = Line { ..used, straddles_move: true }
  expect loss([line(:supplied, exactly(each(400, 401, 599))), moved]) == :uncertain_transfer
  expect loss([line(:supplied, exactly(600)), moved]) == :known(about(400, 200, 600))
  expect loss([line(:supplied, exactly(400)), used]) == :known(about(200, 0, 400))
}

test "a loss of zero or below is only given if the transfer can't hide one above zero" {
  sent = line(:transferred_out, about(200, 0, 400))
  expect loss([line(:supplied, exactly(each(1, 200))), sent]) == :uncertain_transfer
  expect loss([line(:supplied, exactly(0)), sent]) == :known(about(-200, -400, 0))

  received = line(:transferred_in, about(200, 150, 400))
  expect loss([received, line(:consumed, exactly(399))]) == :uncertain_transfer
  expect loss([received, line(:consumed, exactly(400))]) == :known(about(-200, -250, 0))

  // Doubt that's at no boundary only shows in the bounds.
  expect loss([received, line(:consumed, about(400, 0, 400))]) == :known(about(-200, -250, 400))
}

test "usage that has no most leaves its total with no most, and the loss with no least" {
  lines = [
    line(:supplied, exactly(500)),
    line(:consumed, about(200, 50, none)),
    line(:consumed, exactly(100)),
  ]
  expect total(lines, :consumed) == about(300, 150, none)
  expect loss(lines) == :known(about(200, none, 350))
}

test "usage that straddles a move and has no most could explain any loss" {
  moved = Line { ..line(:consumed, about(200, 0, none)), straddles_move: true }
  expect loss([line(:supplied, exactly(each(200, 201, 1_000_000))), moved]) == :uncertain_transfer
  expect loss([line(:supplied, exactly(0)), moved]) == :known(about(-200, none, 0))
}
