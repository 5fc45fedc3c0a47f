import ./game { Game }
import ./window { Width }

// Returns the crowd at a minute, for a window that opens at minute 100.
fn crowd_at(minute: Size, width: Width, trust: Trust = 100, posted_at: Size = 0) -> Size {
  var crowd = Crowd.new()
  for now in posted_at..=minute { crowd.pass_minute(now, Window { opens: 100, width }, trust) }
  crowd.size()
}

test "visitors gather as the window nears, and more for a narrow one" {
  expect crowd_at(54, :five) == 0 and crowd_at(72, :five) == 20
  expect Width.all.map(width => crowd_at(100, width)) == [50, 40, 25, 15, 10, 6]
}

test "fewer come on short notice, or if they don't trust the warden" {
  expect crowd_at(100, :five, posted_at: 82) == 20
  expect crowd_at(100, :five, trust: 40) == 20
}

test "they wander off a few at a time after a long wait" {
  expect crowd_at(104, :twenty) == 25
  expect 0 < crowd_at(150, :twenty) < crowd_at(130, :twenty) < 25
  expect crowd_at(170, :twenty) == 0
}

test "a full crowd has visitors who wait for each length of time from 50 to 69 minutes" {
  var crowd = Crowd.new(), waits = Set<Int>()
  for now in 0..100 {
    before = crowd.size()
    crowd.pass_minute(now, Window { opens: 100, width: :five }, 100)
    for departure in crowd.departures[before..] { waits.add(departure - now) }
  }

  expect waits.size == 20 and waits.all(wait => 50 <= wait <= 69)
}

test "with full notice, the share of a crowd that comes is the trust" (width: Width, trust: Trust) {
  expect crowd_at(99, width, trust) == [50, 40, 25, 15, 10, 6][Int(width)] * trust / 100
}

test "putting a window off again and again doesn't pile up a crowd" (trust: Trust) {
  var crowd = Crowd.new()
  lead = each(1..=45)
  for now in 0..500 {
    crowd.pass_minute(now, Window { opens: now + lead, width: :five }, trust)
    expect crowd.size() <= trust / 2
  }
}

test "nobody comes without a window" {
  var crowd = Crowd.new()
  for now in 0..100 { crowd.pass_minute(now, none, 100) }
  expect crowd.size() == 0
}

test "holding Enter while the clock runs draws no more visitors than trust allows" {
  var game = Game.with_seed(3, days: 1)
  _ = game.press("--<<<<<<< ")

  // The draft keeps 20 minutes ahead of the clock, so each Enter puts the window off by a minute.
  for _ in 0..45 {
    _ = game.press("\r")
    game.wait(1, 300ms)
  }

  expect game.screen().contains("Day 1 08:45") and game.screen().contains("Trust 60%")
  expect game.app.season.stand(:abbot).crowd.size() == 30
}
