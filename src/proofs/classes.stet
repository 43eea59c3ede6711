// README.md's table of profiles, written out plainly. Keep it apart from the code's scores.
part of classes

// One of README.md's scores, in thousandths.
spec fn listed_fit(value: Int, corners: (Int, Int, Int, Int)) -> Int {
  (low, from, to, high) = corners
  if value <= low or value >= high { return 0 }
  if value < from { return 1000 * (value - low) / (from - low) }
  if value > to { return 1000 * (high - value) / (high - to) }
  1000
}

spec fn listed_score(
  echo: Echo,
  strength: (Int, Int, Int, Int),
  flatness: (Int, Int, Int, Int),
  uniformity: (Int, Int, Int, Int),
) -> Int {
  min(
    listed_fit(echo.strength, strength),
    min(listed_fit(echo.flatness, flatness), listed_fit(echo.uniformity, uniformity)),
  )
}

// Every echo gets the class that README.md's table of profiles gives it.
pub proof fn classes_follow_the_profiles(echo: Echo) {
  spec insects =
    listed_score(echo, (0, 500, 2500, 3500), (100, 300, 1000, 1200), (100, 200, 900, 1000))
  spec ground =
    listed_score(echo, (1000, 2000, 7500, 8000), (-600, -400, 200, 400), (100, 200, 850, 950))
  spec tumbling =
    listed_score(echo, (4500, 5000, 7500, 8000), (-150, -50, 50, 150), (800, 900, 1050, 1100))
  spec melting =
    listed_score(echo, (5500, 6000, 7500, 8000), (-150, -50, 400, 600), (800, 900, 1050, 1100))
  spec rain =
    listed_score(echo, (0, 500, 5000, 6000), (-150, -50, 400, 600), (850, 950, 1050, 1100))
  spec (hail, clutter) = (max(tumbling, melting), max(insects, ground))
  claim class_of(echo)
    == if echo.strength == -32_768 {
      :unseen
    } else if echo.strength < 500 {
      :dry
    } else if echo.flatness == -32_768 or echo.uniformity == -32_768 {
      :unseen
    } else if clutter >= hail and clutter >= rain {
      :clutter
    } else if hail >= rain {
      :hail
    } else {
      :rain
    }

  prove scores_of(echo).hail == hail
  prove scores_of(echo).clutter == clutter
}
