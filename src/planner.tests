import random
import ./evidence { Outcome }
import ./hunt { Chance, max_builds }
import ./samples { one_console }
import ./vote { Vote, is_rejection }

fn settings_for(builds: Size, crash_rate: Chance) -> Settings {
  Settings { title: "Wake", first_build: 1, last_build: builds, crash_rate }
}

// The next build for a console that rejects these builds.
fn next_for(settings: Settings, findings: Findings, rejected: [Bool], running: [Size]) -> Size? {
  situation = Situation(settings, findings, rejected)
  situation.next_build(situation.choices(), running)
}

// The next build for the console that had all of these results.
fn next_alone(settings: Settings, tallies: [Tally], running: [Size]) -> Size? {
  next_for(settings, one_console(tallies), tallies.map(tally => is_rejection(tally)), running)
}

// Returns the builds that some consoles get if they all ask before any has reported.
fn handed_out(tallies: [Tally], rate: Chance, consoles: Int) -> List<Size> {
  var running = List.filled(tallies.size, Size(0)), builds = List<Size>()
  for _ in 0..consoles {
    build = next_alone(settings_for(tallies.size, rate), tallies, running) else break
    running[build] += 1
    builds.push(build)
  }

  builds
}

test "a crash that nearly always happens is bisected, around the running trials" {
  builds = handed_out(List.filled(400, Tally {}), 0.999999, 7)
  expect builds[0] == 199
  expect builds.sorted() == [49, 99, 149, 199, 249, 299, 349]
}

test "a rare crash is first looked for 1/e of the way along" {
  expect handed_out(List.filled(1000, Tally {}), 0.0001, 1) == [367]
}

// Returns 400 tallies, in which the builds from `first` up to `end` are unusable.
fn with_unusable(first: Size, end: Size) -> List<Tally> {
  List.filled_by(400, build => Tally { unusable: if first <= build < end { 1 } else { 0 } })
}

test "an unusable build is passed over for its neighbor, until there are four in a row" {
  expect handed_out(with_unusable(199, 202), 0.999999, 1) == [198]
  expect handed_out(with_unusable(199, 203), 0.999999, 2) == [99, 301]
}

test "a run's ends are found first, then the builds beside it are tried, and then its widest gap" {
  var tallies = with_unusable(100, 104)
  tallies[99] = Tally { passes: 1 }
  tallies[299] = Tally { unusable: 1 }
  tallies[303] = Tally { passes: 1 }
  tallies[304] = Tally { crashes: 6 }
  expect handed_out(tallies, 0.9, 1) == [301]
  for build in 300..303 { tallies[build] = Tally { unusable: 1 } }
  expect handed_out(tallies, 0.9, 1) == [303]
  tallies[303] = Tally { passes: 1, crashes: 1 }
  expect handed_out(tallies, 0.9, 8) == [99, 99, 99, 99, 99, 201, 250, 152]
}

test "the rate isn't measured on a run of unusable builds at the end of the range" {
  var tallies = with_unusable(396, 400)
  for build in [40, 41, 42, 350] { tallies[build] = Tally { passes: 1 } }
  expect handed_out(tallies, 0.1, 1)[0] < 350
}

test "a build that keeps passing is compared with the last, until the rate is known" {
  expect handed_out([Tally {}, Tally {}], 0.01, 6) == [0, 0, 1, 0, 0, 1]
  expect handed_out([Tally {}, Tally { crashes: 1 }, Tally { crashes: 5 }], 0.01, 6) == [0; 6]
}

test "a hunt that has only seen passes turns to the newest usable build" {
  var tallies = List.filled(100, Tally {})
  tallies[99] = Tally { unusable: 1 }
  for build in 40..44 { tallies[build] = Tally { passes: 1 } }
  builds = handed_out(tallies, 0.1, 3)
  expect builds[0] == 98 and builds[1] == 98 and builds[2] < 98
}

test "a console isn't given a usable build that it rejects, even to measure the rate" {
  findings = one_console([Tally { passes: 2 }, Tally {}, Tally {}])
  (rejected, expected) = each<([Bool; 3], Size?)>(
    ([false, false, false], 2),
    ([false, false, true], 1),
    ([false, true, true], 0),
    ([true, true, false], none),
  )

  expect next_for(settings_for(3, 0.1), findings, rejected, [0, 0, 0]) == expected
}

test "a dead end leaves out the part of a suspect that the console could rule out" {
  // Builds 1 to 3 are one suspect, but build 1 is only in doubt on another console's word.
  tallies = [Tally { passes: 99 }, Tally {}, Tally {}, Tally {}, Tally {}, Tally { crashes: 1 }]
  (ran, in_doubt) = (Vote { consoles: 2, rejections: 1 }, Vote { consoles: 1, rejections: 1 })
  findings = Findings {
    tallies,
    votes: [ran, in_doubt, in_doubt, ran, ran, ran],
    has_several_consoles: true,
  }

  rejected = [false, false, true, true, true, false]

  // Builds 2 to 5 have just under 4/5, and the suspect would have half without build 1.
  (confidence, has_trial) = each((0.8, true), (0.7, false))
  settings = Settings { ..settings_for(6, 0.5), confidence }
  expect suspects.outlook(settings, findings).status is :searching
  expect (next_for(settings, findings, rejected, [0; 6]) is not none) == has_trial
}

test "a search hands out a build in doubt as it would a usable one" {
  var tallies = List.filled(400, Tally {})
  for build in 199..210 { tallies[build] = Tally { unusable: 1 } }
  (rejected, running) = (List.filled(400, false), List.filled(400, Size(0)))
  expect next_for(settings_for(400, 0.999999), one_console(tallies), rejected, running) == 199
}

test "a second word is first asked on the build that best splits the suspect" {
  findings = one_console(List.filled(99, Tally { unusable: 1 }) + [Tally {}])
  (rejected, running) = (List.filled(100, false), List.filled(100, Size(0)))
  expect next_for(settings_for(100, 0.999999), findings, rejected, running) == 49
}

test "a likely suspect is tried until it crashes, and then nothing is" {
  expect handed_out([Tally { passes: 100 }, Tally {}], 0.5, 2) == [1, 1]
  expect handed_out([Tally { passes: 100 }, Tally { crashes: 1 }], 0.5, 2) == []
  expect handed_out([Tally { passes: 100 }, Tally { unusable: 1 }], 0.5, 2) == []
}

test "a lone suspect meets the highest confidence, however its builds' probabilities round" {
  settings = Settings {
    ..settings_for(max_builds, each(0.000001, 0.3, 0.999999)),
    confidence: 0.999999,
  }

  passes = each(0, 1, 1_000_000_000)
  var tallies = List.filled(max_builds, Tally { passes, unusable: passes + 1 })
  tallies[max_builds - 1] = Tally {}
  expect next_alone(settings, tallies, List.filled(max_builds, Size(0))) == max_builds - 1
}

type Few = Int where 0 <= it <= 3
type Percent = Int where 1 <= it <= 99

test "every hunt that isn't found or stuck has a trial" (counts: [(Few, Bool, Few)], rate: Chance) {
  tallies = [Tally { unusable: each(0, 1) }] + counts.map(((passes, has_crashed, unusable)) => {
    Tally { passes, crashes: if has_crashed { 1 } else { 0 }, unusable }
  })

  status = suspects.outlook(settings_for(tallies.size, rate), one_console(tallies)).status
  expect handed_out(tallies, rate, 3).size == if status is :found | :stuck { 0 } else { 3 }
}

// A plain model of the doubt that will be left once these trials have ended. It goes through every
// way that they can end.
fn doubt_after(probabilities: [F64], trials: [Int], rate: F64) -> F64 {
  var doubt = 0.0
  for crashed in 0..1 << trials.size {
    joint = List.filled_by(probabilities.size, culprit => {
      var chance = probabilities[culprit]
      for trial, build in trials {
        crash_chance = if build >= culprit { rate } else { 0.0 }
        chance *= if ((crashed >> trial) & 1) == 1 { crash_chance } else { 1.0 - crash_chance }
      }

      chance
    })

    for chance in joint.filter(chance => chance > 0.0) {
      doubt -= chance * (chance / joint.sum()).ln()
    }
  }

  doubt
}

test "the gains match a plain model" (weights: [Percent; 4], builds: [Few], percent: Percent) {
  rate = F64(percent) / 100.0
  probabilities = weights.map(weight => F64(weight) / F64(weights.sum(other => Int(other))))
  trials = builds.first_items(6).map(build => Int(build))
  running = List.filled_by(4, build => Size(trials.count(trial => trial == build)))
  for build, gain in expected_gains(probabilities, running, rate) {
    expected =
      doubt_after(probabilities, trials, rate) - doubt_after(probabilities, trials + [build], rate)
    expect gain.is_near(expected, 1e-9)
  }
}

// Plays a hunt of 100 builds to its end, with consoles that finish in a random order. Every
// seventh build is unusable. Returns the outlook and the number of trials.
fn play(
  edit rng: random.Rng,
  culprit: Int,
  guessed_rate: Chance,
  rate: F64,
  consoles: Int = 4,
) -> (Outlook, Int) {
  settings = settings_for(100, guessed_rate)
  var tallies = List.filled(100, Tally {}), running = List.filled(100, Size(0))
  var busy = List<Size>(), trials = 0
  loop {
    while busy.size < consoles {
      build = next_alone(settings, tallies, running) else break
      running[build] += 1
      busy.push(build)
    }

    if busy.is_empty() {
      return (suspects.outlook(settings, one_console(tallies)), trials)
    }

    done = busy.swap_remove(rng.below(busy.size))
    crashes = done >= culprit and rng.float() < rate
    outcome: Outcome = if done % 7 == 3 { :unusable } else if crashes { :crash } else { :pass }
    running[done] -= 1
    tallies[done] = tallies[done].with_outcome(outcome)
    trials += 1
  }
}

// The guess is right, three times too high or three times too low.
test "hunts find their culprits without wasting trials" {
  set_time_limit(120s)
  (guessed_rate, rate) = each((0.3, 0.3), (0.3, 0.1), (0.1, 0.3))
  var rng = random.new(1), right = 0, all_trials = 0
  for culprit in 0..100 {
    (outlook, trials) = play(edit rng, culprit, guessed_rate, rate)
    expect outlook.status is :found
    expect F64(trials) * rate <= 100.0
    if outlook.suspects[0].first <= culprit <= outlook.suspects[0].last { right += 1 }
    all_trials += trials
  }

  expect right >= 95
  expect F64(all_trials) / 100.0 * rate <= 35.0
}

// If this fails, measure the table in README.md's "How it chooses" again.
test "a lone console is right about as often as README.md says, and always sure" {
  set_time_limit(120s)
  (guessed_rate, rate, percent) = each((0.3, 0.3, 97), (0.3, 0.1, 93), (0.9, 0.3, 70))
  var rng = random.new(1), right = 0
  for n in 0..200 {
    (outlook, _) = play(edit rng, n % 100, guessed_rate, rate, consoles: 1)
    expect outlook.status is :found
    if outlook.suspects[0].first <= n % 100 <= outlook.suspects[0].last { right += 1 }
  }

  expect (right / 2 - percent).abs() <= 6
}
