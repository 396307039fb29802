import ./drivers { Move, junctions_on }
import ./invent
import ./models
import ./street_file
import ./town { JunctionId }
import ./towns { saltmarket, saltmarket_file, squareham, straight_street }

fn App.recital(self) -> Recital {
  :reciting(recital) = @screen else panic("there's no trip")
  recital
}

fn App.say(edit self, typed: Str) {
  @draft = typed
  @submit_draft()
}

fn App.take_the_best_way(edit self) {
  while not @recital().is_over() { @say(drivers.call_for(@recital(), :best).text()) }
}

// Where several roads are equally good, she takes the last, and the route that's shown the first.
fn App.take_another_best_way(edit self) {
  while not @recital().is_over() {
    trip = @recital().trip
    to = models.ways_on(@town, drivers.route_of(@recital())).last_where(to => {
      var trial = copy trip
      trial.drive(to) catch _ { return false }
      trial.own_extra_metres == trip.own_extra_metres
    }) else panic("she's cut off")

    @say(drivers.call_along(@recital(), [to]).text())
  }
}

// With this seed, the first trip is from the Station to the Ferry.
fn setting_off() -> App {
  var app = App(saltmarket(), 1)
  app.start_trip()
  app
}

test "a slip is mended by the second clean trip through it" {
  var app = setting_off()
  app.say("east abbey")
  app.ask_for_hint()
  app.take_the_best_way()
  app.end_trip()
  for _ in 0..2 {
    expect app.coach.weakest_first() == [1]
    app.start_trip()
    app.take_the_best_way()
    expect drivers.route_of(app.recital()).has(1)
    app.end_trip()
  }

  expect app.coach.weakest_first().is_empty()
}

test "giving up part of the way is a slip, and what she had typed is forgotten" {
  var app = setting_off()
  for typed in ["east abbey", "right mill", "left nowhere"] { app.say(typed) }
  expect app.draft == "left nowhere"
  app.end_trip()
  expect app.coach.weakest_first() == [9]
  expect app.screen is :reviewing(review) and review.verdict.starts_with("You gave up with 480 m")
  app.start_trip()
  expect app.draft == ""
}

test "she can't go back to the map in the middle of a trip" {
  var app = setting_off()
  app.return_to_map()
  expect app.screen is :reciting(_)
}

test "a trip counts towards the junctions that it was set for, unless she slips or meets a van" (
  seed: Int,
) {
  var app = App(invent.town_from(seed), seed)
  app.coach.record(Set(), Set.of(List.filled_by(app.town.junctions.size, at => JunctionId(at))))
  for needs_hint in [false, true, false, false] {
    app.start_trip()
    if needs_hint { app.ask_for_hint() }
    app.take_another_best_way()
    (ended, owed) = (app.recital(), copy app.coach.weakness)
    app.end_trip()

    has_met_van = ended.exchanges.any(exchange => exchange.tone is :blocked)
    for at in junctions_on(app.town, (ended.from.at, ended.to.at)) {
      if ended.slips.has(at) or not owed.has(at) { continue }
      is_pass = drivers.route_of(ended).has(at) or not (needs_hint or has_met_van)
      expect (app.coach.weakness.get(at) else 0) == owed[at] - if is_pass { 1 } else { 0 }
    }
  }
}

type Action = drive(Move) | hint | give_up | finish | finish_another_way
type Actions = List<Action> where it.size <= 25

test "over a whole session, weak junctions come and go, and shape each trip" (
  seed: Int,
  actions: Actions,
) {
  var app = App(invent.town_from(seed), seed), owed = List.filled(app.town.junctions.size, 0)
  var on_some_trip = Set<JunctionId>()
  for from in app.town.landmarks {
    for to in app.town.landmarks {
      on_some_trip.extend(junctions_on(app.town, (from.at, to.at)))
    }
  }

  app.start_trip()
  for action in actions {
    match action {
      :drive(move) => app.say(drivers.call_for(app.recital(), move).text())
      :hint => app.ask_for_hint()
      :finish => app.take_the_best_way()
      :finish_another_way => app.take_another_best_way()
      :give_up => {}
    }

    var ended = app.recital()
    if action is :give_up { ended.give_up() }
    if not ended.is_over() { continue }

    app.end_trip()
    route = drivers.route_of(ended)
    set_for = junctions_on(app.town, (ended.from.at, ended.to.at))
    has_met_van = ended.exchanges.any(exchange => exchange.tone is :blocked)
    counts_in_full = route.last() == ended.to.at and ended.slips.is_empty() and not has_met_van
    for at in 0..owed.size {
      is_passed = route[..route.size - 1].has(at) or (counts_in_full and set_for.has(at))
      if ended.slips.has(at) { owed[at] += 2 } else if is_passed and owed[at] > 0 { owed[at] -= 1 }
      expect (app.coach.weakness.get(at) else 0) == owed[at]
    }

    app.start_trip()
    next = junctions_on(app.town, (app.recital().from.at, app.recital().to.at))
    expect next.any(at => owed[at] > 0) == on_some_trip.any(at => owed[at] > 0)
  }
}

test "a trip is logged as it ends, with its landmarks and her own extra distance" {
  var app = setting_off()
  for typed in ["east abbey", "right kiln", "right rope"] { app.say(typed) }
  expect app.logbook.trips().is_empty()
  app.end_trip()
  [trip] = app.logbook.trips() else panic("there isn't one trip")
  expect (trip.from.landmark, trip.to.landmark) == ("Station", "Ferry")
  expect (trip.shortest_metres, trip.own_extra_metres, trip.slip_count) == (960, 469, 1)
  expect trip.has_arrived and not trip.is_faultless()
}

test "a van's detour isn't logged as hers, and doesn't spoil a faultless trip" {
  var app = App(saltmarket(), 1), forced_metres = 0
  for _ in 0..20 {
    app.start_trip()
    app.take_the_best_way()
    forced_metres += app.recital().trip.van_extra_metres
    app.end_trip()
  }

  expect forced_metres > 0 and app.logbook.trips().size == 20
  expect app.logbook.trips().all(trip => trip.is_faultless() and trip.own_extra_metres == 0)
}

fn App.restarted_in(self, town: Town, seed: Int = 1) -> App { App(town, seed, @logbook.value) }

fn App.marks(self) -> Map<Text, Int> {
  Map.of_pairs(@coach.weakness.map((at, owed) => (@town.junction_name(at), Int(owed))))
}

fn App.known_by_name(self) -> Set<(Text, Text)> {
  Set.of(@coach.known.map(((from, to)) => (@town.junction_name(from), @town.junction_name(to))))
}

// Drives the trip with these moves, and then finishes it or gives up. She may then clear a mark.
data Outing { moves: drivers.Moves, needs_hint: Bool, finishes: Bool, clears: Bool, restarts: Bool }
type Outings = List<Outing> where it.size <= 8

fn App.go_out(edit self, outing: Outing) {
  for move in outing.moves.first_items(3) {
    if not @recital().is_over() { @say(drivers.call_for(@recital(), move).text()) }
  }

  if outing.needs_hint { @ask_for_hint() }
  if outing.finishes { @take_the_best_way() }
  @end_trip()
  @return_to_map()
  if outing.clears {
    @study.step(@town, @coach.weakest_first(), :weak_junction, 1)
    @clear_mark()
  }
}

// Returns the weakness on the trip that's set, whether it's a repeat, and whether it's long enough.
fn App.merit_of_trip(self) -> (Int, Bool, Bool) {
  (from, to) = (@recital().from.at, @recital().to.at)
  junctions = junctions_on(@town, (from, to))
  is_repeat = @logbook.trips().last() is some(last)
    and (last.from.junction, last.to.junction)
      == (@town.junction_name(from), @town.junction_name(to))
  (junctions.sum(at => @coach.weakness.get(at) else 0), is_repeat, junctions.size >= 4)
}

test "starting again changes neither her marks, her progress nor how good her next trip is" (
  seed: Int,
  is_invented: Bool,
  outings: Outings,
) {
  town = if is_invented { invent.town_from(seed) } else { saltmarket() }
  compare_with_restarts(town, seed, outings)
}

test "starting again changes nothing after a slip at a junction that's on no trip" {
  quitting = Outing {
    moves: [],
    needs_hint: false,
    finishes: false,
    clears: false,
    restarts: false,
  }

  compare_with_restarts(invent.town_from(2), 2, [
    quitting,
    Outing { ..quitting, moves: [:wander(92)], clears: true },
    Outing { ..quitting, clears: true, restarts: true },
    quitting,
  ])
}

fn compare_with_restarts(town: Town, seed: Int, outings: [Outing]) {
  var steady = App(town, seed), restarted = App(town, seed)
  for outing in outings {
    var fresh = restarted.restarted_in(town)
    fresh.start_trip()
    steady.start_trip()
    expect fresh.merit_of_trip() == steady.merit_of_trip()

    // Chance chooses among equally good trips, so both are given the same one, with the same vans.
    restarted.start_trip()
    restarted.screen = steady.screen
    steady.go_out(outing)
    restarted.go_out(outing)
    if outing.restarts { restarted = restarted.restarted_in(town) }
    expect restarted.coach.weakness == steady.coach.weakness
    expect restarted.coach.known == steady.coach.known
    expect steady.coach.known.size == Progress(town, steady.logbook.trips()).known
    expect restarted.trip_count == steady.trip_count
    expect restarted.logbook.trips() == steady.logbook.trips()
  }
}

test "her marks and known trips stay with their junctions, however the file's lines are reordered" (
  seed: Int,
  outings: Outings,
) {
  var app = App(saltmarket(), seed), rng = random.new(seed)
  for outing in outings {
    app.start_trip()
    app.go_out(outing)
  }

  var junctions = saltmarket_file.lines().filter(line => line.starts_with("junction"))
  rng.shuffle(edit junctions)
  others = saltmarket_file.lines().filter(line => not line.starts_with("junction"))
  later = app.restarted_in(street_file.parse((junctions + others).join("\n")).town)
  expect later.marks() == app.marks() and later.known_by_name() == app.known_by_name()
}

fn two_stops(landmarks: Str) -> Town {
  street_file.parse(
    "junction a: 0 0\njunction b: 99 0\njunction c: 0 99\nstreet Ring: a b c a\n{landmarks}"
  ).town
}

test "she knows a trip until she slips on it or gives it up" {
  var app = setting_off()
  outward = app.screen
  app.take_the_best_way()
  app.end_trip()
  expect app.known_by_name().keys() == [("a", "k")]

  app.screen = outward
  if each(false, true) {
    app.ask_for_hint()
    app.take_the_best_way()
  }

  app.end_trip()
  expect app.coach.known.is_empty()
}

test "her last trip isn't set again, even if its landmarks have been renamed" (seed: Int) {
  var app = App(two_stops("landmark Inn: a\nlandmark Pier: b"), seed)
  app.start_trip()
  last = app.recital()
  app.end_trip()
  app.study.step(app.town, app.coach.weakest_first(), :weak_junction, 1)
  app.clear_mark()

  var later = app.restarted_in(two_stops("landmark Quay: b\nlandmark Hotel: a"), seed)
  later.start_trip()
  expect later.recital().from.at == last.to.at
}

test "she can go on when a landmark of her last trip has moved" (seed: Int) {
  var app = App(two_stops("landmark Inn: a\nlandmark Pier: b"), seed)
  app.start_trip()
  app.end_trip()

  var later = app.restarted_in(two_stops("landmark Inn: a\nlandmark Pier: c"), seed)
  later.start_trip()
  expect later.trip_count == 2 and later.recital().from.at + later.recital().to.at == 2
}

fn App.title(self) -> Text { "{@recital().from.name} to {@recital().to.name}" }

// Drives this many trips without a fault, and returns their titles.
fn App.drive_faultlessly(edit self, count: Size) -> List<Text> {
  List.filled_by(count, _ => {
    @start_trip()
    title = @title()
    @take_the_best_way()
    @end_trip()
    title
  })
}

// Returns how many trips her progress says that she knows, and how many the town has.
fn App.knowledge(self) -> (Int, Int) {
  progress = Progress(@town, @logbook.trips())
  (progress.known, progress.trips_in_town)
}

test "twelve faultless trips in Saltmarket are all different, and then the longest is set" (
  seed: Int,
) {
  var app = App(saltmarket(), seed)
  expect Set.of(app.drive_faultlessly(12)).size == 12 and app.knowledge() == (12, 12)
  app.start_trip()
  expect app.title() is "Station to Ferry" | "Ferry to Station"
}

test "she goes on to the other trips from her logbook, and then to those of a new landmark" (
  seed: Int,
  later_seed: Int,
) {
  town = saltmarket()
  var app = App(town, seed)
  first_five = app.drive_faultlessly(5)
  app = app.restarted_in(town, later_seed)
  expect Set.of(first_five + app.drive_faultlessly(7)).size == 12

  grown = street_file.parse("{saltmarket_file}landmark Zoo: h\nlandmark Bus Stop: a").town
  app = app.restarted_in(grown, later_seed)
  expect app.knowledge() == (12, 20)
  expect app.drive_faultlessly(8).all(title => title.contains("Zoo"))
  expect app.knowledge() == (20, 20)
}

// These are positions among Squareham's landmarks, once it has a Mill at b.
const station = 0
const ferry = 1
const mill = 2

// Starts the trip between these two of the town's landmarks, with no van.
fn App.start_between(edit self, from: Size, to: Size) {
  @screen = :reciting(Recital(@town, @town.landmarks[from], @town.landmarks[to]))
}

// She has driven these trips faultlessly, and then slipped at b from the Station to the Ferry.
fn after_a_slip_at_b(seed: Int, known: [(Int, Int)]) -> App {
  var app = App(street_file.parse(squareham() + "landmark Mill: b").town, seed)
  for (from, to) in known {
    app.start_between(from, to)
    app.take_the_best_way()
    app.end_trip()
  }

  app.start_between(station, ferry)
  for typed in ["east High Street", "right Mill Lane", "left Mill Lane"] { app.say(typed) }
  app.end_trip()
  app.restarted_in(app.town, seed)
}

test "of the trips that she doesn't know, a new one through a weak junction comes first" (
  seed: Int,
) {
  var app = after_a_slip_at_b(seed, [(station, mill), (mill, station), (ferry, station)])
  expect app.drive_faultlessly(1) == ["Mill to Ferry"]
}

test "the only trip that she doesn't know isn't repeated at once, but comes after one other" (
  seed: Int,
) {
  var app = after_a_slip_at_b(seed, [
    (station, mill),
    (mill, station),
    (ferry, station),
    (mill, ferry),
    (ferry, mill),
  ])

  titles = app.drive_faultlessly(2)
  expect titles[0] is "Mill to Station" | "Mill to Ferry" | "Ferry to Station"
  expect titles[1] == "Station to Ferry"
}

test "a weak junction is mended before a trip that she doesn't know and that misses it" (
  seed: Int,
) {
  var app =
    after_a_slip_at_b(seed, [(station, mill), (mill, station), (ferry, station), (mill, ferry)])

  titles = app.drive_faultlessly(3)
  expect titles[0] == "Station to Ferry"
  expect titles[1] is "Mill to Station" | "Mill to Ferry" | "Ferry to Station"
  expect titles[2] == "Ferry to Mill"
}

test "with twelve landmarks, her first 132 faultless trips all differ, whenever she restarts" (
  seed: Int,
  before_restart: u8,
) {
  town = street_file.parse(straight_street(12)).town
  var app = App(town, seed)
  first = app.drive_faultlessly(min(Int(before_restart), 132))
  app = app.restarted_in(town, seed)
  expect Set.of(first + app.drive_faultlessly(132 - first.size)).size == 132
  expect app.knowledge() == (132, 132)
}
