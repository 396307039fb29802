// Studying the map: moving about it, and stepping through what there is to learn.
import ./area { Area }
import ./map { Leg, Overlay, Pin }
import ./town { JunctionId, Point, Town }
import ./wording

pub table Topic | key: Char | plural: Str {
  street        | 's'       | "streets"
  landmark      | 'l'       | "landmarks"
  banned_turn   | 'b'       | "bans"
  weak_junction | 'w'       | "weak junctions"
}

// One thing to learn, and the part of the map that it's about.
data Lesson { text: Text, at: JunctionId, legs: List<Leg> }

data Selection { topic: Topic, index: Size, lesson: Lesson }

pub type Study {
  whole_town: Area,
  pub readonly area: Area,
  selection: Selection? = none,
  pub readonly caption: Text = "",
}

// Zooming in stops at about a car's length.
const closest_metres = 10.0

pub fn Study.new(town: Town) -> Study {
  whole_town = map.whole_town(town)
  Study { whole_town, area: whole_town }
}

pub fn Study.zoom_in(edit self) {
  if max(@area.width, @area.height) > closest_metres { @scale(0.5) }
}

pub fn Study.zoom_out(edit self) {
  if @area.width < @whole_town.width { @scale(2.0) }
}

fn Study.scale(edit self, factor: F64) {
  scaled = Area { ..@area, width: @area.width * factor, height: @area.height * factor }
  @area = scaled.moved(0.0, 0.0, @whole_town)
}

// Each step is a quarter of what's on the screen.
pub fn Study.pan(edit self, steps_east: F64, steps_north: F64) {
  @area = @area.moved(steps_east * @area.width / 4.0, steps_north * @area.height / 4.0, @whole_town)
}

fn Study.centre_on(edit self, point: Point) {
  @area = @area.moved(F64(point.east) - @area.east, F64(point.north) - @area.north, @whole_town)
}

pub fn Study.clear_selection(edit self) { (@selection, @caption) = (none, "") }

pub fn Study.chosen_weak_junction(self) -> JunctionId? {
  selection = try @selection
  if selection.topic is :weak_junction { selection.lesson.at } else { none }
}

// The next weak junction isn't chosen for her, since a second press would then clear that too.
pub fn Study.report_cleared(edit self, town: Town, at: JunctionId) {
  (@selection, @caption) = (none, "You've cleared the mark at {wording.junction(town, at)}.")
}

// Selects the topic's next item, or with a `step` of -1, its previous one.
pub fn Study.step(edit self, town: Town, weak: [JunctionId], topic: Topic, step: Int) {
  count = match topic {
    :street => town.street_names().size
    :landmark => town.landmarks.size
    :banned_turn => town.banned_turns.size
    :weak_junction => weak.size
  }

  if count == 0 {
    (@selection, @caption) = (none, "There are no {topic.plural} to show.")
    return
  }

  index = match @selection {
    some(current) if current.topic == topic => (current.index + step).floor_mod(count)
    else => if step > 0 { 0 } else { count - 1 }
  }

  lesson = lesson_for(town, weak, topic, index)
  @centre_on(town.junctions[lesson.at].point)
  @caption = "{index + 1}/{count}  {lesson.text}"
  @selection = Selection { topic, index, lesson }
}

fn lesson_for(town: Town, weak: [JunctionId], topic: Topic, index: Size) -> Lesson {
  match topic {
    :street => street_lesson(town, town.street_names()[index])
    :landmark => {
      landmark = town.landmarks[index]
      text = "{landmark.name} is at {wording.junction(town, landmark.at)}."
      Lesson { text, at: landmark.at, legs: ways_out(town, landmark.at) }
    }
    :banned_turn => {
      turn = town.banned_turns.keys()[index]
      legs: List<Leg> = [Leg { from: turn.from, to: turn.via }, Leg { from: turn.via, to: turn.to }]
      Lesson { text: wording.banned_turn(town, turn), at: turn.via, legs }
    }
    :weak_junction => {
      at = weak[index]
      text = "You've slipped at {wording.junction(town, at)}. These are its ways out."
      Lesson { text, at, legs: ways_out(town, at) }
    }
  }
}

fn ways_out(town: Town, from: JunctionId) -> List<Leg> {
  town.junctions[from].roads.filter_map((to, road) => if road.is_no_entry {
    none
  } else {
    Leg { from, to }
  })
}

fn street_lesson(town: Town, street: Str) -> Lesson {
  var legs = List<Leg>(), met = Set<Text>()
  for from, junction in town.junctions {
    for to, road in junction.roads {
      if road.street != street { continue }
      met.extend(wording.streets_at(town, from).filter(other => other != street))
      if not road.is_no_entry { legs.push(Leg { from, to }) }
    }
  }

  one_way = legs.filter(leg => town.junctions[leg.to].roads[leg.from].is_no_entry)
  headings =
    wording.listed(Set.of(one_way.map(leg => wording.heading(town, leg.from, leg.to))).keys())
  traffic = match one_way.size {
    0 => "two-way"
    _ if one_way.size == legs.size => "one-way, heading {headings}"
    else => "partly one-way, heading {headings}"
  }

  meetings = if met.is_empty() { "" } else { " It meets {wording.listed(met.keys())}." }
  Lesson { text: "{street} is {traffic}.{meetings}", at: legs[legs.size / 2].from, legs }
}

pub fn Study.overlay(self, town: Town, weak: [JunctionId]) -> Overlay {
  pins = map.signs_and_landmarks(town) + weak.map(at => Pin { at, mark: :weak_junction })
  selection = @selection else return Overlay { pins }
  Overlay {
    pins,
    legs: selection.lesson.legs,
    leg_color: if selection.topic is :banned_turn { :red } else { :green },
  }
}
