// The conversation in which the learner recites a trip. There's no map on this screen.
import extra/term_ui as ui
import extra/tui { Color, Key, Style }
import ./app { App }
import ./calls { Direction, StreetIndex }
import ./recital { Exchange, Recital, Tone }
import ./widgets
import ./wording

const examples: List<(Text, Text)> = [
  ("north STREET", "sets off. So do east, south and west"),
  ("left STREET", "takes that turning off this street. So do right and ahead"),
  ("ahead", "goes one junction along this street"),
  ("back", "makes a U-turn"),
  ("stop", "drives on to the destination, if it's on this street"),
  ("l mil", "is short for a call such as “left Mill Lane”"),
]

table tone_color(tone: Tone) -> Color {
  :accepted => :usual
  :refused  => :red
  :blocked  => :yellow
  :hint     => :cyan
}

table arrow_direction(key: Key, has_moved: Bool) -> Direction? {
  :up    | false => :north
  :right | false => :east
  :down  | false => :south
  :left  | false => :west
  :up    | true  => :ahead
  :right | true  => :right
  :down  | true  => :back
  :left  | true  => :left
  _      | _     => none
}

pub fn show(edit app: App, recital: Recital) {
  progress = "Trip {app.trip_count}, {wording.distance(recital.trip.driven_metres)} so far"
  widgets.title_bar("{recital.from.name} → {recital.to.name}", progress)
  ui.column(height: :fill, gap: 1, padding: (2, 1), () => {
    ui.scroll_list(
      "conversation",
      recital.exchanges.size + 1,
      follows_end: true,
      takes_focus: false,
      i => {
        if i == 0 { briefing(recital) } else { exchange(recital.exchanges[i - 1]) }
      },
    )

    if recital.is_over() { arrival(edit app, recital) } else { prompt(edit app, recital) }
  })

  if recital.is_over() {
    widgets.key_bar([("Enter", "see your route")])
  } else {
    widgets.key_bar([
      ("Enter", "drive"),
      ("←↑→↓", "type a turn"),
      ("?", "hint"),
      ("Esc", "give up"),
    ])
  }
}

fn briefing(recital: Recital) {
  ui.text(
    "Your passenger is at {recital.from.name}, and wants {recital.to.name}. Call each turn.",
    style: Style { bold: true },
  )
  for (call, meaning) in examples {
    ui.label("  {call.pad_end(14)}{meaning}", style: Style { dim: true })
  }

  ui.label("")
}

fn exchange(exchange: Exchange) {
  style = Style { color: tone_color(exchange.tone) }
  ui.row(gap: 1, () => {
    ui.column(width: :fixed(22), () => ui.text(exchange.said, style: Style { ..style, bold: true }))
    ui.text(exchange.reply, style: style, width: :fill)
  })
}

// Only Enter does anything here, since she may well be typing another call as the car arrives.
fn arrival(edit app: App, recital: Recital) {
  ui.label("You've arrived at {recital.to.name}.", style: Style { color: :green, bold: true })
  if ui.is_pressed(:enter) { app.end_trip() }
}

fn prompt(edit app: App, recital: Recital) {
  has_moved = not recital.trip.route.is_empty()
  ui.intercept_keys(event => {
    :key(key, _) = event else return false
    match key {
      :char('?') => app.ask_for_hint()
      :escape => app.end_trip()
      else => return type_direction(edit app.draft, key, has_moved)
    }

    true
  })

  ui.column(() => {
    ui.row(gap: 1, () => {
      ui.label(">", style: Style { bold: true })
      if ui.text_input("call", edit app.draft) { app.submit_draft() }
    })

    ui.label("  {reading(app.draft, app.streets, has_moved)}", style: Style { dim: true })
  })
}

// An arrow types a direction, until there's a street after it. Then it moves the cursor.
fn type_direction(edit draft: Text, key: Key, has_moved: Bool) -> Bool {
  direction = arrow_direction(key, has_moved) else return false
  if not draft.is_blank() and Direction.from_name(draft.trim()) is none { return false }
  draft = "{direction.name} "
  true
}

// Returns how the draft is understood so far.
fn reading(draft: Str, streets: StreetIndex, has_moved: Bool) -> Text {
  call = calls.parse(draft, streets) catch unclear {
    return match unclear {
      :no_direction if has_moved => "Left, right, ahead, back or stop?"
      :no_direction => "North, east, south or west?"
      :no_street => "Which street?"
      :unknown_street => "The town has no such street."
      :several_streets(names) => "Which one? {names.first_items(9).join(", ")}"
    }
  }

  "= {call.text()}"
}
