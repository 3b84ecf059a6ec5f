// The panel that sets waiting beside departing for one train: the totals for each option, and then
// what one of the holds does to each group.
import extra/term_ui as ui
import extra/tui { Style }
import ./balance { Effect }
import ./clock
import ./decision { Decision, Hold }
import ./forecast { Forecast }
import ./journey { Outcome }
import ./network { Network, Stop }
import ./styles

// If a train has more holds than this, those around the highlighted one are listed.
const listed_holds = 3

// `highlighted` is a position in the decision's holds, and is none only if there aren't any.
pub fn show(network: Network, forecast: Forecast, decision: Decision, highlighted: Size?) {
  ui.panel(title(network, forecast, decision), height: :weighted(2), () => {
    totals_row(
      "Option",
      styles.muted,
      ["min saved", "min lost", "rescued", "stranded"],
      "",
      styles.muted,
    )
    go_row(decision)
    position = highlighted
      else return ui.label("  Nobody needs this train to wait now.", style: styles.muted)

    end = min(max(position + 2, listed_holds), decision.holds.size)
    for index in max(end - listed_holds, 0)..end {
      hold_row(network, decision, index, index == position)
    }

    group_list(network, decision, decision.holds[position])
  })
}

fn title(network: Network, forecast: Forecast, decision: Decision) -> Text {
  (stop, window) = (decision.stop, decision.window)
  limit = if window.limit == 0 { "may not be held" } else { "limit {clock.show(window.latest())}" }
  platform = forecast.platform_text(network, stop)
  "{network.train_name(stop)}, platform {platform}, due {clock.show(window.planned)}, {limit}"
}

fn totals_row(name: Str, style: Style, figures: [Text], verdict: Str, verdict_style: Style) {
  ui.row(gap: 1, () => {
    ui.label(name, style: style, width: :fill)
    for figure in figures {
      ui.label(figure, style: style, align: :right, width: :fixed(max(figure.size, 9)))
    }

    ui.label(verdict, style: verdict_style, align: :right, width: :fixed(10))
  })
}

fn go_row(decision: Decision) {
  missing = decision.holds.sum(hold => hold.connections().sum(connection => connection.passengers))
  without = if missing > 0 {
    ", without {missing.with_noun("passenger", "passengers")}"
  } else {
    ""
  }

  verdict = if decision.advised is none { "advised" } else { "" }
  totals_row(
    "  Go at {clock.show(decision.window.earliest)}{without}",
    styles.plain,
    [],
    verdict,
    styles.good,
  )
}

fn hold_row(network: Network, decision: Decision, index: Size, is_highlighted: Bool) {
  hold = decision.holds[index]
  (mark, style) = if is_highlighted { (">", styles.strong) } else { (" ", styles.plain) }
  why = match hold.purpose {
    :connections(connections) =>
      "for " + connections.map(connection => network.train_name(connection.feeder.stop)).join(", ")
    :as_chosen => "as chosen"
  }

  name = "{mark} Hold to {clock.show(hold.until)} {why}"
  figures = [
    hold.balance.saved,
    hold.balance.lost,
    hold.balance.rescued,
    hold.balance.stranded,
  ].map(figure => figure.with_commas())
  if not decision.window.allows(hold.until) {
    totals_row(name, style, figures, "over limit", styles.alarm)
  } else {
    totals_row(
      name,
      style,
      figures,
      if decision.advised == some(index) { "advised" } else { "" },
      styles.good,
    )
  }
}

// Stranded groups come first, and then those with the most minutes at stake.
fn group_list(network: Network, decision: Decision, hold: Hold) {
  effects = hold.effects.sorted_by(effect => {
    if effect.minutes_saved() is some(minutes) {
      (1, -effect.passengers * minutes.abs())
    } else {
      (0, -effect.passengers)
    }
  })

  // The list keeps its last column for a scrollbar.
  ui.row(() => {
    group_row(
      "People",
      "Going to",
      ("If it goes", styles.muted),
      ("If held to {clock.show(hold.until)}", styles.muted),
      "Each",
      styles.muted,
    )
    ui.label(" ")
  })

  // Another hold's list starts at the top, where the stranded are.
  if ui.has_changed("hold", "{decision.stop} {hold.until}") { ui.scroll_to("groups", 0) }
  ui.scroll_list(
    "groups",
    effects.size,
    index => effect_row(network, decision.stop, effects[index]),
  )
}

fn effect_row(network: Network, stop: Stop, effect: Effect) {
  change = match effect.minutes_saved() {
    some(minutes) if minutes < 0 => "+{-minutes}"
    some(minutes) => "{-minutes}"
    none => ""
  }

  group_row(
    effect.passengers.with_commas(),
    network.stations[network.destination(network.groups[effect.group])].name,
    outcome_cell(network, stop, effect.if_gone),
    outcome_cell(network, stop, effect.if_held),
    change,
    styles.plain,
  )
}

fn group_row(
  people: Str,
  destination: Str,
  gone: (Text, Style),
  held: (Text, Style),
  change: Str,
  style: Style,
) {
  ui.row(gap: 1, () => {
    ui.label(people, style: style, align: :right, width: :fixed(max(people.size, 6)))
    ui.label(destination, style: style, width: :fill)
    for (text, cell_style) in [gone, held] {
      ui.label(text, style: cell_style, width: :weighted(2))
    }

    ui.label(change, style: style, align: :right, width: :fixed(max(change.size, 4)))
  })
}

// Those who miss or lose this train are shown with their next service, and others with what they
// miss or lose.
fn outcome_cell(network: Network, stop: Stop, outcome: Outcome) -> (Text, Style) {
  match outcome {
    :as_planned(arrives) => (clock.show(arrives), styles.plain)
    :rerouted(setback, route, arrives) => {
      how = if setback.to == stop {
        "by {network.train_name(route[0].from)}"
      } else {
        verb = if setback.cause is :missed { "misses" } else { "loses" }
        "({verb} {network.train_name(setback.to)})"
      }

      ("{clock.show(arrives)} {how}", styles.caution)
    }
    :stranded(setback) => ("STRANDED, {network.station_name(setback.from.stop)}", styles.alarm)
  }
}
