// A table of all that the player has seen and heard, so that reading the band isn't a memory test.
import ./band { Band }
import ./gestures { tell_of }
import ./rounds { Round, Truths }

pub fn table_of(band: Band, rounds: [Round], truths: Truths) -> Text {
  var text = row("Corner", rounds.map(round => "{round.corner} "))
  if rounds.any(round => round.promised is not none) {
    text += row("You", rounds.map(round => if round.promised is some(blocks) {
      "{blocks} "
    } else {
      ""
    }))
  }

  for seat, who in band.members {
    text += row(who.called, rounds.map(round => {
      bid = round.bids[seat]
      "{bid.blocks}{if bid.shows_tell { "*" } else { " " }}"
    }))
  }

  text += legends[Int(band)]
  for at, told in truths {
    if told is some(truth) {
      text += "  At corner {at + 1}, {truth.who.called} truly needed {truth.need}.\n"
    }

    if rounds.get(at)?.raised is some(blocks) {
      text += "  At corner {at + 1}, you raised {blocks}.\n"
    }
  }

  text += "\n  Speaking order\n"
  for round in rounds {
    text += "  Corner {round.corner}: {round.speakers().map(who => who.called).join(", ")}\n"
  }

  text + "\n"
}

const legends: List<Text> = Band.all.map(band => legend(band))

// What a star means. Every band has three tells, and any more get a line of their own.
fn legend(band: Band) -> Text {
  tells = band.members.filter_map(who => "{who.called} {try tell_of(who)?.summary}")
  var text = "\n  * {tells[0]}, {tells[1]}, or {tells[2]}.\n"
  for tell in tells[3..] { text += "  * {tell}.\n" }
  text
}

fn row(label: Str, cells: [Text]) -> Text {
  line = "  " + label.pad_end(10) + cells.map(cell => cell.pad_start(5)).join("")
  "{line.trim_end()}\n"
}
