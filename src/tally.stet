// A table of all that the player has seen and heard, so that reading the band isn't a memory test.
import ./band { Band }
import ./rounds { Round, Truths }

pub fn table_of(band: Band, rounds: [Round], truths: Truths) -> Text {
  var text = row("Corner", rounds.map(round => "{round.corner} "))
  if rounds.any(round => round.promised is not none) {
    text += row("You", rounds.map(round => if round.promised is some(blocks) {
      "{blocks} "
    } else {
      ""
    }))
  }

  for seat, who in band.members {
    text += row(who.called, rounds.map(round => {
      bid = round.bids[seat]
      "{bid.blocks}{if bid.shows_tell { "*" } else { " " }}"
    }))
  }

  opener = if band.has(:cleo) { "Cleo at your shoulder" } else { "Tasha taking your arm" }
  text += "\n  * {opener}, Royal polishing, or Junie at his handkerchief.\n"
  if band.has(:alcide) { text += "  * Mr. Alcide strumming.\n" }
  for at, told in truths {
    if told is some(truth) {
      text += "  At corner {at + 1}, {truth.who.called} truly needed {truth.need}.\n"
    }

    if rounds.get(at)?.raised is some(blocks) {
      text += "  At corner {at + 1}, you raised {blocks}.\n"
    }
  }

  text += "\n  Speaking order\n"
  for round in rounds {
    text += "  Corner {round.corner}: {round.speakers().map(who => who.called).join(", ")}\n"
  }

  text + "\n"
}

fn row(label: Str, cells: [Text]) -> Text {
  line = "  " + label.pad_end(10) + cells.map(cell => cell.pad_start(5)).join("")
  "{line.trim_end()}\n"
}
