// The scorecard, as the t key shows it.
import extra/term_ui as ui
import extra/tui { Style }
import ./depth
import ./game
import ./scorecard { Entry, Scorecard, Surveyor, Village }

// With the dialog's frame, these fit in 60 columns, even beside a valley's number of ten digits.
const heading_width = 17
const surveyor_width = 19

const bold = Style { bold: true }

// It's given only the card, which knows nothing of a valley until the player's well there is dug.
pub fn show(card: Scorecard) {
  ui.dialog("scorecard", "Scorecard", width: :fixed(60), gap: 1, () => {
    ui.column(() => {
      ui.label(line("", who => if who is :player { "You" } else { "Rival" }), style: bold)
      ui.label(line("Valley  Best site", _ => columns("Well", "Spent", "Pts")), style: bold)
      for village in card.villages { ui.label(village_line(village)) }
    })

    ui.column(() => {
      ui.label(line("Purse", who => "${card.purse(who)}"))
      if card.is_finished() {
        ui.label(line("Points for money", who => "{card.score(who).for_money}"))
      }

      ui.label(line("Total", who => "{card.score(who).total()}"), style: bold)
    })

    summary = if card.villages.is_empty() { "No well has been dug yet." } else { card.standing() }
    ui.label(summary, style: bold, align: :center)
    ui.label("Press any key to go back, or q to quit.", align: :center)
  })
}

fn line(heading: Str, text_for: fn(Surveyor) -> Text) -> Text {
  halves = Surveyor.all.map(who => text_for(who).pad_start(surveyor_width))
  heading.pad_end(heading_width) + halves.join("")
}

fn village_line(village: Village) -> Text {
  number = "{village.valley_number}"
  heading = number + depth.text(village.best_site).pad_start(heading_width - number.size)
  line(heading, who => entry_text(village.entry(who)))
}

fn entry_text(entry: Entry) -> Text {
  columns(depth.text(entry.well), "${entry.spent}", "{game.points_for_depth(entry.well)}")
}

fn columns(well: Str, spent: Str, points: Str) -> Text {
  "{well}{spent.pad_start(6)}{points.pad_start(5)}"
}
