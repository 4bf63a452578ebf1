// The scorecard, as the t key shows it.
import extra/term_ui as ui
import extra/tui { Style }
import ./depth
import ./scorecard { Entry, Scorecard, Surveyor, Village }

// This has room for a valley's number of ten digits.
const heading_width = 17

// The dialog's border and padding, on both sides.
const frame_width = 4

// Which of each surveyor's columns are shown. With the dialog's frame, they all fit in 60 columns,
// and the points alone in 40.
table Layout      | surveyor_width: Size {
  everything      | 19
  well_and_points | 13
  points_only     | 9
}

const bold = Style { bold: true }

// It's given only the card, which knows nothing of a valley until the player's well there is dug.
pub fn show(card: Scorecard) {
  // This measures the window. Inside the dialog, it would keep a tall card from scrolling.
  ui.with_size(height: :fixed(0), (width, _) => {
    show_in(Layout.all.first_where(layout => layout.width() <= width) else :points_only, card)
  })
}

fn show_in(layout: Layout, card: Scorecard) {
  ui.dialog("scorecard", "Scorecard", width: :fixed(60), gap: 1, () => {
    ui.column(() => {
      ui.label(layout.line("", who => if who is :player { "You" } else { "Rival" }), style: bold)
      titles = layout.line("Valley  Best site", _ => layout.columns("Well", "Spent", "Pts"))
      ui.label(titles, style: bold)
      for village in card.villages { ui.label(layout.village_line(village)) }
    })

    ui.column(() => {
      ui.label(layout.line("Purse", who => "${card.purse(who)}"))
      if card.is_finished() {
        ui.label(layout.line("Points for money", who => "{card.score(who).for_money}"))
      }

      ui.label(layout.line("Total", who => "{card.score(who).total()}"), style: bold)
    })

    summary = if card.villages.is_empty() { "No well has been dug yet." } else { card.who_leads() }
    ui.label(summary, style: bold, align: :center)
    ui.text("Press any key to go back, or q to quit.", align: :center)
  })
}

fn Layout.width(self) -> Int { frame_width + heading_width + 2 * @surveyor_width }

fn Layout.line(self, heading: Str, text_for: fn(Surveyor) -> Text) -> Text {
  halves = Surveyor.all.map(who => text_for(who).pad_start(@surveyor_width))
  heading.pad_end(heading_width) + halves.join("")
}

fn Layout.village_line(self, village: Village) -> Text {
  number = "{village.valley_number}"
  heading = number + depth.text(village.best_site).pad_start(heading_width - number.size)
  @line(heading, who => @entry_text(village.entry(who)))
}

fn Layout.entry_text(self, entry: Entry) -> Text {
  @columns(depth.text(entry.well), "${entry.spent}", "{scorecard.points_for_depth(entry.well)}")
}

fn Layout.columns(self, well: Str, spent: Str, points: Str) -> Text {
  match self {
    :everything => "{well}{spent.pad_start(6)}{points.pad_start(5)}"
    :well_and_points => "{well}{points.pad_start(5)}"
    :points_only => points
  }
}
