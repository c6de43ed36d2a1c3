// Helps test that a dialog about one shift stays open while the others in its list come and go.
import calls { Seen }
import test_tabs { BrowserTab, css }
import server/scenarios { wait }
import ../share/membership { day }
import ../share/shift { Period, Slot }
import ./cast { Cast, slot, terms_of }
import ./review
import ./shifts

// Ann hands in 42 shifts. Returns the slot of one in the middle, which the dialog will be about.
pub fn hand_in_one_among_many(team: Cast) -> Slot {
  Cast { ann, leader, .. } = team
  ann.send(Server.shifts.hand_in(slot("2026-12-08", :day, leader), day("2026-12-21")))
  for period in [Period.evening, Period.night] {
    ann.send(Server.shifts.hand_in(slot("2026-12-15", period, leader), day("2026-12-28")))
  }

  slot("2026-12-15", :day, leader)
}

pub type Upheaval =
  | earlier_ones_come
  | hers_fill_the_queue
  | the_others_are_accepted
  | the_others_are_returned
  | the_others_move_ahead

fn Upheaval.happen(self, team: Cast, spared: Slot) {
  Cast { admin, ann_id, bo_id, leader, .. } = team
  others = admin.send(Server.review.queue()).filter(it => it.slot != spared)
  match self {
    :earlier_ones_come | :hers_fill_the_queue => {
      person_id = if self is :earlier_ones_come { bo_id } else { ann_id }
      for month in 1..=5 {
        for period in Period.all {
          first = slot("2026-0{month}-01", period, leader)
          admin.send(Server.shifts.hand_in(first, day("2026-0{month}-14"), "", person_id))
        }
      }
    }
    :the_others_are_accepted => admin.send(Server.review.accept_all(Seen.of(others.map(terms_of))))
    :the_others_are_returned => {
      for row in others {
        admin.send(Server.review.send_back(Seen.of(row.version), "No."))
      }
    }
    :the_others_move_ahead => {
      for row in others {
        moved = slot("2026-11-{row.slot.day.day.zero_pad(2)}", row.slot.period, leader)
        admin.send(Server.shifts.correct(Seen.of(row.version), moved))
      }
    }
  }
}

// Types in the tab's open dialog, lets the upheaval happen, and then saves the words with `served`.
pub fn expect_words_to_outlast(
  upheaval: Upheaval,
  team: Cast,
  served: Slot,
  tab: BrowserTab,
  field: Str,
) {
  tab.type(field, "My words")
  upheaval.happen(team, served)
  wait(15s)

  expect tab.count(css("dialog")) == 1 and tab.value(field) == "My words"
  expect tab.is_focused(field)
  tab.click(css("dialog .primary"))
  expect tab.count(css("dialog")) == 0
  expect team.ann.send(Server.shifts.mine())
      .filter(it => (it.reason else it.note) == "My words")
      .map(it => it.slot)
    == [served]
}
