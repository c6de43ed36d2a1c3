// Correcting a shift, and the Correct dialog.
import calls { Seen }
import test_tabs { BrowserTab, css }
import server/scenarios { TestClient, wait }
import ../share/membership { day }
import ../share/shift { Period, Slot }
import ./cast { Cast, hand_in, look_at, shift_at, slot }
import ./main { play }
import ./review
import ./shift_rows { Version }
import ./shifts
import ./upheavals { Upheaval, expect_words_to_outlast, hand_in_one_among_many }

with scenarios

test "a note outlasts a correction and a return, until it's cleared" with test_tabs {
  play(() => {
    Cast { admin, ann, bo, leader, .. } = Cast()
    note = "Left at 03:00, Bo did the rest"
    address = "/shifts/{hand_in(ann, slot("2027-01-01", :night, leader), note).value.id}"
    (office, tab) = (admin.open_tab(address), ann.open_tab(address))
    for it in [office, tab] {
      it.click("Correct")
      expect it.value("Note") == note
    }

    tab.type(css("[name=post_id]"), "Trap (8 points, 12 at night)")
    tab.click("Hand in again")
    office.visit("/review")
    expect office.texts(css("tbody td"))[3..5] == ["Trap “{note}”", "12"]
    office.click("Return Ann's night shift of 1 Jan 2027")
    office.type("Reason", "Which hours?")
    office.click("Return it")

    tab.visit("/shifts")
    tab.click("Correct Ann's night shift of 1 Jan 2027")
    expect tab.texts(css("dialog .alert")) == ["Returned: Which hours?"]
    expect tab.value("Note") == note
    tab.type("Note", "")
    tab.click("Hand in again")
    office.reload()
    expect office.texts(css("tbody td"))[3..5] == ["Trap", "12"]

    tab.visit(address)
    expect tab.texts(css(".history p")).filter(it => it.starts_with("“"))
      == ["“{note}”", "“{note}”", "“Which hours?”"]
    tab.click("Correct")
    expect tab.value("Note") == ""

    bos = bo.open_tab("/months/2027-01")
    for it in ["/shifts", "/review", address[..]] { bos.visit(it) }
    expect not bos.received_text().contains("03:00")
      and not bos.received_text().contains("Which hours")
  })
}

test "a note and a reason stay apart, through an acceptance, a return and a withdrawal"
    with test_tabs {
  play(() => {
    Cast { admin, ann, leader, .. } = Cast()
    seen = hand_in(ann, slot("2027-01-01", :night, leader), "Beam lost")
    admin.send(Server.review.accept(look_at(admin, seen)))
    office = admin.open_tab("/shifts/{seen.value.id}")
    office.click("Return")
    expect office.texts(css("dialog p")) == [
      "Leader, 15 points",
      "“Beam lost”",
      "This takes 15 points back from Bern, and changes that month's shares.",
    ]
    office.type("Reason", "Wrong night")
    office.click("Return it")

    tab = ann.open_tab("/shifts")
    expect tab.texts(css(".returned-shift p")) == ["Wrong night"]
    tab.click("Correct Ann's night shift of 1 Jan 2027")
    expect tab.value("Note") == "Beam lost"
    tab.click("Cancel")
    tab.click("Withdraw Ann's night shift of 1 Jan 2027")
    withdrawn = copy ann.send(Server.shifts.mine())[0]
    expect withdrawn.note == "Beam lost" and withdrawn.reason is none
    expect ann.send(Server.shifts.one(seen.value.id)).steps
        .map(it => "{it.action.name}: {it.remark}")
      == ["handed_in: Beam lost", "accepted: ", "returned: Wrong night", "withdrawn: "]
  })
}

table Wording | text: Str {
  cleared     | ""
  short       | "Left early"
  two_lines   | " Beam was down,\nso “nothing” <happened> "
}

type DayOfMonth = Int where 1 <= it <= 28

// Whatever is none is left alone.
data Correction { day: DayOfMonth?, period: Period?, is_leader: Bool?, note: Wording? }

// What a shift should say, by the corrections so far.
data Contents { slot: Slot, note: Text }

fn Contents.apply(edit self, change: Correction, team: Cast) {
  if change.day is some(it) { @slot.day = day("2027-02-{it.zero_pad(2)}") }
  if change.period is some(it) { @slot.period = it }
  if change.is_leader is some(it) {
    @slot.post_id = if it { team.leader } else { team.trap }
  }

  if change.note is some(it) { @note = it.text }
}

fn Correction.enter(self, tab: BrowserTab) {
  if @day is some(it) { tab.type(css("[name=day]"), "2027-02-{it.zero_pad(2)}") }
  if @period is some(it) { tab.click(it.label) }
  if @is_leader is some(it) {
    post = if it { "Leader (10 points, 15 at night)" } else { "Trap (8 points, 12 at night)" }
    tab.type(css("[name=post_id]"), post)
  }

  if @note is some(it) { tab.type("Note", it.text) }
}

type Decision = none_yet | returned | accepted_and_returned
type Corrector = coordinator | researcher | researcher_from_her_list

fn version_of(researcher: TestClient) -> Seen<Version> {
  Seen.of(researcher.send(Server.shifts.mine())[0].version)
}

test "a correction changes only what its author changed" (
  first_note: Wording,
  rounds: [(Decision, Corrector, Correction); 3],
) with test_tabs {
  set_time_limit(3m)
  play(() => {
    team = Cast(today: "2027-03-01")
    (admin, ann) = (team.admin, team.ann)
    var expected = Contents { slot: slot("2027-02-10", :night, team.leader), note: first_note.text }
    id = hand_in(ann, expected.slot, expected.note).value.id
    for (decision, corrector, change) in rounds {
      if decision is :accepted_and_returned {
        admin.send(Server.review.accept(look_at(admin, version_of(ann))))
      }

      if decision is not :none_yet { admin.send(Server.review.send_back(version_of(ann), "Why?")) }
      is_listed = corrector is :researcher_from_her_list and decision is not :none_yet
      author = if corrector is :coordinator { admin } else { ann }
      tab = author.open_tab(if is_listed { "/shifts" } else { "/shifts/{id}" })
      tab.click(if is_listed { "Correct Ann's {expected.slot.when()}" } else { "Correct" })
      change.enter(tab)
      tab.click("Hand in again")
      expect tab.count(css("dialog")) == 0
      tab.close()

      expected.apply(change, team)
      expect admin.send(Server.review.queue()).map(it => Contents { slot: it.slot, note: it.note })
        == [expected]
    }
  })
}

test "a correction doesn't undo another that was saved while its form was open" with test_tabs {
  play(() => {
    team = Cast(today: "2027-03-01")
    var expected = Contents { slot: slot("2027-02-10", :night, team.leader), note: "Quiet" }
    seen = hand_in(team.ann, expected.slot, expected.note)
    nothing = Correction { day: none, period: none, is_leader: none, note: none }
    changes = [
      Correction { ..nothing, day: 11 },
      Correction { ..nothing, period: :day },
      Correction { ..nothing, is_leader: false },
      Correction { ..nothing, note: :short },
    ]
    mine = each(0..4)
    tab = team.admin.open_tab("/shifts/{seen.value.id}")
    tab.click("Correct")
    changes[mine].enter(tab)
    for i, change in changes {
      if i != mine { expected.apply(change, team) }
    }

    team.ann.send(Server.shifts.correct(seen, expected.slot, expected.note))
    wait(15s)
    tab.click("Hand in again")
    expect version_of(team.ann).value.steps == 2
    tab.click("Hand in again")
    expected.apply(changes[mine], team)
    expect team.admin.send(Server.review.queue())
        .map(it => Contents { slot: it.slot, note: it.note })
      == [expected]
  })
}

test "a correction that's sent without a note keeps the one that the shift has" {
  play(() => {
    Cast { admin, ann, leader, .. } = Cast(today: "2027-03-01")
    seen = hand_in(ann, slot("2027-02-10", :night, leader), "Quiet")
    admin.send(Server.review.send_back(seen, "Wrong day."))
    ann.send(Server.shifts.correct(version_of(ann), slot("2027-02-11", :night, leader)))
    expect admin.send(Server.review.queue()).map(row => row.note) == ["Quiet"]
  })
}

test "Correct keeps its words, whatever happens to the other shifts" with test_tabs {
  set_time_limit(2m)
  play(() => {
    team = Cast()
    served = hand_in_one_among_many(team)
    version = shift_at(team.ann, served).version
    team.admin.send(Server.review.send_back(Seen.of(version), "Why?"))
    (address, button) =
      each(("/shifts", "Correct Ann's {served.when()}"), ("/shifts/{version.id}", "Correct"))
    tab = team.ann.open_tab(address)
    tab.click(button)
    expect_words_to_outlast(each(Upheaval.all), team, served, tab, "Note")
  })
}
