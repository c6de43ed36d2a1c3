// One shift and its history, for whoever served it and for coordinators.
import calls
import locale
import widgets/dialog
import ../../src/account
import ../../src/posts
import ../../src/review
import ../../src/shifts { Step }
import ../../src/state { Action }
import ./hand_in_form { CorrectDialog }
import ./layout { Shell }
import ./people_parts { Author }
import ./return_form { ReturnDialog }
import ./shift_parts { ShiftWarning, StatusBadge, terms_of }
import ./slot_parts { SlotFacts, SlotHeading }

type OpenDialog = correcting | returning

view ShiftScreen(id: Text, before: Text = "") at "/shifts/{id}" in Shell {
  live me = await Server.account.me()
  live shift = await Server.shifts.one(id, before)
  live all_posts = await Server.posts.list()
  live row = @shift.row
  live decision = calls.deciding_on(@row.version)
  live acceptance = calls.deciding_on(terms_of(@row))
  var open: OpenDialog? = none

  fn withdraw() {
    detail = "It stays in the history, and no longer counts as a claim."
    if await dialog.confirm(
      "Withdraw this shift?",
      detail: detail,
      accept: "Withdraw it",
      is_destructive: true,
    ) {
      await Server.shifts.withdraw(@decision.seen)
    }
  }

  <title>"{@row.person}'s shift"</title>
  <header>
    <SlotHeading slot={@row.slot}><StatusBadge status={@row.status}/></SlotHeading>
    <div class="row">
      if @row.status is :waiting | :returned {
        <button class="ghost" on.click={await withdraw()}>"Withdraw"</button>
        <button on.click={@open = :correcting}>"Correct"</button>
      }
      if @me.is_coordinator and @row.status is :waiting | :accepted {
        <button on.click={@open = :returning}>"Return"</button>
      }
      if @me.is_coordinator and @row.status is :waiting {
        <button
          class="primary"
          disabled={@row.obstacle is not none}
          on.click={await Server.review.accept(@acceptance.seen)}
        >
          "Accept"
        </button>
      }
    </div>
  </header>
  <ShiftWarning row={@row}/>
  <SlotFacts
    person_label="Served by"
    person_id={@row.person_id}
    person={@row.person}
    post={@row.post}
    institute={@row.institute}
    points_label={if @row.status is :accepted { "Points credited" } else { "Points if accepted" }}
    points={@row.version.points}
  />
  <History id={id} steps={@shift.steps} earlier={@shift.earlier} is_latest={before.is_empty()}/>
  if @open == :correcting {
    <CorrectDialog row={@row} seen={@decision.seen} all_posts={@all_posts} on.close={@open = none}/>
  }
  if @open == :returning {
    <ReturnDialog row={@row} seen={@decision.seen} on.close={@open = none}/>
  }
}

table past_tense(action: Action) -> Str {
  :handed_in => "Handed in"
  :corrected => "Corrected"
  :accepted  => "Accepted"
  :returned  => "Returned"
  :withdrawn => "Withdrawn"
}

view History(id: Str, steps: [Step], earlier: Text?, is_latest: Bool) {
  <section>
    <h2>"History"</h2>
    if earlier is some(cursor) {
      <p><a href="/shifts/{id}?before={cursor}">"Earlier steps"</a></p>
    }
    <ol class="history">
      for i, step in steps key i {
        <li>
          <p><strong>"{past_tense(step.action)} by " <Author byline={step.author}/></strong></p>
          if step.action is :handed_in | :corrected { <p>"{step.post}, {step.slot.when()}"</p> }
          if not step.remark.is_blank() { <p>"“{step.remark}”"</p> }
          <small class="muted">{locale.date_time(step.at)}</small>
        </li>
      }
    </ol>
    if not is_latest { <p><a href="/shifts/{id}">"Latest steps"</a></p> }
  </section>
}
