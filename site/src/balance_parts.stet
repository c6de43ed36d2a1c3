// How an institute's standing is drawn. Ahead and behind differ by sign and side, as well as color.
import ../../src/standings { Standing, Standings }

pub fn signed(points: Int) -> Text {
  if points > 0 {
    "+{points.with_commas()}"
  } else if points < 0 {
    "−{(-points).with_commas()}"
  } else {
    "0"
  }
}

pub fn balance_in_words(points: Int) -> Text {
  if points == 0 { return "Level" }
  "{points.abs().with_commas()} {if points > 0 { "ahead" } else { "behind" }}"
}

// Returns `part` as a percentage of `whole`, for a size in a drawing.
pub fn percent_of(part: Int, whole: Int) -> F64 {
  if whole == 0 { 0.0 } else { F64(part) * 100.0 / F64(whole) }
}

pub fn widest_balance(rows: [Standing]) -> Int { rows.map(row => row.balance.abs()).max() else 0 }

// A bar that runs right from the middle if it's ahead, and left if it's behind. One of `widest`
// points fills its half.
pub view BalanceBar(points: Int, widest: Int) {
  <div class="balance" class.ahead={points > 0} class.behind={points < 0}>
    <div class="balance-track" aria-hidden="true">
      <div class="balance-bar" style.width="{percent_of(points.abs(), widest * 2)}%"></div>
    </div>
    <strong>{signed(points)}</strong>
  </div>
}

pub view InstituteLink(row: Standing, year: Int) {
  <div class="two-lines">
    <span>
      <a href="/institutes/{row.id}?year={year}">{row.short_name}</a>
      if row.is_mine { " " <span class="badge primary">"Yours"</span> }
    </span>
    <small class="muted wide-only">{row.name}</small>
  </div>
}

pub view Summary(all: Standings) {
  <dl class="stats">
    if all.rows.first_where(row => row.is_mine) is some(mine) {
      <div>
        <dt>"{mine.short_name} is"</dt>
        <dd class.ahead={mine.balance > 0} class.behind={mine.balance < 0}>
          {balance_in_words(mine.balance)}
        </dd>
      </div>
    }
    <div>
      <dt>"Points accepted"</dt><dd>{all.rows.sum(row => row.total.earned).with_commas()}</dd>
    </div>
    <div><dt>"Shifts credited"</dt><dd>{all.shift_count.with_commas()}</dd></div>
    <div><dt>"Shifts still waiting"</dt><dd>{all.waiting.with_commas()}</dd></div>
  </dl>
}
