// The fields that choose a slot, in the dialogs that hand in, correct and book.
import locale
import time { Date }
import ../../share/membership { Day }
import ../../share/shift { Period, Slot, rate_on }
import ../../src/account { Me }
import ../../src/posts { Post }
import ./people_parts { PersonField }
import ./slot_parts { PeriodLabel, rate_in_words }

// The fields for one post on one or more days in a row. A coordinator also chooses the person.
// `suggested` is what they start with.
pub view DaysInARowFields(me: Me, person_label: Str, all_posts: [Post], suggested: Slot) {
  // A field follows its default until it's touched, so this mustn't follow a newer suggestion.
  var start = suggested
  var typed_day: Day? = none
  var last_day: Date? = none

  if me.is_coordinator {
    <PersonField label={person_label} is_required={me.person_id is none}/>
  }
  <div class="fields">
    <DayField day={@start.day} on.typed={@typed_day = Day.of(value)}/>
    <div>
      <label>
        "Last day"
        <input name="last_day" type="date" on.input={@last_day = Date.parse(value)}/>
        <small>"Only for several in a row."</small>
      </label>
    </div>
  </div>
  <SlotFields
    slot={@start}
    choices={all_posts.filter(it => not it.details.is_retired)}
    day={@typed_day else @start.day}
    last_day={@last_day}
  />
}

pub view DayField(day: Day, on.typed: Date) {
  <div>
    <label>
      "Date"
      <input name="day" type="date" value={day} required on.input={on.typed(value)}/>
      <small>"The day that it starts on."</small>
    </label>
  </div>
}

// Days in a row can span a change of rate, so this gives each one that they'd be accepted for.
fn rates_over(post: Post, day: Day, last_day: Date) -> Text {
  var words = rate_in_words(rate_on(post.rates, day))
  for it in post.rates.filter(it => day < it.first_day <= last_day) {
    words += "; {rate_in_words(it.rate)} from {locale.date(it.first_day)}"
  }

  words
}

// `slot` is what the fields start with, and the days are those that the form has now.
pub view SlotFields(slot: Slot, choices: [Post], day: Day, last_day: Date? = none) {
  <fieldset name="period" class="period-choices" aria-label="Shift">
    for period in Period.all {
      <label>
        <input
          type="radio"
          name="period"
          value={period.name}
          checked={period == slot.period}
          aria-label={period.label}
        />
        <PeriodLabel period={period}/>
        <small>{period.hours}</small>
      </label>
    }
  </fieldset>
  <label>
    "Post"
    <select name="post_id" value={slot.post_id} required>
      for post in choices {
        <option value={post.id}>
          "{post.details.name} ({rates_over(post, day, last_day else day)})"
        </option>
      }
    </select>
  </label>
}
