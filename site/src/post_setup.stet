// The list of posts, and the forms that add one, rename or retire it, and change its points.
import calls
import editing { Draft }
import locale
import time { Date }
import extra/data_table
import widgets/dialog
import ../../share/membership { Day }
import ../../share/shift { Rate, Rates, rate_on }
import ../../src/posts { Post }
import ./layout { Field, FormButtons }
import ./slot_parts { rate_in_words }

pub view PostSetup(all: List<Post>, today: Date) {
  var is_adding = false
  var edited_id: Text? = none
  var repriced_id: Text? = none
  live columns = [
    data_table.column("details.name", "Post"),
    data_table.column("rates", "Rates", cell_class: "wrap", has_data: false),
    data_table.actions_column("Actions", width: 200),
  ]
  live table = data_table.table(all, it => it.id, @columns)

  <section id="posts">
    <header>
      <hgroup>
        <h2>"Posts"</h2>
        <p>"One person is credited for each post on each shift."</p>
      </hgroup>
      <button on.click={@is_adding = true}>"Add a post"</button>
    </header>
    <data_table.Table table={@table} label="Posts" empty="No posts yet.">
      view cell(post, field) {
        match field {
          "details.name" => {
            {post.details.name}
            if post.details.is_retired { " " <span class="badge">"Retired"</span> }
          }
          "rates" => <RateList rates={post.rates}/>
          "actions" => <div class="decision">
            <button
              class="ghost small"
              aria-label="Change points for {post.details.name}"
              on.click={@repriced_id = post.id}
            >
              "Change points"
            </button>
            <button
              class="ghost small"
              aria-label="Edit {post.details.name}"
              on.click={@edited_id = post.id}
            >
              "Edit"
            </button>
          </div>
          else => "{@table.cell_text(post, field)}"
        }
      }
    </data_table.Table>
    if @table.page_count > 1 { <data_table.Footer table={@table}/> }
  </section>
  if @is_adding { <NewPost on.close={@is_adding = false}/> }
  if all.first_where(it => it.id == @edited_id) is some(post) {
    <PostEditor post={post} on.close={@edited_id = none}/>
  }
  if all.first_where(it => it.id == @repriced_id) is some(post) {
    <RateEditor key={post.id} post={post} today={today} on.close={@repriced_id = none}/>
  }
}

view RateList(rates: Rates) {
  <ul class="rates">
    for it in rates key it.first_day {
      <li>
        "{rate_in_words(it.rate)} "
        <small class="muted">"from {locale.date(it.first_day)}"</small>
      </li>
    }
  </ul>
}

view NewPost(on.close) {
  <dialog.Dialog aria-label="New post" on.close={on.close()}>
    <h2>"New post"</h2>
    <form
      on.submit={
        _ = await Server.posts.add(form)
        on.close()
      }
    >
      <Field label="Name" name="name" placeholder="Shift leader" required autofocus/>
      <RateFields rate={none}/>
      <FormButtons on.cancel={on.close()}/>
    </form>
  </dialog.Dialog>
}

view PostEditor(post: Post, on.close) {
  var draft = Draft.of(post.details)

  <dialog.Dialog aria-label="Edit post" on.close={on.close()}>
    <h2>"Edit {post.details.name}"</h2>
    <form
      edits={edit @draft}
      key={post.id}
      on.submit={
        await Server.posts.update(post.id, form)
        on.close()
      }
    >
      <Field label="Name" value={edit @draft.name} required autofocus/>
      <label>
        <input type="checkbox" checked={edit @draft.is_retired}/>
        "Retired, so it takes no new shifts"
      </label>
      <FormButtons on.cancel={on.close()}/>
    </form>
  </dialog.Dialog>
}

view RateEditor(post: Post, today: Date, on.close) {
  live decision = calls.deciding_on(post.rates)

  // A field follows its default until it's touched, so these mustn't follow the date or the rates.
  var tomorrow = day_after(today)
  var start = day_after(today).map(day => rate_on(post.rates, day))

  <dialog.Dialog aria-label="Change points" on.close={on.close()}>
    <h2>"Change points for {post.details.name}"</h2>
    // allow(unchecked-edit): The fields start from a suggestion, and `seen` checks the rates.
    <form
      on.submit={
        await Server.posts.set_rate(post.id, @decision.seen, form)
        on.close()
      }
    >
      <RateList rates={post.rates}/>
      <RateFields rate={@start}/>
      <Field label="First day" name="first_day" type="date" value={@tomorrow} required/>
      <p class="muted">"This replaces all of the post's rates from that day on."</p>
      <FormButtons on.cancel={on.close()}/>
    </form>
  </dialog.Dialog>
}

fn day_after(day: Date) -> Day? { Day.of(try day.plus_days(1)) }

view RateFields(rate: Rate?) {
  <div class="fields">
    <Field
      label="Points for a shift"
      name="points"
      inputmode="numeric"
      value={rate?.points}
      required
    />
    <Field
      label="Extra for a night"
      name="night_bonus"
      inputmode="numeric"
      value={rate?.night_bonus}
      required
    />
  </div>
}
