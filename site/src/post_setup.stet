// The list of posts, and the forms that add and change one.
import editing { Draft }
import extra/data_table
import widgets/dialog
import ../../src/posts { Post, PostDetails }
import ./layout { Field, FormButtons }

pub view PostSetup(all: List<Post>) {
  var is_adding = false
  var edited_id: Text? = none
  live columns = [
    data_table.column("details.name", "Post"),
    data_table.column("details.rate.points", "Day or evening"),
    data_table.column("night", "Night", numeric: true, has_data: false),
    data_table.actions_column("Actions", width: 80),
  ]
  live table = data_table.table(all, it => it.id, @columns)

  <section id="posts">
    <header>
      <hgroup>
        <h2>"Posts"</h2>
        <p>"One person is credited for each post on each shift."</p>
      </hgroup>
      <button on.click={@is_adding = true}>"Add a post"</button>
    </header>
    <data_table.Table table={@table} label="Posts" empty="No posts yet.">
      view cell(post, field) {
        match field {
          "details.name" => {
            {post.details.name}
            if post.details.is_retired { " " <span class="badge">"Retired"</span> }
          }
          "night" => "{post.details.rate.for_period(:night)}"
          "actions" => <button
            class="ghost small"
            aria-label="Edit {post.details.name}"
            on.click={@edited_id = post.id}
          >
            "Edit"
          </button>
          else => "{@table.cell_text(post, field)}"
        }
      }
    </data_table.Table>
    if @table.page_count > 1 { <data_table.Footer table={@table}/> }
  </section>
  if @is_adding { <NewPost on.close={@is_adding = false}/> }
  if all.first_where(it => it.id == @edited_id) is some(post) {
    <PostEditor post={post} on.close={@edited_id = none}/>
  }
}

view NewPost(on.close) {
  var draft = Draft<PostDetails>.blank()

  <dialog.Dialog aria-label="New post" on.close={on.close()}>
    <h2>"New post"</h2>
    <form
      edits={edit @draft}
      key={1}
      on.submit={
        _ = await Server.posts.add(form)
        on.close()
      }
    >
      <PostFields draft={edit @draft}/>
      <FormButtons on.cancel={on.close()}/>
    </form>
  </dialog.Dialog>
}

view PostEditor(post: Post, on.close) {
  var draft = Draft.of(post.details)

  <dialog.Dialog aria-label="Edit post" on.close={on.close()}>
    <h2>"Edit {post.details.name}"</h2>
    <form
      edits={edit @draft}
      key={post.id}
      on.submit={
        await Server.posts.update(post.id, form)
        on.close()
      }
    >
      <PostFields draft={edit @draft}/>
      <p class="muted">"Shifts that have been accepted keep their points."</p>
      <label>
        <input type="checkbox" checked={edit @draft.is_retired}/>
        "Retired, so it takes no new shifts"
      </label>
      <FormButtons on.cancel={on.close()}/>
    </form>
  </dialog.Dialog>
}

view PostFields(edit draft: Draft<PostDetails>) {
  <Field label="Name" value={edit @draft.name} placeholder="Shift leader" required autofocus/>
  <div class="fields">
    <Field label="Points for a shift" inputmode="numeric" value={edit @draft.rate.points} required/>
    <Field
      label="Extra for a night"
      inputmode="numeric"
      value={edit @draft.rate.night_bonus}
      required
    />
  </div>
}
