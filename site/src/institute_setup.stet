// The list of institutes, and the forms that add and rename one.
import editing { Draft }
import extra/data_table
import widgets/dialog
import ../../src/institutes { Institute, InstituteDetails }
import ./layout { Field, FormButtons }

pub view InstituteSetup(all: List<Institute>) {
  var is_adding = false
  var edited_id: Text? = none
  live columns = [
    data_table.column("details.short_name", "Short name"),
    data_table.column("details.name", "Name"),
    data_table.actions_column("Actions", width: 80),
  ]
  live table = data_table.table(all, it => it.id, @columns, default_sort: "details.short_name")

  <section id="institutes">
    <header>
      <h2>"Institutes"</h2>
      <button on.click={@is_adding = true}>"Add an institute"</button>
    </header>
    <data_table.Table table={@table} label="Institutes" empty="No institutes yet.">
      view cell(institute, field) {
        if field == "actions" {
          <button
            class="ghost small"
            aria-label="Edit {institute.details.short_name}"
            on.click={@edited_id = institute.id}
          >
            "Edit"
          </button>
        } else {
          {@table.cell_text(institute, field)}
        }
      }
    </data_table.Table>
    if @table.page_count > 1 { <data_table.Footer table={@table}/> }
  </section>
  if @is_adding { <NewInstitute on.close={@is_adding = false}/> }
  if all.first_where(it => it.id == @edited_id) is some(institute) {
    <InstituteEditor institute={institute} on.close={@edited_id = none}/>
  }
}

view NewInstitute(on.close) {
  var draft = Draft<InstituteDetails>.blank()

  <dialog.Dialog aria-label="New institute" on.close={on.close()}>
    <h2>"New institute"</h2>
    <form
      edits={edit @draft}
      key={1}
      on.submit={
        _ = await Server.institutes.add(form)
        on.close()
      }
    >
      <InstituteFields draft={edit @draft}/>
      <FormButtons on.cancel={on.close()}/>
    </form>
  </dialog.Dialog>
}

view InstituteEditor(institute: Institute, on.close) {
  var draft = Draft.of(institute.details)

  <dialog.Dialog aria-label="Edit institute" on.close={on.close()}>
    <h2>"Edit {institute.details.short_name}"</h2>
    <form
      edits={edit @draft}
      key={institute.id}
      on.submit={
        await Server.institutes.update(institute.id, form)
        on.close()
      }
    >
      <InstituteFields draft={edit @draft}/>
      <FormButtons on.cancel={on.close()}/>
    </form>
  </dialog.Dialog>
}

view InstituteFields(edit draft: Draft<InstituteDetails>) {
  <Field label="Name" value={edit @draft.name} required autofocus/>
  <Field label="Short name" value={edit @draft.short_name} required/>
}
