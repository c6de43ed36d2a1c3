// How an author is named, and how someone is picked from the roster.
import text_search
import widgets/combobox { Option, SearchableSelect }
import ../../src/access { Byline }
import ../../src/roster { RosterRow }

// `bdi` keeps a name's own characters from reordering the address that follows it.
pub view Author(byline: Byline) {
  <bdi>{byline.name}</bdi>
  if byline.email is some(email) { " " <span class="badge address">{email}</span> }
}

pub fn people_named(everyone: [RosterRow], search: Str) -> List<Option> {
  found = everyone.filter(it => text_search.contains(it.name, search))
  found
    .sorted_by(it => text_search.fold(it.name))
    .map(it => Option { value: it.id, label: it.name })
}

pub view PersonField(label: Str, is_required: Bool) {
  live everyone = Server.roster.list()
  var search = ""

  <label>
    {label}
    <SearchableSelect
      name="person_id"
      placeholder={if not is_required { "You" }}
      required={is_required}
      options={@everyone.map(all => people_named(all, @search))}
      on.search={@search = value}
    />
  </label>
}
