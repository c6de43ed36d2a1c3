// What the server saves. Rows are held in memory, and each change is synced to a log on disk before
// the reply is sent. rules.stet has the rules that every change has to follow.
part rules

import unicode
import server/members
import server/saved_state
import server/store
import ../share/membership { Membership, Memberships }
import ../share/shift { Rate }
import ./roles { Role }

// A form shows the message that follows each `where`.
pub type Name = Text
  where not it.is_blank() and it.char_count() <= 100, "Enter a name of up to 100 characters."

pub type ShortName = Text
  where not it.is_blank() and it.char_count() <= 16, "Enter a short name of up to 16 characters."

// Names that would look alike on a page have the same key.
pub fn name_key(name: Str) -> Text { unicode.name_key(name).words().list().join(" ") }

// ## Institutes

pub data Institute { name: Name, short_name: ShortName }

pub data InstituteIndexes { short_name: store.Index<Text> }

pub InstituteIndexes is store.Indexes<Text, Institute> {
  fn add_keys(edit self, _id: Text, institute: Institute) {
    @short_name.add_unique(name_key(institute.short_name))
  }
}

// ## Posts

pub data Post { name: Name, rate: Rate, is_retired: Bool = false }

pub data PostIndexes { name: store.Index<Text> }

pub PostIndexes is store.Indexes<Text, Post> {
  fn add_keys(edit self, _id: Text, post: Post) { @name.add_unique(name_key(post.name)) }
}

// ## The roster

// A member of the collaboration, who needn't have an account.
pub data Person { name: Name, memberships: Memberships }

pub data PersonIndexes { name: store.Index<Text> }

pub PersonIndexes is store.Indexes<Text, Person> {
  fn add_keys(edit self, _id: Text, person: Person) { @name.add_unique(name_key(person.name)) }
}

// A person's dates as a coordinator saved them. Since dates decide shares, every version is kept.
pub data Revision { at: Moment, account_id: Text, memberships: Memberships }

// Says who on the roster an account belongs to.
pub data Match { person_id: Text }

pub data MatchIndexes { person: store.Index<Text> }

pub MatchIndexes is store.Indexes<Text, Match> {
  fn add_keys(edit self, _account_id: Text, row: Match) { @person.add_unique(row.person_id) }
}

pub fn State.person_id_of(self, account_id: Str) -> Text? {
  claim result == @matches.row(account_id)?.person_id

  @matches.get(account_id)?.person_id
}

pub fn State.has_institutes(self, memberships: [Membership]) -> Bool {
  memberships.all(it => @institutes.has(it.institute_id))
}

// ## The store

// A table's key is its row's id, unless a comment says otherwise. Ids sort by age.
pub type State {
  pub names: store.Table<Text, Name> = store.Table(),  // by account id
  pub institutes: store.Table<Text, Institute, store.InMemory, InstituteIndexes> = store.Table(),
  pub posts: store.Table<Text, Post, store.InMemory, PostIndexes> = store.Table(),
  pub people: store.Table<Text, Person, store.InMemory, PersonIndexes> = store.Table(),
  pub revisions: store.Table<(Text, Text), Revision> = store.Table(),  // by person and id
  // by account
  pub matches: store.Table<Text, Match, store.InMemory, MatchIndexes> = store.Table(),
}

pub State is store.Tables

// These follow an id that's in a saved row, which the rules keep from dangling.
pub fn State.institute(self, id: Str) -> Institute {
  @institutes.get(id) else panic("no such institute")
}

pub fn State.person(self, id: Str) -> Person { @people.get(id) else panic("no such person") }

pub const database = saved_state.Database<State>.new()

// Users sign in with an email address that they've shown is theirs. Their session is in a cookie.
pub const store_options: saved_state.Options = saved_state.Options {
  members: members.Options {
    token_transport: :cookie,
    names: :confirmed_emails,
    top_role: Role.admin.rank(),  // so that an admin who leaves can be removed by another
  },
}
