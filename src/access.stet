// Who is calling, and which rows they may reach. A statement takes each table from one of these
// functions, and a function that allows writes asks for the caller who may make them.

import error
import json { Json }
import keys
import sql { Row }
import server/auth
import server/http { SignedIn, Staff }
import server/row_ids
import server/tables
import server/verbs

// ## Callers

// The library knows a role by its number, and takes the last for its staff.
pub type Role = writer | engineer | manager
pub Role is Json
pub Role is Row

// Anyone with an account. They may read everything.
pub type Member = SignedIn<Text>

// A manager may also act as an engineer or a writer.
pub type Manager = Staff<Text>

pub check Engineer {}

pub Engineer is verbs.Caller<Text> {
  checks = ["engineer"]
  fn admit(take by: Member, _given: (), edit _tx: verbs.NoDatabase) -> Engineer {
    require_role(by, :engineer)
    Engineer {}
  }
}

pub check Writer { is_manager: Bool }

pub Writer is verbs.Caller<Text> {
  checks = ["writer"]
  fn admit(take by: Member, _given: (), edit _tx: verbs.NoDatabase) -> Writer {
    require_role(by, :writer)
    Writer { is_manager: by.role == Int(Role.manager) }
  }
}

pub fn Writer.require_manager(self) {
  if not @is_manager { fail error.forbidden() }
}

fn require_role(member: Member, role: Role) {
  if member.role != Int(role) and member.role != Int(Role.manager) { fail error.forbidden() }
}

// The first migration adds this account, which is a manager.
pub const admin_id = 1

data TokenOwner is Row { id: Int, role: Role }

// The admin's token is a setting. Every other is stored, as its hash.
pub fn sign_in(request: http.SignInRequest, admin_token: keys.Key) -> auth.SignIn<Text> {
  proof = auth.verify_key("ADMIN_TOKEN", request.bearer(), admin_token) catch e {
    return auth.key_unavailable(e)
  }

  if proof is not none {
    return auth.by_proof_lookup(proof, _ => :found("{admin_id}", Int(Role.manager)))
  }

  auth.by_hash(request.bearer(), hash => {
    owner = Accounts.whole().find_by_token<TokenOwner>("token_hash", hash) else return :unknown
    :found("{owner.id}", Int(owner.role))
  })
}

// ## Tables
// The whole team works on the same rows, so only an account has an owner.

pub type Writable<T> = sql.Writable<T, sql.Everyone>

pub type Accounts {}

Accounts is tables.OfMember {
  name = "account"
  member_column = "id"
}

pub fn edit_accounts(manager: Manager) -> Writable<Accounts> { Accounts.whole().for_staff(manager) }

pub type Releases {}

Releases is tables.Shared {
  name = "release"
  fixed = ["channel"]
}

pub Releases is row_ids.Table {
  Key = Int
  fn column() -> row_ids.Column { Releases.whole().ids_in("id") }
}

pub fn releases() -> sql.Rows<Releases> { Releases.rows().read_only() }
pub fn edit_releases(_: Manager) -> Writable<Releases> { Releases.rows() }

pub type Bugs {}
Bugs is tables.Shared { name = "bug" }

pub Bugs is row_ids.Table {
  Key = Int
  fn column() -> row_ids.Column { Bugs.whole().ids_in("id") }
}

pub fn bugs() -> sql.Rows<Bugs> { Bugs.rows().read_only() }
pub fn edit_bugs(_: Engineer) -> Writable<Bugs> { Bugs.rows() }

pub type Changes {}
Changes is tables.Shared { name = "change" }

pub Changes is row_ids.Table {
  Key = Int
  fn column() -> row_ids.Column { Changes.whole().ids_in("id") }
}

pub fn changes() -> sql.Rows<Changes> { Changes.rows().read_only() }
pub fn edit_changes(_: Engineer) -> Writable<Changes> { Changes.rows() }

pub type Landings {}
Landings is tables.Shared { name = "landing" }

pub fn landings() -> sql.Rows<Landings> { Landings.rows().read_only() }
pub fn edit_landings(_: Engineer) -> Writable<Landings> { Landings.rows() }

pub type Bases {}
Bases is tables.Shared { name = "basis" }

pub fn bases() -> sql.Rows<Bases> { Bases.rows().read_only() }

// The service writes these itself. package.stet lets only records.stet call them.
pub fn edit_bases() -> Writable<Bases> { Bases.rows() }
pub fn edit_service_landings() -> Writable<Landings> { Landings.rows().where("is_service") }

pub type Notes {}
Notes is tables.Shared { name = "note" }

pub Notes is row_ids.Table {
  Key = Int
  fn column() -> row_ids.Column { Notes.whole().ids_in("id") }
}

pub fn notes() -> sql.Rows<Notes> { Notes.rows().read_only() }
pub fn edit_notes(_: Writer) -> Writable<Notes> { Notes.rows() }

pub type NoteBugs {}
NoteBugs is tables.Shared { name = "note_bug" }

pub fn note_bugs() -> sql.Rows<NoteBugs> { NoteBugs.rows().read_only() }
pub fn edit_note_bugs(_: Writer) -> Writable<NoteBugs> { NoteBugs.rows() }

pub type Publications {}
Publications is tables.Shared { name = "publication" }

pub fn publications() -> sql.Rows<Publications> { Publications.rows().read_only() }
pub fn edit_publications(_: Manager) -> Writable<Publications> { Publications.rows() }

pub type Corrections {}
Corrections is tables.Shared { name = "correction" }

pub fn corrections() -> sql.Rows<Corrections> { Corrections.rows().read_only() }

// The service writes these itself. package.stet lets only corrections.stet call this.
pub fn edit_corrections() -> Writable<Corrections> { Corrections.rows() }

// A report says that a bug was seen in a release. Only the table has another name for it.
pub type Reports {}
Reports is tables.Shared { name = "sighting" }

pub fn reports() -> sql.Rows<Reports> { Reports.rows().read_only() }
pub fn edit_reports(_: Engineer) -> Writable<Reports> { Reports.rows() }

pub type Translations {}
Translations is tables.Shared { name = "translation" }

pub fn translations() -> sql.Rows<Translations> { Translations.rows().read_only() }
pub fn edit_translations(_: Writer) -> Writable<Translations> { Translations.rows() }

pub type PublishedTranslations {}
PublishedTranslations is tables.Shared { name = "published_translation" }

pub fn published_translations() -> sql.Rows<PublishedTranslations> {
  PublishedTranslations.rows().read_only()
}

pub fn edit_published_translations(_: Manager) -> Writable<PublishedTranslations> {
  PublishedTranslations.rows()
}

pub type Advice {}
Advice is tables.Shared { name = "advice" }

pub fn advice() -> sql.Rows<Advice> { Advice.rows().read_only() }
pub fn edit_advice(_: Writer) -> Writable<Advice> { Advice.rows() }

pub type AdviceTranslations {}
AdviceTranslations is tables.Shared { name = "advice_translation" }

pub fn advice_translations() -> sql.Rows<AdviceTranslations> {
  AdviceTranslations.rows().read_only()
}

pub fn edit_advice_translations(_: Writer) -> Writable<AdviceTranslations> {
  AdviceTranslations.rows()
}

pub type PublishedAdvice {}
PublishedAdvice is tables.Shared { name = "published_advice" }

pub fn published_advice() -> sql.Rows<PublishedAdvice> { PublishedAdvice.rows().read_only() }
pub fn edit_published_advice(_: Manager) -> Writable<PublishedAdvice> { PublishedAdvice.rows() }

// An engineer's restriction or merge removes copies. package.stet lets only advice.stet call this.
pub fn published_advice_to_hide(_: Engineer) -> Writable<PublishedAdvice> { PublishedAdvice.rows() }

// Fails with 403 unless the writer is a manager.
pub fn withdraw_published_advice(writer: Writer) -> Writable<PublishedAdvice> {
  writer.require_manager()
  PublishedAdvice.rows()
}
