// Which rows each caller may reach. A statement can only take a table from one of these functions.
import sql
import server/http { Staff }
import server/row_ids
import server/tables

pub type Registrar = Staff<Text>

pub type Issues {}
Issues is tables.Shared { name = "issue" }

pub Issues is row_ids.Table {
  Key = Int
  fn column() -> row_ids.Column { Issues.whole().ids_in("id") }
}

pub fn all_issues(_: Registrar) -> sql.Writable<Issues, sql.Everyone> { Issues.rows() }

pub type Shareholders {}

Shareholders is tables.OfMember {
  name = "shareholder"
  member_column = "member_id"
}

pub fn all_shareholders(registrar: Registrar) -> sql.Writable<Shareholders, sql.Everyone> {
  Shareholders.whole().for_staff(registrar)
}
