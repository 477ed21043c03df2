// The order of the administrators, and who may remove whom. This is the one module that may opt out
// of the library's check of roles (package.stet), so keep it small, and let no Permission leave it.
import server/http { Staff }
import server/members
import server/saved_state { Tx }
import ./state { admin_role, database }

// Each administrator outranks all of the earlier ones, whatever the clock says.
pub fn add_from_env() {
  highest = database.members().list().items.map(member => member.role).max() else 0
  role = max(admin_role, highest + 1)
  members.add_admin_from_env("ADMIN_NAME", "ADMIN_PASSWORD", database, role)
}

// Older builds gave every administrator the same role. Among those, only the ids show who came
// first, since they sort by the time at which each was made.
pub fn remove_account(edit tx: Tx, admin: Staff<Text>, id: Str) {
  is_earlier_peer = tx.members.get(id)?.role == tx.role and id < tx.user_id
  permission = if is_earlier_peer { members.allowed_by_app() } else { members.as_staff(admin) }
  members.remove_account(edit tx, id, permission, database)
}
